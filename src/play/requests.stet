// The lines that are for the program itself, which no story sees.
import ./words { Words }

pub type SaveName = Text
  where 1 <= it.size <= 40 and it.bytes.all(byte => byte is 'a'..='z' | '0'..='9' | '-')

pub type FileRequest = save(SaveName) | restore(SaveName)
pub type Request = undo | file(FileRequest) | unclear

pub const usage = "Try /undo, /save NAME or /restore NAME."

// Returns none if the line is for the story.
pub inline fn request_in(words: Words) -> Request? {
  verb = words.spelling(try words.all.first())
  if verb.starts_with("/") { request_for(verb, words) } else { none }
}

fn request_for(verb: [u8], words: Words) -> Request? {
  if verb == "/undo".bytes {
    return if words.all.size == 1 { :undo } else { :unclear }
  }

  if verb != "/save".bytes and verb != "/restore".bytes { return none }
  [_, word] = words.all else return :unclear
  name = SaveName.of(words.spelling(word).utf8_lossy()) else return :unclear
  :file(if verb == "/save".bytes { :save(name) } else { :restore(name) })
}
