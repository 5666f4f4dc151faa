// The lines that are for the program itself, which no story sees.
import ./words { Words }

pub type Request = undo | unclear

pub const usage = "Try /undo, /save NAME or /restore NAME."

// Returns none if the line is for the story.
pub inline fn request_in(words: Words) -> Request? {
  first = words.spelling(try words.all.first())
  if first != "/undo".bytes { return none }
  if words.all.size == 1 { :undo } else { :unclear }
}
