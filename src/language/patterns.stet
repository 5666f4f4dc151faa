// The patterns that commands are matched against, such as "put <item> in|into <box>".
import unicode

// The command parser recurses once for each part.
pub const max_parts = 100

pub const separators = ascii_set(" \t\r\n.,;:!?\"")

// Commands, patterns and the names of things are all split this way, so that they can be compared.
pub fn words_of(text: Str) -> List<Text> {
  unicode.lower(text)
    .split_in(separators)
    .filter(word => not word.is_empty())
    .map(word => Text(word))
}

pub type Part =
  | word(choices: List<Text>)
  | thing(name: Text)  // `<name>` takes words that name a thing within reach
  | text(name: Text)   // `[name]` takes any words

pub table PatternError | message: Str {
  empty                | "a pattern needs at least one word"
  too_long             | "a pattern has at most 100 parts"
  bad_part             | "each part of a pattern is a word, words with | between them, <name> or [name]"
}

pub fn parse(pattern: Str) -> List<Part> {
  parts = pattern.words().map(part => parse_part(part))
  if parts.is_empty() { fail PatternError.empty }
  if parts.size > max_parts { fail PatternError.too_long }
  parts
}

fn parse_part(part: Str) -> Part {
  if between(part, "<", ">") is some(name) { return :thing(name) }
  if between(part, "[", "]") is some(name) { return :text(name) }
  :word(part.split('|').map(choice => parse_word(choice)))
}

const brackets = ascii_set("<>[]")

fn between(part: Str, opener: Str, closer: Str) -> Str? {
  name = try (try part.strip_prefix(opener)).strip_suffix(closer)
  if name.is_empty() or name.find_in(brackets) is not none { none } else { name }
}

fn parse_word(choice: Str) -> Text {
  [word] = words_of(choice) else fail PatternError.bad_part
  if word.find_in(brackets) is not none { fail PatternError.bad_part }
  word
}

expect words_of("  Take the ÉPÉE, now!") == ["take", "the", "épée", "now"]
expect parse("Put|lay <it> [how]") == [Part.word(["put", "lay"]), :thing("it"), :text("how")]
expect parse(" ") fails :empty
expect parse("a ".repeat(101)) fails :too_long
expect parse(each("a|", "<>", "<it", "<a>|<b>", "a,b", "?")) fails :bad_part
