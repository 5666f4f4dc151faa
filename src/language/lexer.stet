// Splits a story's source into tokens.

// Something that's wrong in a story, found as it's loaded or as it's played.
pub data Mistake { line: Int, message: Text }

// A text with holes, such as "a {b} c", becomes a `text`, then `hole_start`, the tokens inside and
// `hole_end`, and then another `text`.
pub type TokenKind = word | number | symbol | text | hole_start | hole_end | end

pub data Token { kind: TokenKind, text: Text, line: Int, starts_line: Bool }

const digits = ascii_set("0123456789")
const word_letters = ascii_set_where(c => c.is_letter() or c.is_digit() or c == '_')
const indentation = ascii_set(" \t")
const text_stops = ascii_set("\"\\\{\r\n")
const short_symbols = ascii_set("()[]\{}<>+-*/%=.,:")
const long_symbols: List<Text> = ["==", "!=", "<=", ">=", "+=", "-="]

type Brace = block | hole

type Lexer {
  source: Str,
  at: Size = 0,
  line: Int = 1,
  starts_line: Bool = true,
  open_braces: List<Brace> = [],
  tokens: List<Token> = [],
}

// The last token is always an `end`.
pub fn tokenize(source: Str) -> List<Token> {
  var lexer = Lexer { source: source.trim_prefix("\u{feff}") }
  while lexer.source.get(lexer.at) is some(byte) { lexer.read_from(byte) }
  lexer.add(:end, "", lexer.line)
  take lexer.tokens
}

fn Lexer.add(edit self, kind: TokenKind, take text: Text, line: Int) {
  @tokens.push(Token { kind, text, line, starts_line: @starts_line })
  @starts_line = false
}

fn Lexer.add_up_to(edit self, kind: TokenKind, end: Size) {
  @add(kind, @source[@at..end], @line)
  @at = end
}

fn Lexer.mistake(self, message: Str) -> Mistake { Mistake { line: @line, message } }

fn Lexer.read_from(edit self, byte: u8) {
  match byte {
    ' ' | '\t' | '\r' => @at += 1
    '\n' => {
      @at += 1
      @line += 1
      @starts_line = true
    }
    '#' => @at += @source[@at..].find_or_end('\n')
    '"' => @read_text()
    '0'..='9' => @add_up_to(:number, @source.skip(@at, digits))
    _ if word_letters.has(byte) => @add_up_to(:word, @source.skip(@at, word_letters))
    else => @read_symbol(byte)
  }
}

fn Lexer.read_symbol(edit self, byte: u8) {
  rest = @source[@at..]
  if long_symbols.any(symbol => rest.starts_with(symbol)) { return @add_up_to(:symbol, @at + 2) }
  if not short_symbols.has(byte) {
    (character, _) = rest.bytes.decode_char(0) else panic("tokens end between characters")
    fail @mistake("`{character}` means nothing outside a text")
  }

  if byte == '\{' { @open_braces.push(:block) }
  if byte == '}' and @open_braces.pop() == :hole {
    @add(:hole_end, "}", @line)
    return @read_text()
  }

  @add_up_to(:symbol, @at + 1)
}

// Reads from a quote or the end of a hole, up to the next quote or hole. A line break is kept, but
// the indentation after it isn't.
fn Lexer.read_text(edit self) {
  first_line = @line
  var text = ""
  @at += 1
  loop {
    stop = @source[@at..].find_in(text_stops)
      else fail Mistake { line: first_line, message: "this text has no closing quote" }
    text.add(@source[@at..@at + stop])
    byte = @source[@at + stop]
    @at += stop + 1
    match byte {
      '"' => return @add(:text, text, first_line)
      '\{' => {
        @add(:text, text, first_line)
        @add(:hole_start, "\{", @line)
        return @open_braces.push(:hole)
      }
      '\\' => text.push(@read_escape())
      '\n' => {
        text.push('\n')
        @line += 1
        @at = @source.skip(@at, indentation)
      }
      else => {}  // A carriage return is dropped.
    }
  }
}

fn Lexer.read_escape(edit self) -> Ascii {
  @at += 1
  match @source.get(@at - 1) {
    some('n') => '\n'
    some('"') => '"'
    some('\\') => '\\'
    some('\{') => '\{'
    else => fail @mistake("a backslash has to be followed by n, \", \\ or \{")
  }
}
