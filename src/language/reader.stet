// The compiler's place in the tokens.
import ./lexer { Mistake, Token, TokenKind, tokenize }

const keywords = Set.of(
  "and break continue else false fn for if in not nothing on or pass quit return say to true var while".words()
    .map(word => Text(word))
)

pub type Reader { tokens: List<Token>, at: Size }

pub fn Reader.new(source: Str) -> Reader { Reader { tokens: tokenize(source), at: 0 } }

pub fn Reader.peek(self) -> read Token { @tokens[@at] }

// The line of the token that was read last.
pub fn Reader.line(self) -> Int { @tokens[max(@at - 1, 0)].line }

// Whether this keyword or symbol is next.
pub fn Reader.sees(self, text: Str) -> Bool {
  @peek().kind is :word | :symbol and @peek().text == text
}

pub fn Reader.eat(edit self, text: Str) -> Bool {
  if not @sees(text) { return false }
  @at += 1
  true
}

// Statements have no separator, so what continues an expression has to be on the same line.
pub fn Reader.eat_on_line(edit self, text: Str) -> Bool { not @peek().starts_line and @eat(text) }

pub fn Reader.eat_kind(edit self, kind: TokenKind) -> Text? {
  require kind != :end

  if @peek().kind != kind { return none }
  @at += 1
  @tokens[@at - 1].text
}

pub fn Reader.sees_name(self) -> Bool { @peek().kind == :word and not keywords.has(@peek().text) }

pub fn Reader.name(edit self) -> Text {
  if not @sees_name() { fail @expected("a name") }
  @at += 1
  @tokens[@at - 1].text
}

pub fn Reader.skip(edit self, text: Str) {
  if not @eat(text) { fail @expected("`{text}`") }
}

pub fn Reader.expected(self, wanted: Str) -> Mistake {
  found = match @peek().kind {
    :end => "the end of the story"
    :text => "a text"
    :word | :number | :symbol | :hole_start | :hole_end => "`{@peek().text}`"
  }

  Mistake { line: @peek().line, message: "expected {wanted}, but found {found}" }
}

// A mistake in what was just read.
pub fn Reader.mistake(self, message: Str) -> Mistake { Mistake { line: @line(), message } }
