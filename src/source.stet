// Splits a rules file into tokens, and groups them by how the lines are indented.
import scan
import ./characters { has_control_character }
import ./mistake { Mistake }

pub type TokenKind = word | number | quoted | symbol

// The text of a quoted token is what stands between its quotes.
pub data Token {
  kind: TokenKind,
  text: Text,
  line: Int,
  is_joined: Bool = false,  // to the token before it, with no space
}

type Line { indent: Int, tokens: Tokens }
type Tokens = List<Token> where it.size > 0

// A line that starts at the margin, and the indented lines under it.
pub type Block { head: Line, body: List<Line> = [] }

const blanks = ascii_set(" \t")
const digits = ascii_set("0123456789")
const word_bytes = ascii_set_where(c => c is 'a'..='z' | 'A'..='Z' | '0'..='9' | '_')

const symbols: List<Text> = [
  "<=", ">=", "==", "!=", "<", ">", "=", "+", "-", "*", "/", "^", "(", ")", "[", "]", ",", ".", ":",
]

pub fn blocks(text: Str) -> List<Block> {
  var found = List<Block>()
  for index, written in text.trim_prefix("\u{feff}").lines() {
    if written.trim_end().chars.any(c => breaks_line(c)) {
      fail Mistake { line: index + 1, message: "there's a line break here that isn't LF or CR LF" }
    }

    tokens = Tokens.of(tokenize(written, index + 1)) else continue
    line = Line { indent: written.bytes.skip(0, blanks), tokens }
    if line.indent == 0 {
      found.push(Block { head: line })
    } else if found.is_empty() {
      fail Mistake { line: index + 1, message: "this line is indented, but nothing is above it" }
    } else {
      found[found.size - 1].body.push(line)
    }
  }

  found
}

// An editor may start a new line at one of these, where a comment would run on.
fn breaks_line(c: Char) -> Bool {
  c is '\r' | '\u{b}' | '\u{c}' | '\u{85}' | '\u{2028}' | '\u{2029}'
}

// Reads a piece of a line by itself. Returns none if it's blank.
pub fn fragment(text: Str, line: Int) -> Statement? {
  Statement { tokens: try Tokens.of(tokenize(text, line)) }
}

fn tokenize(text: Str, line: Int) -> List<Token> {
  var input = scan.new(text, scan.Comments { line: "#" }), tokens = List<Token>()
  var last_end: Int? = none
  while input.skip_to_token() is some(first) {
    is_joined = last_end == input.offset()
    tokens.push(Token { ..next_token(edit input, first, line), is_joined })
    last_end = input.offset()
  }

  tokens
}

fn next_token(edit input: scan.Scanner, first: u8, line: Int) -> Token {
  if first == '"' {
    return Token { kind: :quoted, text: quoted_text(edit input, line), line }
  }

  if first.is_digit() or (first == '.' and input.rest.get(1) is some('0'..='9')) {
    start = input.offset()
    input.skip_while(digits)
    if input.eat(".") { input.skip_while(digits) }
    return Token { kind: :number, text: input.text_since(start), line }
  }

  if word_bytes.has(first) {
    return Token { kind: :word, text: input.eat_while(word_bytes), line }
  }

  for symbol in symbols {
    if input.eat(symbol) { return Token { kind: :symbol, text: symbol, line } }
  }

  stray = input.peek() else panic("a token starts here")
  fail Mistake { line, message: "the character '{stray}' has no meaning here" }
}

// As in a spreadsheet, a quote mark inside quotes is doubled.
fn quoted_text(edit input: scan.Scanner, line: Int) -> Text {
  var pieces = List<Text>()
  while input.eat("\"") {
    pieces.push(input.eat_until('"'))
    if not input.eat("\"") { fail Mistake { line, message: "a quote isn't closed" } }
  }

  text = pieces.join("\"")
  if has_control_character(text) {
    fail Mistake { line, message: "there's a control character between these quotes" }
  }

  text
}

pub fn Block.keyword(self) -> Str { @head.tokens[0].text }
pub fn Block.heading(self) -> Statement { Statement { tokens: @head.tokens } }

// Returns the whole block as one statement.
pub fn Block.joined(self) -> Statement {
  var statement = @heading()
  for line in @body { statement.tokens.extend(line.tokens) }
  statement
}

// Returns each line under the heading by itself.
pub fn Block.rows(self) -> List<Statement> { @body.map(line => Statement { tokens: line.tokens }) }

// Returns the statements under the heading. A line that's indented further continues one.
pub fn Block.members(self) -> List<Statement> {
  var members = List<Statement>(), indent = 0
  for line in @body {
    if members.is_empty() or line.indent <= indent {
      members.push(Statement { tokens: line.tokens })
      indent = line.indent
    } else {
      members[members.size - 1].tokens.extend(line.tokens)
    }
  }

  members
}

// The tokens of one statement, which are read from left to right.
pub type Statement { tokens: Tokens, at: Size = 0 }

pub fn Statement.first_line(self) -> Int { @tokens[0].line }
pub fn Statement.is_at_end(self) -> Bool { @at >= @tokens.size }

// Whether the next token follows with no space before it.
pub fn Statement.runs_on(self) -> Bool { @tokens.get(@at) is some(token) and token.is_joined }

// Returns the next comma and number, as in `,000`, if the comma has no space on either side and is
// followed by exactly three digits.
pub fn Statement.thousands_ahead(self) -> Text? {
  next = try @tokens.get(@at + 1)
  if not (@sees(",") and @runs_on() and next.is_joined and next.kind == :number) { return none }
  if next.text.bytes.skip(0, digits) == 3 { ",{next.text}" } else { none }
}

// Tests for a word or a symbol, without reading it.
pub fn Statement.sees(self, text: Str) -> Bool {
  @tokens.get(@at) is some(token) and token.kind != :quoted and token.text == text
}

pub fn Statement.eat(edit self, text: Str) -> Bool {
  if not @sees(text) { return false }
  @at += 1
  true
}

pub fn Statement.eat_kind(edit self, kind: TokenKind) -> Text? {
  token = try @tokens.get(@at)
  if token.kind != kind { return none }
  @at += 1
  token.text
}

pub fn Statement.need(edit self, text: Str) {
  if not @eat(text) { fail @expected("`{text}`") }
}

pub fn Statement.need_word(edit self, what: Str) -> Text {
  @eat_kind(:word) else fail @expected(what)
}

pub fn Statement.need_end(self) {
  if not @is_at_end() { fail @expected("the end of the line") }
}

pub fn Statement.expected(self, what: Str) -> Mistake {
  token = @tokens.get(@at) else return @mistake("expected {what}, but the line ends")
  found = if token.kind == :quoted { "\"{token.text}\"" } else { "`{token.text}`" }
  Mistake { line: token.line, message: "expected {what}, but found {found}" }
}

// Blames the token that was read last.
pub fn Statement.mistake(self, message: Str) -> Mistake {
  Mistake { line: @tokens[max(@at - 1, 0)].line, message }
}
