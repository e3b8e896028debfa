// Splits a Markdown manuscript into tokens, which together are the whole text.
import html
import unicode

pub type Kind =
  | word  // Letters and digits, with any hyphens between them.
  | space
  | newline
  | punctuation  // One character, however it's typed, "![", "^[", or "]" with its link's target.
  | emphasis     // A run of * or _.
  | mark         // {{…}}
  | verbatim     // Code, math, a shortcode or a URL, which a reader sees, but which isn't prose.
  | hidden       // A comment, a tag, attributes or a LaTeX citation.
  | code_block
  | unclosed  // A mark, a comment or a code block that never ends.

pub data Token {
  kind: Kind,
  text: Str,
  // It's in the braces after an image, a link's title or a tag. Those may hold names, but aren't
  // part of any sentence.
  is_attribute: Bool,
}

pub fn Token.is_whitespace(self) -> Bool { @kind is :space | :newline }

// Returns true if the token puts ink on the page.
pub fn Token.is_visible(self) -> Bool { @kind is not :space | :newline | :emphasis | :hidden }

// Returns a word or punctuation as a reader sees it, such as "–" for &ndash; or --. Rules about the
// prose go by this, and rules about Markdown's syntax go by `text`.
pub fn Token.shown(self) -> Text {
  match (@kind, @text.bytes) {
    (:punctuation, ['\\', _]) => @text[1..]
    (:punctuation, ['-', '-']) => "–"
    (:punctuation, ['-', '-', ..]) => "—"
    (:punctuation | :word, _) => html.unescape(@text)
    else => @text
  }
}

pub fn Token.is_comment(self) -> Bool { @text.starts_with("<!--") }
pub fn Token.is_citation(self) -> Bool { @text.starts_with(`\cite`) }
pub fn Token.is_shortcode(self) -> Bool { @kind is :verbatim and @text.starts_with(`{{`) }
pub fn Token.is_number(self) -> Bool { @kind is :word and @text.bytes.all(c => c.is_digit()) }

// Returns "i" for <i class="x">, and "/i" for </i> or </I>.
pub fn Token.tag(self) -> Text? {
  claim if result is some(name) {
    @kind is :hidden
      and @text.lower_ascii().starts_with("<" + name)
      and @text.lower_ascii().get(1 + name.size) is none | some('>' | ' ' | '\t' | '\r' | '\n')
  }

  if @kind is not :hidden { return none }
  lowered = @text.lower_ascii()
  (try lowered.strip_prefix("<")).cut_in(tag_name_ends).0
}

// Returns "Vanessa" for {{!Vanessa}}, which the author wants just as it's written.
pub fn Token.literal(self) -> Str? {
  claim if result is some(inside) { @kind is :mark and @text == `{{!` + inside + `}}` }

  if @kind is not :mark { return none }
  (try @text.strip_prefix(`{{!`)).strip_suffix(`}}`)
}

pub fn Token.marks_name(self) -> Bool {
  claim result == (@kind is :mark and @text.bytes is not ['{', '{', '!', .., '}', '}'])

  @kind is :mark and @literal() is none
}

pub fn text_of(tokens: [Token]) -> Text { tokens.map(token => token.text).join("") }

const tag_name_ends = ascii_set("> \t\r\n")
const name_characters = ascii_set_where(c => c.is_letter() or c.is_digit() or c is '-' | '_' | ':')
const braces = ascii_set("\{}")
const angle_brackets = ascii_set("<>")
const tag_ends = ascii_set("<>\{")
const url_trailers = ascii_set(".,;:!?)*_'")

// The only tokens that the command changes are marks and the italics around them, so those can't
// take in any other text.
spec fn is_delimited(kind: Kind, text: [u8]) -> Bool {
  match kind {
    :mark => text is ['{', '{', .., '}', '}']
      and every at in 2..text.size - 2 { text[at] is not '{' | '}' }
    :emphasis => text.size > 0 and every c in text { c is '*' | '_' }
    else => true
  }
}

pub fn split(text: Str) -> List<Token> {
  claim result.flat_map(token => token.text.bytes) == text.bytes
  claim every token in result { is_delimited(token.kind, token.text) }

  var tokens = List<Token>(), at = 0, paragraph_end = 0, starts_line = true
  var brackets = Brackets {}, attributes_end = 0
  while at < text.size {
    // Each token begins where the last one ended, whatever its kind.
    invariant tokens.flat_map(token => token.text.bytes) == text.bytes[..at]

    if at >= paragraph_end { paragraph_end = at + paragraph_size(text[at..]) }
    if at >= attributes_end and markup_size(text[at..paragraph_end], brackets) is some(attributes) {
      attributes_end = at + attributes
    }

    // Most constructs have to close within their paragraph, so a stray ` or $ hides nothing else.
    is_attribute = at < attributes_end
    end = if is_attribute { attributes_end } else { paragraph_end }
    (kind, size) = long_token(text[at..], starts_line) else inline_token(text[at..end])
    token = Token { kind, text: text[at..at + size], is_attribute }
    brackets.pass(token)
    tokens.push(token)
    starts_line = kind is :newline or (starts_line and kind is :space)
    at += size
  }

  tokens
}

// Finds where an image ends, which may be after its reference, as in ![a][b], or a link around it.
type Brackets {
  open: List<Bool> = [],  // For each open bracket, whether it's an image's.
  follows_image: Bool = false,
  follows_bracket: Bool = false,
}

fn Brackets.pass(edit self, token: Token) {
  @follows_bracket = token.text == "]"
  if token.is_attribute or token.kind is :space { return }
  if token.text is "![" | "[" { @open.push(token.text == "![" or @follows_image) }
  @follows_image = token.text.starts_with("]") and (@open.pop() == true or @follows_image)
}

// Reads markup that's split into tokens, since it may hold marks.
fn markup_size(rest: Str, brackets: Brackets) -> Int? {
  match try rest.get(0) {
    '{' if brackets.follows_image => attributes_size(rest)
    '(' if brackets.follows_bracket => titled_target_size(rest)
    '<' => marked_tag_size(rest)
    else => none
  }
}

// Reads (a.png "On {{Apis}}").
fn titled_target_size(rest: Str) -> Int? {
  target = rest.cut(']').0
  title = try target.cut(' ').1
  quote = title.first_bytes(1)
  if quote is not "\"" | "'" { return none }
  target.size - title.size + (try title.find_bytes("{quote})")) + 2
}

// Reads <img alt="On {{Apis}}">.
fn marked_tag_size(rest: Str) -> Int? {
  size = try tag_size(rest, angle_brackets)
  if rest[..size].cut('{') is (before, some(_)) and before.has('=') { size } else { none }
}

// Reads an image's attributes, such as {width=50%}, which may hold marks and other braces.
fn attributes_size(rest: Str) -> Int? {
  if not rest.starts_with(`{`) or rest.starts_with(`{{`) { return none }
  var depth = 0
  for at, c in rest.bytes {
    match c {
      '{' => depth += 1
      '}' => depth -= 1
      '!' if rest.get(at + 1) == '[' => return none
      else => {}
    }

    if depth == 0 { return at + 1 }
  }

  none
}

// Returns the size of the first line, with its line break.
fn line_size(text: Str) -> Int {
  if text.find('\n') is some(at) { at + 1 } else { text.size }
}

fn paragraph_size(text: Str) -> Int {
  var end = line_size(text)
  loop {
    next = end + line_size(text[end..])
    if text[end..next].is_blank() { return end }
    end = next
  }
}

// Reads a comment or a fenced code block, which may hold blank lines.
fn long_token(rest: Str, starts_line: Bool) -> (Kind, Int)? {
  claim result is not some((:mark | :emphasis, _))

  if rest.starts_with("<!--") {
    end = rest.find_bytes("-->") else return (:unclosed, rest.size)
    return (:hidden, end + 3)
  }

  if not starts_line or not (rest.starts_with("```") or rest.starts_with("~~~")) { return none }
  fence = rest[..run_size(rest)]
  var end = line_size(rest)
  if rest[fence.size..end].has('`') { return none }
  while end < rest.size {
    start = end
    end += line_size(rest[start..])
    line = rest[start..end].trim()
    if line.starts_with(fence) and run_size(line) == line.size { return (:code_block, end) }
  }

  (:unclosed, rest.size)
}

fn inline_token(rest: Str) -> (Kind, Int) {
  claim if result.0 is :mark | :emphasis {
    0 <= result.1 <= rest.size and is_delimited(result.0, rest.bytes[..result.1])
  }

  (first, first_size) = rest.bytes.decode_char(0) else panic("a paragraph isn't empty")
  match first {
    '\n' => return (:newline, 1)
    '*' | '_' => return (:emphasis, run_size(rest))
    '`' => return code_span(rest)
    '{' if shortcode_size(rest) is some(size) => return (:verbatim, size)
    '{' => return braced(rest)
    '$' if math_size(rest) is some(size) => return (:verbatim, size)
    'h' if url_size(rest) is some(size) => return (:verbatim, size)
    '<' if tag_size(rest, tag_ends) is some(size) => return (:hidden, size)
    ']' => return (:punctuation, 1 + (link_target_size(rest[1..]) else 0))
    '!' | '^' if rest.get(1) == '[' => return (:punctuation, 2)
    '\\' if rest.get(1) == ' ' => return (:space, 2)
    '\\' if rest.get(1) is some(c) and is_escapable(c) => return (:punctuation, 2)
    '\\' if citation_size(rest) is some(size) => return (:hidden, size)
    '-' => return (:punctuation, run_size(rest))
    '&' if entity(rest) is some((shown, size)) => {
      if is_word_char(shown) { return (:word, word_size(rest)) }
      return (if shown.is_space() { :space } else { :punctuation }, size)
    }
    else => {}
  }

  if is_word_char(first) { return (:word, word_size(rest)) }
  if is_space(first) {
    return (:space, unicode.split_prefix_where(rest, is_space).0.size)
  }

  (:punctuation, first_size)
}

fn is_escapable(c: u8) -> Bool { c is '!'..='~' and not c.is_letter() and not c.is_digit() }
fn is_space(c: Char) -> Bool { c != '\n' and (c.is_space() or c == '\u{feff}') }

fn is_word_char(c: Char) -> Bool {
  // Those are combining accents.
  unicode.is_letter(c) or c.is_digit() or c is '\u{300}'..='\u{36f}'
}

// Returns how many times the first byte is repeated.
fn run_size(text: Str) -> Int { text.bytes.find_where(c => c != text[0]) else text.size }

fn word_size(rest: Str) -> Int {
  var end = letters_size(rest)
  while rest.get(end) == '-' {
    piece = letters_size(rest[end + 1..])
    if piece == 0 { break }
    end += 1 + piece
  }

  end
}

fn letters_size(rest: Str) -> Int {
  var end = 0
  while next_char(rest[end..]) is some((c, size)) and is_word_char(c) { end += size }

  end
}

fn code_span(rest: Str) -> (Kind, Int) {
  opening = run_size(rest)
  var end = opening
  while rest[end..].find('`') is some(gap) {
    closing = run_size(rest[end + gap..])
    end += gap + closing
    if closing == opening { return (:verbatim, end) }
  }

  (:punctuation, opening)
}

// Returns the mark that the text would begin with, if it were prose.
pub fn leading_mark(text: Str) -> Token? {
  if not text.starts_with(`{{`) { return none }
  (:mark, size) = braced(text) else return none
  Token { kind: :mark, text: text[..size], is_attribute: false }
}

// Reads a mark, or Pandoc's attributes, such as {#fig:wing}.
fn braced(rest: Str) -> (Kind, Int) {
  claim result.0 is not :emphasis
  claim if result.0 is :mark {
    0 <= result.1 <= rest.size and is_delimited(:mark, rest.bytes[..result.1])
  }

  if rest.starts_with(`{{`) {
    end = 2 + rest[2..].cut_in(braces).0.size
    return if rest[end..].starts_with(`}}`) { (:mark, end + 2) } else { (:unclosed, 2) }
  }

  end = 1 + rest[1..].cut_in(braces).0.size
  has_attributes = rest.get(1) is some('#' | '.' | '-') and rest.get(end) == '}'
  if has_attributes { (:hidden, end + 1) } else { (:punctuation, 1) }
}

// Reads Quarto's {{< pagebreak >}}, which may hold others, or have a third pair of braces.
fn shortcode_size(rest: [u8]) -> Int? {
  if rest.starts_with(`{{{<`) {
    end = 1 + (try shortcode_size(rest[1..]))
    return if rest.get(end) == '}' { end + 1 } else { none }
  }

  if not rest.starts_with(`{{<`) { return none }
  var depth = 1
  for at in 3..rest.size {
    if rest[at..].starts_with(`{{<`) { depth += 1 }
    if rest[at..].starts_with(`>}}`) { depth -= 1 }
    if depth == 0 { return at + 3 }
  }

  none
}

// Follows Pandoc's rule, by which "$5 and $6" isn't math.
fn math_size(rest: Str) -> Int? {
  if rest.starts_with("$$") { return (try rest[2..].find_bytes("$$")) + 4 }
  (math, some(after)) = rest[1..].cut('$') else return none
  if math != math.trim() or after.get(0) is some('0'..='9') { return none }
  math.size + 2
}

// Reads \cite{key}, \citep{key} and the like.
fn citation_size(rest: Str) -> Int? {
  (_, argument) = unicode.split_prefix_where(try rest.strip_prefix(`\cite`), is_word_char)
  keys = try argument.strip_prefix("\{")
  end = rest.size - keys.size + (try keys.find_in(braces))
  if rest[end] == '}' { end + 1 } else { none }
}

fn next_char(rest: Str) -> (Char, Int)? { entity(rest) else rest.bytes.decode_char(0) }

// Reads &ldquo;, &#8220; and the like. Returns the character that it shows, and the entity's size.
fn entity(rest: Str) -> (Char, Int)? {
  body = try rest.strip_prefix("&")
  end = try body.bytes.find_where(c => not (c.is_letter() or c.is_digit() or c == '#'))
  if body[end] != ';' { return none }
  [shown] = html.unescape(rest[..end + 2]).char_list() else return none
  (shown, end + 2)
}

fn url_size(rest: Str) -> Int? {
  if not rest.starts_with("http://") and not rest.starts_with("https://") { return none }
  var end = 0
  while next_char(rest[end..]) is some((c, size))
      and not ends_url(c)
      and not rest[end..].starts_with("$^") {
    end += size
  }

  rest[..end].trim_end_chars(url_trailers).size
}

fn ends_url(c: Char) -> Bool {
  c.is_space() or c is '<' | '>' | '[' | ']' | '{' | '|' | '\\' | '"' | '”' | '’' | '»'
}

fn tag_size(rest: Str, ends: AsciiSet) -> Int? {
  first = try rest.get(1)
  var end = 1 + (try rest[1..].find_in(ends))

  // The angle brackets of a shortcode aren't the tag's own.
  while end > 2 and shortcode_size(rest.bytes[end - 2..]) is some(size) {
    end += size - 2
    end += try rest[end..].find_in(ends)
  }

  is_tag = (first.is_letter() or first == '/') and rest[end] == '>' and not is_prose(rest[1..end])
  if is_tag { end + 1 } else { none }
}

// Tells "Re<Rc in bees, but Re>Rc" from a tag, whose name is followed by attributes or by nothing.
fn is_prose(inside: Str) -> Bool {
  (before, value) = inside.trim_suffix("/").cut('=')
  words = before.words().list()
  if words.size <= 1 { return false }
  with_value = if value is none { 0 } else { 1 }
  words.any(word => not word.trim_chars(name_characters).is_empty())
    or words[1..words.size - with_value].any(word => not needs_no_value(word))
}

fn needs_no_value(attribute: Str) -> Bool {
  attribute.lower_ascii() is "allowfullscreen" | "autoplay" | "border" | "controls" | "download"
    | "hidden" | "loop" | "markdown" | "muted" | "nowrap" | "open" | "playsinline" | "reversed"
}

fn link_target_size(rest: Str) -> Int? {
  if not rest.starts_with("(") { return none }
  var depth = 0
  for at, c in rest.bytes {
    match c {
      '(' => depth += 1
      ')' => depth -= 1
      ']' | '{' => return none
      else => {}
    }

    if depth == 0 { return at + 1 }
  }

  none
}
