// Recognizes the labels that open a caption, an abstract or a list of keywords.
import unicode
import ./tokens { Token }

pub type Kind = caption | abstract | aside

// `size` counts the tokens from the start of the line to the end of the label.
pub data Label { kind: Kind, size: Size }

const captioned: List<Text> = words("figure fig table plate movie video box scheme")

const qualifiers: List<Text> =
  words("supplementary supplemental suppl supporting extended data appendix")

fn words(text: Str) -> List<Text> { text.words().map(word => "{word}") }

// Steps through the visible tokens of one line.
type Cursor { tokens: [Token], at: Size = 0 }

fn Cursor.next_visible(self) -> Int? {
  next =
    @at + (try @tokens[@at..].find_where(token => token.is_visible() or token.kind is :newline))
  if @tokens[next].kind is :newline { none } else { next }
}

fn Cursor.accept_where(edit self, is_wanted: fn(Token) -> Bool) -> Bool {
  next = @next_visible() else return false
  if not is_wanted(@tokens[next]) { return false }
  @at = next + 1
  true
}

fn Cursor.accept(edit self, choices: [Text]) -> Bool {
  @accept_where(token => choices.any(choice => token.text.equals_no_case_ascii(choice)))
}

// "Figure 1 shows" and "Abstract models" go on as sentences, so they aren't labels.
fn Cursor.ends_label(self) -> Bool {
  next = @next_visible() else return true
  token = @tokens[next]
  match token.kind {
    :punctuation if token.text is "-" | "–" => next > @at  // With no gap it's a range, as in 1A–C.
    :punctuation => token.text is "." | ":" | "|" | `\|` | "—"
    :word => token.text.char_list().any(c => unicode.is_upper(c) or c.is_digit())
    else => true
  }
}

// Returns true for 1, S2, 3b, A and IV.
fn is_figure_number(token: Token) -> Bool {
  letters = token.text.bytes
  token.kind is :word
    and (letters.any(c => c.is_digit()) or letters is ['A'..='Z'] or letters.all(c => "IVX".has(c)))
}

fn Cursor.accept_caption(edit self) -> Bool {
  // PLOS puts the number first, as in "S1 Fig".
  if @accept_where(token => token.text.bytes is ['S', '0'..='9', ..]) { return @accept(captioned) }
  while @accept(qualifiers) { _ = @accept(["."]) }
  if not @accept(captioned) { return false }
  _ = @accept(["."])
  if not @accept_where(is_figure_number) { return false }
  while @tokens[@at..] is [dot, number, ..] and dot.text == "." and number.text[0].is_digit() {
    @at += 2
  }

  @skip_panel()
  true
}

// A panel, as in "Figure 1 (A)" or "Fig. 1 a", may be in a caption or in a sentence about it.
fn Cursor.skip_panel(edit self) {
  start = @at
  if @accept_where(token => token.text.bytes is ['a'..='z']) { return }
  if @accept(["("]) and @accept_where(token => token.kind is :word) and @accept([")"]) { return }
  @at = start
}

// Returns the label that these tokens begin with.
pub fn read(tokens: [Token]) -> Label? {
  var cursor = Cursor { tokens }

  // Pandoc's table captions have no number.
  _ = cursor.accept(["table"])
  if cursor.accept([":"]) { return Label { kind: :caption, size: cursor.at } }

  cursor.at = 0
  kind: Kind = if cursor.accept(["abstract"]) {
    :abstract
  } else if cursor.accept(["key", "running", "short"]) {
    if not cursor.accept(["words", "title", "head"]) { return none }
    :aside
  } else if cursor.accept(["keywords", "title"]) {
    :aside
  } else if cursor.accept_caption() {
    :caption
  } else {
    return none
  }

  if cursor.ends_label() { Label { kind, size: cursor.at } } else { none }
}
