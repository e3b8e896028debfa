// Recognizes the labels that open a caption, an abstract or a list of keywords.
import unicode
import ./bold
import ./items
import ./markup
import ./tokens { Token }

pub type Kind =
  | caption
  | abstract
  | aside        // Keywords or a running title. On its own, the label takes the text under it.
  | paper_title  // It's out of the flow as an aside is, but takes nothing that's under it.

// `size` counts the tokens from the start of the line to the end of the label.
pub data Label { kind: Kind, size: Size }

// The labels that aren't a caption's, in lower case.
table Phrase    | text: Str       | kind: Kind   | is_also_heading: Bool {
  abstract      | "abstract"      | :abstract    | false
  title         | "title"         | :paper_title | false
  keywords      | "keywords"      | :aside       | false
  key_words     | "key words"     | :aside       | false
  hyphenated    | "key-words"     | :aside       | true
  index_terms   | "index terms"   | :aside       | true
  running_title | "running title" | :aside       | false
  running_head  | "running head"  | :aside       | false
  running_words | "running words" | :aside       | false
  short_title   | "short title"   | :aside       | false
  short_head    | "short head"    | :aside       | false
  short_words   | "short words"   | :aside       | false
  key_title     | "key title"     | :aside       | false
  key_head      | "key head"      | :aside       | false
}

// A line in bold that opens with a label isn't a heading, unless its title begins with one of these
// phrases. So those can end an abstract.
pub fn is_also_heading(title: Str) -> Bool {
  Phrase.all.any(phrase => phrase.is_also_heading and title.starts_with(phrase.text))
}

const captioned: List<Text> = words("figure fig table tab plate movie video box scheme")

const qualifiers: List<Text> =
  words("supplementary supplemental suppl supporting extended data appendix")

fn words(text: Str) -> List<Text> { text.words().map(word => "{word}") }

// Steps through the visible tokens of one line.
type Cursor { tokens: [Token], at: Size = 0 }

fn Cursor.next_visible(self) -> Int? {
  next =
    @at + (try @tokens[@at..].find_where(token => token.is_visible() or token.kind is :newline))
  if @tokens[next].kind is :newline { none } else { next }
}

fn Cursor.accept_where(edit self, is_wanted: fn(Token) -> Bool) -> Bool {
  next = @next_visible() else return false
  if not is_wanted(@tokens[next]) { return false }
  @at = next + 1
  true
}

fn Cursor.accept(edit self, choices: [Text]) -> Bool {
  @accept_where(token => choices.any(choice => token.shown().equals_no_case_ascii(choice)))
}

// Returns "1" for "1-Wings", which is one token.
fn without_joined_word(text: Str) -> Str {
  if text.cut_last('-') is (before, some(word)) and is_capitalized(word) { before } else { text }
}

// "Figure 1 shows" and "Abstract models" go on as sentences, so they aren't labels.
fn Cursor.ends_label(self) -> Bool {
  last = @tokens[@at - 1].text
  if without_joined_word(last) != last { return true }
  next = @next_visible() else return true
  token = @tokens[next]
  match token.kind {
    :punctuation if token.shown() is "-" | "–" =>
      next > @at or not continues_number(@tokens[next + 1..])
    :punctuation => token.shown() is "." | ":" | "|" | "—"
    :word => token.shown().char_list().any(c => unicode.is_upper(c) or c.is_digit())
    else => true
  }
}

// Returns true for what follows the dash in "1A–C" or "2A–left", but not in "1–Wings".
fn continues_number(after_dash: [Token]) -> Bool {
  next =
    after_dash.first_where(token => token.is_visible() or token.is_whitespace()) else return false
  next.kind is :word and not is_capitalized(next.text)
}

fn is_capitalized(word: Str) -> Bool { word.bytes is ['A'..='Z', 'a'..='z', ..] }

// Returns true for 1, S2, 3b, A and IV.
fn is_figure_number(token: Token) -> Bool {
  letters = without_joined_word(token.text).bytes
  token.kind is :word
    and (letters.any(c => c.is_digit()) or letters is ['A'..='Z'] or letters.all(c => "IVX".has(c)))
}

// Accepts a caption's label with its panels, unless they go on as a sentence.
fn Cursor.accept_caption(edit self) -> Bool {
  is_bold = @next_visible() is some(first) and bold.opens(@tokens[@at..first])

  // PLOS puts the number first, as in "S1 Fig".
  if @accept_where(token => token.text.bytes is ['S', '0'..='9', ..]) {
    return @accept(captioned) and (@ends_label() or (is_bold and @accept_panels()))
  }

  while @accept(qualifiers) { _ = @accept(["."]) }
  if not @accept_numbered() { return false }

  // A bare capital ends the label here, whether it's a panel or the start of "A wing".
  if @ends_label() { return true }

  // After a plain label, panels may be in a caption or in a sentence about it.
  if @accept_panels() { return is_bold or @ends_label() }
  @skip_detail()
  @ends_label()
}

const digits = ascii_set("0123456789")

// Accepts "Figure 1", "Fig1" or "Figs. 1–4".
fn Cursor.accept_numbered(edit self) -> Bool {
  if not @accept_where(token => token.kind is :word) { return false }
  word = without_joined_word(@tokens[@at - 1].text).lower_ascii()
  noun = word.trim_end_chars(digits)
  if not captioned.has(noun.trim_suffix("s")) { return false }
  if noun != word { return true }
  _ = @accept(["."])
  if not @accept_number() { return false }
  var ahead = copy self
  while noun.ends_with("s") and ahead.accept_joiners() and ahead.accept_number() { @at = ahead.at }
  true
}

fn Cursor.accept_number(edit self) -> Bool {
  if not @accept_where(is_figure_number) { return false }
  while @tokens[@at..] is [dot, number, ..] and dot.text == "." and number.text[0].is_digit() {
    @at += 2
  }

  true
}

// Skips the rest of "2A,B", or a word such as "(left)". Even in bold, a sentence may have those.
fn Cursor.skip_detail(edit self) {
  if @tokens[@at - 1].text.bytes is [.., '0'..='9', 'a'..='z' | 'A'..='Z'] { @skip_later_letters() }
  start = @at
  if @accept(["("]) and @accept_where(token => token.kind is :word) and @accept([")"]) { return }
  @at = start
}

const panel_joiners: List<Text> = words(", ; and & / to - ‐ ‑ – — −")

// Returns true for "a", and for "A-C", which is one token.
fn is_panel(token: Token) -> Bool {
  without_joined_word(token.text).split('-').all(piece => piece.size == 1 and piece[0].is_letter())
}

// Accepts one letter, a range or a list, such as "a", "a–c", "(A, B)" or "(A) and (B)".
fn Cursor.accept_panels(edit self) -> Bool {
  if @accept_where(is_panel) {
    @skip_later_letters()
    return true
  }

  start = @at
  var end = start
  while @accept_bracketed_panels() {
    end = @at
    _ = @accept_joiners()
  }

  @at = end
  end > start
}

fn Cursor.accept_bracketed_panels(edit self) -> Bool {
  if not @accept(["(", "["]) { return false }
  while @accept_where(is_panel) {
    if not @accept_joiners() { return @accept([")", "]"]) }
  }

  false
}

// With no bracket to end them, letters have to be in order, since "Fig. 1 b – a wing" has one
// panel.
fn Cursor.skip_later_letters(edit self) {
  var ahead = copy self
  while ahead.accept_joiners() and ahead.accept_where(is_panel) {
    previous = @tokens[@at - 1].text.bytes.last() else panic("a token isn't empty")
    next = @tokens[ahead.at - 1].text[0]
    if next <= previous or (next is 'a'..='z') != (previous is 'a'..='z') { return }
    @at = ahead.at
  }
}

fn Cursor.accept_joiners(edit self) -> Bool {
  start = @at
  while @accept(panel_joiners) {}
  @at > start
}

fn Cursor.accept_phrase(edit self) -> Phrase? {
  first = try @next_in_lower_case()
  phrase_of(first) else phrase_of("{first} {try @next_in_lower_case()}")
}

fn Cursor.next_in_lower_case(edit self) -> Text? {
  if not @accept_where(token => token.kind is :word) { return none }
  @tokens[@at - 1].shown().lower_ascii()
}

fn phrase_of(text: Str) -> Phrase? { Phrase.all.first_where(phrase => phrase.text == text) }

// Returns the label that these tokens begin with.
pub fn read(tokens: [Token]) -> Label? {
  margin = items.margin(tokens)
  var cursor = Cursor { tokens, at: margin.size }
  if cursor.accept_caption() { return Label { kind: :caption, size: cursor.at } }

  // Pandoc's table captions have no number.
  cursor.at = margin.quoted_size
  _ = cursor.accept(["table"])
  if cursor.accept([":"]) { return Label { kind: :caption, size: cursor.at } }

  // In a list, these words are entries, as in "- Abstract: 250 words".
  cursor.at = margin.quoted_size
  kind = (try cursor.accept_phrase()).kind
  if cursor.ends_label() { Label { kind, size: cursor.at } } else { none }
}

// Returns true if the paragraph opens with a run-in heading such as **Introduction.** or
// <i>Introduction</i>:, which has just that word in its bold or italics.
pub fn opens_introduction(paragraph: [Token]) -> Bool {
  var cursor = Cursor { tokens: paragraph }
  if not cursor.accept(["introduction"]) or items.is_list_or_quotation(paragraph) { return false }
  word = cursor.at - 1
  if not cursor.accept([".", ":"]) { return false }
  between = paragraph[word + 1..cursor.at - 1]
  is_closed = if between.any(token => token.kind is :emphasis or is_emphasis_tag(token)) {
    not between.any(token => token.is_whitespace())
  } else {
    meets_emphasis(paragraph[cursor.at..])
  }

  is_closed and meets_emphasis(paragraph[..word].reversed())
}

// A tag may have a space on its inner side, but a * or _ may not.
fn meets_emphasis(outward: [Token]) -> Bool {
  outward.first()?.kind == :emphasis
    or (outward.first_where(token => token.kind is not :space) is some(next)
      and is_emphasis_tag(next))
}

fn is_emphasis_tag(token: Token) -> Bool { markup.element(token) is :bold | :italics }
