// Decides whether a name's author and year fit into the text that follows its mark.
import unicode
import ./tokens { Token, split }

// How much of a name's authority the manuscript already has.
pub type Typed = nothing | author | author_and_year

// These two are usually cut to their initials.
const initialed: List<Text> = ["Linnaeus", "Fabricius"]

const openers: List<Text> = ["(", "["]
const author_joiners: List<Text> = [",", "&", "and"]

// There's no room in "{{Apis mellifera}}'s wings" or "{{Apis mellifera}}-like".
pub fn fits_before(following: [Token]) -> Bool {
  start =
    following.find_where(token => token.is_visible() or token.is_whitespace()) else return true
  match following[start..] {
    [joiner, next, ..] if joiner.shown() is "'" | "’" | "-" | "‐" | "‑" | "–" =>
      next.kind is not :word | :mark
    [next, ..] => next.kind is not :word
    [] => true
  }
}

// Returns true if the next thing that shows is a full stop, as in "*{{Musca domestica}}*."
pub fn meets_full_stop(following: [Token]) -> Bool {
  next = following.first_where(token => token.is_whitespace() or is_shown(token)) else return false
  next.shown() == "."
}

pub fn find_typed(authority: Str, following: [Token]) -> Typed {
  var cursor = Cursor { rest: following }, is_bracketed = false
  while cursor.accept(openers) { is_bracketed = true }
  for author in initialed {
    if authority.contains(author) and cursor.is_at(author[..1], ".") { return :author }
  }

  listed = split(authority)
  year_at = listed.find_where(token => token.text[0].is_digit()) else listed.size
  if not cursor.accept_author(listed[..year_at]) {
    return if has_every_word(listed, following) { :author_and_year } else { :nothing }
  }

  // With "et al." or another year, it's a citation.
  if is_bracketed { cursor.skip_coauthors() }
  while cursor.accept([","]) or cursor.accept(openers) {}
  if cursor.is_at("et", "al") { return :nothing }
  year = cursor.next_where(is_year) else return :author
  if listed.get(year_at) is some(own) and own.text != year.text {
    :nothing
  } else {
    :author_and_year
  }
}

// Returns true for 1942 and 1942a. No naming author wrote before 1700, so 1500 is a count.
fn is_year(token: Token) -> Bool {
  digits = token.text.first_bytes(4)
  digits.parse_digits(10) is some(1700..=2099) and token.text.get(4) is not some('0'..='9')
}

// Steps through the tokens that show, as far as the end of a paragraph, an item or a cell.
type Cursor { rest: [Token] }

fn Cursor.next_shown(self) -> Int? {
  var starts_line = false
  for at, token in @rest {
    if starts_line and (token.kind is :space or token.text == ">") { continue }
    is_bullet = token.text == "*" and @rest.get(at + 1)?.kind == :space
    if starts_line and (token.kind is :newline or is_bullet) { return none }
    if is_shown(token) { return at }
    starts_line = token.kind is :newline
  }

  none
}

fn is_shown(token: Token) -> Bool {
  token.is_visible() or token.is_citation() or is_block_tag(token)
}

fn is_block_tag(token: Token) -> Bool {
  tag = token.tag() else return false
  tag.trim_prefix("/") is "p" | "div" | "li" | "td" | "th" | "caption" | "figcaption"
}

fn Cursor.next_where(edit self, is_wanted: fn(Token) -> Bool) -> Token? {
  at = try @next_shown()
  token = @rest[at]
  if not is_wanted(token) { return none }
  @rest = @rest[at + 1..]
  token
}

fn Cursor.accept(edit self, choices: [Text]) -> Bool {
  @next_where(token => choices.has(token.shown())) is not none
}

fn Cursor.is_at(self, first: Str, second: Str) -> Bool {
  var ahead = copy self
  ahead.accept([first]) and ahead.accept([second])
}

// Accepts the listed author's words, however they're joined, unless they're a possessive.
fn Cursor.accept_author(edit self, author: [Token]) -> Bool {
  var has_begun = false
  for at, word in author {
    if word.kind is not :word or word.text == "and" { continue }
    while has_begun and (@accept(author_joiners) or @accept(["'", "’", ")"])) {}
    has_begun = true
    if @accept(initialed.filter(name => name[..1] == word.text)) { continue }
    if not @accept([word.shown()]) { return false }

    // Without its full stop, an initial is just a letter, as in "(L = 5 mm)".
    lacks_stop = author.get(at + 1)?.text == "." and not @accept(["."])
    if lacks_stop and word.text.size == 1 { return false }
  }

  has_begun and not @is_at("'", "s") and not @is_at("’", "s")
}

// Skips the other names in "(Drury, Li & Wu, 2015)".
fn Cursor.skip_coauthors(edit self) {
  while @accept(author_joiners) or @next_where(is_surname) is not none {}
}

fn is_surname(token: Token) -> Bool {
  token.kind is :word and token.shown().char_list().any(c => unicode.is_upper(c))
}

// Returns true if all of the authority's words come next, however they're punctuated.
fn has_every_word(authority: [Token], following: [Token]) -> Bool {
  words = authority.filter(token => token.kind is :word)
  var rest = following
  for wanted in words {
    gap = rest.find_where(token => token.kind is :word | :mark) else return false
    is_new_sentence = rest.size == following.size and rest[..gap].any(token => token.shown() == ".")
    if rest[gap].shown() != wanted.shown() or is_new_sentence { return false }
    rest = rest[gap + 1..]
  }

  is_lone_initial = words is [only] and only.text.size == 1
  not is_lone_initial or rest.first()?.text == "."
}
