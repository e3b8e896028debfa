// Decides whether a name's author and year fit into the text that follows its mark.
import unicode
import ./markup
import ./tokens { Token, split }

// How much of a name's authority the manuscript already has.
pub type Typed = nothing | author | author_and_year

// These two are usually cut to their initials.
pub const initialed: List<Text> = ["Linnaeus", "Fabricius"]

const openers: List<Text> = ["(", "["]
const author_joiners: List<Text> = [",", "&", "and"]

// There's no room in "{{Apis mellifera}}'s wings" or "{{Apis mellifera}}-like".
pub fn fits_before(following: [Token]) -> Bool {
  start = following.find_where(
    token => token.is_visible() or token.is_whitespace() or markup.parts_words(token)
  ) else return true
  match following[start..] {
    [joiner, next, ..] if joiner.shown() is "'" | "’" | "-" | "‐" | "‑" | "–" =>
      next.kind is not :word | :mark
    [next, ..] => next.kind is not :word
    [] => true
  }
}

spec fn takes_room(token: Token) -> Bool { token.is_whitespace() or is_shown(token) }

// Returns true if the next thing that shows is a full stop, as in "*{{Musca domestica}}*."
pub fn meets_full_stop(following: [Token]) -> Bool {
  // An authority such as "L." gives up its own stop here, so no other punctuation may count.
  claim result == any at, stop in following {
    stop.shown() == "."
      and takes_room(stop)
      and every earlier in 0..at { not takes_room(following[earlier]) }
  }

  next = following.first_where(token => token.is_whitespace() or is_shown(token)) else return false
  next.shown() == "."
}

pub fn find_typed(authority: Str, following: [Token]) -> Typed {
  var cursor = Cursor { rest: following }
  cursor.accept_typed(authority)
}

// Returns the tokens up to the end of the typed authority, or none of them if it isn't typed.
pub fn typed_tokens(authority: Str, following: [Token]) -> [Token] {
  var cursor = Cursor { rest: following }
  if cursor.accept_typed(authority) is :nothing { return [] }
  following[..following.size - cursor.rest.size]
}

fn Cursor.accept_typed(edit self, authority: Str) -> Typed {
  following = @rest
  listed = split(authority)
  year_at = listed.find_where(token => token.text[0].is_digit()) else listed.size
  own_year = listed.get(year_at)?.text
  var is_bracketed = false
  while @accept(openers) { is_bracketed = true }
  for author in initialed {
    var ahead = copy self
    if not (ahead.accept([author[..1]]) and ahead.accept(["."])) { continue }
    is_spelled_out = authority.contains(author)
    is_own_initial = is_spelled_out or listed[..year_at].count(token => token.kind is :word) == 1

    // In "(L. Smith, unpublished)", it's someone else's initial.
    if is_own_initial and is_bracketed and ahead.next_where(is_surname) is some(surname) {
      if authority.contains(surname.text) and surname.text.size > 1 { continue }
      return :nothing
    }

    if is_spelled_out {
      @rest = ahead.rest
      _ = @accept_year()
      return :author
    }
  }

  var has_initials = false
  while not @accept_author(listed[..year_at]) {
    if not @accept_initial() {
      @rest = following
      return if @accept_every_word(listed) { :author_and_year } else { :nothing }
    }

    has_initials = true
  }

  // With "et al." or another year, it's a citation. With initials and no year, it may be anyone.
  var ahead = copy self
  if is_bracketed { ahead.skip_coauthors() }
  year = ahead.accept_year()
    else return if has_initials or ahead.is_at("et", "al") { :nothing } else { :author }
  @rest = ahead.rest
  if own_year is none or own_year == year.text { :author_and_year } else { :nothing }
}

// Returns true for 1942 and 1942a. No naming author wrote before 1700, so 1500 is a count.
fn is_year(token: Token) -> Bool {
  digits = token.text.first_bytes(4)
  digits.parse_digits(10) is some(1700..=2099) and token.text.get(4) is not some('0'..='9')
}

// Steps through the tokens that show, as far as the end of a paragraph, an item or a cell.
type Cursor { rest: [Token] }

fn Cursor.next_shown(self) -> Int? {
  var starts_line = false
  for at, token in @rest {
    if starts_line and (token.kind is :space or token.text == ">") { continue }
    is_marker = token.text is "*" | "-" | "+" | "#"
      and @rest.get(at + 1) is some(next)
      and (next.kind is :space or next.text == "#")
    if starts_line and (token.kind is :newline or is_marker) { return none }
    if is_shown(token) { return at }
    starts_line = token.kind is :newline
  }

  none
}

fn is_shown(token: Token) -> Bool {
  token.is_visible() or token.is_citation() or markup.element(token).stops_author
}

fn Cursor.next_where(edit self, is_wanted: fn(Token) -> Bool) -> Token? {
  at = try @next_shown()
  token = @rest[at]
  if not is_wanted(token) { return none }
  @rest = @rest[at + 1..]
  token
}

fn Cursor.accept(edit self, choices: [Text]) -> Bool {
  @next_where(token => choices.has(token.shown())) is not none
}

fn Cursor.is_at(self, first: Str, second: Str) -> Bool {
  var ahead = copy self
  ahead.accept([first]) and ahead.accept([second])
}

// Accepts the listed author's words, however they're joined, unless they're a possessive.
fn Cursor.accept_author(edit self, author: [Token]) -> Bool {
  var ahead = copy self
  if not ahead.pass_author(author) or ahead.is_at("'", "s") or ahead.is_at("’", "s") {
    return false
  }

  @rest = ahead.rest
  true
}

fn Cursor.pass_author(edit self, author: [Token]) -> Bool {
  var has_begun = false
  for at, word in author {
    if word.kind is not :word or word.text == "and" { continue }
    while has_begun and (@accept(author_joiners) or @accept(["'", "’", ")"])) {}
    has_begun = true
    if @accept(initialed.filter(name => name[..1] == word.text)) { continue }
    if not @accept_word(word) { return false }

    // Without its full stop, an initial is just a letter, as in "(L = 5 mm)".
    lacks_stop = author.get(at + 1)?.text == "." and not @accept(["."])
    if lacks_stop and word.text.size == 1 { return false }
  }

  has_begun
}

// Skips the other names in "(Drury, Li & Wu, 2015)".
fn Cursor.skip_coauthors(edit self) {
  while @accept(author_joiners) or @next_where(is_surname) is not none {}
}

fn is_surname(token: Token) -> Bool {
  token.kind is :word and token.shown().char_list().any(c => unicode.is_upper(c))
}

fn Cursor.accept_initial(edit self) -> Bool {
  @next_where(token => is_surname(token) and token.shown().char_count() == 1) is not none
    and @accept(["."])
}

fn Cursor.accept_year(edit self) -> Token? {
  while @accept([","]) or @accept(openers) {}
  @next_where(is_year)
}

// Some journals set an author in capitals.
fn Cursor.accept_word(edit self, word: Token) -> Bool {
  @accept([word.shown(), unicode.upper(word.shown())])
}

// Accepts all of the authority's words, however they're punctuated, even in a table's next cell.
fn Cursor.accept_every_word(edit self, authority: [Token]) -> Bool {
  words = authority.filter(token => token.kind is :word)
  for at, word in words {
    while @next_where(is_separator) is some(separator) {
      if at == 0 and separator.shown() == "." { return false }
    }

    if not @accept_word(word) { return false }
  }

  is_lone_initial = words is [only] and only.text.size == 1
  not is_lone_initial or @rest.first()?.text == "."
}

fn is_separator(token: Token) -> Bool {
  token.kind is not :word | :mark | :code_block
    and markup.tag(token) is none | some(:opening(:cell) | :closing(:cell))
}
