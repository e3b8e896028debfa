// Writes each chosen form in its mark's place, and copies the rest of the manuscript.
import ./authority
import ./forms { Form }
import ./italics { Slant }
import ./marks { Mark }
import ./tokens { Token }
import ./typeset

// The finished text has a piece for each token, in order, and nothing else.
pub spec fn pieces(tokens: [Token], slants: [Slant], marked: [Mark], chosen: [Form]) -> [u8] {
  require slants.size == tokens.size, chosen.size == marked.size

  range_list(0, tokens.size).flat_map(at => piece(tokens, slants, marked, chosen, at))
}

spec fn piece(tokens: [Token], slants: [Slant], marked: [Mark], chosen: [Form], at: Int) -> [u8] {
  require slants.size == tokens.size, chosen.size == marked.size

  token = tokens.get(at) else return []
  if marked.find_where(mark => mark.token == at) is some(own) {
    if slants[at] is :in_passage { return typeset.spelling(marked[own].name, chosen[own]) }
    return typeset.italicized(
      marked[own].name,
      chosen[own],
      authority.meets_full_stop(tokens[at + 1..]),
    )
  }

  // A name brings its own italics, so a tag that wraps it is dropped, and so is one * or _.
  absorbed = [at - 1, at + 1].count(
    side => 0 <= side < tokens.size and tokens[side].marks_name() and slants[side] is :wrapped
  )
  if absorbed == 0 { return (token.literal() else token.text).bytes }
  if token.kind is :emphasis { token.text.bytes[min(absorbed, token.text.size)..] } else { [] }
}

// No word, space, punctuation, code or comment is ever changed.
pub proof fn prose_is_copied(tokens: [Token], slants: [Slant], marked: [Mark], chosen: [Form]) {
  require marks.are_all_in(marked, tokens),
    italics.are_wrapped_by_delimiters(slants, tokens),
    chosen.size == marked.size
  claim every at, token in tokens {
    if token.kind is not :mark and not italics.is_delimiter(token) {
      piece(tokens, slants, marked, chosen, at) == token.text
    }
  }
}

pub fn write(tokens: [Token], slants: [Slant], marked: [Mark], chosen: [Form]) -> Text {
  proved require marks.are_all_in(marked, tokens),
    italics.are_wrapped_by_delimiters(slants, tokens),
    chosen.size == marked.size
  claim result == pieces(tokens, slants, marked, chosen)
  claim if every token in tokens { token.kind is not :mark } {
    result == tokens.flat_map(token => token.text.bytes)
  }

  var text = "", next = 0
  for at, token in tokens {
    // `next` is the first mark that isn't written yet.
    invariant 0 <= next <= marked.size
    invariant every index, mark in marked { (index < next) == (mark.token < at) }
    invariant text
      == range_list(0, at).flat_map(done => piece(tokens, slants, marked, chosen, done))

    // `piece` searches for the token's mark, and finds `next` or none.
    if token.marks_name() {
      prove marked.find_where(mark => mark.token == at) == next
      text.add(write_name(tokens, slants, marked[next], chosen[next]))
      next += 1
    } else {
      prove marked.find_where(mark => mark.token == at) is none
      text.add(kept_text(tokens, slants, at))
    }
  }

  text
}

fn write_name(tokens: [Token], slants: [Slant], mark: Mark, form: Form) -> Text {
  match slants[mark.token] {
    :upright | :wrapped =>
      typeset.in_italics(mark.name, form, authority.meets_full_stop(tokens[mark.token + 1..]))
    :in_passage => typeset.bare(mark.name, form)
  }
}

// Returns what's written for a token that doesn't mark a name.
pub fn kept_text(tokens: [Token], slants: [Slant], at: Size) -> Str {
  token = tokens[at]
  absorbed =
    [at - 1, at + 1].count(side => slants.get(side) == :wrapped and tokens[side].marks_name())
  if absorbed == 0 { return token.literal() else token.text }
  if token.kind is :emphasis { token.text[absorbed..] } else { "" }
}
