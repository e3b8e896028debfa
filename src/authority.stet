// Decides whether a name's author and year fit into the text that follows its mark.
import ./tokens { Token, split, text_of }

const openers = ascii_set(" \r\n(*_")

// There's no room in "{{Apis mellifera}}'s wings" or "{{Apis mellifera}}-like".
pub fn fits_before(following: [Token]) -> Bool {
  start =
    following.find_where(token => token.is_visible() or token.is_whitespace()) else return true
  match following[start..] {
    [joiner, next, ..] if joiner.text is "'" | "’" | "-" | "‐" | "‑" | "–" =>
      next.kind is not :word | :mark
    [next, ..] => next.kind is not :word
    [] => true
  }
}

// Returns true if the manuscript already has the authority's words here, however it's punctuated.
pub fn is_typed(authority: Str, following: [Token]) -> Bool {
  // Linnaeus and Fabricius are usually cut to their initials.
  next = text_of(following.first_items(5)).trim_start_chars(openers)
  if ["Linnaeus", "Fabricius"].any(
    author => authority.contains(author) and next.starts_with("{author[..1]}.")
  ) {
    return true
  }

  var rest = following
  for wanted in split(authority).filter(token => token.kind is :word) {
    gap = rest.find_where(token => token.kind is :word | :mark) else return false
    is_new_sentence = rest.size == following.size and rest[..gap].any(token => token.text == ".")
    if rest[gap].text != wanted.text or is_new_sentence { return false }
    rest = rest[gap + 1..]
  }

  true
}
