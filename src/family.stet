// Finds the marks that the manuscript already follows with their family.
import unicode
import ./blocks { Block }
import ./items
import ./markup
import ./marks { Mark }
import ./parts { Place }
import ./tokens { Token, split }

// A typed family is among this many words after its mark.
const reach = 8

// Returns the tokens of those marks, in running text, whose listed family is typed.
pub fn find_typed(marked: [Mark], tokens: [Token], layout: [Block], places: [Place]) -> Set<Size> {
  var found = Set<Size>()
  if marked.all(mark => mark.name.family is none) { return found }
  is_break = find_breaks(tokens, layout)
  for mark in marked {
    family = mark.name.family else continue
    start = mark.token
    if places[start].position is :out_of_flow { continue }
    var end = start + 1
    while end < tokens.size and not is_break[end] and tokens[end].kind is not :mark { end += 1 }
    if is_among_first_words(family, tokens[start..end], places[start..end]) { found.add(start) }
  }

  found
}

// The passage begins with the mark. A family may have several words, as "incertae sedis" has.
fn is_among_first_words(family: Str, passage: [Token], places: [Place]) -> Bool {
  listed = split(family)
  wanted = word_positions(listed).map(at => listed[at].shown()).join(" ")
  words = word_positions(passage)
    .filter(at => places[at].part == places[0].part and places[at].position is not :out_of_flow)
    .map(at => passage[at].shown())
  for at in 0..min(reach, words.size) {
    typed = words[at..].first_items(wanted.count(" ") + 1).join(" ")
    if typed == wanted or typed == unicode.upper(wanted) { return true }
  }

  false
}

fn word_positions(passage: [Token]) -> List<Size> {
  var positions = List<Size>()
  for at, token in passage {
    if token.kind is :word and starts_word(passage[..at]) { positions.push(at) }
  }

  positions
}

// No word starts in the middle of "bee's", "e.g." or "1.5", or in a footnote's [^1].
fn starts_word(before: [Token]) -> Bool {
  [.., first, joiner] = before else return true
  if first.text == "[" and joiner.text == "^" { return false }
  first.kind is not :word | :mark or joiner.shown() is not "'" | "’" | "."
}

// Returns, for each token, whether it begins or ends a paragraph, an item or a table's row.
fn find_breaks(tokens: [Token], layout: [Block]) -> List<Bool> {
  var is_break = List.filled(tokens.size, false)
  for Block { start, end, .. } in layout {
    block = tokens[start..end]
    var is_in_html_row = false
    for at, starts_item in items.find_starts(block) {
      tag = markup.tag(block[at])
      opens_row = tag == :opening(:row)
      if opens_row or tag is some(:closing(:row | :whole_table)) { is_in_html_row = opens_row }

      // A cell begins in the middle of its line, and doesn't end its row.
      starts_line = at == 0 or block[at - 1].kind is :newline
      is_break[start + at] = opens_row
        or (starts_line and (starts_item or is_grid_rule(block[at..])))
        or (not is_in_html_row and tag?.element().stops_family == true)
    }
  }

  is_break
}

fn is_grid_rule(line: [Token]) -> Bool {
  line is [corner, rule, ..] and corner.text == "+" and rule.text[0] is '-' | '=' | ':'
}
