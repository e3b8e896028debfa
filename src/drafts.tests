// Finishes a test's manuscript. A draft is a manuscript that may use the shorthand below.
import ./blocks
import ./findings { Finding }
import ./fixtures { credited_insects, insects }
import ./manuscript { Finished }
import ./parts { Place }
import ./species_list
import ./style { Style }
import ./ties
import ./tokens { split }

pub const moth = `{{Manduca sexta}}`
pub const full_moth = "*Manduca sexta* (Linnaeus, 1763)"
pub const honeybee = `{{Apis mellifera}}`
pub const full_honeybee = "*Apis mellifera* Linnaeus, 1758"
pub const eastern_bee = `{{Apis cerana}}`
pub const full_eastern_bee = "*Apis cerana* Fabricius, 1793"

// @first, @aside and @later all mark the moth, and say which form it should get there.
pub fn source_of(draft: Str) -> Text {
  draft
    .replace("@bee", `{{Apis dorsata}}`)
    .replace("@eastern_bee", eastern_bee)
    .replace("@mosquito", `{{Aedes aegypti}}`)
    .replace("@moth", moth)
    .replace("@first", moth)
    .replace("@aside", moth)
    .replace("@later", moth)
}

pub fn with_forms(draft: Str) -> Text {
  draft
    .replace("@first", full_moth)
    .replace("@aside", "*Manduca sexta*")
    .replace("@later", "*M. sexta*")
}

// `list` and `journal` are the texts of a species list and a style.
pub fn finished(draft: Str, list: Str = insects, journal: Str? = none) -> Finished {
  asked: Style? = if journal is some(file) { style.parse(file) } else { none }
  listed = species_list.parse(list, with_families: journal is not none)
  manuscript.finish(source_of(draft), listed, asked)
}

pub fn written(draft: Str, list: Str = insects, journal: Str? = none) -> Text {
  finished(draft, list, journal).text
}

pub fn flagged(draft: Str, list: Str = insects, journal: Str? = none) -> List<Text> {
  finished(draft, list, journal).warnings.map(warning => warning.message)
}

pub fn expect_forms(draft: Str) {
  expect finished(draft, credited_insects) == Finished { text: with_forms(draft), warnings: [] }
}

// Takes the warnings out of a draft that has each one ‹like this› at the place that it points to.
pub fn read_draft(draft: Str) -> Finished {
  var text = "", warnings = List<Finding>()
  for piece in draft.split_text("›") {
    (before, warning) = piece.cut_text("‹")
    text.add(before)
    message = warning else continue
    lines = text.split('\n').list()
    warnings.push(Finding {
      line: lines.size,
      column: lines[lines.size - 1].char_count() + 1,
      message,
    })
  }

  Finished { text, warnings }
}

fn places_of_each_x(text: Str) -> List<Place> {
  tokens = split(text)
  var found = List<Place>()
  for at, place in parts.locate(tokens, ties.find(tokens, blocks.split(tokens))) {
    if tokens[at].text == "X" { found.push(place) }
  }

  found
}

// Lists the part of each X, in brackets if it's out of the flow.
pub fn parts_of(text: Str) -> Text {
  places_of_each_x(text)
    .map(place => if place.position is :out_of_flow { "({place.part})" } else { "{place.part}" })
    .join(" ")
}

// Lists the role of each X's part.
pub fn roles_of(text: Str) -> Text {
  places_of_each_x(text).map(place => place.role.name).join(" ")
}
