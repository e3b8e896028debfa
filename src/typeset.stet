// Writes a name as Markdown.
import ./forms { Form }
import ./name { Name }

// Returns the genus or its abbreviation, and the species part.
pub fn bare(name: Name, form: Form) -> Text {
  genus = if form.abbreviation is some(letters) { "{letters}." } else { "{name.genus}" }
  if name.species is some(species) { "{genus} {species}" } else { genus }
}

pub fn in_italics(name: Name, form: Form) -> Text {
  // The italics cover the name, and close before its author and year.
  claim if form.shows_authority and name.authority is some(authority) {
    result == "*{bare(name, form)}* {authority}"
  } else {
    result == "*{bare(name, form)}*"
  }

  var text = "*{bare(name, form)}*"
  if form.shows_authority and name.authority is some(authority) { text += " {authority}" }
  text
}

test "the italics cover the name, and end before its author and year" {
  moth = Name { genus: "Manduca", species: "sexta", authority: "(Linnaeus, 1763)" }
  expect in_italics(moth, Form {}) == "*Manduca sexta*"
  expect in_italics(moth, Form { abbreviation: "M" }) == "*M. sexta*"
  expect in_italics(moth, Form { shows_authority: true }) == "*Manduca sexta* (Linnaeus, 1763)"
  expect in_italics(Name { genus: "Apis" }, Form { shows_authority: true }) == "*Apis*"
}
