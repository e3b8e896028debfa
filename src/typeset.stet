// Writes a name as Markdown.
import ./forms { Form }
import ./name { Name }

pub fn write(name: Name, form: Form) -> Text {
  var text = if form.abbreviation is some(letters) { "{letters}." } else { "{name.genus}" }
  if name.species is some(species) { text += " {species}" }
  text = "*{text}*"
  if form.shows_authority and name.authority is some(authority) { text += " {authority}" }
  text
}

test "the italics cover the name, and end before its author and year" {
  moth = Name { genus: "Manduca", species: "sexta", authority: "(Linnaeus, 1763)" }
  expect write(moth, Form {}) == "*Manduca sexta*"
  expect write(moth, Form { abbreviation: "M" }) == "*M. sexta*"
  expect write(moth, Form { shows_authority: true }) == "*Manduca sexta* (Linnaeus, 1763)"
  expect write(Name { genus: "Apis" }, Form { shows_authority: true }) == "*Apis*"
}
