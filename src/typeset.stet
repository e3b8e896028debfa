// Writes a name as Markdown.
import ./forms { Form }
import ./name { Name }

// The whole genus, or else the chosen letters and a full stop, and then the whole species part.
pub spec fn spelling(name: Name, form: Form) -> [u8] {
  match (form.abbreviation, name.species) {
    (none, none) => name.genus.bytes
    (none, some(species)) => name.genus.bytes + " " + species.bytes
    (some(letters), none) => letters.bytes + "."
    (some(letters), some(species)) => letters.bytes + ". " + species.bytes
  }
}

pub fn bare(name: Name, form: Form) -> Text {
  claim result == spelling(name, form)

  genus = if form.abbreviation is some(letters) { "{letters}." } else { "{name.genus}" }
  if name.species is some(species) { "{genus} {species}" } else { genus }
}

// The italics cover the name, and close before its author and year. An authority such as "L."
// shares the full stop that it meets.
pub spec fn italicized(name: Name, form: Form, meets_full_stop: Bool) -> [u8] {
  italics = "*" + spelling(name, form) + "*"
  authority = name.authority else return italics
  if not form.shows_authority { return italics }
  is_shared = meets_full_stop and authority.bytes.last() == '.'
  italics + " " + authority.bytes[..if is_shared { authority.size - 1 } else { authority.size }]
}

pub fn in_italics(name: Name, form: Form, meets_full_stop: Bool = false) -> Text {
  claim result == italicized(name, form, meets_full_stop)

  var text = "*{bare(name, form)}*"
  if form.shows_authority and name.authority is some(authority) {
    text += " {if meets_full_stop { authority.trim_suffix(".") } else { authority }}"
  }

  text
}

test "the italics cover the name, and end before its author and year" {
  moth = Name { genus: "Manduca", species: "sexta", authority: "(Linnaeus, 1763)" }
  expect in_italics(moth, Form {}) == "*Manduca sexta*"
  expect in_italics(moth, Form { abbreviation: "M" }) == "*M. sexta*"
  expect in_italics(moth, Form { shows_authority: true }) == "*Manduca sexta* (Linnaeus, 1763)"
  expect in_italics(Name { genus: "Apis" }, Form { shows_authority: true }) == "*Apis*"
}
