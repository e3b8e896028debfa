// Writes a name as Markdown.
import ./forms { Form }
import ./name { Name }

// The whole genus, or else the chosen letters and a full stop, and then the whole species part.
pub spec fn spelling(name: Name, form: Form) -> [u8] {
  match (form.abbreviation, name.species) {
    (none, none) => name.genus.bytes
    (none, some(species)) => name.genus.bytes + " " + species.bytes
    (some(letters), none) => letters.bytes + "."
    (some(letters), some(species)) => letters.bytes + ". " + species.bytes
  }
}

pub fn bare(name: Name, form: Form) -> Text {
  claim result == spelling(name, form)

  genus = if form.abbreviation is some(letters) { "{letters}." } else { "{name.genus}" }
  if name.species is some(species) { "{genus} {species}" } else { genus }
}

// The italics cover the name, and close before its author, year, order and family. An authority
// such as "L." shares the full stop that it meets, unless the family comes between.
pub spec fn italicized(name: Name, form: Form, meets_full_stop: Bool) -> [u8] {
  family = bracketed_family(name, form)
  "*"
    + spelling(name, form)
    + "*"
    + credit(name, form, meets_full_stop and family.size == 0)
    + family
}

spec fn credit(name: Name, form: Form, meets_full_stop: Bool) -> [u8] {
  authority = name.authority else return []
  if not form.shows_authority { return [] }
  is_shared = meets_full_stop and authority.bytes.last() == '.'
  " " + authority.bytes[..if is_shared { authority.size - 1 } else { authority.size }]
}

spec fn bracketed_family(name: Name, form: Form) -> [u8] {
  match (form.shows_family, name.order, name.family) {
    (true, some(order), some(family)) => " (" + order.bytes + ": " + family.bytes + ")"
    (true, none, some(family)) => " (" + family.bytes + ")"
    else => []
  }
}

pub fn in_italics(name: Name, form: Form, meets_full_stop: Bool) -> Text {
  claim result == italicized(name, form, meets_full_stop)

  "*{bare(name, form)}*{added(name, form, meets_full_stop)}"
}

// Returns what follows the name's italics.
pub fn added(name: Name, form: Form, meets_full_stop: Bool = false) -> Text {
  var text = ""
  if form.shows_authority and name.authority is some(authority) { text += " {authority}" }
  if form.shows_family and name.family is some(family) {
    return if name.order is some(order) {
      "{text} ({order}: {family})"
    } else {
      "{text} ({family})"
    }
  }

  if meets_full_stop { text.trim_suffix(".") } else { text }
}

test "the italics cover the name, and end before its author and year" {
  moth = Name { genus: "Manduca", species: "sexta", authority: "(Linnaeus, 1763)" }
  expect in_italics(moth, Form {}, false) == "*Manduca sexta*"
  expect in_italics(moth, Form { abbreviation: "M" }, false) == "*M. sexta*"
  expect in_italics(moth, Form { shows_authority: true }, false)
    == "*Manduca sexta* (Linnaeus, 1763)"
  expect in_italics(Name { genus: "Apis" }, Form { shows_authority: true }, false) == "*Apis*"
}

test "the family follows any authority, which then keeps its full stop" {
  bee = Name {
    genus: "Apis",
    species: "cerana",
    authority: "F.",
    order: "Hymenoptera",
    family: "Apidae",
  }

  both = Form { shows_authority: true, shows_family: true }
  expect added(bee, both, meets_full_stop: true) == " F. (Hymenoptera: Apidae)"
  expect added(Name { ..bee, order: none }, Form { shows_family: true }) == " (Apidae)"
  expect added(Name { ..bee, family: none }, both, meets_full_stop: true) == " F"
}
