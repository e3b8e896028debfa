// Tries each way of leaving a name unmarked, beside another genus that has its initial.
import ./fixtures { insects, mosquitoes }
import ./manuscript

fn expect_flagged(text: Str) {
  finished = manuscript.finish(
    `In {{Aedes aegypti}}, {{Aedes aegypti}}, ` + text,
    species_list.parse(insects),
  )
  expect finished.warnings.size == 1
  expect finished.text.starts_with("In *Aedes aegypti*, *Ae. aegypti*, ")
}

table Typing     | text: Str {
  species        | "Apis mellifera"
  short          | "A. mellifera"
  subspecies     | "A. mellifera carnica"
  short_species  | "Apis m. carnica"
  both_short     | "A. m. carnica"
  unspaced       | "A.m.carnica"
  marked_genus   | `{{Apis}} mellifera`
  marked_species | `{{A. mellifera}} carnica`
}

table Suffix | text: Str {
  absent     | ""
  word       | "-like"
  words      | "-wing-shaped"
  citation   | "12"
  citations  | "3-5"
  possessive | "’s"
}

test "a listed name is flagged once unless all of it is marked" (typing: Typing, suffix: Suffix) {
  star = each("", "*")
  expect_flagged("{star}{typing.text.replace(" ", each(" ", "\n"))}{suffix.text}{star} flies")
}

test "an unlisted name is flagged whatever punctuation is in its italics" {
  expect_flagged("*{each("", "(", "“")}Acheta domesticus{each("", ".", ",", ").", "”")}* flies")
}

test "other words after a mark or an initial aren't flagged" {
  text = each(
    `{{Apis}} sexta`,
    `{{Apis mellifera}}<sup>1</sup>`,
    `{{Apis}} 20 times`,
    `{{Apis}}. Mellifera`,
    `{{Apis dorsata}} carnica`,
    `{{Apis mellifera}} mellifera`,
    "A. d. carnica",
    "*Acheta domesticus, too*",
  )
  expect manuscript.finish(text, species_list.parse(insects)).warnings == []
}

test "a run-in heading in italics isn't taken for a name" {
  text = each("", "It flew.\n\n") + each("*Data analysis.*", "<i>Visual stimuli:</i>") + " We used"
  expect manuscript.finish(text, species_list.parse(insects)).warnings == []
}

test "a name with its listed abbreviation is flagged, and takes the initial away" {
  (typed, name) = each(
    ("Cx. pipiens", "Cx. pipiens"),
    ("*Cx.\npipiens*", "Cx. pipiens"),
    ("non-Cx. pipiens molestus", "Cx. pipiens"),
    ("CX. PIPIENS", "CX. PIPIENS"),
    ("Cx. p. molestus", "Cx. p. molestus"),
  )
  list = species_list.parse(mosquitoes + "\nChironomus,riparius,,,,")
  midges = `In {{C. riparius}}, {{C. riparius}}, `
  finished = manuscript.finish(midges + typed, list)
  expect finished.text == "In *Chironomus riparius*, *Ch. riparius*, {typed}"
  expect finished.warnings.map(warning => warning.message) == ["\"{name}\" isn't marked"]
  expect manuscript.finish("{midges}\{\{!{typed}}}", list)
    == manuscript.Finished { ..finished, warnings: [] }
}
