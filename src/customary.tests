// Tries each way that a listed abbreviation can meet another genus.
import server/scenarios { CommandResult }
import ./commands { expect_run }
import ./drafts { written }
import ./fixtures { mosquitoes }

const rows = """
  genus,species,abbreviation
  Adalia,bipunctata,
  Aedeomyia,africana,Ad
  Aedes,aegypti,Ae
  Anax,junius,
  Anopheles,gambiae,An
  Apis,cerana,A
  Bombus,impatiens,Bb
  Bombyx,mori,
  Chironomus,riparius,
  Culex,pipiens,Cx
  Culicoides,imicola,Cs
  Culiseta,annulata,Cs
  """

// Returns the second mention of each name, in a part that ends with `rest`.
fn shortened(names: Str, rest: Str = "") -> Text {
  marks = names.split_text(", ").map(name => "\{\{{name}}}").join(", ")
  written("We saw {marks} and\n{marks}\nand {rest}", rows).lines()[1].replace("*", "")
}

test "a listed abbreviation is used beside genera that it couldn't stand for" {
  expect shortened("Aedes aegypti, Anopheles gambiae") == "Ae. aegypti, An. gambiae"
  expect shortened("Culex pipiens, Culiseta annulata") == "Cx. pipiens, Cs. annulata"
}

test "a genus with none gains nothing from another's" {
  expect shortened("Culex pipiens, Chironomus riparius") == "Cx. pipiens, Ch. riparius"
  expect shortened("Bombus impatiens, Bombyx mori") == "Bb. impatiens, Bombyx mori"
}

test "a listed abbreviation isn't used if it starts another genus in the part" {
  expect shortened("Anopheles gambiae, Anax junius") == "Ano. gambiae, Anax junius"
  expect shortened("Apis cerana, Aedes aegypti") == "Ap. cerana, Ae. aegypti"
  expect shortened("Aedes aegypti, Aedeomyia africana") == "Aedes aegypti, Ad. africana"
  rival = each(`{{Anax}}`, "Anax", "A. junius", `{{!Anax}}`, "*Anthophora retusa*")
  expect shortened("Anopheles gambiae", rival) == "Ano. gambiae"
  expect shortened("Anopheles gambiae", "more.\n\nFigure 1. On {rival}") == "An. gambiae"
}

test "nor if it's listed for another genus in the part" {
  expect shortened("Culiseta annulata, Culicoides imicola") == "Culis. annulata, Culic. imicola"
  expect shortened("Culiseta annulata", each(`{{Culicoides}}`, "Cs. imicola")) == "Culis. annulata"
}

test "a genus isn't cut to letters that are listed for another in the part" {
  expect shortened("Adalia bipunctata, Aedeomyia africana") == "Ada. bipunctata, Ae. africana"
  expect shortened("Adalia bipunctata", each("Ad. africana", `{{!Ad. africana}}`))
    == "Ada. bipunctata"
  expect shortened("Adalia bipunctata, Aedes aegypti") == "Ad. bipunctata, Ae. aegypti"
}

test "a later mention has its genus's listed abbreviation" with scenarios {
  (house, fever, fly) =
    (`{{Culex quinquefasciatus}}`, `{{Aedes aegypti}}`, `{{Drosophila melanogaster}}`)
  input = "We reared {house}, {fever} and {fly}. Wings beat faster in {house} and {fever} than in {fly}.\n"
  stdout = "We reared *Culex quinquefasciatus* Say, 1823, *Aedes aegypti* (Linnaeus, 1762) and "
    + "*Drosophila melanogaster* Meigen, 1830. "
    + "Wings beat faster in *Cx. quinquefasciatus* and *Ae. aegypti* than in *D. melanogaster*.\n"
  expect_run(input, mosquitoes, CommandResult { stdout })
}

test "a mark with a listed abbreviation has its form chosen afresh" with scenarios {
  input = [
    "## Abstract",
    `We filmed {{Cx. pipiens}} and weighed {{C. pipiens}}.`,
    `## Flight of {{Cx. pipiens}}`,
    `We kept {{Cx. pipiens}} and {{Cx. pipiens molestus}} in cages. `
      + `{{Cx. pipiens}} swarmed like most {{Culex}}, but {{Culex pipiens molestus}} did not.`,
    `Figure 1. A wing of {{An. gambiae}}, and the wake of {{Anopheles gambiae}}.`,
  ].join("\n\n")
  stdout = "## Abstract\n\n"
    + "We filmed *Culex pipiens* Linnaeus, 1758 and weighed *Cx. pipiens*.\n\n"
    + "## Flight of *Culex pipiens*\n\n"
    + "We kept *Culex pipiens* Linnaeus, 1758 and *Culex pipiens molestus* Forsskål, 1775 in cages. "
    + "*Culex pipiens* swarmed like most *Culex*, but *Cx. pipiens molestus* did not.\n\n"
    + "Figure 1. A wing of *Anopheles gambiae* Giles, 1902, and the wake of *An. gambiae*."
  expect_run(input, mosquitoes, CommandResult { stdout })
}

test "a listed abbreviation leaves the italics and what a style adds as they were" with scenarios {
  gnat = `{{Culex pipiens}}`
  input =
    "We saw {gnat}'s wing bend, and then weighed {gnat}.\n\n*Only females of {gnat} were used.*\n"
  stdout = "We saw *Culex pipiens*'s wing bend, and then weighed *Cx. pipiens* L. (Diptera: Culicidae).\n\n"
    + "*Only females of Cx. pipiens were used.*\n"
  expect_run(input, mosquitoes, CommandResult { stdout }, journal: "text: author initial family\n")
}

test "a listed abbreviation that's unmarked or in code is reported" with scenarios {
  (input, stdout, warning) = each(
    (
      `We kept {{Culex pipiens}} and fed Cx. pipiens daily.`,
      "We kept *Culex pipiens* Linnaeus, 1758 and fed Cx. pipiens daily.",
      `1:35: warning: "Cx. pipiens" isn't marked`,
    ),
    (
      "We ran `\{\{Cx. pipiens}}` once.",
      "We ran `\{\{Cx. pipiens}}` once.",
      `1:9: warning: "Cx. pipiens" keeps its braces in code or math`,
    ),
  )
  expect_run(input, mosquitoes, CommandResult { exit_code: 1, stdout, stderr: "-:{warning}\n" })
}
