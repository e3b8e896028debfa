// Tries each way that a listed abbreviation can meet another genus.
import ./drafts { written }

const rows = """
  genus,species,abbreviation
  Adalia,bipunctata,
  Aedeomyia,africana,Ad
  Aedes,aegypti,Ae
  Anax,junius,
  Anopheles,gambiae,An
  Apis,cerana,A
  Bombus,impatiens,Bb
  Bombyx,mori,
  Chironomus,riparius,
  Culex,pipiens,Cx
  Culicoides,imicola,Cs
  Culiseta,annulata,Cs
  """

// Returns the second mention of each name, in a part that ends with `rest`.
fn shortened(names: Str, rest: Str = "") -> Text {
  marks = names.split_text(", ").map(name => "\{\{{name}}}").join(", ")
  written("We saw {marks} and\n{marks}\nand {rest}", rows).lines()[1].replace("*", "")
}

test "a listed abbreviation is used beside genera that it couldn't stand for" {
  expect shortened("Aedes aegypti, Anopheles gambiae") == "Ae. aegypti, An. gambiae"
  expect shortened("Culex pipiens, Culiseta annulata") == "Cx. pipiens, Cs. annulata"
}

test "a genus with none gains nothing from another's" {
  expect shortened("Culex pipiens, Chironomus riparius") == "Cx. pipiens, Ch. riparius"
  expect shortened("Bombus impatiens, Bombyx mori") == "Bb. impatiens, Bombyx mori"
}

test "a listed abbreviation isn't used if it starts another genus in the part" {
  expect shortened("Anopheles gambiae, Anax junius") == "Ano. gambiae, Anax junius"
  expect shortened("Apis cerana, Aedes aegypti") == "Ap. cerana, Ae. aegypti"
  expect shortened("Aedes aegypti, Aedeomyia africana") == "Aedes aegypti, Ad. africana"
  rival = each(`{{Anax}}`, "Anax", "A. junius", `{{!Anax}}`, "*Anthophora retusa*")
  expect shortened("Anopheles gambiae", rival) == "Ano. gambiae"
  expect shortened("Anopheles gambiae", "more.\n\nFigure 1. On {rival}") == "An. gambiae"
}

test "nor if it's listed for another genus in the part" {
  expect shortened("Culiseta annulata, Culicoides imicola") == "Culis. annulata, Culic. imicola"
  expect shortened("Culiseta annulata", each(`{{Culicoides}}`, "Cs. imicola")) == "Culis. annulata"
}

test "a genus isn't cut to letters that are listed for another in the part" {
  expect shortened("Adalia bipunctata, Aedeomyia africana") == "Ada. bipunctata, Ae. africana"
  expect shortened("Adalia bipunctata", each("Ad. africana", `{{!Ad. africana}}`))
    == "Ada. bipunctata"
  expect shortened("Adalia bipunctata, Aedes aegypti") == "Ad. bipunctata, Ae. aegypti"
}
