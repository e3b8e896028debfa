import ./blocks
import ./fixtures { insects, mosquitoes }
import ./italics
import ./tokens { split }

fn plain_list(text: Str) -> SpeciesList { parse(text, with_families: false) }

fn refusal(text: Str, with_families: Bool = false) -> Text {
  _ = parse(text, with_families) catch e { return "{e.line}: {e.message}" }
  "accepted"
}

test "a mark gives a species in full or abbreviated, with any spacing" {
  written = each("Apis mellifera", "A. mellifera", "Ap. mellifera", " Apis\u{a0}\n mellifera ")
  expect plain_list(insects).identify(written)
    == Name { genus: "Apis", species: "mellifera", authority: "Linnaeus, 1758" }
}

test "a mark can give a genus, a subspecies or a hyphenated species" {
  written = each("Apis", "Vanessa", "Apis mellifera carnica", "Polygonia c-album")
  expect plain_list(insects).identify(written).spelled_out() == written
}

test "a name that isn't listed is never guessed at" {
  written = each("", "A.", "Apis melifera", "Ap mellifera", "B. mellifera", ". mellifera", "Culex")
  expect plain_list(insects).identify(written) fails :unlisted
}

test "a species and its subspecies aren't taken for each other" {
  list = plain_list("genus,species\nBombus,terrestris audax\nApis,cerana")
  expect list.identify(
    each("B. terrestris", "B. terrestris africanus", "A. cerana indica")
  ) fails :unlisted
}

test "an abbreviation that fits two species is refused" {
  list = plain_list(insects)
  expect list.identify("A. dorsata") fails :ambiguous([_, _])
  expect list.identify("An. dorsata").genus == "Andrena"
}

test "a spreadsheet's export is read" {
  list = plain_list(
    "\u{feff}Common name;Species ;Genus\r\nbee; mellifera;Apis\r\n;;\r\nbee;mellifera;Apis\r\n"
  )
  expect list.identify("A. mellifera") == Name { genus: "Apis", species: "mellifera" }
}

test "a mistake in the list is reported with its line" {
  header = "genus,species,authority\n"
  expect refusal(each("", "Apis,mellifera"))
    == "1: the first row has to name the columns genus and species"
  expect refusal(header + "apis,cerana,") == `2: expected a genus such as Apis, not "apis"`
  expect refusal(header + "Apis,sp.,") == `2: expected a species such as mellifera, not "sp."`
  expect refusal(header + "Apis,cerana,*F.*")
    == "2: an authority is never in italics, so it can't hold *, _ or <"
  expect refusal(header + "Apis,cerana,F.\nApis,cerana,L.")
    == "3: Apis cerana is already listed with a different authority"
  expect refusal(header + "Apis,cerana,Fabricius, 1793")
    == "2: a row has a different number of cells than the header (a cell with a comma needs quotes)"
}

const classified = "genus,species,Order,Family\nApis,cerana,Hymenoptera, Apidae\n"

test "the order and family are read for a species, if they're wanted" {
  bee = Name { genus: "Apis", species: "cerana" }
  list = parse(
    classified + "Apis,cerana,Hymenoptera,Apidae\nApis,,,Apidae\nApis,florea,,",
    with_families: true,
  )
  expect list.identify("A. cerana") == Name { ..bee, order: "Hymenoptera", family: "Apidae" }
  expect list.identify("A. florea").family is none
  expect list.identify("Apis").family is none
  expect plain_list(classified).identify("A. cerana") == bee
  expect parse(insects, with_families: true).identify("A. mellifera").family is none
}

test "a mistake in an order or a family only matters if they're wanted" {
  (row, message) = each(
    ("Apis,cerana,Diptera,Apidae", "Apis cerana is already listed with a different order"),
    ("Apis,cerana,Hymenoptera,Vespidae", "Apis cerana is already listed with a different family"),
    ("Apis,cerana,Hymenoptera,", "Apis cerana is already listed with a different family"),
    ("Apis,florea,_Hymenoptera_,", "the order is never in italics, so it can't hold *, _ or <"),
    ("Apis,florea,,*Apidae*", "the family is never in italics, so it can't hold *, _ or <"),
    ("Apis,florea,,<i>Apidae</i>", "the family is never in italics, so it can't hold *, _ or <"),
  )
  expect refusal(classified + row, with_families: true) == "3: {message}"
  expect refusal(classified + row) == "accepted"
}

table Piece   | text: Str            | is_markup: Bool {
  word        | "Li"                 | false
  others      | " et al. "           | false
  year        | "(2015) & [1808]"    | false
  stars       | "*a*"                | true
  underscores | " _a_ "              | true
  tags        | "<i>a</i>"           | true
  long_tags   | "<EM class=a>a</EM>" | true
}

test "nothing that's added after a name is accepted with italics of its own" (pieces: List<Piece>) {
  column = each("authority", "order", "family")
  rows = "genus,species,{column}\nApis,cerana,{pieces.map(piece => piece.text).join("")}"
  list = parse(rows, with_families: true) catch _ {
    expect pieces.any(piece => piece.is_markup)
    return
  }

  Name { authority, order, family, .. } = list.identify("Apis cerana")
  added = split(authority else order else family else "")
  expect italics.find(added, blocks.split(added)).all(slant => slant is :upright)
}

const abbreviated = "genus,species,Abbreviation\n"

test "an abbreviation may be on any of its genus's rows, with its full stop or without" {
  rows = each(
    "Culex,pipiens,Cx\nCulex,tarsalis,",
    "Culex,pipiens, \nCulex,tarsalis, Cx. ",
    "Culex,pipiens,\nCulex,,Cx.",
    "Culex,pipiens,\nCulex,pipiens,Cx.",
    "Culex,pipiens,Cx\nCulex,tarsalis,Cx.",
  )
  list = plain_list("{abbreviated}{rows}\nCuliseta,annulata,")
  expect list.customary.letters("Culex") == "Cx"
  expect list.customary.letters("Culiseta") is none
}

test "an abbreviation is the genus's capital and any small letters" {
  expect refusal("{abbreviated}Culex,,{each("C", "C.", "Cz", "Cul", "Cul.")}") == "accepted"
  written = each(".", "cx", "CX", "Ax", "Cx..", "C.x", "C x", "Cx .", "C-", "C2", "Cé", "Çx", "*C*")
  expect refusal("{abbreviated}Culex,pipiens,\nCulex,,{written}")
    == "3: expected an abbreviation of Culex, which is C and any small letters, not \"{written}\""
}

test "an abbreviation and its full stop are shorter than the genus" {
  (genus, written) = each(("Aedes", "Aede"), ("Aedes", "Aede."), ("Aedes", "Aedes"), ("Io", "I"))
  expect refusal("{abbreviated}{genus},,{written}")
    == "2: \"{written}\", with its full stop, has to be shorter than {genus}"
}

test "a genus has one abbreviation, which another genus may have too" {
  rows = abbreviated + "Aedes,aegypti,Ae\nAedes,vexans,\nAeshna,cyanea,Ae\n"
  expect refusal(rows) == "accepted"
  expect refusal("{rows}Aedes,{each("", "aegypti", "cinereus")},{each("A", "Aed.")}")
    == "5: Aedes is already listed with a different abbreviation, Ae."
}

test "a mark may have the listed abbreviation, or any start of the genus" {
  species = each("pipiens", "pipiens molestus", "quinquefasciatus")
  expect plain_list(mosquitoes).identify("{each("Cx.", "C.", "Cu.")} {species}").spelled_out()
    == "Culex {species}"
}

test "a listed abbreviation needs its full stop and one of its own genus's species" {
  written = each("Cx pipiens", "Cx.", "Cx", "cx. pipiens", "Cl. pipiens", "Cx. aegypti")
  expect plain_list(mosquitoes).identify(written) fails :unlisted
  expect plain_list("genus,species\nCulex,pipiens").identify("Cx. pipiens") fails :unlisted
}

test "a listed abbreviation that fits two species is refused" {
  list = plain_list(
    "{abbreviated}Aedeomyia,alba,Ad\n{each("Adalia,alba,\nAdalia,nigra,", "Aedes,alba,Ad\nAedes,nigra,")}"
  )
  expect list.identify("Ad. alba") fails :ambiguous([_, _])
  expect list.identify("Ad. nigra") == list.identify("A. nigra")
}
