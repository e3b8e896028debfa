// Tries typed families in whole manuscripts.
import ./drafts { written }
import ./fixtures { classified_insects }
import ./layouts { Container }

const journal = "text: family\nabstract: family\ncaptions: family"

// The eastern bee's family is Apidae, and it has no order.
fn is_added(text: Str) -> Bool {
  written(text, classified_insects, journal).contains("cerana* (Apidae)")
}

// Text that isn't a family, and how many words a reader of the running text counts in it.
table Filler | text: Str                    | words: Int {
  word       | " flew"                      | 1
  number     | " 1.5"                       | 1
  possessive | " bee’s"                     | 1
  shortened  | " e.g."                      | 1
  hyphenated | " Apidae-like"               | 1
  lower_case | " apidae"                    | 1
  bold       | " **wild**"                  | 1
  link       | " [site](Apidae.html)"       | 1
  pair       | " (Li—Wu)"                   | 2
  wrapped    | "\r\n  again"                | 1
  symbols    | " & —"                       | 0
  line_break | "<br>"                       | 0
  code       | " `Apidae`"                  | 0
  comment    | " <!-- Apidae -->"           | 0
  reference  | "[^Apidae]"                  | 0
  footnote   | " ^[See Apidae.]"            | 0
  image      | ` ![Apidae](a.png "Apidae")` | 0
}

test "a family is typed if it's among the next eight words" (fillers: List<Filler>) {
  family = each("Apidae", "'Apidae'", "*APIDAE*", "&#65;pidae.")
  between = fillers.map(filler => filler.text).join("")
  expect is_added("We saw @eastern_bee,{between} {family}")
    == (fillers.sum(filler => filler.words) >= 8)
}

test "the eighth word counts, and the ninth doesn't" {
  filler = each(Filler.all)
  before = "We saw @eastern_bee,{filler.text}{" and".repeat(7 - filler.words)}"
  expect not is_added("{before} Apidae")
  expect is_added("{before} and Apidae")
}

test "a family after another mark isn't typed" {
  expect is_added(
    "We saw @eastern_bee and {each(`{{Apis}}`, `{{!Vanessa}}`, "@eastern_bee")} of the Apidae"
  )
}

test "a family isn't typed past the end of a paragraph, an item or a row" {
  container = each(Container.all)
  expect is_added(container.around(["We saw @eastern_bee", "Apidae"])) == (container is not :cells)
}

test "a family isn't typed in the next block, however that begins" {
  expect is_added(
    each(
      "In @eastern_bee\n\nApidae",
      "In @eastern_bee\n# Apidae",
      "In @eastern_bee\n```\nf\n```\nApidae",
      "In @eastern_bee.\nFigure 1. Apidae",
      "![In @eastern_bee](a.png) Apidae",
      "<p>In @eastern_bee</p>Apidae",
      "<li>@eastern_bee<li>Apidae",
      "<tr><td>@eastern_bee</td></tr><td>Apidae",
      "<tr><td>@eastern_bee<tr><td>Apidae",
      "+---+\n| @eastern_bee |\n+===+\n| Apidae |\n+---+",
      "---\nabstract: |\n  In @eastern_bee\n\n  Apidae\n---",
      "---\nabstract: In @eastern_bee\ntitle: Apidae\n---",
    )
  )
}

test "a family is typed in a later cell of its row, or a later line of its item" {
  expect not is_added(
    each(
      "<tr>\n<td><p>@eastern_bee</p></td>\n<td><p>Apidae</p></td>\n</tr>",
      "+---+---+\n| @eastern_bee | the |\n| here | Apidae |\n+---+---+",
      "- @eastern_bee, of the\n  Apidae",
      "> @eastern_bee, of the\n> Apidae",
    )
  )
}

test "a typed family settles the rest of its part's running text, even where there's no room" {
  expect not is_added(
    each("In @eastern_bee's Apidae", "In *wild @eastern_bee*, Apidae") + " and @eastern_bee."
  )
  expect is_added(
    each("# @eastern_bee, Apidae", "[^1]: @eastern_bee, Apidae", "![@eastern_bee, Apidae](a.png)")
      + "\n\nIn @eastern_bee."
  )
  expect written("In @eastern_bee and @eastern_bee (Apidae).", classified_insects, journal)
    == "In *Apis cerana* (Apidae) and *A. cerana* (Apidae)."
}

test "the family doesn't come between a name and its author in the next cell" {
  expect written(
    "|a|b|\n|-|-|\n|@eastern_bee|Fabricius, 1793|\n\nIn @eastern_bee.",
    classified_insects,
    journal,
  ) == "|a|b|\n|-|-|\n|*Apis cerana*|Fabricius, 1793|\n\nIn *A. cerana* (Apidae)."
}

test "a family of several words is typed if they all are" {
  list = "genus,species,family\nApis,cerana,incertae sedis"
  expect written("In @eastern_bee, incertae\nsedis", list, journal)
    == "In *Apis cerana*, incertae\nsedis"
  expect written("In @eastern_bee, incertae", list, journal)
    == "In *Apis cerana* (incertae sedis), incertae"
}
