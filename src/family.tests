// Tries typed families in whole manuscripts.
import ./fixtures { classified_insects }
import ./layouts { Container }
import ./manuscript
import ./species_list
import ./style

// For brevity, these tests write @bee for a mark whose family is Apidae, and which has no order.
fn written(text: Str, list: Str = classified_insects) -> Text {
  journal = style.parse("text: family\nabstract: family\ncaptions: family")
  source = text.replace("@bee", `{{Apis cerana}}`)
  manuscript.finish(source, species_list.parse(list, with_families: true), journal).text
}

fn is_added(text: Str) -> Bool { written(text).contains("cerana* (Apidae)") }

// Text that isn't a family, and how many words a reader of the running text counts in it.
table Filler | text: Str                    | words: Int {
  word       | " flew"                      | 1
  number     | " 1.5"                       | 1
  possessive | " bee’s"                     | 1
  shortened  | " e.g."                      | 1
  hyphenated | " Apidae-like"               | 1
  lower_case | " apidae"                    | 1
  bold       | " **wild**"                  | 1
  link       | " [site](Apidae.html)"       | 1
  pair       | " (Li—Wu)"                   | 2
  wrapped    | "\r\n  again"                | 1
  symbols    | " & —"                       | 0
  line_break | "<br>"                       | 0
  code       | " `Apidae`"                  | 0
  comment    | " <!-- Apidae -->"           | 0
  reference  | "[^Apidae]"                  | 0
  footnote   | " ^[See Apidae.]"            | 0
  image      | ` ![Apidae](a.png "Apidae")` | 0
}

test "a family is typed if it's among the next eight words" (fillers: List<Filler>) {
  family = each("Apidae", "'Apidae'", "*APIDAE*", "&#65;pidae.")
  between = fillers.map(filler => filler.text).join("")
  expect is_added("We saw @bee,{between} {family}") == (fillers.sum(filler => filler.words) >= 8)
}

test "the eighth word counts, and the ninth doesn't" {
  filler = each(Filler.all)
  before = "We saw @bee,{filler.text}{" and".repeat(7 - filler.words)}"
  expect not is_added("{before} Apidae")
  expect is_added("{before} and Apidae")
}

test "a family after another mark isn't typed" {
  expect is_added("We saw @bee and {each(`{{Apis}}`, `{{!Vanessa}}`, "@bee")} of the Apidae")
}

test "a family isn't typed past the end of a paragraph, an item or a row" {
  container = each(Container.all)
  expect is_added(container.around(["We saw @bee", "Apidae"])) == (container is not :cells)
}

test "a family isn't typed in the next block, however that begins" {
  expect is_added(
    each(
      "In @bee\n\nApidae",
      "In @bee\n# Apidae",
      "In @bee\n```\nf\n```\nApidae",
      "In @bee.\nFigure 1. Apidae",
      "![In @bee](a.png) Apidae",
      "<p>In @bee</p>Apidae",
      "<li>@bee<li>Apidae",
      "<tr><td>@bee</td></tr><td>Apidae",
      "<tr><td>@bee<tr><td>Apidae",
      "+---+\n| @bee |\n+===+\n| Apidae |\n+---+",
      "---\nabstract: |\n  In @bee\n\n  Apidae\n---",
      "---\nabstract: In @bee\ntitle: Apidae\n---",
    )
  )
}

test "a family is typed in a later cell of its row, or a later line of its item" {
  expect not is_added(
    each(
      "<tr>\n<td><p>@bee</p></td>\n<td><p>Apidae</p></td>\n</tr>",
      "+---+---+\n| @bee | the |\n| here | Apidae |\n+---+---+",
      "- @bee, of the\n  Apidae",
      "> @bee, of the\n> Apidae",
    )
  )
}

test "a typed family settles the rest of its part's running text, even where there's no room" {
  expect not is_added(each("In @bee's Apidae", "In *wild @bee*, Apidae") + " and @bee.")
  expect is_added(
    each("# @bee, Apidae", "[^1]: @bee, Apidae", "![@bee, Apidae](a.png)") + "\n\nIn @bee."
  )
  expect written("In @bee and @bee (Apidae).")
    == "In *Apis cerana* (Apidae) and *A. cerana* (Apidae)."
}

test "the family doesn't come between a name and its author in the next cell" {
  expect written("|a|b|\n|-|-|\n|@bee|Fabricius, 1793|\n\nIn @bee.")
    == "|a|b|\n|-|-|\n|*Apis cerana*|Fabricius, 1793|\n\nIn *A. cerana* (Apidae)."
}

test "a family of several words is typed if they all are" {
  list = "genus,species,family\nApis,cerana,incertae sedis"
  expect written("In @bee, incertae\nsedis", list) == "In *Apis cerana*, incertae\nsedis"
  expect written("In @bee, incertae", list) == "In *Apis cerana* (incertae sedis), incertae"
}
