// Tries each kind of caption, and where it begins and ends.
import server/scenarios { CommandResult }
import ./commands { expect_run }
import ./drafts {
  eastern_bee, finished, full_eastern_bee, full_honeybee, full_moth, honeybee, moth, parts_of,
  source_of, with_forms, written,
}
import ./fixtures { assorted_insects, credited_insects, flying_insects, rivals }
import ./layouts { Container, Element, Figure, Opening }
import ./manuscript { Finished }

// Returns what's written for the text, once the main text has named the moth.
fn after_moth(text: Str) -> Text {
  result = finished("We saw {moth} fly.\n\n{text}", credited_insects)
  expect result.warnings == []
  result.text.trim_prefix("We saw {full_moth} fly.\n\n")
}

// A label that opens its paragraph or item

test "each caption is a part, and the text around it goes on" {
  expect parts_of("X\n\nFigure 1. X\nX\n\nTable 1. X\n\nX") == "0 1 1 2 0"
  expect parts_of("X ![X [1] X](a.png) X ![X](b.png)") == "0 1 1 0 2"
  expect parts_of("X <figcaption>X</figcaption> X") == "0 1 0"
  expect parts_of("# Abstract\nX\n\n![X](a.png)\n\nX") == "1 2 1"
  expect parts_of("::: abstract\nX ![X](a.png) X\n:::") == "1 2 1"
}

test "a caption needs no blank line after an image, a table or another caption" {
  expect parts_of("![](a.png)\nFigure 1. On X.\nFigure 2. On X.") == "2 3"
  expect parts_of("| X |\nTable: X") == "0 1"
}

test "a sentence that mentions a figure stays in its part" {
  expect parts_of(each("Figure 1 shows X", "It flew, as in\nFigure 2. Then X")) == "0"
}

test "a caption with panels stands apart from the main text" {
  expect after_moth(
    "**Fig. 1** (A–C) Wings of {moth} and {eastern_bee}.\n\nWe also saw {eastern_bee} and {moth}.\n"
  )
    == "**Fig. 1** (A–C) Wings of {full_moth} and {full_eastern_bee}.\n\n"
      + "We also saw {full_eastern_bee} and *M. sexta*.\n"
}

test "a caption's panels come in many journals' styles" {
  opening = each(
    "**Figure 1** (A, B) Wings",
    "**Fig. 2** **a**, Wing",
    "**Fig. 3** (a) wing",
    "**Fig. 4** **a**–**c** wings",
    "Figure 5 (A–C) Wings",
  )
  expect after_moth("{opening} of {moth}, and the wake of {moth}.\n")
    == "{opening} of {full_moth}, and the wake of *M. sexta*.\n"
}

test "a sentence about a figure's panels is main text" {
  subject = each("Figure 1 (A–C)", "**Figure 1**", "Figure 2A,B")
  expect after_moth("{subject} shows {moth} in flight.\n")
    == "{subject} shows *M. sexta* in flight.\n"
}

test "a label may have a dash with no space, or cover several figures" {
  label = each("Figure 1–", "Figure 1- ", "Figs 1–4. ")
  expect after_moth("{label}Wing of {moth}.") == "{label}Wing of {full_moth}."
}

test "a reference that's wrapped onto the next line isn't a label" {
  expect after_moth("See Suppl.\nFig. 1. It shows {moth}.")
    == "See Suppl.\nFig. 1. It shows *M. sexta*."
}

test "a caption may be under an image that has a size" {
  opening = each(
    "![wing](a.png)\{width=50%}\nFigure 1. Wing",
    "![](b.png)\{#fig:wake width=\"8cm\"}\n**Figure 2.** Wake",
    "![wing](a.png) \{height=0.5\\textheight\{}} \n**Fig. 2.1** (**a**) wings",
  )
  expect after_moth("{opening} of {moth}.\n") == "{opening} of {full_moth}.\n"
}

test "captions may be in a list or a quotation" {
  lead = each("- ", "1. ", "> ")
  expect after_moth("{lead}**Figure 1.** Wing of {moth}.\n{lead}**Figure 2.** Wake of {moth}.")
    == "{lead}**Figure 1.** Wing of {full_moth}.\n{lead}**Figure 2.** Wake of {full_moth}."
}

test "each item reads its label as a paragraph would" (container: Container, opening: Opening) {
  is_caption = opening.is_caption() and container is not :cells  // A cell holds no caption.
  name = if is_caption { full_moth } else { "*M. sexta*" }
  expect after_moth(container.around(["Wings", "{opening.source()} of {moth}"]))
    == container.around(["Wings", "{opening.source()} of {name}"])
}

test "a caption in a list ends with its item" {
  expect parts_of("- On X\n- Figure 1: On X\n  - a, On X\n- On X\n- Figure 2: On X\nand X")
    == "0 1 1 0 2 2"
}

// A label in a heading or on its own

test "a label in a heading or on its own makes the next paragraph a caption" {
  expect parts_of("X\n\n### Figure 6. Wings\nOn X.\n\nX") == "0 1 0"
  expect parts_of("X\n\n**Figure 7.**\n\nOn X.\n\nX") == "0 2 0"
  expect parts_of("X\n\n**Figure 7** (A–C)\n\nOn X.\n\nX") == "0 2 0"
  expect parts_of("**Figure 7.**\n![](a.png)" + each("", `{width=50%}`) + "\n\nOn X.\n\nX") == "3 0"
}

test "a caption ends with the paragraph under its label, or with its item" with scenarios {
  draft = """
    We saw @moth.

    ### Figure 1. Wings like those of \{\{Musca}}

    Wing of @moth, and the wake of @moth.

    **Figure 2.**

    Wake of @moth.

    - Figure 3. Leg of @moth.
    - We fed @moth.

    We kept @moth.

    """
  stdout = """
    We saw *Manduca sexta* (Linnaeus, 1763).

    ### Figure 1. Wings like those of *Musca*

    Wing of *Manduca sexta* (Linnaeus, 1763), and the wake of *Ma. sexta*.

    **Figure 2.**

    Wake of *Manduca sexta* (Linnaeus, 1763).

    - Figure 3. Leg of *Manduca sexta* (Linnaeus, 1763).
    - We fed *M. sexta*.

    We kept *M. sexta*.

    """
  expect_run(source_of(draft), flying_insects, CommandResult { stdout })
}

expect parts_of("Figure 1. \{\{Apis}}\n\nX") == "0"
expect parts_of("Key: X") == "0"

test "a genus in a caption's heading takes the initial away in that caption" {
  expect after_moth("### Figure 1. On \{\{Musca}}\n\nWing of {moth}, and wake of {moth}.")
    == "### Figure 1. On *Musca*\n\nWing of {full_moth}, and wake of *Ma. sexta*."
}

table Titled     | before: Str                         | between: Str | after: Str {
  heading        | "### Figure 1. On "                 | "\n\n"       | ""
  underlined     | "Figure 1. On "                     | "\n---\n"    | ""
  tagged_heading | "<h3>Figure 1. On "                 | "</h3>\n"    | ""
  bold_line      | "**Figure 1.**\n\n**On "            | " wings**\n" | ""
  run_in         | "**Figure 1. On "                   | " wings.** " | ""
  div            | "::: caption\n### Figure 1. On "    | "\n\n"       | "\n:::"
  quarto         | "::: \{#fig-a}\n**On "              | " wings**\n" | "\n:::"
  quarto_heading | "::: \{#fig-a}\n### Figure 1. On "  | "\n\n"       | "\n:::"
  tagged         | "<figcaption>\n\n### Figure 1. On " | "\n\n"       | "</figcaption>"
}

// A genus in the title, and how the silk moth's genus is then shortened under it.
table Rival | genus: Str  | short: Str {
  apis      | "Apis"      | "B."
  aedes     | "Aedes"     | "B."
  anopheles | "Anopheles" | "B."
  anax      | "Anax"      | "B."
  manduca   | "Manduca"   | "B."
  bibio     | "Bibio"     | "Bo."
  bombus    | "Bombus"    | "Bombyx"
  bombyx    | "Bombyx"    | "B."
}

test "a caption's title is part of it, and not of the main text" (titled: Titled, rival: Rival) {
  mark = `{{Bombyx mori}}`
  caption = "{titled.before}\{\{{rival.genus}}}{titled.between}In {mark}, {mark}.{titled.after}"
  expect written("In {mark}, {mark}.\n\n{caption}", assorted_insects)
    == "In *Bombyx mori*, *B. mori*.\n\n{titled.before}*{rival.genus}*{titled.between}"
      + "In *Bombyx mori*, *{rival.short} mori*.{titled.after}"
}

// A title in bold, and its legend

test "a legend under its bold title is a caption" with scenarios {
  draft = """
    **Figure 1. Wing shape**

    Wings of @first, and the wake of @later.

    We saw @first.

    **Figure 2. Wake shape.**

    We fed @later.

    **Table 1. Body mass**

    | Animal | Mass |
    |-|-|
    | male @later | 1.6 |
    """
  expect_run(source_of(draft), rivals, CommandResult { stdout: with_forms(draft) })
}

// A label and a title, all in bold. The @ is where a final full stop would go.
table BoldTitle | text: Str {
  stars         | "**Figure 1. Wing shape@**"
  underscores   | "__Table S2: Wing mass@__"
  tags          | "<strong>Fig. 3 | Wing shape@</strong>"
  stop_outside  | "<B>Figure 1 Wing shape</B>@"
  two_pieces    | "**Figure 1.** **Wing shape@**"
  wrapped       | "**Figure 1. Wing shape in\nhovering flight@**"
  italics       | "**Figure 1. Wings *in vivo*@** \{#fig:a}"
  quoted        | "***Figure 1.* The “clap and fling@”**"
  named         | `**Figure 1. Wings of {{Manduca sexta}} at rest@**`
  rival         | `**Figure 1. Wings like those of** ***{{Musca}}@***`
}

table Gap | text: Str {
  blank   | "\n\n"
  windows | "\r\n\r\n\r\n"
  comment | "\n\n<!-- a -->\n\n"
}

table Legend | text: Str {
  sentence   | `Wings of {{Manduca sexta}}, and the wake of {{Manduca sexta}}.`
  name_first | `{{Manduca sexta}} hovers, and so does {{Apis cerana}}.`
  panels     | "(a) Wings of \{\{Manduca sexta}}.\n(b) Wake of \{\{Manduca sexta}}."
  bold       | `**Wings of** **{{Manduca sexta}}.**`
  with_image | `Wings ![](a.png) of {{Manduca sexta}}.`
}

test "a bold title and its legend are one caption, as with no blank line between" (
  title: BoldTitle,
  gap: Gap,
  legend: Legend,
) {
  first = title.text.replace("@", "")
  after = "\n\nWe also saw {eastern_bee} and {moth}."

  // The <br> starts a sentence, as a blank line does.
  joined = after_moth("{first}<br>\n{legend.text}{after}")
  expect joined.ends_with("We also saw {full_eastern_bee} and *M. sexta*.")
  expect after_moth("{first}{gap.text}{legend.text}{after}") == joined.replace("<br>\n", gap.text)
}

test "a legend that's all in bold takes no further paragraph" {
  caption = "**Figure 1. Wing shape**\n\n**Wings** **at rest**"
  expect after_moth("{caption}\n\nWe fed {moth}.") == "{caption}\n\nWe fed *M. sexta*."
}

fn expect_apart(first: Str, next: Str) {
  expect after_moth("{first}\n\n{next}") == "{after_moth(first)}\n\n{after_moth(next)}"
}

test "a title with a full stop, or one that isn't all in bold, is the whole caption" {
  first = each(
    each(BoldTitle.all).text.replace("@", "."),
    "**Figure 1.** Wing shape",
    "**Figure 1.** Wing **shape**",
    "*Figure 1. Wing shape*",
    "**Figure 1. Wing shape",
    "- **Figure 1. Wing shape**",
    "**Figure 1. Wing shape**\n![](a.png)",
    "<figcaption><b>Figure 1. Wing shape</b></figcaption>",
  )
  expect_apart(first, "We fed {moth}.")
}

test "a bold title takes no table, image, heading or other label" (title: BoldTitle) {
  next = each(
    "| a |\n|-|\n| male {moth} |",
    "a | b\n--|--\nmale {moth} | 1",
    "+---+\n| male {moth} |\n+---+",
    "Animal  Mass\n------  ----\nmale {moth}  1",
    "<table><tr><td>male {moth}</td></tr></table>",
    "\\begin\{tabular}\{l}\nmale {moth}\n\\end\{tabular}",
    "![](a.png)\nWe fed {moth}.",
    "[![](a.png)](b.png)\nWe fed {moth}.",
    "<p><img src=\"a.png\"></p>\nWe fed {moth}.",
    "![](a.png)\n\nWe fed {moth}.",
    "```\nplot(a)\n```\n\nWe fed {moth}.",
    "## Methods\nWe fed {moth}.",
    "**Methods**\nWe fed {moth}.",
    "**Introduction.** We fed {moth}.",
    "Figure 2. Wake of {moth}.",
    "Figure 2.\n\nWake of {moth}.",
    "Keywords\n\nmale {moth}",
  )
  expect_apart(title.text.replace("@", ""), next)
}

// A caption's HTML tags

test "a figcaption may have blank lines" {
  expect after_moth("<figcaption>\n\nWing of {moth}.\n\n</figcaption>")
    == "<figcaption>\n\nWing of {full_moth}.\n\n</figcaption>"
}

test "a figcaption's paragraphs are one caption, and the main text goes on after it" {
  source = """
    <figure>
    <figcaption>

    Figure 1. Wing of {moth}.

    The wake of {moth} is wider than that of {eastern_bee}.

    </figcaption>
    </figure>

    We also saw {eastern_bee} and {moth}.
    """
  expected = """
    <figure>
    <figcaption>

    Figure 1. Wing of {full_moth}.

    The wake of *M. sexta* is wider than that of {full_eastern_bee}.

    </figcaption>
    </figure>

    We also saw {full_eastern_bee} and *M. sexta*.
    """
  expect after_moth(source) == expected
}

test "a sentence starts after a figcaption that has no full stop" {
  caption = "<figcaption>" + each("Wing", "Figure 1. Wing", "\n\nWing\n\n") + "</figcaption>"
  expect after_moth("{caption}\n{moth} flies.") == "{caption}\n*Manduca sexta* flies."
}

test "a tag may be in capitals" {
  expect after_moth("<FIGCAPTION>Wing of <I>{moth}</I></FIGCAPTION>")
    == "<FIGCAPTION>Wing of {full_moth}</FIGCAPTION>"
}

test "a caption's tags hold one part, and the part that they interrupt goes on" (element: Element) {
  interrupted = each("", "# Abstract\n", "::: abstract\n", "Figure 3. ")
  gap = each(" ", "\n")
  caption = element.around(" X\n\nX ![X](a.png)\n\nFigure 4. X. ")
  parts = parts_of("{interrupted}X flew.{gap}{caption}{gap}X flew.")
  [before, inside, ..] = parts.words().list() else panic("there are six parts")
  expect inside != before
  expect parts == "{before} {inside} {inside} {inside} {inside} {before}"
}

test "a caption's tag that's never closed ends with its paragraph" {
  expect parts_of("<figcaption>X\n\nX") == "1 0"
  expect parts_of("<figcaption>X\n\nX\n\n<figcaption>\n\nX\n\n</figcaption>\nX") == "1 0 2 0"
  closing = each("`</figcaption>`", "<!-- </figcaption> -->", "</caption>")
  expect parts_of("<figcaption>X\n\nX {closing}") == "1 0"
}

test "a label between a caption's tags has no effect after them" {
  label = each("Figure 1.", "Abstract", "Keywords:")
  expect parts_of("<figcaption>{label}</figcaption>" + each(" ", "\n", "\n\n") + "X") == "0"
}

expect parts_of("<caption>Veins.\n\nX</caption> X") == "1 0"

// Divs, and Quarto figures

test "a div holds a caption of several paragraphs" {
  expect parts_of("::: caption\nFigure 1. X\n\n::: note\nX\n:::\nX\n:::\n::: note\nX\n:::")
    == "1 1 1 0"
}

test "the last paragraph of a Quarto figure or table is a caption" {
  source = """
    We saw @moth fly.

    ::: \{#fig-wing}
    ![](a.png)

    Wings of @moth and {honeybee}, and the wake of @moth.
    :::

    ::: \{.column-page #tbl-mass}
    | Animal | Mass |
    |-|-|
    | male @moth | 1.6 |

    Mass of @moth.
    :::

    ::: \{#note-a}
    We fed @moth.
    :::

    We also saw {honeybee}.
    """
  text = """
    We saw {full_moth} fly.

    ::: \{#fig-wing}
    ![](a.png)

    Wings of {full_moth} and {full_honeybee}, and the wake of *M. sexta*.
    :::

    ::: \{.column-page #tbl-mass}
    | Animal | Mass |
    |-|-|
    | male *M. sexta* | 1.6 |

    Mass of {full_moth}.
    :::

    ::: \{#note-a}
    We fed *M. sexta*.
    :::

    We also saw {full_honeybee}.
    """
  expect finished(source) == Finished { text, warnings: [] }
}

test "a figure's caption stands apart from the rest of its div" (figure: Figure) {
  interrupted = each("", "# Abstract\n", "::: abstract\n", "::: \{#fig-outer}\n")
  div = figure.around("On X.\nTitle: X", above: "On X.\n\n")
  parts = parts_of("{interrupted}On X.\n\n{div}\n\nOn X.")
  [before, _, inside, ..] = parts.words().list() else panic("there are five parts")
  expect inside != before
  expect parts == "{before} {before} {inside} {inside} {before}"
}

test "an abstract's div goes on after a figure inside it" with scenarios {
  draft = """
    ::: abstract
    We saw @moth.

    ::: \{#fig-wing}
    ![](a.png)

    Wing of @moth.
    :::

    ::: note
    We fed @moth.
    :::
    :::

    We saw @moth.

    """
  stdout = """
    ::: abstract
    We saw *Manduca sexta* (Linnaeus, 1763).

    ::: \{#fig-wing}
    ![](a.png)

    Wing of *Manduca sexta* (Linnaeus, 1763).
    :::

    ::: note
    We fed *M. sexta*.
    :::
    :::

    We saw *Manduca sexta* (Linnaeus, 1763).

    """
  expect_run(source_of(draft), flying_insects, CommandResult { stdout })
}

test "only its id makes a div a figure" {
  attributes = each("#figure-a", "#fig:a", ".fig-a", "#sec-fig-a", "href=#fig-a", `a="b\" #fig-a"`)
  expect parts_of("::: \{{attributes}}\nOn X.\n:::") == "0"
}

test "a figure has no caption unless a paragraph is just before its end" {
  content = each(
    "On X.\n```\nplot(a)\n```\n:::",
    "On X.\n\n## Veins\n:::",
    "::: note\nOn X.\n:::\n:::",
    "| a |\n|-|\n| X |\n:::",
    "+---+\n| X |\n+---+\n:::",
    "<table><td>X</td></table>\n:::",
    "- On X\n:::",
    "> On X\n:::",
    ":::\nOn X.\n:::",
    "On X.",
  )
  expect parts_of("On X.\n::: \{#fig-a}\n{content}") == "0 0"
}

expect parts_of("::: \{#tbl-a}\n| a |\n|-|\n| X |\nOn X.\n:::") == "0 1"
expect parts_of("::: \{#fig-a}\n![X](a.png)\n![X](b.png)\nOn X.\n:::") == "2 3 1"
expect parts_of("::: \{#fig-a}\n(a) On X, with |a| < 1.\n:::") == "1"
expect parts_of("**Abstract**\n\nX\n::: \{#fig-a}\n**On X**\n:::\nX") == "1 (2) 1"
expect parts_of("::: \{#fig-a .caption}\nOn X.\n\nOn X.\n:::") == "1 1"
