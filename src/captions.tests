// Tries each kind of caption, and where it begins and ends.
import ./drafts { eastern_bee, finished, full_eastern_bee, full_moth, moth }
import ./fixtures { credited_insects }
import ./layouts { Container, Opening }

// Returns what's written for the text, once the main text has named the moth.
fn after_moth(text: Str) -> Text {
  result = finished("We saw {moth} fly.\n\n{text}", credited_insects)
  expect result.warnings == []
  result.text.trim_prefix("We saw {full_moth} fly.\n\n")
}

test "a caption with panels stands apart from the main text" {
  expect after_moth(
    "**Fig. 1** (A–C) Wings of {moth} and {eastern_bee}.\n\nWe also saw {eastern_bee} and {moth}.\n"
  )
    == "**Fig. 1** (A–C) Wings of {full_moth} and {full_eastern_bee}.\n\n"
      + "We also saw {full_eastern_bee} and *M. sexta*.\n"
}

test "a caption's panels come in many journals' styles" {
  opening = each(
    "**Figure 1** (A, B) Wings",
    "**Fig. 2** **a**, Wing",
    "**Fig. 3** (a) wing",
    "**Fig. 4** **a**–**c** wings",
    "Figure 5 (A–C) Wings",
  )
  expect after_moth("{opening} of {moth}, and the wake of {moth}.\n")
    == "{opening} of {full_moth}, and the wake of *M. sexta*.\n"
}

test "a sentence about a figure's panels is main text" {
  subject = each("Figure 1 (A–C)", "**Figure 1**", "Figure 2A,B")
  expect after_moth("{subject} shows {moth} in flight.\n")
    == "{subject} shows *M. sexta* in flight.\n"
}

test "a caption may be under an image that has a size" {
  opening = each(
    "![wing](a.png)\{width=50%}\nFigure 1. Wing",
    "![](b.png)\{#fig:wake width=\"8cm\"}\n**Figure 2.** Wake",
    "![wing](a.png) \{height=0.5\\textheight\{}} \n**Fig. 2.1** (**a**) wings",
  )
  expect after_moth("{opening} of {moth}.\n") == "{opening} of {full_moth}.\n"
}

test "a figcaption may have blank lines" {
  expect after_moth("<figcaption>\n\nWing of {moth}.\n\n</figcaption>")
    == "<figcaption>\n\nWing of {full_moth}.\n\n</figcaption>"
}

test "a figcaption's paragraphs are one caption, and the main text goes on after it" {
  source = """
    <figure>
    <figcaption>

    Figure 1. Wing of {moth}.

    The wake of {moth} is wider than that of {eastern_bee}.

    </figcaption>
    </figure>

    We also saw {eastern_bee} and {moth}.
    """
  expected = """
    <figure>
    <figcaption>

    Figure 1. Wing of {full_moth}.

    The wake of *M. sexta* is wider than that of {full_eastern_bee}.

    </figcaption>
    </figure>

    We also saw {full_eastern_bee} and *M. sexta*.
    """
  expect after_moth(source) == expected
}

test "a sentence starts after a figcaption that has no full stop" {
  caption = "<figcaption>" + each("Wing", "Figure 1. Wing", "\n\nWing\n\n") + "</figcaption>"
  expect after_moth("{caption}\n{moth} flies.") == "{caption}\n*Manduca sexta* flies."
}

test "a tag may be in capitals" {
  expect after_moth("<FIGCAPTION>Wing of <I>{moth}</I></FIGCAPTION>")
    == "<FIGCAPTION>Wing of {full_moth}</FIGCAPTION>"
}

test "captions may be in a list or a quotation" {
  lead = each("- ", "1. ", "> ")
  expect after_moth("{lead}**Figure 1.** Wing of {moth}.\n{lead}**Figure 2.** Wake of {moth}.")
    == "{lead}**Figure 1.** Wing of {full_moth}.\n{lead}**Figure 2.** Wake of {full_moth}."
}

test "each item reads its label as a paragraph would" (container: Container, opening: Opening) {
  is_caption = opening.is_caption() and container is not :cells  // A cell holds no caption.
  name = if is_caption { full_moth } else { "*M. sexta*" }
  expect after_moth(container.around(["Wings", "{opening.source()} of {moth}"]))
    == container.around(["Wings", "{opening.source()} of {name}"])
}

test "a label may have a dash with no space, or cover several figures" {
  label = each("Figure 1–", "Figure 1- ", "Figs 1–4. ")
  expect after_moth("{label}Wing of {moth}.") == "{label}Wing of {full_moth}."
}

test "a reference that's wrapped onto the next line isn't a label" {
  expect after_moth("See Suppl.\nFig. 1. It shows {moth}.")
    == "See Suppl.\nFig. 1. It shows *M. sexta*."
}

test "a genus in a caption's heading takes the initial away in that caption" {
  expect after_moth("### Figure 1. On \{\{Musca}}\n\nWing of {moth}, and wake of {moth}.")
    == "### Figure 1. On *Musca*\n\nWing of {full_moth}, and wake of *Ma. sexta*."
}

// A label and a title, all in bold. The @ is where a final full stop would go.
table BoldTitle | text: Str {
  stars         | "**Figure 1. Wing shape@**"
  underscores   | "__Table S2: Wing mass@__"
  tags          | "<strong>Fig. 3 | Wing shape@</strong>"
  stop_outside  | "<B>Figure 1 Wing shape</B>@"
  two_pieces    | "**Figure 1.** **Wing shape@**"
  wrapped       | "**Figure 1. Wing shape in\nhovering flight@**"
  italics       | "**Figure 1. Wings *in vivo*@** \{#fig:a}"
  quoted        | "***Figure 1.* The “clap and fling@”**"
  named         | `**Figure 1. Wings of {{Manduca sexta}} at rest@**`
  rival         | `**Figure 1. Wings like those of** ***{{Musca}}@***`
}

table Gap | text: Str {
  blank   | "\n\n"
  windows | "\r\n\r\n\r\n"
  comment | "\n\n<!-- a -->\n\n"
}

table Legend | text: Str {
  sentence   | `Wings of {{Manduca sexta}}, and the wake of {{Manduca sexta}}.`
  name_first | `{{Manduca sexta}} hovers, and so does {{Apis cerana}}.`
  panels     | "(a) Wings of \{\{Manduca sexta}}.\n(b) Wake of \{\{Manduca sexta}}."
  bold       | `**Wings of** **{{Manduca sexta}}.**`
  with_image | `Wings ![](a.png) of {{Manduca sexta}}.`
}

test "a bold title and its legend are one caption, as with no blank line between" (
  title: BoldTitle,
  gap: Gap,
  legend: Legend,
) {
  first = title.text.replace("@", "")
  after = "\n\nWe also saw {eastern_bee} and {moth}."

  // The <br> starts a sentence, as a blank line does.
  joined = after_moth("{first}<br>\n{legend.text}{after}")
  expect joined.ends_with("We also saw {full_eastern_bee} and *M. sexta*.")
  expect after_moth("{first}{gap.text}{legend.text}{after}") == joined.replace("<br>\n", gap.text)
}

test "a legend that's all in bold takes no further paragraph" {
  caption = "**Figure 1. Wing shape**\n\n**Wings** **at rest**"
  expect after_moth("{caption}\n\nWe fed {moth}.") == "{caption}\n\nWe fed *M. sexta*."
}

fn expect_apart(first: Str, next: Str) {
  expect after_moth("{first}\n\n{next}") == "{after_moth(first)}\n\n{after_moth(next)}"
}

test "a title with a full stop, or one that isn't all in bold, is the whole caption" {
  first = each(
    each(BoldTitle.all).text.replace("@", "."),
    "**Figure 1.** Wing shape",
    "**Figure 1.** Wing **shape**",
    "*Figure 1. Wing shape*",
    "**Figure 1. Wing shape",
    "- **Figure 1. Wing shape**",
    "**Figure 1. Wing shape**\n![](a.png)",
    "<figcaption><b>Figure 1. Wing shape</b></figcaption>",
  )
  expect_apart(first, "We fed {moth}.")
}

test "a bold title takes no table, image, heading or other label" (title: BoldTitle) {
  next = each(
    "| a |\n|-|\n| male {moth} |",
    "a | b\n--|--\nmale {moth} | 1",
    "+---+\n| male {moth} |\n+---+",
    "Animal  Mass\n------  ----\nmale {moth}  1",
    "<table><tr><td>male {moth}</td></tr></table>",
    "\\begin\{tabular}\{l}\nmale {moth}\n\\end\{tabular}",
    "![](a.png)\nWe fed {moth}.",
    "[![](a.png)](b.png)\nWe fed {moth}.",
    "<p><img src=\"a.png\"></p>\nWe fed {moth}.",
    "![](a.png)\n\nWe fed {moth}.",
    "```\nplot(a)\n```\n\nWe fed {moth}.",
    "## Methods\nWe fed {moth}.",
    "**Methods**\nWe fed {moth}.",
    "**Introduction.** We fed {moth}.",
    "Figure 2. Wake of {moth}.",
    "Figure 2.\n\nWake of {moth}.",
    "Keywords\n\nmale {moth}",
  )
  expect_apart(title.text.replace("@", ""), next)
}
