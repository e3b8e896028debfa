// Tries captions in whole manuscripts, whose main text has already named the moth.
import ./fixtures { credited_insects }
import ./layouts { Container, Opening }
import ./manuscript
import ./species_list

const moth = `{{Manduca sexta}}`
const full_moth = "*Manduca sexta* (Linnaeus, 1763)"
const bee = `{{Apis cerana}}`
const full_bee = "*Apis cerana* Fabricius, 1793"

fn written(text: Str) -> Text {
  finished = manuscript.finish("We saw {moth} fly.\n\n{text}", species_list.parse(credited_insects))
  expect finished.warnings == []
  finished.text.trim_prefix("We saw {full_moth} fly.\n\n")
}

test "a caption with panels stands apart from the main text" {
  expect written("**Fig. 1** (A–C) Wings of {moth} and {bee}.\n\nWe also saw {bee} and {moth}.\n")
    == "**Fig. 1** (A–C) Wings of {full_moth} and {full_bee}.\n\n"
      + "We also saw {full_bee} and *M. sexta*.\n"
}

test "a caption's panels come in many journals' styles" {
  opening = each(
    "**Figure 1** (A, B) Wings",
    "**Fig. 2** **a**, Wing",
    "**Fig. 3** (a) wing",
    "**Fig. 4** **a**–**c** wings",
    "Figure 5 (A–C) Wings",
  )
  expect written("{opening} of {moth}, and the wake of {moth}.\n")
    == "{opening} of {full_moth}, and the wake of *M. sexta*.\n"
}

test "a sentence about a figure's panels is main text" {
  subject = each("Figure 1 (A–C)", "**Figure 1**", "Figure 2A,B")
  expect written("{subject} shows {moth} in flight.\n") == "{subject} shows *M. sexta* in flight.\n"
}

test "a caption may be under an image that has a size" {
  opening = each(
    "![wing](a.png)\{width=50%}\nFigure 1. Wing",
    "![](b.png)\{#fig:wake width=\"8cm\"}\n**Figure 2.** Wake",
    "![wing](a.png) \{height=0.5\\textheight\{}} \n**Fig. 2.1** (**a**) wings",
  )
  expect written("{opening} of {moth}.\n") == "{opening} of {full_moth}.\n"
}

test "a figcaption may have blank lines" {
  expect written("<figcaption>\n\nWing of {moth}.\n\n</figcaption>")
    == "<figcaption>\n\nWing of {full_moth}.\n\n</figcaption>"
}

test "a figcaption's paragraphs are one caption, and the main text goes on after it" {
  source = """
    <figure>
    <figcaption>

    Figure 1. Wing of {moth}.

    The wake of {moth} is wider than that of {bee}.

    </figcaption>
    </figure>

    We also saw {bee} and {moth}.
    """
  expected = """
    <figure>
    <figcaption>

    Figure 1. Wing of {full_moth}.

    The wake of *M. sexta* is wider than that of {full_bee}.

    </figcaption>
    </figure>

    We also saw {full_bee} and *M. sexta*.
    """
  expect written(source) == expected
}

test "a sentence starts after a figcaption that has no full stop" {
  caption = "<figcaption>" + each("Wing", "Figure 1. Wing", "\n\nWing\n\n") + "</figcaption>"
  expect written("{caption}\n{moth} flies.") == "{caption}\n*Manduca sexta* flies."
}

test "a tag may be in capitals" {
  expect written("<FIGCAPTION>Wing of <I>{moth}</I></FIGCAPTION>")
    == "<FIGCAPTION>Wing of {full_moth}</FIGCAPTION>"
}

test "captions may be in a list or a quotation" {
  lead = each("- ", "1. ", "> ")
  expect written("{lead}**Figure 1.** Wing of {moth}.\n{lead}**Figure 2.** Wake of {moth}.")
    == "{lead}**Figure 1.** Wing of {full_moth}.\n{lead}**Figure 2.** Wake of {full_moth}."
}

test "each item reads its label as a paragraph would" (container: Container, opening: Opening) {
  is_caption = opening.is_caption() and container is not :cells  // A cell holds no caption.
  name = if is_caption { full_moth } else { "*M. sexta*" }
  expect written(container.around(["Wings", "{opening.source()} of {moth}"]))
    == container.around(["Wings", "{opening.source()} of {name}"])
}

test "a label may have a dash with no space, or cover several figures" {
  label = each("Figure 1–", "Figure 1- ", "Figs 1–4. ")
  expect written("{label}Wing of {moth}.") == "{label}Wing of {full_moth}."
}

test "a reference that's wrapped onto the next line isn't a label" {
  expect written("See Suppl.\nFig. 1. It shows {moth}.")
    == "See Suppl.\nFig. 1. It shows *M. sexta*."
}

test "a genus in a caption's heading takes the initial away in that caption" {
  expect written("### Figure 1. On \{\{Musca}}\n\nWing of {moth}, and wake of {moth}.")
    == "### Figure 1. On *Musca*\n\nWing of {full_moth}, and wake of *Ma. sexta*."
}
