import server/scenarios { CommandResult }
import ./commands { expect_run }
import ./drafts { finished, flagged, full_moth, parts_of, roles_of, source_of, written }
import ./fixtures { flying_insects }
import ./manuscript { Finished }

test "an abstract runs through its own subheadings, up to the next section" {
  expect parts_of("# On X\n## Abstract\nX\n### Results\nX\n## Methods\nX") == "(0) 1 1 0"
  expect parts_of("# Abstract\nX\n## 1. Introduction\nX") == "1 0"
  expect parts_of("**Abstract**\n\nX\n\n**Methods**\n\nX") == "1 0"
  expect parts_of("**Abstract.** X\n\nX\n\n# Methods\nX") == "1 1 0"
}

test "a summary is only the abstract if it comes first" {
  expect parts_of("# Summary\nX\n# Introduction\nX\n# Summary\nX") == "1 0 0"
  expect parts_of("# Abstract\nX\n# Methods\nX\n# Summary\nX") == "1 0 0"
}

test "an abstract can be in the metadata or in a div" {
  expect parts_of("---\ntitle: On X\nabstract: |\n  X\n\n  X\n---\nX") == "(2) 3 3 0"
  expect parts_of("::: abstract\n# Abstract\nX\n\nX\n:::\nX") == "1 1 0"
}

test "each field of the metadata is a part of its own" with scenarios {
  draft = """
    ---
    title: "Flight of \{\{Musca domestica}}"
    ---

    We saw @moth and fed @moth.^[As for @moth in the wild.]

    """
  stdout = """
    ---
    title: "Flight of *Musca domestica*"
    ---

    We saw *Manduca sexta* (Linnaeus, 1763) and fed *M. sexta*.^[As for *Manduca sexta* in the wild.]

    """
  expect_run(source_of(draft), flying_insects, CommandResult { stdout })
}

test "footnotes and keywords are out of the flow" {
  expect parts_of("Keywords: X\n\nSo^[X] X\n\n[^1]: X") == "(0) (0) 0 (0)"
}

test "the names in an image's attributes are written and flagged" {
  text = "In @moth.\n![](a.png)\{alt=\"On @moth and Apis\"}\nFigure 1. On @moth."
  expect written(text)
    == "In {full_moth}.\n![](a.png)\{alt=\"On *Manduca sexta* and Apis\"}\nFigure 1. On {full_moth}."
  expect flagged(text) == [`"Apis" isn't marked`]
}

test "a name in an image's description isn't the first mention" {
  expect written("![](a.png)\{fig-alt=\"On @moth\"}\n\nWe saw @moth.")
    == "![](a.png)\{fig-alt=\"On *Manduca sexta*\"}\n\nWe saw {full_moth}."
}

table Heading | open: Str     | close: Str  | is_bold: Bool {
  hashes      | "## "         | ""          | false
  underlined  | ""            | "\n---"     | false
  tagged      | `<h2 id="a">` | "</h2>"     | false
  stars       | "**"          | "**"        | true
  underscores | "__"          | "__"        | true
  strong      | "<strong>"    | "</strong>" | true
}

table AbstractTitle | text: Str {
  plain             | "Abstract"
  summary           | "SUMMARY"
  counted           | "Abstract (250 words)"
  classed           | `Abstract { .unnumbered }`
  labeled           | `Abstract \label{abstract}`
}

table SectionTitle | text: Str         | is_introduction: Bool {
  introduction     | "Introduction"    | true
  numbered         | "1. Introduction" | true
  roman            | "I. INTRODUCTION" | true
  background       | "Background"      | false
}

test "the abstract is a part of its own in every style of heading" (
  style: Heading,
  has_blank_line: Bool,
  title: AbstractTitle,
  subheading: SectionTitle?,
  next: SectionTitle,
) {
  gap = if has_blank_line { "\n\n" } else { "\n" }
  var text = "{style.open}{title.text}{style.close}{gap}", section = next
  if subheading is some(first) {
    text.add("**{first.text}**{gap}On X.\n\n**Results**{gap}On X.\n\n")

    // Where they all look alike, only its title tells the next section from a subheading.
    if style.is_bold and not next.is_introduction { section = first }
  } else {
    text.add("On X.\n\nOn X.\n\n")
  }

  for later in [section.text, "Summary"] {
    text.add("{style.open}{later}{style.close}{gap}On X.\n\n")
  }

  expect parts_of(text) == "1 1 0 0"
}

test "a summary is main text after an abstract that has no heading" {
  abstract = each("---\nabstract: Bees fly.\n---\n", "::: abstract\nBees fly.\n:::\n")
  expect parts_of("{abstract}X\n# Summary\nX") == "0 0"
}

test "the main text introduces a name again after the abstract" {
  (first, second) = each(
    ("**Abstract**\n", "**Introduction**\n"),
    ("<h2>Abstract</h2>\n\n", "<h2>Methods</h2>\n\n"),
    ("# Abstract (250 words)\n", "# Methods\n"),
    ("**Abstract**\n\n**Background**\n\n", "**Introduction**\n\n"),
  )
  expect written("{first}In @bee.\n\n{second}In @bee.")
    == "{first}In *Apis dorsata*.\n\n{second}In *Apis dorsata*."
}

test "a bold line with text under it doesn't end an abstract before the introduction" {
  expect parts_of("**Abstract**\nOn X.\n\n**Results**\nOn X.\n\n# Introduction\nOn X.") == "1 1 0"
}

test "a run-in Introduction ends the abstract" {
  source = "**Abstract.** We saw @moth.\n\n**Introduction.** We saw @moth.\n\n"
    + "*Methods.* We filmed @moth.\n"
  text = "**Abstract.** We saw {full_moth}.\n\n**Introduction.** We saw {full_moth}.\n\n"
    + "*Methods.* We filmed *M. sexta*.\n"
  expect finished(source) == Finished { text, warnings: [] }
}

test "a run-in Introduction may open a structured abstract" {
  source = "## Abstract\n\n**Introduction:** We saw @moth.\n\n**Methods:** We filmed @moth.\n\n"
    + "## Background\n\nWe saw @moth.\n"
  text = "## Abstract\n\n**Introduction:** We saw {full_moth}.\n\n"
    + "**Methods:** We filmed *M. sexta*.\n\n## Background\n\nWe saw {full_moth}.\n"
  expect finished(source) == Finished { text, warnings: [] }
}

table Emphasis | open: Str      | close: Str {
  bold         | "**"           | "**"
  italic       | "*"            | "*"
  underscores  | "__"           | "__"
  both         | "**_"          | "_**"
  tag          | "<I>"          | "</I>"
  tags         | "<strong><em>" | "</em></strong>"
}

data RunIn { emphasis: Emphasis, is_upper_case: Bool, has_colon: Bool, has_stop_inside: Bool }

fn RunIn.source(self) -> Text {
  stop = if @has_colon { ":" } else { "." }
  ending = if @has_stop_inside { stop + @emphasis.close } else { @emphasis.close + stop }
  "{@emphasis.open}{if @is_upper_case { "INTRODUCTION" } else { "Introduction" }}{ending}"
}

// The ways that an abstract begins, up to its first paragraph.
table AbstractStart | text: Str {
  heading           | "## Abstract\n"
  bold              | "**Summary**\n\n"
  subheading        | "## Abstract\n\n### Background\n\n"
  introduction      | "## Abstract\n\n### Introduction\n\n"
  picture           | "## Abstract\n\n![A wing](a.png)\n\n"
}

test "the main text begins at a run-in Introduction, unless its heading is to come" (
  start: AbstractStart?,
  run_in: RunIn,
) {
  opening = run_in.source() + each(" ", "\n", "—")
  text = "{start?.text else "**Abstract.** "}On X.\n\n{opening}On X.\n\nOn X.\n\n"
  expect parts_of(text) == "1 0 0"
  expect parts_of("{text}<figcaption>\n# Introduction\n</figcaption>") == parts_of(text)
  expect parts_of(text + each("# 1. Introduction\nX", "**Introduction**\nX")) == "1 1 1 0"
}

test "a run-in Introduction ends nothing at the abstract's start, or within set bounds" (
  start: AbstractStart,
  run_in: RunIn,
) {
  paragraph = "{run_in.source()} On X."
  expect parts_of("{start.text}{paragraph}\n\nOn X.\n\n{paragraph}") == "1 1 0"
  (open, close) = each(
    ("::: abstract", ":::"),
    ("::: caption", ":::"),
    (`::: {#fig-a}`, ":::"),
    ("<figcaption>", "</figcaption>"),
  )
  expect parts_of("# Abstract\nOn X.\n\n{open}\nWings.\n\n{paragraph}\n{close}\n\nOn X.") == "1 2 1"
}

test "nothing else is a run-in Introduction" {
  opening = each(
    "Introduction.",
    "**Introduction**",
    "**Introduction**,",
    "**Introduction** .",
    "**Introduction of bees.**",
    "**Introduction: bees.**",
    "*Introduction. **Bees** fly.*",
    "**1. Introduction.**",
    "<span>Introduction.</span>",
    "* **Introduction.**",
    "> **Introduction.**",
    "Bees fly.\n**Introduction.**",
  )
  expect parts_of("**Abstract.** On X.\n\n{opening} On X.") == "1 1"
}

test "a part is the text, an abstract or a caption, however it begins" {
  (source, role) = each(
    ("---\nabstract: In X.\n---", "abstract"),
    ("# Abstract\nIn X.\n# Methods", "abstract"),
    ("# Summary\nIn X.\n# Methods", "abstract"),
    ("Abstract: In X.\n\n**Introduction.** Bees fly.", "abstract"),
    ("::: abstract\nIn X.\n:::", "abstract"),
    ("Figure 1. In X.", "caption"),
    ("### Figure 1\n\nIn X.", "caption"),
    ("![In X](a.png)", "caption"),
    ("<figcaption>In X.</figcaption>", "caption"),
    ("::: caption\nIn X.\n:::", "caption"),
    ("::: \{#fig-a}\nIn X.\n:::", "caption"),
    ("::: note\nIn X.\n:::", "text"),
  )
  expect roles_of("{source}\n\nIn X.") == "{role} text"
}

expect roles_of("# Abstract\nIn X ![X](a.png) and X.") == "abstract caption abstract"
