// The ways of writing a caption, a list or a table that generated tests draw from.

table Weight  | open: Str  | close: Str  | is_bold: Bool {
  plain       | ""         | ""          | false
  italic      | "*"        | "*"         | false
  stars       | "**"       | "**"        | true
  underscores | "__"       | "__"        | true
  b           | "<b>"      | "</b>"      | true
  strong      | "<strong>" | "</strong>" | true
}

fn Weight.wrap(self, text: Str) -> Text { "{@open}{text}{@close}" }

table Bracket | open: Str | close: Str {
  round       | "("       | ")"
  square      | "["       | "]"
  escaped     | `\[`      | `\]`
  absent      | ""        | ""
}

fn Bracket.wrap(self, text: Str) -> Text { "{@open}{text}{@close}" }

table Joiner  | text: Str {
  dash        | "–"
  spaced_dash | " – "
  hyphen      | "-"
  hyphens     | "--"
  to          | " to "
  comma       | ", "
  tight_comma | ","
  word        | " and "
  serial      | ", and "
  ampersand   | " & "
}

type Joiners = List<Joiner> where it.size < 26

data Panels {
  joiners: Joiners,
  is_upper_case: Bool,
  weight: Weight,
  bracket: Bracket,
  wraps_each: Bool,
}

fn Panels.wrap(self, text: Str) -> Text { @bracket.wrap(@weight.wrap(text)) }

fn Panels.letter(self, index: Int) -> Text {
  alphabet = "abcdefghijklmnopqrstuvwxyz"
  var letter = "{alphabet[index..=index]}"
  if @is_upper_case { letter = letter.upper_ascii() }
  if @wraps_each { @wrap(letter) } else { letter }
}

fn Panels.source(self) -> Text {
  var text = @letter(0)
  for at, joiner in @joiners { text += "{joiner.text}{@letter(at + 1)}" }
  if @wraps_each { text } else { @wrap(text) }
}

table Label | text: Str {
  figure    | "Figure 1"
  fig       | "Fig. 2.1"
  extended  | "Extended Data Fig. S3"
  plate     | "Plate IV"
  range     | "Figs 1–4"
  pair      | "Figures 5 and 6"
  listed    | "Figs. S1, S2"
  unspaced  | "Fig1"
  tab       | "Tab. 1"
}

table Sequel | text: Str      | looks_like_caption: Bool {
  capital    | " Wings"       | true
  full_stop  | ". Wings"      | true
  dash       | " – a wing"    | true
  tight_dash | "–Wings"       | true
  hyphen     | "- Wings"      | true
  joined     | "-Wings"       | true
  comma      | ", Wings"      | false
  verb       | " shows wings" | false
}

// The first words of a paragraph that begins with a figure's label.
pub data Opening { label: Label, weight: Weight, panels: Panels?, sequel: Sequel }

pub fn Opening.source(self) -> Text {
  panels = if @panels is some(letters) { " {letters.source()}" } else { "" }
  "{@weight.wrap(@label.text)}{panels}{@sequel.text}"
}

pub fn Opening.is_caption(self) -> Bool {
  if @sequel.looks_like_caption { return true }
  panels = @panels else return false

  // A bare capital can't be told from the start of "Figure 1 A wing".
  @weight.is_bold or (panels.is_upper_case and panels.bracket is :absent)
}

table Image | before: Str                | after: Str {
  inline    | "![wing](a.png)"           | ""
  untitled  | "![](a.png)"               | ""
  cited     | `![wing [1]](a.png "Top")` | ""
  reference | "![wing][a]"               | ""
  linked    | "[![wing](a.png)"          | "](large.png)"
  spaced    | "![wing](a.png) "          | " "
}

table Attribute | text: Str {
  width         | "width=50%"
  quoted        | `height="2.5 in"`
  id            | "#fig:wing"
  class         | ".wide"
  kramdown      | ":"
  nested        | `height=0.5\textheight{}`
  address       | "source=https://example.org/a"
  wrapped       | "width=3in\nheight=2in"
  description   | `fig-alt="A wing (left), from above"`
  blank         | ""
}

pub data Picture { image: Image, attributes: List<Attribute>? }

pub fn Picture.source(self) -> Text {
  attributes = @attributes else return "{@image.before}{@image.after}"
  "{@image.before}\{{attributes.map(attribute => attribute.text).join(" ")}}{@image.after}"
}

type Tag = figcaption | caption

table Gap | text: Str {
  nothing | ""
  line    | "\n"
  blank   | "\n\n"
  windows | "\r\n\r\n  "
}

// Outside a caption's tags, each of these would begin or end something.
table Filler     | text: Str {
  label          | "Figure 1.\n"
  next_paragraph | "Veins.\n\n"
  heading        | "\n\n# Introduction\n\n"
  bold_line      | "\n\n**Veins**\n\n"
  bare_label     | "\n\n**Figure 2.**"
  abstract       | "Abstract: veins.\n"
  title          | "Title: veins.\n"
  open_bracket   | "In [0, 1). "
  close_bracket  | "In (0, 1]. "
  div            | "\n\n::: caption\nVeins.\n:::\n\n"
  code           | "\n\n```\n</figcaption>\n```\n\n"
}

// A caption in HTML tags.
pub data Element { tag: Tag, gap: Gap, before: List<Filler>, after: List<Filler> }

pub fn Element.around(self, text: Str) -> Text {
  before = @before.map(filler => filler.text).join("")
  after = @after.map(filler => filler.text).join("")
  "<{@tag.name}>{@gap.text}{before}{text}{after}{@gap.text}</{@tag.name}>"
}

table Fence  | text: Str {
  figure     | `::: {#fig-wing}`
  tight      | `:::{#tbl-mass}`
  long       | `::::: { #fig-2.1 } :::::`
  classed    | `::: {.column-page #tbl-mass .striped}`
  keyed      | `::: {layout="[[1, 1], [1]]" fig-pos='h' #fig-wing}`
  described  | `::: {#fig-wing fig-alt="A bee's wing, with no caption on it"}`
  spelled_id | `::: {id="fig-wing"}`
}

table Content | text: Str {
  nothing     | ""
  image       | "![](a.png)\n\n"
  tight_image | "![](a.png)\n"
  rows        | "| a |\n|-|\n| 1 |\n\n"
  tight_rows  | "a | b\n-|-\n1 | 2\n"
  code        | "```r\nplot(a)\n:::\n```\n"
  prose       | "Veins.\n\n"
  label       | "**Figure 1.**\n\n"
  bold_line   | "**Veins**\n"
  inner_div   | "::: note\nVeins.\n:::\n"
  subfigure   | "::: \{#fig-a}\n![](a.png)\n\nVeins.\n:::\n\n"
}

table Closing | text: Str {
  tight       | "\n:::"
  spaced      | "\r\n\r\n::::: "
  commented   | "\n\n<!-- a -->\n:::"
  footnote    | "\n\n[^2]: Veins.\n:::"
}

// A figure or a table in Quarto's div.
pub data Figure { fence: Fence, content: Content, closing: Closing }

pub fn Figure.around(self, caption: Str, above: Str = "") -> Text {
  "{@fence.text}\n{above}{@content.text}{caption}{@closing.text}"
}

// What comes before, between and after the texts in a list, a quotation or a table.
pub table Container | open: Str         | between: Str | close: Str {
  bullets           | "- "              | "\n- "       | ""
  nested            | "We used\n+ "     | "\n  * "     | ""
  numbers           | "1. "             | "\n12. "     | ""
  letters           | "(a) "            | "\r\n(b) "   | ""
  quotation         | "We quote\n> "    | "\n>\n> "    | ""
  quoted_list       | "> 1) "           | "\n> 2) "    | ""
  ruled             | ""                | "\n* * *\n"  | ""
  cells             | "| a |\n|:-|\n| " | " | "        | " |"
  rows              | "a | b\n--|--\n"  | " | wing\n"  | " | wing"
}

pub fn Container.around(self, texts: [Text]) -> Text { "{@open}{texts.join(@between)}{@close}" }
