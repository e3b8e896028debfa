// Builds manuscripts from generated pieces, and compares the whole output with what the rules ask
// for. The model knows each name's part and position because it put the name there.
import ./drafts { read_draft }
import ./layouts { Element, Figure, Opening, Picture }
import ./manuscript { Finished }
import ./species_list
import ./style { Style }

// An empty cell is one that the species list leaves blank.
table Insect   | genus: Str  | species: Str        | authority: Str     | order: Str    | family: Str {
  honeybee     | "Apis"      | "mellifera"         | "Linnaeus, 1758"   | "Hymenoptera" | "Apidae"
  eastern_bee  | "Apis"      | "cerana"            | "Fabricius, 1793"  | ""            | "Apidae"
  carniolan    | "Apis"      | "mellifera carnica" | "Pollmann, 1879"   | "Hymenoptera" | "Apidae"
  march_fly    | "Bibio"     | "marci major"       | ""                 | "Diptera"     | "Bibionidae"
  any_honeybee | "Apis"      | ""                  | ""                 | "Hymenoptera" | "Apidae"
  any_aedes    | "Aedes"     | ""                  | ""                 | ""            | ""
  mosquito     | "Anopheles" | "gambiae"           | "Giles, 1902"      | "Diptera"     | ""
  dragonfly    | "Anax"      | "junius"            | "(Drury, 1773)"    | "Odonata"     | "Aeshnidae"
  moth         | "Manduca"   | "sexta"             | "(Linnaeus, 1763)" | "Lepidoptera" | "Sphingidae"
  bumblebee    | "Bombus"    | "impatiens"         | "Cresson, 1863"    | "Hymenoptera" | "Apidae"
  silk_moth    | "Bombyx"    | "mori"              | ""                 | ""            | ""
}

fn Insect.with_genus(self, genus: Str) -> Text { "{genus} {@species}".trim_end() }

// Some of these skip letters, start another genus or are listed for two.
table Custom    | genus: Str  | letters: Str {
  apis_a        | "Apis"      | "A"
  apis_ax       | "Apis"      | "Ax"
  aedes_ap      | "Aedes"     | "Ap"
  anopheles_an  | "Anopheles" | "An"
  anopheles_ant | "Anopheles" | "Ant"
  anax_ax       | "Anax"      | "Ax"
  manduca_mand  | "Manduca"   | "Mand"
  bombus_bb     | "Bombus"    | "Bb"
  bombyx_bb     | "Bombyx"    | "Bb"
  bombyx_bi     | "Bombyx"    | "Bi"
}

// The list has the first abbreviation that's drawn for each genus.
fn listed_for(genus: Str, customs: [Custom]) -> Text {
  customs.first_where(custom => custom.genus == genus)?.letters else ""
}

fn list(customs: [Custom] = []) -> species_list.SpeciesList {
  rows = Insect.all.map(
    insect => "{insect.genus}\t{insect.species}\t{insect.authority}\t{insect.order}\t"
      + "{insect.family}\t{listed_for(insect.genus, customs)}\n"
  )
  species_list.parse(
    "genus\tspecies\tauthority\torder\tfamily\tabbreviation\n" + rows.join(""),
    with_families: true,
  )
}

table Credit    | words: Str            | has_year: Bool | has_initial: Bool {
  omitted       | ""                    | false          | false
  surname       | "author"              | false          | false
  dated         | "year author"         | true           | false
  initial       | "author initial"      | false          | true
  dated_initial | "initial author year" | true           | true
}

// One line of a style.
data Wanted { credit: Credit = :dated, has_family: Bool = false }

fn Wanted.words(self) -> Text {
  if @has_family {
    "family {@credit.words}"
  } else if @credit is :omitted {
    "none"
  } else {
    @credit.words
  }
}

// An initial's full stop is written as ·, until it's known what follows.
fn Wanted.author(self, insect: Insect) -> Text {
  (before, some(_)) = insect.authority.cut(',') else return ""
  if @credit is :omitted { return "" }
  undated = "{before}{if before.starts_with("(") { ")" } else { "" }}"
  author = " {if @credit.has_year { insect.authority } else { undated[..] }}"
  if @credit.has_initial {
    author.replace("Linnaeus", "L·").replace("Fabricius", "F·")
  } else {
    author
  }
}

fn Wanted.family(self, insect: Insect) -> Text {
  if not @has_family or insect.family == "" or insect.species == "" { return "" }
  if insect.order == "" { " ({insect.family})" } else { " ({insect.order}: {insect.family})" }
}

data Journal { text: Wanted?, abstract: Wanted?, captions: Wanted? }

fn Journal.style(self) -> Style {
  var file = ""
  for (kind, line) in [("text", @text), ("abstract", @abstract), ("captions", @captions)] {
    if line is some(wanted) { file.add("{kind}: {wanted.words()}\n") }
  }

  style.parse(file)
}

fn Journal.wanted_in(self, passage: Passage) -> Wanted {
  line = if passage is :abstract {
    @abstract
  } else if passage.stands_alone() {
    @captions
  } else {
    @text
  }

  line else Wanted {}
}

table Lead    | text: Str        | starts_sentence: Bool {
  conjunction | " and "          | false
  example     | " flies, e.g.\n" | false
  full_stop   | " flew. "        | true
  quotation   | " flew. &ldquo;" | true
  list_item   | " flew\n- "      | true
  question    | " flew?[^1] "    | true
}

table Marking | open: Str | close: Str | is_mark: Bool {
  mark        | `{{`      | `}}`       | true
  spaced_mark | `{{ `     | ` }}`      | true
  forgotten   | ""        | ""         | false
  literal     | `{{!`     | `}}`       | false
}

// The writer's own emphasis. `end` closes it if it goes on past the name's sequel.
table Setting   | open: Str  | close: Str | end: Str   | is_passage: Bool | is_bold: Bool {
  upright       | ""         | ""         | ""         | false            | false
  stars         | "*"        | "*"        | ""         | false            | false
  underscores   | "_"        | "_"        | ""         | false            | false
  tags          | "<em>"     | "</em>"    | ""         | false            | false
  bold          | "**"       | "**"       | ""         | false            | true
  bold_italics  | "***"      | "***"      | ""         | false            | true
  passage_start | "*"        | ""         | " too*"    | true             | false
  mid_passage   | "<i>wild " | ""         | " too</i>" | true             | false
  passage_end   | "_wild "   | "_"        | ""         | true             | false
}

// What's typed right after a name.
type Sequel =
  | nothing
  | comma
  | possessive
  | author
  | author_and_year
  | citation
  | family
  | author_and_family

// How a genus is typed. One with no listed abbreviation has its initial for that.
type Typing = full | initial | listed

// One name in a paragraph, with the words around it.
data Item {
  lead: Lead,
  insect: Insect,
  typing: Typing,
  marking: Marking,
  setting: Setting,
  sequel: Sequel,
}

fn Item.typed_name(self, customs: [Custom]) -> Text {
  if @typing is :full or @insect.species == "" { return @insect.with_genus(@insect.genus) }
  listed = listed_for(@insect.genus, customs)
  @insect.with_genus(
    if @typing is :listed and listed != "" { "{listed}." } else { "{@insect.genus[..1]}." }
  )
}

fn Item.starts_sentence(self) -> Bool {
  @lead.starts_sentence and not @setting.open.contains("wild")
}

fn Item.ending(self) -> Text {
  author = @insect.authority.trim_prefix("(").cut(',').0
  family: Text = if @has_typed_family() { " ({@insect.family})" } else { "" }
  sequel: Text = match @sequel {
    :nothing => ""
    :comma => ","
    :possessive => "’s"
    :author => " {author}"
    :author_and_year => " {@insect.authority}"
    :citation => " ({author} et al., 2015)"
    :family => family
    :author_and_family => " {author}{family}"
  }

  "{sequel}{@setting.end}"
}

fn Item.has_typed_author(self) -> Bool {
  @sequel is :author | :author_and_year | :author_and_family and @insect.authority != ""
}

// After a name with no mark, it could count for the mark before. family.tests counts those words.
fn Item.has_typed_family(self) -> Bool {
  @sequel is :family | :author_and_family and @insect.family != "" and @marking.is_mark
}

fn Item.has_slanted_author(self) -> Bool { @has_typed_author() and @setting.end != "" }

// A draft is the source, with each warning written ‹like this› at the place that it points to.
fn Item.draft(self, lacking: Str = "", customs: [Custom] = []) -> Text {
  var name = "{lacking}{@marking.open}{@typed_name(customs)}{@marking.close}", ending = @ending()
  if @marking is :forgotten {
    name = "‹\"{name.words().list().first_items(2).join(" ")}\" isn't marked›{name}"
  }

  if @marking.is_mark and @has_slanted_author() {
    ending.insert(
      ending.size - ending.trim_start().trim_prefix("(").size,
      "‹the naming author and year shouldn't be in italics›",
    )
  }

  "{@lead.text}{@setting.open}{name}{@setting.close}{ending}"
}

type Passage =
  | body
  | abstract
  | caption
  | image
  | labeled(above: List<Picture>, Opening)
  | tagged(Element)
  | div
  | figure(Figure)
  | heading
  | footnote
  | keywords

fn Passage.is_in_flow(self) -> Bool { self is not :heading | :footnote | :keywords }

fn Passage.stands_alone(self) -> Bool {
  match self {
    :body | :heading | :footnote | :keywords => false
    :abstract | :caption | :image | :tagged(_) | :div | :figure(_) => true
    :labeled(_, opening) => opening.is_caption()
  }
}

fn Passage.around(self, names: Str) -> Text {
  match self {
    :body => "We saw wings{names}."
    :abstract => "# Abstract\nWe saw wings{names}.\n# Methods"
    :caption => "**Figure 1.** Wings{names}."
    :image => "![Wings{names}](wings.png)"
    :labeled(above, opening) =>
      "{above.map(picture => picture.source()).join(" ")}\n{opening.source()}{names}."
    :tagged(element) => element.around(" Wings{names}.")
    :div => "::: caption\nVeins.\n\nWings{names}.\n:::"
    :figure(figure) => figure.around("Wings{names}.")
    :heading => "## Wings{names.replace("\n", " ")}"
    :footnote => "[^1]: We saw wings{names}."
    :keywords => "Keywords: wings{names}"
  }
}

// Names that are drawn at random seldom meet again in one caption, unless they're repeated.
data Paragraph { passage: Passage, drawn: List<Item>, is_repeated: Bool, unlisted: Unlisted? }

// How a name that isn't in the list begins. The list may or may not give a genus those letters.
type Unlisted = anthophora | abbreviated(Custom)

fn Unlisted.name(self) -> Text {
  if self is :abbreviated(custom) { "{custom.letters}. retusa" } else { "Anthophora retusa" }
}

fn Unlisted.genera(self, customs: [Custom]) -> List<Text> {
  :abbreviated(custom) = self else return ["Anthophora"]
  Insect.all
    .map(insect => "{insect.genus}")
    .filter(genus => listed_for(genus, customs) == custom.letters)
}

fn Paragraph.items(self) -> List<Item> {
  if @is_repeated { @drawn + @drawn } else { @drawn }
}

fn Paragraph.around(self, names: Str) -> Text {
  name = @unlisted?.name() else return @passage.around(names)
  warning = "‹\"{name}\" looks like a name, but isn't marked or in the species list›"
  @passage.around("{names} and Müller’s *{warning}{name}*")
}

fn Paragraph.draft(self) -> Text { @around(@items().map(item => item.draft()).join("")) }

fn part_of(paragraphs: [Paragraph], at: Int) -> Int {
  if paragraphs[at].passage.stands_alone() { at + 1 } else { 0 }
}

// Every genus that a reader of the part sees, marked or not.
fn genera_in(paragraphs: [Paragraph], part: Int, customs: [Custom]) -> List<Text> {
  var genera = List<Text>()
  for at, paragraph in paragraphs {
    if part_of(paragraphs, at) != part { continue }
    for item in paragraph.drawn { genera.push(item.insect.genus) }
    if paragraph.unlisted is some(name) { genera += name.genera(customs) }
  }

  genera
}

fn short_genus(genus: Str, genera: [Text], customs: [Custom]) -> Text {
  others = genera.filter(other => other != genus)
  taken = others.map(other => listed_for(other, customs))
  listed = listed_for(genus, customs)
  if listed != "" and not taken.has(listed) and not others.any(other => other.starts_with(listed)) {
    return "{listed}."
  }

  var letters = 1
  for other in others { letters = max(letters, genus.common_prefix(other).size + 1) }
  while taken.has(genus[..letters]) { letters += 1 }
  if letters + 1 < genus.size { "{genus[..letters]}." } else { genus }
}

// After this mark in running text, the part needs no author and year for its name.
fn Item.settles_authority(self) -> Bool { @has_typed_author() or @has_room() }

fn Item.has_room(self) -> Bool { not @setting.is_passage and @sequel is not :possessive }

fn Item.settles_family(self) -> Bool {
  @has_typed_family() or (@has_room() and not @has_typed_author())
}

// `earlier` has the marks that come before this item in its part's running text.
fn expected_name(
  item: Item,
  is_in_flow: Bool,
  earlier: [Item],
  genera: [Text],
  wanted: Wanted,
  customs: [Custom],
) -> Text {
  Item { insect, setting, .. } = item
  if not item.marking.is_mark {
    return "{setting.open}{item.typed_name(customs)}{setting.close}"
  }

  namesakes = earlier.filter(other => other.insect == insect)
  is_full = not is_in_flow or namesakes.is_empty() or item.starts_sentence() or insect.species == ""
  name = insect.with_genus(
    if is_full { "{insect.genus}" } else { short_genus(insect.genus, genera, customs) }
  )
  if setting.is_passage { return "{setting.open}{name}{setting.close}" }

  var credit = ""
  if is_in_flow and item.has_room() and not item.has_typed_author() {
    if not namesakes.any(other => other.settles_authority()) { credit.add(wanted.author(insect)) }
    if not item.has_typed_family() and not namesakes.any(other => other.settles_family()) {
      credit.add(wanted.family(insect))
    }
  }

  if setting.is_bold { "***{name}*{credit}**" } else { "*{name}*{credit}" }
}

fn expected_text(paragraphs: [Paragraph], journal: Journal?, customs: [Custom]) -> Text {
  var written = List<Text>(), marks_by_part = Map<Int, List<Item>>()
  for at, paragraph in paragraphs {
    part = part_of(paragraphs, at)
    genera = genera_in(paragraphs, part, customs)
    is_in_flow = paragraph.passage.is_in_flow()
    wanted = journal?.wanted_in(paragraph.passage) else Wanted {}
    edit earlier = marks_by_part.get_or_insert(part, [])
    var names = ""
    for item in paragraph.items() {
      name = expected_name(item, is_in_flow, earlier, genera, wanted, customs)
      names.add("{item.lead.text}{name}{item.ending()}")
      if is_in_flow and item.marking.is_mark { earlier.push(item) }
    }

    written.push(paragraph.around(names))
  }

  read_draft(written.join("\n\n")).text.replace("·.", ".").replace("·**.", "**.").replace("·", ".")
}

// Returns the warnings for a species, as they're written in a draft.
fn lacking_in(paragraphs: [Paragraph], part: Int, insect: Insect, wanted: Wanted) -> Text {
  var has_author = false, has_family = false
  for at, paragraph in paragraphs {
    if part_of(paragraphs, at) != part or not paragraph.passage.is_in_flow() { continue }
    for item in paragraph.drawn.filter(item => item.marking.is_mark and item.insect == insect) {
      if insect.authority != "" and item.settles_authority() { has_author = true }
      if insect.family != "" and item.settles_family() { has_family = true }
    }
  }

  var warnings = ""
  name = insect.with_genus(insect.genus)
  if wanted.credit is not :omitted and not has_author {
    warnings.add("‹\"{name}\" lacks its author›")
  }

  if wanted.has_family and not has_family { warnings.add("‹\"{name}\" lacks its family›") }
  warnings
}

fn draft_of(paragraphs: [Paragraph], journal: Journal?, customs: [Custom]) -> Text {
  var drafts = List<Text>(), met = Set<(Int, Insect)>()
  for at, paragraph in paragraphs {
    part = part_of(paragraphs, at)
    var names = ""
    for item in paragraph.items() {
      var lacking = ""
      if journal?.wanted_in(paragraph.passage) is some(wanted)
          and paragraph.passage.is_in_flow()
          and item.marking.is_mark
          and item.insect.species != ""
          and not met.has((part, item.insect)) {
        met.add((part, item.insect))
        lacking = lacking_in(paragraphs, part, item.insect, wanted)
      }

      names.add(item.draft(lacking, customs))
    }

    drafts.push(paragraph.around(names))
  }

  drafts.join("\n\n")
}

// Another way to type a manuscript, which a reader of the page couldn't tell from the usual one.
table Spelling | apostrophe: Str | dash: Str  | quote: Str               | question: Str | space: Str | y: Str {
  usual        | "’"             | "–"        | "&ldquo;"                | "?"           | " "        | "y"
  capital_tags | "’"             | "–"        | "“"                      | "?"           | "\u{a0}"   | "y"
  named        | "&rsquo;"       | "&ndash;"  | "&OpenCurlyDoubleQuote;" | "&quest;"     | "&nbsp;"   | "y"
  decimal      | "&#8217;"       | "&#8211;"  | "&#8220;"                | "&#63;"       | "&#160;"   | "&#121;"
  hexadecimal  | "&#x2019;"      | "&#x2013;" | "&#x201C;"               | "&#x3f;"      | "&#xA0;"   | "&#x79;"
  pandoc       | `\'`            | "--"       | `\"`                     | `\?`          | `\ `       | "y"
}

fn Spelling.apply(self, text: Str) -> Text {
  respelled = text
    .replace("’", @apostrophe)
    .replace("–", @dash)
    .replace("&ldquo;", @quote)
    .replace("?", @question)
    .replace("Figure ", "Figure{@space}")
    .replace("Drury ", "Drur{@y}{@space}")  // The one that the command adds has a comma after it.
  if self is not :capital_tags { return respelled }
  respelled.split('<').map(piece => with_capital_tag(piece)).join("<")
}

fn with_capital_tag(piece: Str) -> Text {
  (tag, some(rest)) = piece.cut('>') else return piece
  "{tag.upper_ascii()}>{rest}"
}

fn check_against_model(
  paragraphs: [Paragraph],
  spelling: Spelling = :usual,
  journal: Journal? = none,
  customs: [Custom] = [],
) {
  source = read_draft(spelling.apply(draft_of(paragraphs, journal, customs)))
  expect manuscript.finish(source.text, list(customs), journal?.style()) == Finished {
    text: spelling.apply(expected_text(paragraphs, journal, customs)),
    warnings: source.warnings,
  }
}

test "a generated manuscript follows the rules" (paragraphs: List<Paragraph>) {
  check_against_model(paragraphs)
}

test "a generated manuscript follows a generated style" (
  paragraphs: List<Paragraph>,
  journal: Journal,
) {
  check_against_model(paragraphs, journal: journal)
}

test "a generated manuscript follows generated abbreviations" (
  paragraphs: List<Paragraph>,
  journal: Journal?,
  customs: List<Custom>,
) {
  check_against_model(paragraphs, journal: journal, customs: customs)
}

test "an unlisted name counts for each genus that lists its abbreviation" (customs: List<Custom>) {
  item = Item {
    lead: :conjunction,
    insect: each(Insect.honeybee, :mosquito, :dragonfly, :bumblebee, :march_fly),
    typing: :full,
    marking: :mark,
    setting: :upright,
    sequel: :nothing,
  }

  for custom in Custom.all {
    body = Paragraph {
      passage: :body,
      drawn: [item],
      is_repeated: true,
      unlisted: :abbreviated(custom),
    }

    check_against_model(
      [body, Paragraph { ..body, passage: :caption, unlisted: none }],
      customs: customs,
    )
  }
}

test "the rules hold however the same page is typed" (paragraph: Paragraph, spelling: Spelling) {
  check_against_model([paragraph, Paragraph { ..paragraph, passage: :body }], spelling)
}

// Text in markup, which isn't on the page.
table Markup      | open: Str                | close: Str {
  image_attribute | `![](a.png){fig-alt="`   | `"}`
  image_title     | `![](a.png "`            | `")`
  link_title      | `[Wings](a.html '`       | `')`
  tag             | `<img src="a.png" alt="` | `">`
}

test "a name in markup is in full, and introduces nothing" (
  markup: Markup,
  insect: Insect,
  paragraph: Paragraph,
) {
  name = insect.with_genus(insect.genus)
  text = "\n\nWe saw \{\{{name}}}.\n\n{read_draft(paragraph.draft()).text}"
  expect manuscript.finish("{markup.open}On \{\{{name}}}{markup.close}{text}", list(), none).text
    == "{markup.open}On *{name}*{markup.close}{manuscript.finish(text, list(), none).text}"
}

test "every way of writing a name has the right effect on its next mention" {
  plain = Item {
    lead: :conjunction,
    insect: :moth,
    typing: :full,
    marking: :mark,
    setting: :upright,
    sequel: :nothing,
  }

  first = Item {
    ..plain,
    marking: each(Marking.all),
    setting: each(Setting.all),
    sequel: each(Sequel.all),
  }

  body = Paragraph { passage: :body, drawn: [plain], is_repeated: false, unlisted: none }
  wanted = Wanted { credit: :initial, has_family: true }
  journal = Journal { text: wanted, abstract: none, captions: wanted }
  for passage in [Passage.body, :caption, :heading, :footnote] {
    paragraphs = [Paragraph { ..body, passage, drawn: [first] }, body]
    check_against_model(paragraphs)
    check_against_model(paragraphs, journal: journal)
  }
}
