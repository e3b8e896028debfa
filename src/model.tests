// Builds manuscripts from generated pieces, and compares the whole output with what the rules ask
// for. The model knows each name's part and position because it put the name there.
import ./layouts { Element, Opening, Picture }
import ./manuscript
import ./marks
import ./species_list

table Insect  | genus: Str  | species: Str | authority: Str {
  honeybee    | "Apis"      | "mellifera"  | "Linnaeus, 1758"
  eastern_bee | "Apis"      | "cerana"     | "Fabricius, 1793"
  mosquito    | "Anopheles" | "gambiae"    | "Giles, 1902"
  dragonfly   | "Anax"      | "junius"     | "(Drury, 1773)"
  moth        | "Manduca"   | "sexta"      | "(Linnaeus, 1763)"
}

table Lead    | text: Str     | starts_sentence: Bool {
  conjunction | " and "       | false
  example     | ", e.g.\n"    | false
  full_stop   | " flew. "     | true
  question    | " flew?[^1] " | true
}

type Passage =
  | body
  | abstract
  | caption
  | image
  | labeled(above: List<Picture>, Opening)
  | tagged(Element)

fn Passage.is_body(self) -> Bool {
  self is :body or (self is :labeled(_, opening) and not opening.is_caption())
}

fn Passage.around(self, names: Str) -> Text {
  match self {
    :body => "We saw wings{names}."
    :abstract => "# Abstract\nWe saw wings{names}.\n# Methods"
    :caption => "**Figure 1.** Wings{names}."
    :image => "![Wings{names}](wings.png)"
    :labeled(above, opening) =>
      "{above.map(picture => picture.source()).join(" ")}\n{opening.source()}{names}."
    :tagged(element) => element.around(" Wings{names}.")
  }
}

data Paragraph { passage: Passage, names: List<(Lead, Insect)> }

fn list() -> species_list.SpeciesList {
  rows = Insect.all.map(insect => "{insect.genus}\t{insect.species}\t{insect.authority}\n")
  species_list.parse("genus\tspecies\tauthority\n" + rows.join(""))
}

fn short_genus(genus: Str, part: [Insect]) -> Text {
  var letters = 1
  for other in part {
    if other.genus != genus {
      letters = max(letters, genus.common_prefix(other.genus).size + 1)
    }
  }

  if letters + 1 < genus.size { "{genus[..letters]}." } else { genus }
}

fn insects_in(paragraphs: [Paragraph]) -> List<Insect> {
  paragraphs.flat_map(paragraph => paragraph.names.map(((_, insect)) => insect))
}

fn in_body(paragraphs: [Paragraph]) -> List<Insect> {
  insects_in(paragraphs.filter(paragraph => paragraph.passage.is_body()))
}

fn expected_paragraph(paragraphs: [Paragraph], at: Int) -> Text {
  paragraph = paragraphs[at]
  is_body = paragraph.passage.is_body()
  part = if is_body { in_body(paragraphs) } else { insects_in([paragraph]) }
  var seen = if is_body { in_body(paragraphs[..at]) } else { List<Insect>() }
  var text = ""
  for (lead, insect) in paragraph.names {
    text += lead.text
    text += if not seen.has(insect) {
      "*{insect.genus} {insect.species}* {insect.authority}"
    } else if lead.starts_sentence {
      "*{insect.genus} {insect.species}*"
    } else {
      "*{short_genus(insect.genus, part)} {insect.species}*"
    }

    seen.push(insect)
  }

  paragraph.passage.around(text)
}

fn Paragraph.source(self) -> Text {
  marked = @names.map(((lead, insect)) => "{lead.text}\{\{{insect.genus} {insect.species}}}")
  @passage.around(marked.join(""))
}

test "a generated manuscript follows the rules" (paragraphs: List<Paragraph>) {
  source = paragraphs.map(paragraph => paragraph.source()).join("\n\n")
  text = List.filled_by(paragraphs.size, at => expected_paragraph(paragraphs, at)).join("\n\n")
  expect manuscript.finish(source, list()) == manuscript.Finished { text, warnings: [] }
}

const fragments = """
  ~ ~\n~\n\n~\r\n~# ~---\n~:::~ caption~Abstract~Figure 1~Fig~.~:~,~-~|~*~**~_~<i>~</i>~![~^[~[^1]~[~]
  ~(~)~`~$~\\~<!-- a -->~é~—~\u{feff}~Apis~A.~mellifera~e.g~al~2020~'s~>~\n```
  """

fn jumble(picks: [u8]) -> Text {
  choices = fragments.split('~').list()
  picks.map(pick => choices[Int(pick) % choices.size]).join("")
}

test "jumbled Markdown comes out as it went in, apart from its mark" (
  before: List<u8>,
  after: List<u8>,
) {
  plain = jumble(before) + jumble(after)
  marked = "{jumble(before)} \{\{Anax}} {jumble(after)}"
  source = each(plain, marked)
  finished = manuscript.finish(source, list()) catch marks.Mistakes(mistakes) {
    expect source.contains("```")
    expect mistakes.findings.map(finding => finding.message) == ["this code block isn't closed"]
    return
  }

  may_be_code = source.has('`') or source.has('$')
  may_be_in_italics = ["*", "_", "i>"].any(
    delimiter => jumble(before).contains(delimiter) and jumble(after).contains(delimiter)
  )
  expect finished.text == source.replace(`{{Anax}}`, "*Anax*")
    or (may_be_in_italics and finished.text == source.replace(`{{Anax}}`, "Anax"))
    or (may_be_code and finished.text == source)
}

table Decoration | text: Str {
  mark           | `{{Anax}}`
  star           | "*"
  underscore     | "_"
  open_tag       | "<i>"
  close_tag      | "</i>"
  space          | " "
}

test "no tangle of emphasis loses a name" (pieces: List<Decoration>) {
  finished = manuscript.finish(pieces.map(piece => piece.text).join(""), list())
  expect finished.text.count("Anax") == pieces.count(piece => piece is :mark)
}
