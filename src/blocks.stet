// Groups a manuscript's tokens into headings, paragraphs and Markdown's other blocks.
import ./bold
import ./divs { Div, Nesting }
import ./labels
import ./tokens { Token, text_of }

pub type Kind =
  | paragraph  // This includes lists, quotations and tables.
  | heading(level: Int, title: Text)
  | footnote
  | metadata(key: Text)  // One entry of the YAML at the top of the file.
  | div_start(Div)
  | div_end(closed: Div?)

// Titles and keys are in lower case.
pub data Block {
  kind: Kind,
  start: Size,
  end: Size,
  div: Div? = none,  // The innermost div that stands alone and is open after this block.
}

pub fn Block.within(self, tokens: [Token]) -> [Token] { tokens[@start..@end] }

// A paragraph may begin with a line in bold.
pub fn Block.starts_paragraph(self) -> Bool {
  @kind is :paragraph or (@kind is :heading(level, _) and level == attached_level)
}

// A code block is in none of the blocks, but between two of them.
pub fn has_code(gap: [Token]) -> Bool { gap.any(token => token.kind is :code_block) }

// These titles are headings however they're set.
pub fn is_section(title: Str) -> Bool { title is "abstract" | "summary" | "introduction" }

// A line that's only set in bold ranks below the six levels of real headings, and lower still if
// its text is directly under it.
pub const informal_level = 7
pub const attached_level = 8

data Line {
  start: Size,
  end: Size,
  text: Text,  // This has no comments or code blocks, and no space at its end.
}

fn split_lines(tokens: [Token]) -> List<Line> {
  var lines = List<Line>(), start = 0
  for at, token in tokens {
    if token.kind is not :newline | :code_block and at + 1 < tokens.size { continue }
    line = tokens[start..at + 1]
    text = text_of(line.filter(each => each.kind is not :code_block and not each.is_comment()))

    // A line that's commented out doesn't split its paragraph, as a blank one does.
    if not (text.is_blank() and line.any(each => each.is_comment())) {
      lines.push(Line { start, end: at + 1, text: text.trim_prefix("\u{feff}").trim_end() })
    }

    start = at + 1
  }

  lines
}

// Every token that holds prose is in one of the blocks, which are in order.
pub fn split(tokens: [Token]) -> List<Block> {
  lines = split_lines(tokens)
  var at = metadata_size(lines)
  var blocks = metadata(lines[..at])
  var nesting = Nesting()
  while at < lines.size {
    if lines[at].text.is_empty() {
      at += 1
      continue
    }

    follows_footnote = blocks.last()?.kind == :footnote
    (kind, size) = next_block(tokens, lines[at..], follows_footnote, edit nesting)
    (start, end) = (lines[at].start, lines[at + size - 1].end)
    blocks.push(Block { kind, start, end, div: nesting.standalone() })
    at += size
  }

  blocks
}

// Returns the block that the lines begin with, and how many of them it takes.
fn next_block(
  tokens: [Token],
  lines: [Line],
  follows_footnote: Bool,
  edit nesting: Nesting,
) -> (Kind, Int) {
  first = lines[0]
  opening = tokens[first.start..first.end]
  title = title_of(opening)
  if first.text.starts_with(":::") { return (nesting.pass_fence(first.text, first.start), 1) }
  if heading_level(first.text) is some(level) { return (:heading(level, title), 1) }
  if lines.get(1) is some(second) and underline(second.text) is some(level) {
    return (:heading(level, title), 2)
  }

  size = 1 + (lines[1..].find_where(line => ends_paragraph(line.text)) else (lines.size - 1))
  if defines_footnote(first.text) or (follows_footnote and first.text[0].is_space()) {
    (:footnote, size)
  } else if is_informal_heading(opening, first.text, title) {
    (:heading(if size == 1 { informal_level } else { attached_level }, title), 1)
  } else {
    (:paragraph, size)
  }
}

fn ends_paragraph(line: Str) -> Bool {
  line.is_empty()
    or line.starts_with(":::")
    or heading_level(line) is not none
    or defines_footnote(line)
}

fn defines_footnote(line: Str) -> Bool {
  line.starts_with("[^") and line.cut(']') is (_, some(after)) and after.starts_with(":")
}

fn heading_level(line: Str) -> Int? {
  if line.trim().bytes is ['<', 'h' | 'H', level, .., '/', 'h' | 'H', _, '>']
      and level is '1'..='6' {
    return Int(level - '0')
  }

  first = try line.words().first()
  if first.size <= 6 and first.trim_chars("#").is_empty() { first.size } else { none }
}

fn underline(line: Str) -> Int? {
  if line.size < 2 { return none }
  if line.trim_chars("=").is_empty() {
    1
  } else if line.trim_chars("-").is_empty() {
    2
  } else {
    none
  }
}

// Leaves out a section's number and a note at its end, so that "I. **Introduction** (900 words)" is
// "introduction".
fn title_of(line: [Token]) -> Text {
  words = without_note(line).filter(token => token.kind is :word | :mark and not token.is_number())
  start = if words is [first, ..] and is_roman(first.text) { 1 } else { 0 }
  words[start..].map(word => word.text).join(" ").lower_ascii()
}

fn is_roman(word: Str) -> Bool { word.bytes.all(c => "IVX".has(c)) }

fn without_note(line: [Token]) -> [Token] {
  start = line.find_where(token => token.text is "(" | `{` | `\`) else return line
  size = line[start..].find_where(token => token.text is ")" | "}") else return line
  if line[start + size..].any(token => token.kind is :word | :mark) { line } else { line[..start] }
}

fn is_informal_heading(line: [Token], text: Str, title: Str) -> Bool {
  if is_section(title) { return true }
  inside = bold.inside_one_piece(text) else return false
  not inside.ends_with(".") and (labels.read(line) is none or labels.is_also_heading(title))
}

// Returns how many lines the YAML takes, with its fences.
fn metadata_size(lines: [Line]) -> Int {
  [fence, entry, ..] = lines else return 0
  if fence.text != "---" or entry.text.is_empty() { return 0 }
  entries = lines[1..].find_where(line => line.text is "---" | "...") else return 0
  entries + 2
}

fn metadata(lines: [Line]) -> List<Block> {
  var blocks = List<Block>()
  for line in lines {
    is_new_entry = line.text.get(0) is some(c) and c.is_letter()
    if not is_new_entry and edit blocks.last() is some(block) {
      block.end = line.end
    } else {
      key = line.text.cut(':').0.lower_ascii()
      blocks.push(Block { kind: :metadata(key), start: line.start, end: line.end })
    }
  }

  blocks
}
