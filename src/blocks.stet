// Groups a manuscript's tokens into headings, paragraphs and Markdown's other blocks.
import ./labels
import ./tokens { Token, text_of }

pub type Kind =
  | paragraph  // This includes lists, quotations and tables.
  | heading(level: Int, title: Text)
  | footnote
  | metadata(key: Text)  // One entry of the YAML at the top of the file.
  | div_start(classes: List<Text>)
  | div_end

// Titles, keys and classes are in lower case.
pub data Block { kind: Kind, start: Size, end: Size }

// A line that's only set in bold ranks below the six levels of real headings.
pub const informal_level = 7

data Line {
  start: Size,
  end: Size,
  text: Text,  // This has no comments or code blocks, and no space at its end.
}

fn split_lines(tokens: [Token]) -> List<Line> {
  var lines = List<Line>(), start = 0
  for at, token in tokens {
    if token.kind is not :newline | :code_block and at + 1 < tokens.size { continue }
    line = tokens[start..at + 1]
    text = text_of(line.filter(each => each.kind is not :code_block and not each.is_comment()))

    // A line that's commented out doesn't split its paragraph, as a blank one does.
    if not (text.is_blank() and line.any(each => each.is_comment())) {
      lines.push(Line { start, end: at + 1, text: text.trim_prefix("\u{feff}").trim_end() })
    }

    start = at + 1
  }

  lines
}

// Every token that holds prose is in one of the blocks, which are in order.
pub fn split(tokens: [Token]) -> List<Block> {
  lines = split_lines(tokens)
  var at = metadata_size(lines)
  var blocks = metadata(lines[..at])
  while at < lines.size {
    if lines[at].text.is_empty() {
      at += 1
      continue
    }

    (kind, size) =
      next_block(tokens, lines[at..], follows_footnote: blocks.last()?.kind == :footnote)
    blocks.push(Block { kind, start: lines[at].start, end: lines[at + size - 1].end })
    at += size
  }

  blocks
}

// Returns the block that the lines begin with, and how many of them it takes.
fn next_block(tokens: [Token], lines: [Line], follows_footnote: Bool) -> (Kind, Int) {
  first = lines[0]
  title = title_of(tokens[first.start..first.end])
  if first.text.starts_with(":::") { return (div_fence(first.text), 1) }
  if hashes(first.text) is some(level) { return (:heading(level, title), 1) }
  if lines.get(1) is some(second) and underline(second.text) is some(level) {
    return (:heading(level, title), 2)
  }

  size = 1 + (lines[1..].find_where(line => ends_paragraph(line.text)) else (lines.size - 1))
  if defines_footnote(first.text) or (follows_footnote and first.text[0].is_space()) {
    (:footnote, size)
  } else if size == 1 and is_informal_heading(tokens[first.start..first.end], first.text, title) {
    (:heading(informal_level, title), 1)
  } else {
    (:paragraph, size)
  }
}

fn ends_paragraph(line: Str) -> Bool {
  line.is_empty() or line.starts_with(":::") or hashes(line) is not none or defines_footnote(line)
}

fn defines_footnote(line: Str) -> Bool {
  line.starts_with("[^") and line.cut(']') is (_, some(after)) and after.starts_with(":")
}

fn hashes(line: Str) -> Int? {
  first = try line.words().first()
  if first.size <= 6 and first.trim_chars("#").is_empty() { first.size } else { none }
}

fn underline(line: Str) -> Int? {
  if line.size < 2 { return none }
  if line.trim_chars("=").is_empty() {
    1
  } else if line.trim_chars("-").is_empty() {
    2
  } else {
    none
  }
}

// Leaves out a section's number, so that "1. **Introduction**" is "introduction".
fn title_of(line: [Token]) -> Text {
  words = line.filter(token => token.kind is :word and not token.is_number())
  words.map(word => word.text).join(" ").lower_ascii()
}

fn is_informal_heading(line: [Token], text: Str, title: Str) -> Bool {
  if title is "abstract" | "summary" | "introduction" { return true }
  is_bold = text.starts_with("**") and text.ends_with("**") and text.count("**") == 2
  is_bold and not text.ends_with(".**") and labels.read(line) is none
}

const class_separators = ascii_set(" \t:.\{}")

fn div_fence(line: Str) -> Kind {
  classes = line.split_in(class_separators).filter(class => not class.is_empty())
  if classes.is_empty() { :div_end } else { :div_start(classes.map(class => class.lower_ascii())) }
}

// Returns how many lines the YAML takes, with its fences.
fn metadata_size(lines: [Line]) -> Int {
  [fence, entry, ..] = lines else return 0
  if fence.text != "---" or entry.text.is_empty() { return 0 }
  entries = lines[1..].find_where(line => line.text is "---" | "...") else return 0
  entries + 2
}

fn metadata(lines: [Line]) -> List<Block> {
  var blocks = List<Block>()
  for line in lines {
    is_new_entry = line.text.get(0) is some(c) and c.is_letter()
    if not is_new_entry and edit blocks.last() is some(block) {
      block.end = line.end
    } else {
      key = line.text.cut(':').0.lower_ascii()
      blocks.push(Block { kind: :metadata(key), start: line.start, end: line.end })
    }
  }

  blocks
}
