// Finds the names that make the finished metadata invalid. In YAML, a value that begins with * is
// an alias unless it's in quotes, and one that holds a colon and a space is taken for a key.
import ./blocks { Block }
import ./findings { Remark }
import ./italics { Slant }
import ./output
import ./tokens { Token }

const emphasis = ascii_set("*_")
const blanks = ascii_set(" \t\r")

// `gains_colon` has the tokens of the marks that a colon is added after.
pub fn find_unquoted(
  tokens: [Token],
  slants: [Slant],
  layout: [Block],
  gains_colon: Set<Size>,
) -> List<Remark> {
  last = layout.last_where(block => block.kind is :metadata(_)) else return []

  // This is the metadata as it's written out, with a letter in place of each name's words.
  var yaml = "", marks_by_offset = Map<Int, Size>()
  for at in layout[0].start..last.end {
    if tokens[at].marks_name() {
      if slants[at] is not :in_passage { yaml.add("*") }
      marks_by_offset[yaml.size] = at
      yaml.add("x")
    } else {
      yaml.add(output.kept_text(tokens, slants, at))
    }
  }

  Unquoted { starts, is_inside } = read_yaml(yaml)
  after_stars = Set.of(
    starts.filter(start => yaml[start] == '*').map(start => yaml.bytes.skip(start, emphasis))
  )
  marks_by_offset
    .filter(
      (offset, token) => after_stars.has(offset) or (is_inside[offset] and gains_colon.has(token))
    )
    .map((_, token) => Remark { token, message: "put this value in quotes" })
}

// The keys, values and list items that have no quotes.
data Unquoted {
  starts: List<Int> = [],
  is_inside: List<Bool>,  // For each byte, whether it's in one of them.
}

fn read_yaml(yaml: [u8]) -> Unquoted {
  var reader = Reader { yaml, unquoted: Unquoted { is_inside: List.filled(yaml.size, false) } }
  reader.skip_line()  // That's the opening fence.
  while reader.at < yaml.size { reader.read_line() }
  reader.unquoted
}

type Reader {
  yaml: [u8],
  at: Int = 0,
  owner_indent: Int = 0,  // How far the latest key or dash is indented.
  unquoted: Unquoted,
}

type Node = absent | unquoted | delimited

// Reads a line's dashes, its key and its value, with any deeper lines that the value goes on over.
fn Reader.read_line(edit self) {
  line_start = @at
  @skip_blanks()
  while @is_at_indicator('-') {
    @owner_indent = @at - line_start
    @at += 1
    @skip_blanks()
  }

  indent = @at - line_start
  var value = @read_node()
  if @is_at_indicator(':') {
    @owner_indent = indent
    @at += 1
    value = @read_node()
  }

  @finish_line(value)
  while value is not :absent and @continues_value() { @finish_line(value) }
}

fn Reader.finish_line(edit self, value: Node) {
  while value is :unquoted and @yaml.get(@at) is some(c) and c != '\n' and not @is_at_comment() {
    @pass_unquoted()
  }

  @skip_line()
}

fn Reader.continues_value(self) -> Bool {
  first = @yaml.skip(@at, blanks)
  @yaml.get(first) == '\n' or first - @at > @owner_indent
}

// Reads a key or a value, if the line has one. Of a | or > block, it reads just the header.
fn Reader.read_node(edit self) -> Node {
  @skip_blanks()
  while @yaml.get(@at) is some('&' | '!') { @skip_anchor_or_tag() }
  match @yaml.get(@at) {
    none | some('\n' | '#') => return :absent
    some('|' | '>') => @read_unquoted(ends: "\n")
    some('"' | '\'') => @skip_quoted()
    some('[' | '{') => @read_bracketed()
    else => {
      @read_unquoted(ends: "\n")
      return :unquoted
    }
  }

  @skip_blanks()
  :delimited
}

fn Reader.read_bracketed(edit self) {
  var depth = 0
  while @yaml.get(@at) is some(c) {
    if c is '[' | '{' { depth += 1 }
    if c is ']' | '}' { depth -= 1 }
    match c {
      '[' | ']' | '{' | '}' | ',' | ':' | ' ' | '\t' | '\r' | '\n' => @at += 1
      '#' => @skip_line()
      '&' | '!' => @skip_anchor_or_tag()
      '"' | '\'' => @skip_quoted()
      else => @read_unquoted(ends: `[]{},`)
    }

    if depth == 0 { return }
  }
}

fn Reader.read_unquoted(edit self, ends: [u8]) {
  @unquoted.starts.push(@at)
  while @yaml.get(@at) is some(c) and not ends.has(c) and not @is_at_indicator(':') {
    @pass_unquoted()
    if @is_at_comment() { return }
  }
}

fn Reader.pass_unquoted(edit self) {
  @unquoted.is_inside[@at] = true
  @at += 1
}

fn Reader.is_at_comment(self) -> Bool { @yaml[@at - 1..] is [space, '#', ..] and space.is_space() }

fn Reader.skip_quoted(edit self) {
  quote = @yaml[@at]
  @at += 1
  while @yaml.get(@at) is some(c) {
    is_escape = (quote, @yaml[@at..]) is ('"', ['\\', _, ..]) | ('\'', ['\'', '\'', ..])
    @at += if is_escape { 2 } else { 1 }
    if c == quote and not is_escape { return }
  }
}

// A dash or a colon is only syntax if a space or the line's end follows it.
fn Reader.is_at_indicator(self, indicator: u8) -> Bool {
  @yaml[@at..] is [c, next, ..] and c == indicator and next.is_space()
}

fn Reader.skip_anchor_or_tag(edit self) {
  while @yaml.get(@at) is some(c) and not c.is_space() { @at += 1 }
  @skip_blanks()
}

fn Reader.skip_blanks(edit self) { @at = @yaml.skip(@at, blanks) }

fn Reader.skip_line(edit self) {
  @at = if @yaml[@at..].find('\n') is some(size) { @at + size + 1 } else { @yaml.size }
}
