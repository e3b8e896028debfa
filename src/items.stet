// Finds the items, quotations and cells in a block. No sentence or emphasis runs on from one of
// them into the next.
import ./markup
import ./tokens { Token, text_of }

// What a line has before its text. Each size counts tokens from the start of the line.
pub data Margin {
  quoted_size: Size,  // Spaces, and the > of any quotation.
  size: Size,         // Those, and any marker of a list's item.
}

pub fn margin(line: [Token]) -> Margin {
  quoted_size =
    line.find_where(token => token.kind is not :space and token.text != ">") else line.size
  rest = line[quoted_size..]
  if rest.find_where(token => token.is_whitespace()) is some(size)
      and is_marker(text_of(rest[..size])) {
    return Margin { quoted_size, size: quoted_size + size }
  }

  Margin { quoted_size, size: quoted_size }
}

// Returns how far the line's marker is indented, if it's a list's item.
pub fn indent(line: [Token]) -> Int? {
  Margin { quoted_size, size } = margin(line)
  if size > quoted_size { text_of(line[..quoted_size]).size } else { none }
}

// Returns true if the block is more of a list whose items have this sign. Another begins a new
// list.
pub fn continues_list(sign: Str, block: [Token]) -> Bool {
  block[0].kind is :space or marker_sign(block) == sign
}

// Returns an item's bullet, or the sign after its number.
pub fn marker_sign(line: [Token]) -> Str? {
  Margin { quoted_size, size } = margin(line)
  line[quoted_size..size].last()?.text
}

fn is_marker(text: Str) -> Bool {
  if may_start_list(text) { return true }
  if text.strip_suffix(".") is some(number) { return number.parse_digits(10) is not none }
  label = text.trim_prefix("(").strip_suffix(")") else return false
  label.size == 1 or label.bytes.all(c => c.is_digit() or "ivx".has(c))
}

// Any other marker may just be where a line of prose was wrapped, as "2020." or "(b)" may.
fn may_start_list(marker: Str) -> Bool { marker is "-" | "+" | "*" | "•" | "1." | "1)" }

const ruling = ascii_set(" \t\r\n>*_-:|")

// Returns true for a rule, the line under a table's header, or a quotation's blank line.
fn is_divider(line: [Token]) -> Bool { line.all(token => token.text.trim_chars(ruling).is_empty()) }

fn has_pipe_table(lines: [[Token]]) -> Bool {
  lines.any(line => is_divider(line) and line.any(token => token.text == "|"))
}

// Returns true for a table in HTML, or with bars or a line of dashes at its top.
pub fn begins_table(block: [Token]) -> Bool {
  first = block.find_where(token => token.is_visible()) else block.size
  top = block.split_where(token => token.kind is :newline).first_items(2)
  block[..first].any(token => markup.tag(token) == :opening(:whole_table))
    or text_of(block[first..].first_items(2)).bytes is ['|', ..] | ['+', '-' | '=' | ':', ..]
    or top.any(line => is_divider(line) and line.any(token => token.text.starts_with("-")))
}

// Returns where the line after a table's last row starts, or 0 if the block has no table.
pub fn table_end(block: [Token]) -> Size {
  lines = block.split_where(token => token.kind is :newline)
  has_pipes = has_pipe_table(lines)
  last = lines.find_last_where(line => may_end_table(line, has_pipes)) else return 0
  min(block.size, lines[..=last].sum(line => line.size + 1))
}

fn may_end_table(line: [Token], has_pipes: Bool) -> Bool {
  text_of(line).starts_with("+--")
    or line.any(
      token => (has_pipes and token.text == "|") or markup.tag(token) == :closing(:whole_table)
    )
}

// "(a) Wing" isn't counted, since that's also how a caption's first panel begins.
pub fn is_list_or_quotation(block: [Token]) -> Bool {
  Margin { quoted_size, size } = margin(block)
  block[..quoted_size].any(token => token.text == ">")
    or may_start_list(text_of(block[quoted_size..size]))
}

// Returns, for each token of a block, whether an item, a quotation or a cell begins with it.
pub fn find_starts(block: [Token]) -> List<Bool> {
  lines = block.split_where(token => token.kind is :newline)
  is_table = has_pipe_table(lines)
  var starts = List<Bool>(), is_list = false, follows_divider = true, last_depth = 0
  for line in lines {
    Margin { quoted_size, size } = margin(line)
    depth = line[..quoted_size].count(token => token.text == ">")
    is_fresh = follows_divider or depth > last_depth
    is_item = size > quoted_size
      and (is_list or is_fresh or may_start_list(text_of(line[quoted_size..size])))
    for at, token in line {
      starts.push(
        if at == 0 { is_table or is_fresh or is_item } else { is_table and token.text == "|" }
      )
    }

    if starts.size < block.size { starts.push(false) }  // This is for the line break.
    is_list = is_list or is_item
    follows_divider = is_divider(line)
    last_depth = depth
  }

  starts
}
