// Recognizes a label of keywords or a running title that's on its own, and the text under it.
import ./blocks { Block, attached_level }
import ./items
import ./labels
import ./tokens { Token, split }

// What more the label may take. A list with blank lines in it is several blocks, whose items all
// have the same sign.
pub type Awaited = text | items(sign: Text) | nothing

// Returns none unless the block opens with such a label. A figure's last paragraph can't.
pub fn begin(tokens: [Token], block: Block, ends_figure: Bool) -> Awaited? {
  if ends_figure and block.kind is :paragraph { return none }
  text = try below_label(block, tokens)
  if text.any(token => token.is_visible()) { awaited_after(text) } else { :text }
}

// Returns none unless the label takes this block too.
pub fn go_on(tokens: [Token], block: Block, awaited: Awaited) -> Awaited? {
  own = block.within(tokens)
  if begins_something_else(own, block.kind) { return none }
  match (awaited, block.kind) {
    (:text, :paragraph) => awaited_after(own)
    (:text, _) if leads_to_paragraph(block) => :text
    (:items(sign), :paragraph) if items.continues_list(sign, own) => awaited
    else => none
  }
}

fn awaited_after(text: [Token]) -> Awaited {
  if items.marker_sign(text) is some(sign) { :items(sign) } else { :nothing }
}

// Returns the block's other lines, if its first is just the label.
fn below_label(block: Block, tokens: [Token]) -> [Token]? {
  own = block.within(tokens)
  match block.kind {
    // A heading's title leaves out its number, and a note such as "(at most 6)".
    :heading(_, title) => if is_label(split(title))
        and not own.any(token => token.kind is :mark | :verbatim) {
      return own[own.size..]
    }
    :paragraph => {
      end = own.find_where(token => token.kind is :newline) else own.size
      if is_label(own[..end]) { return own[min(end + 1, own.size)..] }
    }
    else => {}
  }

  none
}

fn is_label(line: [Token]) -> Bool {
  labels.Label { kind: :aside, size } = labels.read(line) else return false
  line[size..].all(token => token.kind is not :word | :mark | :verbatim)
}

// A div's fence only looks like the label of a table's caption, which may be just a colon.
fn begins_something_else(block: [Token], kind: blocks.Kind) -> Bool {
  (kind is not :div_start(_) and labels.read(block) is not none) or labels.opens_introduction(block)
}

// A paragraph may be in a div, or begin with a line in bold.
fn leads_to_paragraph(block: Block) -> Bool {
  match block.kind {
    :div_start(div) => not div.stands_alone()
    :heading(level, title) => level == attached_level and not blocks.is_section(title)
    else => block.kind is :footnote
  }
}
