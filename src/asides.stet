// Finds the keywords or the running title under a label that's on its own.
import ./blocks { Block, attached_level }
import ./items
import ./labels
import ./tokens { Token, split }

// Returns how many of the blocks are such a label and its text, or 0 if the first isn't one.
pub fn size(tokens: [Token], layout: [Block]) -> Size {
  var text = below_label(layout[0], tokens) else return 0
  var end = 1
  if not text.any(token => token.is_visible()) {
    while may_be_text(tokens, layout, end) and leads_to_paragraph(layout[end]) { end += 1 }
    if not may_be_text(tokens, layout, end) or layout[end].kind is not :paragraph { return end }
    text = layout[end].within(tokens)
    end += 1
  }

  // A list with blank lines in it is several blocks.
  while may_be_text(tokens, layout, end)
      and layout[end].kind is :paragraph
      and items.continues_list(text, layout[end].within(tokens)) {
    end += 1
  }

  end
}

// Returns the block's other lines, if its first is just the label.
fn below_label(block: Block, tokens: [Token]) -> [Token]? {
  own = block.within(tokens)
  match block.kind {
    // A heading's title leaves out its number, and a note such as "(at most 6)".
    :heading(_, title) => if is_label(split(title))
        and not own.any(token => token.kind is :mark | :verbatim) {
      return own[own.size..]
    }
    :paragraph if not block.is_caption => {
      end = own.find_where(token => token.kind is :newline) else own.size
      if is_label(own[..end]) { return own[min(end + 1, own.size)..] }
    }
    else => {}
  }

  none
}

fn is_label(line: [Token]) -> Bool {
  labels.Label { kind: :aside, size } = labels.read(line) else return false
  line[size..].all(token => token.kind is not :word | :mark | :verbatim)
}

// Returns false if there's no such block, or it begins something else, or code comes before it.
fn may_be_text(tokens: [Token], layout: [Block], at: Size) -> Bool {
  block = layout.get(at) else return false
  own = block.within(tokens)
  not block.is_caption
    and (block.kind is :div_start(_) or labels.read(own) is none)
    and not labels.opens_introduction(own)
    and not blocks.has_code(tokens[layout[at - 1].end..block.start])
}

// A paragraph may be in a div, or begin with a line in bold.
fn leads_to_paragraph(block: Block) -> Bool {
  match block.kind {
    :div_start(div) => not div.stands_alone()
    :heading(level, title) => level == attached_level and not blocks.is_section(title)
    else => block.kind is :footnote
  }
}
