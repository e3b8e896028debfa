// Settles which blocks go with a label or a figure that's outside them. Each block is either taken
// by what the one above it left open, or it isn't, and then it may leave something open itself.
//
//   What's left open by                        It takes
//   a caption's title in bold                  the next paragraph, and they become one block
//   a caption's label, in a heading or alone   the next paragraph, with any bold lines above it
//   a label of keywords or a running title     the next paragraph or list
//
// A Quarto figure's caption has no label, but ends the figure. A label that shares its paragraph
// with its text needs no tie, and parts.stet follows it there.
import ./asides { Awaited }
import ./blocks { Block, has_code }
import ./captions
import ./tokens { Token }

// How a block stands to a caption that's made of whole blocks.
pub type Share = outside | begins | continues

pub data Tie {
  caption: Share,
  is_aside: Bool,     // It's a label of keywords or a running title, or the text under one.
  is_tagged: Bool,    // It begins between a caption's HTML tags.
  ends_figure: Bool,  // It's in a Quarto figure's caption.
}

// The caption's bounds are set, so a heading in it doesn't begin or end a section.
pub fn Tie.is_enclosed(self) -> Bool { @is_tagged or @ends_figure }

pub data Layout {
  blocks: List<Block>,
  ties: List<Tie>,        // One for each block.
  is_tagged: List<Bool>,  // For each token, whether it's between a caption's HTML tags.
}

// The layout's blocks aren't quite Markdown's, since a title is joined to its legend, and a table
// is cut from a figure's caption that's directly under it.
pub fn find(tokens: [Token], markdown: [Block]) -> Layout {
  joined = with_legends(tokens, markdown)
  var layout = Layout { blocks: [], ties: [], is_tagged: captions.find_tagged(tokens) }
  var open = Open {}
  for at, block in joined {
    start = captions.start_in_figure(tokens, joined[at..])
    if start is some(cut) and cut > block.start {
      layout.add(tokens, Block { ..block, end: cut }, ends_figure: false, edit open)
      layout.add(tokens, Block { ..block, start: cut }, ends_figure: true, edit open)
    } else {
      layout.add(tokens, block, ends_figure: start is not none, edit open)
    }
  }

  layout
}

fn with_legends(tokens: [Token], markdown: [Block]) -> List<Block> {
  var joined = List<Block>(), at = 0
  while markdown.get(at) is some(block) {
    if markdown.get(at + 1) is some(next) and captions.takes_legend(tokens, block, next) {
      joined.push(Block { ..block, end: next.end })
      at += 2
    } else {
      joined.push(block)
      at += 1
    }
  }

  joined
}

// What the latest block leaves open for the next.
data Open { caption: Share = :outside, aside: Awaited? = none }

fn Layout.add(edit self, tokens: [Token], take block: Block, ends_figure: Bool, edit open: Open) {
  is_tagged = captions.begins_tagged(block.within(tokens), @is_tagged[block.start..block.end])
  has_label = not is_tagged and captions.labels_next_paragraph(tokens, block)
  caption = open.pass_caption(block, has_label, ends_figure)

  // No aside goes on past code, or into a figure's caption.
  if open.aside.take() is some(awaited)
      and @blocks.last() is some(above)
      and not has_code(tokens[above.end..block.start])
      and not ends_figure {
    open.aside = asides.go_on(tokens, block, awaited)
  }

  if open.aside is none and not is_tagged { open.aside = asides.begin(tokens, block, ends_figure) }
  @ties.push(Tie { caption, is_aside: open.aside is not none, is_tagged, ends_figure })
  @blocks.push(block)
}

// Returns the block's share. A heading with a label is in its caption, and a lone label isn't.
fn Open.pass_caption(edit self, block: Block, has_label: Bool, ends_figure: Bool) -> Share {
  is_heading = block.kind is :heading(_, _)
  share: Share = if has_label and is_heading {
    :begins
  } else if block.starts_paragraph() and @caption is not :outside {
    @caption
  } else if ends_figure {
    :begins
  } else {
    :outside
  }

  @caption = match (is_heading, has_label, share) {
    (true, _, :begins | :continues) => :continues
    (false, true, _) => :begins
    else => :outside
  }

  share
}
