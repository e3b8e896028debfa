// Recognizes the captions that are more than a paragraph that opens with a label. ties.stet settles
// which blocks each of them takes.
import ./blocks { Block, attached_level, has_code, informal_level }
import ./bold
import ./items
import ./labels
import ./markup
import ./tokens { Token, text_of }

// Returns true for a heading with a caption's label, and for a paragraph that's just the label.
pub fn labels_next_paragraph(tokens: [Token], block: Block) -> Bool {
  if block.kind is not :heading(_, _) | :paragraph { return false }
  own = block.within(tokens)
  start = own.find_where(token => token.text != "#") else return false
  labels.Label { kind: :caption, size } = labels.read(own[start..]) else return false
  block.kind is :heading(_, _)
    or own[start + size..].all(token => token.is_attribute or token.kind is not :word | :mark)
}

// Returns true if the first block is a label and a title in bold, and the next is their legend.
pub fn takes_legend(tokens: [Token], block: Block, next: Block) -> Bool {
  block.kind is :paragraph
    and next.kind is :paragraph
    and is_title(block.within(tokens))
    and not has_code(tokens[block.end..next.start])
    and is_legend(next.within(tokens))
}

// A final full stop says that the title is the whole caption.
fn is_title(paragraph: [Token]) -> Bool {
  labels.Label { kind: :caption, size } = labels.read(paragraph) else return false
  last = paragraph.last_where(token => token.is_visible() and not may_follow_full_stop(token))
  paragraph[size..].any(token => token.kind is :word | :mark)
    and last?.shown() != "."
    and not items.is_list_or_quotation(paragraph)
    and not paragraph.any(is_image)
    and bold.covers(paragraph)
}

fn may_follow_full_stop(token: Token) -> Bool { token.shown() is "\"" | "'" | "”" | "’" | `\` }

fn is_image(token: Token) -> Bool { token.text == "![" or token.tag() == "img" }

// Returns false if the paragraph begins with a label, a run-in heading, a table or an image.
fn is_legend(paragraph: [Token]) -> Bool {
  first_word = paragraph.find_where(token => token.kind is :word | :mark) else paragraph.size
  labels.read(paragraph) is none
    and not labels.opens_introduction(paragraph)
    and not items.begins_table(paragraph)
    and not paragraph[..first_word].any(token => is_image(token) or token.tag() == "figure")
    and text_of(paragraph.first_items(2)) is not "<img" | `\includegraphics` | `\begin`
}

// If a Quarto figure's caption is in the first of these blocks, returns the token where it starts.
// That's the block's first, unless the block begins with a table.
pub fn start_in_figure(tokens: [Token], rest: [Block]) -> Size? {
  block = rest[0]
  match block.kind {
    :paragraph if is_last_in_figure(tokens, rest) => {
      own = block.within(tokens)
      start = block.start + items.table_end(own)
      if start < block.end and not items.is_list_or_quotation(own) { return start }
    }

    // A line in bold is read as a heading, but to Quarto it's a paragraph, or the start of one.
    :heading(level, _) if level >= informal_level => {
      starts_caption = level == attached_level
        and rest.get(1) is some(next)
        and next.kind is :paragraph
        and start_in_figure(tokens, rest[1..]) == next.start
      if starts_caption or is_last_in_figure(tokens, rest) { return block.start }
    }
    else => {}
  }

  none
}

// Only footnotes may come between the first of these blocks and the figure's closing fence.
fn is_last_in_figure(tokens: [Token], rest: [Block]) -> Bool {
  next = rest[1..].first_where(block => block.kind is not :footnote) else return false
  next.kind is :div_end(some(div))
    and div.is_figure
    and not has_code(tokens[rest[0].end..next.start])
}

// Returns, for each token, whether a caption's tag is open after it, and is closed later.
pub fn find_tagged(tokens: [Token]) -> List<Bool> {
  var is_tagged = List.filled(tokens.size, false), figures = List<Size>(), tables = List<Size>()
  for at, token in tokens {
    if markup.element(token) is not :caption { continue }
    edit open = if token.tag() is some("figcaption" | "/figcaption") { figures } else { tables }
    if markup.tag(token) == :opening(:caption) {
      open.push(at)
    } else if open.pop() is some(start) {
      is_tagged[start..at].fill(true)
    }
  }

  is_tagged
}

// Labels and headings between a caption's tags don't begin or end anything.
pub fn begins_tagged(tokens: [Token], is_tagged: [Bool]) -> Bool {
  tokens.find_where(token => token.is_visible()) is some(first) and is_tagged[first]
}
