// Divides a manuscript into its standalone parts: the main text, the abstract, each caption and
// each other field of the metadata.
//
// The outline says where each block begins. Within a block, these begin a scope of their own:
//
//   It begins at                       It ends at
//   a label that starts a line         the next label, or the end of its item or its block
//   ![ or ^[                           its ], or the end of its block
//   <figcaption> or <caption>          its closing tag, or the end of its block if it has none
import ./blocks { Block }
import ./captions
import ./forms { Position }
import ./items
import ./labels
import ./markup
import ./outline { Outline, Scope }
import ./sentences
import ./ties { Layout, Tie }
import ./tokens { Token }

// Parts are numbered in the order in which they begin.
pub type Part = Size

pub const main_text: Part = 0

// Metadata other than the abstract counts as text, though none of it is in the flow.
pub type Role = text | abstract | caption

pub data Place { part: Part, role: Role, position: Position }

// The current scope, and the one to go back to after each bracket that's open.
data Scopes { current: Scope, enclosing: List<Scope> = [] }

// A list's item that has a label, with the scope that the next item goes back to.
data LabeledItem { indent: Int, interrupted: Scope }

type Reader {
  outline: Outline,
  scopes: Scopes = Scopes { current: Scope { part: main_text } },
  item: LabeledItem? = none,
  before_tags: Scopes? = none,  // What to go back to after the caption whose tags are open.
}

// Returns the place of each token.
pub fn locate(tokens: [Token], layout: Layout) -> List<Place> {
  var places =
    List.filled(tokens.size, Place { part: main_text, role: :text, position: :out_of_flow })
  var reader = Reader { outline: Outline(layout) }
  for at, block in layout.blocks {
    Block { kind, start, end, .. } = block
    tie = layout.ties[at]
    reader.enter(tokens, block, tie)

    // A figure's last paragraph is one caption, whatever labels it has.
    reads_labels = kind is :paragraph and not tie.ends_figure
    reader.place(
      tokens[start..end],
      layout.is_tagged[start..end],
      reads_labels,
      edit places[start..end],
    )
    if kind is :paragraph {
      reader.outline.leave_paragraph(tokens[start..end], places[start..end])
    }
  }

  places
}

// Only a caption's tags stay open from one block to the next.
fn Reader.enter(edit self, tokens: [Token], block: Block, tie: Tie) {
  @scopes = Scopes { current: @outline.enter(tokens, block, tie) }
  @item = none
}

fn Reader.place(
  edit self,
  block: [Token],
  is_tagged: [Bool],
  reads_labels: Bool,
  edit places: [Place],
) {
  starts = sentences.find_starts(block)
  for at, token in block {
    closes_tags = not is_tagged[at] and @before_tags is not none
    if closes_tags { @close_tags() }
    if at == 0 or block[at - 1].kind is :newline {
      @start_line(block[at..], is_tagged[at..], may_have_label: reads_labels and starts[at])
    }

    if is_tagged[at] and @before_tags is none {
      @open_tags()
    } else if not closes_tags {
      @pass_bracket(token)
    }

    Scope { part, is_in_flow } = @scopes.current
    places[at] = Place {
      part,
      role: @outline.roles[part],
      position: position(is_in_flow and not token.is_attribute, starts[at]),
    }
  }
}

// The line may end a labeled item, and may open with a label.
fn Reader.start_line(edit self, line: [Token], is_tagged: [Bool], may_have_label: Bool) {
  indent: Int? = if is_tagged[0] { none } else { items.indent(line) }
  if @item is some(item) and indent is some(own) and own <= item.indent {
    @scopes.current = item.interrupted
    @item = none
  }

  if not may_have_label { return }
  label = labels.read(line) else return
  if captions.begins_tagged(line, is_tagged) { return }
  if indent is some(own) and @item is none {
    @item = LabeledItem { indent: own, interrupted: @scopes.current }
  }

  @scopes.current = @outline.labeled(label.kind)
}

fn Reader.open_tags(edit self) {
  caption = @outline.labeled(:caption)
  @outline.tagged = caption.part
  @before_tags = replace(edit @scopes, Scopes { current: caption })
}

fn Reader.close_tags(edit self) {
  @outline.tagged = none
  @scopes = @before_tags.take() else panic("a caption's tags are open")
}

// A caption's tag counts as a bracket if it's never closed, or is inside another's.
fn Reader.pass_bracket(edit self, token: Token) {
  if @opened_by(token) is some(inner) {
    @scopes.enclosing.push(replace(edit @scopes.current, inner))
  } else if closes_scope(token) and @scopes.enclosing.pop() is some(outer) {
    @scopes.current = outer
  }
}

fn Reader.opened_by(edit self, token: Token) -> Scope? {
  if token.text == "![" or markup.tag(token) == :opening(:caption) {
    return @outline.labeled(:caption)
  }

  match token.text {
    "^[" => Scope { ..@scopes.current, is_in_flow: false }
    "[" => @scopes.current
    else => none
  }
}

fn closes_scope(token: Token) -> Bool {
  token.text.starts_with("]") or markup.tag(token) == :closing(:caption)
}

table position(is_in_flow: Bool, starts_sentence: Bool) -> Position {
  false | _     => :out_of_flow
  true  | true  => :sentence_start
  true  | false => :mid_sentence
}
