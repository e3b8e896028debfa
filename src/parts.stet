// Divides a manuscript into its standalone parts: the main text, the abstract and each caption.
import ./blocks { Block, Kind, attached_level, informal_level }
import ./divs { Div }
import ./captions
import ./forms { Position }
import ./items
import ./labels
import ./sentences
import ./ties { Layout, Tie }
import ./tokens { Token }

// Parts are numbered in the order in which they begin.
pub type Part = Size

const main_text: Part = 0

// Metadata other than the abstract counts as text, though none of it is in the flow.
pub type Role = text | abstract | caption

pub data Place { part: Part, role: Role, position: Position }

data Scope { part: Part, is_in_flow: Bool = true }

// An abstract lasts until a heading of this level or above, or one like its first subheading.
data Abstract {
  part: Part,
  level: Int,
  is_empty: Bool,
  has_paragraph: Bool = false,  // It has more than subheadings and captions.
  first_subheading: Text? = none,
}

// A caption between two HTML tags, with the scopes to go back to after it.
data TaggedCaption { part: Part, interrupted: Scope, enclosing: List<Scope> }

// A caption that's a list's item, with the scope that the next item goes back to.
data LabeledItem { indent: Int, interrupted: Scope }

type Outline {
  roles: List<Role> = [:text],  // One for each part so far.
  abstract: Abstract? = none,
  expects_abstract: Bool = true,
  awaits_introduction: Bool = false,   // A heading "Introduction" is still to come.
  caption: Part? = none,               // The caption that all of the latest block is in.
  div: Div? = none,                    // The innermost open div that stands alone.
  div_parts: Map<Size, Part> = Map(),  // The part of each such div, by its start.
  tagged: TaggedCaption? = none,
}

// Returns the place of each token.
pub fn locate(tokens: [Token], layout: Layout) -> List<Place> {
  var places =
    List.filled(tokens.size, Place { part: main_text, role: :text, position: :out_of_flow })
  var outline = Outline {}
  last_introduction = find_last_introduction(layout)
  for at, block in layout.blocks {
    Block { start, end, .. } = block
    outline.awaits_introduction = last_introduction is some(heading) and at < heading
    outline.place(
      tokens[start..end],
      block,
      layout.ties[at],
      layout.is_tagged[start..end],
      edit places[start..end],
    )
  }

  places
}

fn find_last_introduction(layout: Layout) -> Size? {
  for at, block in reverse layout.blocks {
    if block.kind is :heading(_, "introduction") and not layout.ties[at].is_enclosed() { return at }
  }

  none
}

fn Outline.new_part(edit self, role: Role) -> Part {
  @roles.push(role)
  @roles.size - 1
}

fn Outline.div_part(self) -> Part? { @div_parts.get((try @div).start) }

fn Outline.current(self) -> Part {
  @tagged?.part else @div_part() else @abstract?.part else main_text
}

fn Outline.enter(edit self, kind: Kind, may_start_section: Bool) -> Scope {
  if kind is :paragraph and edit @abstract is some(open) { open.is_empty = false }
  match kind {
    :metadata(key) => {
      if key != "abstract" { return Scope { part: @new_part(:text), is_in_flow: false } }
      @expects_abstract = false
      return Scope { part: @new_part(:abstract) }
    }
    :heading(level, title) => if may_start_section { @enter_section(level, title) }
    :div_start(div) => {
      if div.is_abstract { @expects_abstract = false }
      if div.stands_alone() {
        @div_parts[div.start] = @new_part(if div.is_caption { :caption } else { :abstract })
      }
    }
    :paragraph | :footnote | :div_end(_) => {}
  }

  Scope { part: @tagged?.part else @caption else @current(), is_in_flow: kind is :paragraph }
}

fn Outline.enter_section(edit self, level: Int, title: Str) {
  // An abstract may open with a subheading, which in bold looks just like its own heading.
  if edit @abstract is some(open)
      and open.is_empty
      and (level > open.level or level >= informal_level) {
    open = Abstract {
      part: open.part,
      level: min(open.level, level - 1),
      is_empty: false,
      first_subheading: title,
    }

    return
  }

  if @ends_abstract(level, title) { @abstract = none }
  if title == "introduction" { @expects_abstract = false }
  if title == "abstract" or (title == "summary" and @expects_abstract) {
    @open_abstract(level, is_empty: true)
  }
}

fn Outline.ends_abstract(self, level: Int, title: Str) -> Bool {
  open = @abstract else return false
  if title == "introduction" or open.first_subheading == title { return true }
  level <= open.level and not (level == attached_level and @awaits_introduction)
}

fn Outline.ends_abstract_at_run_in(self) -> Bool {
  @abstract?.has_paragraph == true and not @awaits_introduction and @div is none
}

fn Outline.open_abstract(edit self, level: Int, is_empty: Bool) {
  @expects_abstract = false
  if @current() == main_text {
    @abstract = Abstract { part: @new_part(:abstract), level, is_empty }
  }
}

// Places a block's tokens. A label, an image or an inline footnote changes the scope within it.
fn Outline.place(
  edit self,
  block: [Token],
  own: Block,
  tie: Tie,
  is_tagged: [Bool],
  edit places: [Place],
) {
  starts = sentences.find_starts(block)
  kind = own.kind
  @div = own.div
  if tie.caption is not :continues { @caption = none }
  if @caption is none and (tie.caption is :begins or tie.ends_figure) {
    @caption = @labeled(:caption).part
  }

  is_run_in = own.starts_paragraph() and not tie.is_enclosed() and labels.opens_introduction(block)
  if is_run_in and @ends_abstract_at_run_in() {
    @abstract = none
    @caption = none
  }

  // A run-in that has its line to itself is read as a heading, but ends no more than any other.
  may_start_section = not tie.is_enclosed() and not (is_run_in and @abstract?.is_empty == false)
  var scope = @enter(kind, may_start_section), enclosing = List<Scope>()
  if tie.is_aside { scope.is_in_flow = false }
  var labeled_item: LabeledItem? = none
  for at, token in block {
    ended: TaggedCaption? = if is_tagged[at] { none } else { @tagged.take() }
    if ended is some(caption) {
      scope = caption.interrupted
      enclosing = caption.enclosing
    }

    starts_line = at == 0 or block[at - 1].kind is :newline
    indent: Int? = if starts_line and not is_tagged[at] { items.indent(block[at..]) } else { none }
    if labeled_item is some(item) and indent is some(depth) and depth <= item.indent {
      scope = item.interrupted
      labeled_item = none
    }

    if kind is :paragraph
        and not tie.ends_figure
        and starts_line
        and starts[at]
        and labels.read(block[at..]) is some(label)
        and not captions.begins_tagged(block[at..], is_tagged[at..]) {
      if indent is some(depth) and labeled_item is none {
        labeled_item = LabeledItem { indent: depth, interrupted: scope }
      }

      scope = @labeled(label.kind)
    }

    if is_tagged[at] and @tagged is none {
      caption = @labeled(:caption)
      @tagged = TaggedCaption { part: caption.part, interrupted: scope, enclosing }
      scope = caption
      enclosing = []
    } else if @opened_by(token, scope) is some(inner) {
      enclosing.push(scope)
      scope = inner
    } else if ended is none and closes_scope(token) and enclosing.pop() is some(previous) {
      scope = previous
    }

    is_in_flow = scope.is_in_flow and not token.is_attribute
    places[at] = Place {
      part: scope.part,
      role: @roles[scope.part],
      position: position(is_in_flow, starts[at]),
    }
  }

  if kind is not :paragraph { return }
  if edit @abstract is some(open) and has_words_in(open.part, block, places) {
    open.has_paragraph = true
  }
}

fn has_words_in(part: Part, block: [Token], places: [Place]) -> Bool {
  for at, token in block {
    if token.kind is :word | :mark and not token.is_attribute and places[at].part == part {
      return true
    }
  }

  false
}

fn Outline.labeled(edit self, label: labels.Kind) -> Scope {
  match label {
    :caption if @tagged is some(tagged) => Scope { part: tagged.part }
    :caption if @div?.is_caption == true => Scope { part: @current() }
    :caption => Scope { part: @new_part(:caption) }
    :aside | :title => Scope { part: @current(), is_in_flow: false }
    :abstract => {
      @open_abstract(informal_level, is_empty: false)
      Scope { part: @current() }
    }
  }
}

fn Outline.opened_by(edit self, token: Token, scope: Scope) -> Scope? {
  if token.text == "![" or token.tag() is some("figcaption" | "caption") {
    return @labeled(:caption)
  }

  match token.text {
    "^[" => Scope { ..scope, is_in_flow: false }
    "[" => scope
    else => none
  }
}

fn closes_scope(token: Token) -> Bool {
  token.text.starts_with("]") or token.tag() is some("/figcaption" | "/caption")
}

table position(is_in_flow: Bool, starts_sentence: Bool) -> Position {
  false | _     => :out_of_flow
  true  | true  => :sentence_start
  true  | false => :mid_sentence
}
