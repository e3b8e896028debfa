// Follows, from one block to the next, which abstract, div and caption are open, and numbers the
// parts.
import ./blocks { Block, attached_level, informal_level }
import ./divs { Div }
import ./labels
import ./parts { Part, Place, Role, main_text }
import ./ties { Layout, Tie }
import ./tokens { Token }

// Where some text belongs.
pub data Scope { part: Part, is_in_flow: Bool = true }

// An abstract lasts until a heading of this level or above, or one like its first subheading.
data Abstract {
  part: Part,
  level: Int,
  is_empty: Bool,
  has_paragraph: Bool = false,  // It has more than subheadings and captions.
  first_subheading: Text? = none,
}

pub type Outline {
  pub readonly roles: List<Role> = [:text],  // One for each part so far.
  pub tagged: Part? = none,                  // The caption whose HTML tags are open.
  caption: Part? = none,                     // The caption that all of the latest block is in.
  div: Div? = none,                          // The innermost open div that stands alone.
  div_parts: Map<Size, Part> = Map(),        // The part of each such div, by its start.
  abstract: Abstract? = none,
  expects_abstract: Bool = true,
  awaits_introduction: Bool = false,  // A heading "Introduction" is still to come.
  last_introduction: Size?,           // The first token of the last such heading.
}

pub fn Outline.new(layout: Layout) -> Outline {
  Outline { last_introduction: find_last_introduction(layout) }
}

fn find_last_introduction(layout: Layout) -> Size? {
  for at, block in reverse layout.blocks {
    if block.kind is :heading(_, "introduction") and not layout.ties[at].is_enclosed() {
      return block.start
    }
  }

  none
}

fn Outline.new_part(edit self, role: Role) -> Part {
  @roles.push(role)
  @roles.size - 1
}

fn Outline.div_part(self) -> Part? { @div_parts.get((try @div).start) }

fn Outline.current(self) -> Part { @tagged else @div_part() else @abstract?.part else main_text }

// Returns the scope that the next block begins in.
pub fn Outline.enter(edit self, tokens: [Token], block: Block, tie: Tie) -> Scope {
  @div = block.div
  @awaits_introduction = @last_introduction is some(heading) and block.start < heading
  @follow_caption(tie)
  is_run_in = block.starts_paragraph()
    and not tie.is_enclosed()
    and labels.opens_introduction(block.within(tokens))
  if is_run_in { @pass_run_in() }
  match block.kind {
    :metadata(key) => return @enter_field(key)
    :heading(level, title) => {
      // A run-in that has its line to itself is read as a heading, but ends no more than any other.
      is_in_abstract = is_run_in and @abstract?.is_empty == false
      if not tie.is_enclosed() and not is_in_abstract { @enter_section(level, title) }
    }
    :div_start(div) => @enter_div(div)
    :paragraph => if edit @abstract is some(open) { open.is_empty = false }
    :footnote | :div_end(_) => {}
  }

  Scope {
    part: @tagged else @caption else @current(),
    is_in_flow: block.kind is :paragraph and not tie.is_aside,
  }
}

fn Outline.follow_caption(edit self, tie: Tie) {
  if tie.caption is not :continues { @caption = none }

  // A figure still has its caption if a run-in has cut it off from its label.
  if @caption is none and (tie.caption is :begins or tie.ends_figure) {
    @caption = @labeled(:caption).part
  }
}

// A run-in "Introduction" that ends the abstract is main text, even under a caption's label.
fn Outline.pass_run_in(edit self) {
  if @abstract?.has_paragraph == true and not @awaits_introduction and @div is none {
    @abstract = none
    @caption = none
  }
}

fn Outline.enter_field(edit self, key: Str) -> Scope {
  if key != "abstract" { return Scope { part: @new_part(:text), is_in_flow: false } }
  @expects_abstract = false
  Scope { part: @new_part(:abstract) }
}

fn Outline.enter_div(edit self, div: Div) {
  if div.is_abstract { @expects_abstract = false }
  if div.stands_alone() {
    @div_parts[div.start] = @new_part(if div.is_caption { :caption } else { :abstract })
  }
}

fn Outline.enter_section(edit self, level: Int, title: Str) {
  // An abstract may open with a subheading, which in bold looks just like its own heading.
  if edit @abstract is some(open)
      and open.is_empty
      and (level > open.level or level >= informal_level) {
    open = Abstract {
      part: open.part,
      level: min(open.level, level - 1),
      is_empty: false,
      first_subheading: title,
    }

    return
  }

  if @ends_abstract(level, title) { @abstract = none }
  if title == "introduction" { @expects_abstract = false }
  if title == "abstract" or (title == "summary" and @expects_abstract) {
    @open_abstract(level, is_empty: true)
  }
}

fn Outline.ends_abstract(self, level: Int, title: Str) -> Bool {
  open = @abstract else return false
  if title == "introduction" or open.first_subheading == title { return true }
  level <= open.level and not (level == attached_level and @awaits_introduction)
}

fn Outline.open_abstract(edit self, level: Int, is_empty: Bool) {
  @expects_abstract = false
  if @current() == main_text {
    @abstract = Abstract { part: @new_part(:abstract), level, is_empty }
  }
}

// Returns the scope that a label begins. Within a caption's tags or div, that's the same caption.
pub fn Outline.labeled(edit self, label: labels.Kind) -> Scope {
  match label {
    :caption if @tagged is not none or @div?.is_caption == true => Scope { part: @current() }
    :caption => Scope { part: @new_part(:caption) }
    :aside | :paper_title => Scope { part: @current(), is_in_flow: false }
    :abstract => {
      @open_abstract(informal_level, is_empty: false)
      Scope { part: @current() }
    }
  }
}

// Notes whether the paragraph, now that it has its places, gave the abstract any words.
pub fn Outline.leave_paragraph(edit self, paragraph: [Token], places: [Place]) {
  if edit @abstract is some(open) and has_words_in(open.part, paragraph, places) {
    open.has_paragraph = true
  }
}

fn has_words_in(part: Part, block: [Token], places: [Place]) -> Bool {
  for at, token in block {
    if token.kind is :word | :mark and not token.is_attribute and places[at].part == part {
      return true
    }
  }

  false
}
