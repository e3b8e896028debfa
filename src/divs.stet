// Reads the ::: fences of Pandoc's divs, and follows which divs are open.
import ./blocks { Block }
import ./findings { Remark }
import ./tokens { Token }

pub data Div {
  start: Size,  // The first token of its opening line, which tells it from any other div.
  is_caption: Bool,
  is_abstract: Bool,
  is_figure: Bool,  // It's a Quarto figure or table, such as ::: {#fig-wing}.
}

// Such a div is a part of its own.
pub fn Div.stands_alone(self) -> Bool { @is_caption or @is_abstract }

// The divs that are open, outermost first.
pub type Nesting { open: List<OpenDiv> }

// `standalone` is the div itself if it stands alone, or else the nearest one round it that does.
data OpenDiv { div: Div, standalone: Div? }

pub fn Nesting.new() -> Nesting { Nesting { open: [] } }

pub fn Nesting.standalone(self) -> Div? { (try @open.last()).standalone }

const class_separators = ascii_set(" \t:.\{}")

// Opens or closes a div. `start` is the position of the line's first token.
pub fn Nesting.pass_fence(edit self, line: Str, start: Size) -> blocks.Kind {
  if line.trim_chars(class_separators).is_empty() { return :div_end(@open.pop()?.div) }
  div = read_div(line, start)
  @open.push(OpenDiv { div, standalone: if div.stands_alone() { div } else { @standalone() } })
  :div_start(div)
}

fn read_div(line: Str, start: Size) -> Div {
  attributes = split_attributes(line)

  // A value may have the word "caption", which isn't a class.
  names = attributes.filter(attribute => not attribute.has('=')).join(" ").lower_ascii()
  classes = names.split_in(class_separators).list()
  Div {
    start,
    is_caption: classes.has("caption"),
    is_abstract: classes.has("abstract"),
    is_figure: attributes.any(attribute => is_figure_id(attribute)),
  }
}

// The attribute has no quotes, as in #fig-wing or id=tbl-mass.
fn is_figure_id(attribute: Str) -> Bool {
  id = attribute.strip_prefix("id=") else attribute.cut('=').0.cut('#').1 else return false
  id.starts_with("fig-") or id.starts_with("tbl-")
}

// A value in quotes stays in one piece, without its quotes, and has an = even if it has no key.
fn split_attributes(line: Str) -> List<Text> {
  var attributes = List<Text>(), attribute = "", quote: Char? = none, is_escaped = false
  for c in line.chars {
    if quote == c and not is_escaped {
      quote = none
    } else if quote is none and c is '"' | '\'' and attribute.ends_with("=") {
      quote = c
    } else if quote is none and c is '"' | '\'' and attribute.is_empty() {
      quote = c
      attribute = "="
    } else if quote is none and c is ' ' | '\t' | '{' | '}' {
      attributes.push(replace(edit attribute, ""))
    } else {
      attribute.push_char(c)
    }

    is_escaped = c == '\\' and not is_escaped
  }

  attributes + [attribute]
}

// Finds the captions and abstracts whose div is never closed.
pub fn find_unclosed(tokens: [Token], layout: [Block]) -> List<Remark> {
  // A comment or a code block that never ends is the one mistake, since it may hide their fences.
  if tokens.last() is some(last) and last.kind is :unclosed and last.text != `{{` { return [] }
  var closed = Set<Size>(), remarks = List<Remark>()
  for block in layout {
    if block.kind is :div_end(some(div)) { closed.add(div.start) }
  }

  for block in layout {
    if block.kind is :div_start(div) and div.stands_alone() and not closed.has(div.start) {
      fence =
        block.within(tokens).find_where(token => token.text == ":") else panic("a div has a fence")
      part = if div.is_caption { "caption" } else { "abstract" }
      remarks.push(Remark { token: block.start + fence, message: "this {part} isn't closed" })
    }
  }

  remarks
}
