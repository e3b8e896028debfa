// Says what each HTML element means to the reading of a manuscript.
import ./tokens { Token }

// Each column holds for an element's opening and closing tags alike.
//
//   starts_sentence   A sentence may start after the tag.
//   stops_author      An author past the tag isn't the name's own, and nor is a full stop.
//   stops_family      A family past the tag isn't the name's own, unless both are in one row.
//
// These differences are meant. A cell stops an author, unless the listed year is there too, but a
// family may be anywhere in the row. A line break stops neither. A caption has its own rules for
// sentences, and stops no family, since its words are another part's and are passed over.
//
// These are only gaps: a term or its definition starts no sentence, and neither that nor a heading
// or a quotation stops an author. A table and a row leave both to their cells.
pub table Element | starts_sentence: Bool | stops_author: Bool | stops_family: Bool {
  paragraph       | true                  | true               | true
  heading         | true                  | false              | true
  quotation       | true                  | false              | true
  term            | false                 | false              | true
  whole_table     | false                 | false              | true
  row             | false                 | false              | true
  cell            | true                  | true               | false
  caption         | false                 | true               | false
  line_break      | true                  | false              | false
  bold            | false                 | false              | false
  italics         | false                 | false              | false
  superscript     | false                 | false              | false
  other           | false                 | false              | false
}

pub const bold_tags: List<Text> = ["b", "strong"]

fn element_named(name: Str) -> Element {
  match name {
    "p" | "div" | "li" => :paragraph
    "h1" | "h2" | "h3" | "h4" | "h5" | "h6" => :heading
    "blockquote" => :quotation
    "dt" | "dd" => :term
    "table" => :whole_table
    "tr" => :row
    "td" | "th" => :cell
    "caption" | "figcaption" => :caption
    "br" | "br/" => :line_break
    "i" | "em" => :italics
    "sup" => :superscript
    else => if bold_tags.has(name) { :bold } else { :other }
  }
}

pub type Tag = opening(Element) | closing(Element)

pub fn Tag.element(self) -> Element {
  match self {
    :opening(own) | :closing(own) => own
  }
}

pub fn tag(token: Token) -> Tag? {
  claim (result is some(:opening(:italics) | :closing(:italics)))
    == (token.tag() is some("i" | "em" | "/i" | "/em"))

  name = try token.tag()
  if name.strip_prefix("/") is some(closed) {
    :closing(element_named(closed))
  } else {
    :opening(element_named(name))
  }
}

// A token that isn't a tag is `other`.
pub fn element(token: Token) -> Element { tag(token)?.element() else :other }

// Returns true if the text on either side of the token can't be one word, so that an author fits
// there. Unlike a sentence, a word goes on past a stray </br>.
pub fn parts_words(token: Token) -> Bool {
  tag(token) is some(own) and (own.element().stops_author or own == :opening(:line_break))
}
