// Finds where sentences start. Punctuation doesn't always tell, and then this says that one does,
// since a name in full is never wrong.
import ./items
import ./labels
import ./markup
import ./tokens { Token, text_of }

// These never end a sentence, as "etc." and "sp." may.
fn leads_on(abbreviation: Str) -> Bool {
  abbreviation is "e.g" | "E.g" | "i.e" | "I.e" | "cf" | "Cf" | "vs" | "viz" | "incl"
}

// These only lead on to a number, since a sentence can end with a fig too.
fn leads_to_number(abbreviation: Str) -> Bool {
  abbreviation is "Fig" | "fig" | "Figs" | "figs" | "Eq" | "eq" | "ca" | "approx"
}

type Reader {
  is_starting: Bool = true,
  // How many * or _ are open, if they opened a sentence, as a run-in heading's do.
  run_in: Int = 0,
  brackets: List<Bool> = [],  // For each open bracket, whether it came at the start of a sentence.
}

// Returns, for each token of a block, whether no word of its sentence comes before it.
pub fn find_starts(block: [Token]) -> List<Bool> {
  var starts = List<Bool>(), prose = Reader {}, attributes = Reader {}, lead_end = 0
  for at, starts_item in items.find_starts(block) {
    edit reader = if block[at].is_attribute { attributes } else { prose }
    if starts_item { reader = Reader {} }
    if at == 0 or block[at - 1].kind is :newline {
      lead_end = at + lead_size(block[at..], reader.is_starting)
      if lead_end > at { reader = Reader {} }
    }

    starts.push(reader.is_starting)
    if at >= lead_end { reader.pass(block[..at], block[at], block[at + 1..]) }
  }

  starts
}

// Counts the tokens of a label or a list's marker at the start of a line.
fn lead_size(line: [Token], is_starting: Bool) -> Int {
  if is_starting and labels.read(line) is some(label) { return label.size }
  margin = items.margin(line)
  if margin.size > margin.quoted_size { margin.size } else { 0 }
}

fn Reader.pass(edit self, before: [Token], token: Token, after: [Token]) {
  match token.kind {
    :word => {
      is_latex_command = before.last()?.text == `\`
      if not is_latex_command and not is_reference(token, after) { @is_starting = false }
    }
    :mark | :unclosed | :code_block => @is_starting = false
    :verbatim => if not token.is_shortcode() { @pass_verbatim(token.text) }
    :hidden => if markup.tag(token) is some(tag) { @pass_tag(tag) }
    :emphasis => @pass_emphasis(token.text.size, after)
    :punctuation => @pass_punctuation(before, token.shown(), after)
    :space | :newline => {}
  }
}

// An equation may hold its sentence's full stop, and a superscript on its own is a citation.
fn Reader.pass_verbatim(edit self, text: Str) {
  if text.starts_with("$^") { return }
  @is_starting = text.starts_with("$$") or text.ends_with(".$")
}

// A number or a letter before a sentence may be a citation, an item's number or a figure's panel.
fn is_reference(word: Token, after: [Token]) -> Bool {
  is_article = word.text == "A" and after.first() is some(next) and next.is_whitespace()
  not is_article
    and word.shown()
      .split('-')
      .all(
        piece => piece.char_count() == 1
          or piece[0].is_digit()
          or piece.bytes.all(c => "ivx".has(c))
      )
}

fn Reader.pass_tag(edit self, tag: markup.Tag) {
  match tag {
    :opening(:caption) => {
      @brackets.push(@is_starting)
      @is_starting = true
    }

    // A caption needs no full stop, so a sentence follows unless the caption is known to split one.
    :closing(:caption) => if @brackets.pop() != false { @is_starting = true }
    :opening(:superscript) => @brackets.push(@is_starting)
    :closing(:superscript) => @close_bracket()
    else => if tag.element().starts_sentence { @is_starting = true }
  }
}

fn Reader.pass_emphasis(edit self, size: Int, after: [Token]) {
  if after.first() is some(next)
      and (next.kind is :word | :mark
        or ((next.text == "(" or next.is_shortcode()) and @run_in == 0)) {
    if @is_starting or @run_in > 0 { @run_in += size }
  } else if @run_in > 0 {
    @run_in -= min(size, @run_in)
    if @run_in == 0 { @is_starting = true }
  }
}

fn Reader.pass_punctuation(edit self, before: [Token], symbol: Str, after: [Token]) {
  match symbol {
    "." => if is_full_stop(before, after) { @is_starting = true }
    "?" | "!" | "…" | ":" | "|" => @is_starting = true
    `\` => if after.first()?.kind != :word { @is_starting = true }
    "\"" | "'" | "“" | "‘" | "«" => if before is [.., comma, _] and comma.text == "," {
      @is_starting = true
    }
    "(" | "[" => @brackets.push(@is_starting)
    `{` => {
      is_latex_argument = before.last() is some(last) and (last.kind is :word or last.text == "]")
      @brackets.push(@is_starting and is_latex_argument)
    }
    "![" | "^[" => {
      @brackets.push(@is_starting)
      @is_starting = true
    }
    else => if symbol is ")" | "}" or symbol.starts_with("]") { @close_bracket() }
  }
}

fn Reader.close_bracket(edit self) {
  if @brackets.pop() == true { @is_starting = true }
}

// Returns true if a dot between these tokens may end a sentence.
fn is_full_stop(before: [Token], after: [Token]) -> Bool {
  previous = before.last() else return true
  next = after.first() else return true
  if next.text is "," | ";" or (previous.is_number() and next.is_number()) { return false }
  if previous.text == "al" {
    return not after.first_items(3).any(token => token.is_number() and token.text.size == 4)
  }

  if leads_to_number(previous.text) and next.is_whitespace() and after is [_, number, ..] {
    return not (number.kind is :word and number.text.bytes.any(c => c.is_digit()))
  }

  if previous.text is "Suppl" | "suppl" {
    noun = after.first_where(token => token.is_visible()) else return true
    return noun.text is not "Fig" | "Figs" | "Figure" | "Figures" | "Tab" | "Table" | "Tables"
      | "Movie" | "Video"
  }

  if leads_on("{previous.text}.{next.text}") { return false }
  not [1, 3].any(count => leads_on(text_of(before.last_items(count))))
}
