// Reads a journal's style, which says what's added after a name in each kind of part.
import ./name { Name }
import ./omissions { Detail }
import ./parts { Role }
import ./wording

pub data Additions {
  author: Bool = false,
  year: Bool = false,
  initial: Bool = false,  // Linnaeus and Fabricius are cut to their initials.
  family: Bool = false,
} where author or not (year or initial)

const usual = Additions { author: true, year: true }

pub data Style { text: Additions = usual, abstract: Additions = usual, captions: Additions = usual }

pub data StyleError { line: Int, message: Text }

pub fn Style.additions(self, role: Role) -> Additions {
  match role {
    :text => @text
    :abstract => @abstract
    :caption => @captions
  }
}

pub fn Style.uses_family(self) -> Bool { @text.family or @abstract.family or @captions.family }

pub fn Additions.asks_for(self, detail: Detail) -> Bool {
  match detail {
    :author => @author
    :family => @family
  }
}

// Returns the name with just what may be added after it, in the words that the journal wants.
pub fn Additions.apply(self, name: Name) -> Name {
  claim result.genus == name.genus and result.species == name.species
  claim if not @author or name.authority is none { result.authority is none }
  claim if @year and not @initial { result.authority == name.authority }
  claim result.order == name.order and result.family == if @family { name.family } else { none }

  Name {
    ..name,
    authority: @reworded(name.authority),
    family: if @family { name.family } else { none },
  }
}

fn Additions.reworded(self, authority: Text?) -> Text? {
  if not @author { return none }
  listed = try authority
  dated: Text = if @year { listed } else { try wording.without_year(listed) }
  if @initial { wording.with_initial(dated) } else { dated }
}

// Reads lines such as "text: author initial family".
pub fn parse(file: [u8]) -> Style {
  var style = Style {}, kinds = Set<Text>()
  for at, bytes in file.split('\n').list() {
    line = at + 1
    text = bytes.utf8() else fail StyleError { line, message: "this line isn't UTF-8 text" }
    entry = text.trim_prefix("\u{feff}").trim()
    if entry.is_empty() or entry.starts_with("#") { continue }
    (label, some(words)) = entry.cut(':')
      else fail StyleError { line, message: "expected a line such as \"text: author year\"" }
    kind = label.trim()
    if kinds.has(kind) {
      fail StyleError { line, message: "\"{kind}\" is given twice" }
    }

    kinds.add(kind)
    match kind {
      "text" => style.text = read_words(words, line)
      "abstract" => style.abstract = read_words(words, line)
      "captions" => style.captions = read_words(words, line)
      else => fail StyleError {
        line,
        message: "expected text, abstract or captions, not \"{kind}\"",
      }
    }
  }

  style
}

fn read_words(text: Str, line: Int) -> Additions {
  words = text.words().list()
  if find_mistake(words) is some(message) { fail StyleError { line, message } }
  Additions {
    author: words.has("author"),
    year: words.has("year"),
    initial: words.has("initial"),
    family: words.has("family"),
  }
}

fn find_mistake(words: [Str]) -> Text? {
  expected = "expected author, year, initial, family or none"
  if words.is_empty() { return expected }
  for at, word in words {
    if words[..at].has(word) { return "\"{word}\" is given twice" }
    match word {
      "author" | "family" => {}
      "year" | "initial" => if not words.has("author") { return "\"{word}\" needs \"author\"" }
      "none" => if words.size > 1 { return "\"none\" has to stand alone" }
      else => return "{expected}, not \"{word}\""
    }
  }

  none
}
