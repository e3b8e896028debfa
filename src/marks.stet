// Identifies the names that the author has marked.
import unicode
import ./findings { Remark }
import ./name { Name }
import ./species_list { SpeciesList, Unidentified }
import ./tokens { Token, leading_mark, split }

pub data Mark { token: Size, name: Name }

// A mistake is a mark that fits no one name, or something unclosed that could hide a mark.
pub data Identified { marks: List<Mark>, mistakes: List<Remark> }

// There's one of the marks for each token that marks a name, and they're in order.
pub spec fn are_all_in(marks: [Mark], tokens: [Token]) -> Bool {
  every mark in marks { mark.token < tokens.size and tokens[mark.token].marks_name() }
    and every at, token in tokens {
      if token.marks_name() {
        any mark in marks { mark.token == at }
      }
    }
    and every b, later in marks {
      every a in 0..b { marks[a].token < later.token }
    }
}

fn words_in(mark: Token) -> Str {
  claim if mark.text.bytes is ['{', '{', .., '}', '}'] { mark.text == `{{` + result + `}}` }

  mark.text.trim_prefix(`{{`).trim_suffix(`}}`)
}

pub fn identify(tokens: [Token], list: SpeciesList) -> Identified {
  claim if result.mistakes.is_empty() { are_all_in(result.marks, tokens) }
  claim every mark in result.marks {
    mark.token < tokens.size
      and if list.identify(words_in(tokens[mark.token])) returns listed { mark.name == listed }
  }

  claim result.mistakes.is_empty() == every token in tokens {
    token.kind is not :unclosed
      and (not token.marks_name() or list.identify(words_in(token)) succeeds)
  }

  var marks = List<Mark>(), mistakes = List<Remark>()
  for at, token in tokens {
    invariant if mistakes.is_empty() { are_all_in(marks, tokens[..at]) }

    if token.kind is :unclosed {
      mistakes.push(Remark { token: at, message: "this {construct(token.text[0])} isn't closed" })
    } else if token.marks_name() {
      written = words_in(token)
      name = list.identify(written) catch reason {
        mistakes.push(Remark { token: at, message: explain(written, reason) })
        continue
      }

      marks.push(Mark { token: at, name })
    }
  }

  Identified { marks, mistakes }
}

// Returns true if the text has a mark, listed or not. One that's never closed counts, and so does
// one after a comment or a code block that's never closed.
pub fn has_any(text: Str) -> Bool {
  text.contains(`{{`)
    and split(text).any(token => token.kind is :mark | :unclosed and token.text.contains(`{{`))
}

// Finds the names that are marked in code or math, which is copied with its braces.
pub fn find_kept(tokens: [Token], list: SpeciesList) -> List<Remark> {
  var remarks = List<Remark>()
  for at, token in tokens {
    if token.kind is not :verbatim | :code_block { continue }
    var start = 0
    while token.text[start..].find_bytes(`{{`) is some(gap) {
      offset = start + gap
      start = offset + 1
      written = words_in(leading_mark(token.text[offset..]) else continue)
      _ = list.identify(written) catch reason {
        if reason is :unlisted { continue }
      }

      remarks.push(Remark {
        token: at,
        offset,
        message: "{quoted(written)} keeps its braces in code or math",
      })
    }
  }

  remarks
}

table construct(first_byte: u8) -> Str {
  '{'  => "mark"
  '<'  => "comment"
  else => "code block"
}

fn quoted(written: Str) -> Text { "\"{unicode.words(written).join(" ")}\"" }

fn explain(written: Str, reason: Unidentified) -> Text {
  words = quoted(written)
  match reason {
    :unlisted => "{words} isn't in the species list"
    :ambiguous(names) => "{words} could be {names.map(name => name.spelled_out()).join(" or ")}"
  }
}
