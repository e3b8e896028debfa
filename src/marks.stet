// Identifies the names that the author has marked.
import unicode
import ./findings { Finding, Remark }
import ./name { Name }
import ./species_list { SpeciesList, Unidentified }
import ./tokens { Token }

pub data Mark { token: Size, name: Name }

// Everything that stops the manuscript from being written.
pub data Mistakes { findings: List<Finding> }

pub fn identify(tokens: [Token], list: SpeciesList) -> List<Mark> {
  var marks = List<Mark>(), mistakes = List<Remark>()
  for at, token in tokens {
    if token.kind is :unclosed {
      mistakes.push(Remark { token: at, message: "this {construct(token.text[0])} isn't closed" })
    } else if token.kind is :mark and token.literal() is none {
      written = token.text.trim_prefix(`{{`).trim_suffix(`}}`)
      name = list.identify(written) catch reason {
        mistakes.push(Remark { token: at, message: explain(written, reason) })
        continue
      }

      marks.push(Mark { token: at, name })
    }
  }

  if not mistakes.is_empty() {
    fail Mistakes { findings: findings.locate(tokens, mistakes) }
  }

  marks
}

table construct(first_byte: u8) -> Str {
  '{'  => "mark"
  '<'  => "comment"
  else => "code block"
}

fn explain(written: Str, reason: Unidentified) -> Text {
  words = unicode.words(written).join(" ")
  match reason {
    :unlisted => "\"{words}\" isn't in the species list"
    :ambiguous(names) => "\"{words}\" could be {names.map(name => name.spelled_out()).join(" or ")}"
  }
}
