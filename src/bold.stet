// Recognizes bold, by three tests that are meant to differ:
//
//   inside_one_piece   A heading has to be one piece, or "**a** or **b**" would be one.
//   covers             A caption's title may be several, since its label already marks it out.
//   opens              A label's bold only has to open, since it may close before or after panels.
import ./emphasis { Run, Span, pair, read_run }
import ./markup
import ./tokens { Token }

const delimiters: List<(Text, Text)> =
  [("**", "**"), ("__", "__")] + markup.bold_tags.map(tag => ("<{tag}>", "</{tag}>"))

// Returns what's inside, in lower case, if one pair of delimiters is round the whole line. A tag
// with attributes doesn't count here.
pub fn inside_one_piece(line: Str) -> Text? {
  lowered = line.lower_ascii()
  for (open, close) in delimiters {
    rest = lowered.strip_prefix(open) else continue
    inside = rest.strip_suffix(close) else continue
    return if inside.contains(close) { none } else { inside }
  }

  none
}

// Returns true if every word of the block is in bold, in one piece or several.
pub fn covers(block: [Token]) -> Bool {
  var stars = List<Run>(), underscores = List<Run>(), tags = 0, italics = List<Span>()
  for at, token in block {
    if token.kind is :emphasis {
      edit openers = if token.text[0] == '*' { stars } else { underscores }
      pair(read_run(block, at), edit openers, edit italics)
    } else if token.kind is :word | :mark | :verbatim {
      if tags <= 0 and not is_open(stars) and not is_open(underscores) { return false }
    } else if markup.tag(token) == :opening(:bold) {
      tags += 1
    } else if markup.tag(token) == :closing(:bold) {
      tags -= 1
    }
  }

  // Stars that are never closed make nothing bold.
  not is_open(stars) and not is_open(underscores)
}

fn is_open(openers: [Run]) -> Bool { openers.any(run => run.unused >= 2) }

// Returns true if any of the tokens opens bold, whether or not that's ever closed.
pub fn opens(tokens: [Token]) -> Bool {
  tokens.any(
    token => (token.kind is :emphasis and token.text.size >= 2)
      or markup.tag(token) == :opening(:bold)
  )
}
