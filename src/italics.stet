// Finds the author's own italics, since a second pair of asterisks inside them would turn a name
// bold, and its author and year would slant too.
import ./blocks { Block }
import ./emphasis { Run, Span, pair, read_run }
import ./items
import ./markup
import ./tokens { Token }

pub type Slant =
  | upright
  | wrapped     // The tokens on either side put just this one in italics.
  | in_passage  // It's in a longer passage in italics.

pub spec fn is_delimiter(token: Token) -> Bool {
  token.kind is :emphasis or token.tag() is some("i" | "em" | "/i" | "/em")
}

// The neighbors of a token that's wrapped may be dropped, so they mustn't hold any prose.
pub spec fn are_wrapped_by_delimiters(slants: [Slant], tokens: [Token]) -> Bool {
  slants.size == tokens.size and every at, slant in slants {
    if slant is :wrapped {
      0 < at < tokens.size - 1 and is_delimiter(tokens[at - 1]) and is_delimiter(tokens[at + 1])
    }
  }
}

spec fn is_between_delimiters(span: Span, block: [Token]) -> Bool {
  span.open < span.close < block.size
    and is_delimiter(block[span.open])
    and is_delimiter(block[span.close])
}

// Returns the slant of each token.
pub fn find(tokens: [Token], blocks: [Block]) -> List<Slant> {
  claim are_wrapped_by_delimiters(result, tokens)

  var slants = List.filled(tokens.size, Slant.upright)
  for block in blocks {
    fill(spans(tokens[block.start..block.end]), edit slants[block.start..block.end])
  }

  slants
}

fn fill(spans: [Span], edit slants: [Slant]) {
  claim every at, slant in slants {
    if slant is :wrapped and (old slants)[at] is not :wrapped {
      any span in spans { span.open == at - 1 and span.close == at + 1 }
    }
  }

  var changes = List.filled(slants.size, 0), is_wrapped = List.filled(slants.size, false)
  for span in spans {
    invariant every at, wrapped in is_wrapped {
      if wrapped {
        any other in spans { other.open == at - 1 and other.close == at + 1 }
      }
    }

    changes[span.open + 1] += 1
    changes[span.close] -= 1
    if span.close == span.open + 2 { is_wrapped[span.open + 1] = true }
  }

  var depth = 0
  for at, change in changes {
    depth += change
    if depth > 0 {
      slants[at] = if depth == 1 and is_wrapped[at] { :wrapped } else { :in_passage }
    }
  }
}

fn spans(block: [Token]) -> List<Span> {
  claim every span in result { is_between_delimiters(span, block) }

  starts_item = items.find_starts(block)
  var found = List<Span>(), stars = List<Run>(), underscores = List<Run>(), tags = List<Size>()
  for at, token in block {
    invariant every run in stars { run.at < at and is_delimiter(block[run.at]) }
    invariant every run in underscores { run.at < at and is_delimiter(block[run.at]) }
    invariant every open in tags { open < at and is_delimiter(block[open]) }

    if starts_item[at] {
      stars.clear()
      underscores.clear()
    }

    if token.kind is :emphasis {
      edit openers = if token.text[0] == '*' { stars } else { underscores }
      pair(read_run(block, at), edit openers, edit found)
    } else if markup.tag(token) == :opening(:italics) {
      tags.push(at)
    } else if markup.tag(token) == :closing(:italics) and tags.pop() is some(open) {
      found.push(Span { open, close: at })
    }
  }

  found
}
