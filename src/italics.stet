// Finds the author's own italics, since a second pair of asterisks inside them would turn a name
// bold, and its author and year would slant too. Emphasis is paired up as in CommonMark.
import ./blocks { Block }
import ./items
import ./markup
import ./tokens { Token }

pub type Slant =
  | upright
  | wrapped     // The tokens on either side put just this one in italics.
  | in_passage  // It's in a longer passage in italics.

// The positions of the two tokens that open and close some italics.
data Span { open: Size, close: Size }

// A run of * or _, of which `unused` characters aren't paired yet.
data Run { at: Size, size: Size, unused: Size, can_open: Bool, can_close: Bool }

pub spec fn is_delimiter(token: Token) -> Bool {
  token.kind is :emphasis or token.tag() is some("i" | "em" | "/i" | "/em")
}

// The neighbors of a token that's wrapped may be dropped, so they mustn't hold any prose.
pub spec fn are_wrapped_by_delimiters(slants: [Slant], tokens: [Token]) -> Bool {
  slants.size == tokens.size and every at, slant in slants {
    if slant is :wrapped {
      0 < at < tokens.size - 1 and is_delimiter(tokens[at - 1]) and is_delimiter(tokens[at + 1])
    }
  }
}

spec fn is_between_delimiters(span: Span, block: [Token]) -> Bool {
  span.open < span.close < block.size
    and is_delimiter(block[span.open])
    and is_delimiter(block[span.close])
}

// Returns the slant of each token.
pub fn find(tokens: [Token], blocks: [Block]) -> List<Slant> {
  claim are_wrapped_by_delimiters(result, tokens)

  var slants = List.filled(tokens.size, Slant.upright)
  for block in blocks {
    fill(spans(tokens[block.start..block.end]), edit slants[block.start..block.end])
  }

  slants
}

fn fill(spans: [Span], edit slants: [Slant]) {
  claim every at, slant in slants {
    if slant is :wrapped and (old slants)[at] is not :wrapped {
      any span in spans { span.open == at - 1 and span.close == at + 1 }
    }
  }

  var changes = List.filled(slants.size, 0), is_wrapped = List.filled(slants.size, false)
  for span in spans {
    invariant every at, wrapped in is_wrapped {
      if wrapped {
        any other in spans { other.open == at - 1 and other.close == at + 1 }
      }
    }

    changes[span.open + 1] += 1
    changes[span.close] -= 1
    if span.close == span.open + 2 { is_wrapped[span.open + 1] = true }
  }

  var depth = 0
  for at, change in changes {
    depth += change
    if depth > 0 {
      slants[at] = if depth == 1 and is_wrapped[at] { :wrapped } else { :in_passage }
    }
  }
}

fn spans(block: [Token]) -> List<Span> {
  claim every span in result { is_between_delimiters(span, block) }

  starts_item = items.find_starts(block)
  var found = List<Span>(), stars = List<Run>(), underscores = List<Run>(), tags = List<Size>()
  for at, token in block {
    invariant every run in stars { run.at < at and is_delimiter(block[run.at]) }
    invariant every run in underscores { run.at < at and is_delimiter(block[run.at]) }
    invariant every open in tags { open < at and is_delimiter(block[open]) }

    if starts_item[at] {
      stars.clear()
      underscores.clear()
    }

    if token.kind is :emphasis {
      edit openers = if token.text[0] == '*' { stars } else { underscores }
      pair(read_run(block, at), edit openers, edit found)
    } else if markup.tag(token) == :opening(:italics) {
      tags.push(at)
    } else if markup.tag(token) == :closing(:italics) and tags.pop() is some(open) {
      found.push(Span { open, close: at })
    }
  }

  found
}

// Returns true if every word of the block is in bold, in one piece or several.
pub fn is_all_bold(block: [Token]) -> Bool {
  var stars = List<Run>(), underscores = List<Run>(), tags = 0, italics = List<Span>()
  for at, token in block {
    if token.kind is :emphasis {
      edit openers = if token.text[0] == '*' { stars } else { underscores }
      pair(read_run(block, at), edit openers, edit italics)
    } else if token.kind is :word | :mark | :verbatim {
      if tags <= 0 and not opens_bold(stars) and not opens_bold(underscores) { return false }
    } else if markup.tag(token) == :opening(:bold) {
      tags += 1
    } else if markup.tag(token) == :closing(:bold) {
      tags -= 1
    }
  }

  // Stars that are never closed make nothing bold.
  not opens_bold(stars) and not opens_bold(underscores)
}

fn opens_bold(openers: [Run]) -> Bool { openers.any(run => run.unused >= 2) }

fn pair(take run: Run, edit openers: List<Run>, edit found: List<Span>) {
  claim every span in found {
    (old found).has(span)
      or (span.close == (old run).at and any was in old openers { was.at == span.open })
  }

  claim every left in openers {
    left.at == (old run).at or any was in old openers { was.at == left.at }
  }

  while run.can_close and run.unused > 0 {
    invariant openers.size <= (old openers).size
      and every i, left in openers { left.at == (old openers)[i].at }

    edit opener = openers.last() else break
    if not can_pair(opener, run) { break }

    // Characters pair up in twos for bold, and one that's left over makes italics.
    used = min(opener.unused, run.unused)
    if used % 2 == 1 { found.push(Span { open: opener.at, close: run.at }) }
    run.unused -= used
    opener.unused -= used
    if opener.unused == 0 { _ = openers.pop() }
  }

  if run.can_open and run.unused > 0 { openers.push(run) }
}

// This is CommonMark's rule of three, which lets **a*b*c** nest.
fn can_pair(opener: Run, closer: Run) -> Bool {
  is_two_sided = opener.can_close or closer.can_open
  not is_two_sided or (opener.size + closer.size) % 3 != 0 or opener.size % 3 == 0
}

// A run clings to the weightier of its neighbors.
table Neighbor | weight: Int {
  blank        | 0
  symbol       | 1
  letter       | 2
}

fn neighbor(block: [Token], at: Int) -> Neighbor {
  token = block.get(at) else return :blank
  if token.is_whitespace() {
    :blank
  } else if token.kind is :word | :mark {
    :letter
  } else {
    :symbol
  }
}

fn read_run(block: [Token], at: Size) -> Run {
  text = block[at].text
  before = neighbor(block, at - 1)
  after = neighbor(block, at + 1)
  is_literal = text[0] == '_' and before is :letter and after is :letter
  Run {
    at,
    size: text.size,
    unused: text.size,
    can_open: not is_literal and after is not :blank and after.weight >= before.weight,
    can_close: not is_literal and before is not :blank and before.weight >= after.weight,
  }
}
