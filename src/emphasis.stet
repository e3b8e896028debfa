// Pairs up the runs of * and _ in a block, as CommonMark does.
import ./tokens { Token }

// The positions of the two tokens that open and close some italics.
pub data Span { open: Size, close: Size }

// A run of * or _, of which `unused` characters aren't paired yet.
pub data Run { at: Size, size: Size, unused: Size, can_open: Bool, can_close: Bool }

pub fn pair(take run: Run, edit openers: List<Run>, edit found: List<Span>) {
  claim every span in found {
    (old found).has(span)
      or (span.close == (old run).at and any was in old openers { was.at == span.open })
  }

  claim every left in openers {
    left.at == (old run).at or any was in old openers { was.at == left.at }
  }

  while run.can_close and run.unused > 0 {
    invariant openers.size <= (old openers).size
      and every i, left in openers { left.at == (old openers)[i].at }

    edit opener = openers.last() else break
    if not can_pair(opener, run) { break }

    // Characters pair up in twos for bold, and one that's left over makes italics.
    used = min(opener.unused, run.unused)
    if used % 2 == 1 { found.push(Span { open: opener.at, close: run.at }) }
    run.unused -= used
    opener.unused -= used
    if opener.unused == 0 { _ = openers.pop() }
  }

  if run.can_open and run.unused > 0 { openers.push(run) }
}

// This is CommonMark's rule of three, which lets **a*b*c** nest.
fn can_pair(opener: Run, closer: Run) -> Bool {
  is_two_sided = opener.can_close or closer.can_open
  not is_two_sided or (opener.size + closer.size) % 3 != 0 or opener.size % 3 == 0
}

// A run clings to the weightier of its neighbors.
table Neighbor | weight: Int {
  blank        | 0
  symbol       | 1
  letter       | 2
}

fn neighbor(block: [Token], at: Int) -> Neighbor {
  token = block.get(at) else return :blank
  if token.is_whitespace() {
    :blank
  } else if token.kind is :word | :mark {
    :letter
  } else {
    :symbol
  }
}

pub fn read_run(block: [Token], at: Size) -> Run {
  text = block[at].text
  before = neighbor(block, at - 1)
  after = neighbor(block, at + 1)
  is_literal = text[0] == '_' and before is :letter and after is :letter
  Run {
    at,
    size: text.size,
    unused: text.size,
    can_open: not is_literal and after is not :blank and after.weight >= before.weight,
    can_close: not is_literal and before is not :blank and before.weight >= after.weight,
  }
}
