// Finds the species that a part leaves without something that the style asks for.
import ./name { Name }
import ./parts { Part }

pub type Detail = author | family

// One mark, and how it stands with a detail.
pub data Need {
  part: Part,
  name: Name,
  is_asked: Bool,  // It's a species in running text, where the style asks for the detail.
  is_met: Bool,    // The detail is typed or added at this mark.
}

spec fn is_same(a: Need, b: Need) -> Bool {
  a.is_asked and b.is_asked and a.part == b.part and a.name == b.name
}

// Returns the position of each species' first mention in a part where none has the detail.
pub fn find(needs: [Need]) -> List<Size> {
  // Each species has the detail somewhere in its part, or else is reported there.
  claim every need in needs {
    not need.is_asked
      or (any other in needs { is_same(need, other) and other.is_met })
      or (any at in result { at < needs.size and is_same(need, needs[at]) })
  }

  // No other is reported, and no later mention is.
  claim every at in result {
    at < needs.size and needs[at].is_asked and every index, other in needs {
      if is_same(needs[at], other) { not other.is_met and at <= index }
    }
  }

  var settled = Set<(Part, Name)>(), found = List<Size>()
  for need in needs {
    if need.is_asked and need.is_met { settled.add((need.part, need.name)) }
  }

  for at, need in needs {
    if need.is_asked and not settled.has((need.part, need.name)) {
      settled.add((need.part, need.name))
      found.push(at)
    }
  }

  found
}
