// Finds the species that a part leaves without something that the style asks for.
import ./name { Name }
import ./parts { Part }

pub type Detail = author | family

// One mark, and how it stands with a detail.
pub data Need {
  part: Part,
  name: Name,
  is_asked: Bool,  // It's a species in running text, where the style asks for the detail.
  is_met: Bool,    // The detail is typed or added at this mark.
}

fn Need.key(self) -> (Part, Name) { (@part, @name) }

spec fn is_about(need: Need, key: (Part, Name)) -> Bool { need.is_asked and need.key() == key }

spec fn is_same(a: Need, b: Need) -> Bool {
  a.is_asked and b.is_asked and a.part == b.part and a.name == b.name
}

// Returns the position of each species' first mention in a part where none has the detail.
pub fn find(needs: [Need]) -> List<Size> {
  // Each species has the detail somewhere in its part, or else is reported there.
  claim every need in needs {
    not need.is_asked
      or (any other in needs { is_same(need, other) and other.is_met })
      or (any at in result { at < needs.size and is_same(need, needs[at]) })
  }

  // No other is reported, and no later mention is.
  claim every at in result {
    at < needs.size and needs[at].is_asked and every index, other in needs {
      if is_same(needs[at], other) { not other.is_met and at <= index }
    }
  }

  var met = Set<(Part, Name)>(), reported = Set<(Part, Name)>(), found = List<Size>()
  for done, need in needs {
    invariant every key: (Part, Name) {
      met.has(key) == any at in 0..done { is_about(needs[at], key) and needs[at].is_met }
    }

    if need.is_asked and need.is_met { met.add(need.key()) }
  }

  for done, need in needs {
    invariant every key in reported {
      any at in found { at < done and is_about(needs[at], key) }
    }

    invariant every at in 0..done {
      not needs[at].is_asked or met.has(needs[at].key()) or reported.has(needs[at].key())
    }

    if need.is_asked and not met.has(need.key()) and not reported.has(need.key()) {
      reported.add(need.key())
      found.push(done)
    }
  }

  found
}
