// Chooses the form of every mark in a manuscript, one standalone part at a time.
import ./customary { Customary }
import ./forms { Form, Mention }
import ./name { Genus }
import ./parts { Part }

pub data Marked { part: Part, mention: Mention }

// The genera that a reader could take some unmarked words for.
pub data Unmarked { part: Part, genera: List<Genus> }

// These restate the rules of forms.stet for a whole manuscript, with no mention of any grouping.

// The same part's running text has given this name before.
spec fn is_familiar(marks: [Marked], at: Int, mark: Marked) -> Bool {
  any before, earlier in marks {
    before < at
      and earlier.part == mark.part
      and earlier.mention.name == mark.mention.name
      and earlier.mention.position is not :out_of_flow
  }
}

spec fn may_be_shortened(marks: [Marked], at: Int, mark: Marked) -> Bool {
  mark.mention.position is :mid_sentence
    and mark.mention.name.species is not none
    and is_familiar(marks, at, mark)
}

// In this mark's part, these letters stand for its own genus and no other.
spec fn is_unmistakable(
  letters: [u8],
  mark: Marked,
  marks: [Marked],
  unmarked: [Unmarked],
  customary: Customary,
) -> Bool {
  own = mark.mention.name.genus
  customary.stands_for(letters, own)
    and every other in marks {
      if other.part == mark.part and customary.stands_for(letters, other.mention.name.genus) {
        other.mention.name.genus == own
      }
    }
    and every other in unmarked {
      every genus in other.genera {
        if other.part == mark.part and customary.stands_for(letters, genus) { genus == own }
      }
    }
}

spec fn had_room(marks: [Marked], at: Int, mark: Marked) -> Bool {
  any before, earlier in marks {
    before < at
      and earlier.part == mark.part
      and earlier.mention.name == mark.mention.name
      and earlier.mention.has_room_for_authority
  }
}

// A name is only abbreviated if it's familiar and mid-sentence, and can't be taken for another.
spec fn is_clear(
  form: Form,
  at: Int,
  mark: Marked,
  marks: [Marked],
  unmarked: [Unmarked],
  customary: Customary,
) -> Bool {
  letters = form.abbreviation else return true
  may_be_shortened(marks, at, mark)
    and 1 <= letters.size < mark.mention.name.genus.size - 1
    and is_unmistakable(letters, mark, marks, unmarked, customary)
}

// It's the listed abbreviation if that's clear. Otherwise no shorter start would have been clear
// too.
spec fn is_preferred(
  form: Form,
  at: Int,
  mark: Marked,
  marks: [Marked],
  unmarked: [Unmarked],
  customary: Customary,
) -> Bool {
  if not may_be_shortened(marks, at, mark) { return true }
  if customary.letters(mark.mention.name.genus) is some(listed)
      and is_unmistakable(listed, mark, marks, unmarked, customary) {
    return form.abbreviation == listed
  }

  genus = mark.mention.name.genus.bytes
  every size in 1..genus.size - 1 {
    if is_unmistakable(genus[..size], mark, marks, unmarked, customary) {
      form.abbreviation is some(letters) and letters.size <= size
    }
  }
}

// It's the name's first mention in its part that has room for the author, who isn't typed there.
spec fn needs_authority(marks: [Marked], at: Int, mark: Marked) -> Bool {
  mark.mention.has_room_for_authority
    and not mark.mention.has_typed_author
    and not had_room(marks, at, mark)
}

// It's the name's first mention in its part that has room for the family, which isn't typed there
// or earlier.
spec fn needs_family(marks: [Marked], at: Int, mark: Marked) -> Bool {
  mark.mention.has_room_for_family()
    and not mark.mention.has_typed_family
    and not any before, earlier in marks {
      before < at
        and earlier.part == mark.part
        and earlier.mention.name == mark.mention.name
        and (earlier.mention.has_typed_family or earlier.mention.has_room_for_family())
    }
}

// Returns a form for each of the marks, which are in reading order.
pub fn choose(marks: [Marked], unmarked: [Unmarked], customary: Customary) -> List<Form> {
  claim result.size == marks.size
  claim every at, mark in marks { is_clear(result[at], at, mark, marks, unmarked, customary) }
  claim every at, mark in marks {
    is_preferred(result[at], at, mark, marks, unmarked, customary)
  }

  claim every at, mark in marks {
    result[at].shows_authority == needs_authority(marks, at, mark)
  }

  claim every at, mark in marks { result[at].shows_family == needs_family(marks, at, mark) }

  // Two genera never share an abbreviation within one part.
  claim every a, first in marks {
    every b, second in marks {
      if first.part == second.part
          and result[a].abbreviation is not none
          and result[a].abbreviation == result[b].abbreviation {
        first.mention.name.genus == second.mention.name.genus
      }
    }
  }

  groups = group_marks(marks)
  genera = group_genera(unmarked)
  var chosen = List.filled(marks.size, Form {})
  for part, members in groups {
    invariant every at, mark in marks {
      if not _rest.has(mark.part) { is_right(chosen[at], at, mark, marks, unmarked, customary) }
    }

    in_part = choose_in_part(marks, unmarked, customary, part, members, genera.get(part) else [])
    put_each(edit chosen, members, in_part)
  }

  chosen
}

spec fn is_right(
  form: Form,
  at: Int,
  mark: Marked,
  marks: [Marked],
  unmarked: [Unmarked],
  customary: Customary,
) -> Bool {
  opaque
  is_clear(form, at, mark, marks, unmarked, customary)
    and is_preferred(form, at, mark, marks, unmarked, customary)
    and form.shows_authority == needs_authority(marks, at, mark)
    and form.shows_family == needs_family(marks, at, mark)
}

spec fn is_rising(positions: [Size]) -> Bool {
  every b in 0..positions.size {
    every a in 0..b { positions[a] < positions[b] }
  }
}

// `members` are the positions of all the marks in this part, in order.
spec fn are_members(members: [Size], part: Int, marks: [Marked]) -> Bool {
  is_rising(members)
    and every at in members { at < marks.size and marks[at].part == part }
    and every at, mark in marks {
      if mark.part == part {
        any member in members { member == at }
      }
    }
}

spec fn are_unmarked_in(genera: [Genus], part: Int, unmarked: [Unmarked]) -> Bool {
  every genus in genera {
    any words in unmarked { words.part == part and words.genera.has(genus) }
  }
    and every words in unmarked {
      every genus in words.genera {
        if words.part == part { genera.has(genus) }
      }
    }
}

fn group_marks(marks: [Marked]) -> Map<Part, List<Size>> {
  claim every mark in marks { result.has(mark.part) }
  claim every part, members in result { are_members(members, part, marks) }

  var groups = Map<Part, List<Size>>()
  for at, mark in marks {
    invariant every done in 0..at {
      groups.get(marks[done].part) is some(members) and any member in members { member == done }
    }

    invariant every _, members in groups { is_rising(members) }
    invariant every part, members in groups {
      every member in members { member < at and marks[member].part == part }
    }

    groups.get_or_insert(mark.part, []).push(at)
  }

  groups
}

fn group_genera(unmarked: [Unmarked]) -> Map<Part, List<Genus>> {
  claim every part: Part { are_unmarked_in(result.get(part) else [], part, unmarked) }

  var groups = Map<Part, List<Genus>>()
  for at, words in unmarked {
    invariant every part: Part {
      are_unmarked_in(groups.get(part) else [], part, unmarked[..at])
    }

    groups.get_or_insert(words.part, []).extend(words.genera)
  }

  groups
}

fn choose_in_part(
  marks: [Marked],
  unmarked: [Unmarked],
  customary: Customary,
  part: Part,
  members: [Size],
  genera: [Genus],
) -> List<Form> {
  proved require are_members(members, part, marks), are_unmarked_in(genera, part, unmarked)
  claim result.size == members.size
  claim every index, at in members {
    is_right(result[index], at, marks[at], marks, unmarked, customary)
  }

  var mentions = List<Mention>()
  for at in members { mentions.push(marks[at].mention) }
  prove mentions.size == members.size
  prove every index, at in members { mentions[index] == marks[at].mention }
  chosen = forms.choose(mentions, genera, customary)

  // The members are in order, so what's earlier among them is earlier in the manuscript.
  prove every index, at in members {
    forms.is_familiar(mentions, index, mentions[index].name) == is_familiar(marks, at, marks[at])
  }

  prove every index, at in members {
    is_clear(chosen[index], at, marks[at], marks, unmarked, customary)
  }

  prove every index, at in members {
    is_preferred(chosen[index], at, marks[at], marks, unmarked, customary)
  }

  chosen
}

fn put_each(edit chosen: [Form], members: [Size], in_part: [Form]) {
  proved require in_part.size == members.size,
    is_rising(members),
    every at in members { at < chosen.size }
  claim every index, at in members { chosen[at] == in_part[index] }
  claim every at in 0..chosen.size {
    (any member in members { member == at }) or chosen[at] == (old chosen)[at]
  }

  for index, at in members { chosen[at] = in_part[index] }
}
