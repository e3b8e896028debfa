// Chooses the form of every name in a manuscript, one standalone part at a time.
import ./customary { Customary }
import ./forms { Form, Mention }
import ./name { Genus }
import ./parts { Part }

// The genera that a reader could take some unmarked words for.
pub data Unmarked { part: Part, genera: List<Genus> }

// These restate the rules of forms.stet for a whole manuscript, with no mention of any grouping.

// The same part's running text has given this name before.
spec fn is_familiar(mentions: [Mention], at: Int, mention: Mention) -> Bool {
  any before, earlier in mentions {
    before < at
      and earlier.part == mention.part
      and earlier.name == mention.name
      and earlier.position is not :out_of_flow
  }
}

spec fn may_be_shortened(mentions: [Mention], at: Int, mention: Mention) -> Bool {
  mention.position is :mid_sentence
    and mention.name.species is not none
    and is_familiar(mentions, at, mention)
}

// In this mention's part, these letters stand for its own genus and no other.
spec fn is_unmistakable(
  letters: [u8],
  mention: Mention,
  mentions: [Mention],
  unmarked: [Unmarked],
  customary: Customary,
) -> Bool {
  own = mention.name.genus
  customary.stands_for(letters, own)
    and every other in mentions {
      if other.part == mention.part and customary.stands_for(letters, other.name.genus) {
        other.name.genus == own
      }
    }
    and every other in unmarked {
      every genus in other.genera {
        if other.part == mention.part and customary.stands_for(letters, genus) { genus == own }
      }
    }
}

spec fn had_room(mentions: [Mention], at: Int, mention: Mention) -> Bool {
  any before, earlier in mentions {
    before < at
      and earlier.part == mention.part
      and earlier.name == mention.name
      and earlier.has_room_for_authority
  }
}

// A name is only abbreviated if it's familiar and mid-sentence, and can't be taken for another.
spec fn is_clear(
  form: Form,
  at: Int,
  mention: Mention,
  mentions: [Mention],
  unmarked: [Unmarked],
  customary: Customary,
) -> Bool {
  letters = form.abbreviation else return true
  may_be_shortened(mentions, at, mention)
    and 1 <= letters.size < mention.name.genus.size - 1
    and is_unmistakable(letters, mention, mentions, unmarked, customary)
}

// It's the listed abbreviation if that's clear. Otherwise no shorter start would have been clear
// too.
spec fn is_preferred(
  form: Form,
  at: Int,
  mention: Mention,
  mentions: [Mention],
  unmarked: [Unmarked],
  customary: Customary,
) -> Bool {
  if not may_be_shortened(mentions, at, mention) { return true }
  if customary.letters(mention.name.genus) is some(listed)
      and is_unmistakable(listed, mention, mentions, unmarked, customary) {
    return form.abbreviation == listed
  }

  genus = mention.name.genus.bytes
  every size in 1..genus.size - 1 {
    if is_unmistakable(genus[..size], mention, mentions, unmarked, customary) {
      form.abbreviation is some(letters) and letters.size <= size
    }
  }
}

// It's the name's first mention in its part that has room for the author, who isn't typed there.
spec fn needs_authority(mentions: [Mention], at: Int, mention: Mention) -> Bool {
  mention.has_room_for_authority
    and not mention.has_typed_author
    and not had_room(mentions, at, mention)
}

// It's the name's first mention in its part that has room for the family, which isn't typed there
// or earlier.
spec fn needs_family(mentions: [Mention], at: Int, mention: Mention) -> Bool {
  mention.has_room_for_family()
    and not mention.has_typed_family
    and not any before, earlier in mentions {
      before < at
        and earlier.part == mention.part
        and earlier.name == mention.name
        and (earlier.has_typed_family or earlier.has_room_for_family())
    }
}

// Returns a form for each of the mentions, which are in reading order.
pub fn choose(mentions: [Mention], unmarked: [Unmarked], customary: Customary) -> List<Form> {
  claim result.size == mentions.size
  claim every at, mention in mentions {
    is_clear(result[at], at, mention, mentions, unmarked, customary)
  }

  claim every at, mention in mentions {
    is_preferred(result[at], at, mention, mentions, unmarked, customary)
  }

  claim every at, mention in mentions {
    result[at].shows_authority == needs_authority(mentions, at, mention)
  }

  claim every at, mention in mentions {
    result[at].shows_family == needs_family(mentions, at, mention)
  }

  // Two genera never share an abbreviation within one part.
  claim every a, first in mentions {
    every b, second in mentions {
      if first.part == second.part
          and result[a].abbreviation is not none
          and result[a].abbreviation == result[b].abbreviation {
        first.name.genus == second.name.genus
      }
    }
  }

  groups = group_mentions(mentions)
  genera = group_genera(unmarked)
  var chosen = List.filled(mentions.size, Form {})
  for part, members in groups {
    invariant every at, mention in mentions {
      if not _rest.has(mention.part) {
        is_right(chosen[at], at, mention, mentions, unmarked, customary)
      }
    }

    in_part = choose_in_part(mentions, unmarked, customary, part, members, genera.get(part) else [])
    put_each(edit chosen, members, in_part)
  }

  chosen
}

spec fn is_right(
  form: Form,
  at: Int,
  mention: Mention,
  mentions: [Mention],
  unmarked: [Unmarked],
  customary: Customary,
) -> Bool {
  opaque
  is_clear(form, at, mention, mentions, unmarked, customary)
    and is_preferred(form, at, mention, mentions, unmarked, customary)
    and form.shows_authority == needs_authority(mentions, at, mention)
    and form.shows_family == needs_family(mentions, at, mention)
}

spec fn is_rising(positions: [Size]) -> Bool {
  every b in 0..positions.size {
    every a in 0..b { positions[a] < positions[b] }
  }
}

// `members` are the positions of all the mentions in this part, in order.
spec fn are_members(members: [Size], part: Int, mentions: [Mention]) -> Bool {
  is_rising(members)
    and every at in members { at < mentions.size and mentions[at].part == part }
    and every at, mention in mentions {
      if mention.part == part {
        any member in members { member == at }
      }
    }
}

spec fn are_unmarked_in(genera: [Genus], part: Int, unmarked: [Unmarked]) -> Bool {
  every genus in genera {
    any words in unmarked { words.part == part and words.genera.has(genus) }
  }
    and every words in unmarked {
      every genus in words.genera {
        if words.part == part { genera.has(genus) }
      }
    }
}

fn group_mentions(mentions: [Mention]) -> Map<Part, List<Size>> {
  claim every mention in mentions { result.has(mention.part) }
  claim every part, members in result { are_members(members, part, mentions) }

  var groups = Map<Part, List<Size>>()
  for at, mention in mentions {
    invariant every done in 0..at {
      groups.get(mentions[done].part) is some(members) and any member in members { member == done }
    }

    invariant every _, members in groups { is_rising(members) }
    invariant every part, members in groups {
      every member in members { member < at and mentions[member].part == part }
    }

    groups.get_or_insert(mention.part, []).push(at)
  }

  groups
}

fn group_genera(unmarked: [Unmarked]) -> Map<Part, List<Genus>> {
  claim every part: Part { are_unmarked_in(result.get(part) else [], part, unmarked) }

  var groups = Map<Part, List<Genus>>()
  for at, words in unmarked {
    invariant every part: Part {
      are_unmarked_in(groups.get(part) else [], part, unmarked[..at])
    }

    groups.get_or_insert(words.part, []).extend(words.genera)
  }

  groups
}

fn choose_in_part(
  mentions: [Mention],
  unmarked: [Unmarked],
  customary: Customary,
  part: Part,
  members: [Size],
  genera: [Genus],
) -> List<Form> {
  proved require are_members(members, part, mentions), are_unmarked_in(genera, part, unmarked)
  claim result.size == members.size
  claim every index, at in members {
    is_right(result[index], at, mentions[at], mentions, unmarked, customary)
  }

  var own = List<Mention>()
  for at in members { own.push(mentions[at]) }
  prove own.size == members.size
  prove every index, at in members { own[index] == mentions[at] }
  chosen = forms.choose(own, genera, customary)

  // The members are in order, so what's earlier among them is earlier in the manuscript.
  prove every index, at in members {
    forms.is_familiar(own, index, own[index].name) == is_familiar(mentions, at, mentions[at])
  }

  prove every index, at in members {
    is_clear(chosen[index], at, mentions[at], mentions, unmarked, customary)
  }

  prove every index, at in members {
    is_preferred(chosen[index], at, mentions[at], mentions, unmarked, customary)
  }

  chosen
}

fn put_each(edit chosen: [Form], members: [Size], in_part: [Form]) {
  proved require in_part.size == members.size,
    is_rising(members),
    every at in members { at < chosen.size }
  claim every index, at in members { chosen[at] == in_part[index] }
  claim every at in 0..chosen.size {
    (any member in members { member == at }) or chosen[at] == (old chosen)[at]
  }

  for index, at in members { chosen[at] = in_part[index] }
}
