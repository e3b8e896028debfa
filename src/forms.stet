// Chooses the form of each name in one standalone part. It knows nothing of Markdown.
import ./abbreviation
import ./customary { Customary }
import ./name { Genus, Name }
import ./parts { Part }

pub type Position =
  | mid_sentence
  | sentence_start
  | out_of_flow  // In a heading, a footnote or the like, which a reader may skip or read alone.

// All that the choice of a form needs to know about one mark.
pub data Mention {
  part: Part,
  name: Name,
  position: Position,
  has_room_for_authority: Bool,
  has_typed_author: Bool,
  has_typed_family: Bool,
}

// The family never comes between a name and its typed author.
pub fn Mention.has_room_for_family(self) -> Bool {
  @has_room_for_authority and not @has_typed_author
}

fn Mention.settles_family(self) -> Bool { @has_typed_family or @has_room_for_family() }

// It shows the authority and the family only if the name has them.
pub data Form {
  abbreviation: Text? = none,  // The letters that stand for the genus, without the full stop.
  shows_authority: Bool = false,
  shows_family: Bool = false,
}

// The mention at `at` is of a species that the running text has given before, and is mid-sentence.
spec fn may_be_shortened(mentions: [Mention], at: Int, mention: Mention) -> Bool {
  mention.position is :mid_sentence
    and mention.name.species is not none
    and is_familiar(mentions, at, mention.name)
}

pub spec fn is_familiar(mentions: [Mention], at: Int, name: Name) -> Bool {
  any before, earlier in mentions {
    before < at and earlier.name == name and earlier.position is not :out_of_flow
  }
}

spec fn had_room(mentions: [Mention], at: Int, name: Name) -> Bool {
  any before, earlier in mentions {
    before < at and earlier.name == name and earlier.has_room_for_authority
  }
}

spec fn is_classified(mentions: [Mention], at: Int, name: Name) -> Bool {
  any before, earlier in mentions {
    before < at and earlier.name == name and earlier.settles_family()
  }
}

spec fn is_safe(
  letters: Str,
  genus: Genus,
  mentions: [Mention],
  unmarked: [Genus],
  customary: Customary,
) -> Bool {
  abbreviation.identifies(letters, genus, unmarked, customary) and every other in mentions {
    other.name.genus == genus or not customary.stands_for(letters, other.name.genus)
  }
}

spec fn is_preferred(
  form: Form,
  genus: Genus,
  mentions: [Mention],
  unmarked: [Genus],
  customary: Customary,
) -> Bool {
  if customary.letters(genus) is some(listed)
      and is_safe(listed, genus, mentions, unmarked, customary) {
    return form.abbreviation == listed
  }

  every size in 1..genus.size - 1 {
    if is_safe(genus[..size], genus, mentions, unmarked, customary) {
      form.abbreviation is some(letters) and letters.size <= size
    }
  }
}

fn distinct_genera(mentions: [Mention], unmarked: [Genus]) -> List<Genus> {
  claim every mention in mentions { result.has(mention.name.genus) }
  claim every genus in unmarked { result.has(genus) }
  claim every genus in result {
    unmarked.has(genus) or any mention in mentions { mention.name.genus == genus }
  }

  var genera = Set.of(unmarked)
  for mention in mentions { genera.add(mention.name.genus) }
  genera.keys()
}

// Returns a form for each of a part's mentions, which are in reading order. `unmarked` has the
// genera that the part names without a mark, since a reader sees those too.
pub fn choose(mentions: [Mention], unmarked: [Genus], customary: Customary) -> List<Form> {
  claim result.size == mentions.size

  // A name is in full at its first mention, at the start of a sentence and out of the flow.
  claim every at, mention in mentions {
    if result[at].abbreviation is not none { may_be_shortened(mentions, at, mention) }
  }

  // Two genera never share an abbreviation.
  claim every a, first in mentions {
    every b, second in mentions {
      if result[a].abbreviation is not none and result[a].abbreviation == result[b].abbreviation {
        first.name.genus == second.name.genus
      }
    }
  }

  // Nor can a reader expand one to the wrong genus, even to one that's never abbreviated.
  claim every at, mention in mentions {
    if result[at].abbreviation is some(letters) {
      abbreviation.identifies(letters, mention.name.genus, unmarked, customary)
        and every other in mentions {
          customary.stands_for(letters, other.name.genus)
            == (other.name.genus == mention.name.genus)
        }
    }
  }

  // Every other mention of a species is shortened, if it safely can be.
  claim every at, mention in mentions {
    if is_familiar(mentions, at, mention.name)
        and mention.position is :mid_sentence
        and mention.name.species is not none {
      result[at].abbreviation
        == abbreviation.choose(mention.name.genus, distinct_genera(mentions, unmarked), customary)
    }
  }

  // So it gets the listed letters if they're safe. Otherwise no start that would have been safe is
  // passed over for a longer one, or for the whole genus.
  claim every at, mention in mentions {
    if may_be_shortened(mentions, at, mention) {
      is_preferred(result[at], mention.name.genus, mentions, unmarked, customary)
    }
  }

  // The author and year go with the first mention that has room for them, unless the author is
  // typed there, and with no other.
  claim every at, mention in mentions {
    result[at].shows_authority
      == (mention.has_room_for_authority
        and not mention.has_typed_author
        and not had_room(mentions, at, mention.name))
  }

  // So does the family, with the first that has room for it, unless it's typed there or earlier.
  claim every at, mention in mentions {
    result[at].shows_family
      == (mention.has_room_for_family()
        and not mention.has_typed_family
        and not is_classified(mentions, at, mention.name))
  }

  genera = distinct_genera(mentions, unmarked)
  var forms = List<Form>(), familiar = Set<Name>(), credited = Set<Name>(), classified = Set<Name>()
  for done, mention in mentions {
    invariant every known: Name { familiar.has(known) == is_familiar(mentions, done, known) }
    invariant every known: Name { credited.has(known) == had_room(mentions, done, known) }
    invariant every known: Name {
      classified.has(known) == is_classified(mentions, done, known)
    }

    invariant every at in 0..done {
      forms[at].abbreviation
        == if may_be_shortened(mentions, at, mentions[at]) {
          abbreviation.choose(mentions[at].name.genus, genera, customary)
        } else {
          none
        }
    }

    name = mention.name
    may_shorten =
      mention.position is :mid_sentence and name.species is not none and familiar.has(name)
    forms.push(Form {
      abbreviation: if may_shorten {
        abbreviation.choose(name.genus, genera, customary)
      } else {
        none
      },
      shows_authority: mention.has_room_for_authority
        and not mention.has_typed_author
        and not credited.has(name),
      shows_family: mention.has_room_for_family()
        and not mention.has_typed_family
        and not classified.has(name),
    })

    if mention.position is not :out_of_flow { familiar.add(name) }
    if mention.has_room_for_authority { credited.add(name) }
    if mention.settles_family() { classified.add(name) }
  }

  forms
}
