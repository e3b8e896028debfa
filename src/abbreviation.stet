// Shortens a genus so that it can't be taken for another.
import ./customary { Customary }
import ./name { Genus }

// A reader who sees these letters and a full stop could only take them for `genus`.
pub spec fn identifies(letters: Str, genus: Str, genera: [Genus], customary: Customary) -> Bool {
  customary.stands_for(letters, genus)
    and every other in genera { other == genus or not customary.stands_for(letters, other) }
}

fn fits_no_other(letters: Str, genus: Genus, genera: [Genus], customary: Customary) -> Bool {
  genera.all(other => other == genus or not customary.could_mean(letters, other))
}

// Returns the letters that are listed for `genus`, unless they could mean another of the `genera`.
// Then, or if none are listed, it returns the shortest start that couldn't.
pub fn choose(genus: Genus, genera: [Genus], customary: Customary) -> Text? {
  claim if result is some(letters) {
    1 <= letters.size < genus.size - 1 and identifies(letters, genus, genera, customary)
  }

  if customary.letters(genus) is some(listed) and fits_no_other(listed, genus, genera, customary) {
    return listed
  }

  shortest(genus, genera, customary)
}

// Returns the shortest start of `genus` that could mean none of the other `genera`. Returns none if
// that, with its full stop, would be no shorter than the genus.
fn shortest(genus: Genus, genera: [Genus], customary: Customary) -> Text? {
  claim if result is some(letters) {
    1 <= letters.size < genus.size - 1
      and genus.starts_with(letters)
      and identifies(letters, genus, genera, customary)
  }

  // No shorter abbreviation is passed over.
  claim every size in 1..genus.size - 1 {
    if identifies(genus[..size], genus, genera, customary) {
      result is some(letters) and letters.size <= size
    }
  }

  for size in 1..genus.size - 1 {
    letters = genus[..size]
    if fits_no_other(letters, genus, genera, customary) { return letters }
  }

  none
}

test "a genus is cut to its initial unless another shares it" {
  expect shortest("Apis", [], Customary()) == "A"
  expect shortest("Apis", ["Bombus", "Apis"], Customary()) == "A"
  expect shortest("Aedes", ["Aedes", "Anopheles", "Anax"], Customary()) == "Ae"
  expect shortest("Anopheles", ["Aedes", "Anopheles", "Anax"], Customary()) == "Ano"
}

test "a genus stays whole if cutting it would be unclear or save nothing" {
  expect shortest("Bombus", ["Bombus", "Bombyx"], Customary()) is none
  expect shortest("Musca", ["Musca", "Muscaria"], Customary()) is none
  expect shortest("Muscaria", ["Musca", "Muscaria"], Customary()) == "Muscar"
  expect shortest("Io", ["Io"], Customary()) is none
}
