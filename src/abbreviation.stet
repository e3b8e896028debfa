// Shortens a genus so that it can't be taken for another.
import ./name { Genus }

// A reader who sees these letters and a full stop could only take them for `genus`.
pub spec fn identifies(letters: Str, genus: Str, genera: [Genus]) -> Bool {
  genus.starts_with(letters)
    and every other in genera { other == genus or not other.starts_with(letters) }
}

// Returns the shortest start of `genus` that none of the other `genera` has. Returns none if that,
// with its full stop, would be no shorter than the genus.
pub fn shortest(genus: Genus, genera: [Genus]) -> Text? {
  claim if result is some(letters) {
    1 <= letters.size < genus.size - 1 and identifies(letters, genus, genera)
  }

  // No shorter abbreviation is passed over.
  claim every size in 1..genus.size - 1 {
    if identifies(genus[..size], genus, genera) { result is some(letters) and letters.size <= size }
  }

  for size in 1..genus.size - 1 {
    letters = genus[..size]
    if genera.all(other => other == genus or not other.starts_with(letters)) { return letters }
  }

  none
}

test "a genus is cut to its initial unless another shares it" {
  expect shortest("Apis", []) == "A"
  expect shortest("Apis", ["Bombus", "Apis"]) == "A"
  expect shortest("Aedes", ["Aedes", "Anopheles", "Anax"]) == "Ae"
  expect shortest("Anopheles", ["Aedes", "Anopheles", "Anax"]) == "Ano"
}

test "a genus stays whole if cutting it would be unclear or save nothing" {
  expect shortest("Bombus", ["Bombus", "Bombyx"]) is none
  expect shortest("Musca", ["Musca", "Muscaria"]) is none
  expect shortest("Muscaria", ["Musca", "Muscaria"]) == "Muscar"
  expect shortest("Io", ["Io"]) is none
}
