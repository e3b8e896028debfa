// A scientific name, and what its pieces may hold.

// Zoological names use only the 26 Latin letters, so a genus can be cut at any byte.
pub type Genus = Text where is_genus(it)

pub data Name {
  genus: Genus,
  species: Text? = none,    // This is none for a genus on its own, and may include a subspecies.
  authority: Text? = none,  // The naming author and year, with any parentheses.
  order: Text? = none,
  family: Text? = none,
}

pub fn is_genus(word: Str) -> Bool {
  word.size >= 2 and word[0] is 'A'..='Z' and word.bytes[1..].all(letter => letter is 'a'..='z')
}

expect is_genus("Apis")
expect not is_genus(each("", "A", "A.", "apis", "APIS", "Aëdes", "Apis mellifera"))

// Returns true for one word of a species part, as in "mellifera" or "c-album".
pub fn is_epithet(word: Str) -> Bool {
  word.split('-').all(piece => not piece.is_empty() and piece.bytes.all(c => c is 'a'..='z'))
}

expect is_epithet(each("io", "c-album"))
expect not is_epithet(each("", "Mellifera", "sp.", "-album", "a--b"))

// Returns the name in full, without its author and year.
pub fn Name.spelled_out(self) -> Text {
  if @species is some(species) { "{@genus} {species}" } else { @genus }
}
