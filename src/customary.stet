// The abbreviations that the species list gives its genera, such as Cx. for Culex.
import ./name { Genus }

// Each is kept as its letters, without the full stop.
pub type Customary { by_genus: Map<Text, Text> }
  claim every genus, letters in @by_genus {
    1 <= letters.size < genus.size - 1 and letters[0] == genus[0]
  }

// Why an abbreviation can't be listed. `differs` holds the letters that already are.
pub type Unfit = malformed | too_long | differs(Text)

pub fn Customary.new() -> Customary { Customary { by_genus: Map() } }

pub fn Customary.letters(self, genus: Str) -> read Text? { @by_genus.get(genus) }

// Returns the genera that these letters are listed for.
pub fn Customary.genera(self, letters: Str) -> List<Genus> {
  @by_genus.filter_map((genus, listed) => if listed == letters { Genus.of(genus) } else { none })
}

// Returns true if a reader could take these letters and a full stop for the genus.
pub fn Customary.could_mean(self, letters: Str, genus: Str) -> Bool {
  claim result == @stands_for(letters, genus)

  // Most genera have another capital, which is much quicker to see than what's listed for them.
  if letters.get(0) is some(capital) and genus.get(0) != capital { return false }
  genus.starts_with(letters) or @letters(genus) == letters
}

// The letters are the genus's first ones, or those that are listed for it.
pub spec fn Customary.stands_for(self, letters: [u8], genus: Str) -> Bool {
  genus.bytes.starts_with(letters) or (@letters(genus) is some(listed) and listed.bytes == letters)
}

// `written` may have its full stop or not.
pub fn Customary.add(edit self, genus: Genus, written: Str) {
  letters = written.trim_suffix(".")
  if letters.get(0) != genus[0] or letters.bytes[1..].any(letter => letter is not 'a'..='z') {
    fail Unfit.malformed
  }

  if letters.size + 1 >= genus.size { fail Unfit.too_long }
  if @letters(genus) is some(listed) and listed != letters { fail Unfit.differs(listed) }
  @by_genus[genus] = letters
}
