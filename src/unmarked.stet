// Finds the names that the author forgot to mark.
import ./findings { Remark }
import ./italics { Slant }
import ./marks { Mark }
import ./markup
import ./name { Genus, is_epithet, is_genus }
import ./species_list { SpeciesList }
import ./tokens { Token, split }

pub type Kind = listed | partly_marked | unlisted | intended

pub data Sighting {
  token: Size,
  written: Text,
  genera: List<Genus>,  // The genera that a reader could take it for.
  kind: Kind = :listed,
}

pub fn Sighting.remark(self) -> Remark? {
  complaint = match @kind {
    :listed => "isn't marked"
    :partly_marked => "is only partly marked"
    :unlisted => "looks like a name, but isn't marked or in the species list"
    :intended => return none
  }

  Remark { token: @token, message: "\"{@written}\" {complaint}" }
}

pub fn find(tokens: [Token], slants: [Slant], list: SpeciesList) -> List<Sighting> {
  var sightings = List<Sighting>()
  for at, token in tokens {
    if token.literal() is some(written) {
      sightings.push(Sighting {
        token: at,
        written,
        genera: genera_in(written, list),
        kind: :intended,
      })
    }

    if token.kind is not :word { continue }
    pairs = each_reading(reading => read_pair(tokens, at, reading))
    species = first_sighting(
      pairs,
      pair => listed_species(pair, list) else listed_subspecies(pair, tokens, list),
    )

    // A species may have another genus as its prefix, as in "Aedes-Musca domestica".
    if species is not none
        and token.text.cut_last('-') is (prefix, some(_))
        and listed_genus(prefix, at, list) is some(genus) {
      sightings.push(genus)
    }

    sighting = species
      else listed_genus(token.text, at, list)
      else first_sighting(pairs, pair => unlisted_species(pair, tokens, slants, list))
    if sighting is some(found) { sightings.push(found) }
  }

  sightings
}

// Flags "{{Apis}} mellifera", where the next word makes a longer listed name.
pub fn find_rest(mark: Mark, tokens: [Token], list: SpeciesList) -> Sighting? {
  next = try next_word(tokens, mark.token + 1)
  for stem in stems(tokens[next].text) {
    written = "{mark.name.spelled_out()} {stem}"
    _ = list.identify(written) catch _ { continue }
    return Sighting { token: mark.token, written, genera: [mark.name.genus], kind: :partly_marked }
  }

  none
}

fn genera_in(literal: Str, list: SpeciesList) -> List<Genus> {
  tokens = split(literal)
  find(tokens, List.filled(tokens.size, Slant.upright), list).flat_map(sighting => sighting.genera)
}

// Italics may split a word, as in "*An. gambia*e". But its pieces may also be two words that lack a
// space, as in "*An. gambiae*was". So a name is looked for in both readings, in this order.
type Reading = mended | as_split

// Most words read the same both ways, and are then only looked up once.
fn each_reading<T: Equal>(read_as: fn(Reading) -> T?) -> List<T> {
  var found = Reading.all.filter_map(read_as)
  found.dedup()
  found
}

fn first_sighting<T>(candidates: [T], look_up: fn(T) -> Sighting?) -> Sighting? {
  for candidate in candidates {
    if look_up(candidate) is some(found) { return found }
  }

  none
}

// Returns the position of the word's last token. An _ inside a word isn't italics.
fn end_of_word(tokens: [Token], word: Size, reading: Reading) -> Size {
  if reading is :as_split { return word }
  start = word + 1
  gap = tokens[start..].find_where(
    token => not token.text.starts_with("*") and markup.element(token) is not :italics
  ) else return word
  next = tokens[start + gap]
  if gap > 0 and next.kind is :word and next.text[0].is_letter() { start + gap } else { word }
}

// A word is one token, or two with italics between them.
fn spelling(word: [Token]) -> Text {
  if word is [first, .., last] { first.text + last.text } else { word[0].text }
}

// Two words in a row, which may be a name. `first` and `last` are their tokens.
data Pair { first: Size, last: Size, genus: Text, species: Text }

fn read_pair(tokens: [Token], first: Size, reading: Reading) -> Pair? {
  genus_end = end_of_word(tokens, first, reading)
  stop = full_stop_after(tokens, genus_end)

  // Only an abbreviated name is mended.
  if stop is none and reading is :mended { return none }
  species = try next_word(tokens, (stop else genus_end) + 1)
  last = end_of_word(tokens, species, reading)
  var genus = spelling(tokens[first..=genus_end])

  // This drops a prefix such as "non-".
  if genus.cut_last('-').1 is some(after_hyphen) { genus = after_hyphen }
  if stop is not none { genus.add(".") }
  Pair { first, last, genus, species: spelling(tokens[species..=last]) }
}

// Returns the position of the word's full stop. Italics may open or close between the two.
fn full_stop_after(tokens: [Token], word: Size) -> Size? {
  start = word + 1
  next = start + (try tokens[start..].find_where(token => token.kind is not :emphasis | :hidden))
  if tokens[next].text == "." { next } else { none }
}

// Returns the position of the next thing that shows, if that's a word in the same paragraph.
fn next_word(tokens: [Token], start: Size) -> Size? {
  next = start + (try tokens[start..].find_where(token => token.is_visible() and token.text != ">"))
  line_breaks = tokens[start..next].count(token => token.kind is :newline)
  if tokens[next].kind is :word and line_breaks <= 1 { next } else { none }
}

// Returns what the word may be without a citation's number or a suffix such as "-like", longest
// first.
fn stems(word: Str) -> List<Str> {
  end = word.bytes.find_where(c => c.is_digit()) else word.size
  if end == 0 { return [] }
  var found: List<Str> = [word[..end]]
  for at in reverse 0..end {
    if word[at] == '-' { found.push(word[..at]) }
  }

  found
}

fn listed_species(pair: Pair, list: SpeciesList) -> Sighting? {
  // The words may be in capitals, or have none.
  var genus = pair.genus.lower_ascii()
  if genus[0].is_letter() { genus = genus[..1].upper_ascii() + genus[1..] }
  species = pair.species.lower_ascii()
  first_sighting(stems(species), stem => {
    names = list.matches(genus, stem)
    if names.is_empty() { return none }
    Sighting {
      token: pair.first,
      written: "{pair.genus} {pair.species}",
      genera: names.map(name => name.genus),
    }
  })
}

// Finds "A. m. carnica".
fn listed_subspecies(pair: Pair, tokens: [Token], list: SpeciesList) -> Sighting? {
  if pair.genus[0] is not 'A'..='Z' or not is_epithet(pair.species) { return none }
  stop = try full_stop_after(tokens, pair.last)
  start = try next_word(tokens, stop + 1)
  words = each_reading(reading => spelling(tokens[start..=end_of_word(tokens, start, reading)]))
  first_sighting(words, last => {
    names = stems(last)
      .filter(stem => is_epithet(stem))
      .flat_map(stem => list.subspecies(pair.genus, pair.species, stem))
    if names.is_empty() { return none }
    Sighting {
      token: pair.first,
      written: "{pair.genus} {pair.species}. {last}",
      genera: names.map(name => name.genus),
    }
  })
}

fn listed_genus(word: Str, token: Size, list: SpeciesList) -> Sighting? {
  genera = word.split('-').filter_map(piece => list.genus(piece))
  if genera.is_empty() { none } else { Sighting { token, written: word, genera } }
}

const latin_endings: List<Text> = ["a", "ae", "i", "is", "us", "um", "ens", "ans", "or", "x"]

fn ends_like_latin(word: Str) -> Bool { latin_endings.any(ending => word.ends_with(ending)) }

// Guesses from the look of the words: just these two are in italics, and they seem to be Latin.
fn unlisted_species(pair: Pair, tokens: [Token], slants: [Slant], list: SpeciesList) -> Sighting? {
  if slants[pair.first] is :upright and slants[pair.last] is :upright { return none }
  if not is_epithet(pair.species) { return none }
  genera = if pair.genus.ends_with(".") {
    try guess_short_name(pair, tokens, slants, list)
  } else {
    try guess_full_name(pair, tokens, slants)
  }

  Sighting { token: pair.first, written: "{pair.genus} {pair.species}", genera, kind: :unlisted }
}

// Returns its genus, if the pair looks like a name in full.
fn guess_full_name(pair: Pair, tokens: [Token], slants: [Slant]) -> List<Genus>? {
  if pair.looks_like_full_name(tokens, slants) { [try Genus.of(pair.genus)] } else { none }
}

// Returns the genera that list its letters, if the pair looks like an abbreviated name.
fn guess_short_name(
  pair: Pair,
  tokens: [Token],
  slants: [Slant],
  list: SpeciesList,
) -> List<Genus>? {
  letters = pair.genus.trim_suffix(".")
  if letters.bytes is not ['A'..='Z'] and not is_genus(letters) { return none }
  if pair.looks_like_short_name(tokens, slants) { list.customary.genera(letters) } else { none }
}

fn Pair.is_in_one_passage(self, slants: [Slant]) -> Bool {
  slants[@first..=@last].all(slant => slant is :in_passage)
}

fn Pair.looks_like_full_name(self, tokens: [Token], slants: [Slant]) -> Bool {
  if not @is_in_one_passage(slants) { return false }
  before =
    tokens[..@first].find_last_where(token => token.kind is not :punctuation) else return false
  after = tokens[@last + 1..].find_where(token => token.kind is not :punctuation) else return false
  if slants[before] is not :upright or slants[@last + 1 + after] is not :upright { return false }

  // "*Data analysis.*" at the start of a line is a run-in heading.
  if after > 0 and (before == 0 or tokens[before - 1].kind is :newline) { return false }
  is_phrase = @genus is "Ad" | "De" | "Ex" | "In" | "Per" | "Sensu" | "The" | "Vice"
  not is_phrase and ends_like_latin(@species)
}

// The italics may fall anywhere round the full stop, as long as they take in no other word.
fn Pair.looks_like_short_name(self, tokens: [Token], slants: [Slant]) -> Bool {
  var before = @first - 1, after = @last + 1
  while is_slanted_filler(tokens, slants, before) { before -= 1 }
  while is_slanted_filler(tokens, slants, after) { after += 1 }
  if [before, after].any(at => slants.get(at) is some(:wrapped | :in_passage)) { return false }
  if @is_in_one_passage(slants) { return true }

  // Italics that are apart may be two symbols, as in "*U*. *t* is", and those of one word may be a
  // journal's name, as in "*Nature*. doi".
  if slants[@first] is not :upright and slants[@last] is not :upright { return @species.size > 1 }
  @species.size > 3 and ends_like_latin(@species)
}

fn is_slanted_filler(tokens: [Token], slants: [Slant], at: Int) -> Bool {
  slants.get(at) is some(:wrapped | :in_passage)
    and tokens[at].kind is not :word | :mark | :verbatim
}
