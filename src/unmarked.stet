// Finds the names that the author forgot to mark.
import ./findings { Remark }
import ./italics { Slant }
import ./marks { Mark }
import ./markup
import ./name { Genus, is_epithet, is_genus }
import ./species_list { SpeciesList }
import ./tokens { Token, split, text_of }

pub type Kind = listed | partly_marked | unlisted | intended

pub data Sighting {
  token: Size,
  written: Text,
  genera: List<Genus>,  // The genera that a reader could take it for.
  kind: Kind = :listed,
}

pub fn Sighting.remark(self) -> Remark? {
  complaint = match @kind {
    :listed => "isn't marked"
    :partly_marked => "is only partly marked"
    :unlisted => "looks like a name, but isn't marked or in the species list"
    :intended => return none
  }

  Remark { token: @token, message: "\"{@written}\" {complaint}" }
}

pub fn find(tokens: [Token], slants: [Slant], list: SpeciesList) -> List<Sighting> {
  var sightings = List<Sighting>()
  for at, token in tokens {
    if token.literal() is some(written) {
      sightings.push(Sighting {
        token: at,
        written,
        genera: genera_in(written, list),
        kind: :intended,
      })
    }

    if token.kind is not :word { continue }
    pair = read_pair(tokens, at)
    mended = read_mended_pair(tokens, at)
    species = listed_name(mended, tokens, list) else listed_name(pair, tokens, list)

    // A species may have another genus as its prefix, as in "Aedes-Musca domestica".
    if species is not none
        and token.text.cut_last('-') is (prefix, some(_))
        and listed_genus(prefix, at, list) is some(genus) {
      sightings.push(genus)
    }

    sighting = species
      else listed_genus(token.text, at, list)
      else unlisted_species(mended, tokens, slants, list)
      else unlisted_species(pair, tokens, slants, list)
    if sighting is some(found) { sightings.push(found) }
  }

  sightings
}

// Flags "{{Apis}} mellifera", where the next word makes a longer listed name.
pub fn find_rest(mark: Mark, tokens: [Token], list: SpeciesList) -> Sighting? {
  next = try next_word(tokens, mark.token + 1)
  for stem in stems(tokens[next].text) {
    written = "{mark.name.spelled_out()} {stem}"
    _ = list.identify(written) catch _ { continue }
    return Sighting { token: mark.token, written, genera: [mark.name.genus], kind: :partly_marked }
  }

  none
}

fn genera_in(literal: Str, list: SpeciesList) -> List<Genus> {
  tokens = split(literal)
  find(tokens, List.filled(tokens.size, Slant.upright), list).flat_map(sighting => sighting.genera)
}

// Two words in a row, which may be a name. `first` and `last` are their tokens.
data Pair { first: Size, last: Size, genus: Text, species: Text }

fn read_pair(tokens: [Token], first: Size) -> Pair? {
  stop = full_stop_after(tokens, first)
  dot = if stop is none { "" } else { "." }
  last = try next_word(tokens, (stop else first) + 1)

  // This drops a prefix such as "non-".
  (word, after_hyphen) = tokens[first].text.cut_last('-')
  Pair { first, last, genus: "{after_hyphen else word}{dot}", species: tokens[last].text }
}

// Reads an abbreviated name with a word that italics split, as in "*An. gambia*e". The pieces may
// also be two words that lack a space, so this doesn't take the place of `read_pair`.
fn read_mended_pair(tokens: [Token], first: Size) -> Pair? {
  genus_end = end_of_word(tokens, first)
  stop = try full_stop_after(tokens, genus_end)
  species = try next_word(tokens, stop + 1)
  last = end_of_word(tokens, species)
  if genus_end == first and last == species { return none }
  (word, after_hyphen) = joined(tokens[first..=genus_end]).cut_last('-')
  Pair { first, last, genus: "{after_hyphen else word}.", species: joined(tokens[species..=last]) }
}

// Returns the word's second token if italics split it, or else its own. An _ there isn't italics.
fn end_of_word(tokens: [Token], word: Size) -> Size {
  start = word + 1
  gap = tokens[start..].find_where(
    token => not token.text.starts_with("*") and markup.element(token) is not :italics
  ) else return word
  next = tokens[start + gap]
  if gap > 0 and next.kind is :word and next.text[0].is_letter() { start + gap } else { word }
}

fn joined(pieces: [Token]) -> Text { text_of(pieces.filter(token => token.kind is :word)) }

// Returns the position of the word's full stop. Italics may open or close between the two.
fn full_stop_after(tokens: [Token], word: Size) -> Size? {
  start = word + 1
  next = start + (try tokens[start..].find_where(token => token.kind is not :emphasis | :hidden))
  if tokens[next].text == "." { next } else { none }
}

// Returns the position of the next thing that shows, if that's a word in the same paragraph.
fn next_word(tokens: [Token], start: Size) -> Size? {
  next = start + (try tokens[start..].find_where(token => token.is_visible() and token.text != ">"))
  line_breaks = tokens[start..next].count(token => token.kind is :newline)
  if tokens[next].kind is :word and line_breaks <= 1 { next } else { none }
}

// Returns what the word may be without a citation's number or a suffix such as "-like", longest
// first.
fn stems(word: Str) -> List<Str> {
  end = word.bytes.find_where(c => c.is_digit()) else word.size
  if end == 0 { return [] }
  var found: List<Str> = [word[..end]]
  for at in reverse 0..end {
    if word[at] == '-' { found.push(word[..at]) }
  }

  found
}

fn listed_name(words: Pair?, tokens: [Token], list: SpeciesList) -> Sighting? {
  pair = try words
  listed_species(pair, list) else listed_subspecies(pair, tokens, list)
}

fn listed_species(pair: Pair, list: SpeciesList) -> Sighting? {
  initial = pair.genus.first_chars(1)
  genus = initial.upper_ascii() + pair.genus[initial.size..].lower_ascii()
  species = pair.species.lower_ascii()
  names = try stems(species)
    .map(stem => list.matches(genus, stem))
    .first_where(found => not found.is_empty())
  Sighting {
    token: pair.first,
    written: "{pair.genus} {pair.species}",
    genera: names.map(name => name.genus),
  }
}

// Finds "A. m. carnica".
fn listed_subspecies(pair: Pair, tokens: [Token], list: SpeciesList) -> Sighting? {
  if pair.genus[0] is not 'A'..='Z' or not is_epithet(pair.species) { return none }
  stop = try full_stop_after(tokens, pair.last)
  start = try next_word(tokens, stop + 1)
  for end in Set.of([end_of_word(tokens, start), start]) {
    last = joined(tokens[start..=end])
    names = stems(last)
      .filter(stem => is_epithet(stem))
      .flat_map(stem => list.subspecies(pair.genus, pair.species, stem))
    if names.is_empty() { continue }
    return Sighting {
      token: pair.first,
      written: "{pair.genus} {pair.species}. {last}",
      genera: names.map(name => name.genus),
    }
  }

  none
}

fn listed_genus(word: Str, token: Size, list: SpeciesList) -> Sighting? {
  genera = word.split('-').filter_map(piece => list.genus(piece))
  if genera.is_empty() { none } else { Sighting { token, written: word, genera } }
}

const latin_endings: List<Text> = ["a", "ae", "i", "is", "us", "um", "ens", "ans", "or", "x"]

fn ends_like_latin(word: Str) -> Bool { latin_endings.any(ending => word.ends_with(ending)) }

// Guesses from the look of the words: just these two are in italics, and they seem to be Latin.
fn unlisted_species(
  words: Pair?,
  tokens: [Token],
  slants: [Slant],
  list: SpeciesList,
) -> Sighting? {
  pair = try words
  if slants[pair.first] is :upright and slants[pair.last] is :upright { return none }
  if not is_epithet(pair.species) { return none }
  var genera = List<Genus>()
  if pair.genus.strip_suffix(".") is some(letters) {
    if letters.bytes is not ['A'..='Z'] and not is_genus(letters) { return none }
    if not pair.looks_like_short_name(tokens, slants) { return none }
    genera = list.customary.genera(letters)
  } else {
    if not pair.looks_like_full_name(tokens, slants) { return none }
    genera.push(try Genus.of(pair.genus))
  }

  Sighting { token: pair.first, written: "{pair.genus} {pair.species}", genera, kind: :unlisted }
}

fn Pair.is_in_one_passage(self, slants: [Slant]) -> Bool {
  slants[@first..=@last].all(slant => slant is :in_passage)
}

fn Pair.looks_like_full_name(self, tokens: [Token], slants: [Slant]) -> Bool {
  if not @is_in_one_passage(slants) { return false }
  before =
    tokens[..@first].find_last_where(token => token.kind is not :punctuation) else return false
  after = tokens[@last + 1..].find_where(token => token.kind is not :punctuation) else return false
  if slants[before] is not :upright or slants[@last + 1 + after] is not :upright { return false }

  // "*Data analysis.*" at the start of a line is a run-in heading.
  if after > 0 and (before == 0 or tokens[before - 1].kind is :newline) { return false }
  is_phrase = @genus is "Ad" | "De" | "Ex" | "In" | "Per" | "Sensu" | "The" | "Vice"
  not is_phrase and ends_like_latin(@species)
}

// The italics may fall anywhere round the full stop, as long as they take in no other word.
fn Pair.looks_like_short_name(self, tokens: [Token], slants: [Slant]) -> Bool {
  var before = @first - 1, after = @last + 1
  while is_slanted_filler(tokens, slants, before) { before -= 1 }
  while is_slanted_filler(tokens, slants, after) { after += 1 }
  if [before, after].any(at => slants.get(at) is some(:wrapped | :in_passage)) { return false }
  if @is_in_one_passage(slants) { return true }

  // Italics that are apart may be two symbols, as in "*U*. *t* is", and those of one word may be a
  // journal's name, as in "*Nature*. doi".
  if slants[@first] is not :upright and slants[@last] is not :upright { return @species.size > 1 }
  @species.size > 3 and ends_like_latin(@species)
}

fn is_slanted_filler(tokens: [Token], slants: [Slant], at: Int) -> Bool {
  slants.get(at) is some(:wrapped | :in_passage)
    and tokens[at].kind is not :word | :mark | :verbatim
}
