// Finds the names that the author forgot to mark.
import ./findings { Remark }
import ./italics { Slant }
import ./name { Genus, is_epithet, is_genus }
import ./species_list { SpeciesList }
import ./tokens { Token, split }

pub type Kind = listed | unlisted | intended

pub data Sighting {
  token: Size,
  written: Text,
  genera: List<Genus>,  // The genera that a reader could take it for.
  kind: Kind = :listed,
}

pub fn Sighting.remark(self) -> Remark? {
  complaint = match @kind {
    :listed => "isn't marked"
    :unlisted => "looks like a name, but isn't marked or in the species list"
    :intended => return none
  }

  Remark { token: @token, message: "\"{@written}\" {complaint}" }
}

pub fn find(tokens: [Token], slants: [Slant], list: SpeciesList) -> List<Sighting> {
  var sightings = List<Sighting>()
  for at, token in tokens {
    if token.literal() is some(written) {
      sightings.push(Sighting {
        token: at,
        written,
        genera: genera_in(written, list),
        kind: :intended,
      })
    }

    if token.kind is not :word { continue }
    pair = read_pair(tokens, at)
    species = listed_species(pair, list)

    // A species may have another genus as its prefix, as in "Aedes-Musca domestica".
    if species is not none
        and token.text.cut_last('-') is (prefix, some(_))
        and listed_genus(prefix, at, list) is some(genus) {
      sightings.push(genus)
    }

    sighting = species else listed_genus(token.text, at, list) else unlisted_species(pair, slants)
    if sighting is some(found) { sightings.push(found) }
  }

  sightings
}

fn genera_in(literal: Str, list: SpeciesList) -> List<Genus> {
  tokens = split(literal)
  find(tokens, List.filled(tokens.size, Slant.upright), list).flat_map(sighting => sighting.genera)
}

// Two words in a row, which may be a name. `first` and `last` are their tokens.
data Pair { first: Size, last: Size, genus: Text, species: Text }

fn read_pair(tokens: [Token], first: Size) -> Pair? {
  dot = if tokens.get(first + 1)?.text == "." { "." } else { "" }
  start = first + 1 + dot.size
  last = start + (try tokens[start..].find_where(token => token.is_visible() and token.text != ">"))
  line_breaks = tokens[start..last].count(token => token.kind is :newline)
  if tokens[last].kind is not :word or line_breaks > 1 { return none }

  // This drops a prefix such as "non-".
  (word, after_hyphen) = tokens[first].text.cut_last('-')
  Pair { first, last, genus: "{after_hyphen else word}{dot}", species: tokens[last].text }
}

fn listed_species(words: Pair?, list: SpeciesList) -> Sighting? {
  pair = try words
  initial = pair.genus.first_chars(1)
  genus = initial.upper_ascii() + pair.genus[initial.size..].lower_ascii()
  species = pair.species.lower_ascii()

  // The second try drops a suffix such as "-like".
  var names = list.matches(genus, species)
  if names.is_empty() { names = list.matches(genus, species.cut_last('-').0) }
  if names.is_empty() { return none }
  Sighting {
    token: pair.first,
    written: "{pair.genus} {pair.species}",
    genera: names.map(name => name.genus),
  }
}

fn listed_genus(word: Str, token: Size, list: SpeciesList) -> Sighting? {
  genera = word.split('-').filter_map(piece => list.genus(piece))
  if genera.is_empty() { none } else { Sighting { token, written: word, genera } }
}

const latin_endings: List<Text> = ["a", "ae", "i", "is", "us", "um", "ens", "ans", "or", "x"]

// Guesses from the look of the words: just these two are in italics, and they seem to be Latin.
fn unlisted_species(words: Pair?, slants: [Slant]) -> Sighting? {
  pair = try words
  is_set_apart = slants[pair.first..=pair.last].all(slant => slant is :in_passage)
    and slants.get(pair.first - 1) == :upright
    and slants.get(pair.last + 1) == :upright
  if not is_set_apart or not is_epithet(pair.species) { return none }

  var genera = List<Genus>()
  if pair.genus.strip_suffix(".") is some(letters) {
    if letters.bytes is not ['A'..='Z'] and not is_genus(letters) { return none }
  } else {
    is_phrase = pair.genus is "Ad" | "De" | "Ex" | "In" | "Per" | "Sensu" | "The" | "Vice"
    if is_phrase or not latin_endings.any(ending => pair.species.ends_with(ending)) { return none }
    genera.push(try Genus.of(pair.genus))
  }

  Sighting { token: pair.first, written: "{pair.genus} {pair.species}", genera, kind: :unlisted }
}
