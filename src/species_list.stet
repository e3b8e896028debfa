// Reads the group's species list, and finds the names that some words could mean.
import csv
import unicode
import ./customary { Customary }
import ./name { Genus, Name, is_epithet }

pub type SpeciesList {
  genera: Set<Text> = Set(),
  by_epithet: Map<Text, List<Name>> = Map(),  // By the first word of the species part.
  pub readonly customary: Customary = Customary(),
}
  claim every epithet, namesakes in @by_epithet {
    every name in namesakes {
      name.species is some(species) and species.cut(' ').0 == epithet
    }
  }

spec fn SpeciesList.has(self, name: Name) -> Bool {
  any _, namesakes in @by_epithet { namesakes.has(name) }
}

// `written` is the whole genus, or its first or listed letters and a full stop.
spec fn SpeciesList.stands_for(self, written: [u8], genus: Str) -> Bool {
  written == genus.bytes
    or (written is [_, .., '.'] and @customary.stands_for(written[..written.size - 1], genus))
}

pub data ListError { line: Int, message: Text }

// Why a mark doesn't identify one name.
pub type Unidentified = unlisted | ambiguous(List<Name>)

fn single_spaced(text: Str) -> Text { unicode.words(text).join(" ") }

fn epithet_of(species: Str) -> Str { species.cut(' ').0 }

// Reads a CSV file with the columns genus and species, and optionally authority and abbreviation.
// Unless `with_families` is true, the columns order and family are ignored as any other is.
pub fn parse(text: Str, with_families: Bool) -> SpeciesList {
  read_rows(text, with_families) catch csv.ParseError(e) {
    hint = if e.kind is :wrong_cell_count { " (a cell with a comma needs quotes)" } else { "" }
    fail ListError { line: e.line, message: "{e.kind.message()}{hint}" }
  }
}

fn read_rows(text: Str, with_families: Bool) -> SpeciesList {
  var rows = csv.named_reader(text, csv.guess_separator(text)), list = SpeciesList {}
  rows.rename_columns(column => column.trim().lower_ascii())
  if not rows.names.has("genus") or not rows.names.has("species") {
    fail ListError { line: 1, message: "the first row has to name the columns genus and species" }
  }

  while rows.next() {
    if rows.row.all(cell => cell.is_blank()) { continue }
    var name = read_name(rows)
    if with_families {
      name.order = read_taxon(rows, "order")
      name.family = read_taxon(rows, "family")
    }

    if list.add(name) is some(column) {
      message = "{name.spelled_out()} is already listed with a different {column}"
      fail ListError { line: rows.line, message }
    }

    read_abbreviation(rows, name.genus, edit list.customary)
  }

  list
}

fn read_name(row: csv.Reader) -> Name {
  line = row.line
  written_genus = cell(row, "genus")
  species = cell(row, "species")
  authority = cell(row, "authority")
  genus = Genus.of(written_genus)
    else fail ListError { line, message: "expected a genus such as Apis, not \"{written_genus}\"" }
  if not species.words().all(is_epithet) {
    fail ListError { line, message: "expected a species such as mellifera, not \"{species}\"" }
  }

  if may_hold_italics(authority) {
    fail ListError { line, message: "an authority is never in italics, so it can't hold *, _ or <" }
  }

  Name { genus, species: unless_empty(species), authority: unless_empty(authority) }
}

fn may_hold_italics(text: Str) -> Bool { text.has('*') or text.has('_') or text.has('<') }

fn read_taxon(row: csv.Reader, column: Str) -> Text? {
  taxon = cell(row, column)
  if may_hold_italics(taxon) {
    message = "the {column} is never in italics, so it can't hold *, _ or <"
    fail ListError { line: row.line, message }
  }

  unless_empty(taxon)
}

fn read_abbreviation(row: csv.Reader, genus: Genus, edit customary: Customary) {
  written = cell(row, "abbreviation")
  if written.is_empty() { return }
  customary.add(genus, written) catch reason {
    message = match reason {
      :malformed => "expected an abbreviation of {genus}, which is {genus[..1]} and any small "
        + "letters, not \"{written}\""
      :too_long => "\"{written}\", with its full stop, has to be shorter than {genus}"
      :differs(listed) => "{genus} is already listed with a different abbreviation, {listed}."
    }

    fail ListError { line: row.line, message }
  }
}

// A list that lacks a column reads as if that column were empty.
fn cell(row: csv.Reader, column: Str) -> Text { single_spaced(row.get(column) else "") }

fn unless_empty(text: Str) -> Text? {
  if text.is_empty() { none } else { text }
}

// Returns the column that differs, if the name is already there with other details.
fn SpeciesList.add(edit self, name: Name) -> Text? {
  @genera.add(name.genus)
  species = name.species else return none
  edit namesakes = @by_epithet.get_or_insert(epithet_of(species), [])
  if namesakes.first_where(other => other.genus == name.genus and other.species == name.species)
      is some(listed) {
    if listed.authority != name.authority { return "authority" }
    if listed.order != name.order { return "order" }
    return if listed.family != name.family { "family" } else { none }
  }

  namesakes.push(name)
  none
}

pub fn SpeciesList.genus(self, word: Str) -> Genus? {
  if @genera.has(word) { Genus.of(word) } else { none }
}

// Returns the listed species and subspecies that begin with these two words. `genus` is in full, or
// is cut short with a full stop.
pub fn SpeciesList.matches(self, genus: Str, epithet: Str) -> List<Name> {
  claim every name: Name {
    result.has(name)
      == (@has(name)
        and @stands_for(genus, name.genus)
        and name.species is some(species)
        and species.cut(' ').0 == epithet)
  }

  namesakes = @by_epithet.get(epithet) else return []
  if genus.strip_suffix(".") is some(letters) and not letters.is_empty() {
    namesakes.filter(name => @customary.could_mean(letters, name.genus))
  } else {
    namesakes.filter(name => name.genus == genus)
  }
}

// Returns the listed subspecies that fit "A. m. carnica", whose species is cut to `letters`.
pub fn SpeciesList.subspecies(self, genus: Str, letters: Str, last: Str) -> List<Name> {
  var found = List<Name>()
  for epithet, _ in @by_epithet {
    if not epithet.starts_with(letters) { continue }
    found += @matches(genus, epithet).filter(name => name.species == "{epithet} {last}")
  }

  found
}

// Returns the one listed species or genus that the words in a mark stand for.
pub fn SpeciesList.identify(self, written: Str) -> Name {
  // A mark is never guessed at: the result is listed and fits it, and no other listed name does.
  claim if succeeds {
    match single_spaced(written).cut(' ') {
      (genus, none) => @genera.has(result.genus)
        and result.genus == genus
        and result.species is none
        and result.authority is none
        and result.family is none
      (genus, some(species)) => every name: Name {
        (name == result)
          == (@has(name)
            and @stands_for(genus, name.genus)
            and name.species is some(own)
            and own == species)
      }
    }
  }

  words = single_spaced(written)
  (genus, some(species)) = words.cut(' ')
    else return Name { genus: @genus(words) else fail Unidentified.unlisted }

  candidates = @matches(genus, epithet_of(species)).filter(name => name.species == species)
  match candidates {
    [] => fail Unidentified.unlisted
    [name] => name
    else => fail Unidentified.ambiguous(candidates)
  }
}
