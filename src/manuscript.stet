// Turns a marked manuscript into a finished one.
import ./authority
import ./blocks
import ./by_part
import ./findings { Finding, Remark }
import ./forms { Form, Mention }
import ./italics { Slant }
import ./marks { Mark }
import ./parts { Part, Place }
import ./species_list { SpeciesList }
import ./tokens { Token, split }
import ./typeset
import ./unmarked

pub data Finished { text: Text, warnings: List<Finding> }

// Each token has a place and a slant, at its own position in those lists.
type Manuscript { tokens: List<Token>, places: List<Place>, slants: List<Slant> }

// The new text of each token that changes, by its position.
type Edits = Map<Int, Text>

pub fn finish(source: Str, list: SpeciesList) -> Finished {
  manuscript = Manuscript.new(source)
  marked = marks.identify(manuscript.tokens, list)
  sightings = unmarked.find(manuscript.tokens, manuscript.slants, list)
  chosen = by_part.choose(
    marked.map(mark => by_part.Marked {
      part: manuscript.places[mark.token].part,
      mention: manuscript.mention(mark),
    }),
    sightings.map(sighting => by_part.Unmarked {
      part: manuscript.places[sighting.token].part,
      genera: sighting.genera,
    }),
  )
  var edits: Edits = Map()
  for at, mark in marked { manuscript.write(mark, chosen[at], edit edits) }

  var remarks = sightings.filter_map(sighting => sighting.remark())
  remarks += marked.filter_map(mark => manuscript.slanted_authority(mark))
  remarks.sort_by(remark => remark.token)
  Finished {
    text: manuscript.with_edits(edits),
    warnings: findings.locate(manuscript.tokens, remarks),
  }
}

fn Manuscript.new(source: Str) -> Manuscript {
  tokens = split(source)
  layout = blocks.split(tokens)
  places = parts.locate(tokens, layout)
  slants = italics.find(tokens, layout)
  Manuscript { tokens, places, slants }
}

fn Manuscript.mention(self, mark: Mark) -> Mention {
  position = @places[mark.token].position

  // A typed author takes the authority's one turn, unless the year is in the italics with it.
  typed = @typed_authority(mark)
  is_settled = match typed {
    :nothing => false
    :author => true
    :author_and_year => @slanted_authority(mark) is none
  }

  has_room_for_authority = position is not :out_of_flow
    and (@slants[mark.token] is not :in_passage or is_settled)
    and authority.fits_before(@tokens[mark.token + 1..])
  Mention {
    name: mark.name,
    position,
    has_room_for_authority,
    has_typed_author: typed is not :nothing,
  }
}

fn Manuscript.typed_authority(self, mark: Mark) -> authority.Typed {
  listed = mark.name.authority else return :nothing
  authority.find_typed(listed, @tokens[mark.token + 1..])
}

// The command changes nothing but marks, so it can only point this out.
fn Manuscript.slanted_authority(self, mark: Mark) -> Remark? {
  if @typed_authority(mark) is :nothing { return none }
  author = mark.token + (try @tokens[mark.token..].find_where(token => token.kind is :word))
  if @slants[author] is :upright { return none }
  Remark { token: author, message: "the naming author and year shouldn't be in italics" }
}

fn Manuscript.write(self, mark: Mark, form: Form, edit edits: Edits) {
  at = mark.token
  edits[at] = match @slants[at] {
    :upright | :wrapped =>
      typeset.in_italics(mark.name, form, authority.meets_full_stop(@tokens[at + 1..]))
    :in_passage => typeset.bare(mark.name, form)
  }

  if @slants[at] is :wrapped {
    for side in [at - 1, at + 1] {
      edit delimiter = edits.get_or_insert(side, @tokens[side].text)
      delimiter = italics.without_italics(delimiter)
    }
  }
}

fn Manuscript.with_edits(self, edits: Edits) -> Text {
  var text = ""
  for at, token in @tokens {
    if edits.get(at) is some(edited) {
      text.add(edited)
    } else {
      text.add(token.literal() else token.text)
    }
  }

  text
}
