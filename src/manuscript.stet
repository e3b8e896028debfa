// Turns a marked manuscript into a finished one.
import ./authority
import ./blocks
import ./by_part { Unmarked }
import ./customary { Customary }
import ./divs
import ./family
import ./findings { Finding, Mistakes }
import ./forms { Mention }
import ./italics { Slant }
import ./marks { Identified, Mark }
import ./output
import ./parts { Place }
import ./species_list { SpeciesList }
import ./style { Style }
import ./ties { Layout }
import ./tokens { Token, split }
import ./unmarked { Sighting }
import ./warnings

pub data Finished { text: Text, warnings: List<Finding> }

// All that has been read from the source. Each token has a place and a slant, at its own position
// in those lists.
pub type Manuscript {
  pub readonly tokens: List<Token>,
  pub readonly layout: Layout,
  pub readonly places: List<Place>,
  pub readonly slants: List<Slant>,
  pub readonly marks: List<Mark>,
  pub readonly sightings: List<Sighting>,
  typed_families: Set<Size>,  // The tokens of the marks whose family is typed.
}
  claim marks.are_all_in(@marks, @tokens)
  claim italics.are_wrapped_by_delimiters(@slants, @tokens)

pub fn finish(source: Str, list: SpeciesList, journal: Style?) -> Finished {
  // Nothing changes the forms that were chosen, or the text that's written from them. The style has
  // no say in those forms.
  claim if succeeds {
    Manuscript.new(source, list) returns parsed
      and result.text == output.pieces(
        parsed.tokens,
        parsed.slants,
        parsed.styled(journal else Style {}),
        by_part.choose(parsed.mentions(), parsed.unmarked_genera(), list.customary),
      )
  }

  // A manuscript with no marks comes out as it went in.
  claim if succeeds and every token in split(source) { token.kind is not :mark } {
    result.text == source
  }

  claim succeeds == (Manuscript.new(source, list) succeeds)

  manuscript = Manuscript.new(source, list)
  mentions = manuscript.mentions()
  chosen = by_part.choose(mentions, manuscript.unmarked_genera(), list.customary)
  styled = manuscript.styled(journal else Style {})
  Finished {
    text: output.write(manuscript.tokens, manuscript.slants, styled, chosen),
    warnings: warnings.find(manuscript, list, journal, mentions, styled, chosen),
  }
}

spec fn is_sound(tokens: [Token], list: SpeciesList) -> Bool {
  marks.identify(tokens, list).mistakes.is_empty()
    and divs.find_unclosed(tokens, ties.find(tokens, blocks.split(tokens)).blocks).is_empty()
}

fn Manuscript.new(source: Str, list: SpeciesList) -> Manuscript {
  // It's refused just if a mark has a mistake, or a caption's or an abstract's div isn't closed.
  claim succeeds == is_sound(split(source), list)
  claim if succeeds {
    result.tokens == split(source) and result.marks == marks.identify(result.tokens, list).marks
  }

  tokens = split(source)
  layout = ties.find(tokens, blocks.split(tokens))
  Identified { marks: found, mistakes } = marks.identify(tokens, list)
  unclosed = divs.find_unclosed(tokens, layout.blocks)
  if not mistakes.is_empty() or not unclosed.is_empty() {
    fail Mistakes { findings: findings.locate(tokens, mistakes + unclosed) }
  }

  places = parts.locate(tokens, layout)
  slants = italics.find(tokens, layout.blocks)
  sightings = unmarked.find(tokens, slants, list)
    + found.filter_map(mark => unmarked.find_rest(mark, tokens, list))
  typed_families = family.find_typed(found, tokens, layout.blocks, places)
  Manuscript { tokens, layout, places, slants, marks: found, sightings, typed_families }
}

fn Manuscript.mentions(self) -> List<Mention> {
  claim result.size == @marks.size
  claim every at, mark in @marks {
    result[at].part == @places[mark.token].part and result[at] == @mention(mark)
  }

  // Once a name's author is typed in running text, none is added there or later in the part.
  claim every customary: Customary {
    if by_part.choose(result, @unmarked_genera(), customary) returns chosen {
      every a, typed in @marks {
        every b in a..result.size {
          if @typed_authority(typed) is not :nothing
              and result[a].position is not :out_of_flow
              and result[a].name == result[b].name
              and result[a].part == result[b].part {
            not chosen[b].shows_authority
          }
        }
      }
    }
  }

  // A part never gets a name's family twice, or once it's been typed.
  claim every customary: Customary {
    if by_part.choose(result, @unmarked_genera(), customary) returns chosen {
      every b, later in @marks {
        every a in 0..=b {
          if chosen[b].shows_family
              and @marks[a].name == later.name
              and result[a].part == result[b].part {
            not @typed_families.has(@marks[a].token) and (a == b or not chosen[a].shows_family)
          }
        }
      }
    }
  }

  // Nor does a family come before a typed author, in a passage in italics or out of the flow.
  claim every customary: Customary {
    if by_part.choose(result, @unmarked_genera(), customary) returns chosen {
      every at, mark in @marks {
        if chosen[at].shows_family {
          @typed_authority(mark) is :nothing
            and @slants[mark.token] is not :in_passage
            and @places[mark.token].position is not :out_of_flow
        }
      }
    }
  }

  @marks.map(mark => @mention(mark))
}

// Returns the marks, each with just what the style adds after a name in its part.
fn Manuscript.styled(self, journal: Style) -> List<Mark> {
  claim result.size == @marks.size and marks.are_all_in(result, @tokens)
  claim every at, mark in @marks {
    result[at].token == mark.token
      and result[at].name == journal.additions(@places[mark.token].role).apply(mark.name)
  }

  @marks.map(mark => Mark {
    token: mark.token,
    name: journal.additions(@places[mark.token].role).apply(mark.name),
  })
}

fn Manuscript.unmarked_genera(self) -> List<Unmarked> {
  claim result.size == @sightings.size
  claim every at, sighting in @sightings {
    result[at].part == @places[sighting.token].part and result[at].genera == sighting.genera
  }

  @sightings.map(sighting => Unmarked {
    part: @places[sighting.token].part,
    genera: sighting.genera,
  })
}

fn Manuscript.mention(self, mark: Mark) -> Mention {
  claim result.part == @places[mark.token].part
  claim result.name == mark.name and result.position == @places[mark.token].position

  // An authority is never added beside a typed one, in a passage in italics or out of the flow.
  claim if result.has_room_for_authority and not result.has_typed_author {
    @typed_authority(mark) is :nothing
      and @slants[mark.token] is not :in_passage
      and result.position is not :out_of_flow
  }

  Place { part, position, .. } = @places[mark.token]

  // A typed author takes the authority's one turn, even where none could have been added.
  has_typed_author = @typed_authority(mark) is not :nothing
  fits = @slants[mark.token] is not :in_passage and authority.fits_before(@tokens[mark.token + 1..])
  has_room_for_authority = position is not :out_of_flow and (has_typed_author or fits)
  has_typed_family = @typed_families.has(mark.token)
  Mention {
    part,
    name: mark.name,
    position,
    has_room_for_authority,
    has_typed_author,
    has_typed_family,
  }
}

fn Manuscript.typed_authority(self, mark: Mark) -> authority.Typed {
  listed = mark.name.authority else return :nothing
  authority.find_typed(listed, @tokens[mark.token + 1..])
}
