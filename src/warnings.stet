// Gathers what the author is warned of, in a manuscript that's still written.
import ./authority
import ./findings { Finding, Remark }
import ./forms { Form, Mention }
import ./manuscript { Manuscript }
import ./marks { Mark }
import ./metadata
import ./name { Name }
import ./omissions { Detail, Need }
import ./species_list { SpeciesList }
import ./style { Style }
import ./typeset

// The last three lists each have an item for each mark. Warnings at one place come in this order.
pub fn find(
  manuscript: Manuscript,
  list: SpeciesList,
  journal: Style?,
  mentions: [Mention],
  styled: [Mark],
  chosen: [Form],
) -> List<Finding> {
  var remarks = manuscript.sightings.filter_map(sighting => sighting.remark())
  remarks += manuscript.marks.filter_map(mark => find_slanted_authority(manuscript, mark))
  remarks += marks.find_kept(manuscript.tokens, list)
  if journal is some(asked) {
    for detail in Detail.all {
      remarks += find_lacking(manuscript, detail, asked, mentions, styled, chosen)
    }
  }

  colons = if journal is none { Set<Size>() } else { gaining_colons(styled, chosen) }
  remarks += metadata.find_unquoted(
    manuscript.tokens, manuscript.slants, manuscript.layout.blocks, colons,
  )
  findings.locate(manuscript.tokens, remarks)
}

// Returns the tokens of the marks that have a colon in what's added after them.
fn gaining_colons(styled: [Mark], chosen: [Form]) -> Set<Size> {
  var found = Set<Size>()
  for at, mark in styled {
    if typeset.added(mark.name, chosen[at]).contains(": ") { found.add(mark.token) }
  }

  found
}

// The command changes nothing but marks, so it can only point this out.
fn find_slanted_authority(manuscript: Manuscript, mark: Mark) -> Remark? {
  start = mark.token + 1
  for offset, token in authority.typed_tokens(try mark.name.authority, manuscript.tokens[start..]) {
    // Many journals set "et al." in italics.
    if token.kind is not :word
        or token.text is "et" | "al"
        or manuscript.slants[start + offset] is :upright {
      continue
    }

    return Remark {
      token: start + offset,
      message: "the naming author and year shouldn't be in italics",
    }
  }

  none
}

fn find_lacking(
  manuscript: Manuscript,
  detail: Detail,
  journal: Style,
  mentions: [Mention],
  styled: [Mark],
  chosen: [Form],
) -> List<Remark> {
  require mentions.size == manuscript.marks.size,
    styled.size == manuscript.marks.size,
    chosen.size == manuscript.marks.size

  // A species in running text has what the style asks for somewhere in its part, or is reported.
  claim every at, own in mentions {
    if own.name.species is not none
        and own.position is not :out_of_flow
        and journal.additions(manuscript.places[manuscript.marks[at].token].role).asks_for(detail) {
      any index in 0..manuscript.marks.size {
        mentions[index].part == own.part
          and mentions[index].name == own.name
          and mentions[index].position is not :out_of_flow
          and (has_detail(detail, mentions[index], styled[index].name, chosen[index])
            or any remark in result { remark.token == manuscript.marks[index].token })
      }
    }
  }

  needs = List.filled_by(manuscript.marks.size, at => Need {
    part: mentions[at].part,
    name: mentions[at].name,
    is_asked: mentions[at].name.species is not none
      and mentions[at].position is not :out_of_flow
      and journal.additions(manuscript.places[manuscript.marks[at].token].role).asks_for(detail),
    is_met: has_detail(detail, mentions[at], styled[at].name, chosen[at]),
  })

  omissions.find(needs).map(at => Remark {
    token: manuscript.marks[at].token,
    message: "\"{needs[at].name.spelled_out()}\" lacks its {detail.name}",
  })
}

// Returns true if the detail is typed at the mention, or is added when `styled` is written there.
fn has_detail(detail: Detail, mention: Mention, styled: Name, form: Form) -> Bool {
  match detail {
    :author => mention.has_typed_author or (form.shows_authority and styled.authority is not none)
    :family => mention.has_typed_family or (form.shows_family and styled.family is not none)
  }
}
