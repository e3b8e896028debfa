import ./fixtures { classified_insects }
import ./manuscript
import ./species_list
import ./style

// For brevity, these tests write @bee for a mark that has both an author and a family.
fn flagged(journal: Str, text: Str, list: Str = classified_insects) -> List<Text> {
  source = text.replace("@bee", `{{A. cerana}}`)
  finished =
    manuscript.finish(source, species_list.parse(list, with_families: true), style.parse(journal))
  finished.warnings.map(warning => "{warning.line}: {warning.message}")
}

test "the warning is at each part's first mention in running text, in order among the others" {
  expect flagged("text: family", "# @bee\nApis\n@bee's\n@bee's\nManduca\n\nFigure 1. @bee's") == [
    `2: "Apis" isn't marked`,
    `3: "Apis cerana" lacks its family`,
    `5: "Manduca" isn't marked`,
    `7: "Apis cerana" lacks its author`,
  ]
}

test "nothing is lacking if a later mention has it, or it isn't asked for" {
  expect flagged("text: author family", "@bee's and {each("@bee", "@bee F. (Apidae)")}") == []
  expect flagged("text: author family", "# @bee\n\{\{Apis}}") == []
  expect flagged("text: none", "@bee's") == []
}

expect flagged("text: author family", "@bee F.") == [`1: "Apis cerana" lacks its family`]

expect flagged("text: author", "@bee", "genus,species,authority\nApis,cerana,1793")
  == [`1: "Apis cerana" lacks its author`]
