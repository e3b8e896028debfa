import server/scenarios { CommandResult }
import ./commands { expect_run }
import ./drafts { finished, honeybee }
import ./fixtures { classified_insects }

// The list has both its author and its family, and a warning has to spell its genus out.
const cerana = `{{A. cerana}}`

fn warnings_by_line(journal: Str, text: Str, list: Str = classified_insects) -> List<Text> {
  finished(text, list, journal).warnings.map(warning => "{warning.line}: {warning.message}")
}

test "the warning is at each part's first mention in running text, in order among the others" {
  expect warnings_by_line(
    "text: family",
    "# {cerana}\nApis\n{cerana}'s\n{cerana}'s\nManduca\n\nFigure 1. {cerana}'s",
  )
    == [
      `2: "Apis" isn't marked`,
      `3: "Apis cerana" lacks its family`,
      `5: "Manduca" isn't marked`,
      `7: "Apis cerana" lacks its author`,
    ]
}

test "nothing is lacking if a later mention has it, or it isn't asked for" {
  expect warnings_by_line(
    "text: author family",
    "{cerana}'s and {each("{cerana}", "{cerana} F. (Apidae)")}",
  ) == []
  expect warnings_by_line("text: author family", "# {cerana}\n\{\{Apis}}") == []
  expect warnings_by_line("text: none", "{cerana}'s") == []
}

expect warnings_by_line("text: author family", "{cerana} F.")
  == [`1: "Apis cerana" lacks its family`]

expect warnings_by_line("text: author", "{cerana}", "genus,species,authority\nApis,cerana,1793")
  == [`1: "Apis cerana" lacks its author`]

test "a species that lacks what the style asks for is reported" with scenarios {
  input = "We saw {honeybee}'s wing and \{\{Macroglossum stellatarum}}.\n"
  expected = CommandResult {
    exit_code: 1,
    stdout: "We saw *Apis mellifera*'s wing and *Macroglossum stellatarum*.\n",
    stderr: """
      -:1:8: warning: "Apis mellifera" lacks its author
      -:1:8: warning: "Apis mellifera" lacks its family
      -:1:38: warning: "Macroglossum stellatarum" lacks its author
      -:1:38: warning: "Macroglossum stellatarum" lacks its family

      """,
  }

  expect_run(input, classified_insects, expected, journal: "text: author family\n")
}
