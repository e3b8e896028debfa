import server/scenarios { CommandResult }
import ./commands { expect_run }
import ./drafts { finished, read_draft, roles_of }
import ./fixtures { assorted_insects, rivals }

// `part` is empty unless the line opens a div that stands alone.
table Line       | text: Str                         | opens: Bool | part: Str {
  caption        | "::: caption"                     | true        | "caption"
  abstract       | `:::: {#a .Abstract} ::::`        | true        | "abstract"
  figure_caption | `::: {#fig-a .caption}`           | true        | "caption"
  figure         | `::: {#fig-a}`                    | true        | ""
  note           | "::: note"                        | true        | ""
  close          | ":::"                             | false       | ""
  long_close     | "::::: \r"                        | false       | ""
  prose          | "Wings.\n"                        | false       | ""
  code           | "```\n::: caption\n:::\n:::\n```" | false       | ""
  comment        | "<!-- a\n::: abstract\n-->"       | false       | ""
  bad_mark       | `{{Culex}}`                       | false       | ""
}

test "each caption or abstract that's never closed is an error, among any others" (
  lines: List<Line>,
) {
  var draft = ""
  for at, line in lines {
    var depth = 1
    for later in lines[at + 1..] {
      if later.opens { depth += 1 }
      if later is :close | :long_close { depth -= 1 }
      if depth == 0 { break }
    }

    if line.part != "" and depth > 0 { draft.add("‹this {line.part} isn't closed›") }
    if line is :bad_mark { draft.add(`‹"Culex" isn't in the species list›`) }
    draft.add("{line.text}\n")
  }

  source = read_draft(draft)
  if source.warnings.is_empty() {
    expect finished(source.text, assorted_insects) == source
  } else {
    expect finished(source.text, assorted_insects) fails findings.Mistakes {
      findings: source.warnings,
    }
  }
}

table Word | text: Str {
  abstract | "abstract"
  caption  | "Caption"
  class    | ".caption"
  file     | "my.abstract"
  id       | "#fig-a"
  brace    | "}"
  plain    | "view"
}

table Quoting | open: Str         | close: Str {
  double      | `title="`         | `"`
  single      | "title='"         | "'"
  escaped     | `title="a \" `    | `"`
  apostrophe  | `title="A bee's ` | `"`
  spaced      | `title = "`       | `"`
  unnamed     | `"`               | `"`
}

test "a div's role comes from its classes, whatever its values say" (
  values: List<(Quoting, List<Word>)>,
) {
  (class, role) = each(
    ("", "text"),
    (".callout-note", "text"),
    (".abstract", "abstract"),
    (".caption", "caption"),
  )
  quoted = values
    .map(
      ((quoting, words)) => quoting.open + words.map(word => word.text).join(" ") + quoting.close
    )
    .join(" ")
  attributes = each("{class} {quoted} a=b", "a=b {quoted} {class}")

  // The div's closing fence would end the outer one, if its opening fence weren't read as one.
  div = "::: \{{attributes}}\nIn X.\n:::\n"
  expect roles_of("{div}In X.") == "{role} text"
  expect roles_of("::: caption\n{div}In X.\n:::").ends_with(" caption")
}

test "a word in a div's title doesn't make it an abstract" with scenarios {
  fence = `::: {.callout-note title="An abstract view"}`
  input = "We saw \{\{Manduca sexta}}.\n\n{fence}\nWe fed \{\{Manduca sexta}}.\n:::\n"
  stdout = "We saw *Manduca sexta* (Linnaeus, 1763).\n\n{fence}\nWe fed *M. sexta*.\n:::\n"
  expect_run(input, rivals, CommandResult { stdout })
}
