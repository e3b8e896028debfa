// Draws YAML metadata in which each mark is known to begin a value, or not to.
import server/scenarios { CommandResult }
import ./commands { expect_run }
import ./drafts { finished, flagged, honeybee }
import ./findings { Finding }
import ./fixtures { classified_insects, insects }

table Entry        | before: Str                                    | after: Str             | begins_value: Bool {
  value            | "title: "                                      | " in flight"           | true
  abstract         | "abstract:\t"                                  | " hovers,\n\n  \"wild" | true
  next_line        | "title: # It's [new\n\n  "                     | ""                     | true
  quoted_key       | `"a: b": `                                     | ""                     | true
  anchored         | "title: &a !!str "                             | ""                     | true
  item             | "keywords:\n- bees' wings\n- "                 | ""                     | true
  inner_item       | "keywords:\n  - - "                            | ""                     | true
  nested           | "author:\n  - name: Li\n    note: "            | ""                     | true
  after_block      | "author:\n  - bio: >-\n      \"Li\n    note: " | ""                     | true
  item_after_block | "notes:\n  - |\n    [a\n  - "                  | ""                     | true
  first_in_list    | "keywords: ["                                  | ", flight]"            | true
  later_in_list    | "keywords: [Li's, \"]\", [a], # b\n  "         | "]"                    | true
  in_map           | `taxon: {rank: 1, name: `                      | "}"                    | true
  later            | "title: The bee, "                             | ""                     | false
  after_dash       | "title: Bees - "                               | ""                     | false
  after_colon      | "title: Bees: "                                | ""                     | false
  after_quotes     | `title: "Wild" `                               | ""                     | false
  bracketed        | "title: Bees ["                                | "]"                    | false
  wrapped          | "title: Flight of\n  "                         | ""                     | false
  wrapped_item     | "keywords:\n  - bees\n    - "                  | ""                     | false
  wrapped_below    | "title:\n  Flight of\n  "                      | ""                     | false
  later_in_item    | "keywords: [flight, wild\n  "                  | "]"                    | false
  double_quoted    | `title: "`                                     | `"`                    | false
  escaped          | "title: \"A \\\"bee\n  note: "                 | `\\"`                  | false
  single_quoted    | "title: 'Li''s\n  - "                          | `\'`                   | false
  quoted_item      | `keywords: ["bees, `                           | `"]`                   | false
  literal_block    | "abstract: |\n  "                              | ""                     | false
  folded_block     | "abstract: >+\n  Bees.\n\n  Results: "         | ""                     | false
  comment          | "# title: "                                    | ""                     | false
}

// Italics around just the mark become the name's own, which are written with stars.
table Mark            | open: Str | rest: Str            | begins_with_star: Bool {
  bare                | ""        | `{{Apis mellifera}}` | true
  genus               | ""        | `{{ Apis }}`         | true
  stars               | "*"       | `{{Apis}}*`          | true
  underscores         | "_"       | `{{Apis}}_`          | true
  tags                | "<i>"     | `{{Apis}}</i>`       | true
  bold                | "**"      | `{{Apis}}**`         | true
  bold_tags           | "**<i>"   | `{{Apis}}</i>**`     | true
  passage             | "*"       | `{{Apis}} wings*`    | true
  later               | "*wild "  | `{{Apis}}*`          | false
  underscored_bold    | "___"     | `{{Apis}}___`        | false
  underscored_passage | "_"       | `{{Apis}} wings_`    | false
  tagged_bold         | "<b>"     | `{{Apis}}</b>`       | false
  literal             | ""        | `{{!Vanessa}}`       | false
}

fn check(entries: [(Entry, Mark)], ending: Str = "\n") {
  var source = "---\n", warnings = List<Finding>()
  for (entry, mark) in entries {
    source.add(entry.before + mark.open)
    if entry.begins_value and mark.begins_with_star {
      lines = source.split('\n').list()
      column = lines[lines.size - 1].size + 1
      warnings.push(Finding { line: lines.size, column, message: "put this value in quotes" })
    }

    source.add("{mark.rest}{entry.after}\n")
  }

  // The same lines are just prose below the metadata.
  expect finished(source.repeat(2).replace("\n", ending)).warnings == warnings
}

test "a name is flagged just where its star begins an unquoted value" {
  check([(each(Entry.all), each(Mark.all))])
}

test "an entry is read the same whatever comes before it" (entries: List<(Entry, Mark)>) {
  check(entries, each("\n", "\r\n"))
}

test "text that isn't YAML is still read to its end" (picks: List<u8>) {
  symbols = " \t\r\n\u{c}-:,[]\{}#&!*|>'\"\\a"
  yaml = "---\n" + picks.map(pick => "{Char(symbols[Int(pick) % symbols.size])}").join("")
  expect read_yaml(yaml).starts.all(start => start < yaml.size)
}

test "a name that makes the metadata invalid is reported" with scenarios {
  source = "---\ntitle: Flight of {honeybee}\nkeywords: [flight, {honeybee}]\n---\n\n"
    + "We saw {honeybee}.\n"
  expect_run(source, insects, CommandResult {
    exit_code: 1,
    stdout: "---\ntitle: Flight of *Apis mellifera*\nkeywords: [flight, *Apis mellifera*]\n---\n\n"
      + "We saw *Apis mellifera* Linnaeus, 1758.\n",
    stderr: "-:3:20: warning: put this value in quotes\n",
  })
}

test "valid metadata, other braces and comments aren't reported" with scenarios {
  source = """
    ---
    title: "{honeybee} in flight"
    subtitle: The honey bee, {honeybee}
    project: \{\{!Vanessa}} tunnel
    abstract: |
      {honeybee} hovers.
    ---

    We ran `mean(\{\{ mass }})` for {honeybee}.

    <!-- \{\{Manduca sexta}} -->
    """
  stdout = """
    ---
    title: "*Apis mellifera* in flight"
    subtitle: The honey bee, *Apis mellifera*
    project: Vanessa tunnel
    abstract: |
      *Apis mellifera* Linnaeus, 1758 hovers.
    ---

    We ran `mean(\{\{ mass }})` for *Apis mellifera* Linnaeus, 1758.

    <!-- \{\{Manduca sexta}} -->
    """
  expect_run(source, insects, CommandResult { stdout })
}

fn as_abstract(value: Str) -> Text { "---\nabstract: {value}\n---\n" }

table Abstract  | before: Str                               | after: Str | is_unquoted: Bool {
  plain         | "We saw "                                 | " fly"     | true
  first         | ""                                        | " flies"   | true
  next_line     | "# It's\n  We saw "                       | ""         | true
  wrapped       | "We saw \"it\n\n  \"fly, as "             | " does"    | true
  after_sign    | "At Re\n  > 100, C# "                     | ""         | true
  nested        | "\n  aims: |\n    To\n  results: We saw " | ""         | true
  item          | "\n- We saw\n  wild "                     | ""         | true
  in_list       | "[flight, wild\n  "                       | "]"        | true
  double_quoted | "\"We saw\n  "                            | `"`        | false
  single_quoted | "'Li''s "                                 | "'"        | false
  quoted_item   | `[flight, "wild `                         | `"]`       | false
  literal_block | "|\n  We saw "                            | ""         | false
  folded_block  | ">-\n  Bees.\n\n  Results: "              | ""         | false
  comment       | "Bees fly # as does "                     | ""         | false
  later_comment | "Bees\n  fly\n# as does "                 | ""         | false
}

test "an added colon is flagged once, just where its value has no quotes" {
  abstract = each(Abstract.all)
  text = "{abstract.before}\{\{Manduca sexta}}{abstract.after}".replace("\n", each("\n", "\r\n"))
  expected: List<Text> = if abstract.is_unquoted { ["put this value in quotes"] } else { [] }
  expect flagged(as_abstract(text), classified_insects, "abstract: author family") == expected
}

test "a name that gets no colon isn't flagged" {
  text = each(`In {{Apis cerana}}`, `In {{Manduca sexta}} (Sphingidae) and {{Manduca sexta}}`)
  expect flagged(as_abstract(text), classified_insects, "abstract: family") == []
  expect flagged(as_abstract(`In {{Manduca sexta}}`), classified_insects, "text: family") == []
}

test "an authority's colon is flagged with a style, and after what's lacking" {
  list = "genus,species,authority\nApis,cerana,\"Fabricius, 1793: 327\""
  expect flagged(as_abstract(`In {{Apis cerana}}`), list, "abstract: author year family")
    == [`"Apis cerana" lacks its family`, "put this value in quotes"]
  expect flagged(as_abstract(`In {{Apis cerana}}`), list) == []
}

test "an added colon that breaks the metadata is written, and reported" with scenarios {
  input =
    "---\nabstract: We filmed \{\{Manduca sexta}} in flight.\n---\n\nWe saw \{\{Manduca sexta}}.\n"
  expected = CommandResult {
    exit_code: 1,
    stdout: "---\nabstract: We filmed *Manduca sexta* (Lepidoptera: Sphingidae) in flight.\n---\n\n"
      + "We saw *Manduca sexta*.\n",
    stderr: "-:2:21: warning: put this value in quotes\n",
  }

  expect_run(input, classified_insects, expected, journal: "abstract: family\ntext: none\n")
}
