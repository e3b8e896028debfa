// Tries the command's inputs, errors and output file, on a simulated machine.
import server/scenarios {
  CommandResult, check_all_or_nothing, check_concurrent, read_file, read_file_bytes, run_command,
  write_file,
}
import ./commands { expect_run, failure }
import ./drafts { honeybee, moth }
import ./fixtures { classified_insects, flying_insects, insects, rivals }

const marked = `We flew {{Aedes aegypti}}, and filmed {{Aedes aegypti}}.`
const finished_text = "We flew *Aedes aegypti*, and filmed *A. aegypti*."

fn with_tool(scene: fn()) {
  scenarios.run(main, autostart: false, files: [("list.csv", insects), ("in.md", marked)], scene)
}

test "the manuscript comes from a file or from standard input" with scenarios {
  with_tool(() => {
    printed = CommandResult { stdout: finished_text }
    expect run_command("--species list.csv in.md") == printed
    expect run_command("-s list.csv", input: marked) == printed
    expect run_command("-s list.csv -", input: marked) == printed
    expect run_command("-s list.csv", input: "") == CommandResult {}
  })
}

test "unmarked names are reported, and the manuscript is still written" with scenarios {
  expect_run("{marked}\nSo did M. sexta.", insects, CommandResult {
    exit_code: 1,
    stdout: "{finished_text}\nSo did M. sexta.",
    stderr: "-:2:8: warning: \"M. sexta\" isn't marked\n",
  })
}

// Errors

test "an input that can't be read is named" with scenarios {
  with_tool(() => {
    expect run_command("-s list.csv x") == failure("species-names: x: no such file or folder")
    expect run_command("-s x in.md") == failure("species-names: x: no such file or folder")
    expect run_command("-s list.csv", input: [0xff])
      == failure("species-names: the manuscript isn't UTF-8 text")
    write_file("latin1.csv", [0xfc])
    expect run_command("-s latin1.csv in.md")
      == failure("species-names: the species list isn't UTF-8 text")
    expect run_command("-s in.md list.csv")
      == failure("in.md:1: error: the first row has to name the columns genus and species")
    expect run_command("in.md").exit_code == 2
  })
}

test "every bad mark is reported, and nothing is written" with scenarios {
  with_tool(() => {
    write_file(
      "in.md",
      "Müller's \{\{Apis\nmelifera}}, \{\{A. dorsata}}\n\n\{\{Apis}} \{\{Apis}\n<!--",
    )
    expect run_command("-s list.csv in.md") == failure("""
      in.md:1:10: error: "Apis melifera" isn't in the species list
      in.md:2:13: error: "A. dorsata" could be Apis dorsata or Andrena dorsata
      in.md:4:10: error: this mark isn't closed
      in.md:5:1: error: this comment isn't closed
      """)
  })
}

test "a caption's div that's never closed is an error, and nothing is written" with scenarios {
  input = "We saw {moth}.\n\n::: caption\nWing of {moth}.\n\n# Results\n\nWe fed {moth}.\n"
  with_tool(() => {
    refused = failure("-:3:1: error: this caption isn't closed")
    expect run_command("-s list.csv", input: input) == refused
    expect run_command("-s list.csv -o out.md", input: input) == refused
    expect read_file("out.md") is none
  })
}

test "an abstract that's never closed is reported in order among the bad marks" with scenarios {
  expect_run("::: abstract\nWe saw \{\{Manduca sexa}}.\n", flying_insects, failure("""
    -:1:1: error: this abstract isn't closed
    -:2:8: error: "Manduca sexa" isn't in the species list
    """))
}

test "a bad abbreviation is reported with its line, and nothing is written" with scenarios {
  (rows, message) = each(
    (
      "Culex,tarsalis,\nCulex,quinquefasciatus,Cu.\n",
      "list.csv:4: error: Culex is already listed with a different abbreviation, Cx.",
    ),
    (
      "Aedes,aegypti,Aede\n",
      `list.csv:3: error: "Aede", with its full stop, has to be shorter than Aedes`,
    ),
  )
  with_tool(() => {
    write_file("list.csv", "genus,species,abbreviation\nCulex,pipiens,Cx.\n{rows}")
    write_file("in.md", `We kept {{Culex pipiens}}.`)
    expect run_command("-s list.csv in.md") == failure(message)
    expect run_command("-s list.csv in.md -o out.md") == failure(message)
    expect read_file("out.md") is none
  })
}

test "an authority with an italic tag is refused" with scenarios {
  list = "genus,species,authority\nManduca,sexta,\"(Linnaeus, 1763)\"\n"
    + "Apis,mellifera,\"Li <i>et al.</i>, 2015\"\n"
  message = "list.csv:3: error: an authority is never in italics, so it can't hold *, _ or <"
  expect_run("We saw {moth}.", list, failure(message))
}

test "a name with two families is only an error if the style uses the family" with scenarios {
  with_tool(() => {
    write_file("list.csv", "genus,species,family\nAedes,aegypti,Culicidae\nAedes,aegypti,Muscidae")
    write_file("style.txt", "text: none")
    expect run_command("-s list.csv in.md") == CommandResult { stdout: finished_text }
    expect run_command("-s list.csv in.md --style style.txt")
      == CommandResult { stdout: finished_text }
    for kind in ["text", "abstract", "captions"] {
      write_file("style.txt", "{kind}: family")
      expect run_command("-s list.csv in.md --style style.txt")
        == failure("list.csv:3: error: Aedes aegypti is already listed with a different family")
    }
  })
}

test "a mistake in the style is reported with its line, and nothing is written" with scenarios {
  refused = failure(`style.txt:2: error: "year" needs "author"`)
  expect_run(honeybee, classified_insects, refused, journal: "text: author\ncaptions: year\n")
}

// Saving with --out

test "--out saves the manuscript, and keeps it when a later run fails" with scenarios {
  with_tool(() => {
    expect run_command("-s list.csv in.md --out out.md") == CommandResult {}
    expect read_file("out.md") == finished_text
    expect run_command("-s list.csv -o out.md", input: `{{Culex}}`).exit_code == 2
    expect read_file("out.md") == finished_text
  })
}

test "--out never overwrites an input" with scenarios {
  input = each("in.md", "./in.md", "list.csv")
  with_tool(() => {
    expect run_command("-s list.csv in.md -o {input}")
      == failure("species-names: --out would overwrite an input")
    expect read_file("in.md") == marked
    expect read_file("list.csv") == insects
  })
}

test "the style is an input, which has to exist and is never overwritten" with scenarios {
  with_tool(() => {
    expect run_command("-s list.csv in.md --style style.txt")
      == failure("species-names: style.txt: no such file or folder")
    write_file("style.txt", "text: author\n")
    expect run_command("-s list.csv in.md --style style.txt --out ./style.txt")
      == failure("species-names: --out would overwrite an input")
    expect read_file("style.txt") == "text: author\n"
  })
}

const refused_marked = "species-names: --out would overwrite a marked manuscript"

test "--out never overwrites a marked manuscript that's piped in, or swapped" with scenarios {
  paper = "We saw \{\{Manduca sexta}}.\n"
  earlier = "We fed *Manduca sexta* (Linnaeus, 1763).\n\n<!-- \{\{Manduca sexta}} -->\n\n"
    + "We ran `\{\{Manduca sexta}}` once.\n"
  with_tool(() => {
    write_file("list.csv", rivals)
    write_file("paper.md", paper)
    write_file("finished.md", earlier)
    expect run_command("-s list.csv --out paper.md", input: paper) == failure(refused_marked)
    expect run_command("-s list.csv finished.md --out paper.md") == failure(refused_marked)
    expect read_file("paper.md") == paper
    expect run_command("-s list.csv paper.md --out finished.md") == CommandResult {}
    expect read_file("finished.md") == "We saw *Manduca sexta* (Linnaeus, 1763).\n"
  })
}

test "--out never overwrites a file whose only mark is a literal one" with scenarios {
  thanks = "We thank \{\{!Vanessa}} Li.\n"
  with_tool(() => {
    write_file("list.csv", flying_insects)
    write_file("thanks.md", thanks)
    expect run_command("-s list.csv --out thanks.md", input: "We saw {moth}.\n")
      == failure(refused_marked)
    expect read_file("thanks.md") == thanks
  })
}

// The paragraphs of a file that's already at --out.
table Held   | text: Str                       | is_marked: Bool {
  prose      | "Müller saw *Apis* \{#a}."      | false
  code       | "So `\{\{Apis}}`"               | false
  fenced     | "```\n\n\{\{Apis}}\n```"        | false
  math       | `$\frac{{a}}{b}$`               | false
  comment    | "<!--\n\n\{\{Apis}} -->"        | false
  escaped    | `\{{Apis}}`                     | false
  listed     | `We saw {{Apis mellifera}}.`    | true
  unlisted   | `# On {{Zeugodacus tau}}`       | true
  literal    | `We thank {{!Vanessa}}.`        | true
  wrapped    | "\{\{Apis\r\nmellifera}}"       | true
  attribute  | `![](a.png){alt="On {{Apis}}"}` | true
  half_typed | `We saw {{Apis} fly.`           | true
}

// A comment or a code block that's never closed is a slip, and the marks after it are still marks.
table Ending     | text: Str              | is_marked: Bool {
  open_comment   | "<!-- Apis"            | false
  open_fence     | "~~~\nApis"            | false
  behind_comment | "<!-- a\n\n\{\{Apis}}" | true
  behind_fence   | "~~~\na\n\n\{\{Apis}}" | true
}

type Encoding = utf8 | latin1 | utf16 | utf16_big | utf16_bare

fn Encoding.apply(self, text: Str) -> List<u8> {
  latin1 = text.char_list().map(c => u8(Int(c)))
  match self {
    :utf8 => copy text.bytes
    :latin1 => latin1
    :utf16 => concat([[0xff, 0xfe], latin1.flat_map(c => [c, 0])])
    :utf16_big => concat([[0xfe, 0xff], latin1.flat_map(c => [0, c])])
    :utf16_bare => latin1.flat_map(c => [c, 0])
  }
}

test "a file is replaced just if it holds no mark, whatever the run reads" (
  held: List<Held>,
  ending: Ending?,
  encoding: Encoding,
  is_piped: Bool,
) with scenarios {
  existing = encoding.apply(held.map(piece => "{piece.text}\n\n").join("") + (ending?.text else ""))
  with_tool(() => {
    write_file("out.md", existing)
    outcome =
      run_command("-s list.csv {if is_piped { "-" } else { "in.md" }} -o out.md", input: marked)
    if held.any(piece => piece.is_marked) or ending?.is_marked == true {
      expect outcome == failure(refused_marked)
      expect read_file_bytes("out.md") == existing
    } else {
      expect outcome == CommandResult {}
      expect read_file("out.md") == finished_text
    }
  })
}

test "a byte order mark doesn't hide a fence on the first line" with scenarios {
  encoding = each(Encoding.utf16, :utf16_big)
  with_tool(() => {
    write_file("out.md", encoding.apply(Held.fenced.text))
    expect run_command("-s list.csv in.md -o out.md") == CommandResult {}
  })
}

test "whatever fails, the output is the old one or the new one" with scenarios {
  with_tool(() => {
    write_file("out.md", "an earlier draft")
    check_all_or_nothing("-s list.csv in.md -o out.md")
  })
}

test "two runs with one output act as if one ran after the other" with scenarios {
  with_tool(() => {
    write_file("other.md", `{{Apis}} flies.`)
    check_concurrent("-s list.csv in.md -o out.md", "-s list.csv other.md -o out.md")
  })
}
