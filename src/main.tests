// These tests run the real main on a simulated machine.
import server/scenarios {
  CommandResult, check_all_or_nothing, check_concurrent, read_file, read_file_bytes, run_command,
  write_file,
}
import ./commands { expect_run, failure }
import ./drafts { honeybee, moth, source_of, with_forms }
import ./fixtures { classified_insects, insects, mosquitoes, rivals }

const marked = `We flew {{Aedes aegypti}}, and filmed {{Aedes aegypti}}.`
const finished_text = "We flew *Aedes aegypti*, and filmed *A. aegypti*."

fn with_tool(scene: fn()) {
  scenarios.run(main, autostart: false, files: [("list.csv", insects), ("in.md", marked)], scene)
}

test "the manuscript comes from a file or from standard input" with scenarios {
  with_tool(() => {
    printed = CommandResult { stdout: finished_text }
    expect run_command("--species list.csv in.md") == printed
    expect run_command("-s list.csv", input: marked) == printed
    expect run_command("-s list.csv -", input: marked) == printed
    expect run_command("-s list.csv", input: "") == CommandResult {}
  })
}

test "every bad mark is reported, and nothing is written" with scenarios {
  with_tool(() => {
    write_file(
      "in.md",
      "Müller's \{\{Apis\nmelifera}}, \{\{A. dorsata}}\n\n\{\{Apis}} \{\{Apis}\n<!--",
    )
    expect run_command("-s list.csv in.md") == failure("""
      in.md:1:10: error: "Apis melifera" isn't in the species list
      in.md:2:13: error: "A. dorsata" could be Apis dorsata or Andrena dorsata
      in.md:4:10: error: this mark isn't closed
      in.md:5:1: error: this comment isn't closed
      """)
  })
}

test "an input that can't be read is named" with scenarios {
  with_tool(() => {
    expect run_command("-s list.csv x") == failure("species-names: x: no such file or folder")
    expect run_command("-s x in.md") == failure("species-names: x: no such file or folder")
    expect run_command("-s list.csv", input: [0xff])
      == failure("species-names: the manuscript isn't UTF-8 text")
    write_file("latin1.csv", [0xfc])
    expect run_command("-s latin1.csv in.md")
      == failure("species-names: the species list isn't UTF-8 text")
    expect run_command("-s in.md list.csv")
      == failure("in.md:1: error: the first row has to name the columns genus and species")
    expect run_command("in.md").exit_code == 2
  })
}

test "unmarked names are reported, and the manuscript is still written" with scenarios {
  expect_run("{marked}\nSo did M. sexta.", insects, CommandResult {
    exit_code: 1,
    stdout: "{finished_text}\nSo did M. sexta.",
    stderr: "-:2:8: warning: \"M. sexta\" isn't marked\n",
  })
}

test "--out saves the manuscript, and keeps it when a later run fails" with scenarios {
  with_tool(() => {
    expect run_command("-s list.csv in.md --out out.md") == CommandResult {}
    expect read_file("out.md") == finished_text
    expect run_command("-s list.csv -o out.md", input: `{{Culex}}`).exit_code == 2
    expect read_file("out.md") == finished_text
  })
}

test "--out never overwrites an input" with scenarios {
  input = each("in.md", "./in.md", "list.csv")
  with_tool(() => {
    expect run_command("-s list.csv in.md -o {input}")
      == failure("species-names: --out would overwrite an input")
    expect read_file("in.md") == marked
    expect read_file("list.csv") == insects
  })
}

const refused_marked = "species-names: --out would overwrite a marked manuscript"

test "--out never overwrites a marked manuscript that's piped in, or swapped" with scenarios {
  paper = "We saw \{\{Manduca sexta}}.\n"
  earlier = "We fed *Manduca sexta* (Linnaeus, 1763).\n\n<!-- \{\{Manduca sexta}} -->\n\n"
    + "We ran `\{\{Manduca sexta}}` once.\n"
  with_tool(() => {
    write_file("list.csv", rivals)
    write_file("paper.md", paper)
    write_file("finished.md", earlier)
    expect run_command("-s list.csv --out paper.md", input: paper) == failure(refused_marked)
    expect run_command("-s list.csv finished.md --out paper.md") == failure(refused_marked)
    expect read_file("paper.md") == paper
    expect run_command("-s list.csv paper.md --out finished.md") == CommandResult {}
    expect read_file("finished.md") == "We saw *Manduca sexta* (Linnaeus, 1763).\n"
  })
}

// The paragraphs of a file that's already at --out.
table Held   | text: Str                       | is_marked: Bool {
  prose      | "Müller saw *Apis* \{#a}."      | false
  code       | "So `\{\{Apis}}`"               | false
  fenced     | "```\n\n\{\{Apis}}\n```"        | false
  math       | `$\frac{{a}}{b}$`               | false
  comment    | "<!--\n\n\{\{Apis}} -->"        | false
  escaped    | `\{{Apis}}`                     | false
  listed     | `We saw {{Apis mellifera}}.`    | true
  unlisted   | `# On {{Zeugodacus tau}}`       | true
  literal    | `We thank {{!Vanessa}}.`        | true
  wrapped    | "\{\{Apis\r\nmellifera}}"       | true
  attribute  | `![](a.png){alt="On {{Apis}}"}` | true
  half_typed | `We saw {{Apis} fly.`           | true
}

// A comment or a code block that's never closed is a slip, and the marks after it are still marks.
table Ending     | text: Str              | is_marked: Bool {
  open_comment   | "<!-- Apis"            | false
  open_fence     | "~~~\nApis"            | false
  behind_comment | "<!-- a\n\n\{\{Apis}}" | true
  behind_fence   | "~~~\na\n\n\{\{Apis}}" | true
}

type Encoding = utf8 | latin1 | utf16 | utf16_big | utf16_bare

fn Encoding.apply(self, text: Str) -> List<u8> {
  latin1 = text.char_list().map(c => u8(Int(c)))
  match self {
    :utf8 => copy text.bytes
    :latin1 => latin1
    :utf16 => concat([[0xff, 0xfe], latin1.flat_map(c => [c, 0])])
    :utf16_big => concat([[0xfe, 0xff], latin1.flat_map(c => [0, c])])
    :utf16_bare => latin1.flat_map(c => [c, 0])
  }
}

test "a file is replaced just if it holds no mark, whatever the run reads" (
  held: List<Held>,
  ending: Ending?,
  encoding: Encoding,
  is_piped: Bool,
) with scenarios {
  existing = encoding.apply(held.map(piece => "{piece.text}\n\n").join("") + (ending?.text else ""))
  with_tool(() => {
    write_file("out.md", existing)
    outcome =
      run_command("-s list.csv {if is_piped { "-" } else { "in.md" }} -o out.md", input: marked)
    if held.any(piece => piece.is_marked) or ending?.is_marked == true {
      expect outcome == failure(refused_marked)
      expect read_file_bytes("out.md") == existing
    } else {
      expect outcome == CommandResult {}
      expect read_file("out.md") == finished_text
    }
  })
}

test "a byte order mark doesn't hide a fence on the first line" with scenarios {
  encoding = each(Encoding.utf16, :utf16_big)
  with_tool(() => {
    write_file("out.md", encoding.apply(Held.fenced.text))
    expect run_command("-s list.csv in.md -o out.md") == CommandResult {}
  })
}

test "whatever fails, the output is the old one or the new one" with scenarios {
  with_tool(() => {
    write_file("out.md", "an earlier draft")
    check_all_or_nothing("-s list.csv in.md -o out.md")
  })
}

test "two runs with one output act as if one ran after the other" with scenarios {
  with_tool(() => {
    write_file("other.md", `{{Apis}} flies.`)
    check_concurrent("-s list.csv in.md -o out.md", "-s list.csv other.md -o out.md")
  })
}

test "a name that keeps its braces in code or math is reported" with scenarios {
  (kept, place) = each(
    ("```\{r}\n#| fig-cap: \"Lift of \{\{Apis mellifera}}\"\nplot(lift)\n```\n", "4:22"),
    (`5$, for {{Apis mellifera}} and 6$`, "3:9"),
  )
  expect_run("{marked}\n\n{kept}", insects, CommandResult {
    exit_code: 1,
    stdout: "{finished_text}\n\n{kept}",
    stderr: "-:{place}: warning: \"Apis mellifera\" keeps its braces in code or math\n",
  })
}

test "a name that makes the metadata invalid is reported" with scenarios {
  source = "---\ntitle: Flight of {honeybee}\nkeywords: [flight, {honeybee}]\n---\n\n"
    + "We saw {honeybee}.\n"
  expect_run(source, insects, CommandResult {
    exit_code: 1,
    stdout: "---\ntitle: Flight of *Apis mellifera*\nkeywords: [flight, *Apis mellifera*]\n---\n\n"
      + "We saw *Apis mellifera* Linnaeus, 1758.\n",
    stderr: "-:3:20: warning: put this value in quotes\n",
  })
}

test "valid metadata, other braces and comments aren't reported" with scenarios {
  source = """
    ---
    title: "{honeybee} in flight"
    subtitle: The honey bee, {honeybee}
    project: \{\{!Vanessa}} tunnel
    abstract: |
      {honeybee} hovers.
    ---

    We ran `mean(\{\{ mass }})` for {honeybee}.

    <!-- \{\{Manduca sexta}} -->
    """
  stdout = """
    ---
    title: "*Apis mellifera* in flight"
    subtitle: The honey bee, *Apis mellifera*
    project: Vanessa tunnel
    abstract: |
      *Apis mellifera* Linnaeus, 1758 hovers.
    ---

    We ran `mean(\{\{ mass }})` for *Apis mellifera* Linnaeus, 1758.

    <!-- \{\{Manduca sexta}} -->
    """
  expect_run(source, insects, CommandResult { stdout })
}

test "a style words the author for each kind of part" with scenarios {
  input = `Abstract: We saw {{Manduca sexta}} and {{Apis cerana}}.`
    + "\n\n# Results\n\n"
    + `We saw {{Spodoptera exigua}} and {{Apis mellifera}}.`
    + "\n\n"
    + `Figure 1. Wings of {{Spodoptera exigua}}, {{Apis cerana}}, and {{Apis mellifera}}.`
  stdout = """
    Abstract: We saw *Manduca sexta* (L., 1763) and *Apis cerana* F., 1793.

    # Results

    We saw *Spodoptera exigua* (Hübner, [1808]) and *Apis mellifera* Linnaeus, 1758.

    Figure 1. Wings of *Spodoptera exigua* (Hübner), *Apis cerana* F., and *Apis mellifera* L.
    """
  journal = "captions: initial author\nabstract: year initial author\n"
  expect_run(input, classified_insects, CommandResult { stdout }, journal: journal)
}

test "a mistake in the style is reported with its line, and nothing is written" with scenarios {
  refused = failure(`style.txt:2: error: "year" needs "author"`)
  expect_run(honeybee, classified_insects, refused, journal: "text: author\ncaptions: year\n")
}

test "the style is an input, which has to exist and is never overwritten" with scenarios {
  with_tool(() => {
    expect run_command("-s list.csv in.md --style style.txt")
      == failure("species-names: style.txt: no such file or folder")
    write_file("style.txt", "text: author\n")
    expect run_command("-s list.csv in.md --style style.txt --out ./style.txt")
      == failure("species-names: --out would overwrite an input")
    expect read_file("style.txt") == "text: author\n"
  })
}

test "a name with two families is only an error if the style uses the family" with scenarios {
  with_tool(() => {
    write_file("list.csv", "genus,species,family\nAedes,aegypti,Culicidae\nAedes,aegypti,Muscidae")
    write_file("style.txt", "text: none")
    expect run_command("-s list.csv in.md") == CommandResult { stdout: finished_text }
    expect run_command("-s list.csv in.md --style style.txt")
      == CommandResult { stdout: finished_text }
    for kind in ["text", "abstract", "captions"] {
      write_file("style.txt", "{kind}: family")
      expect run_command("-s list.csv in.md --style style.txt")
        == failure("list.csv:3: error: Aedes aegypti is already listed with a different family")
    }
  })
}

test "a style adds the family in just the parts that it names" with scenarios {
  journal =
    "# An entomology journal\ntext: author initial family\nabstract: author\n\ncaptions: none\n"
  fly = `{{Drosophila melanogaster}}`
  input = """
    ## Abstract

    We filmed {moth} and {fly}.

    ## Flight of {moth}

    {moth} is heavier than {fly}, and {moth} hovers like \{\{Apis}}.

    Figure 1. Wing of {moth}, and the wake of {moth}.
    """
  stdout = "## Abstract\n\n"
    + "We filmed *Manduca sexta* (Linnaeus) and *Drosophila melanogaster* Meigen.\n\n"
    + "## Flight of *Manduca sexta*\n\n"
    + "*Manduca sexta* (L.) (Lepidoptera: Sphingidae) is heavier than *Drosophila melanogaster* "
    + "Meigen (Diptera: Drosophilidae), and *M. sexta* hovers like *Apis*.\n\n"
    + "Figure 1. Wing of *Manduca sexta*, and the wake of *M. sexta*."
  expect_run(input, classified_insects, CommandResult { stdout }, journal: journal)
}

test "the family parts an initial from the full stop, and waits for room" with scenarios {
  input = "We kept {honeybee}. We also kept \{\{Apis cerana}}.\n\n"
    + "Figure 1. The {honeybee}-like wing of \{\{Eristalis tenax}}, beside {honeybee}.\n"
  stdout =
    "We kept *Apis mellifera* L. (Hymenoptera: Apidae). We also kept *Apis cerana* F. (Apidae).\n\n"
      + "Figure 1. The *Apis mellifera*-like wing of *Eristalis tenax* (Diptera: Syrphidae), "
      + "beside *A. mellifera* (Hymenoptera: Apidae).\n"
  expect_run(
    input,
    classified_insects,
    CommandResult { stdout },
    journal: "text: author initial family\ncaptions: family\n",
  )
}

test "a typed author or family stays, and isn't added again" with scenarios {
  hoverfly = `{{Eristalis tenax}}`
  input = """
    We caught {hoverfly} (Diptera, Syrphidae) and fed {hoverfly}.

    We kept {honeybee} L. in hives, and {honeybee} flew.

    We reared {moth} (Linnaeus, 1763) (Sphingidae) and fed {moth}.

    We bred \{\{Drosophila melanogaster}} in vials for ten days, as is usual for Drosophilidae.

    Figure 1. Wing of {moth} (Linnaeus, 1763).
    """
  stdout = "We caught *Eristalis tenax* (Linnaeus) (Diptera, Syrphidae) and fed *E. tenax*.\n\n"
    + "We kept *Apis mellifera* L. in hives, and *A. mellifera* (Hymenoptera: Apidae) flew.\n\n"
    + "We reared *Manduca sexta* (Linnaeus, 1763) (Sphingidae) and fed *M. sexta*.\n\n"
    + "We bred *Drosophila melanogaster* Meigen (Diptera: Drosophilidae) in vials for ten days, "
    + "as is usual for Drosophilidae.\n\n"
    + "Figure 1. Wing of *Manduca sexta* (Linnaeus, 1763)."
  expect_run(
    input,
    classified_insects,
    CommandResult { stdout },
    journal: "text: author family\ncaptions: none\n",
  )
}

test "a species that lacks what the style asks for is reported" with scenarios {
  input = "We saw {honeybee}'s wing and \{\{Macroglossum stellatarum}}.\n"
  expected = CommandResult {
    exit_code: 1,
    stdout: "We saw *Apis mellifera*'s wing and *Macroglossum stellatarum*.\n",
    stderr: """
      -:1:8: warning: "Apis mellifera" lacks its author
      -:1:8: warning: "Apis mellifera" lacks its family
      -:1:38: warning: "Macroglossum stellatarum" lacks its author
      -:1:38: warning: "Macroglossum stellatarum" lacks its family

      """,
  }

  expect_run(input, classified_insects, expected, journal: "text: author family\n")
}

test "an added colon that breaks the metadata is written, and reported" with scenarios {
  input =
    "---\nabstract: We filmed \{\{Manduca sexta}} in flight.\n---\n\nWe saw \{\{Manduca sexta}}.\n"
  expected = CommandResult {
    exit_code: 1,
    stdout: "---\nabstract: We filmed *Manduca sexta* (Lepidoptera: Sphingidae) in flight.\n---\n\n"
      + "We saw *Manduca sexta*.\n",
    stderr: "-:2:21: warning: put this value in quotes\n",
  }

  expect_run(input, classified_insects, expected, journal: "abstract: family\ntext: none\n")
}

test "a bad abbreviation is reported with its line, and nothing is written" with scenarios {
  (rows, message) = each(
    (
      "Culex,tarsalis,\nCulex,quinquefasciatus,Cu.\n",
      "list.csv:4: error: Culex is already listed with a different abbreviation, Cx.",
    ),
    (
      "Aedes,aegypti,Aede\n",
      `list.csv:3: error: "Aede", with its full stop, has to be shorter than Aedes`,
    ),
  )
  with_tool(() => {
    write_file("list.csv", "genus,species,abbreviation\nCulex,pipiens,Cx.\n{rows}")
    write_file("in.md", `We kept {{Culex pipiens}}.`)
    expect run_command("-s list.csv in.md") == failure(message)
    expect run_command("-s list.csv in.md -o out.md") == failure(message)
    expect read_file("out.md") is none
  })
}

test "a listed abbreviation that's unmarked or in code is reported" with scenarios {
  (input, stdout, warning) = each(
    (
      `We kept {{Culex pipiens}} and fed Cx. pipiens daily.`,
      "We kept *Culex pipiens* Linnaeus, 1758 and fed Cx. pipiens daily.",
      `1:35: warning: "Cx. pipiens" isn't marked`,
    ),
    (
      "We ran `\{\{Cx. pipiens}}` once.",
      "We ran `\{\{Cx. pipiens}}` once.",
      `1:9: warning: "Cx. pipiens" keeps its braces in code or math`,
    ),
  )
  expect_run(input, mosquitoes, CommandResult { exit_code: 1, stdout, stderr: "-:{warning}\n" })
}

test "a later mention has its genus's listed abbreviation" with scenarios {
  (house, fever, fly) =
    (`{{Culex quinquefasciatus}}`, `{{Aedes aegypti}}`, `{{Drosophila melanogaster}}`)
  input = "We reared {house}, {fever} and {fly}. Wings beat faster in {house} and {fever} than in {fly}.\n"
  stdout = "We reared *Culex quinquefasciatus* Say, 1823, *Aedes aegypti* (Linnaeus, 1762) and "
    + "*Drosophila melanogaster* Meigen, 1830. "
    + "Wings beat faster in *Cx. quinquefasciatus* and *Ae. aegypti* than in *D. melanogaster*.\n"
  expect_run(input, mosquitoes, CommandResult { stdout })
}

test "a mark with a listed abbreviation has its form chosen afresh" with scenarios {
  input = [
    "## Abstract",
    `We filmed {{Cx. pipiens}} and weighed {{C. pipiens}}.`,
    `## Flight of {{Cx. pipiens}}`,
    `We kept {{Cx. pipiens}} and {{Cx. pipiens molestus}} in cages. `
      + `{{Cx. pipiens}} swarmed like most {{Culex}}, but {{Culex pipiens molestus}} did not.`,
    `Figure 1. A wing of {{An. gambiae}}, and the wake of {{Anopheles gambiae}}.`,
  ].join("\n\n")
  stdout = "## Abstract\n\n"
    + "We filmed *Culex pipiens* Linnaeus, 1758 and weighed *Cx. pipiens*.\n\n"
    + "## Flight of *Culex pipiens*\n\n"
    + "We kept *Culex pipiens* Linnaeus, 1758 and *Culex pipiens molestus* Forsskål, 1775 in cages. "
    + "*Culex pipiens* swarmed like most *Culex*, but *Cx. pipiens molestus* did not.\n\n"
    + "Figure 1. A wing of *Anopheles gambiae* Giles, 1902, and the wake of *An. gambiae*."
  expect_run(input, mosquitoes, CommandResult { stdout })
}

test "a listed abbreviation leaves the italics and what a style adds as they were" with scenarios {
  gnat = `{{Culex pipiens}}`
  input =
    "We saw {gnat}'s wing bend, and then weighed {gnat}.\n\n*Only females of {gnat} were used.*\n"
  stdout = "We saw *Culex pipiens*'s wing bend, and then weighed *Cx. pipiens* L. (Diptera: Culicidae).\n\n"
    + "*Only females of Cx. pipiens were used.*\n"
  expect_run(input, mosquitoes, CommandResult { stdout }, journal: "text: author initial family\n")
}

test "an unlisted name counts for the genus that lists its abbreviation" with scenarios {
  (blowfly, dragonfly) = (`{{Calliphora vicina}}`, `{{Anax junius}}`)
  input = """
    Figure 2. Wings of {blowfly}, and the wake of {blowfly} and *Cx. modestus*.

    Figure 3. Wings of {dragonfly} and {honeybee}, and the wake of {dragonfly} and *An. stephensi*.
    """
  stdout =
    "Figure 2. Wings of *Calliphora vicina*, and the wake of *Ca. vicina* and *Cx. modestus*.\n\n"
      + "Figure 3. Wings of *Anax junius* and *Apis mellifera*, and the wake of *Anax junius* and "
      + "*An. stephensi*."
  complaint = "looks like a name, but isn't marked or in the species list"
  stderr = "-:1:86: warning: \"Cx. modestus\" {complaint}\n"
    + "-:3:97: warning: \"An. stephensi\" {complaint}\n"
  expect_run(input, rivals, CommandResult { exit_code: 1, stdout, stderr })
}

test "an unmarked name is seen if its full stop is outside the italics" with scenarios {
  input = """
    Of \{\{Anax junius}}, {honeybee} and \{\{Anax junius}}, unlike *An*. *gambiae*.

    Figure 1. Wings of \{\{Calliphora vicina}}, and the wake of \{\{Calliphora vicina}} and <i>Cx</i>. <i>pipiens</i>.
    """
  stdout = "Of *Anax junius*, *Apis mellifera* and *Anax junius*, unlike *An*. *gambiae*.\n\n"
    + "Figure 1. Wings of *Calliphora vicina*, and the wake of *Ca. vicina* and "
    + "<i>Cx</i>. <i>pipiens</i>."
  stderr = "-:1:69: warning: \"An. gambiae\" isn't marked\n"
    + "-:3:88: warning: \"Cx. pipiens\" isn't marked\n"
  expect_run(input, rivals, CommandResult { exit_code: 1, stdout, stderr })
}

test "keywords and running titles under their labels aren't first mentions" with scenarios {
  draft = """
    ## Abstract

    We saw @first.

    Key-words: flight, @aside

    **Short title**

    Flight of @aside

    ## Running title

    Flight of @aside

    ## Keywords

    - flight
    - male @aside

    We saw @first and fed @later.
    """
  expect_run(source_of(draft), rivals, CommandResult { stdout: with_forms(draft) })
}

test "a caption's div that's never closed is an error, and nothing is written" with scenarios {
  input = "We saw {moth}.\n\n::: caption\nWing of {moth}.\n\n# Results\n\nWe fed {moth}.\n"
  with_tool(() => {
    refused = failure("-:3:1: error: this caption isn't closed")
    expect run_command("-s list.csv", input: input) == refused
    expect run_command("-s list.csv -o out.md", input: input) == refused
    expect read_file("out.md") is none
  })
}

test "a shortcode is copied, and a sentence may start after it" with scenarios {
  input = "We saw \{\{Manduca sexta}}.\n\n\{\{< pagebreak >}}\n\{\{Manduca sexta}} hovers.\n"
  stdout =
    "We saw *Manduca sexta* (Linnaeus, 1763).\n\n\{\{< pagebreak >}}\n*Manduca sexta* hovers.\n"
  expect_run(input, rivals, CommandResult { stdout })
}

test "a word in a div's title doesn't make it an abstract" with scenarios {
  fence = `::: {.callout-note title="An abstract view"}`
  input = "We saw \{\{Manduca sexta}}.\n\n{fence}\nWe fed \{\{Manduca sexta}}.\n:::\n"
  stdout = "We saw *Manduca sexta* (Linnaeus, 1763).\n\n{fence}\nWe fed *M. sexta*.\n:::\n"
  expect_run(input, rivals, CommandResult { stdout })
}

test "an authority with an italic tag is refused" with scenarios {
  list = "genus,species,authority\nManduca,sexta,\"(Linnaeus, 1763)\"\n"
    + "Apis,mellifera,\"Li <i>et al.</i>, 2015\"\n"
  message = "list.csv:3: error: an authority is never in italics, so it can't hold *, _ or <"
  expect_run("We saw {moth}.", list, failure(message))
}
