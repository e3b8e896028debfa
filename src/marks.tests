import server/scenarios { CommandResult }
import ./commands { expect_run }
import ./drafts { finished, read_draft, source_of, written }
import ./fixtures { assorted_insects, insects }
import ./manuscript { Finished }

// Text that's copied unread.
table Verbatim   | open: Str                       | close: Str    | is_on_page: Bool {
  code           | "So `f"                         | "`"           | true
  long_code      | "So `` ` "                      | " ``"         | true
  fenced         | "```\{r}\n#| fig-cap: Müller’s" | "\n```"       | true
  tildes         | "  ~~~\r\n\r\n<!-- "            | " -->\r\n~~~" | true
  math           | "At 5$, for"                    | " and 6$"     | true
  display        | "$$\nf"                         | "\n$$"        | true
  attribute      | "![](a.png)\{alt=\"`f"          | "`\"}"        | true
  comment        | "<!-- "                         | " -->"        | false
  commented_code | "<!--\n```\nf"                  | "\n```\n-->"  | false
}

// `name` is empty if it wouldn't mark a listed name.
table Braces | before: Str | text: Str                       | name: Str {
  species    | " é "       | `{{Apis cerana}}`               | "Apis cerana"
  genus      | ""          | `{{Aedes}}`                     | "Aedes"
  short      | "\nf "      | `{{ A.  junius }}`              | "A. junius"
  wrapped    | " "         | "\{\{Apis mellifera\ncarnica}}" | "Apis mellifera carnica"
  tripled    | ` \text{`   | `{{Anax}}}`                     | "Anax"
  nested     | ` {{a `     | `{{Anax}} b}}`                  | "Anax"
  variable   | " "         | `{{ mass }}`                    | ""
  unlisted   | " "         | `{{Apis florea}}`               | ""
  literal    | " "         | `{{!Anax}}`                     | ""
  fraction   | ` \frac`    | `{{Anax}{b}}`                   | ""
  empty      | " "         | `{{}}`                          | ""
}

fn Braces.draft(self, is_on_page: Bool) -> Text {
  if not is_on_page or @name == "" { return @before + @text }
  "{@before}‹\"{@name}\" keeps its braces in code or math›{@text}"
}

test "each listed name that keeps its braces is flagged in order, and changes no other" (
  passages: List<(Verbatim, List<Braces>)>,
) {
  var draft = ""
  for (verbatim, contents) in passages {
    inside = contents.map(braces => braces.draft(verbatim.is_on_page)).join("")
    draft.add("{verbatim.open}{inside}{verbatim.close}\n‹\"Bibio\" isn't marked›Bibio\n\n")
  }

  copied = read_draft(draft)
  expect finished(copied.text + `In {{Apis cerana}} and {{Apis cerana}}`, assorted_insects)
    == Finished { ..copied, text: "{copied.text}In *Apis cerana* Fabricius, 1793 and *A. cerana*" }
}

test "a literal mark is written as it is, with no warning" {
  expect finished(`We thank {{!Vanessa}} Li.`)
    == Finished { text: "We thank Vanessa Li.", warnings: [] }
  expect written(`In @bee, @bee, {{!A. aegypti}}`) == "In *Apis dorsata*, *Ap. dorsata*, A. aegypti"
}

test "a name that keeps its braces in code or math is reported" with scenarios {
  (kept, place) = each(
    ("```\{r}\n#| fig-cap: \"Lift of \{\{Apis mellifera}}\"\nplot(lift)\n```\n", "4:22"),
    (`5$, for {{Apis mellifera}} and 6$`, "3:9"),
  )
  expect_run(
    source_of("We flew @mosquito, and filmed @mosquito.\n\n{kept}"),
    insects,
    CommandResult {
      exit_code: 1,
      stdout: "We flew *Aedes aegypti*, and filmed *A. aegypti*.\n\n{kept}",
      stderr: "-:{place}: warning: \"Apis mellifera\" keeps its braces in code or math\n",
    },
  )
}
