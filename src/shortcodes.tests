// Puts Quarto's shortcodes in each place where one could hide something, or be taken for a mark.
import server/scenarios { CommandResult }
import ./commands { expect_run }
import ./drafts { finished, flagged, written }
import ./findings { Mistakes }
import ./fixtures { credited_insects, rivals }
import ./manuscript { Finished }
import ./marks

test "a shortcode is copied, and a sentence may start after it" with scenarios {
  input = "We saw \{\{Manduca sexta}}.\n\n\{\{< pagebreak >}}\n\{\{Manduca sexta}} hovers.\n"
  stdout =
    "We saw *Manduca sexta* (Linnaeus, 1763).\n\n\{\{< pagebreak >}}\n*Manduca sexta* hovers.\n"
  expect_run(input, rivals, CommandResult { stdout })
}

table Argument | text: Str {
  word         | " pagebreak"
  sentence     | ` "It flew. Then"`
  name         | " Musca domestica"
  markup       | " *a $b `c <!-- d"
  braces       | ` {a} b}}`
  nested       | ` {{< meta url >}}`
  wrapped      | "\n  width=3"
}

data Shortcode { arguments: List<Argument>, is_escaped: Bool }

fn Shortcode.source(self) -> Text {
  text = "\{\{<{@arguments.map(argument => argument.text).join("")} >}}"
  if @is_escaped { "\{{text}}" } else { text }
}

// The shortcode goes at the @, and a name comes next.
table Setting  | text: Str            | starts_sentence: Bool {
  paragraph    | "\n\n@\n\n"          | true
  line         | "\n\n@\n"            | true
  after_stop   | " @ "                | true
  tight        | "@@ "                | true
  item         | "\n\n- @ "           | true
  run_in       | "\n\n**@ Insects** " | true
  after_run_in | "\n\n**Insects**@ "  | true
  link         | ` <a href="@">`      | true
  image        | "\n\n![](@/a.png)\n" | true
  mid_sentence | " So did @ "         | false
  in_brackets  | " So (@) did "       | false
}

test "a shortcode is copied unread, and changes no name" (shortcode: Shortcode, setting: Setting) {
  between = setting.text.replace("@", shortcode.source())
  later = if setting.starts_sentence { "*Manduca sexta*" } else { "*M. sexta*" }
  expect not marks.has_any(between)
  expect finished("We saw @moth.{between}@moth at 5$ `a`*.", credited_insects) == Finished {
    text: "We saw *Manduca sexta* (Linnaeus, 1763).{between}{later} at 5$ `a`*.",
    warnings: [],
  }
}

test "a listed name that keeps its braces in a shortcode is reported, as in code" {
  source = `{{< video a.mp4 title="{{Anax junius}}" >}}`
  expect written(source, credited_insects) == source
  expect flagged(source, credited_insects) == [`"Anax junius" keeps its braces in code or math`]
}

test "a shortcode that's never closed is an error, and hides no mark" {
  source = each(`{{< a }}`, `{{< a`, `{{<}}`) + ` {{Anax}} ` + each(`{{< b >}}`, "\n\n>}}")
  expect finished(source, credited_insects) fails Mistakes { findings: [_] }
}

test "a shortcode may be the text of a label of keywords" {
  front = each("Keywords: ", "## Keywords: ", "## Keywords\n\n") + `{{< meta keywords >}}`
  expect written("{front}\n\nWe saw \{\{Anax junius}}.", credited_insects)
    == "{front}\n\nWe saw *Anax junius* (Drury, 1773)."
}
