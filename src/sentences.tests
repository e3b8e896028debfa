import ./drafts { written }
import ./tokens { split }

// Says whether a mark would start a sentence if it followed this text.
fn starts_after(text: Str) -> Bool { find_starts(split(text + `{{Apis}}`)).last() == true }

test "a sentence starts a block, or follows the end of another" {
  expect starts_after(
    each(
      "",
      "> ",
      "It flew. ",
      "It flew.\n",
      "It flew.&emsp;",
      "Why? ",
      "Oh! ",
      "We ask: ",
      "It flew.",
    )
  )
  expect starts_after(each("It flew at 3.5. ", "It flew in 2020. ", "See Fig. 2. ", "So\n$$x.$$\n"))
}

test "quotes, brackets, emphasis and comments don't hide the start" {
  expect starts_after(
    each("\"It flew.\" ", "(It flew.) ", "It flew. (", "It flew. **", "It flew. “")
  )
  expect starts_after(each("She said, “", "It flew. <!-- so it did --> ", "See ![", "It^["))
}

test "a sentence starts past an entity, and at either end of an HTML block" {
  expect starts_after(each("&ldquo;", "It flew.&rdquo; ", "It flew. &mdash;"))
  expect starts_after(
    each("<h2>Wings</h2>\n", "Wings<h3>", "<p>Wings</p>", "Wings <div>", "<li>bee</li></ul>")
  )
  expect not starts_after(each("Bees &amp; ", "Bees&mdash;", "<span>Bees</span> "))
}

test "a citation after the full stop doesn't hide the start" {
  citation = each(
    "[^note]",
    " [@smith]",
    "^12,13^",
    "<sup>1-3</sup>",
    "12",
    "¹²",
    `\citep{smith}`,
    " (Smith 2020)",
  )
  expect starts_after("It flew.{citation} ")
}

test "an image's attributes neither hide a start nor make one" {
  attributes = each("", `{width=50%}`, `{alt="A wing."}`)
  expect starts_after("![wing](a.png){attributes}\n")
  expect not starts_after("See ![wing](a.png){attributes}\n")
}

expect not starts_after(each(`[a](b){width=50%}`, `![](a.png){{Apis}}`, `![](a.png){in`) + "\n")

expect starts_after(each("We saw <figcaption>", `**{{Aedes}}** `, "Wasps on a fig. b, "))
expect not starts_after("We saw <figcaption>Wing</figcaption> ")

test "a sentence follows a label, a panel's letter or a run-in heading" {
  expect starts_after(each("Figure 1 ", "**Fig. 1** ", "Table S2 – ", "**Insects** ", "Abstract—"))
  expect starts_after("**Rearing *in vitro* at home** ")
  expect starts_after("Wings. " + each("(A) ", "(B–D) ", "**a**, ", "A, ", "b ", "(Top left) "))
}

test "a list's item or a table's cell is a sentence" {
  expect starts_after("We used\n" + each("- ", "  * ", "> + ", "1. ", "12) ", "(iv) "))
  expect starts_after(each("| bee | ", "<td>bee</td><td>", "bee\\\n"))
}

test "an abbreviation that may end a sentence is taken to" {
  expect starts_after(each("Wasps left the fig. ", "We added Ca. ", "We measured the CF. "))
  expect starts_after(
    each("Bees, etc. ", "As in Smith et al. ", "By Smith et al. [12] ", "For 5 min. ")
  )
}

test "the middle of a sentence isn't its start" {
  expect not starts_after(
    each("In ", "A ", "We flew\n", "It flew. In ", "Bees (", "Bees; ", "`x` in ")
  )
  expect not starts_after(each("Bees, e.g. ", "Bees (i.e., ", "Bees vs. ", "Cf. ", "About 3.5 "))
  expect not starts_after(each("In Fig. 2, ", "In Smith et al. (2020), ", "In Smith et al., "))
  expect not starts_after(each("As in\nFigure 2 ", "The *wild* ", "The \"", "> We flew\n> "))
}

table Ending | text: Str {
  full_stop  | "flew."
  math       | "has $x = 3.$"
  displayed  | "has $$x = 3$$"
  address    | "is at https://example.org/a."
}

table Closer | text: Str {
  absent     | ""
  straight   | "'"
  double     | "”"
  single     | "’"
  guillemet  | "»"
  entity     | "&rdquo;"
}

// None of these is a word of the next sentence.
table Interlude | text: Str {
  math          | `$^{12,13}$`
  options       | `\citep[see][p.~3]{li}`
  biblatex      | ` \autocite{li}`
  note          | `\footnote{So it did}`
  anchor        | ` \label{wings}`
  command       | ` \noindent`
  letters       | "<sup>ab</sup>"
  roman         | " ii)"
  greek         | " β)"
  run_in        | " **(ii) Wild insects**"
}

test "a sentence starts at its first word, whatever comes before that" (
  ending: Ending,
  closer: Closer,
  interludes: List<Interlude>,
) {
  text = "It {ending.text}{closer.text}{interludes.map(interlude => interlude.text).join("")} "
  expect starts_after(text)
  expect not starts_after("{text}So did ")
}

expect not starts_after(
  "In bees " + each(`$^{12}$`, "$x = 3.5$", `\autocite{li}`, "<sup>a</sup>") + " "
)

test "math, LaTeX or an address doesn't hide the start of a sentence" {
  before = each(`.$^{12}$`, " at $x = 3.$", `.\citep[see][]{li}`, ": “See https://example.org/a.”")
  expect written("In @bee{before} @bee flies.") == "In *Apis dorsata*{before} *Apis dorsata* flies."
}
