import ./drafts { finished, flagged, full_honeybee, full_moth, honeybee, written }
import ./fixtures { assorted_insects }
import ./layouts { Container }

test "the forms follow the paragraphs when they're rearranged" {
  first = `We caught {{Aedes aegypti}}.`
  second = `We flew {{A. aegypti}}.`
  expect written("{first}\n\n{second}") == "We caught *Aedes aegypti*.\n\nWe flew *A. aegypti*."
  expect written("{second}\n\n{first}") == "We flew *Aedes aegypti*.\n\nWe caught *A. aegypti*."
}

test "a familiar name is in full at the start of a sentence" {
  expect written("In @bee. @bee and @bee") == "In *Apis dorsata*. *Apis dorsata* and *A. dorsata*"
}

test "each part introduces its own names, and has its own abbreviations" {
  ending = each("\n", "\r\n")
  source = """
    # On @bee
    ## Abstract
    In @bee and @bee.
    ## Methods
    In @bee and @bee.

    Figure 1. In @mosquito and @mosquito.

    In @mosquito, @mosquito and @bee.
    """
  expected = """
    # On *Apis dorsata*
    ## Abstract
    In *Apis dorsata* and *A. dorsata*.
    ## Methods
    In *Apis dorsata* and *Ap. dorsata*.

    Figure 1. In *Aedes aegypti* and *A. aegypti*.

    In *Aedes aegypti*, *Ae. aegypti* and *Ap. dorsata*.
    """
  expect written(source.replace("\n", ending)) == expected.replace("\n", ending)
}

test "the author and year follow the first mention in each part" {
  expect written("# @moth\nIn @moth and @moth\n\nFig. 1. @moth")
    == "# *Manduca sexta*\nIn {full_moth} and *M. sexta*\n\nFig. 1. {full_moth}"
}

test "a mark that's already in italics comes out the same" {
  expect written(each("*@moth*", "_@moth_", "<i>@moth</i>", "<em>@moth</em>")) == full_moth
  bold = each("**@moth**", "***@moth***", "**_@moth_**")
  expect written("In {bold}") == "In **{full_moth}**"
  expect written(bold) == "***Manduca sexta***"  // A line in bold is a heading.
}

test "the author and year stay out of a passage in italics" {
  (open, close) = each(("*", "*"), ("_", "_"), ("<i>", "</i>"), ("***", "***"))
  expect written("{open}On @moth, too{close}, and in @moth")
    == "{open}On Manduca sexta, too{close}, and in *M. sexta* (Linnaeus, 1763)"
}

expect written(`<i> {{Apis}} </i>`) == "<i> Apis </i>"

test "a star or an underscore that isn't italics is left alone" {
  (before, after) = each(
    ("At t* in ", " and Re*"),
    ("*P < 0.05 in ", ", **P < 0.01"),
    ("2 * 3 in ", " * 4"),
    ("wing_beat in ", " and air_flow"),
    (`\*a `, ` b\*`),
    ("*a* in ", " *b*"),
    ("**a*b*c ", " d** e"),
    ("*a\n\n", " b*"),
  )
  expect written("{before}@moth{after}") == "{before}{full_moth}{after}"
}

test "the author and year don't split a word" {
  ending = each("'s", "’s", "-like")
  expect written(each("@moth", "*@moth*") + "{ending} flight, in @moth")
    == "*Manduca sexta*{ending} flight, in *M. sexta* (Linnaeus, 1763)"
  expect written("In @moth–@bee pairs") == "In *Manduca sexta*–*Apis dorsata* pairs"
  expect written("'@moth' flew") == "'{full_moth}' flew"
}

test "an author and year that are typed after the mark aren't repeated" {
  typed = each(" (Linnaeus, 1763)", " (Linnaeus\n1763)", " L.,", " (L.)")
  expect written("@moth{typed} and @moth") == "*Manduca sexta*{typed} and *M. sexta*"
  expect written("@moth. Linnaeus (1763) saw it") == "{full_moth}. Linnaeus (1763) saw it"
}

expect written(`We flew {{Musca domestica}}.`) == "We flew *Musca domestica* L."

test "an authority shares the full stop past anything that doesn't show" {
  fly = `{{Musca domestica}}`
  expect written("In {each("*{fly}*", "_{fly}_", "<i>{fly}</i>")}.") == "In *Musca domestica* L."
  expect written("In **{fly}**.") == "In ***Musca domestica* L**."
  expect written("In {fly}") == "In *Musca domestica* L."
  gap = each(" ", ")", `\cite{a}`, "</td>")
  expect written("In {fly}{gap}.") == "In *Musca domestica* L.{gap}."
}

test "an authority keeps its full stop before a comma, a semicolon or a bracket" {
  source = "We kept @fly, a fly.\n\nFigure 1. Wing of @fly; from above.\n\n"
    + "Figure 2. A fly (@fly) at rest.\n\nFigure 3. Wake of @fly"
  expect finished(source.replace("@fly", `{{Musca domestica}}`) + ".\n")
    == Finished { text: source.replace("@fly", "*Musca domestica* L.") + "\n", warnings: [] }
}

test "an authority shares its full stop with no other punctuation, however that's typed" {
  symbol = each("!\"#$%&'()*+,-./:;<=>?@[\\]^_`\{|}~¡¿«»·§†‡‐‑–—−‘’“”…′，。".char_list())
  escaped = if Int(symbol) < 128 { "\\{symbol}" } else { "{symbol}" }
  typed = each("", "<!-- a -->") + each("{symbol}", escaped, "&#{Int(symbol)};")
  stop = if symbol == '.' { "" } else { "." }
  expect written("In \{\{Musca domestica}}{typed} So.") == "In *Musca domestica* L{stop}{typed} So."
}

test "an unmarked name is flagged once, and left as it is" {
  name = each(
    "Apis mellifera",
    "Ap. mellifera",
    "apis mellifera",
    "APIS MELLIFERA",
    "Apis",
    "P. c-album",
  )
  text = each("In {name}.", "*{name}*", "# {name}", "![{name}](a.png)", "_{name}_'s")
  expect flagged(text) == ["\"{name}\" isn't marked"]
  expect written(text) == text
}

test "spacing and affixes don't hide an unmarked name" {
  gap = each("", "\n", "\r\n> ", "\u{a0}", "&nbsp;", `\ `, "* *")
  expect flagged(each("", "non-") + "A.{gap}mellifera") == [`"A. mellifera" isn't marked`]
  expect flagged("Apis-like, M. sexta-like")
    == [`"Apis-like" isn't marked`, `"M. sexta-like" isn't marked`]
}

test "an unlisted name is flagged by its genus, or by its italics" {
  expect flagged("Apis florea") == [`"Apis" isn't marked`]
  name = each("Culex pipiens", "C. pipiens")
  expect flagged("In *{name}*.")
    == ["\"{name}\" looks like a name, but isn't marked or in the species list"]
}

test "an unmarked subspecies is flagged even if its species isn't listed" {
  list = "genus,species\nBombus,terrestris audax\nBibio,marci"
  expect finished(`In B. terrestris audax, {{Bibio marci}} and {{Bibio marci}}`, list) == Finished {
    text: "In B. terrestris audax, *Bibio marci* and *Bi. marci*",
    warnings: [Finding { line: 1, column: 4, message: `"B. terrestris" isn't marked` }],
  }
}

test "other text isn't flagged" {
  expect flagged(each("@bee", "`Apis`", "<!-- Apis -->", "APIs", "Apistogramma", "B. mellifera"))
    == []
  expect flagged(each("Plan A.\n\nmellifera", "*cf. supra*")) == []
  expect flagged(each("*In vivo*", "*Ad libitum*", "*Wing kinematics*", "*Flight data here*")) == []
}

test "an unmarked genus takes the initial away in its own part alone" {
  other = each("Aedes", "A. aegypti", "*Anax junius*")
  expect written("In @bee, @bee, {other}") == "In *Apis dorsata*, *Ap. dorsata*, {other}"
  expect written("In @bee, @bee, ![{other}]") == "In *Apis dorsata*, *A. dorsata*, ![{other}]"
}

test "a genus that's joined to an unmarked species is seen too" {
  text = "In @bee, @bee, Aedes-Musca domestica"
  expect written(text) == "In *Apis dorsata*, *Ap. dorsata*, Aedes-Musca domestica"
  expect flagged(text) == [`"Aedes" isn't marked`, `"Musca domestica" isn't marked`]
}

test "a literal mark is written as it is, with no warning" {
  expect finished(`We thank {{!Vanessa}} Li.`)
    == Finished { text: "We thank Vanessa Li.", warnings: [] }
  expect written(`In @bee, @bee, {{!A. aegypti}}`) == "In *Apis dorsata*, *Ap. dorsata*, A. aegypti"
}

test "an author and year that are typed in italics are flagged" {
  expect flagged(each("*@moth (Linnaeus, 1763)*, Apis", "@moth *L.*, Apis"))
    == ["the naming author and year shouldn't be in italics", `"Apis" isn't marked`]
  expect flagged("*@moth* (Linnaeus, 1763)") == []
}

test "the names in an image's attributes are written and flagged" {
  text = "In @moth.\n![](a.png)\{alt=\"On @moth and Apis\"}\nFigure 1. On @moth."
  expect written(text)
    == "In {full_moth}.\n![](a.png)\{alt=\"On *Manduca sexta* and Apis\"}\nFigure 1. On {full_moth}."
  expect flagged(text) == [`"Apis" isn't marked`]
}

test "an entity, an escape or a typed dash is read as the character that it shows" {
  ending = each("&rsquo;s", "&#8217;s", `\'s`, "--plant")
  expect written("@moth{ending} flight, in @moth")
    == "*Manduca sexta*{ending} flight, in *M. sexta* (Linnaeus, 1763)"
  lead = each(". &#x201C;", "&hellip; ", ".\n\nFigure&#160;1 &ndash; Wing of ")
  expect written("In @bee{lead}@bee") == "In *Apis dorsata*{lead}*Apis dorsata*"
  expect flagged("A.&#160;mellifera") == [`"A. mellifera" isn't marked`]
}

test "a name between two comparisons is flagged, and takes the initial away" {
  text = each("a<b in Aedes aegypti, and c>d", "Re<Rc in Aedes aegypti but Re>Rc")
  expect flagged(text) == [`"Aedes aegypti" isn't marked`]
  expect written("In @bee, @bee, {text}") == "In *Apis dorsata*, *Ap. dorsata*, {text}"
}

test "a name in an image's description isn't the first mention" {
  expect written("![](a.png)\{fig-alt=\"On @moth\"}\n\nWe saw @moth.")
    == "![](a.png)\{fig-alt=\"On *Manduca sexta*\"}\n\nWe saw {full_moth}."
}

test "nothing runs on into the next item, cell or quotation" {
  before = each("a | b\n--|--\nx | wing\n", "We quote\n> ", "| 0.06(*) |\n|-|\n| ")
  expect written("In @bee.\n\n{before}@bee | 0.07(*)")
    == "In *Apis dorsata*.\n\n{before}*Apis dorsata* | 0.07(*)"
}

table Entry    | source: Str      | text: Str {
  name         | "@bee flies"     | "*Apis dorsata* flies"
  later_name   | "Wing of @bee"   | "Wing of *A. dorsata*"
  passage      | "*Wing of @bee*" | "*Wing of A. dorsata*"
  opening_star | "*Wild"          | "*Wild"
  closing_star | "wild*"          | "wild*"
  either_star  | "0.06(*)"        | "0.06(*)"
  underscore   | "wild(_)"        | "wild(_)"
}

test "each item or cell is written as it would be alone" (
  container: Container,
  entries: List<Entry>,
) {
  expect written("In @bee.\n\n" + container.around(entries.map(entry => "{entry.source}")))
    == "In *Apis dorsata*.\n\n" + container.around(entries.map(entry => "{entry.text}"))
}

test "math, LaTeX or an address doesn't hide the start of a sentence" {
  before = each(`.$^{12}$`, " at $x = 3.$", `.\citep[see][]{li}`, ": “See https://example.org/a.”")
  expect written("In @bee{before} @bee flies.") == "In *Apis dorsata*{before} *Apis dorsata* flies."
}

test "the main text introduces a name again after the abstract" {
  (first, second) = each(
    ("**Abstract**\n", "**Introduction**\n"),
    ("<h2>Abstract</h2>\n\n", "<h2>Methods</h2>\n\n"),
    ("# Abstract (250 words)\n", "# Methods\n"),
    ("**Abstract**\n\n**Background**\n\n", "**Introduction**\n\n"),
  )
  expect written("{first}In @bee.\n\n{second}In @bee.")
    == "{first}In *Apis dorsata*.\n\n{second}In *Apis dorsata*."
}

test "a name is flagged if it's half marked, cut twice, or joined to what follows" {
  (text, name) = each(
    (`{{Apis}} mellifera`, "Apis mellifera"),
    (`{{Apis mellifera}} carnica`, "Apis mellifera carnica"),
  )
  expect flagged(text) == ["\"{name}\" is only partly marked"]
  expect flagged("*A. m. carnica*, M. sexta12")
    == [`"A. m. carnica" isn't marked`, `"M. sexta12" isn't marked`]
  expect written("In @bee, @bee, *Acheta domesticus.*")
    == "In *Apis dorsata*, *Ap. dorsata*, *Acheta domesticus.*"
}

test "an author and year that are typed in a passage in italics aren't added later" {
  source = "*We saw {honeybee} Linnaeus, 1758 fly.* Then {honeybee} fed.\n\n"
    + "Figure 1. Wing of {honeybee}.\n"
  expect written(source)
    == "*We saw Apis mellifera Linnaeus, 1758 fly.* Then *A. mellifera* fed.\n\n"
      + "Figure 1. Wing of {full_honeybee}.\n"
  expect flagged(source) == ["the naming author and year shouldn't be in italics"]
}

test "a run-in Introduction ends the abstract" {
  source = "**Abstract.** We saw @moth.\n\n**Introduction.** We saw @moth.\n\n"
    + "*Methods.* We filmed @moth.\n"
  text = "**Abstract.** We saw {full_moth}.\n\n**Introduction.** We saw {full_moth}.\n\n"
    + "*Methods.* We filmed *M. sexta*.\n"
  expect finished(source) == Finished { text, warnings: [] }
}

test "a run-in Introduction may open a structured abstract" {
  source = "## Abstract\n\n**Introduction:** We saw @moth.\n\n**Methods:** We filmed @moth.\n\n"
    + "## Background\n\nWe saw @moth.\n"
  text = "## Abstract\n\n**Introduction:** We saw {full_moth}.\n\n"
    + "**Methods:** We filmed *M. sexta*.\n\n## Background\n\nWe saw {full_moth}.\n"
  expect finished(source) == Finished { text, warnings: [] }
}

const fragments = """
  ~ ~\n~\n\n~\r\n~# ~---\n~:::~ caption~Abstract~Figure 1~Fig~.~:~,~-~|~*~**~_~<i>~</i>~![~^[~[^1]~[~]
  ~(~)~`~$~\\~<!-- a -->~é~—~\u{feff}~Apis~A.~mellifera~e.g~al~2020~'s~>~\n```
  """

fn jumble(picks: [u8]) -> Text {
  choices = fragments.split('~').list()
  picks.map(pick => choices[Int(pick) % choices.size]).join("")
}

test "jumbled Markdown comes out as it went in, apart from its mark" (
  before: List<u8>,
  after: List<u8>,
) {
  plain = jumble(before) + jumble(after)
  marked = "{jumble(before)} \{\{Anax}} {jumble(after)}"
  drawn = each(plain, marked)
  source = drawn + "\n:::".repeat(drawn.count(":::"))  // That closes any div.
  result = finished(source, assorted_insects) catch marks.Mistakes(mistakes) {
    expect source.contains("```")
    expect mistakes.findings.map(finding => finding.message) == ["this code block isn't closed"]
    return
  }

  may_be_code = source.has('`') or source.has('$')
  may_be_in_italics = ["*", "_", "i>"].any(
    delimiter => jumble(before).contains(delimiter) and jumble(after).contains(delimiter)
  )
  expect result.text == source.replace(`{{Anax}}`, "*Anax*")
    or (may_be_in_italics and result.text == source.replace(`{{Anax}}`, "Anax"))
    or (may_be_code and result.text == source)

  // Whatever it was that hid the mark, its braces never reach the paper silently.
  expect result.warnings.count(warning => warning.message.contains("keeps its braces"))
    == result.text.count(`{{Anax}}`)
}
