// Tries added and typed authors in whole manuscripts.
import ./drafts { finished, flagged, full_honeybee, full_moth, honeybee, written }
import ./fixtures { credited_insects }
import ./manuscript { Finished }

// An added author

test "the author and year follow the first mention in each part" {
  expect written("# @moth\nIn @moth and @moth\n\nFig. 1. @moth")
    == "# *Manduca sexta*\nIn {full_moth} and *M. sexta*\n\nFig. 1. {full_moth}"
}

test "the author and year stay out of a passage in italics" {
  (open, close) = each(("*", "*"), ("_", "_"), ("<i>", "</i>"), ("***", "***"))
  expect written("{open}On @moth, too{close}, and in @moth")
    == "{open}On Manduca sexta, too{close}, and in *M. sexta* (Linnaeus, 1763)"
}

test "the author and year don't split a word" {
  ending = each("'s", "’s", "-like")
  expect written(each("@moth", "*@moth*") + "{ending} flight, in @moth")
    == "*Manduca sexta*{ending} flight, in *M. sexta* (Linnaeus, 1763)"
  expect written("In @moth–@bee pairs") == "In *Manduca sexta*–*Apis dorsata* pairs"
  expect written("'@moth' flew") == "'{full_moth}' flew"
}

expect written(`We flew {{Musca domestica}}.`) == "We flew *Musca domestica* L."

test "an authority shares the full stop past anything that doesn't show" {
  fly = `{{Musca domestica}}`
  expect written("In {each("*{fly}*", "_{fly}_", "<i>{fly}</i>")}.") == "In *Musca domestica* L."
  expect written("In **{fly}**.") == "In ***Musca domestica* L**."
  expect written("In {fly}") == "In *Musca domestica* L."
  gap = each(" ", ")", `\cite{a}`, "</td>")
  expect written("In {fly}{gap}.") == "In *Musca domestica* L.{gap}."
}

test "an authority keeps its full stop before a comma, a semicolon or a bracket" {
  source = "We kept @fly, a fly.\n\nFigure 1. Wing of @fly; from above.\n\n"
    + "Figure 2. A fly (@fly) at rest.\n\nFigure 3. Wake of @fly"
  expect finished(source.replace("@fly", `{{Musca domestica}}`) + ".\n")
    == Finished { text: source.replace("@fly", "*Musca domestica* L.") + "\n", warnings: [] }
}

test "an authority shares its full stop with no other punctuation, however that's typed" {
  symbol = each("!\"#$%&'()*+,-./:;<=>?@[\\]^_`\{|}~¡¿«»·§†‡‐‑–—−‘’“”…′，。".char_list())
  escaped = if Int(symbol) < 128 { "\\{symbol}" } else { "{symbol}" }
  typed = each("", "<!-- a -->") + each("{symbol}", escaped, "&#{Int(symbol)};")
  stop = if symbol == '.' { "" } else { "." }
  expect written("In \{\{Musca domestica}}{typed} So.") == "In *Musca domestica* L{stop}{typed} So."
}

// A typed author

test "an author and year that are typed after the mark aren't repeated" {
  typed = each(" (Linnaeus, 1763)", " (Linnaeus\n1763)", " L.,", " (L.)")
  expect written("@moth{typed} and @moth") == "*Manduca sexta*{typed} and *M. sexta*"
  expect written("@moth. Linnaeus (1763) saw it") == "{full_moth}. Linnaeus (1763) saw it"
}

test "an author and year that are typed in italics are flagged" {
  expect flagged(each("*@moth (Linnaeus, 1763)*, Apis", "@moth *L.*, Apis"))
    == ["the naming author and year shouldn't be in italics", `"Apis" isn't marked`]
  expect flagged("*@moth* (Linnaeus, 1763)") == []
}

test "an author and year that are typed in a passage in italics aren't added later" {
  source = "*We saw {honeybee} Linnaeus, 1758 fly.* Then {honeybee} fed.\n\n"
    + "Figure 1. Wing of {honeybee}.\n"
  expect written(source)
    == "*We saw Apis mellifera Linnaeus, 1758 fly.* Then *A. mellifera* fed.\n\n"
      + "Figure 1. Wing of {full_honeybee}.\n"
  expect flagged(source) == ["the naming author and year shouldn't be in italics"]
}

test "an author that's typed without the year isn't repeated" {
  source = `We kept {{Musca domestica}} Linnaeus, {{Episyrphus balteatus}} (De Geer) and `
    + `{{Anax junius}} (Drury). Only {{Anax junius}} ate {{Musca domestica}}.`
  text = "We kept *Musca domestica* Linnaeus, *Episyrphus balteatus* (De Geer) and "
    + "*Anax junius* (Drury). Only *A. junius* ate *M. domestica*."
  expect finished(source, credited_insects) == Finished { text, warnings: [] }
}

test "a citation of the author isn't the name's authority" {
  expect written(`We kept {{Drosophila hydei}} (Sturtevant, 1942).`, credited_insects)
    == "We kept *Drosophila hydei* Sturtevant, 1921 (Sturtevant, 1942)."
  expect written(`Figure 1. Wing of {{Anax junius}} (Drury et al., 2015).`, credited_insects)
    == "Figure 1. Wing of *Anax junius* (Drury, 1773) (Drury et al., 2015)."
  expect written(`Figure 2. In {{Anax junius}}, Drury found a spot.`, credited_insects)
    == "Figure 2. In *Anax junius* (Drury, 1773), Drury found a spot."
}

test "a typed author is treated as a typed L. is, in italics too" {
  author = each("Linnaeus", "L.")
  fly = `{{Musca domestica}}`
  (source, text) = each(
    ("{fly} *{author}*", "*Musca domestica* *{author}*"),
    ("{fly}&nbsp;(<i>{author}</i>)", "*Musca domestica*&nbsp;(<i>{author}</i>)"),
    ("*{fly} {author}*", "*Musca domestica {author}*"),
  )
  result = finished("We kept {source} and {fly}.", credited_insects)
  expect result.text == "We kept {text} and *M. domestica*."
  expect result.warnings.map(warning => warning.message)
    == ["the naming author and year shouldn't be in italics"]
}

test "an author and year that are typed just after a passage in italics aren't added later" {
  expect finished(
    `We kept *wild {{Anax junius}}* (Drury, 1773) and {{Anax junius}}.`,
    credited_insects,
  ) == Finished { text: "We kept *wild Anax junius* (Drury, 1773) and *A. junius*.", warnings: [] }
}

test "a typed author counts in its own part alone" {
  expect written(`We kept {{Anax junius}} (Drury). ![{{Anax junius}}](a.png)`, credited_insects)
    == "We kept *Anax junius* (Drury). ![*Anax junius* (Drury, 1773)](a.png)"
  expect written(`<figcaption>{{Anax junius}}</figcaption> Drury saw it.`, credited_insects)
    == "<figcaption>*Anax junius* (Drury, 1773)</figcaption> Drury saw it."
}

fn typed_in(text: Str, listed: Str = "(Drury, 1773)") -> Typed { find_typed(listed, split(text)) }

expect typed_in(each(" Drury", " Drury. 2015 was", " (Drury) 2000 times", " Drury (1500 flies)"))
  == :author

expect typed_in(each("", " Drury's wing", " Drury-Li", " Druryi", " drury", " [@Drury]"))
  == :nothing

expect typed_in(each(" (Drury & Li, 2015)", " (Drury, Li and Wu 2015)")) == :nothing
expect typed_in(" (Drury, De Geer & Li, 2015)") == :nothing
expect typed_in(" Drury and Li (2015) kept") == :author
expect typed_in(`, {{Anax}} Drury, 1773`) == :nothing
expect typed_in("</td><td>Drury") == :nothing
expect typed_in(" Drury<sup>12</sup>") == :author
expect typed_in(", Drury, 1773") == :author_and_year

test "the list may have an initial, or no year" {
  expect typed_in(each(" L.", " Linnaeus"), listed: each("L.", "L., 1758", "Linnaeus")) == :author
  expect typed_in(" Linnaeus, 1758", listed: each("L.", "Linnaeus")) == :author_and_year
  expect typed_in(" (Linnaeus et al.)", listed: "Linnaeus") == :nothing
  expect typed_in(" (L = 5 mm)", listed: each("L.", "L., 1758", "1758")) == :nothing
  expect typed_in(", L.", listed: "L.") != :nothing
}

// An authority as it's listed, and its author as someone would type it.
table Author  | listed: Str                      | typed: Str {
  plain       | "Linnaeus, 1775"                 | "Linnaeus"
  bracketed   | "(Drury, 1775)"                  | "Drury"
  two_words   | "(De Geer 1775)"                 | "De\nGeer"
  initials    | "O.F. Müller, 1775"              | "O. F. Müller"
  apostrophe  | "d'Orbigny, [1775]"              | "d’Orbigny"
  hyphenated  | "Robineau-Desvoidy, 1775"        | "Robineau-Desvoidy"
  pair        | "(Denis & Schiffermüller, 1775)" | "Denis & Schiffermüller"
  entity      | "(Denis & Schiffermüller, 1775)" | "Denis &amp; Schiffermüller"
  spelled_and | "(Denis & Schiffermüller, 1775)" | "Denis and Schiffermüller"
  three       | "Li, Wu and Xu, 1775"            | "Li, Wu & Xu"
  many        | "Smith et al., 1775"             | "Smith et al."
  shortened   | "Fabr., 1775"                    | "Fabr."
  spelled_out | "L., 1775"                       | "Linnaeus"
  capitals    | "Müller, 1775"                   | "MÜLLER"
}

fn Author.list(self) -> Text { "genus,species,authority\nAnax,junius,\"{@listed}\"" }

// What's between the mark and the author.
table Gap   | text: Str        | is_just_spacing: Bool {
  space     | " "              | true
  line      | "\r\n  "         | true
  quotation | "\n> "           | true
  entity    | "&nbsp;"         | true
  comment   | "\n<!-- a -->\n" | true
  full_stop | ". "             | false
  comma     | ", "             | false
  word      | " as "           | false
  paragraph | "\n \n"          | false
  item      | "\n* "           | false
  cell      | " | "            | false
  html_cell | "</td>\n<td>"    | false
  citation  | ` \cite{a} `     | false
}

table Wrapper | open: Str | close: Str {
  bare        | ""        | ""
  round       | "("       | ")"
  square      | "["       | "]"
  bold        | "(**"     | "**)"
  span        | "<span>"  | "</span>"
}

table Date    | text: Str        | is_citation: Bool {
  absent      | ""               | false
  listed      | ", 1775"         | false
  another     | ", 1942"         | true
  lettered    | " 1942a"         | true
  bracketed   | " (2015)"        | true
  others      | " et al."        | true
  others_year | " *et al.* 1775" | true
}

table Ending  | text: Str {
  conjunction | " and"
  family      | " (Diptera: Muscidae) and"
  source      | " (Jones, 2015) and"
  clause      | ", and Jones (2015) kept"
  count       | ", 200 of them, and"
  season      | " in 2019, and"
}

test "the listed authority is added unless it's typed as the name's own" (
  author: Author,
  gap: Gap,
  wrapper: Wrapper,
  date: Date,
  ending: Ending,
) {
  // With the listed year, an author needn't be so close to the mark.
  year = if date is :listed and not gap.is_just_spacing { "" } else { date.text }
  typed = "{gap.text}{wrapper.open}{author.typed}{year}{wrapper.close}{ending.text}"
  added = if gap.is_just_spacing and not date.is_citation { "" } else { " {author.listed}" }
  expect finished("We kept \{\{Anax junius}}{typed} \{\{Anax junius}}.", author.list())
    == Finished { text: "We kept *Anax junius*{added}{typed} *A. junius*.", warnings: [] }
}

expect typed_in(" M&uuml;ller, 1775", listed: "Müller, 1775") == :author_and_year

test "the authority isn't lost to text that only looks like it" {
  following = each(" (L. Smith, pers. comm.)", "\n\nLinnaeus (1763) saw it.", "</td><td>wild")
  expect written("In \{\{Manduca sexta}}{following}", credited_insects)
    == "In *Manduca sexta* (Linnaeus, 1763){following}"
}

test "an authority with initials or in capitals isn't doubled" {
  typed = each("(D. Drury, 1773)", "(DRURY, 1773)")
  expect written("In \{\{Anax junius}} {typed}", credited_insects) == "In *Anax junius* {typed}"
}

expect finished(`In {{Anax junius}} (Drury, *1773*)`, credited_insects).warnings
    .map(warning => warning.column)
  == [29]

test "nothing past the end of a paragraph, an item or a caption is the name's authority" (
  author: Author,
  date: Date,
) {
  end = each("\n\n", "\n- ", "\n* ", "\n# ", "</p><p>", "</li><li>", "</figcaption>")
  following = "{end}{author.typed}{date.text}"
  expect written("In \{\{Anax junius}}{following}", author.list())
    == "In *Anax junius* {author.listed}{following}"
}

test "a typed authority is flagged wherever its italics begin" (
  author: Author,
  is_author_slanted: Bool,
  is_year_slanted: Bool,
) {
  name = if is_author_slanted { "*{author.typed}*" } else { "{author.typed}" }
  typed = " ({each("", "D. ", "J.C. ")}{name}, {if is_year_slanted { "_1775_" } else { "1775" }})"
  result = finished("In \{\{Anax junius}}{typed} *in vivo*", author.list())
  expect result.text == "In *Anax junius*{typed} *in vivo*"
  expect result.warnings.size == if is_author_slanted or is_year_slanted { 1 } else { 0 }
}

test "an initial that begins someone's name in brackets isn't the author" {
  listed = each("Linnaeus, 1758", "L.", "L., 1758")
  expect typed_in(each(" (L. Smith, unpublished)", " (L. M. Li)", " [L.M. Li]"), listed) == :nothing
  expect typed_in(each(" (L.) Smith", " L. Smith found", " (L.; Diptera)"), listed) == :author
}

expect flagged(`In {{Anax junius}} Smith *et al.*, 1775`, Author.many.list()) == []
expect finished(`In {{Musca domestica}} L., *1758*`, credited_insects).warnings.size == 1

test "an authority that's joined to its mark isn't added later" {
  typed = each("Drury", "Drury, 1773", "–Drury, 1773")
  expect written("In \{\{Anax junius}}{typed} and \{\{Anax junius}}", credited_insects)
    == "In *Anax junius*{typed} and *A. junius*"
}
