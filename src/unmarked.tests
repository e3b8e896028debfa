// Tries each way of leaving a name unmarked, and what that takes from the marked names.
import server/scenarios { CommandResult }
import ./commands { expect_run }
import ./drafts { finished, flagged, honeybee, source_of, written }
import ./findings { Finding }
import ./fixtures { flying_insects, mosquitoes, rivals }
import ./manuscript { Finished }

test "an unmarked name is flagged once, and left as it is" {
  name = each(
    "Apis mellifera",
    "Ap. mellifera",
    "apis mellifera",
    "APIS MELLIFERA",
    "Apis",
    "P. c-album",
  )
  text = each("In {name}.", "*{name}*", "# {name}", "![{name}](a.png)", "_{name}_'s")
  expect flagged(text) == ["\"{name}\" isn't marked"]
  expect written(text) == text
}

test "spacing and affixes don't hide an unmarked name" {
  gap = each("", "\n", "\r\n> ", "\u{a0}", "&nbsp;", `\ `, "* *")
  expect flagged(each("", "non-") + "A.{gap}mellifera") == [`"A. mellifera" isn't marked`]
  expect flagged("Apis-like, M. sexta-like")
    == [`"Apis-like" isn't marked`, `"M. sexta-like" isn't marked`]
}

test "an unlisted name is flagged by its genus, or by its italics" {
  expect flagged("Apis florea") == [`"Apis" isn't marked`]
  name = each("Culex pipiens", "C. pipiens")
  expect flagged("In *{name}*.")
    == ["\"{name}\" looks like a name, but isn't marked or in the species list"]
}

test "an unmarked subspecies is flagged even if its species isn't listed" {
  list = "genus,species\nBombus,terrestris audax\nBibio,marci"
  expect finished(`In B. terrestris audax, {{Bibio marci}} and {{Bibio marci}}`, list) == Finished {
    text: "In B. terrestris audax, *Bibio marci* and *Bi. marci*",
    warnings: [Finding { line: 1, column: 4, message: `"B. terrestris" isn't marked` }],
  }
}

test "other text isn't flagged" {
  expect flagged(each("@bee", "`Apis`", "<!-- Apis -->", "APIs", "Apistogramma", "B. mellifera"))
    == []
  expect flagged(each("Plan A.\n\nmellifera", "*cf. supra*")) == []
  expect flagged(each("*In vivo*", "*Ad libitum*", "*Wing kinematics*", "*Flight data here*")) == []
}

test "an unmarked genus takes the initial away in its own part alone" {
  other = each("Aedes", "A. aegypti", "*Anax junius*")
  expect written("In @bee, @bee, {other}") == "In *Apis dorsata*, *Ap. dorsata*, {other}"
  expect written("In @bee, @bee, ![{other}]") == "In *Apis dorsata*, *A. dorsata*, ![{other}]"
}

test "each way of leaving a name unmarked takes the initial away in its part" with scenarios {
  draft = """
    We saw @mosquito, and the wake of @mosquito and *A. mellifer*a.

    Figure 1. Wings of @mosquito, and the wake of @mosquito and A. m. carnica.

    Figure 2. Wings of @mosquito, and the wake of @mosquito and \{\{!Apis}}.

    Figure 3. Wings of @mosquito, and the wake of @mosquito and \{\{Apis}} mellifera.

    """
  stdout = """
    We saw *Aedes aegypti*, and the wake of *Ae. aegypti* and *A. mellifer*a.

    Figure 1. Wings of *Aedes aegypti*, and the wake of *Ae. aegypti* and A. m. carnica.

    Figure 2. Wings of *Aedes aegypti*, and the wake of *Ae. aegypti* and Apis.

    Figure 3. Wings of *Aedes aegypti*, and the wake of *Ae. aegypti* and *Apis* mellifera.

    """
  stderr = "-:1:66: warning: \"A. mellifera\" isn't marked\n"
    + "-:3:77: warning: \"A. m. carnica\" isn't marked\n"
    + "-:7:77: warning: \"Apis mellifera\" is only partly marked\n"
  expect_run(source_of(draft), flying_insects, CommandResult { exit_code: 1, stdout, stderr })
}

test "a genus that's joined to an unmarked species is seen too" {
  text = "In @bee, @bee, Aedes-Musca domestica"
  expect written(text) == "In *Apis dorsata*, *Ap. dorsata*, Aedes-Musca domestica"
  expect flagged(text) == [`"Aedes" isn't marked`, `"Musca domestica" isn't marked`]
}

test "a name between two comparisons is flagged, and takes the initial away" {
  text = each("a<b in Aedes aegypti, and c>d", "Re<Rc in Aedes aegypti but Re>Rc")
  expect flagged(text) == [`"Aedes aegypti" isn't marked`]
  expect written("In @bee, @bee, {text}") == "In *Apis dorsata*, *Ap. dorsata*, {text}"
}

test "a name is flagged if it's half marked, cut twice, or joined to what follows" {
  (text, name) = each(
    (`{{Apis}} mellifera`, "Apis mellifera"),
    (`{{Apis mellifera}} carnica`, "Apis mellifera carnica"),
  )
  expect flagged(text) == ["\"{name}\" is only partly marked"]
  expect flagged("*A. m. carnica*, M. sexta12")
    == [`"A. m. carnica" isn't marked`, `"M. sexta12" isn't marked`]
  expect written("In @bee, @bee, *Acheta domesticus.*")
    == "In *Apis dorsata*, *Ap. dorsata*, *Acheta domesticus.*"
}

fn expect_flagged(text: Str) {
  result = finished("In @mosquito, @mosquito, {text}")
  expect result.warnings.size == 1
  expect result.text.starts_with("In *Aedes aegypti*, *Ae. aegypti*, ")
}

table Typing     | text: Str {
  species        | "Apis mellifera"
  short          | "A. mellifera"
  subspecies     | "A. mellifera carnica"
  short_species  | "Apis m. carnica"
  both_short     | "A. m. carnica"
  unspaced       | "A.m.carnica"
  marked_genus   | `{{Apis}} mellifera`
  marked_species | `{{A. mellifera}} carnica`
}

table Suffix | text: Str {
  absent     | ""
  word       | "-like"
  words      | "-wing-shaped"
  citation   | "12"
  citations  | "3-5"
  possessive | "’s"
}

test "a listed name is flagged once unless all of it is marked" (typing: Typing, suffix: Suffix) {
  star = each("", "*")
  expect_flagged("{star}{typing.text.replace(" ", each(" ", "\n"))}{suffix.text}{star} flies")
}

test "an unlisted name is flagged whatever punctuation is in its italics" {
  expect_flagged("*{each("", "(", "“")}Acheta domesticus{each("", ".", ",", ").", "”")}* flies")
}

test "other words after a mark or an initial aren't flagged" {
  text = each(
    `{{Apis}} sexta`,
    `{{Apis mellifera}}<sup>1</sup>`,
    `{{Apis}} 20 times`,
    `{{Apis}}. Mellifera`,
    `{{Apis dorsata}} carnica`,
    `{{Apis mellifera}} mellifera`,
    "A. d. carnica",
    "*Acheta domesticus, too*",
  )
  expect flagged(text) == []
}

test "a run-in heading in italics isn't taken for a name" {
  text = each("", "It flew.\n\n") + each("*Data analysis.*", "<i>Visual stimuli:</i>") + " We used"
  expect flagged(text) == []
}

test "a name with its listed abbreviation is flagged, and takes the initial away" {
  (typed, name) = each(
    ("Cx. pipiens", "Cx. pipiens"),
    ("*Cx.\npipiens*", "Cx. pipiens"),
    ("non-Cx. pipiens molestus", "Cx. pipiens"),
    ("CX. PIPIENS", "CX. PIPIENS"),
    ("Cx. p. molestus", "Cx. p. molestus"),
  )
  list = mosquitoes + "\nChironomus,riparius,,,,"
  midges = `In {{C. riparius}}, {{C. riparius}}, `
  result = finished(midges + typed, list)
  expect result.text == "In *Chironomus riparius*, *Ch. riparius*, {typed}"
  expect result.warnings.map(warning => warning.message) == ["\"{name}\" isn't marked"]
  expect finished("{midges}\{\{!{typed}}}", list) == Finished { ..result, warnings: [] }
}

test "an unlisted name counts for the genus that lists its abbreviation" with scenarios {
  (blowfly, dragonfly) = (`{{Calliphora vicina}}`, `{{Anax junius}}`)
  input = """
    Figure 2. Wings of {blowfly}, and the wake of {blowfly} and *Cx. modestus*.

    Figure 3. Wings of {dragonfly} and {honeybee}, and the wake of {dragonfly} and *An. stephensi*.
    """
  stdout =
    "Figure 2. Wings of *Calliphora vicina*, and the wake of *Ca. vicina* and *Cx. modestus*.\n\n"
      + "Figure 3. Wings of *Anax junius* and *Apis mellifera*, and the wake of *Anax junius* and "
      + "*An. stephensi*."
  complaint = "looks like a name, but isn't marked or in the species list"
  stderr = "-:1:86: warning: \"Cx. modestus\" {complaint}\n"
    + "-:3:97: warning: \"An. stephensi\" {complaint}\n"
  expect_run(input, rivals, CommandResult { exit_code: 1, stdout, stderr })
}

test "an unmarked name is seen if its full stop is outside the italics" with scenarios {
  input = """
    Of \{\{Anax junius}}, {honeybee} and \{\{Anax junius}}, unlike *An*. *gambiae*.

    Figure 1. Wings of \{\{Calliphora vicina}}, and the wake of \{\{Calliphora vicina}} and <i>Cx</i>. <i>pipiens</i>.
    """
  stdout = "Of *Anax junius*, *Apis mellifera* and *Anax junius*, unlike *An*. *gambiae*.\n\n"
    + "Figure 1. Wings of *Calliphora vicina*, and the wake of *Ca. vicina* and "
    + "<i>Cx</i>. <i>pipiens</i>."
  stderr = "-:1:69: warning: \"An. gambiae\" isn't marked\n"
    + "-:3:88: warning: \"Cx. pipiens\" isn't marked\n"
  expect_run(input, rivals, CommandResult { exit_code: 1, stdout, stderr })
}

// Each takes letters from one of the marked names in `expect_seen`. A bar is a place where italics
// may open or close.
table Forgotten  | pieces: Str             | is_listed: Bool | later: Str {
  listed_letters | "An|.| |gambiae"        | true            | "*Anax junius*, *C. vicina*"
  initial        | "C|.| |pipiens"         | true            | "*An. junius*, *Ca. vicina*"
  subspecies     | "Cx|.| |p|.| |molestus" | true            | "*An. junius*, *Ca. vicina*"
  unlisted       | "An|.| |stephensi"      | false           | "*Anax junius*, *C. vicina*"
  other_unlisted | "Cx|.| |modestus"       | false           | "*An. junius*, *Ca. vicina*"
  unknown_genus  | "Z|.| |cucurbitae"      | false           | "*An. junius*, *C. vicina*"
}

fn expect_seen(name: Forgotten, typed: Str) {
  marks = `{{Anax junius}}, {{Calliphora vicina}}`
  source = "Of \{\{Apis}}, {marks}, and of {marks}, unlike{each(" ", "\n")}{typed} in flight."
  result = finished(source, rivals + "\nCulex,pipiens molestus,,")
  complaint = if name.is_listed {
    "isn't marked"
  } else {
    "looks like a name, but isn't marked or in the species list"
  }

  expect result.warnings.map(warning => warning.message)
    == ["\"{name.pieces.replace("|", "")}\" {complaint}"]
  expect result.text.contains("and of {name.later}, unlike")
}

// What becomes of the italics at the start of a piece.
type Switch = goes_on | opens | closes

test "an abbreviated name is seen wherever its italic tags open and close" (
  name: Forgotten,
  switches: [Switch; 7],
) {
  var typed = "", is_open = false, has_word_in_italics = false
  for at, piece in name.pieces.split('|').list() {
    if switches[at] is not :goes_on {
      if is_open { typed.add("</i>") }
      is_open = switches[at] is :opens
      if is_open { typed.add("<i>") }
    }

    typed.add(piece)
    if is_open and piece[0].is_letter() { has_word_in_italics = true }
  }

  // Only its italics give an unlisted name away.
  if name.is_listed or has_word_in_italics {
    expect_seen(name, typed + if is_open { "</i>" } else { "" })
  }
}

test "an abbreviated name is seen in each kind of italics" (name: Forgotten) {
  (open, close) = each(("*", "*"), ("_", "_"), ("***", "***"), ("<em><b>", "</b></em>"))
  (stop, ending) = each(
    (". ", close),
    (". ", ",{close}"),
    ("{close}. {open}", close),
    ("{close}.{open}", close),
    ("{close}.\n{open}", close),
    (".{close} {open}", close),
    ("{close}. ", ""),
  )
  expect_seen(name, open + name.pieces.replace("|.| |", stop) + ending)
}

test "an abbreviated name is seen if its italics miss some letters" (name: Forgotten) {
  (open, close) = each(("*", "*"), ("<i>", "</i>"))
  words = name.pieces.replace("|", "")
  at = each(1..words.size)
  if not words[at - 1].is_letter() or not words[at].is_letter() { return }
  (before, after) = (words[..at], words[at..])
  expect_seen(name, each("{open}{before}{close}{after}", "{before}{open}{after}{close}"))
}

test "a word that's run into a name's italics doesn't hide it" {
  expect_flagged(each("*A. mellifera*was", "*A. m. carnica*was", "wild*A. mellifera*"))
}

test "a citation's number after the italics isn't part of the name" {
  expect_seen(:listed_letters, "*An. gambiae*12")
}

test "italics on either side of a full stop needn't be a name" {
  text = each(
    "Li (2020) *Nature*. doi:10.1038/a",
    "Li, A. *et al.* and Wu, B. *submitted*",
    "At speed *U*. *t* is the time",
    "In *An*. and *Cx*. alike",
    "In An. stephensi",
    "*Flight of An*. *stephensi*",
    "*An*. *stephensi in flight*",
    "*An*.\n\n*gambiae*",
  )
  expect flagged(text, rivals) == []
}
