import ./drafts { finished, flagged, written }
import ./fixtures { assorted_insects }

test "the forms follow the paragraphs when they're rearranged" {
  first = `We caught {{Aedes aegypti}}.`
  second = `We flew {{A. aegypti}}.`
  expect written("{first}\n\n{second}") == "We caught *Aedes aegypti*.\n\nWe flew *A. aegypti*."
  expect written("{second}\n\n{first}") == "We flew *Aedes aegypti*.\n\nWe caught *A. aegypti*."
}

test "a familiar name is in full at the start of a sentence" {
  expect written("In @bee. @bee and @bee") == "In *Apis dorsata*. *Apis dorsata* and *A. dorsata*"
}

test "each part introduces its own names, and has its own abbreviations" {
  ending = each("\n", "\r\n")
  source = """
    # On @bee
    ## Abstract
    In @bee and @bee.
    ## Methods
    In @bee and @bee.

    Figure 1. In @mosquito and @mosquito.

    In @mosquito, @mosquito and @bee.
    """
  expected = """
    # On *Apis dorsata*
    ## Abstract
    In *Apis dorsata* and *A. dorsata*.
    ## Methods
    In *Apis dorsata* and *Ap. dorsata*.

    Figure 1. In *Aedes aegypti* and *A. aegypti*.

    In *Aedes aegypti*, *Ae. aegypti* and *Ap. dorsata*.
    """
  expect written(source.replace("\n", ending)) == expected.replace("\n", ending)
}

test "an entity, an escape or a typed dash is read as the character that it shows" {
  ending = each("&rsquo;s", "&#8217;s", `\'s`, "--plant")
  expect written("@moth{ending} flight, in @moth")
    == "*Manduca sexta*{ending} flight, in *M. sexta* (Linnaeus, 1763)"
  lead = each(". &#x201C;", "&hellip; ", ".\n\nFigure&#160;1 &ndash; Wing of ")
  expect written("In @bee{lead}@bee") == "In *Apis dorsata*{lead}*Apis dorsata*"
  expect flagged("A.&#160;mellifera") == [`"A. mellifera" isn't marked`]
}

const fragments = """
  ~ ~\n~\n\n~\r\n~# ~---\n~:::~ caption~Abstract~Figure 1~Fig~.~:~,~-~|~*~**~_~<i>~</i>~![~^[~[^1]~[~]
  ~(~)~`~$~\\~<!-- a -->~é~—~\u{feff}~Apis~A.~mellifera~e.g~al~2020~'s~>~\n```
  """

fn jumble(picks: [u8]) -> Text {
  choices = fragments.split('~').list()
  picks.map(pick => choices[Int(pick) % choices.size]).join("")
}

test "jumbled Markdown comes out as it went in, apart from its mark" (
  before: List<u8>,
  after: List<u8>,
) {
  plain = jumble(before) + jumble(after)
  marked = "{jumble(before)} \{\{Anax}} {jumble(after)}"
  drawn = each(plain, marked)
  source = drawn + "\n:::".repeat(drawn.count(":::"))  // That closes any div.
  result = finished(source, assorted_insects) catch Mistakes(mistakes) {
    expect source.contains("```")
    expect mistakes.findings.map(finding => finding.message) == ["this code block isn't closed"]
    return
  }

  may_be_code = source.has('`') or source.has('$')
  may_be_in_italics = ["*", "_", "i>"].any(
    delimiter => jumble(before).contains(delimiter) and jumble(after).contains(delimiter)
  )
  expect result.text == source.replace(`{{Anax}}`, "*Anax*")
    or (may_be_in_italics and result.text == source.replace(`{{Anax}}`, "Anax"))
    or (may_be_code and result.text == source)

  // Whatever it was that hid the mark, its braces never reach the paper silently.
  expect result.warnings.count(warning => warning.message.contains("keeps its braces"))
    == result.text.count(`{{Anax}}`)
}
