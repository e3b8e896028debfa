// Tries each way of setting out keywords or a running title, ahead of the running text.
import server/scenarios { CommandResult }
import ./commands { expect_run }
import ./drafts { expect_forms, source_of, with_forms }
import ./fixtures { flying_insects, rivals }

test "keywords and running titles under their labels aren't first mentions" with scenarios {
  draft = """
    ## Abstract

    We saw @first.

    Key-words: flight, @aside

    **Short title**

    Flight of @aside

    ## Running title

    Flight of @aside

    ## Keywords

    - flight
    - male @aside

    We saw @first and fed @later.
    """
  expect_run(source_of(draft), rivals, CommandResult { stdout: with_forms(draft) })
}

table Words     | text: Str {
  keywords      | "Keywords"
  spaced        | "KEY WORDS"
  hyphenated    | "Key-words"
  index_terms   | "Index Terms"
  running_title | "Running title"
  running_head  | "Running Head"
  short_title   | "Short title"
}

table Setting   | open: Str | close: Str {
  heading       | "## "     | "\n\n"
  tight_heading | "### **"  | ":**\n"
  numbered      | "# 2. "   | " (at most 6) \{.unnumbered}\n\n"
  underlined    | ""        | "\n---\n"
  tagged        | "<h2>"    | "</h2>\n"
  plain         | ""        | "\r\n\r\n"
  colon         | ""        | ":\n\n<!-- a -->\n\n"
  bold          | "**"      | "**\n\n"
  bold_colon    | "**"      | ":**\n\n"
  italic        | "*"       | ".*\n\n"
  attached      | "**"      | "**\n"
}

table Body   | text: Str {
  paragraph  | "flight, @aside"
  lines      | "Flight of @aside.\nWake of @aside"
  bold_line  | "**Flight**\nof @aside"
  list       | "- flight\n- male @aside"
  loose_list | "* male @aside\n\n* flight\n\n* female @aside"
  numbers    | "1. flight\n\n2. male @aside"
  nested     | "- moths\n\n  - male @aside\n\n  and female @aside\n\n- young @aside"
}

data Aside { words: Words, setting: Setting, body: Body }

test "keywords and running titles take nothing from the running text" (asides: List<Aside>) {
  front = asides
    .map(
      aside => "{aside.setting.open}{aside.words.text}{aside.setting.close}{aside.body.text}\n\n"
    )
    .join("")
  expect_forms("{front}We saw @first and @later.\n\n{front}We fed @later.")
  expect_forms("## Abstract\n\nWe saw @first.\n\n{front}## Introduction\n\nWe saw @first.")
}

test "each label may come before its text, which is then all that it takes" (words: Words) {
  line = each("{words.text}: ", "**{words.text}.** ", "*{words.text}*—", "## {words.text}: ")
  expect_forms("{line}male @aside\n\nWe saw @first.")
}

test "a label's text may be in a div of its own" {
  expect_forms("## Keywords\n\n::: \{custom-style=\"Terms\"}\nmale @aside\n:::\n\nWe saw @first.")
}

test "a label's text ends with its paragraph or list" {
  text =
    each("flight\n\n- In", "- flight\n\n1. In", "- flight\n\n+ In", "- flight\n\n## Methods\n- In")
  expect_forms("## Keywords\n\n{text} @first.")
}

test "a label with no text takes nothing that begins something else" {
  next = each(
    "## Methods\n\nIn @first.",
    "**Methods**\n\nIn @first.",
    "**Introduction**\nIn @first.",
    "**Introduction.** In @first.",
    "Abstract: In @first.",
    "Figure 1. In @first.",
    "Figure 1.\n\nIn @first.",
    "::: abstract\nIn @first.\n:::",
    "::: \{#fig-a}\nIn @first.\n:::",
    "<figcaption>\nIn @first.\n</figcaption>",
  )
  expect_forms("## Keywords\n\n{next}")
}

test "other words aren't such a label" {
  text = each("## Keywords in searches", "Index terms were chosen.", "- Keywords", "## Title")
  expect_forms("{text}\n\nWe saw @first.")
}

test "Key-words or Index Terms in bold is still a heading, which ends an abstract" {
  label = each("**Key-words**\n\nmale @aside", "**Index Terms—male @aside too**")
  expect_forms("**Abstract**\n\nWe saw @first.\n\n{label}\n\nWe saw @first.")
}

test "Keywords in bold doesn't end an abstract, but Key-words does" with scenarios {
  draft = """
    **Abstract**

    We saw @moth.

    **Keywords**

    male @moth

    We fed @moth.

    **Key-words**

    male @moth

    We kept @moth.

    """
  stdout = """
    **Abstract**

    We saw *Manduca sexta* (Linnaeus, 1763).

    **Keywords**

    male *Manduca sexta*

    We fed *M. sexta*.

    **Key-words**

    male *Manduca sexta*

    We kept *Manduca sexta* (Linnaeus, 1763).

    """
  expect_run(source_of(draft), flying_insects, CommandResult { stdout })
}
