import ./drafts { finished, read_draft }
import ./fixtures { assorted_insects }
import ./marks
import ./tokens as lexer

fn kinds(text: Str) -> List<Kind> { split(lexer.split(text)).map(block => block.kind) }

expect kinds(each("", " \n\n", "```\n# code\n```\n", "<!--\n# Abstract\n-->")) == []

test "a blank line or a code block ends a paragraph, and a comment doesn't" {
  expect kinds(each("a\nb\n \nc", "a\r\n\r\nb", "a\n~~~\nx\n~~~\nb")) == [:paragraph, :paragraph]
  expect kinds("a\n<!-- b -->\nc") == [:paragraph]
}

test "a heading has hashes or an underline, or is a line in bold" {
  expect kinds("a\n## 1. *Wing* Beat \{#sec:a}\nb")
    == [:paragraph, :heading(2, "wing beat"), :paragraph]
  expect kinds(each("\u{feff}# Bees", "Bees\n====")) == [:heading(1, "bees")]
  expect kinds("Bees\n----\nb") == [:heading(2, "bees"), :paragraph]
  expect kinds("**Bees**\n\nAbstract") == [:heading(7, "bees"), :heading(7, "abstract")]
  expect kinds(each("#1 bee", "**Bees fly.**", "**a** or **b**", "**Fig. 1 Bees**")) == [:paragraph]
}

test "a footnote includes its indented paragraphs" {
  expect kinds("a[^1]\n[^1]: b\n\n    c\n\nd") == [:paragraph, :footnote, :footnote, :paragraph]
}

expect kinds("[^1] a\n###### b\n####### c") == [:paragraph, :heading(6, "b"), :paragraph]

expect kinds("::: \{#a .Caption}\nb\n:::")
  == [:div_start(["#a", "caption"], false), :paragraph, :div_end]

test "each entry of the metadata is a block" {
  expect kinds("---\ntitle: a\nabstract: |\n  b\n\n  c\n---\nd")[1..]
    == [:metadata("title"), :metadata("abstract"), :paragraph]
  expect kinds("---\n\na\n\n---") == [:paragraph, :paragraph, :paragraph]
}

// `part` is empty unless the line opens a div that stands alone.
table DivLine    | text: Str                         | opens: Bool | part: Str {
  caption        | "::: caption"                     | true        | "caption"
  abstract       | `:::: {#a .Abstract} ::::`        | true        | "abstract"
  figure_caption | `::: {#fig-a .caption}`           | true        | "caption"
  figure         | `::: {#fig-a}`                    | true        | ""
  note           | "::: note"                        | true        | ""
  close          | ":::"                             | false       | ""
  long_close     | "::::: \r"                        | false       | ""
  prose          | "Wings.\n"                        | false       | ""
  code           | "```\n::: caption\n:::\n:::\n```" | false       | ""
  comment        | "<!-- a\n::: abstract\n-->"       | false       | ""
  bad_mark       | `{{Culex}}`                       | false       | ""
}

test "each caption or abstract that's never closed is an error, among any others" (
  lines: List<DivLine>,
) {
  var draft = ""
  for at, line in lines {
    var depth = 1
    for later in lines[at + 1..] {
      if later.opens { depth += 1 }
      if later is :close | :long_close { depth -= 1 }
      if depth == 0 { break }
    }

    if line.part != "" and depth > 0 { draft.add("‹this {line.part} isn't closed›") }
    if line is :bad_mark { draft.add(`‹"Culex" isn't in the species list›`) }
    draft.add("{line.text}\n")
  }

  source = read_draft(draft)
  if source.warnings.is_empty() {
    expect finished(source.text, assorted_insects) == source
  } else {
    expect finished(source.text, assorted_insects) fails marks.Mistakes {
      findings: source.warnings,
    }
  }
}
