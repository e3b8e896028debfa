import ./tokens as lexer

fn kinds(text: Str) -> List<Kind> { split(lexer.split(text)).map(block => block.kind) }

expect kinds(each("", " \n\n", "```\n# code\n```\n", "<!--\n# Abstract\n-->")) == []

test "a blank line or a code block ends a paragraph, and a comment doesn't" {
  expect kinds(each("a\nb\n \nc", "a\r\n\r\nb", "a\n~~~\nx\n~~~\nb")) == [:paragraph, :paragraph]
  expect kinds("a\n<!-- b -->\nc") == [:paragraph]
}

test "a heading has hashes or an underline, or is a line in bold" {
  expect kinds("a\n## 1. *Wing* Beat \{#sec:a}\nb")
    == [:paragraph, :heading(2, "wing beat"), :paragraph]
  expect kinds(each("\u{feff}# Bees", "Bees\n====")) == [:heading(1, "bees")]
  expect kinds("Bees\n----\nb") == [:heading(2, "bees"), :paragraph]
  expect kinds("**Bees**\n\nAbstract") == [:heading(7, "bees"), :heading(7, "abstract")]
  expect kinds(each("#1 bee", "**Bees fly.**", "**a** or **b**", "**Fig. 1 Bees**")) == [:paragraph]
}

test "a footnote includes its indented paragraphs" {
  expect kinds("a[^1]\n[^1]: b\n\n    c\n\nd") == [:paragraph, :footnote, :footnote, :paragraph]
}

expect kinds("[^1] a\n###### b\n####### c") == [:paragraph, :heading(6, "b"), :paragraph]

test "a div's fences are blocks, and the closing one knows its div" {
  div = Div { start: 0, is_caption: true, is_abstract: false, is_figure: false }
  expect kinds("::: \{#a .Caption}\nb\n:::") == [:div_start(div), :paragraph, :div_end(div)]
}

test "each entry of the metadata is a block" {
  expect kinds("---\ntitle: a\nabstract: |\n  b\n\n  c\n---\nd")[1..]
    == [:metadata("title"), :metadata("abstract"), :paragraph]
  expect kinds("---\n\na\n\n---") == [:paragraph, :paragraph, :paragraph]
}
