import ./tokens { split }

fn kind_of(line: Str) -> Kind? { read(split(line))?.kind }

test "captions are labeled in many journals' styles" {
  line = each(
    "Figure 1. Wings",
    "**Fig. 2b** Wings",
    "**FIGURE 3.1 |** Wings",
    "Table IV: wings",
    "Extended Data Fig. S1 – wings",
    `Movie 1 {{Apis}}`,
    "Figure 1 (A) Wings",
    "**Fig. 1** **a** Wings",
    "Figure 1\nwings",
    "**Figure 3** mRNA in wings",
    "Figure 4 3D wings",
    "S1 Fig. Wings",
    "Suppl. Fig. 1. Wings",
    "Table: Wings",
    ": Wings",
  )
  expect kind_of(line) == :caption
}

test "a sentence about a figure isn't its caption" {
  line = each(
    "Figure 1 shows wings",
    "Figure 1A–C shows wings",
    "Figure 2.1 shows wings",
    "**Fig. 1** shows wings",
    "Figure 1 (left) shows wings",
    "Table 1, below, lists wings",
    "Table sugar. It was fed",
    "Abstract models fly",
    "",
  )
  expect kind_of(line) is none
}

test "a bold label with panel letters opens a caption, whatever comes next" {
  label = each(
    "**Fig. 1 a**",
    "**Fig. 1 (A–C, E)**",
    "***Fig. 1*** (B, A)",
    "**S1 Fig** (a)",
    "**Fig. 1** a)",
  )
  expect kind_of(label + each("", ", wings", " shows wings")) == :caption
}

test "other brackets after a bold label aren't panel letters" {
  aside =
    each("(left)", "(n = 5)", "(a wing)", "(i.e. this one)", "(A, left)", "[12]", "[a](b.png)")
  expect kind_of("**Figure 1** {aside} shows wings") is none
}

test "letters that are joined to the number leave the next word to decide" {
  label = each("Figure 2A", "Figure 2A,B", "**Figure 2A**", "**Fig. 2a–c**", "Figure 2A (left)")
  expect kind_of(label + each(" Wings", ". Wings")) == :caption
  expect kind_of(label + each(" shows wings", `, a {{Apis}} wing, shows veins`)) is none
}

expect kind_of("Figure 1 " + each("a – A wing", "b – a wing", "(A) – A wing", "A wing")) == :caption

expect kind_of(each("Abstract", "**Abstract.** We", "ABSTRACT—We")) == :abstract
expect kind_of(each("Keywords: flight", "KEY WORDS: flight", "Running title: Bees")) == :aside

expect kind_of(
  each("Figure 1–3", "Figure 2A–left", "Figure 2–S1", "Figs 1–4", "Figure 1-like") + " show"
) is none
