import server/scenarios { CommandResult }
import ./commands { expect_run }
import ./drafts { honeybee, moth }
import ./fixtures { classified_insects }

fn refusal(file: [u8]) -> Text {
  _ = parse(file) catch e { return "{e.line}: {e.message}" }
  "accepted"
}

test "each kind of part has its own line" {
  file =
    "# An entomology journal\ntext: author initial family\nabstract: author\n\ncaptions: none\n"
  style = parse(each("", "\u{feff}") + file.replace("\n", each("\n", "\r\n", "\n \t\n  ")))
  expect style.additions(:text) == Additions { author: true, initial: true, family: true }
  expect style.additions(:abstract) == Additions { author: true }
  expect style.additions(:caption) == Additions {}
}

test "a kind with no line gets the author and year" {
  expect parse(each("", "# text: none", "text: none")).additions(each(Role.abstract, :caption))
    == Additions { author: true, year: true }
}

type Word = author | year | initial | family

test "the words come in any order, once each, and the year and initial need the author" (
  words: List<Word>,
) {
  file = "text:" + words.map(word => word.name).join(" \t")
  is_valid = words.size == Set.of(words).size and (words.has(:author) or words == [:family])
  if not is_valid or words.is_empty() {
    expect parse(file) fails StyleError { line: 1, .. }
    return
  }

  Additions { author, year, initial, family } = parse(file).text
  expect [author, year, initial, family] == Word.all.map(word => words.has(word))
}

test refusal {
  "\n# A journal\ntext: genus"   => `3: expected author, year, initial, family or none, not "genus"`
  "text: author # As printed"    => `1: expected author, year, initial, family or none, not "#"`
  "text: "                       => "1: expected author, year, initial, family or none"
  "text author"                  => `1: expected a line such as "text: author year"`
  "caption: none"                => `1: expected text, abstract or captions, not "caption"`
  "text: none\ntext : none"      => `2: "text" is given twice`
  "text: author author"          => `1: "author" is given twice`
  "text: family none"            => `1: "none" has to stand alone`
  "text: author\ncaptions: year" => `2: "year" needs "author"`
  "text: initial family"         => `1: "initial" needs "author"`
}

expect refusal(['\n', 0xfc]) == "2: this line isn't UTF-8 text"

test "a style words the author for each kind of part" with scenarios {
  input = `Abstract: We saw {{Manduca sexta}} and {{Apis cerana}}.`
    + "\n\n# Results\n\n"
    + `We saw {{Spodoptera exigua}} and {{Apis mellifera}}.`
    + "\n\n"
    + `Figure 1. Wings of {{Spodoptera exigua}}, {{Apis cerana}}, and {{Apis mellifera}}.`
  stdout = """
    Abstract: We saw *Manduca sexta* (L., 1763) and *Apis cerana* F., 1793.

    # Results

    We saw *Spodoptera exigua* (Hübner, [1808]) and *Apis mellifera* Linnaeus, 1758.

    Figure 1. Wings of *Spodoptera exigua* (Hübner), *Apis cerana* F., and *Apis mellifera* L.
    """
  journal = "captions: initial author\nabstract: year initial author\n"
  expect_run(input, classified_insects, CommandResult { stdout }, journal: journal)
}

test "a style adds the family in just the parts that it names" with scenarios {
  journal =
    "# An entomology journal\ntext: author initial family\nabstract: author\n\ncaptions: none\n"
  fly = `{{Drosophila melanogaster}}`
  input = """
    ## Abstract

    We filmed {moth} and {fly}.

    ## Flight of {moth}

    {moth} is heavier than {fly}, and {moth} hovers like \{\{Apis}}.

    Figure 1. Wing of {moth}, and the wake of {moth}.
    """
  stdout = "## Abstract\n\n"
    + "We filmed *Manduca sexta* (Linnaeus) and *Drosophila melanogaster* Meigen.\n\n"
    + "## Flight of *Manduca sexta*\n\n"
    + "*Manduca sexta* (L.) (Lepidoptera: Sphingidae) is heavier than *Drosophila melanogaster* "
    + "Meigen (Diptera: Drosophilidae), and *M. sexta* hovers like *Apis*.\n\n"
    + "Figure 1. Wing of *Manduca sexta*, and the wake of *M. sexta*."
  expect_run(input, classified_insects, CommandResult { stdout }, journal: journal)
}

test "the family parts an initial from the full stop, and waits for room" with scenarios {
  input = "We kept {honeybee}. We also kept \{\{Apis cerana}}.\n\n"
    + "Figure 1. The {honeybee}-like wing of \{\{Eristalis tenax}}, beside {honeybee}.\n"
  stdout =
    "We kept *Apis mellifera* L. (Hymenoptera: Apidae). We also kept *Apis cerana* F. (Apidae).\n\n"
      + "Figure 1. The *Apis mellifera*-like wing of *Eristalis tenax* (Diptera: Syrphidae), "
      + "beside *A. mellifera* (Hymenoptera: Apidae).\n"
  expect_run(
    input,
    classified_insects,
    CommandResult { stdout },
    journal: "text: author initial family\ncaptions: family\n",
  )
}

test "a typed author or family stays, and isn't added again" with scenarios {
  hoverfly = `{{Eristalis tenax}}`
  input = """
    We caught {hoverfly} (Diptera, Syrphidae) and fed {hoverfly}.

    We kept {honeybee} L. in hives, and {honeybee} flew.

    We reared {moth} (Linnaeus, 1763) (Sphingidae) and fed {moth}.

    We bred \{\{Drosophila melanogaster}} in vials for ten days, as is usual for Drosophilidae.

    Figure 1. Wing of {moth} (Linnaeus, 1763).
    """
  stdout = "We caught *Eristalis tenax* (Linnaeus) (Diptera, Syrphidae) and fed *E. tenax*.\n\n"
    + "We kept *Apis mellifera* L. in hives, and *A. mellifera* (Hymenoptera: Apidae) flew.\n\n"
    + "We reared *Manduca sexta* (Linnaeus, 1763) (Sphingidae) and fed *M. sexta*.\n\n"
    + "We bred *Drosophila melanogaster* Meigen (Diptera: Drosophilidae) in vials for ten days, "
    + "as is usual for Drosophilidae.\n\n"
    + "Figure 1. Wing of *Manduca sexta* (Linnaeus, 1763)."
  expect_run(
    input,
    classified_insects,
    CommandResult { stdout },
    journal: "text: author family\ncaptions: none\n",
  )
}
