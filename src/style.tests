fn refusal(file: [u8]) -> Text {
  _ = parse(file) catch e { return "{e.line}: {e.message}" }
  "accepted"
}

test "each kind of part has its own line" {
  file =
    "# An entomology journal\ntext: author initial family\nabstract: author\n\ncaptions: none\n"
  style = parse(each("", "\u{feff}") + file.replace("\n", each("\n", "\r\n", "\n \t\n  ")))
  expect style.additions(:text) == Additions { author: true, initial: true, family: true }
  expect style.additions(:abstract) == Additions { author: true }
  expect style.additions(:caption) == Additions {}
}

test "a kind with no line gets the author and year" {
  expect parse(each("", "# text: none", "text: none")).additions(each(Role.abstract, :caption))
    == Additions { author: true, year: true }
}

type Word = author | year | initial | family

test "the words come in any order, once each, and the year and initial need the author" (
  words: List<Word>,
) {
  file = "text:" + words.map(word => word.name).join(" \t")
  is_valid = words.size == Set.of(words).size and (words.has(:author) or words == [:family])
  if not is_valid or words.is_empty() {
    expect parse(file) fails StyleError { line: 1, .. }
    return
  }

  Additions { author, year, initial, family } = parse(file).text
  expect [author, year, initial, family] == Word.all.map(word => words.has(word))
}

test refusal {
  "\n# A journal\ntext: genus"   => `3: expected author, year, initial, family or none, not "genus"`
  "text: author # As printed"    => `1: expected author, year, initial, family or none, not "#"`
  "text: "                       => "1: expected author, year, initial, family or none"
  "text author"                  => `1: expected a line such as "text: author year"`
  "caption: none"                => `1: expected text, abstract or captions, not "caption"`
  "text: none\ntext : none"      => `2: "text" is given twice`
  "text: author author"          => `1: "author" is given twice`
  "text: family none"            => `1: "none" has to stand alone`
  "text: author\ncaptions: year" => `2: "year" needs "author"`
  "text: initial family"         => `1: "initial" needs "author"`
}

expect refusal(['\n', 0xfc]) == "2: this line isn't UTF-8 text"
