fn texts(text: Str, kind: Kind) -> List<Text> {
  split(text).filter(token => token.kind == kind).map(token => "{token.text}")
}

expect texts("Müller's c-album, 20--30 Hz", :word) == ["Müller", "s", "c-album", "20", "30", "Hz"]
expect texts("a \{\{Apis\nmellifera}}.", :mark) == ["\{\{Apis\nmellifera}}"]

test "code, math, comments and addresses hold no words or marks" {
  text = each(
    "`\{\{Apis}}`",
    "`` ` Apis ``",
    "```r\nApis\n\n~~~\n\{\{x}}\n```",
    `$\frac{{a}}{b}$`,
    "$$\nApis\n$$",
    "<!-- Apis\n\n\{\{Apis}} -->",
    `<img src="Apis.png">`,
    `![](Apis_(bee).png){#fig:Apis}`,
    "https://example.org/Apis",
  )
  expect texts("{text}\nbee", :word) == ["bee"]
  expect texts(text, :mark) == []
}

test "a stray symbol doesn't hide a mark" {
  text =
    each("` a\n\n\{\{Apis}} `", `$5 for {{Apis}} and $6`, `a<b in {{Apis}}, c>d`, `[1]({{Apis}})`)
  expect texts(text, :mark) == [`{{Apis}}`]
}

expect texts(`\{{Apis}}`, :mark) == []
expect texts("See https://example.org/a.", :punctuation) == ["."]
expect texts("&amp; R&D; &Apis; &; &amp", :word) == ["R", "D", "Apis", "amp"]

test "what never ends is told apart" {
  expect texts(`{{Apis} and {{Aedes}}`, :unclosed) == [`{{`]
  expect texts(each("<!-- a\n\nb", "```\na\n\nb"), :unclosed).size == 1
}

const fragments: List<Text> = [
  `{{`,
  `}}`,
  `{#`,
  "`",
  "```",
  "$",
  "<!--",
  "-->",
  "<i",
  ">",
  "](",
  ")",
  "![",
  `\`,
  "*",
  "-",
  "é",
  "—",
  " ",
  "\n",
  "\r\n",
  "http://",
]

test "the tokens are the whole text" (picks: List<u8>, ending: Text) {
  text = picks.map(pick => fragments[Int(pick) % fragments.size]).join("") + ending
  expect text_of(split(text)) == text
  expect split(text).all(token => not token.text.is_empty())
}

table Prose | text: Str {
  word      | " in"
  clause    | ", but"
  sentence  | ". So"
  equation  | " for n=5"
  aside     | " (n = 5)"
  quotation | ` the "wild"`
  line      | "\nand"
}

test "prose is never a tag, whatever it's between" (before: List<Prose>, after: List<Prose>) {
  prose = [before, after].map(pieces => pieces.map(piece => piece.text).join("")).join(" Apis")
  expect texts("a<{each("b", "Rc", "i")}{prose} c>d", :word).has("Apis")
}

test "a tag is hidden, whatever its attributes" {
  attributes = each(
    "",
    " nowrap",
    " controls loop",
    ` alt="An Apis, wild"`,
    "\n  id = 'a b'",
    " a=1",
  ) + each("", " data-x=Apis", " hidden", "/", " /")
  tag = each("<td{attributes}>", "<https://example.org/Apis>", "</td >")
  expect texts(tag, :hidden) == [tag]
}
