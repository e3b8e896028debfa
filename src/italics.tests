import ./drafts { written }
import ./fixtures { assorted_insects }
import ./tokens { split }

// Lists the words and marks that are in italics.
fn slanted(text: Str) -> Text {
  tokens = split(text)
  var words = List<Text>()
  for at, slant in find(tokens, blocks.split(tokens)) {
    if tokens[at].kind is :word | :mark and slant is not :upright { words.push(tokens[at].text) }
  }

  words.join(" ")
}

test slanted {
  "**a*b*c** d"    => "b"
  "*a **b**c d* e" => "a b c d"
  "a * b* c"       => ""
  "a *b * c"       => ""
  `a*{{Apis}}*b`   => `{{Apis}}`
  `a_{{Apis}}_b`   => ""
}

table Decoration | text: Str {
  mark           | `{{Anax}}`
  star           | "*"
  underscore     | "_"
  open_tag       | "<i>"
  close_tag      | "</i>"
  space          | " "
}

test "no tangle of emphasis loses a name" (pieces: List<Decoration>) {
  text = written(pieces.map(piece => piece.text).join(""), assorted_insects)
  expect text.count("Anax") == pieces.count(piece => piece is :mark)
}
