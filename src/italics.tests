import ./drafts { full_moth, written }
import ./fixtures { assorted_insects }
import ./tokens { split }

// Lists the words and marks that are in italics.
fn slanted(text: Str) -> Text {
  tokens = split(text)
  var words = List<Text>()
  for at, slant in find(tokens, blocks.split(tokens)) {
    if tokens[at].kind is :word | :mark and slant is not :upright { words.push(tokens[at].text) }
  }

  words.join(" ")
}

test slanted {
  "**a*b*c** d"    => "b"
  "*a **b**c d* e" => "a b c d"
  "a * b* c"       => ""
  "a *b * c"       => ""
  `a*{{Apis}}*b`   => `{{Apis}}`
  `a_{{Apis}}_b`   => ""
}

test "a mark that's already in italics comes out the same" {
  expect written(each("*@moth*", "_@moth_", "<i>@moth</i>", "<em>@moth</em>")) == full_moth
  bold = each("**@moth**", "***@moth***", "**_@moth_**")
  expect written("In {bold}") == "In **{full_moth}**"
  expect written(bold) == "***Manduca sexta***"  // A line in bold is a heading.
}

expect written(`<i> {{Apis}} </i>`) == "<i> Apis </i>"

test "a star or an underscore that isn't italics is left alone" {
  (before, after) = each(
    ("At t* in ", " and Re*"),
    ("*P < 0.05 in ", ", **P < 0.01"),
    ("2 * 3 in ", " * 4"),
    ("wing_beat in ", " and air_flow"),
    (`\*a `, ` b\*`),
    ("*a* in ", " *b*"),
    ("**a*b*c ", " d** e"),
    ("*a\n\n", " b*"),
  )
  expect written("{before}@moth{after}") == "{before}{full_moth}{after}"
}

table Decoration | text: Str {
  mark           | `{{Anax}}`
  star           | "*"
  underscore     | "_"
  open_tag       | "<i>"
  close_tag      | "</i>"
  space          | " "
}

test "no tangle of emphasis loses a name" (pieces: List<Decoration>) {
  text = written(pieces.map(piece => piece.text).join(""), assorted_insects)
  expect text.count("Anax") == pieces.count(piece => piece is :mark)
}
