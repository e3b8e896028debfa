// Turns a marked manuscript into a finished one.
import ./forms { Mention }
import ./marks
import ./species_list { SpeciesList }
import ./tokens { split }
import ./typeset

pub data Finished { text: Text }

pub fn finish(source: Str, list: SpeciesList) -> Finished {
  tokens = split(source)
  marked = marks.identify(tokens, list)
  var pieces = tokens.map(token => "{token.text}")
  for at, form in forms.choose(marked.map(mark => Mention { name: mark.name })) {
    pieces[marked[at].token] = typeset.write(marked[at].name, form)
  }

  Finished { text: pieces.join("") }
}
