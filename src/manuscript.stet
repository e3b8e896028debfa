// Turns a marked manuscript into a finished one.
import ./blocks
import ./forms { Mention }
import ./marks
import ./parts
import ./species_list { SpeciesList }
import ./tokens { split }
import ./typeset

pub data Finished { text: Text }

pub fn finish(source: Str, list: SpeciesList) -> Finished {
  tokens = split(source)
  marked = marks.identify(tokens, list)
  places = parts.locate(tokens, blocks.split(tokens))
  var pieces = tokens.map(token => "{token.text}")
  for _, in_part in marked.group_by(mark => places[mark.token].part) {
    mentions =
      in_part.map(mark => Mention { name: mark.name, position: places[mark.token].position })
    for at, form in forms.choose(mentions) {
      pieces[in_part[at].token] = typeset.write(in_part[at].name, form)
    }
  }

  Finished { text: pieces.join("") }
}
