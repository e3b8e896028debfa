// What the command tells the author about a place in the manuscript.
import ./tokens { Token }

// `offset` counts bytes from the start of the token.
pub data Remark { token: Size, offset: Size = 0, message: Text }

// Lines and columns count from 1, and columns count characters.
pub data Finding { line: Int, column: Int, message: Text }

// Everything that stops the manuscript from being written.
pub data Mistakes { findings: List<Finding> }

// Returns the findings in order of position. Remarks at one place keep the order that they had.
pub fn locate(tokens: [Token], take remarks: List<Remark>) -> List<Finding> {
  remarks.sort_by(remark => (remark.token, remark.offset))
  var findings = List<Finding>(), point = Point {}, passed = 0, offset = 0
  for remark in remarks {
    for token in tokens[passed..remark.token] {
      point.pass(token.text[offset..])
      offset = 0
    }

    point.pass(tokens[remark.token].text[offset..remark.offset])
    passed = remark.token
    offset = remark.offset
    findings.push(Finding { line: point.line, column: point.column, message: remark.message })
  }

  findings
}

type Point { line: Int = 1, column: Int = 1 }

fn Point.pass(edit self, text: Str) {
  if text.cut_last('\n') is (_, some(last_line)) {
    @line += text.count("\n")
    @column = 1 + last_line.char_count()
  } else {
    @column += text.char_count()
  }
}
