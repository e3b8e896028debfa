// What the command tells the author about a place in the manuscript.
import ./tokens { Token }

pub data Remark { token: Size, message: Text }

// Lines and columns count from 1, and columns count characters.
pub data Finding { line: Int, column: Int, message: Text }

// The remarks have to be in the order of their tokens.
pub fn locate(tokens: [Token], remarks: [Remark]) -> List<Finding> {
  var findings = List<Finding>(), line = 1, column = 1, passed = 0
  for remark in remarks {
    for token in tokens[passed..remark.token] {
      if token.text.cut_last('\n') is (_, some(last_line)) {
        line += token.text.count("\n")
        column = 1 + last_line.char_count()
      } else {
        column += token.text.char_count()
      }
    }

    passed = remark.token
    findings.push(Finding { line, column, message: remark.message })
  }

  findings
}
