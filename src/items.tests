import ./drafts { written }
import ./layouts { Container }

test "nothing runs on into the next item, cell or quotation" {
  before = each("a | b\n--|--\nx | wing\n", "We quote\n> ", "| 0.06(*) |\n|-|\n| ")
  expect written("In @bee.\n\n{before}@bee | 0.07(*)")
    == "In *Apis dorsata*.\n\n{before}*Apis dorsata* | 0.07(*)"
}

table Entry    | source: Str      | text: Str {
  name         | "@bee flies"     | "*Apis dorsata* flies"
  later_name   | "Wing of @bee"   | "Wing of *A. dorsata*"
  passage      | "*Wing of @bee*" | "*Wing of A. dorsata*"
  opening_star | "*Wild"          | "*Wild"
  closing_star | "wild*"          | "wild*"
  either_star  | "0.06(*)"        | "0.06(*)"
  underscore   | "wild(_)"        | "wild(_)"
}

test "each item or cell is written as it would be alone" (
  container: Container,
  entries: List<Entry>,
) {
  expect written("In @bee.\n\n" + container.around(entries.map(entry => "{entry.source}")))
    == "In *Apis dorsata*.\n\n" + container.around(entries.map(entry => "{entry.text}"))
}
