#!/bin/sh
# Runs a manuscript of 4 MB, with 676 genera, 100,000 marks and 20,000 captions.
set -e

awk 'BEGIN {
  print "genus,species" > "list.csv"
  for (i = 0; i < 676; i++) {
    genus[i] = sprintf("%c%coptera", 65 + int(i / 26), 97 + i % 26)
    print genus[i] ",volans" > "list.csv"
  }
  for (i = 0; i < 20000; i++) {
    mark = "{{" genus[i % 676] " volans}}"
    print mark " hovered in the wind tunnel, where we filmed " mark " and weighed " mark ".\n"
    print "Figure " i ". The wing of " mark ", and the wake that " mark " leaves behind it.\n"
  }
}' > paper.md

"$PROGRAM" -s list.csv paper.md -o out.md
test "$(grep -c '^\*..optera volans\* .* weighed \*[A-Z][a-z]\. volans\*' out.md)" = 20000
test "$(grep -c 'wing of \*..optera volans\*, .* \*[A-Z]\. volans\*' out.md)" = 20000
