#!/bin/sh
# Runs a manuscript of 4 MB, with 676 genera, 100,000 marks and 20,000 captions.
set -e

awk 'BEGIN {
  print "genus,species" > "list.csv"
  for (i = 0; i < 676; i++) {
    genus[i] = sprintf("%c%coptera", 65 + int(i / 26), 97 + i % 26)
    print genus[i] ",volans" > "list.csv"
  }
  for (i = 0; i < 20000; i++) {
    mark = "{{" genus[i % 676] " volans}}"
    print mark " hovered in the wind tunnel, where we filmed " mark " and weighed " mark ".\n"
    print "Figure " i ". The wing of " mark ", and the wake that " mark " leaves behind it.\n"
  }
}' > paper.md

"$PROGRAM" -s list.csv paper.md -o out.md
test "$(grep -c '^\*..optera volans\* .* weighed \*[A-Z][a-z]\. volans\*' out.md)" = 20000
test "$(grep -c 'wing of \*..optera volans\*, .* \*[A-Z]\. volans\*' out.md)" = 20000

# With a style, each part gets each family once, and each species is told of once for its author.
awk 'NR == 1 { print $0 ",order,family"; next } { print $0 ",Diptera,Muscidae" }' list.csv > full.csv
printf 'text: author family\ncaptions: family\n' > style.txt
status=0
"$PROGRAM" -s full.csv --style style.txt paper.md -o styled.md 2> warnings || status=$?
test "$status" = 1
test "$(grep -c 'volans\* (Diptera: Muscidae)' styled.md)" = 20676
sed 's/ (Diptera: Muscidae)//' styled.md | cmp - out.md
test "$(grep -c 'lacks its author$' warnings)" = 676
test "$(wc -l < warnings)" -eq 676

# Each genus is listed as Axx., Bxx. and so on. A caption has one genus, so it uses that. The main
# text has 26 genera for each, so it stays as it was.
awk 'NR == 1 { print $0 ",abbreviation"; next } { print $0 "," substr($0, 1, 1) "xx" }' list.csv > short.csv
"$PROGRAM" -s short.csv paper.md -o short.md
sed '/^Figure/s/\. volans/xx. volans/' out.md | cmp - short.md

# Here each caption is a bold title and its legend, after keywords and a shortcode. The result has
# braces and no marks, so it can be replaced, but the manuscript can't.
awk '/^Figure/ {
  print "## Keywords\n\n- flight\n\n- male {{Aaoptera volans}}\n\n{{< pagebreak >}}\n"
  sub(/\. /, ". Wings**\n\n")
  print "**" $0
  next
} { print }' paper.md > titled.md
"$PROGRAM" -s list.csv titled.md -o titled-out.md
"$PROGRAM" -s list.csv titled.md -o titled-out.md
test "$(grep -c '^The wing of \*..optera volans\*, .* \*[A-Z]\. volans\*' titled-out.md)" = 20000
test "$(grep -c '^- male \*Aaoptera volans\*$' titled-out.md)" = 20000
"$PROGRAM" -s list.csv paper.md -o titled.md 2>&1 | grep -q 'would overwrite a marked manuscript'
