#!/bin/sh
# Runs the built program, $PROGRAM, in an empty folder.
set -e

printf 'genus,species,authority\nApis,mellifera,"Linnaeus, 1758"\n' > list.csv
echo 'We flew {{Apis mellifera}} and filmed {{Apis mellifera}}.' | "$PROGRAM" -s list.csv > out
echo 'We flew *Apis mellifera* Linnaeus, 1758 and filmed *A. mellifera*.' | diff - out

"$PROGRAM" --help | grep -q -- --species

# The marked copy survives an output that links to it, or that's also standard input.
echo '{{Apis}}' > paper.md
ln -s paper.md link.md
"$PROGRAM" -s list.csv paper.md -o link.md 2>&1 | grep -q 'would overwrite an input'
"$PROGRAM" -s list.csv -o paper.md < paper.md 2>&1 | grep -q 'would overwrite an input'
cat paper.md | "$PROGRAM" -s list.csv -o paper.md 2>&1 | grep -q 'would overwrite a marked'
echo 'Bees' | "$PROGRAM" -s list.csv -o link.md 2>&1 | grep -q 'would overwrite a marked'
echo '{{Apis}}' | diff - paper.md

# An output that isn't a file is written without being read.
mkfifo pipe
cat pipe > piped &
"$PROGRAM" -s list.csv paper.md -o pipe
wait
"$PROGRAM" -s list.csv paper.md -o /dev/stdout >> piped
"$PROGRAM" -s list.csv paper.md -o /dev/stdout >> piped
printf '*Apis*\n*Apis*\n*Apis*\n' | diff - piped

cat paper.md | "$PROGRAM" -s list.csv -o out
echo '*Apis*' | diff - out
"$PROGRAM" -s list.csv -o out < paper.md
echo '*Apis*' | diff - out
