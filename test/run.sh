#!/bin/sh
# Runs the built program, $PROGRAM, in an empty folder.
set -e

printf 'genus,species,authority\nApis,mellifera,"Linnaeus, 1758"\n' > list.csv
echo 'We flew {{Apis mellifera}} and filmed {{Apis mellifera}}.' | "$PROGRAM" -s list.csv > out
echo 'We flew *Apis mellifera* Linnaeus, 1758 and filmed *A. mellifera*.' | diff - out

"$PROGRAM" --help | grep -q -- --species
