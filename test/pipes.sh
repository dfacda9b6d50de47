#!/bin/sh
# Pipes one command's long output into others on the same site. It starts in an empty folder.
set -eu
. "$(dirname "$0")/harness.sh"

fill() { for n in $(seq -f %04g "$1"); do echo "$2" > "site/public/health/weekly-report-$n.csv"; done; }

# A command that waits for the lock for this long is stuck, and ends the loop.
oldpaths() { timeout 30 "$PROGRAM" "$@"; }

mkdir -p site/public/health
"$PROGRAM" init site > /dev/null
fill 1000 first
"$PROGRAM" publish site > /dev/null

fill 1000 second
"$PROGRAM" audit site 2> /dev/null | while read -r word path rest; do
  oldpaths revise site "${path%:}"
done > revised
same "$(grep -c '^revise ' revised)" 1000
"$PROGRAM" audit site > /dev/null

rm -r site
mkdir -p site/public/health
"$PROGRAM" init site > /dev/null
fill 3000 first
"$PROGRAM" publish site | while read -r word path; do
  [ "$word" = published ] || oldpaths where site "$path"
done > found
same "$(grep -c '^data' found)" 3000
