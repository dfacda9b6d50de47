#!/bin/sh
# Large splits and merges on a real file system, with a kill on the way. FILES sets how many
# datasets each folder has, and EDITIONS how long the chain is.
set -eu
. "$(dirname "$0")/harness.sh"
files=${FILES:-500}
editions=${EDITIONS:-10000}

list_in() { tail -n +6 "site/public/$1"; }
listed_paths_work() { list_in "$1" | sed 's/^See: //' | (cd site/public && xargs cat) > /dev/null; }

fill() {
  mkdir -p "site/public/$1"
  for file in $(seq "$2"); do echo "$1" > "site/public/$1/$file"; done
}

latin1=$(printf 'caf\351')
for folder in first second third; do fill "$folder" "$files"; done
fill editions "$editions"
echo cafes > "site/public/$latin1"
"$PROGRAM" init site > /dev/null
"$PROGRAM" publish site > /dev/null

# Every dataset of one folder is given all those of the next.
printf 'replace first why with second\nreplace second why with third\n' > plan
"$PROGRAM" apply site plan > /dev/null
same "$(list_in first/1)" "$(seq -f 'See: third/%g' "$files" | LC_ALL=C sort)"

echo 'move third last' > plan
kill_plan
listed_paths_work first/1
listed_paths_work "second/$files"

"$PROGRAM" apply site plan > /dev/null
same "$(list_in first/1)" "$(seq -f 'See: last/%g' "$files" | LC_ALL=C sort)"

# Each edition is replaced by the next, and then the last one is, which changes every list.
seq $((editions - 1)) | awk '{ print "replace editions/" $1 " why with editions/" $1 + 1 }' > plan
"$PROGRAM" apply site plan > /dev/null
echo "replace editions/$editions why with $latin1" > plan
same "$("$PROGRAM" apply site plan | grep -c '^update ')" $((editions - 1))
same "$(list_in editions/1)" 'See: caf%E9'
same "$("$PROGRAM" where site editions/1)" "$(printf 'notice\teditions/1\ndata\t%s' "$latin1")"

echo "move $latin1 cafes" > plan
"$PROGRAM" apply site plan > /dev/null
same "$("$PROGRAM" where site "$latin1")" "$(printf 'data\tcafes')"
same "$(ls site/oldpaths | paste -sd ' ')" 'register.json withdrawn'
"$PROGRAM" audit site > /dev/null
