#!/bin/sh
# Reorganizes a large tree, and kills the program on the way. FOLDERS sets the size, with 100
# datasets and some litter in each.
set -eu
. "$(dirname "$0")/harness.sh"
folders=${FOLDERS:-200}
datasets=$((folders * 100))

for folder in $(seq "$folders"); do
  mkdir -p "site/public/old/$folder"
  for file in $(seq 100); do echo "$folder/$file" > "site/public/old/$folder/$file"; done
  : > "site/public/old/$folder/.DS_Store"
done
"$PROGRAM" init site > /dev/null
"$PROGRAM" publish site > /dev/null

# Each file holds its own first path.
for folder in $(seq "$folders"); do seq -f "$folder/%g" 100; done > paths
old_paths_work() { (cd site/public/old && xargs cat) < paths | cmp - paths; }

echo 'move old new' > plan
"$PROGRAM" apply site plan > /dev/null
[ "$(find site/public -type l | wc -l)" = 1 ]
old_paths_work

# Every dataset gets a line of its own, and no folder stays together.
sed 's|\(.*\)/\(.*\)|move new/\1/\2 by-number/\2/\1|' paths > plan
kill_plan
old_paths_work

"$PROGRAM" apply site plan > /dev/null
old_paths_work
[ "$(find site/public -type l | wc -l)" = $((datasets * 2)) ]
[ "$(ls site/oldpaths)" = register.json ]
"$PROGRAM" audit site > report
tr -d , < report | grep -q "^tried $((datasets * 3)) paths of $datasets datasets "
