#!/bin/sh
# Runs the built program, $PROGRAM, on a real file system. It starts in an empty folder.
set -eu
. "$(dirname "$0")/harness.sh"

apply() { printf '%s\n' "$@" > plan && "$PROGRAM" apply site plan > /dev/null; }
links() { (cd site/public && find . -type l -printf '%P -> %l\n' | LC_ALL=C sort | paste -sd ,); }

latin1=$(printf 'caf\351.csv')
mkdir -p site/public/health/vets
echo flu > site/public/health/flu.csv
echo cows > 'site/public/health/vets/dairy cows.csv'
echo cafes > "site/public/health/$latin1"
chmod 755 site/public
chmod 2775 site/public/health
"$PROGRAM" init site > /dev/null
"$PROGRAM" publish site > /dev/null
chmod 664 site/oldpaths/register.json
file_before=$(stat -c '%i %a %y' site/public/health/flu.csv)

# A folder moves whole. Its files are the same files, and a strict umask locks nobody out.
umask 077
apply 'move health welfare/health'
same "$(links)" 'health -> welfare/health'
same "$(stat -c '%i %a %y' site/public/welfare/health/flu.csv)" "$file_before"
same "$(stat -c %a site/public/welfare/health)" 2775
same "$(stat -c %a site/public/welfare)" 755
same "$(stat -c %a site/oldpaths/register.json)" 664

# Its contents scatter, and one is withdrawn.
apply 'move welfare/health/vets farming' "move welfare/health/$latin1 cafes.csv" \
  'withdraw welfare/health/flu.csv "It named patients."'
same "$(readlink site/public/health/vets)" ../farming
same "$(cat 'site/public/health/vets/dairy cows.csv')" cows
same "$(cat "site/public/health/$latin1")" cafes
same "$(tail -n 1 site/public/health/flu.csv)" 'Reason: It named patients.'
same "$(stat -L -c %a site/public/health/flu.csv)" 644
same "$(cat site/oldpaths/withdrawn/welfare/health/flu.csv)" flu
"$PROGRAM" list site | cut -f 1 | while IFS= read -r path; do test -f "site/public/$path"; done

# A site that's restored from a backup, with new inodes and in another folder, carries on.
mv site lost
cp -RP lost site
rm -r lost
apply 'move welfare care' 'move farming/"dairy cows.csv" cows.csv'
same "$("$PROGRAM" audit site)" 'tried 10 paths of 3 datasets, and all of them work'

# Litter isn't published, and only goes with the folder around it. A draft still blocks that.
touch site/public/desktop.ini site/public/care/.DS_Store site/public/care/health/Thumbs.db
same "$("$PROGRAM" publish site)" 'published 0 datasets'
same "$("$PROGRAM" audit site)" 'tried 10 paths of 3 datasets, and all of them work'
touch site/public/care/draft.csv
if apply 'move care aid' 2> /dev/null; then echo 'a draft was taken for litter'; exit 1; fi
rm site/public/care/draft.csv site/public/care/.DS_Store
apply 'move care aid'
same "$(find site -name desktop.ini -o -name Thumbs.db)" site/public/desktop.ini

# A link that leads out of the tree fails the audit, and repair mends it.
echo cows > outside
ln -sf ../../../outside 'site/public/farming/dairy cows.csv'
if "$PROGRAM" audit site > report 2>&1; then echo 'the audit missed a bent link'; exit 1; fi
grep -q '^broken farming/dairy cows.csv' report
"$PROGRAM" repair site > /dev/null
"$PROGRAM" audit site > /dev/null

# The longest and deepest paths can link to each other, and one that's longer is refused.
deep() { printf "$1/%.0s" $(seq 511); printf %s "$2"; }
apply "move cows.csv $(deep d xx)"
apply "move $(deep d xx) $(deep e yy)"
same "$(cat "site/public/$(deep d xx)")" cows
"$PROGRAM" audit site > /dev/null
if apply "move cafes.csv $(deep f xxx)" 2> /dev/null; then echo 'a path was too long'; exit 1; fi
