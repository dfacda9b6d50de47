#!/bin/sh
# Runs the built program, $PROGRAM, on a real file system. It starts in an empty folder.
set -eu

mkdir -p site/public/health
echo flu > site/public/health/flu.csv
"$PROGRAM" init site
"$PROGRAM" publish site
"$PROGRAM" list site | grep -q '^health/flu.csv.*current'
