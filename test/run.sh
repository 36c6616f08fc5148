#!/bin/sh
# Runs the built program, $PROGRAM, on a small export. It starts in an empty folder.
set -eu

printf 'order,item\n1,pen\n2,ink\n2,nib\n3,pad\n' |
  "$PROGRAM" --limit 23 --key order --out parts > announced
printf 'parts/part-00000%s.csv\n' 1 2 3 | diff - announced
printf 'order,item\n2,ink\n2,nib\n' | diff - parts/part-000002.csv

"$PROGRAM" --help | grep -q -- --limit
