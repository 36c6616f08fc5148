#!/bin/sh
# Runs the built program, $PROGRAM, on a small export. It starts in an empty folder.
set -eu

printf 'order,item\n1,pen\n2,ink\n2,nib\n3,pad\n' |
  "$PROGRAM" --format csv --limit 23 --key order --out parts > announced
printf 'parts/part-00000%s.csv\n' 1 2 3 | diff - announced
printf 'order,item\n2,ink\n2,nib\n' | diff - parts/part-000002.csv

printf '[1, 2, 3]' > export.json
"$PROGRAM" --format json --limit 5 --out arrays export.json > announced
test "$(cat $(cat announced))" = '[1,2][3]'

mkdir empty
status=0
"$PROGRAM" --format json --limit 5 --out "$(printf 'empty/x\ny')" export.json 2> error || status=$?
test "$status" = 2
grep -q -- --out error
rmdir empty

"$PROGRAM" --help | grep -q -- --limit
"$PROGRAM" --help | grep -q -- --max-records
