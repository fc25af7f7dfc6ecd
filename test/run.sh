#!/bin/sh
# Runs the built program, $PROGRAM, on the example, and checks that README.md shows what it writes.
set -eu
project="$(dirname "$0")/.."

test "$("$PROGRAM" "$project/example" out)" = 'inspection.ValidateReport: 4 extracted, 2 server-only'
{ cat out/server-only.txt; grep 'note is required' out/rules.json; } > shown
if grep -vxFf "$project/README.md" shown; then
  echo "README.md doesn't show those lines"
  exit 1
fi

# Source that isn't even text is refused, and the rules are left as they were.
cp out/rules.json before
mkdir broken
printf 'package p\n"\377\376' > broken/a.go
code=0
"$PROGRAM" broken out 2> err || code=$?
test "$code" = 1
grep -q 'a.go:2' err
cmp before out/rules.json
