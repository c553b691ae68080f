#!/bin/sh
# Takes the example through every command of the built program, $PROGRAM, in an empty folder.
set -eu
example=$(dirname "$0")/../example

"$PROGRAM" fold "$example/editions.csv" "$example/copies" -o page.src
"$PROGRAM" expand page.src garden-ie | cmp - "$example/copies/garden-ie.txt"
"$PROGRAM" simplify page.src | cmp - page.src
cp page.src before.src

"$PROGRAM" add page.src "$example/new-editions.csv" "$example/copies" -o page.src
"$PROGRAM" publish page.src --into pages
diff -r pages "$example/copies"
[ "$(grep -c 'never miss an issue' page.src)" = 1 ]

"$PROGRAM" retire page.src baking | cmp - before.src

"$PROGRAM" retire page.src garden baking --where 'country = us' > last.src
tail -n +4 last.src | cmp - "$example/copies/yachts-uk.txt"

"$PROGRAM" --help | grep -q usage

# A value that isn't UTF-8, here a Latin-1 pound sign, is refused.
printf 'edition,$price\na,5\n---\n' > priced.src
status=0
"$PROGRAM" set priced.src '$price' "$(printf '\2436')" a > printed 2> message || status=$?
[ $status = 1 ]
[ ! -s printed ]
grep -qF "the value for '\$price' isn't UTF-8" message
