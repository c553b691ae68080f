#!/bin/sh
# Runs the examples in README.md as they're shown, with $PROGRAM in the place of the one it builds.
set -eu
project=$(dirname "$0")/..
cp -R "$project/example" "$project/README.md" .
mkdir tmp
cd tmp
ln -s "$PROGRAM" editions

grep -E '^    (\./editions|sed) ' ../README.md > examples
sh -e examples > printed 2> said
diff /dev/null said

# The correction has reached every page, and the new price and name just their own.
[ "$(grep -l 'never miss a month' pages/* | wc -l)" -eq 7 ]
[ "$(grep -l '£52' pages/*)" = pages/garden-uk.txt ]
[ "$(grep -l 'Yachts Monthly' pages/*)" = "$(ls pages/yachts-*)" ]

sed -n '/^    edition,/,/^$/s/^    //p' ../README.md > small.src
./editions simplify small.src | cmp - small.src
