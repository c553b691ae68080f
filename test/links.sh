#!/bin/sh
# Tries to make $PROGRAM write over an input, or leave the folder of copies, by way of a link.
set -eu
mkdir copies pages
printf 'edition\na\nb\n' > editions.csv
echo A. > copies/a.txt
echo B. > copies/b.txt
"$PROGRAM" fold editions.csv copies -o page.src
cksum editions.csv copies/* page.src > sums

expect_exit() {
  expected=$1
  shift
  code=0
  "$PROGRAM" "$@" > /dev/null 2>&1 || code=$?
  [ "$code" = "$expected" ] || { echo "$*: exited with $code, not $expected"; exit 1; }
  cksum editions.csv copies/a.txt copies/b.txt page.src | cmp - sums
}

for link in 'ln -f' 'ln -sf'; do
  for input in editions.csv copies/b.txt; do
    $link "$input" out
    expect_exit 1 fold editions.csv copies -o out
  done

  $link page.src out
  expect_exit 1 expand page.src a -o out
  rm out
done

# Nor can a link to standard output, when that's going to an input.
ln -s /dev/stdout out
code=0
"$PROGRAM" expand page.src a -o out >> page.src 2> /dev/null || code=$?
[ "$code" = 1 ]

ln page.src pages/b.txt
expect_exit 1 publish page.src --into pages
ln -sf ../editions.csv pages/b.txt
expect_exit 2 publish page.src --into pages

# Nor can one edition's page be written over another's.
ln -sf a.txt pages/b.txt
expect_exit 2 publish page.src --into pages
cmp pages/a.txt copies/a.txt

echo Secret. > secret
ln -s ../secret copies/c.txt
printf 'edition\nc\n' > new.csv
expect_exit 2 add page.src new.csv copies -o page.src

# A source that's rewritten through a link is changed where it is, and the link stays.
ln -s page.src current.src
"$PROGRAM" retire page.src b -o current.src
[ -L current.src ]
printf 'edition\na\n---\nA.\n' | cmp - page.src
