#!/bin/sh
# Folds 4,200 editions, each with one more line than the last, which would nest too deeply to be
# read, by $PROGRAM.
set -eu
mkdir copies

awk 'BEGIN {
  print "edition" > "editions.csv"
  for (e = 1; e <= 4200; e++) {
    print "e" e > "editions.csv"
    file = "copies/e" e ".txt"
    for (s = 1; s <= e; s++) print "S" s > file
    close(file)
  }
}'

"$PROGRAM" fold editions.csv copies -o page.src
"$PROGRAM" publish page.src --into pages
diff -r pages copies

# Setting a trait checks every edition's text, at that depth too.
sed '1s/$/,x/; 2,4201s/$/,1/' page.src > trait.src
"$PROGRAM" set trait.src x 2 --where 'x = 1' -o trait.src
sed '1s/$/,x/; 2,4201s/$/,2/' page.src | cmp - trait.src
