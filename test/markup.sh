#!/bin/sh
# Folds 500 editions of a page with up to 200 paragraphs, each inside the same tags, by $PROGRAM.
set -eu
mkdir copies

awk 'BEGIN {
  print "edition,title,region" > "old.csv"
  print "edition,title,region" > "new.csv"
  for (t = 1; t <= 50; t++) for (r = 1; r <= 10; r++) {
    name = "t" t "-r" r
    file = "copies/" name ".txt"
    table = r <= 8 ? "old.csv" : "new.csv"
    print name ",t" t ",r" r > table
    for (s = 1; s <= 200; s++) {
      if ((s * s + s * r * 7 + r * r) % 11 < 4) continue
      audience = s % 31 == 0 ? "t" t : "everyone"
      printf "<div>\n<p>\nSentence %d is for %s.\n</p>\n</div>\n", s, audience > file
    }
    close(file)
  }
}'

expect_each_once() { [ -z "$(grep -o 'Sentence [^.]*' page.src | sort | uniq -d)" ]; }

"$PROGRAM" fold old.csv copies -o page.src
expect_each_once
"$PROGRAM" add page.src new.csv copies -o page.src
expect_each_once
"$PROGRAM" simplify page.src -o page.src
expect_each_once
"$PROGRAM" publish page.src --into pages
diff -r pages copies
"$PROGRAM" retire page.src t1 --where 'region = r3' -o page.src
expect_each_once
