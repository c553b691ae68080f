#!/bin/sh
# Folds 500 editions of a page with up to 200 paragraphs, each inside the same tags, by $PROGRAM.
set -eu
. "$(dirname "$0")/commands.sh"
mkdir copies

awk 'BEGIN {
  print "edition,title,region" > "old.csv"
  print "edition,title,region" > "new.csv"
  for (t = 1; t <= 50; t++) for (r = 1; r <= 10; r++) {
    name = "t" t "-r" r
    file = "copies/" name ".txt"
    table = r <= 8 ? "old.csv" : "new.csv"
    print name ",t" t ",r" r > table
    for (s = 1; s <= 200; s++) {
      if ((s * s + s * r * 7 + r * r) % 11 < 4) continue
      audience = s % 31 == 0 ? "t" t : "everyone"
      printf "<div>\n<p>\nSentence %d is for %s.\n</p>\n</div>\n", s, audience > file
    }
    close(file)
  }
}'

run_commands 'region = r3'
