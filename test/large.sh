#!/bin/sh
# Runs each command of $PROGRAM on 500 editions of a page with 400 sentences.
set -eu
. "$(dirname "$0")/commands.sh"
mkdir copies

awk 'BEGIN {
  split("uk ie us ca au", countries)
  split("print digital", formats)
  print "edition,title,country,format" > "old.csv"
  print "edition,title,country,format" > "new.csv"
  for (t = 1; t <= 50; t++) for (c = 1; c <= 5; c++) for (f = 1; f <= 2; f++) {
    name = "t" t "-" countries[c] "-" formats[f]
    file = "copies/" name ".txt"
    table = t <= 45 ? "old.csv" : "new.csv"
    print name ",t" t "," countries[c] "," formats[f] > table
    for (s = 1; s <= 400; s++) {
      if (s % 13 == 0 && f == 2 || s % 17 == 0 && c != 1 && f == 1) continue
      audience = s % 150 == 0 ? name : s % 31 == 0 ? "t" t : s % 7 == 0 ? countries[c] : "everyone"
      printf "Sentence %d is for %s.%s", s, audience, (s % 4 ? " " : "\n") > file
    }
    close(file)
  }
}'

run_commands 'country = au'
"$PROGRAM" expand page.src t2-uk-print | cmp - copies/t2-uk-print.txt
[ "$(grep -cw -e t1 -e au page.src)" = 0 ]
