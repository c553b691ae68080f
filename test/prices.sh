#!/bin/sh
# Gives $PROGRAM 500 editions of a price list whose prices don't follow the traits. Each command has
# ten seconds of the processor's time, which doesn't run out sooner when other tests run beside it.
set -eu
ulimit -t 10

# Takes the number of traits, of each one's values, of lines and of prices.
try_list() {
  rm -rf copies pages
  mkdir copies
  awk -v traits=$1 -v values=$2 -v lines=$3 -v prices=$4 'BEGIN {
    srand(1)
    row = "edition,title"
    for (t = 1; t <= traits; t++) row = row ",trait" t
    print row
    for (e = 0; e < 500; e++) {
      row = "e" e ",t" int(e / 10)
      for (t = 1; t <= traits; t++) row = row ",v" int(rand() * values)
      print row
      file = "copies/e" e ".txt"
      for (s = 1; s <= lines; s++) printf "Offer %d costs £%d.\n", s, 20 + int(rand() * prices) > file
      close(file)
    }
  }' > editions.csv

  "$PROGRAM" fold editions.csv copies -o page.src
  "$PROGRAM" retire page.src e1 -o page.src
  "$PROGRAM" publish page.src --into pages
  rm copies/e1.txt
  diff -r pages copies
}

try_list 15 3 30 40
try_list 15 3 30 4
try_list 15 3 15 200
try_list 30 2 10 40
try_list 8 20 15 40
