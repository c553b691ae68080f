#!/bin/sh
# Gives $PROGRAM 500 editions, most of which have the same text as others.
set -eu
mkdir copies

# These pages depend only on the country, so no condition may test anything else.
awk 'BEGIN {
  print "edition,title,country" > "old.csv"
  print "edition,title,country" > "new.csv"
  for (t = 1; t <= 50; t++) for (c = 1; c <= 10; c++) {
    name = "t" t "-c" c
    file = "copies/" name ".txt"
    print name ",t" t ",c" c > (t <= 45 ? "old.csv" : "new.csv")
    for (s = 1; s <= 60; s++) {
      if ((s * s + s * c * 7 + c * c) % 11 >= 4) printf "<p>\nSentence %d.\n</p>\n", s > file
    }
    close(file)
  }
}'

for command in 'fold old.csv copies' 'add page.src new.csv copies' 'retire page.src t1-c1'; do
  "$PROGRAM" $command -o page.src
  [ "$(sed '1,/^---$/d' page.src | grep -c -e title -e edition)" = 0 ]
done

# Each format has its own long run of repeated lines, and only one has the price split by hand. The
# two prices of each are all that may stay apart.
awk 'BEGIN {
  print "edition,title,country,format"
  for (t = 1; t <= 50; t++) for (c = 1; c <= 5; c++) for (f = 1; f <= 2; f++) {
    print "t" t "-c" c "-f" f ",t" t ",c" c ",f" f
  }
  print "---"
  price[1] = "Pay {if country = c1}$6{else}£5{end} a year."
  price[2] = "{if country = c1}Pay $6 a year.{else}Pay £5 a year.{end}"
  for (f = 1; f <= 2; f++) {
    print "{if format = f" f "}\n" price[f]
    for (s = 1; s <= 200; s++) {
      test = s % 3 ? "country != c" (s * s % 7 % 5 + 1) : "title != t" (s % 50 + 1)
      print "{if " test "}\n<p>\nSentence " s % 40 ".\n</p>\n{end}"
    }
    print price[f] "\n{end}"
  }
}' > split.src

timeout 60 "$PROGRAM" simplify split.src -o split.src
[ "$(grep -c '{.*format' split.src)" = 2 ]
