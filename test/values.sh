#!/bin/sh
# Runs each command of $PROGRAM on 500 editions of a page with 400 sentences, most with a value.
set -eu
. "$(dirname "$0")/commands.sh"
mkdir copies

awk 'BEGIN {
  print "edition,title,region,$name,$price,$phone" > "old.csv"
  print "edition,title,region,$name,$price,$phone" > "new.csv"
  for (t = 1; t <= 50; t++) for (r = 1; r <= 10; r++) {
    edition = "t" t "-r" r
    name = "Which? No" t
    price = "£" (10 * t + r) ".99"
    phone = r == 3 ? "" : "0800 111 " r
    file = "copies/" edition ".txt"
    print edition ",t" t ",r" r "," name "," price "," phone > (t <= 40 ? "old.csv" : "new.csv")
    for (s = 1; s <= 400; s++) {
      if (s % 7 == 0 && phone == "") continue
      subject = s % 7 == 0 ? phone : s % 2 ? name " at " price : s % 150 ? "everyone" : edition
      printf "Sentence %d is for %s.%s", s, subject, (s % 4 ? " " : "\n") > file
    }
    close(file)
  }
}'

expect_no_plain_value() {
  [ "$(sed '1,/^---$/d' page.src | grep -c -e Which -e £ -e 0800)" = 0 ]
}

run_commands 'region = r3' expect_no_plain_value

# A new price reaches its own edition, and no other.
sed '/^t2-r1,/s/£21\.99/£25/' page.src > dearer.src
"$PROGRAM" set page.src '$price' £25 t2-r1 | cmp - dearer.src
"$PROGRAM" publish dearer.src --into pages
sed 's/£21\.99/£25/g' copies/t2-r1.txt > dearer.txt
mv dearer.txt copies/t2-r1.txt
diff -r pages copies

# One command gives a phone number to hundreds of editions.
"$PROGRAM" set page.src '$phone' '0800 999 000' --where 'region != r1' -o moved.src
sed '/^t[0-9]*-r1,/!s/0800 111 [0-9]*$/0800 999 000/' page.src | cmp - moved.src
