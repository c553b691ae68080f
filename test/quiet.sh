#!/bin/sh
# Gives each command of $PROGRAM each kind of output. It has to write its text there, and say nothing
# else on either stream.
set -eu
mkdir copies
echo A. > copies/a.txt
echo A. > copies/b.txt
printf 'edition\na\n' > a.csv
printf 'edition\nb\n' > b.csv
printf 'edition\na\n---\nA.\n' > one.src
printf 'edition\na\nb\n---\nA.\n' > two.src
printf 'edition,x\na,1\n---\nA.\n' > trait.src

ln -s /dev/stdout to-stdout
ln -s to-stdout to-link
ln -s /dev/fd/1 to-descriptor
ln -s /dev/stderr to-stderr
ln -s plain to-plain
ln -s stdout to-redirected

# Runs $command with this output, and expects its text in just the file that's named second.
expect_text_in() {
  : > plain
  : > third
  "$PROGRAM" $command -o "$1" > stdout 2> stderr 3> third || echo "exited with $?" >> stderr
  for file in stdout stderr third plain; do
    if [ $file = "$2" ]; then wanted=expected; else wanted=/dev/null; fi
    diff $wanted $file || { echo "$command -o $1: $file is wrong"; exit 1; }
  done
}

for command in 'fold a.csv copies' 'expand one.src a' 'add one.src b.csv copies' \
    'retire two.src b' 'simplify two.src' 'set trait.src x 2 a'; do
  "$PROGRAM" $command > expected
  for out in /dev/stdout to-stdout to-link to-descriptor; do
    expect_text_in $out stdout
    "$PROGRAM" $command -o $out 2>&1 | diff expected -
    "$PROGRAM" $command -o $out 2>&1 > /dev/null | diff /dev/null -
  done

  expect_text_in to-redirected stdout
  expect_text_in /dev/stderr stderr
  expect_text_in to-stderr stderr
  expect_text_in /dev/fd/3 third
  expect_text_in plain plain
  expect_text_in to-plain plain
  [ -L to-plain ]
done
