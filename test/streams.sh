#!/bin/sh
# Gives $PROGRAM outputs that can't be replaced, and a source that can only be read once.
set -eu
printf 'edition\na\n---\nA.\n' > page.src

"$PROGRAM" simplify page.src -o /dev/null
"$PROGRAM" simplify page.src -o /dev/stdout | cmp - page.src

ln -s /dev/stdout link
for out in /dev/stdout link; do
  echo Earlier. > got
  "$PROGRAM" simplify page.src -o $out >> got 2> said
  { echo Earlier.; cat page.src; } | cmp - got
  diff /dev/null said
done

"$PROGRAM" simplify page.src -o /dev/stderr 2> got
cmp got page.src

mkfifo pipe
timeout 30 cat pipe > got &
"$PROGRAM" simplify page.src -o pipe
wait
cmp got page.src

# A source that comes from a stream is published, whether or not the folder is there yet.
for round in first second; do
  cat page.src | "$PROGRAM" publish /dev/stdin --into piped
  "$PROGRAM" publish /dev/stdin --into redirected < page.src
  for folder in piped redirected; do
    echo A. | cmp - $folder/a.txt
    rm $folder/a.txt
  done
done
