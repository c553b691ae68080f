#!/bin/sh
# Tries the built program, $PROGRAM, in an empty folder.
set -eu

printf 'edition,country\na,uk\nb,us\n---\nHello. {if country = uk}Pay £5.{else}Pay $6.{end}\n' > page.src
"$PROGRAM" publish page.src --into pages
printf 'Hello. Pay £5.\n' | cmp - pages/a.txt
"$PROGRAM" expand page.src b | cmp - pages/b.txt
"$PROGRAM" --help | grep -q usage
