# What large.sh, markup.sh and values.sh share. Each has made old.csv, new.csv and the folder
# copies, whose sentences begin with "Sentence".

# Takes page.src through fold, add, simplify, publish and retire, which drops the title t1 and the
# editions that meet the condition in $1. If there's a $2, it's one more check of each source.
run_commands() {
  other_check=${2:-true}
  write_source fold old.csv copies
  write_source add page.src new.csv copies
  write_source simplify page.src
  "$PROGRAM" publish page.src --into pages
  diff -r pages copies
  write_source retire page.src t1 --where "$1"
}

write_source() {
  "$PROGRAM" "$@" -o page.src

  # No sentence is written twice.
  [ -z "$(grep -o 'Sentence [^.]*' page.src | sort | uniq -d)" ]
  $other_check
}
