# Notes

## Rules that must always hold
1. Expanding the source for any edition that I supplied gives back its copy, byte for byte,
   whatever its values are.
2. A condition selects precisely the editions that contain its passage.
3. After I retire a title, no branch is left that none of the surviving editions can reach.
4. `add`, `retire` and `simplify` never change the text of an edition that stays. Nor do they turn
   its value tag into plain text, or its plain text into a tag.
5. After `fold`, `add`, `retire` and `simplify`, text is shared so that one correction reaches every
   edition. Two sentences are the same if their text and their value tags are.
   - The parts of a sentence that I've shared by hand stay shared, and that comes first.
   - A single sentence, which no edition repeats, is written once if the editions agree on its
     order, however much markup or how many dividers stand around it, and after a German or French
     quotation too.
   - Editions with the same text and value tags take the same branches, even if their values differ.
     Where my splits leave room for only one of these last two, single sentences are written once,
     and the repeated sentence may stay in two branches.
6. When I change a value in the source's table, that edition's text changes only where that column's
   tag stands, and no other edition's text changes. So no condition tests a value column.
7. `set` gives every chosen edition the value in that column. No other cell changes, and the rows
   and columns keep their order. A new trait never changes any edition's text or value tags. All
   that follows the `---` line stays as I wrote it, unless a new trait needs new conditions.
8. A command that's refused, fails or is interrupted never leaves the source half written or half
   changed. No command writes over one of its inputs, unless it's the source that I asked it to
   rewrite.
9. An earlier `publish` never puts old text over a later one's pages. One may wait for another, but
   a killed one doesn't block the next.

## Other rules

### Tables and names
- Files have to be UTF-8. Cells are trimmed, and are compared by exact spelling.
- An edition's name can't have a slash or begin with a dot or a dash, and two names can't differ
  only in case.
- A title can be one edition, or a magazine with several. The `title` column is optional, and an
  edition whose cell there is blank has no title.
- `retire` and `set` refuse an unknown name, a `--where` that fits nobody, and a name that means
  different editions as a title and as an edition. Only `set` can choose every edition.
- `add` needs a table with the source's columns, the same one first, and only new names.
- An option can't be given twice. For two conditions, join them with `and` or `or` in one `--where`.

### Conditions
- A nested condition is exact among the editions that reach it, so inside `{if country = uk}` a test
  needn't mention the country again.
- Conditions are exact for the editions in the table, and may go either way for others. A row
  that's added to a source by hand gets whatever they select, while `add` gives it its own copy.
- A trait wins even if it fits by coincidence. If a title's only edition is also the only Irish one,
  its masthead is under `country = ie`.
- A condition's length is one for each test, and one for each value that it lists, where a title
  counts as four values and an edition's name as seven. So a long test on traits can lose to a short
  list. The search for the shortest is greedy, and writes at most eight alternatives joined by `or`.
- `add` and `retire` write all conditions anew, as `simplify` does. A choice's branches go from the
  fewest editions to the most.
- A condition that names a column or a value that isn't in the table is refused, as a likely typo.
- A source whose choices are nested more than about 4,000 deep is refused. The commands nest them at
  most 4,000 deep, and write any deeper ones side by side.

### Sentences
- A sentence ends at a line break, at `。！？`, or at `.!?…؟।` before a space, unless a small letter
  comes next or the word is Dr., Mr., Mrs., Ms., Prof. or St. A value tag counts as a capital
  letter, so no sentence ends inside the name `Which? Gardening`.
- Closing quotes and brackets right after the stop belong to the sentence. After `.!?…؟।`, the marks
  `“ ‘ « ‹ ›` close a quotation, as `" ' ” ’ »` do. After `。！？` those five begin the next sentence.
- A `»` may also stand one space, U+00A0 or U+202F after one of `.!?…؟।`, as in `« Un régal ! »`.
  There has to be a `«` earlier on the line, and no letter or digit right after the `»`, so it
  begins a sentence in `Subscribe today. » Read more`.
- Spacing and line endings are text, so copies that differ in them get conditions for that.
- Rule 5 holds whatever the order of the table's rows, and only the editions in the new source count
  for it. Its four commands mend a source that breaks it.
- Where the editions disagree about the order of single sentences, some of those are still shared,
  and repeated sentences give way to them too. Which ones are shared is a best guess.
- A repeated sentence is still shared where it isn't in the way. Mending a single sentence may pair
  the repeated ones around it anew, as far as the nearest single sentences that every edition
  shares.
- Editions with the same text and tags get the pairing of the first of them in the table. A newcomer
  also gets that edition's splits.
- Parts that are shared by hand count in the order as single sentences do, even if they're repeated.
  A single sentence that's split in one place is split alike for all of its editions, but a repeated
  one that's whole in another place stays whole there.
- A tag between a stop and its `»` counts as a split by hand, even if an earlier version wrote it. A
  value tag splits nothing, and may be in a shared part.

### Values
- A column after the first is a value column if its heading is `$` and then ASCII letters, digits or
  `_`. If an older source tests a trait with such a heading, that has to be renamed.
- A value tag has no blanks inside its braces, and gives its cell unaltered. One that names no value
  column is refused even where no edition reaches it. A blank cell at a tag that its edition reaches
  stops every command, even `expand` of another edition, or `retire` of that one.
- A value is found by its exact spelling, and a blank one never is. Where matches overlap, the
  leftmost wins, then the longest, then the earliest column.
- A match doesn't count if it has a letter or a digit beside it, or a `.` or `,` with a digit
  beyond, so `£4` isn't found in `£48` or `£4.99`. Letters and digits are those of any script, and a
  combining mark is neither.
- Nor does a coincidence count, where an edition with a different cell in that column, even a blank
  one, has the very same sentence, or all those that the match spans. So "Also try Garden Monthly."
  in every title stays plain. `add` counts old and new editions for this.
- `add` cuts a newcomer's sentences once its values have been found. If an earlier sentence reads
  like one of them with the newcomer's values at its tags, none of those blank, the newcomer takes
  that form, tags or none. Of several, it takes the one that most earlier editions have, counting
  each edition once, then the first in the table's order, and then the first in that edition's text.

### Setting cells
- `set` takes any heading but the first, spelled exactly, and chooses editions from the table as it
  was before.
- Its value is one cell, without CSV quoting, and `''` makes the cell blank. A value that looks like
  an option goes after `--`, with the real options before that.
- It looks for the characters that a cell refuses before it trims the value, so one at the end is
  refused too. So is a value that isn't UTF-8.
- It writes the table and its `---` line as `simplify` does. A trait takes new conditions if the old
  ones would give an edition other text or tags, or would name a value that no edition has any more.
  Otherwise `set` may leave a branch that nobody reaches.
- It warns once it has written the source, with a line for each old value. A match has to lie wholly
  outside the value tags, and can't have a digit beside it, or a `.` or `,` with a digit beyond.
  Letters are fine, as in `年間4800円です。` It looks at the text as it is after the change, so a digit
  that a tag puts beside a match counts, and a condition inside a match doesn't.

### Files
- A file in the folder of copies is ignored if the table doesn't list it.
- A file that already has the right contents is left alone, and keeps its date.
- Commands that write the same file each read their inputs once their turn has come.
- A `publish` that has waited ten seconds for its folder says what it's waiting for, and runs that
  are both waiting may go in either order. A source from a pipe is read before the turn only if the
  folder isn't there yet. A run that's refused makes no folder.
- An output that's a link to standard output or standard error is written as that stream, without a
  turn. So is a link to the file that the stream is redirected to.
