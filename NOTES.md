# Notes

## Rules that must always hold
1. Expanding the source for any edition that I supplied gives back its copy, byte for byte,
   whatever its values are.
2. A condition selects precisely the editions that contain its passage.
3. After I retire a title, no branch is left that none of the surviving editions can reach.
4. `add`, `retire` and `simplify` never change the text of an edition that stays. Nor do they turn
   its value tag into plain text, or its plain text into a tag.
5. After `fold`, `add`, `retire` and `simplify`, text is shared so that one correction reaches every
   edition. Two sentences are the same if their text and their value tags are.
   - The parts of a sentence that I've shared by hand stay shared, and that comes first.
   - A single sentence, which no edition repeats, is written once if the editions agree on its
     order, however much markup or how many dividers stand around it, and after a German or French
     quotation too.
   - Editions with the same text and value tags take the same branches, even if their values differ.
     Where my splits leave room for only one of these last two, single sentences are written once,
     and the repeated sentence may stay in two branches.
6. When I change a value in the source's table, that edition's text changes only where that column's
   tag stands, and no other edition's text changes. So no condition tests a value column.
7. `set` gives every chosen edition the value in that column. No other cell changes, and the rows
   and columns keep their order. A new trait never changes any edition's text or value tags. All
   that follows the `---` line stays as I wrote it, unless that takes new conditions.
8. A command that's refused, fails or is interrupted never leaves the source half written or half
   changed. No command writes over one of its inputs, unless it's the source that I asked it to
   rewrite.
9. An earlier `publish` never puts old text over a later one's pages. One may wait for another, but
   a killed one doesn't block the next.

## Other rules
- A title can be one edition, or a magazine with several. The `title` column is optional, and an
  edition whose cell there is blank has no title.
- A nested condition is exact among the editions that reach it, so inside `{if country = uk}` a test
  needn't mention the country again.
- A trait wins even if it fits by coincidence. If a title's only edition is also the only Irish one,
  its masthead is under `country = ie`.
- A condition's length is one for each test, and one for each value that it lists, where a title
  counts as four values and an edition's name as seven. So a long test on traits can lose to a short
  list. The search for the shortest is greedy, and writes at most eight alternatives joined by `or`.
- Conditions are exact for the editions in the table, and may go either way for others. A row
  that's added to a source by hand gets whatever they select, while `add` gives it its own copy.
- A choice's branches go from the fewest editions to the most.
- A sentence ends at a line break, at `。！？`, or at `.!?…؟।` before a space, unless a small letter
  comes next or the word is Dr., Mr., Mrs., Ms., Prof. or St. A closing quote or bracket right after
  the stop belongs to the sentence. README.md says which German and French marks count.
- Where the editions disagree about the order of single sentences, some of those are still shared,
  and repeated sentences give way to them too. Which ones are shared is a best guess.
- Mending a single sentence may pair the repeated ones around it anew, as far as the nearest single
  sentences that every edition shares.
- Editions with the same text and tags get the pairing of the first of them in the table. A newcomer
  also gets that edition's splits.
- Spacing and line endings are text, so copies that differ in them get conditions for that.
- `add`, `retire` and `simplify` write all conditions anew, and drop any text that no edition
  reaches.
- A condition that names a column or a value that isn't in the table is refused, as a likely typo.
- A source whose choices are nested more than about 4,000 deep is refused. The commands nest them at
  most 4,000 deep, and write any deeper ones side by side.
- `retire` refuses an unknown name, a `--where` that fits nobody, retiring every edition, and a name
  that means different editions as a title and as an edition. So does `set`, but it can choose every
  edition.
- A `set` that leaves the conditions as they are may leave a branch that nobody reaches.
- `set` looks for line breaks and control characters before it trims a value, so one at the end is
  refused too. So is a value that isn't UTF-8. A tab is allowed.
- `set` warns once it has written the source, with a line for each old value. It looks at the text
  as it is after the change, so a digit that a tag puts beside a match counts, and a condition
  inside a match doesn't.
- An option can't be given twice. For two conditions, join them with `and` or `or` in one `--where`.
- `add` needs a table with the source's columns, the same one first, and only new names.
- A value tag has no blanks inside its braces. One that names no value column is refused even where
  no edition reaches it. A tag whose cell is blank stops every command, even `expand` of another
  edition, or `retire` of that one.
- Beside a value, letters and digits are those of any script. A combining mark is neither.
- For `add`, a newcomer's sentences are cut once its values have been found. An earlier sentence can
  fit if the newcomer has a value for each of its tags, whatever other cells are blank. An edition
  that repeats a form counts once. Of two forms in one edition, the earlier in its text is first.
- Files have to be UTF-8. Cells are trimmed, can't hold line breaks, and are compared by exact
  spelling.
- An edition's name can't have a slash or begin with a dot or a dash, and two names can't differ
  only in case.
- A file in the folder of copies is ignored if the table doesn't list it. A link there can't lead
  out of the folder.
- `publish` replaces one file at a time.
- Commands that write the same file take turns, and each reads its inputs once its turn has come.
- Runs of `publish` into one folder take turns for the whole folder, and each reads its source once
  its turn has come. Only a source from a pipe is read before that, if the folder isn't there yet.
  Runs that are both waiting may go in either order. One that's refused makes no folder.
- An output that's a link to standard output or standard error is written as that stream, without a
  turn. So is a link to the file that the stream is redirected to.
- A file that already has the right contents is left alone, and keeps its date.
