# Notes

## Open questions about the spec
- **Is a title one edition, or a magazine with several?** Both work. Each row of the table is an
  edition, and an optional `title` column says which magazine it belongs to.
- **Does a nested condition have to be exact by itself?** It's taken to be exact among the editions
  that reach it, so inside `{if country = uk}` a test needn't mention the country again.
- **Should a trait win even if it fits by coincidence?** It does, since the spec prefers traits. If
  a title's only edition is also the only Irish one, its masthead is under `country = ie`.

## Rules that must always hold
1. Expanding the source for any edition that I supplied gives back its copy, byte for byte.
2. A condition selects precisely the editions that contain its passage.
3. After I retire a title, no branch is left that none of the surviving editions can reach.
4. Adding or retiring editions never changes the text of the others.
5. A sentence that several editions share, in the same order, is written once, so that one
   correction reaches them all.
6. A command that fails or is interrupted never leaves me with half a source, and no command
   writes over one of its inputs, unless it's the source that I asked it to rewrite.

## Other rules
- A condition's length is one for each test, and one for each value that it lists, where a title
  counts as four values and an edition's name as seven. So a long test on traits can lose to a short
  list. The search for the shortest is greedy, and writes at most eight alternatives joined by `or`.
- Conditions are exact for the editions in the table, and may go either way for others. A row
  that's added to a source by hand gets whatever they select, while `add` gives it its own copy.
- A choice's branches go from the fewest editions to the most.
- A sentence ends at a line break, at `。！？`, or at `.!?…؟।` before a space, unless a small letter
  comes next or the word is Dr., Mr., Mrs., Ms., Prof. or St. Sentences are shared only if they're
  identical, so copies that are wrapped differently share less.
- A sentence is written twice if the editions have it in conflicting places. If one edition repeats
  a sentence, which of those places the others share is a best guess.
- Spacing and line endings are text, so copies that differ in them get conditions for that.
- `add`, `retire` and `simplify` write all conditions anew, and drop any text that no edition
  reaches. Parts of a sentence that an editor has shared by hand stay shared.
- A condition that names a column or a value that isn't in the table is refused, as a likely typo.
  So is a source whose conditions are nested more than about 4,000 deep.
- `retire` refuses an unknown name, a `--where` that fits nobody, retiring every edition, and a name
  that means different editions as a title and as an edition.
- `add` needs a table with the source's columns, the same one first, and only new names.
- Files have to be UTF-8. Cells are trimmed, can't hold line breaks, and are compared by exact
  spelling.
- An edition's name can't have a slash or begin with a dot or a dash, and two names can't differ
  only in case.
- A file in the folder of copies is ignored if the table doesn't list it. A link there can't lead
  out of the folder.
- `publish` replaces one file at a time, and doesn't remove a retired edition's file.
