# editions

Folds the nearly identical editions of a magazine text into one source with conditions, so that a
correction is made once and reaches every edition. It expands the source again, and rewrites it when
titles are added or retired.

## Running it

You need a CSV table with a row for each edition, and a folder with a copy called EDITION.txt for
each row (or another ending, with `--extension html`). The first column names the edition. The
others are its traits, and one called `title` says which magazine it belongs to.

    stet build -o tmp/editions && cd tmp
    ./editions fold ../example/editions.csv ../example/copies -o page.src
    ./editions expand page.src garden-ie          # prints one edition
    ./editions publish page.src --into pages      # writes them all
    ./editions add page.src ../example/new-editions.csv ../example/copies -o page.src
    ./editions retire page.src yachts garden-ie -o page.src    # a title and an edition
    ./editions retire page.src --where 'format = print'
    ./editions simplify page.src                  # new conditions, after you've edited by hand

Without `-o`, the result is printed. To change a source in place, use `-o` and not the shell's `>`.
The exit code is 1 for a mistake in a table, a source or a name, and 2 for a wrong command line or a
file that can't be read or written.

`publish` never deletes a file. After you retire an edition, you have to remove its page yourself,
or it stays in the folder and misses later corrections.

## The source

A source is the table, a line of `---`, and the text. You can edit both parts.

    edition,title,country,format
    garden-uk,garden,uk,print
    garden-uk-web,garden,uk,digital
    yachts-us,yachts,us,print
    ---
    Subscribe today. {if country = us}A year costs $60.{else}A year costs £48.{end}
    {if format = digital}
    - the app, with every back issue
    {else}
    - free delivery to your door
      {if country = uk}
    - a canvas bag with your first issue
      {end}
    {end}

- An edition gets the first branch of `{if …}`, `{elif …}` and `{else}` that fits it.
- A test is `country = uk`, `country != uk`, `country in (uk, ie)` or `country not in (uk, ie)`.
  Join tests with `and` and `or`, of which `and` binds more tightly. Put a name or a value in quotes
  if it has spaces or punctuation, as in `"New Zealand"`, and double any quote inside it.
- A line that has only a tag adds nothing to the text, not even a line break.
- `{{` is a plain brace. `{}` is nothing, and keeps a tag from being alone on its line.

## What's written once

A sentence is *single* if no edition has it more than once. After `fold`, `add`, `retire` and
`simplify`, a single sentence is written once, however much markup or how many dividers stand around
it, and whatever the order of the table's rows. Only the editions in the new source count. If a
source has a single sentence twice, `simplify` mends it.

A closing quote belongs to the sentence before it, in German and French too:
- Right after one of the stops `.!?…؟।`, the marks `“ ‘ « ‹ ›` close a quotation, as `" ' ” ’ »` do.
  Several may follow one another. After `。！？` the first five begin the next sentence.
- A `»` may also stand one space after such a stop, as in `« Un régal ! »`. The space can be an
  ordinary one, U+00A0 or U+202F. There has to be a `«` earlier on the line, and no letter or digit
  right after the `»`, so it begins a sentence in `Subscribe today. » Read more`.

The limits:
- No other way of quoting is known, such as `‹ Oui. ›`, `« Il dit “oui.” »` or a `« … »` that runs
  over a line break. The sentence after such a quotation may be written more than once.
- A single sentence may be written more than once if the editions disagree about its order among
  the single sentences. They can do so directly, as with "A. B." and "B. A.", or through a chain of
  editions, as with "A. B.", "B. C." and "C. A.".
- A sentence that some edition repeats, such as `<p>` or `* * *`, gives way to the single ones, and
  is written as often as that needs. It's still shared where it isn't in the way, but which of its
  places are paired is a best guess. So an opening tag may be shared while its closing tag isn't.
- The parts of a sentence that you've shared by hand, as in
  `Pay {if country = us}$6{else}£5{end} a year.`, stay shared, and that comes first. They count in
  the order as single sentences do, even if they're repeated, so they can keep a single sentence
  apart. If a single sentence is split like this in one place, it's split alike for all of its
  editions. A repeated one that's whole in another place stays whole there. A tag between a stop and
  its `»` counts as put there by hand, even if an earlier version wrote it. To be rid of such tags,
  `publish` the source and `fold` its pages again, which also undoes your own splits.
- Sentences have to be identical to be shared, and a line break ends one. So copies that are wrapped
  differently share less, and a tag on a sentence's line may count as part of that sentence.

## What's proved, checked and tested

**Proved,** for every run that finishes:
- If a source is accepted, expanding it gives each edition what its tests, tags and text mean, as
  described under "The source". src/grammar.stet states that meaning for the file's bytes, apart
  from the code that reads and writes them.
- A condition that the program makes accepts all the editions that it was made for, and none of
  those that it had to tell them from.
- Once passages are marked with their editions, the nested conditions give each edition just its own
  passages, in order.
- `retire` drops just the editions that you named, by their own name or their title, and those that
  meet `--where`. The others keep their traits and their order.
- `add` keeps the earlier rows, and puts each of a newcomer's traits under its own heading. It
  refuses a valid table only if its headings differ, another one is first, or a name is taken.
- A table has an edition, a value in every column of every row, and no heading or name twice.
- A file is only written by the library's call that replaces it whole while other runs wait. The
  exceptions are an output that isn't a plain file, and a link that leads to standard output or
  standard error, or that this call can't replace, such as /dev/fd/3.
- Before `fold` or `add` reads the table or a copy, the disk has said that it isn't the output.
  Before `expand` reads the source, or `publish` writes a page, it has said the same of the source.
  That its answer is still right when the output is written is only tested.

**Checked on every call.** Before `fold`, `add`, `retire` or `simplify` writes a source, it reads it
back, and checks that it has the right table, that each edition expands to its text byte for byte,
and that some edition reaches each branch. If not, it stops with a panic and writes nothing. It's
proved that none of the four can skip this check, and that a source which passes it does keep those
three rules. For an earlier edition, the text that's checked is the one that it had before. That the
check always passes is only tested.

**Only tested:**
- Reading and writing the table's CSV, finding its `title` column, and refusing names that differ
  only in case within one table. The proofs start from the table as it was read.
- Which sources, conditions and names are refused, and that good ones are accepted.
- That each command passes the right files and names to the proved code, and saves what it returns.
  Drawn histories of all six commands are compared with a plain list of editions.
- The rules on what's written once, which are tried on drawn pages and sources through all four
  commands that write a source.
- Where a sentence ends, as after a German or French quotation.
- That conditions are short and prefer traits, and aren't nested too deeply to be read.
- That a source is the old one or the new one after a crash, a power cut or a failing disk. Each of
  the four commands is tried at each file operation, and so is each page that `publish` writes.
- That two or three commands on one source act as if they ran one after the other.
- That a link can't lead an output onto an input, or out of the folder of copies.
- That a command which works says nothing else, whether `-o` is a file, a stream or a link to one.
- Speed. Two scripts run the commands on 500 editions in a few seconds, one for a page with 400
  sentences, and one for a page with repeated markup. A third folds 4,200 editions that nest as
  deeply as they can.
