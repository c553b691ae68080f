# editions

Folds the nearly identical editions of a magazine text into one source with conditions, so that a
correction is made once and reaches every edition. It expands the source again, and rewrites it when
titles are added or retired.

## Running it

You need a CSV table with a row for each edition, and a folder with a copy called EDITION.txt for
each row (or another ending, with `--extension html`). The first column names the edition. The
others are its traits, and one called `title` says which magazine it belongs to. A column such as
`$price` holds values, which are described below.

    stet build -o tmp/editions && cd tmp
    ./editions fold ../example/editions.csv ../example/copies -o page.src
    ./editions expand page.src garden-ie          # prints one edition
    ./editions publish page.src --into pages      # writes them all
    ./editions add page.src ../example/new-editions.csv ../example/copies -o page.src
    ./editions retire page.src yachts garden-ie -o page.src    # a title and an edition
    ./editions retire page.src --where 'format = print'
    ./editions simplify page.src                  # new conditions, after you've edited by hand

To change the table for many editions at once, see "Setting cells".

Without `-o`, the result is printed. To change a source in place, use `-o` and not the shell's `>`.
The exit code is 1 for a mistake in a table, a source or a name, and 2 for a wrong command line or a
file that can't be read or written.

`publish` never deletes a file. After you retire an edition, you have to remove its page yourself,
or it stays in the folder and misses later corrections.

A `publish` waits while another is writing to the same folder, and then reads the source, so the
pages that stay are the newest. After ten seconds it says what it's waiting for. `expand -o` doesn't
wait like that, so a `publish` that's still running can replace a page that you've written with it.

## The source

A source is the table, a line of `---`, and the text. You can edit both parts.

    edition,title,country,format
    garden-uk,garden,uk,print
    garden-uk-web,garden,uk,digital
    yachts-us,yachts,us,print
    ---
    Subscribe today. {if country = us}A year costs $60.{else}A year costs £48.{end}
    {if format = digital}
    - the app, with every back issue
    {else}
    - free delivery to your door
      {if country = uk}
    - a canvas bag with your first issue
      {end}
    {end}

- An edition gets the first branch of `{if …}`, `{elif …}` and `{else}` that fits it.
- A test is `country = uk`, `country != uk`, `country in (uk, ie)` or `country not in (uk, ie)`.
  Join tests with `and` and `or`, of which `and` binds more tightly. Put a name or a value in quotes
  if it has spaces or punctuation, as in `"New Zealand"`, and double any quote inside it.
- A line that has only one of these tags adds nothing to the text, not even a line break.
- `{{` is a plain brace. `{}` is nothing, and keeps a tag from being alone on its line.

## Values

Names, prices and phone numbers can stay in the table, so that a sentence which differs only in
those is written once.

    edition,country,$name,$price,$phone
    garden-uk,uk,Garden Monthly,£48,0800 111 222
    which-ie,ie,Which? Gardening,€60,
    ---
    Get {$name} for {$price}.{if country = uk} Call {$phone} for help.{end}

- A column after the first is a value column if its heading is `$` and then ASCII letters, digits or
  `_`. The value tag `{$price}` gives each edition its cell under `$price`, unaltered.
- A value tag is text, so a line that has only that tag keeps its spacing and its line break. For a
  plain `{$price}`, write `{{$price}`.
- A source is refused if a tag names no value column, or an edition reaches a tag whose cell is
  blank.
- No condition may test a value column, in a source or in `--where`. If an older source has a trait
  with such a heading, rename it in the table and in the conditions.
- You can add and remove tags by hand. `simplify`, `retire` and `add` keep each earlier edition's
  tags where they are, and give it no new ones.

### Changing a price

Set the cell in the source's table, say from `£48` to `£52`, and publish again:

    ./editions set page.src '$price' '£52' garden-uk -o page.src
    ./editions publish page.src --into pages

That edition's text changes wherever it has `{$price}`, and nothing else does. A price that's plain
text stays as it was, so `set` warns on standard error if an edition whose cell it has changed still
has the old value that way. It writes the source and exits with 0 all the same.

    editions: warning: the old $price, '£48', is still plain text in 'garden-uk'

The match has to be spelled exactly, and lie wholly outside the value tags. It can't have a digit
beside it, or a `.` or `,` with a digit beyond, but letters are fine, as in `年間4800円です。`

**Nothing else warns.** You aren't told of another spelling, such as `48 pounds`, of an edition
whose cell was blank or hasn't changed, of another column's tag that gives the same price, or of a
trait. Nor does any other command warn, so search the source yourself after you've edited a cell by
hand.

### Bringing values into an existing source

Copy the source's table to values.csv, add the value columns there, and fold the pages again:

    ./editions publish page.src --into pages
    ./editions fold values.csv pages -o page.src

That undoes the splits that you've made by hand. To keep those, add the columns to the source's own
table, write the tags in the place of the values, and let `simplify` join what's now the same:

    ./editions simplify page.src -o page.src

### How values are found

`fold` puts a tag wherever a copy has one of its edition's values, spelled exactly. A blank cell is
never found, and two kinds of match don't count:
- One that has, right before or after it, a letter, a digit, or a `.` or `,` with a digit beyond. So
  `£4` isn't found in `£48` or `£4.99`.
- A coincidence, where an edition with a different cell in that column, even a blank one, has the
  very same sentence, or all those that the match spans. So "Also try Garden Monthly." in every
  title stays plain.

Where matches overlap, the leftmost wins, then the longest, then the earliest column.

`add` finds a newcomer's values in the same way, and counts old and new editions for coincidences.
Then, if an earlier edition's sentence reads like one of the newcomer's once it has the newcomer's
values, none of them blank, the newcomer takes that form, tags or none. If several fit, it takes the
one that most earlier editions have, and then the first in the table's order.

The limits, all of which you can mend by editing the tags and running `simplify`:
- **Two columns with the same value** can't be told apart. If `$price` and `$renewal` are both `£5`,
  `fold` writes `Renew at {$price}.`, which would follow the wrong column when a price changes.
- **A name like `Hello!` that ends a sentence** takes the stop into its tag. "Read Hello! Buy it."
  becomes one sentence, `Read {$name} Buy it.`, whose second half isn't shared with other titles.
  Share it by hand, as in `Read {$name}{if title != hello}.{end} Buy it.`
- **In scripts without spaces,** such as Chinese, Japanese and Thai, a value usually has a letter
  beside it, and isn't found there.

## Setting cells

`set` puts one value in one column, for as many editions as you choose:

    editions set SOURCE COLUMN VALUE [NAMES...] [--where CONDITION] [-o FILE]
    ./editions set page.src '$phone' '0800 999 000' --where 'country = uk' -o page.src

- Editions are chosen as for `retire`, by their names, their titles and `--where`, from the table as
  it was before. You can choose all of them.
- COLUMN is any heading but the first, spelled exactly. Put one with a `$` in single quotes, or the
  shell will replace it.
- VALUE is one cell, without CSV quoting, and is trimmed. `''` makes the cell blank. If it looks
  like an option, put `--` before it, and the real options before that.
- The table and its `---` line are written as `simplify` writes them. The rest stays as it was,
  unless a trait needs new conditions.

It refuses a value with a line break or a control character other than a tab, and a blank one for an
edition that reaches that column's tag.

**Setting a trait never changes an edition's text or its value tags.** If the conditions as they
stand would give an edition others, or would name a value that no edition has any more, `set` writes
the whole source anew for the new table, as `simplify` does. Only then does your layout change, and
is text that no edition reaches dropped. So this corrects a misspelt country in the conditions too:

    ./editions set page.src country uk --where 'country = ukk' -o page.src

An edition that's moved to another country keeps its old passages, and gains none of that country's.

## What's written once

A sentence is *single* if no edition has it more than once. After `fold`, `add`, `retire` and
`simplify`, a single sentence is written once, however much markup or how many dividers stand around
it, and whatever the order of the table's rows. Only the editions in the new source count. If a
source has a single sentence twice, `simplify` mends it.

Two sentences are the same if their text and their value tags are. In deciding where a sentence
ends, a value tag counts as a capital letter, so none ends inside the name `Which? Gardening`.

Editions with the same text and value tags take the same branches, even if their values differ, so a
change to a divider reaches them all too. The same four commands mend a source in which they don't.

A closing quote belongs to the sentence before it, in German and French too:
- Right after one of the stops `.!?…؟।`, the marks `“ ‘ « ‹ ›` close a quotation, as `" ' ” ’ »` do.
  Several may follow one another. After `。！？` the first five begin the next sentence.
- A `»` may also stand one space after such a stop, as in `« Un régal ! »`. The space can be an
  ordinary one, U+00A0 or U+202F. There has to be a `«` earlier on the line, and no letter or digit
  right after the `»`, so it begins a sentence in `Subscribe today. » Read more`.

The limits:
- No other way of quoting is known, such as `‹ Oui. ›`, `« Il dit “oui.” »` or a `« … »` that runs
  over a line break. The sentence after such a quotation may be written more than once.
- A single sentence may be written more than once if the editions disagree about its order among
  the single sentences. They can do so directly, as with "A. B." and "B. A.", or through a chain of
  editions, as with "A. B.", "B. C." and "C. A.".
- A sentence that some edition repeats, such as `<p>` or `* * *`, gives way to the single ones, and
  is written as often as that needs. It's still shared where it isn't in the way, but which of its
  places are paired is a best guess. So an opening tag may be shared while its closing tag isn't.
- The parts of a sentence that you've shared by hand, as in
  `Pay {if country = us}$6{else}£5{end} a year.`, stay shared, and that comes first. They count in
  the order as single sentences do, even if they're repeated, so they can keep a single sentence
  apart. If a single sentence is split like this in one place, it's split alike for all of its
  editions. A repeated one that's whole in another place stays whole there. A tag between a stop and
  its `»` counts as put there by hand, even if an earlier version wrote it. To be rid of such tags,
  `publish` the source and `fold` its pages again, which also undoes your own splits. A value tag
  splits nothing, and may be in a shared part.
- If you've split a sentence differently for two editions with the same text, they may take
  different branches for it. What stands between two such sentences may stay apart too, where the
  order of the other passages leaves no room to join it.
- Sentences have to be identical to be shared, and a line break ends one. So copies that are wrapped
  differently share less, and a tag on a sentence's line may count as part of that sentence.

## What's proved, checked and tested

**Proved,** for every run that finishes:
- If a source is accepted, expanding it gives each edition what its tests, tags and text mean, as
  described under "The source", with its own cell for each value tag. src/grammar.stet states that
  meaning, and shares no code with the program.
- No condition in an accepted source, or in `--where`, tests a value column. So an edition whose
  values are changed gets the same text and tags as before, and only what those tags give it
  differs. That's proved of the source as it was read. Editing the file's table is only tested.
- Once the program has worked out which editions have each passage, the conditions that it makes
  give each edition just its own passages, in order. Working that out and writing the conditions
  down aren't proved, but the result is checked on every call.
- `retire` drops just the editions that you named, by their own name or their title, and those that
  meet `--where`. The others keep their traits and their order.
- In the source that `set` writes, the editions that you chose in that same way have the new cell in
  that column. No other cell differs, and the rows and columns keep their order. All that follows
  the `---` line is the same byte for byte, unless it's a trait with which that text couldn't be
  read, or would give some edition other text or tags. No trait is refused for what the source says.
  That the table reads back as it should is checked on every call, and making the cell from VALUE is
  only tested.
- `add` keeps the earlier rows, and puts each of a newcomer's cells under its own heading. It joins
  any two valid tables that have the same headings, the same first column and no name in common,
  whatever its case.
- A table has at least one edition, and no heading or name twice. Each row has a cell in every
  column, though it may be blank.
- A file is replaced whole, while other runs wait their turn to write it. That goes for one file at
  a time, so not for `publish`'s pages as a set. It doesn't go for a pipe or a device, or for a link
  that leads to standard output or standard error or can't be replaced, such as /dev/fd/3.
- `publish` writes no page until it has locked their folder and then read the source, unless that's
  one which can't be read twice, such as a pipe. That it keeps the lock to the end, and makes the
  pages from that reading, is only tested.
- `fold` and `add` make sure that the output isn't the table or a copy. `expand` and `publish` make
  sure that it isn't the source. That this still holds at the moment of writing is only tested.

**Checked on every call.** Before `fold`, `add`, `retire` or `simplify` writes a source, it reads it
back, and checks that it has the right table, that each edition expands to its text byte for byte,
that its value tags are in their places, and that some edition reaches each branch. If not, it stops
with a panic and writes nothing. It's proved that none of the four can skip this check, and that a
source which passes it does keep those four rules. For an earlier edition, the text and the tags are
those that it had before. That the check always passes is only tested.

`set` reads its source back too. It checks that each edition has the text and the value tags that it
had, but for a new value at its tags. If a trait fails that, the source is written anew and checked
as above. It's proved that a source which `set` returns keeps that rule either way.

**Only tested:**
- Reading and writing the table's CSV, finding its `title` and value columns, and refusing names
  that differ only in case within one table. The proofs start from the table as it was read.
- Which sources, conditions and names are refused, as for a blank value, and that good ones are
  accepted. For `set`, drawn sources and changes are compared with a model.
- Where `fold` and `add` put value tags, and which editions `set` warns of. Drawn pages are compared
  with slow models.
- That each command passes the right files and names to the proved code, and saves what it returns.
  Drawn histories of all the commands but `set` are compared with a plain list of editions.
- The rules on what's written once, and that editions with the same text and tags take the same
  branches. Those are tried on drawn pages and sources through `fold`, `add`, `retire` and
  `simplify`.
- Where a sentence ends, as after a German or French quotation.
- That conditions are short and prefer traits, and aren't nested too deeply to be read. On drawn
  tables, the search for them is compared with a slow, plain one.
- That a source is the old one or the new one after a crash, a power cut or a failing disk. Each of
  the five commands that write one is tried at each file operation, and so is each page that
  `publish` writes.
- That two or three commands on one source, other than `publish`, act as if they ran one after the
  other.
- That a later `publish`'s pages stay, with an earlier one paused or killed at each file operation.
- That a link can't lead an output onto an input, or out of the folder of copies.
- That a command which works says nothing else but that warning, whether `-o` is a file, a stream or
  a link to one.
- Speed. Scripts run the commands on 500 editions in a few seconds, for a page with 400 sentences,
  one with values, one with repeated markup, one that many editions have alike, and price lists that
  don't follow the traits. Another folds 4,200 editions that nest as deeply as they can, and sets a
  trait for them all. But `fold` takes minutes if 500 editions each have the same 100 lines in an
  order of their own.
