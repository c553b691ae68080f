# editions

A publisher keeps nearly identical pages for many magazines and regions, and corrections keep
missing some of them. This command folds those copies into one source with conditions, so that you
make a correction once and it reaches every edition.

## Fold, correct and publish

You need a CSV table with a row for each edition, and a folder with a copy called EDITION.txt for
each row. The table's first column names the edition. The others are its traits, such as its
country, and one called `title` says which magazine it belongs to. The folder example/ has both, and
the commands on this page run on it, in this order.

Build the program, and fold the copies into a source:

    stet build -o tmp/editions && cd tmp
    ./editions fold ../example/editions.csv ../example/copies -o page.src

All seven copies say "never miss an issue", but page.src says it once. Correct it there, with any
editor, and then publish every edition's page to a folder:

    sed -i.bak 's/never miss an issue/never miss a month/' page.src
    ./editions publish page.src --into pages

For pages with another ending, give `fold`, `add` and `publish` an option such as
`--extension html`.

## The source

A source is the table, a line of `---`, and the text. You can edit both parts. Here is a small one:

    edition,country,format,$price
    garden-uk,uk,print,£48
    garden-uk-web,uk,digital,£30
    garden-us,us,print,$60
    ---
    A year costs {$price}.{if country = uk} VAT is included.{end}
    {if format = digital}
    - the app, with every back issue
    {else}
    - free delivery to your door
    {end}

- An edition gets the first branch of `{if …}`, `{elif …}` and `{else}` that fits it. You can nest
  them, and put them inside a sentence to share a part of it by hand.
- A test is `country = uk`, `country != uk`, `country in (uk, ie)` or `country not in (uk, ie)`.
  Join tests with `and` and `or`, of which `and` binds more tightly. Put a name or a value in quotes
  if it has spaces or punctuation, as in `"New Zealand"`, and double any quote inside it.
- A column such as `$price` holds values, and the value tag `{$price}` gives each edition its own
  cell. No condition may test such a column, and no edition may reach a tag whose cell is blank.
- `{{` is a plain brace, and `{}` is an empty tag.
- A line that has only one tag is dropped with its line break, unless that's a value tag. So a line
  that has only `{}` is dropped too, but `{}` beside another tag keeps their line.

## Adding and retiring editions

These commands add the two editions of the title `baking`, and retire it again:

    ./editions add page.src ../example/new-editions.csv ../example/copies -o page.src
    ./editions retire page.src baking -o page.src

You can also retire editions by their own names, or by a condition. `simplify` writes the conditions
anew after you've edited by hand, and `expand` gives one edition's text.

    ./editions retire page.src garden-ie --where 'format = digital'
    ./editions simplify page.src
    ./editions expand page.src garden-ie

**`add`, `retire` and `simplify` drop text that no edition reaches, without a warning.**

Without `-o`, the result is printed. To change a source in place, use `-o` and not the shell's `>`.
The exit code is 1 for a mistake in a table, a source or a name, and 2 for a wrong command line or a
file that can't be read or written.

## Changing prices and traits

If the table has value columns, `fold` and `add` put a tag wherever a copy has its edition's value,
so a sentence that differs only in a name or a price is written once. To bring values into a source,
publish it, and fold the pages again with a table that has those columns:

    ./editions fold ../example/values.csv pages -o page.src

That undoes the splits that you've made by hand. To keep them, add the columns and the tags to the
source yourself, and run `simplify`.

`set` puts one value in one column, for the editions that you choose as you do for `retire`. Put a
heading with a `$` in single quotes, or the shell will replace it.

    ./editions set page.src '$price' '£52' garden-uk -o page.src
    ./editions set page.src '$name' 'Yachts Monthly' yachts -o page.src
    ./editions set page.src country gb --where 'country = uk' -o page.src
    ./editions publish page.src --into pages

A new value shows wherever its tag stands. If a changed edition still has the old value as plain
text, `set` warns on standard error, but it writes the source and exits with 0.

A new trait never changes an edition's text, so one that's moved to another country keeps its old
passages. If that takes new conditions, `set` writes the whole source anew, as `simplify` does.

## Limits

The commands write a sentence once if it's *single*, which means that no edition repeats it.
- Sentences have to be identical to be shared, and a line break ends one. So copies that are wrapped
  differently share less, and markup on a sentence's line may count as part of that sentence.
- A single sentence may be written more than once if the editions disagree about its order, as with
  "A. B." and "B. A.", or through a chain such as "A. B.", "B. C." and "C. A.".
- A repeated sentence, such as `<p>` or `* * *`, gives way to the single ones. Which of its places
  are paired is a best guess, so an opening tag may be shared while its closing tag isn't.
- The parts that you've shared by hand come first, so they can keep a single sentence apart. If
  you've split a sentence differently for two editions with the same text, they may take different
  branches for it, and for what stands between two such sentences.
- English, German and French quotations are known, but not `‹ Oui. ›`, `« Il dit “oui.” »` or a
  `« … »` that runs over a line break. The sentence after one of those may be written more than
  once.

Finding values has limits too, which you can mend by editing the tags and running `simplify`.
- Two columns with the same value can't be told apart. If `$price` and `$renewal` are both `£5`,
  `fold` writes `Renew at {$price}.`, which follows the wrong column when a price changes.
- A name like `Hello!` takes a sentence's stop into its tag, so the next sentence isn't shared with
  other titles. You can share it by hand, as in `Read {$name}{if title != hello}.{end} Buy it.`
- A value with a letter beside it isn't found, which is usual in Chinese, Japanese and Thai. Nor is
  one in a sentence that an edition with another value has too.

These are the other limits.
- `set` warns only of the old value's exact spelling, in an edition whose cell it has changed and
  wasn't blank. It doesn't warn of `48 pounds`, of another column's tag that gives the same price,
  or of a trait. No other command warns, so search the source after you've edited a cell by hand.
- Of line breaks and control characters, a cell refuses only those below U+0020, other than a tab.
  It takes DEL, U+0085 and U+2028.
- `publish` never deletes a file. Remove a retired edition's page yourself, or it stays in the
  folder and misses later corrections.
- One `publish` waits for another that's writing to the same folder, but `expand -o` doesn't. So a
  `publish` that's still running can replace a page that you've written with `expand`.
- 500 editions usually take a few seconds, but `fold` takes minutes if they each have the same 100
  lines in an order of their own.

## What's proved, checked and tested

**These are proved,** for every run that finishes. The proofs start from the table as it was read.
- Expanding an accepted source gives each edition what its tests, tags and text mean.
  src/grammar.stet states that meaning, and shares no code with the program.
- No accepted condition tests a value column, so a new value changes only what its tags give.
- Once the program has worked out which editions have each passage, the conditions that it makes
  give each edition just its own passages, in order. Working that out and writing the conditions
  down aren't proved, but their result is checked, as described below.
- `retire` drops just the editions that you chose. The others keep their traits and their order.
- `set` changes just the chosen cells, and never refuses a trait for what the source says. The text
  below the table stays the same byte for byte, unless with a new trait it couldn't be read, or
  would give some edition other text or tags.
- `add` keeps the earlier rows, and puts each new cell under its own heading. It joins any two
  tables that have the same headings, the same first column and no name in common, whatever its
  case.
- A table has at least one edition, no heading or name twice, and a cell in every column of a row.
- Each file is replaced whole, while other runs wait their turn to write it. That doesn't go for
  `publish`'s pages as a set, or for a pipe, a device or a link to a stream, such as /dev/fd/3.
- `publish` writes no page until it has locked their folder and then read the source, unless that
  can't be read twice, as with a pipe.
- `fold` and `add` make sure that the output isn't the table or a copy, and `expand` and `publish`
  make sure that it isn't the source.

**These are checked on every call,** by reading the new source back before it's written. If the
check fails, the command panics and writes nothing. It's proved that no command can skip its check,
and that a source which passes it keeps these rules. That the check always passes is only tested.
- After `fold`, `add`, `retire` and `simplify`, the source has the right table, each edition expands
  to its text byte for byte with its value tags in their places, and some edition reaches each
  branch. An earlier edition has the text and the tags that it had before.
- After `set`, the table reads back as it should, and each edition has the text and the value tags
  that it had, but for a new value at its tags. If a new trait fails that, the source is first
  written anew, and then checked as above.

**These are only tested,** many of them on drawn inputs and against slow models.
- The table is read and written rightly, also after you've edited it. Its title and value columns
  are found, names that differ only in case are refused, and `set` makes the right cell.
- Good sources, conditions and names are accepted, and bad ones are refused.
- Sentences end in the right places, single ones are written once, and editions with the same text
  and tags take the same branches.
- Conditions are short, prefer traits, and aren't nested too deeply to be read.
- Value tags are put in the right places, and `set` warns of the right editions. A command that
  works says nothing else.
- Each command passes the right files and names to the proved code, and saves what it returns.
- After a crash, a power cut or a failing disk, a source or a page is the old one or the new one.
- Two or three commands on one source, other than `publish`, act as if they ran one after the other.
- `publish` keeps its lock to the end, and makes its pages from the source that it read under the
  lock. So a later run's pages stay, even if an earlier one is paused or killed.
- An output still isn't an input at the moment of writing, and a link can't lead it onto one, or out
  of the folder of copies.
- The commands are quick on 500 editions of several kinds of page, and cope with 4,200 that nest as
  deeply as they can.

NOTES.md has the rules that must always hold, and the finer ones that this page leaves out.
`stet prove` checks the proofs, and `stet test --scripts` runs the tests.
