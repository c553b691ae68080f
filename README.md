# editions

Folds the nearly identical editions of a magazine text into one source with conditions, so that a
correction is made once and reaches every edition. It expands the source again, and rewrites it when
titles are added or retired.

## Running it

You need a CSV table with a row for each edition, and a folder with a copy called EDITION.txt for
each row (or another ending, with `--extension html`). The first column names the edition. The
others are its traits, and one called `title` says which magazine it belongs to.

    stet build -o tmp/editions && cd tmp
    ./editions fold ../example/editions.csv ../example/copies -o page.src
    ./editions expand page.src garden-ie          # prints one edition
    ./editions publish page.src --into pages      # writes them all
    ./editions add page.src ../example/new-editions.csv ../example/copies -o page.src
    ./editions retire page.src yachts garden-ie -o page.src    # a title and an edition
    ./editions retire page.src --where 'format = print'
    ./editions simplify page.src                  # new conditions, after you've edited by hand

Without `-o`, the result is printed. To change a source in place, use `-o` and not the shell's `>`.
The exit code is 1 for a mistake in a table, a source or a name, and 2 for a wrong command line or a
file that can't be read or written.

## The source

A source is the table, a line of `---`, and the text. You can edit both parts.

    edition,title,country,format
    garden-uk,garden,uk,print
    garden-uk-web,garden,uk,digital
    yachts-us,yachts,us,print
    ---
    Subscribe today. {if country = us}A year costs $60.{else}A year costs £48.{end}
    {if format = digital}
    - the app, with every back issue
    {else}
    - free delivery to your door
      {if country = uk}
    - a canvas bag with your first issue
      {end}
    {end}

- An edition gets the first branch of `{if …}`, `{elif …}` and `{else}` that fits it.
- A test is `country = uk`, `country != uk`, `country in (uk, ie)` or `country not in (uk, ie)`.
  Join tests with `and` and `or`, of which `and` binds more tightly. Put a name or a value in quotes
  if it has spaces or punctuation, as in `"New Zealand"`, and double any quote inside it.
- A line that has only a tag adds nothing to the text, not even a line break.
- `{{` is a plain brace. `{}` is nothing, and keeps a tag from being alone on its line.

## What's written once

A sentence is *single* if no edition has it more than once. After `fold`, `add`, `retire` and
`simplify`, a single sentence is written once, however much markup or how many dividers stand around
it, and whatever the order of the table's rows. Only the editions in the new source count. If a
source has a single sentence twice, `simplify` mends it.

The limits:
- A single sentence may be written more than once if the editions disagree about its order among
  the single sentences. They can do so directly, as with "A. B." and "B. A.", or through a chain of
  editions, as with "A. B.", "B. C." and "C. A.".
- A sentence that some edition repeats, such as `<p>` or `* * *`, gives way to the single ones, and
  is written as often as that needs. It's still shared where it isn't in the way, but which of its
  places are paired is a best guess. So an opening tag may be shared while its closing tag isn't.
- The parts of a sentence that you've shared by hand, as in
  `Pay {if country = us}$6{else}£5{end} a year.`, stay shared, and that comes first. They count in
  the order as single sentences do, even if they're repeated, so they can keep a single sentence
  apart. If a single sentence is split like this in one place, it's split alike for all of its
  editions. A repeated one that's whole in another place stays whole there.
- Sentences have to be identical to be shared, and a line break ends one. So copies that are wrapped
  differently share less, and a tag on a sentence's line may count as part of that sentence.

## What's proved, checked and tested

**Proved,** for every run that finishes:
- A condition that the program writes accepts all the editions that it was made for, and none of
  those that it had to tell them from.
- Once passages are marked with their editions, the nested conditions give each edition just its own
  passages, in order.
- Expanding gives the text of the first fitting branch of each choice, and nothing else.

These are about a source in memory. What a single test means, and reading and writing the file, are
only tested.

**Checked on every call.** Before `fold`, `add`, `retire` or `simplify` writes a source, it reads it
back, and checks that each edition expands to its text byte for byte, and that some edition reaches
each branch. If not, it stops with a panic and writes nothing. It's proved that none of the four can
skip this check. The part that looks for unreached branches is only tested.

**Only tested:** the rules on what's written once, which are tried on drawn pages and sources
through all four commands. It's also only tested that conditions are short and prefer traits, that
`retire` picks the editions that you named, that no input is overwritten, and that a rewrite in
place survives a crash or a second run beside it. Two scripts run the commands on 500 editions in a
few seconds, one for a page with 400 sentences, and one for a page with repeated markup.
