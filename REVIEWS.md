# Reviews

## 2027-01-09, after `set` (c076e02)

### What I tried
- 30,000 drawn sources and sets of copies with odd text and cells (braces, `---`, byte-order marks,
  CR, quotes, stops inside values), through every command but `publish`. There was no panic, and
  each text that I sampled was exact.
- 10,000 drawn pages with values and markup, and 90,000 sources split by hand. Nothing was written
  twice, unless the editions disagreed about its order.
- `set` with odd values and choices, sources that were cut short or had CRLF, links, a pipe from
  itself, and 40 runs at once. `publish` onto links, pipes and folders, and beside other commands.
- Twelve large shapes of input, with up to 500 editions, 10 MB, 40 traits or 50 value columns.

### Bugs, worst first

**1. An earlier `publish` can put the old price back after a later one has finished its pages.**
- Input: page.src has the columns `edition,title,$price`, 500 rows from `e0,g,£48` to `e499,g,£48`,
  and the text `A year costs {$price}.` with 400 more lines. Start `publish page.src --into pages`,
  and pause it (SIGSTOP) once pages/e0.txt is there. Run `set page.src '$price' '£52' g -o page.src`
  and the same `publish` again. A second later, let the first one go on.
- Right: every page says £52, or a command fails. README.md says that commands on one source act as
  if they ran one after the other, and no order of these three leaves £48 once £52 was published.
- Seen: all three exit with 0 and say nothing. The source has £52, and 495 of the 500 pages have
  £48. That happened in 3 of 5 tries, and in none of 80 without the pause, so the first run has to
  be held up. NOTES.md says that `publish` reads the source before its turns, but not this result.

**2. `fold` takes minutes if each edition has the same list in its own order.**
- Input: 500 editions, each with the same 100 lines in another order, as a list of shops would be
  with the nearest first. That's about 1 MB of copies. After making the folder `c`, run this in
  Python, and then `fold t.csv c -o page.src`:

      import random
      with open('t.csv', 'w') as table:
          table.write('edition,title,country\n')
          for e in range(500):
              table.write(f'e{e},t{e // 10},c{e % 10}\n')
              order = list(range(100))
              random.Random(e).shuffle(order)
              with open(f'c/e{e}.txt', 'w') as copy:
                  copy.writelines(f'Also try magazine {i}.\n' for i in order)

- Right: a few seconds, which README.md gives for 500 editions of a longer page. This isn't the
  accepted case of editions with their own sentences: 500 with 100 of those each take 1.2 s.
- Seen: 389 s, with no sign of progress. 250 editions take 32 s, and 125 take 3.6 s. With 50 lines,
  500 editions take 29 s. On smaller inputs of this kind, `add` was about as slow as `fold`.

**3. `set` accepts some control characters and line breaks.** This one is small.
- Input: in bash, `set page.src '$price' $'a\x7fb' EDITION`, and likewise with U+009B, U+0085 (next
  line) or U+2028 (line separator) between the letters.
- Right: exit code 1. README.md says that `set` "refuses a value with a line break or a control
  character other than a tab".
- Seen: exit code 0, and the character is in the cell. A table's cells take them too.

### For the owner to decide
README.md or NOTES.md names each of these gaps. I tried them, and they could hurt.
- **`set` often can't correct a misspelt country, which its ticket asked for.** In
  example/editions.csv, give garden-uk the country `ukk`, and fold. That writes
  `{if country in (ukk, uk)}`, so `set page.src country uk --where 'country = ukk'` is refused,
  though no text would change. So is it if every `uk` is misspelt. This is NOTES.md's open question.
- **`set` can succeed and leave the old price on the page.** Edition a has `$price` £48, and b has
  `$price` £40 and `$renewal` £48, each on a line by itself, as in an HTML table. `fold` takes both
  £48s for coincidences. Setting a's price to £52 exits with 0, and its page still says £48. The
  same goes for `年間4800円です。` Should `set` warn if a chosen edition reaches no such tag?
- **`set` can change another price too.** If `$price` and `$renewal` are both £5 when "Pay £5. Renew
  at £5." is folded, setting `$price` to £7 gives "Pay £7. Renew at £7." Should `fold` warn?
- **`set` can't fill in a new value column once its tag is written.** With `Call {$phone}.` and blank
  cells, it's refused even if it would fill them all. The cells have to be set before the tag.
- **A divider that each edition has just once can win over a sentence.** Fold the lines `Buy now.`,
  `* * *` and then a copy with them the other way round. "Buy now." is written twice and the divider
  once, so a correction can miss an edition. With the table's rows swapped, the sentence is shared.
- **A link to the source can double it.** `set link '$price' 11 a -o link >> page.src`, where `link`
  leads to page.src, exits with 0 and adds the whole new source to the end of the old one.

## 2027-01-09, a second review of the same code (3e76e84)

The code hasn't changed, so the bugs and gaps above still stand.

### What I tried
- 8,000 drawn pages made from known rules on traits, to see if `fold` finds such rules again. All
  but 19 got conditions on traits alone. Then 8,000 pages in which each country's editions have
  identical copies, which gave bug 1.
- 3,000 drawn histories of `fold`, `add`, `retire` and `simplify`, on pages of up to 1,200 sentences
  with markup and swaps, with a `publish` after each step. Every page was exact, and no single
  sentence was written twice outside README.md's limits.
- About 30 large shapes, such as price lists, lists of shops, minified HTML, and 5,000 editions.
- Tables as spreadsheets save them, odd names for editions and folders, values that begin with a
  dash, inputs from pipes, a full or closed output, and four signals during a rewrite. An edit by
  hand and a `set` through a link, both made during a slow `retire`, were kept.

### Bugs, worst first

**1. Editions with identical copies are put in different branches, by tests on their titles.**
- Input: the columns `edition,title,country`, and the rows garden-uk, garden-ie, garden-us,
  yachts-uk, yachts-ie and yachts-us, in that order. Both titles have the very same copy in each
  country. With `/` for a line break, those are:

      uk: C. / * * * / D.
      ie: A. / * * * / B. / * * * / D.
      us: A. / * * * / B. / * * * / C.

- Right: conditions on `country` alone, as `fold` gives for just the three garden rows. SPEC.md
  prefers "short tests on traits to lists of titles", and no text here depends on the title.
  README.md lets the pairing of dividers be a guess, but doesn't say that the same copy gets two.
- Seen: `fold` writes `{if country = us or title = yachts}` around one divider, and
  `{if country = uk or title = garden}` around another. The texts are exact, but a change to the
  divider after "B." now reaches one Irish edition and misses the other. Adding the yachts rows to
  the garden source gives the same, and `simplify` doesn't mend it. It even writes these tests into
  a source that had just one `{if country = …}` around each of the three copies.
- How often: I drew pages of `<p>` / sentence / `</p>` that depend only on the country. Titles were
  tested in 29 of 40 sources with 12 titles, 5 countries and 30 paragraphs, and in 39 of 40 with 50,
  10 and 60. It can happen to ordinary sentences too, if the countries disagree about their order.

**2. `fold` and `retire` take minutes on a short price list, if the table has many traits.**
- Input: 500 editions with 15 traits, each with 30 lines whose prices don't follow the traits.
  That's 310 KB of copies. After making the folder `c`, run this in Python, and then
  `fold t.csv c -o page.src` and `retire page.src e1`:

      import random
      r = random.Random(1)
      with open('t.csv', 'w') as table:
          table.write('edition,title' + ''.join(f',trait{j}' for j in range(15)) + '\n')
          for e in range(500):
              traits = ''.join(f',v{r.randrange(3)}' for _ in range(15))
              table.write(f'e{e},t{e // 10}{traits}\n')
              with open(f'c/e{e}.txt', 'w') as copy:
                  copy.writelines(f'Offer {i} costs £{r.randrange(20, 60)}.\n' for i in range(30))

- Right: a few seconds, as README.md gives for 500 editions. The owner has accepted the time for
  editions that each have their own sentences, but with this table and prices of their own they take
  0.7 s. It isn't the first review's bug 2 either, since all editions agree on the order.
- Seen: 185 s for `fold` and 169 s for `retire`, with no sign of progress. `fold` takes 84 s with 10
  traits, 32 s with 5 and 8 s with 2. With 10 traits, 250 editions take 21 s, and 100 take 2 s.

### For the owner to decide
NOTES.md names both of these gaps. I tried them, and they could hurt.
- **One copy with Windows line endings puts a condition on every line.** Fold two copies that differ
  only in that. Each line ends in `{if edition = a}`, and the other branch holds an invisible CR. If
  an editor then evens out the source's line endings, those editions' pages change too. Should
  `fold` and `add` warn?
- **Text that no edition reaches yet is dropped without a word.** With only `uk` and `us` in the
  table, write `{if country = uk}A.{elif country = us}B.{else}Ask for our overseas rates.{end}`.
  `simplify` and `add` remove the last sentence, and with `-o` it's gone. SPEC.md asks for that only
  after a title is retired. Should they say what they drop?
