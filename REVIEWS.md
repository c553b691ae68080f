# Reviews

## 2027-01-09, after `set` (c076e02)

### What I tried
- 30,000 drawn sources and sets of copies with odd text and cells (braces, `---`, byte-order marks,
  CR, quotes, stops inside values), through every command but `publish`. There was no panic, and
  each text that I sampled was exact.
- 10,000 drawn pages with values and markup, and 90,000 sources split by hand. Nothing was written
  twice, unless the editions disagreed about its order.
- `set` with odd values and choices, sources that were cut short or had CRLF, links, a pipe from
  itself, and 40 runs at once. `publish` onto links, pipes and folders, and beside other commands.
- Twelve large shapes of input, with up to 500 editions, 10 MB, 40 traits or 50 value columns.

### Bugs, worst first

**1. An earlier `publish` can put the old price back after a later one has finished its pages.**
- Input: page.src has the columns `edition,title,$price`, 500 rows from `e0,g,£48` to `e499,g,£48`,
  and the text `A year costs {$price}.` with 400 more lines. Start `publish page.src --into pages`,
  and pause it (SIGSTOP) once pages/e0.txt is there. Run `set page.src '$price' '£52' g -o page.src`
  and the same `publish` again. A second later, let the first one go on.
- Right: every page says £52, or a command fails. README.md says that commands on one source act as
  if they ran one after the other, and no order of these three leaves £48 once £52 was published.
- Seen: all three exit with 0 and say nothing. The source has £52, and 495 of the 500 pages have
  £48. That happened in 3 of 5 tries, and in none of 80 without the pause, so the first run has to
  be held up. NOTES.md says that `publish` reads the source before its turns, but not this result.

**2. `fold` takes minutes if each edition has the same list in its own order.**
- Input: 500 editions, each with the same 100 lines in another order, as a list of shops would be
  with the nearest first. That's about 1 MB of copies. After making the folder `c`, run this in
  Python, and then `fold t.csv c -o page.src`:

      import random
      with open('t.csv', 'w') as table:
          table.write('edition,title,country\n')
          for e in range(500):
              table.write(f'e{e},t{e // 10},c{e % 10}\n')
              order = list(range(100))
              random.Random(e).shuffle(order)
              with open(f'c/e{e}.txt', 'w') as copy:
                  copy.writelines(f'Also try magazine {i}.\n' for i in order)

- Right: a few seconds, which README.md gives for 500 editions of a longer page. This isn't the
  accepted case of editions with their own sentences: 500 with 100 of those each take 1.2 s.
- Seen: 389 s, with no sign of progress. 250 editions take 32 s, and 125 take 3.6 s. With 50 lines,
  500 editions take 29 s. On smaller inputs of this kind, `add` was about as slow as `fold`.

**3. `set` accepts some control characters and line breaks.** This one is small.
- Input: in bash, `set page.src '$price' $'a\x7fb' EDITION`, and likewise with U+009B, U+0085 (next
  line) or U+2028 (line separator) between the letters.
- Right: exit code 1. README.md says that `set` "refuses a value with a line break or a control
  character other than a tab".
- Seen: exit code 0, and the character is in the cell. A table's cells take them too.

### For the owner to decide
README.md or NOTES.md names each of these gaps. I tried them, and they could hurt.
- **`set` often can't correct a misspelt country, which its ticket asked for.** In
  example/editions.csv, give garden-uk the country `ukk`, and fold. That writes
  `{if country in (ukk, uk)}`, so `set page.src country uk --where 'country = ukk'` is refused,
  though no text would change. So is it if every `uk` is misspelt. This is NOTES.md's open question.
- **`set` can succeed and leave the old price on the page.** Edition a has `$price` £48, and b has
  `$price` £40 and `$renewal` £48, each on a line by itself, as in an HTML table. `fold` takes both
  £48s for coincidences. Setting a's price to £52 exits with 0, and its page still says £48. The
  same goes for `年間4800円です。` Should `set` warn if a chosen edition reaches no such tag?
- **`set` can change another price too.** If `$price` and `$renewal` are both £5 when "Pay £5. Renew
  at £5." is folded, setting `$price` to £7 gives "Pay £7. Renew at £7." Should `fold` warn?
- **`set` can't fill in a new value column once its tag is written.** With `Call {$phone}.` and blank
  cells, it's refused even if it would fill them all. The cells have to be set before the tag.
- **A divider that each edition has just once can win over a sentence.** Fold the lines `Buy now.`,
  `* * *` and then a copy with them the other way round. "Buy now." is written twice and the divider
  once, so a correction can miss an edition. With the table's rows swapped, the sentence is shared.
- **A link to the source can double it.** `set link '$price' 11 a -o link >> page.src`, where `link`
  leads to page.src, exits with 0 and adds the whole new source to the end of the old one.
