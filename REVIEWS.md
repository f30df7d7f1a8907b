# Reviews

## 2027-01-09, at 2f583da

### Bugs, worst first

**1. A night with one very large order, or many big ones, takes gigabytes and can be killed.**

Input, which is one order with each of 16,000 items, as a stock count would have:
```sh
echo '{"map":{"aisles_m":{"A":0},"cross_aisles_m":[0],"desk":{"across_m":0,"along_m":0}}}' > site.json
N=16000
(echo shelf,aisle,along_m,level,width_cm,height_cm,depth_cm,max_kg; seq $N | sed 's/.*/S&,A,1,middle,50,40,40,50/') > shelves.csv
(echo item,shelf,width_cm,height_cm,depth_cm,weight_kg; seq $N | sed 's/.*/I&,S&,50,30,30,5/') > items.csv
(echo date,order,item; seq $N | sed 's/^/2027-01-08,1,I/') > orders.csv
shelf-moves setup site.json shelves.csv items.csv
shelf-moves night orders.csv
```
Right answer: the night is learned and a list is printed, on an ordinary computer. NOTES.md says that an order
of any size teaches the memory, and warns only of the time. The orders file is 300 KB, and just 24 companions
are kept for an item.

What it did: that night took 8 GB. These were measured among 52,000 items, the size that README.md quotes:

| The night's orders | Peak memory | Time |
|-|-|-|
| One, of 4,000 items | 0.6 GB | 1 s |
| One, of 8,000 items | 2 GB | 4 s |
| One, of 16,000 items | 8 GB | 15 s |
| One, of all 52,000 | Killed on a 24 GB machine, with no message and no list | 58 s |
| 300, of about 600 lines each, as when a depot restocks its shops | 5 GB | 13 s |

The saved data survived the kill, but that night's orders weren't learned.

**2. Two sheets of suggestions after the same list can overfill a shelf, and nothing warns of it.**

Input: the site above, and no orders. Every shelf is in aisle A and is 50 cm wide, with a limit of 50 kg. A1 to
A6 are 1 to 6 m along. A2, A3 and A5 are `chilled`, and the others `general`. Each item is 50 cm wide and
weighs 30 kg: MILK (`chilled`) is on A1, RICE on A2 and PEAS on A3.
```
night
misplaced --suggest     MILK → A5   RICE → A4   PEAS → A6
moved MILK A5
misplaced --suggest                 RICE → A1   PEAS → A4
```
Right answer: staff are never left holding rows that overfill a shelf. Rule 3 in NOTES.md covers "any of the
suggestions that were printed after that list", and README.md says to ask again once some moves are reported.

What it did: the first sheet sends RICE to A4, and the second sends PEAS there. That's 100 cm and 60 kg, and
`moved RICE A4 PEAS A4` is refused only once the goods have been carried. The night's list says to throw away
older ones, but neither this output, `--help` nor README.md says so of an older sheet of suggestions.

### For the owner to decide
Each of these was seen. They follow from what NOTES.md or README.md says, but could hurt.
- **The next list can overfill a suggested shelf.** RICE is suggested for A1, and then `night` lists TEA for A1,
  which has room for one. If RICE is moved but not yet reported, staff are sent to a full shelf.
- **An item can be on both sheets.** The list's #1 sends RICE to A1, and its suggestion is A49. If staff do
  both and report `moved RICE A49`, then `night --made` with 1 is refused, and the orders with it. README.md
  says that they can make any of the moves on either sheet.
- **A cell can be blank while a suitable shelf stands empty,** and the row doesn't say why. That happens for
  `rest_days` after an item is reported on a closed shelf. It also happens when the last list wanted the room,
  even if that list is ten months old and the move was declined. The ticket names neither reason.
- **If staff skip some moves, another can lose time.** In small random warehouses, 78 of 3,382 listed moves
  failed to repay in some mixture with the others. The worst promised 60 seconds a day, and cost 700.
- **Goods that are always ordered together may never be moved.** TEA and CUP are both 50 m away, are in all
  20 of the day's orders, and have empty shelves by the desk. Neither move pays alone, so none is listed.
- **One line with a mistyped year, in the first orders file, shrinks every saving.** Adding one from last year
  to a day of 20 orders gave 0.49 orders a day, and 48 seconds saved in place of 32 minutes, with no note.
- **A day's orders that arrive after the next day's are never learned.** There is a note, and the exit code is 0.
- **`moved --date` with last year's date skips the rest.** The item was listed that same night, and reporting
  it again with the right date changed nothing.
- **After a run with the clock ahead,** its moves can't be declined until that date comes.
- **An items file without `description` wipes the saved descriptions,** with no note. README.md's "leaving a
  whole column out keeps what's saved" is true only of zones, pins and closures.
- **A data file from before checksums can be damaged unnoticed.** Of 927 one-bit changes to one, 24 were
  accepted and changed what `layout` printed.

### What else was tried, and held
- 1,200 random runs of `setup`, `night`, `moved` and `decline`, with `--suggest` after each of 25 steps, against
  a separate model. All 78,000 suggestions matched, as did the blank cells, and asking never changed the file.
- The printed savings, labor and days to repay of 3,382 moves, against another model.
- Quotes, commas, markup and non-Latin text in names, byte order marks, bad line ends, ragged rows, extreme
  numbers and dates, and eight settings of `TZ`.
- A data file that's cut short or reached through a link, `layout` piped into `setup`, and 20 nights at once.
- Up to 52,000 items on 60,000 shelves, with orders of about 60 lines: 18 s for a night, and 3 s to suggest
  shelves for half of the items.

### What's called proved
In a scratch copy, two slips left all 146 claims proved: holding room for only the list's first move, and
keeping a declined shelf out of the suggestions for a year too long. Tests cover both matters, and README.md's
account of what's proved is corrected in the next commit.

## 2027-01-09, second review, at 7cb49b4

This one looked where the first didn't. The code hasn't changed since, so the two bugs above are still open.

### Bugs

**3. In a kit of 26 or more parts that are always ordered together, a stray part isn't brought to the others.**

Input, in which 25 parts are in aisle B, BOLT is in aisle A, B26 is empty, and all 50 orders are for the whole kit:
```sh
echo '{"map":{"aisles_m":{"A":0,"B":20},"cross_aisles_m":[0],"desk":{"across_m":0,"along_m":0}}}' > site.json
(echo shelf,aisle,along_m,level,width_cm,height_cm,depth_cm,max_kg; echo A1,A,30,middle,50,40,40,50
 seq 26 | sed 's/.*/B&,B,&,middle,50,40,40,50/') > shelves.csv
(echo item,shelf,width_cm,height_cm,depth_cm,weight_kg; echo BOLT,A1,50,30,30,5
 seq 25 | sed 's/.*/P&,B&,50,30,30,5/') > items.csv
(echo date,order,item
 for n in $(seq 50); do echo 2027-01-08,$n,BOLT; seq 25 | sed "s/^/2027-01-08,$n,P/"; done) > orders.csv
shelf-moves setup site.json shelves.csv items.csv
shelf-moves night orders.csv --format plain
```
Right answer: take BOLT from A1 to B26. That cuts each order's walk from 150 m to 92 m, so five minutes of work
saves 48 minutes a day. SPEC.md has the program learn which goods are picked together, and NOTES.md says that
"an order of any size teaches the memory which items go together".

What it did: "No move was found that repays its labor within 30 days." It said the same on each of 60 nights of
such orders, and when the parts were also ordered singly. Take just one of the 1,300 lines out, P1 from order 1,
and it lists that very move. In a similar warehouse, the stray was moved for a kit of 25, and not for one of 26,
27 or 31. This isn't the first review's TEA and CUP, since here one move pays by itself.

### For the owner to decide
Each of these was seen. They follow from what NOTES.md or README.md says, or neither rules them out.
- **A column with nearly the right name is ignored, and chilled goods can be sent out of the cold.** The shelves
  file has `zone`, but the items file needs `zones`. With `zone` in both, `chilled` MILK counted as `general`, and
  both the list and `--suggest` sent it from its chilled shelf to a general one. The only sign was "Misplaced
  items: 1". A `pinned` header that ended in a no-break space lost its pins, with no sign at all.
- **A mistyped number in `--made` can change a home.** A move that was listed once and declined a year ago was
  confirmed. The night said "confirmed 1 move", and didn't say which, or that it wasn't on the last list.
- **A move that's reported too soon, taken back and then really made is ignored.** After `--made` with 1, `moved`
  put TEA back on its old shelf. Reporting 1 again gave "confirmed 0 moves" and exit code 0, and left it there.
- **A shelves file that's cut short drops its empty shelves without asking,** as an items file can't. A closed
  shelf that was lost that way came back open from a full file with no `closed` column, and was on the next list.
- **Two files that use the same order numbers are merged, with no note.** 20 web orders for TEA and 20 shop orders
  for CUP, each numbered from 0, were learned as 20 orders for both. That changed the move, and its saving.
- **A list can be short while many more moves pay.** With 100 busy items far away and 300 empty shelves nearer the
  desk, `--moves 100` listed 24. With 20 such items and one empty rack that takes them all, it listed one.
- **Shelves can't simply be renamed.** With new names in both files, `setup` says "there's no shelf A6 for TEA",
  though neither file has A6, and `moved` doesn't know the new name yet.
- **The largest `sample_size` makes every night slow.** At 1,000,000, among 52,000 items with four weeks of orders,
  a night with no new orders took 149 s on four cores. README.md's "about two seconds" is for the default.
- **One bad cell in a column that's ignored refuses the night.** `12" ruler` without quotes does, and so does a
  name in Latin-1. If the next night runs before the file is mended, that day can't be learned.

### What else was tried, and held
- Making every listed move until none was left, and then trying every swap, among 300-odd items. The best move
  that was missed would have saved about 0.2% of the picking time.
- A year of nights, with every move made. The limits held, the layout matched, picking time on unseen orders
  fell by 43%, and the data file leveled off at 0.8 MB.
- Data files from builds of four earlier commits, which then gave the same output as new ones.
- `moved`, `decline` and `setup` during a long night, a backup restored during one, and 40 kills at random times.
- Closed and full output, a limit on file size, the data file's permissions, and odd paths for `--data`.
- Odd spellings of move numbers, too many decimal places, and repeated or misspelled settings.
- Four weeks of 50,000 orders a day in one file (14 s and 1.5 GB), 21 cross aisles, `--moves 1000`, and
  confirming 402 moves at once (7 s).
