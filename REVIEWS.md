# Reviews

## 2027-01-09, at 2f583da

### Bugs, worst first

**1. A night with one very large order, or many big ones, takes gigabytes and can be killed.**

Input, which is one order with each of 16,000 items, as a stock count would have:
```sh
echo '{"map":{"aisles_m":{"A":0},"cross_aisles_m":[0],"desk":{"across_m":0,"along_m":0}}}' > site.json
N=16000
(echo shelf,aisle,along_m,level,width_cm,height_cm,depth_cm,max_kg; seq $N | sed 's/.*/S&,A,1,middle,50,40,40,50/') > shelves.csv
(echo item,shelf,width_cm,height_cm,depth_cm,weight_kg; seq $N | sed 's/.*/I&,S&,50,30,30,5/') > items.csv
(echo date,order,item; seq $N | sed 's/^/2027-01-08,1,I/') > orders.csv
shelf-moves setup site.json shelves.csv items.csv
shelf-moves night orders.csv
```
Right answer: the night is learned and a list is printed, on an ordinary computer. NOTES.md says that an order
of any size teaches the memory, and warns only of the time. The orders file is 300 KB, and just 24 companions
are kept for an item.

What it did: that night took 8 GB. These were measured among 52,000 items, the size that README.md quotes:

| The night's orders | Peak memory | Time |
|-|-|-|
| One, of 4,000 items | 0.6 GB | 1 s |
| One, of 8,000 items | 2 GB | 4 s |
| One, of 16,000 items | 8 GB | 15 s |
| One, of all 52,000 | Killed on a 24 GB machine, with no message and no list | 58 s |
| 300, of about 600 lines each, as when a depot restocks its shops | 5 GB | 13 s |

The saved data survived the kill, but that night's orders weren't learned.

**2. Two sheets of suggestions after the same list can overfill a shelf, and nothing warns of it.**

Input: the site above, and no orders. Every shelf is in aisle A and is 50 cm wide, with a limit of 50 kg. A1 to
A6 are 1 to 6 m along. A2, A3 and A5 are `chilled`, and the others `general`. Each item is 50 cm wide and
weighs 30 kg: MILK (`chilled`) is on A1, RICE on A2 and PEAS on A3.
```
night
misplaced --suggest     MILK → A5   RICE → A4   PEAS → A6
moved MILK A5
misplaced --suggest                 RICE → A1   PEAS → A4
```
Right answer: staff are never left holding rows that overfill a shelf. Rule 3 in NOTES.md covers "any of the
suggestions that were printed after that list", and README.md says to ask again once some moves are reported.

What it did: the first sheet sends RICE to A4, and the second sends PEAS there. That's 100 cm and 60 kg, and
`moved RICE A4 PEAS A4` is refused only once the goods have been carried. The night's list says to throw away
older ones, but neither this output, `--help` nor README.md says so of an older sheet of suggestions.

### For the owner to decide
Each of these was seen. They follow from what NOTES.md or README.md says, but could hurt.
- **The next list can overfill a suggested shelf.** RICE is suggested for A1, and then `night` lists TEA for A1,
  which has room for one. If RICE is moved but not yet reported, staff are sent to a full shelf.
- **An item can be on both sheets.** The list's #1 sends RICE to A1, and its suggestion is A49. If staff do
  both and report `moved RICE A49`, then `night --made` with 1 is refused, and the orders with it. README.md
  says that they can make any of the moves on either sheet.
- **A cell can be blank while a suitable shelf stands empty,** and the row doesn't say why. That happens for
  `rest_days` after an item is reported on a closed shelf. It also happens when the last list wanted the room,
  even if that list is ten months old and the move was declined. The ticket names neither reason.
- **If staff skip some moves, another can lose time.** In small random warehouses, 78 of 3,382 listed moves
  failed to repay in some mixture with the others. The worst promised 60 seconds a day, and cost 700.
- **Goods that are always ordered together may never be moved.** TEA and CUP are both 50 m away, are in all
  20 of the day's orders, and have empty shelves by the desk. Neither move pays alone, so none is listed.
- **One line with a mistyped year, in the first orders file, shrinks every saving.** Adding one from last year
  to a day of 20 orders gave 0.49 orders a day, and 48 seconds saved in place of 32 minutes, with no note.
- **A day's orders that arrive after the next day's are never learned.** There is a note, and the exit code is 0.
- **`moved --date` with last year's date skips the rest.** The item was listed that same night, and reporting
  it again with the right date changed nothing.
- **After a run with the clock ahead,** its moves can't be declined until that date comes.
- **An items file without `description` wipes the saved descriptions,** with no note. README.md's "leaving a
  whole column out keeps what's saved" is true only of zones, pins and closures.
- **A data file from before checksums can be damaged unnoticed.** Of 927 one-bit changes to one, 24 were
  accepted and changed what `layout` printed.

### What else was tried, and held
- 1,200 random runs of `setup`, `night`, `moved` and `decline`, with `--suggest` after each of 25 steps, against
  a separate model. All 78,000 suggestions matched, as did the blank cells, and asking never changed the file.
- The printed savings, labor and days to repay of 3,382 moves, against another model.
- Quotes, commas, markup and non-Latin text in names, byte order marks, bad line ends, ragged rows, extreme
  numbers and dates, and eight settings of `TZ`.
- A data file that's cut short or reached through a link, `layout` piped into `setup`, and 20 nights at once.
- Up to 52,000 items on 60,000 shelves, with orders of about 60 lines: 18 s for a night, and 3 s to suggest
  shelves for half of the items.

### What's called proved
In a scratch copy, two slips left all 146 claims proved: holding room for only the list's first move, and
keeping a declined shelf out of the suggestions for a year too long. Tests cover both matters, and README.md's
account of what's proved is corrected in the next commit.
