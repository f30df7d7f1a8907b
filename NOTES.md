# Notes

## Open questions
None.

## Rules that must always hold
1. An item's saved home changes only when someone confirms or reports that it was moved. Zones, pins, closing a
   shelf and declining never change it.
2. Every item has exactly one home, and that shelf exists.
3. No shelf is given more than it has room for, or more weight than it can bear, whichever of the
   last list's moves are made, along with any rows of one sheet of suggestions that was printed after it.
4. Every move on the list repays its labor within the chosen period, on the sample.
5. No list or suggestion moves an item that's pinned or was moved recently. None sends an item to a shelf that
   doesn't suit it, or where a declined move would have, until the printed date. That goes for both halves of a swap.
6. An item that the last list still asks staff to move gets no suggestion. The list asks while the item is where
   it found it, unless that move is made or its decline hasn't ended.
7. No order and no move counts twice, and a run that fails or is cut off leaves nothing half saved.
8. Asking for suggestions changes nothing that's saved.
9. `setup` never ignores a column without saying so.

## Other rules
These are the ones that neither SPEC.md nor README.md gives.

### The command line
- An option that takes a value is refused if it's given twice.
- A date after today, in the machine's time zone, is refused. So is an order dated after `--date`.
- The exit code is 1 for input that's refused, and 2 for a wrong command line or a file that can't be
  used. It's 3 if the work was saved but couldn't be printed, and the command can safely be run again.

### Files and setup
- A CSV file has to name its columns, even if it has no rows. Only a file of orders may be blank.
- A column's name may be in either case, and any spaces around it are trimmed, even no-break ones.
- A `setup` that saves has one note for each file with extra columns. One that has no name is given by its position.
- Running `setup` again ignores the listed shelf of an item that it already knows, and says so. It refuses a file
  that leaves out a known item, unless it's given `--retire`. An empty shelf that's left out is dropped unasked.
- A layout that breaks a limit is refused, even at the first `setup` or when staff report it. Items aren't turned
  round or stacked to fit.
- Zone names are trimmed, and case matters. Like other names, they have no control characters.
- `setup` refuses a `closed` or `pinned` that isn't blank, `yes` or `no`, an empty name beside a `|`, and a
  `|` in a shelf's zone. It refuses to leave an item with a zone that no shelf has, open or closed, and
  names both. That goes for `general` too, and for values that were kept from before.
- Zones, `closed` and `pinned` count as blank for a new shelf or item whose file lacks the column, and in a data
  file from before they existed.
- `layout` ends each row with `zones`, in the order given and without repeats, and `pinned`. It spells out
  `general` and `no`.

### Learning orders
- Lines of an order that an earlier run learned are skipped with a note, and so are unknown items.
- An item is picked once in an order, whatever the quantity.
- Orders a day is a fading average over calendar days, up to the last day that had orders. Closed days
  before that count as days with none. Nothing fades until later orders arrive.
- A new `half_life_days` applies from the last day whose orders were learned. A new `sample_size` applies
  once more orders are learned, and any extra room fills with those, so for a while they count for more.
- The memory keeps 24 companions for an item, among them any that makes up more than a 25th of all that's
  picked with it. The time to learn an order grows with the square of its size.

### The list
- A move is a swap of two items, or one item going into a shelf's free room.
- An item has to be in five of the sample's orders to be the reason for a move.
- A stray part of a kit is tried on the way past the kit's other parts, however many there are. That takes five
  of the sample's orders in which those parts are at least half of the lines.
- However many better places are forbidden or declined, good moves among the allowed ones are still found.
- A pinned item takes up room, and its companions may move to be near it.
- A move's printed saving is the lesser of what it saves by itself and after the moves above it.
  Savings are rounded down, and labor up.
- A move that isn't reported is taken as not made, and may be listed again under the same number.
  Numbers are never used for another move.

### Reported moves and rests
- A move from an older list can still be confirmed, if its items are where that list found them and
  it still fits. Otherwise the night is refused, and `moved` can say where the items really are.
- A listed move that `moved` completes counts as made, so reporting its number later changes nothing.
- An item's rest starts on the date of the run that confirms or reports its move. Both items of a swap rest.
- A move is refused if it's dated before the last recorded move of one of its items. A move that's
  confirmed by number is also refused if it's dated before the latest list that had it, or before the
  last day whose orders were learned. A move that was known already is never refused for its date.
- Any other `moved --date` is believed. So a mistyped year there gives an item little or no rest, and reporting
  it again with the right date changes nothing.
- A saved date that's after today is believed. So after a run with the clock ahead, the moves that it
  listed can't be confirmed by number or declined, and the items that it moved can't be moved again,
  until that date comes.

### Declined moves
- `decline` prints a line for each different number, in the order given, with its date plus `rest_days`.
  Declining again keeps and prints the later date, and `setup` never changes it.
- A decline holds even with another partner, if the move is made after all, or if an item is retired and added
  again. Other moves of those items are allowed, and from the printed date the move may return under its old number.
- Declining starts no rest, and a declined move can still be confirmed.
- A number that was never listed or is already made, or a date before the move's latest list, refuses the whole
  command. The oldest data files don't say when a move was listed, so there any date up to today will do.

### Misplaced items and suggestions
- `setup`, `moved` and `--made` accept a misplaced item, within the size and weight limits. They also accept that
  a pinned item was moved, and it stays pinned. Being misplaced doesn't get an item on the list.
- `misplaced` prints its rows in the order of `layout`. The reason is `closed` if the shelf is closed, and
  otherwise `zone`.
- While any item is misplaced, `setup` and `moved` note the count, and every format of the list has it just
  before its last line. Only then does that line say to throw away older suggestions too.
- Every sheet of suggestions, even an empty one, comes with the note to throw away older ones.
- A suggestion has no number, needn't save any time and pays no heed to a shelf's level. A blank cell isn't a
  failure, and takes no room.
- The room that an item would leave isn't free until its move is reported.
- Room is held for the list that was printed last, whatever its date. It's held for each item that's still where
  the list found it, unless its move was made, and even if it was declined. A swap needs only what it adds to a shelf.
- A data file from before `--suggest` doesn't say which list was last, so until the next `night`, every move
  that's still waiting counts as being on it.
- For suggestions, rests and declines are judged on today's date, by the machine's clock.
