# Notes

## Open questions
None.

## Rules that must always hold
1. An item's saved home changes only when someone confirms that it was moved.
2. Every item has exactly one home, and that shelf exists.
3. No shelf is given more than it has room for, or more weight than it can bear, whichever of the
   last list's moves are made, along with any rows of one sheet of suggestions that was printed after it.
4. Every move on the list repays its labor within the chosen period, on the sample.
5. An item that was moved recently isn't asked to move again, by a list or a suggestion.
6. No order and no move counts twice, and a run that fails or is cut off leaves nothing half saved.
7. No list or suggestion moves a pinned item, or takes an item to a shelf that doesn't suit it. A shelf
   suits an item if it's open and its zone is one of the item's.
8. No list or suggestion sends an item where a declined move would have, until the printed date.
9. Zones, pins, closing a shelf and declining never change an item's saved home.
10. Asking for suggestions changes nothing that's saved.
11. `setup` never ignores a column without saying so.
12. An item that the last list still asks staff to move gets no suggestion.

## Other rules
- A move is a swap of two items, or one item going into a shelf's free room. Items aren't turned
  round or stacked to fit.
- A move that isn't reported is taken as not made, and may be listed again under the same number.
  Numbers are never used for another move.
- A move from an older list can still be confirmed, if its items are where that list found them and
  it still fits. Otherwise the night is refused, and `moved` can say where the items really are.
- A move that staff made without being asked counts as a confirmed move, once it's reported.
- A listed move that `moved` completes counts as made, so reporting its number later changes nothing.
- A layout that breaks a limit is refused, even at the first `setup` or when staff report it.
- An item's rest starts on the date of the run that confirms its move. Both items of a swap rest.
- `moved --date` is believed, back to the item's last recorded move. So a mistyped year there gives an
  item little or no rest, and reporting it again with the right date changes nothing.
- A saved date that's after today is believed. So after a run with the clock ahead, the moves that it
  listed can't be confirmed by number or declined, and the items that it moved can't be moved again,
  until that date comes.
- A move is refused if it's dated before the last recorded move of one of its items. A move that's
  confirmed by number is also refused if it's dated before the latest list that had it, or before the
  last day whose orders were learned. A move that was known already is never refused for its date.
- Running `setup` again adds and retires items. It ignores the listed shelf of an item that it already
  knows, and says so. It refuses a file that leaves out a known item, unless it's given `--retire`.
- An order is known by its date and its number. Lines of an order that's been learned, and lines
  older than the last day learned, are skipped with a note. So are unknown items.
- An item is picked once in an order, whatever the quantity.
- A date after today, in the machine's time zone, is refused. So is an order dated after `--date`.
- Orders a day is a fading average over calendar days, up to the last day that had orders. Closed days
  before that count as days with none. Nothing fades until later orders arrive.
- A new `half_life_days` applies from the last day whose orders were learned. A new `sample_size` applies
  once more orders are learned, and any extra room fills with those, so for a while they count for more.
- An item has to be in five of the sample's orders to be the reason for a move.
- The memory keeps 24 companions for an item, among them any that makes up more than a 25th of all that's
  picked with it.
- A stray part of a kit is tried on the way past the kit's other parts, however many there are. That takes five
  of the sample's orders in which those parts are at least half of the lines.
- An order of any size teaches the memory which items go together. The time grows with the square of its
  size: about 4 seconds for 16,000 different items, and a minute for 52,000. Neither takes as much as 1 GB.
- A move has to repay its labor both by itself and after all the moves above it on the list. Other
  mixtures aren't weighed, and in some of them a move falls short.
- A move's printed saving is the lesser of what it saves by itself and after the moves above it.
  Savings are rounded down, and labor up.
- A CSV file has to name its columns, even if it has no rows. Only a file of orders may be blank.
- A column's name may be in either case, and any spaces around it are trimmed, even no-break ones.
- A `setup` that saves has one note for each file with extra columns. One that has no name is given by its position.
- An option that takes a value is refused if it's given twice.
- The exit code is 1 for input that's refused, and 2 for a wrong command line or a file that can't be
  used. It's 3 if the work was saved but couldn't be printed, and the command can safely be run again.

### Zones, pins and closed shelves
- A shelf has one `zone` and may be `closed`. An item has `zones`, separated by `|`, and may be `pinned`.
  A blank cell means the zone `general`, or `no`, and older saved data counts as all blank.
- Zone names are trimmed, and case matters. Like other names, they have no control characters.
- `setup` refuses a `closed` or `pinned` that isn't blank, `yes` or `no`, an empty name beside a `|`, and a
  `|` in a shelf's zone. It refuses to leave an item with a zone that no shelf has, open or closed, and
  names both. That goes for `general` too, and for values that were kept from before.
- Where a file lacks one of those columns, known shelves or items keep their saved value, and new ones
  count as blank.
- `layout` ends each row with `zones`, in the order given and without repeats, and `pinned`. It spells out
  `general` and `no`.
- Both halves of a swap need a shelf that suits and an item that isn't pinned. A pinned item still takes up
  room, and its companions may move to be near it.
- However many better places are forbidden or declined, good moves among the allowed ones are still found.

### Misplaced goods
- An item is misplaced if its home doesn't suit it. `setup`, `moved` and `--made` accept that, within the
  size and weight limits. They also accept that a pinned item was moved, and it stays pinned.
- A misplaced item gets on the list only by the usual rules.
- `misplaced` prints `item,shelf,reason` in the order of `layout`. The reason is `closed` if the shelf is
  closed, and otherwise `zone`.
- While any item is misplaced, `setup` and `moved` note the count on standard error, and every format of the
  list has it just before its last line, which is then "Throw away any older list or suggestions."

### Suggested shelves
- `misplaced --suggest` adds `move_to` to the same rows: the shelf that suits the item, has free room for it and
  is the shortest walk from its home, whatever the level. A tie goes to the first in the shelves file.
- The cell is blank if the item is pinned or resting, or there's no shelf to offer. That isn't a failure.
- It's also blank while the item is on the last list and still where that list found it, unless that move is made
  or its decline hasn't ended. That goes for both items of a swap. A blank row takes no room.
- A suggestion is never a swap, has no number and needn't save any time. It's reported with `moved`.
- Rows are served from the top, and room that one is offered isn't free for those below. The room that an
  item would leave isn't free until its move is reported.
- Nor is the room that the last printed list needs, whatever its date. A swap needs only what it adds to a
  shelf. Room is held for each item that's still where the list found it, unless its move was made, and even
  if it was declined.
- A data file from before `--suggest` doesn't say which list was last, so until the next `night`, every move
  that's still waiting counts as being on it.
- Suggestions aren't saved, so a later sheet or list knows nothing of them. Every sheet, even an empty one, comes
  with the note "Throw away any older suggestions." on standard error.
- Rests and declines are judged on today's date, by the machine's clock.

### Declined moves
- `decline` prints a line for each different number, in the order given, with its date plus `rest_days`.
  Declining again keeps and prints the later date, and `setup` never changes it.
- No list that's dated before then takes any of the move's items to the shelf that the move gave it, even
  with another partner. That still holds if the move is made after all, or an item is retired and added
  again. Other moves of those items are allowed, and from that date the move may return under its old number.
- Declining starts no rest, and a declined move can still be confirmed.
- A number that was never listed or is already made, or a date after today or before the move's latest
  list, refuses the whole command. The oldest data files don't say when a move was listed, so there any
  date up to today will do.
