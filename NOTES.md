# Notes

## Open questions
- SPEC.md says that the saved layout changes only when a move is confirmed, and doesn't say how goods
  join or leave the range. Here, running `setup` again adds and retires items. It never changes the
  home of an item that stays.
- Should a move repay its labor whichever other moves are made? Here it has to repay both by itself
  and after all the moves above it on the list. Other mixtures aren't weighed, and in some of them a
  move falls short. Weighing them all would shorten the list, and double the work for each move on it.
- Staff sometimes move goods without being asked. Here, reporting that counts as a confirmed move.
- Should a move that's reported late rest from when it was made, or from when it was reported? Here
  `moved --date` is believed, back to the item's last recorded move. So a mistyped year there gives an
  item little or no rest, and reporting it again with the right date changes nothing. Resting from the
  report would be safer, but would leave `--date` no use.
- Should a saved date that's after today be believed? Here it is, since the clock may be behind now, or
  may have been ahead then. So after a run with the clock ahead, the moves that it listed can only be
  reported by `moved`, and the items that it moved can't be moved again, until that date comes.
  Ignoring such a date would free them, but would let a clock that's behind cut a rest short.
- Should a very large order, such as a stock count, teach the memory which items go together? Here it
  does, and the time grows with the square of its size: about 10 seconds for 16,000 different items.

## Rules that must always hold
1. An item's saved home changes only when someone confirms that it was moved.
2. Every item has exactly one home, and that shelf exists.
3. No shelf is given more than it has room for, or more weight than it can bear, whichever of the
   listed moves are made.
4. Every move on the list repays its labor within the chosen period, on the sample.
5. An item that was moved recently isn't asked to move again.
6. No order and no move counts twice, and a run that fails or is cut off leaves nothing half saved.

## Other rules
- A move is a swap of two items, or one item going into a shelf's free room. Items aren't turned
  round or stacked to fit.
- A move that isn't reported is taken as not made, and may be listed again under the same number.
  Numbers are never used for another move.
- A move from an older list can still be confirmed, if its items are where that list found them and
  it still fits. Otherwise the night is refused, and `moved` can say where the items really are.
- A listed move that `moved` completes counts as made, so reporting its number later changes nothing.
- A layout that breaks a limit is refused, even at the first `setup` or when staff report it.
- An item's rest starts on the date of the run that confirms its move. Both items of a swap rest.
- A move is refused if it's dated before the last recorded move of one of its items. A move that's
  confirmed by number is also refused if it's dated before the latest list that had it, or before the
  last day whose orders were learned. A move that was known already is never refused for its date.
- `setup` ignores the listed shelf of an item that it already knows, and says so. It refuses a file
  that leaves out a known item, unless it's given `--retire`.
- An order is known by its date and its number. Lines of an order that's been learned, and lines
  older than the last day learned, are skipped with a note. So are unknown items.
- An item is picked once in an order, whatever the quantity.
- A date after today, in the machine's time zone, is refused. So is an order dated after `--date`.
- Orders a day is a fading average over calendar days, up to the last day that had orders. Closed days
  before that count as days with none. Nothing fades until later orders arrive.
- A new `half_life_days` applies from the last day whose orders were learned. A new `sample_size` applies
  once more orders are learned, and any extra room fills with those, so for a while they count for more.
- An item has to be in five of the sample's orders to be the reason for a move.
- The memory keeps 24 companions for an item, among them any that makes up more than a 25th of all that's
  picked with it.
- A move's printed saving is the lesser of what it saves by itself and after the moves above it.
  Savings are rounded down, and labor up.
- A CSV file has to name its columns, even if it has no rows. Only a file of orders may be blank.
- An option that's given twice is refused.
- The exit code is 1 for input that's refused, and 2 for a wrong command line or a file that can't be
  used. It's 3 if the work was saved but couldn't be printed, and the command can safely be run again.
