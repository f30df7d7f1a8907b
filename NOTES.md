# Notes

## Open questions
- SPEC.md says that the saved layout changes only when a move is confirmed, and doesn't say how goods
  join or leave the range. Here, running `setup` again adds and retires items. It never changes the
  home of an item that stays.
- Should a move repay its labor whichever other moves are made? Here it has to repay both by itself
  and after all the moves above it on the list. Other mixtures aren't weighed.
- Staff sometimes move goods without being asked. Here, reporting that counts as a confirmed move.

## Rules that must always hold
1. An item's saved home changes only when someone confirms that it was moved.
2. Every item has exactly one home, and that shelf exists.
3. No shelf is given more than it has room for, or more weight than it can bear, whichever of the
   listed moves are made.
4. Every move on the list repays its labor within the chosen period, on the sample.
5. An item that was moved recently isn't asked to move again.
6. No order and no move counts twice, and a run that fails or is cut off leaves nothing half saved.
