# Ten Shelf Moves Tonight

Learns from each day's orders which goods are picked together, and proposes a few shelf swaps whose
saved walking will repay the effort.
