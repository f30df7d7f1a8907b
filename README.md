# Ten Shelf Moves Tonight

Learns from each day's orders which goods are picked together, and proposes a few shelf swaps whose
saved walking will repay the effort.

```
▄█▄█▄ ▄█      ▄▀▀▀ █ █    ▀▀█    ▄     ▄    ▄▀▀▀ ▄█     ▀▀█
▄█▄█▄  █      █    ▀▀█ ▀▀  ▀█   ▀█▀▀▀▀▀█▀   █     █  ▀▀ █▀▀
 ▀ ▀  ▀▀▀      ▀▀▀   ▀    ▀▀▀                ▀▀▀ ▀▀▀    ▀▀▀
▄▀▀▀ ▄▀▀▄ █   █ █▀▀ ▄▀▀▀   █▀█   █▄ ▄█ ▀█▀ █▄ █   █ █▀▀▄ ▄▀▀▄ █ █
 ▀▀▄ █▀▀█  █ █  █▀   ▀▀▄   ▀▀█   █ ▀ █  █  █ ▀█ ▄▀  █  █ █▀▀█  █
▀▀▀  ▀  ▀   ▀   ▀▀▀ ▀▀▀    ▀▀▀   ▀   ▀ ▀▀▀ ▀  ▀ ▀   ▀▀▀  ▀  ▀  ▀
  Take K103 (Masking tape) from C4-3 to C1-2
  Take K133 (Chain oil) from C1-2 to C4-3
  Takes 6 min, repaid in 1 day.
```

## Try it
```sh
stet release -o out/shelf-moves
PATH="$PWD/out:$PATH"
cd example

shelf-moves setup site.json shelves.csv items.csv
shelf-moves night orders-01-04.csv --moves 3 --date 2027-01-04

# Staff made moves 1 and 2, and put those numbers in made.txt.
shelf-moves night orders-01-05.csv --made made.txt --date 2027-01-05

shelf-moves night --format html > list.html   # a page to print, with boxes to tick
shelf-moves moved K107 A1-3 K130 B4-3         # report moves by item and new shelf
shelf-moves decline 4                         # keep a move off the list for rest_days
shelf-moves layout                            # every item's home, as CSV
shelf-moves misplaced                         # items on a closed shelf or in the wrong zone
shelf-moves misplaced --suggest               # the same, with a shelf to move each one to
```
`night` lists up to 10 moves (`--moves`) that each repay within 30 days (`--payback-days`), in large
type unless you ask for `--format plain` or `html`. Everything is saved in warehouse.data, or the
file that `--data` names. Run `setup` again when settings, shelves or items change.

## The files
example/ has one of each. Columns can come in any order, but no two may have the same name. Extra ones are
ignored, and `setup` names them on standard error. Shelves have a `zone` and items have `zones`, and `setup`
refuses a file that has the wrong one in place of the right one.

| File | What's in it |
|-|-|
| Site | How many meters across the floor each aisle is, how far down the aisles each cross aisle is, and where the packing desk is. The other settings are optional, and the example shows their defaults. |
| Shelves | `shelf`, `aisle`, `along_m`, `level` (low, middle or high), `width_cm`, `height_cm`, `depth_cm` and `max_kg`, and optionally `zone` and `closed`. **List them in the order that your pick lists visit them.** |
| Items | `item`, `shelf`, `width_cm`, `height_cm`, `depth_cm` and `weight_kg`, and optionally `description`, `zones` and `pinned`. Measure all of an item's stock, when it's full. Items on one shelf stand side by side. |
| Orders | `date`, `order` and `item`, with a row for each line of an order. A file may cover many days. |
| Made | The numbers of the moves that were really made, in the order that they were made. |

A list only sends an item to an open shelf in one of its `zones`, such as `chilled|general`, and never moves
a pinned one. `closed` and `pinned` are `yes` or `no`. A blank cell means the zone `general`, or `no`, but
leaving a whole column out keeps what's saved. NOTES.md has the details.

## Shelves for misplaced items
```
item,shelf,reason,move_to
RICE,A1,closed,A8
PEAS,B5,zone,
```
`misplaced --suggest` adds `move_to`: the shelf that suits the item, has free room for it and is the shortest
walk away. A tie goes to the first in the shelves file. It needs no orders, saves nothing and never suggests
a swap. Staff report what they did with `moved`.

**Print it after the night's list.** It leaves free the room that the list and the rows above need, so staff
can make any of the moves on either sheet, in any order. It also skips a shelf that's declined for the item.
The cell is blank if the item is pinned, is resting after a move, or has no shelf left to go to. It's also blank
while the last list asks staff to move the item, so `decline` that move if you'd rather have a suggestion.

**A sheet of suggestions is good only until the next sheet or list,** which may give the same room to another
item. So report finished moves before printing again, and throw the older sheet away. Reported moves may also
free room for the rows that were blank.

## How it decides
The memory of popular items and their companions suggests places for each item, and each of those is
tried on a random sample of past orders. Both fade by half every `half_life_days`. A part that has strayed
from a large kit is also tried along the way past the others. An order takes a walk from the desk past its
shelves and back, and a bend or a stretch for each low or high one. A move takes a round trip for each
cartload, the handling and a new label. A moved item then stays put for `rest_days`.

A sample of only a few hundred orders flatters the moves that it picks, so start with a few weeks of
past orders if you have them. A night of 50,000 orders among 52,000 items takes about two seconds.
Suggesting shelves for 4,000 of them takes half a second, and for all of them about ten seconds. An order may
be of any size, but one of all 52,000 items takes about a minute to learn.

## What's proved, and what's tested
Proved:
- **Homes and limits.** In any layout that's saved, every item has exactly one home, which exists, and
  no shelf is over its width, height, depth or weight limit. This is checked each time a layout is made
  or loaded, and the check is proved never to pass a bad one or refuse a good one.
- **What changes the layout.** Learning orders, proposing moves and declining them leave it alone. A
  confirmed move touches only its own items, and does nothing the second time. Items that are reported by
  hand end up where they were reported, and no others move. Neither changes a pin or a zone. `setup` never
  changes the home of an item that stays, and retires none without `--retire`.
- **Zones, pins and closed shelves.** No list moves a pinned item, or takes an item to a shelf that's closed
  or outside its zones. So following any part of a list misplaces nothing, until `setup` changes the rules.
  `setup` saves the files' rules, and keeps the saved ones where a column is missing. Each `setup` checks
  that every item's zones have a shelf, and that check is proved right. `misplaced` finds just the items
  whose home doesn't suit them, each with the right reason.
- **Suggestions.** Asking for them writes no file, and they have the same rows as `misplaced`. A suggested shelf
  is open, in one of the item's zones and not declined for it, and the item isn't pinned or resting. An item
  gets none while it's where the last list found it, unless its move there is made or is declined today.
- **Room for suggestions.** A shelf can take all that one sheet of suggestions sends to it, beside what's on it
  now. That doesn't cover an earlier sheet or a later list, which may use the same room. That the last list
  is left the room it needs is only tested.
- **The nearest shelf.** A misplaced item that isn't pinned, resting or left to the list gets the nearest shelf
  that suits it and has room left after the rows above, and a tie goes to the first. Its cell is blank only if
  there's none. Shelves that are declined or held for the list are passed over, and it's only tested that no
  others are.
- **Declined moves.** `decline` declines all the numbers that it's given, and no others, or else fails. A
  move can be declined just if it was listed, isn't made, and wasn't last listed after the date. It's
  declined for `rest_days`, or until an earlier decline's date if that's later, and nothing brings that
  date forward. No list that's dated before it takes one of the move's items where the move would have.
- **Numbers.** Each number on a list stands for the move that's described under it, which is waiting to
  be confirmed. It keeps that move on later nights.
- **Any of a list's moves can be made,** in any order. Each is accepted and keeps the shelves' limits,
  its items end up where the list said, and those of the skipped moves stay put. That's proved if they're
  confirmed before anything else is reported, even a suggested move, and before another `setup` or list.
  The date must be no earlier than any list or order. Otherwise a move is checked when it's confirmed, and
  may be refused.
- **A night** confirms all the numbers that were read from `--made`, and no others, or else fails. Only
  then does it list moves, from the saved layout and sample, for the date and period that were asked for.
- **Payback.** Each listed move repays its labor within the period on the sample, both by itself and after
  all the moves above it. If staff make some other mixture of the moves, one may fall short. The proof takes
  as given the seconds that a move saves and costs, and the number of orders a day.
- **Rest.** No resting item is listed. A rest starts on the date of the run that records the move, which is
  never after today by the machine's clock, and that start never changes to an earlier date. For a move that's
  confirmed by number, it's never before the move's latest list or the last orders learned. A rest can still
  be cut short: by an early `moved --date`, by lowering `rest_days`, or by retiring the item and adding it again.
- **No order is learned twice,** where an order is known by its date and its number.

The proofs start once the files and the command line have been read. They stop before a list is laid out or
drawn large, or rows are written as CSV, and they don't follow the warehouse into the data file and back.

Only tested:
- The seconds that a move saves and costs, the number of orders a day, and the figures on the list. A
  separate model checks a made-up fortnight, and that its moves also pay on orders that the program
  never saw.
- That good moves are found. On small warehouses, the search gains at least 90% of what trying every
  move does, with or without zones, pins and declines. It finds the one allowed shelf behind 100 better
  ones that are forbidden, and a declined move returns on its date under its old number. A stray part is
  brought to the rest of its kit, for kits of up to 200 parts.
- Walking distances, and which room is held for the last list. A slow model checks each suggestion by trying
  every mixture of the moves on its shelf. In generated runs, no mixture of the papers that staff haven't been
  told to throw away overfills a shelf.
- That a shelf can be suggested again once its decline ends, or once the listed move that held it is made or
  another list is printed.
- That `moved` and `setup` accept what fits, even if it's misplaced or pinned. The proofs say what they do
  when they accept it.
- Which columns a file has, and that `setup` names each one that it ignores.
- The order and the count of misplaced items, and the lines that `decline` prints.
- That big orders take under 1 GB among 52,000 items. The script for one order of all of them is in slow/, and
  is run by hand.
- The fading, that each order is remembered with the right items, reading the files and all the printing.
- That what one run saves is what the next one finds. Generated runs, with dates in any order, are
  compared with a model that knows only the commands and the printed lists.
- That a crash, a power cut or two runs at once leave the data file whole.
- That a data file that's cut short or damaged is refused. One from an older version has no checksum until
  it's next saved, so until then, damage that leaves it plausible isn't noticed.
