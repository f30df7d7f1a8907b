# Ten Shelf Moves Tonight

Warehouse pickers walk miles because goods stay wherever they were first put. This command learns from each
day's orders which goods are popular and which are picked together. Each night it prints a short list of
shelf moves whose saved walking will repay the work of making them.

## One night and the next
Build the program, and go to the example, which is a small hardware warehouse.
```sh
stet release -o out/shelf-moves
PATH="$PWD/out:$PATH"
cd example
```

**Set it up** with the map, the shelves and the items. This creates warehouse.data, where everything is saved
unless `--data` names another file. To start the example over, delete that file.
```console
$ shelf-moves setup site.json shelves.csv items.csv
shelf-moves: Misplaced items: 2 (see shelf-moves misplaced).
Saved 36 items on 38 shelves: 36 new, 0 retired.
```
Lines that start with `shelf-moves:` are notes on standard error, so they stay off a printed list.

**On the first night,** give it the day's orders. The example asks for just two moves, in plain text, and gives
the date, which is otherwise today's.
```console
$ shelf-moves night orders-01-04.csv --moves 2 --format plain --date 2027-01-04
shelf-moves: learned 70 orders and confirmed 0 moves
Shelf moves for 2027-01-04

#1  C4-3 ↔ C1-2
  Take K103 (Masking tape) from C4-3 to C1-2
  Take K133 (Chain oil) from C1-2 to C4-3
  Saves 9 min/day. Takes 6 min, repaid in 1 day.

#2  B2-3 ↔ B1-1
  Take K102 (AA batteries) from B2-3 to B1-1
  Take K111 (Sandpaper) from B1-1 to B2-3
  Saves 2 min/day. Takes 6 min, repaid in 3 days.

In all, 11 min of work saves 11 min a day.
Based on a sample of 70 orders, and 70 orders a day.
Misplaced items: 2 (see shelf-moves misplaced).
Throw away any older list or suggestions.
```
Staff may make any of the moves, in any order, and write down the numbers of those that they made. The saved
layout doesn't change until they report them.

**On the next night,** give it those numbers along with the new orders. It confirms the moves, and then lists
more. Without `--format`, the list is in large type.
```console
$ cat made.txt
1 2
$ shelf-moves night orders-01-05.csv --made made.txt --moves 1 --date 2027-01-05
shelf-moves: learned 70 orders and confirmed 2 moves
Shelf moves for 2027-01-05

▄█▄█▄ ▀▀█     █▀▀▄ █ █    ▀▀█    ▄     ▄    ▄▀▀▄ ▄█     ▀▀█
▄█▄█▄  ▀█     █▀▀▄ ▀▀█ ▀▀  ▀█   ▀█▀▀▀▀▀█▀   █▀▀█  █  ▀▀  ▀█
 ▀ ▀  ▀▀▀     ▀▀▀    ▀    ▀▀▀               ▀  ▀ ▀▀▀    ▀▀▀
▄▀▀▀ ▄▀▀▄ █   █ █▀▀ ▄▀▀▀   ▀▀█   █▄ ▄█ ▀█▀ █▄ █   █ █▀▀▄ ▄▀▀▄ █ █
 ▀▀▄ █▀▀█  █ █  █▀   ▀▀▄   █▀▀   █ ▀ █  █  █ ▀█ ▄▀  █  █ █▀▀█  █
▀▀▀  ▀  ▀   ▀   ▀▀▀ ▀▀▀    ▀▀▀   ▀   ▀ ▀▀▀ ▀  ▀ ▀   ▀▀▀  ▀  ▀  ▀
  Take K107 (Wall plugs) from B4-3 to A1-3
  Take K130 (Picture hooks) from A1-3 to B4-3
  Takes 8 min, repaid in 4 days.

In all, 8 min of work saves 2 min a day.
Based on a sample of 138 orders, and 70 orders a day.
Misplaced items: 2 (see shelf-moves misplaced).
Throw away any older list or suggestions.
$ shelf-moves layout | grep K103
K103,C1-2,90.0,35.0,40.0,4.000,Masking tape,general,no
```
`layout` prints every item's home as CSV, and the masking tape is now on C1-2.

**From then on,** run `night` once a day. It lists up to 10 moves (`--moves`) that each repay their labor within
30 days (`--payback-days`). `--format html` gives a page to print, with boxes to tick. Run `setup` again when the
settings, shelves or items change. If staff won't make a move, decline it, which keeps it off the list for
`rest_days`.
```console
$ shelf-moves decline 3 --date 2027-01-06
Declined #3 until 2027-02-03.
```

## Misplaced items
A shelf suits an item if it's open and in one of the item's zones, and an item is misplaced if its home doesn't
suit it. In the example, the hacksaw belongs in the `locked` zone, and the tarpaulin's shelf is closed.
`misplaced` prints such items, and `--suggest` adds a shelf for each. Staff report those moves with `moved`, as
they do any other that wasn't on a list.
```console
$ shelf-moves misplaced --suggest
shelf-moves: Throw away any older suggestions.
item,shelf,reason,move_to
K121,A3-2,zone,C5-2
K132,C3-1,closed,C5-1
$ shelf-moves moved K121 C5-2 K132 C5-1 --date 2027-01-06
Moved K121 from A3-2 to C5-2.
Moved K132 from C3-1 to C5-1.
```
The suggested shelf is the shortest walk away of those that suit the item and have free room, and a tie goes to
the first in the shelves file. Suggesting needs no orders, and never asks for a swap. The cell is blank if the
item is pinned, is resting after a move, or has no shelf left to go to. It's also blank while the last list asks
staff to move the item, so decline that move if you'd rather have a suggestion.

Print the suggestions after the night's list. They leave free the room that the list and the rows above need, so
staff can make any of the moves on either sheet, in any order.

**A sheet of suggestions is good only until the next sheet or list,** which may give the same room to another
item. So report finished moves before printing again, and throw the older sheet away.

## The files
example/ has one of each.

| File | What's in it |
|-|-|
| Site | It says how many meters across the floor each aisle is, how far down the aisles each cross aisle is, and where the packing desk is. The other settings are optional, and the example shows their defaults. |
| Shelves | The columns are `shelf`, `aisle`, `along_m`, `level` (low, middle or high), `width_cm`, `height_cm`, `depth_cm` and `max_kg`, and optionally `zone` and `closed`. **List the shelves in the order that your pick lists visit them.** |
| Items | The columns are `item`, `shelf`, `width_cm`, `height_cm`, `depth_cm` and `weight_kg`, and optionally `description`, `zones` and `pinned`. Measure all of an item's stock, when it's full. Items on one shelf stand side by side. |
| Orders | The columns are `date`, `order` and `item`, with a row for each line of an order. A file may cover many days. |
| Made | It has the numbers of the moves that were really made, in the order that they were made. |

Columns can come in any order, but no two may have the same name. `setup` ignores extra columns and names them in
a note, but refuses a file that has `zone` in place of `zones`, or the reverse.

A shelf has one `zone`, and an item may have several `zones`, as in `chilled|general`. `closed` and `pinned` are
`yes` or `no`, and a pinned item is never asked to move. A blank cell means the zone `general`, or `no`. Leaving
one of those four columns out keeps what's saved, but leaving `description` out clears the saved descriptions.

## How it decides, and its limits
A memory of popular items and their companions suggests places for each item, and each of those is tried on a
random sample of past orders. The memory and the sample both fade by half every `half_life_days`. An order takes
a walk from the desk past its shelves and back, and a bend or a stretch for each low or high one. A move takes a
round trip for each cartload, the handling and a new label. A moved item then rests for `rest_days`.

- A sample of only a few hundred orders flatters the moves that it picks, so start with a few weeks of past
  orders if you have them.
- An order is known by its date and its number. So if a night is given two files with the same order numbers on
  one day, those orders are merged, with no note.
- A day whose orders come in after a later day's have been learned is skipped, with a note.
- Each move has to pay by itself, so items that only pay when they're moved together aren't moved.

Among 52,000 items, a night of 50,000 orders takes about two seconds. Suggesting shelves for 4,000 of the items
takes half a second, and for all of them about ten seconds. An order may be of any size, but one of all 52,000
items takes about a minute to learn. NOTES.md has the finer rules.

## What's proved, and what's only tested
`stet prove` checks the proofs, and `stet test --scripts` runs the tests, including the example above.

These things are proved:
- **Homes and limits.** Every item has exactly one home, and no shelf is over a size or weight limit. That's
  checked whenever a layout is made or loaded, and the check is proved right.
- **Changes.** Unless an item is retired, its home changes only when a move is confirmed or reported. No order
  is learned twice, and no numbered move is made twice.
- **Restrictions.** No list or suggestion moves a pinned or resting item, or sends an item to a shelf that doesn't
  suit it or is declined for it. A rest can still be cut short by an early `moved --date`, by lowering
  `rest_days`, or by retiring the item and adding it again.
- **Payback.** Each listed move repays its labor within the period on the sample, both by itself and after all the
  moves above it. In another mixture, one may fall short. The proof takes as given the seconds that a move saves
  and costs, and the number of orders a day.
- **Any of a list's moves can be made,** in any order, if they're confirmed before any other report, `setup` or
  list, and dated no earlier than any list or order. Otherwise a move is checked when it's confirmed.
- **Suggestions.** A shelf can take all that one sheet sends to it, beside what's on it now. Each item is offered
  the nearest shelf that it may go to and that has room, after the rows above and what's held for the list.

The proofs start once the files and the command line have been read, and stop before anything is laid out for
printing. They don't follow the warehouse into the data file and back.

These things are only tested:
- The walking distances, the savings, the labor, the orders a day and the fading are worked out rightly.
- The search finds good moves. On small warehouses it gains at least 90% of what trying every move does, and it
  brings a stray part to the rest of a kit of up to 200 parts.
- Suggestions leave the last list the room that it needs, and hold no other room for it.
- `setup` and `moved` accept whatever fits, the files are read rightly, and the output is printed rightly.
- What one run saves is what the next one finds, and a crash, a power cut or two runs at once leave the data file
  whole. A damaged one is refused, though one from an older version has no checksum until it's next saved.
- Big orders take under 1 GB among 52,000 items. The largest case is in slow/, and is run by hand.
