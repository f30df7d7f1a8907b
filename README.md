# Ten Shelf Moves Tonight

Learns from each day's orders which goods are picked together, and proposes a few shelf swaps whose
saved walking will repay the effort.

```
▄█▄█▄ ▄█      ▄▀▀▀ █ █    ▀▀█    ▄     ▄    ▄▀▀▀ ▄█     ▀▀█
▄█▄█▄  █      █    ▀▀█ ▀▀  ▀█   ▀█▀▀▀▀▀█▀   █     █  ▀▀ █▀▀
 ▀ ▀  ▀▀▀      ▀▀▀   ▀    ▀▀▀                ▀▀▀ ▀▀▀    ▀▀▀
▄▀▀▀ ▄▀▀▄ █   █ █▀▀ ▄▀▀▀   █▀█   █▄ ▄█ ▀█▀ █▄ █   █ █▀▀▄ ▄▀▀▄ █ █
 ▀▀▄ █▀▀█  █ █  █▀   ▀▀▄   ▀▀█   █ ▀ █  █  █ ▀█ ▄▀  █  █ █▀▀█  █
▀▀▀  ▀  ▀   ▀   ▀▀▀ ▀▀▀    ▀▀▀   ▀   ▀ ▀▀▀ ▀  ▀ ▀   ▀▀▀  ▀  ▀  ▀
  Take K103 (Masking tape) from C4-3 to C1-2
  Take K133 (Chain oil) from C1-2 to C4-3
  Takes 6 min, repaid in 1 day.
```

## Try it
```sh
stet release -o out/shelf-moves
PATH="$PWD/out:$PATH"
cd example

shelf-moves setup site.json shelves.csv items.csv
shelf-moves night orders-01-04.csv --moves 3 --date 2027-01-04

# Staff made moves 1 and 2, and put those numbers in made.txt.
shelf-moves night orders-01-05.csv --made made.txt --date 2027-01-05

shelf-moves night --format html > list.html   # a page to print, with boxes to tick
shelf-moves moved K107 A1-3 K130 B4-3         # report moves by item and new shelf
shelf-moves layout                            # every item's home, as CSV
```
`night` lists up to 10 moves (`--moves`) that each repay within 30 days (`--payback-days`), in large
type unless you ask for `--format plain` or `html`. Everything is saved in warehouse.data, or the
file that `--data` names. Run `setup` again when settings, shelves or items change.

## The files
example/ has one of each. Columns can come in any order, and extra ones are ignored.

| File | What's in it |
|-|-|
| Site | How many meters across the floor each aisle is, how far down the aisles each cross aisle is, and where the packing desk is. The other settings are optional, and the example shows their defaults. |
| Shelves | `shelf`, `aisle`, `along_m`, `level` (low, middle or high), `width_cm`, `height_cm`, `depth_cm` and `max_kg`. **List them in the order that your pick lists visit them.** |
| Items | `item`, `shelf`, `width_cm`, `height_cm`, `depth_cm`, `weight_kg` and an optional `description`. Measure all of an item's stock, when it's full. Items on one shelf stand side by side. |
| Orders | `date`, `order` and `item`, with a row for each line of an order. A file may cover many days. |
| Made | The numbers of the moves that were really made, in the order that they were made. |

## How it decides
The memory of popular items and their companions suggests places for each item, and each of those is
tried on a random sample of past orders. Both fade by half every `half_life_days`. An order takes a
walk from the desk past its shelves and back, and a bend or a stretch for each low or high one. A
move takes a round trip for each cartload, the handling and a new label. A moved item then stays put
for `rest_days`.

A sample of only a few hundred orders flatters the moves that it picks, so start with a few weeks of
past orders if you have them. A night of 50,000 orders among 52,000 items takes about two seconds.

## What's proved, and what's tested
Proved:
- In any layout that's saved, every item has exactly one home, which exists, and no shelf is over its
  width, height, depth or weight limit. This is checked each time a layout is made or loaded, and the
  check is proved never to pass a bad one.
- Learning orders and proposing moves leave the layout alone. Confirming a move puts its items where
  the list said, touches no others, and does nothing the second time. Reporting moves by hand touches
  only the items named, and `setup` never changes the home of an item that stays.
- The search's suggestions are filtered every night, and the filter is proved: each listed move repays
  its labor within the period on the sample, both by itself and after the moves above it. None has a
  resting item, and no two touch the same shelf. The proof takes as given the seconds that a move
  saves and costs, and the number of orders a day.

Only tested:
- Those seconds and that number, and that the listed moves fit whichever of them are made. A separate
  model checks a made-up fortnight, and that its moves also pay on orders that the program never saw.
- That good moves are found. On small warehouses, the search gains at least 90% of what trying every
  move does.
- The fading, that no order counts twice, reading the files and printing the list.
- That a crash, a power cut or two runs at once leave the data file whole.
