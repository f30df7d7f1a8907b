// Reads what the commands print.
import server/scenarios { CommandResult, run_command }

// The line that the list, `setup` and `moved` have while anything is misplaced.
pub fn misplaced_count(count: Int) -> Text {
  "Misplaced items: {count} (see shelf-moves misplaced).\n"
}

pub fn misplaced_are(rows: Str) -> Bool {
  run_command("misplaced") == CommandResult { stdout: "item,shelf,reason\n{rows}" }
}

// One item's part in a move, or a suggestion.
pub data Carry { item: Text, from: Text, to: Text }

pub data ListedMove { number: Int, carries: List<Carry> = [] }

// Reads a list that was printed with `--format plain`.
pub fn moves_on(list: Str) -> List<ListedMove> {
  var moves = List<ListedMove>()
  for line in list.lines() {
    if line.strip_prefix("#") is some(headline) {
      number = headline.cut(' ').0.to_int() else panic("a move starts with its number")
      moves.push(ListedMove { number })
    } else if line.words().list() is ["Take", item, "from", from, "to", to] {
      moves[moves.size - 1].carries.push(Carry { item, from, to })
    }
  }

  moves
}

// Reads the rows of `misplaced --suggest` that aren't blank.
pub fn suggestions_on(sheet: Str) -> List<Carry> {
  sheet.lines().filter_map(line => {
    [item, from, "zone" | "closed", to] = line.split(',').list() else return none
    if to.is_empty() { none } else { Carry { item, from, to } }
  })
}
