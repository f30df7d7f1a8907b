// Reads what the commands print.
import server/scenarios { CommandResult, run_command }

// The line that the list, `setup` and `moved` have while anything is misplaced.
pub fn misplaced_count(count: Int) -> Text {
  "Misplaced items: {count} (see shelf-moves misplaced).\n"
}

pub fn misplaced_are(rows: Str) -> Bool {
  run_command("misplaced") == CommandResult { stdout: "item,shelf,reason\n{rows}" }
}
