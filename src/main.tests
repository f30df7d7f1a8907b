// Runs the real main on a simulated machine. The tests of each subject are in commands/.
import tasks
import server/scenarios { CommandResult, run_command }

// The machine has no files, and its clock starts in 2000.
pub fn on_a_new_machine(scene: fn()) { scenarios.run(main, autostart: false, scene) }

pub fn wait_days(days: Int) { expect tasks.sleep(24h * days) == :woke }

pub const setup = "setup site.json shelves.csv items.csv"

pub fn refused(exit_code: Int, message: Str) -> CommandResult {
  CommandResult { exit_code, stderr: "shelf-moves: {message}\n" }
}

test "the help says how long suggestions are good for" with scenarios {
  on_a_new_machine(() => {
    help = run_command(each("--help", "misplaced --help")).stdout.words().list().join(" ")
    expect help.contains("good only until the next sheet or list")
    expect help.contains("report finished moves before printing again")
  })
}

test "the help describes --suggest" with scenarios {
  on_a_new_machine(() => {
    expect run_command("--help").stdout.contains("--suggest")
    expect run_command("misplaced --help").stdout.contains("add a move_to column")
  })
}
