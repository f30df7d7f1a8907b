// These tests run the real main on a simulated machine.
import time
import server/scenarios {
  CommandResult, check_all_or_nothing, check_concurrent, run_command, write_file,
}

const site_json =
  `{"map": {"aisles_m": {"1": 0}, "cross_aisles_m": [0], "desk": {"across_m": 0, "along_m": 0}}}`

const shelves = """
  shelf,aisle,along_m,level,width_cm,height_cm,depth_cm,max_kg
  A,1,10,middle,100,50,50,100
  B,1,20,middle,100,50,50,100
  C,1,30,middle,100,50,50,100
  D,1,40,low,100,50,50,100
  """

const item_header = "item,shelf,width_cm,height_cm,depth_cm,weight_kg,description\n"

// The items' file, with oil, cups, jam and tea on these shelves.
fn items_on(homes: Str) -> Text {
  var text: Text = item_header
  for at, item in ["oil", "cup", "jam", "tea"] {
    text += "{item},{homes[at..at + 1]},100.0,50.0,50.0,10.000,\n"
  }

  text
}

// Twenty orders, each for this item alone.
fn orders_for(item: Str, date: Str) -> Text {
  var text = "date,order,item\n"
  for number in 0..20 { text += "{date},{item} {number},{item}\n" }
  text
}

const setup = "setup site.json shelves.csv items.csv"

fn with_files(scene: fn()) {
  scenarios.run(main, autostart: false, () => {
    write_file("site.json", site_json)
    write_file("shelves.csv", shelves)
    write_file("items.csv", items_on("ABCD"))
    write_file("tea.csv", orders_for("tea", "1999-03-01"))
    write_file("made.txt", "1\n")
    scene()
  })
}

fn with_warehouse(scene: fn()) {
  with_files(() => {
    expect run_command(setup)
      == CommandResult { stdout: "Saved 4 items on 4 shelves: 4 new, 0 retired.\n" }
    scene()
  })
}

fn refused(exit_code: Int, message: Str) -> CommandResult {
  CommandResult { exit_code, stderr: "shelf-moves: {message}\n" }
}

fn homes_are(homes: Str) -> Bool {
  run_command("layout") == CommandResult { stdout: items_on(homes) }
}

test "the layout is saved, in the file that's named" with scenarios {
  with_warehouse(() => {
    expect homes_are("ABCD")
    expect run_command("--data other layout")
      == refused(2, "there's no saved warehouse here, so run setup first")
    expect run_command("--data other {setup}").exit_code == 0
    expect run_command("layout --data other").stdout == items_on("ABCD")
  })
}

test "a second setup adds and retires items, but moves none" with scenarios {
  with_warehouse(() => {
    write_file("items.csv", "{item_header}tea,B,1,1,1,1,Green tea\nsoap,A,1,1,1,1,\n")
    expect run_command(setup)
      == refused(1, "items.csv leaves out oil. To retire what's left out, add --retire")
    expect homes_are("ABCD")
    expect run_command("{setup} --retire").stdout == """
      Saved 2 items on 4 shelves: 1 new, 3 retired.
      Kept the saved home of 1 item listed on another shelf.

      """
    expect run_command("layout").stdout
      == "{item_header}tea,D,1.0,1.0,1.0,1.000,Green tea\nsoap,A,1.0,1.0,1.0,1.000,\n"
  })
}

test "a setup that would break a limit or take away a home changes nothing" with scenarios {
  with_warehouse(() => {
    write_file("shelves.csv", shelves.replace("low,100,50,50,100", "low,100,50,50,9"))
    expect run_command(setup) == refused(1, "tea would put shelf D over its weight limit")
    write_file("shelves.csv", shelves.replace("D,", "E,"))
    expect run_command(setup) == refused(1, "there's no shelf D for tea")
    write_file("shelves.csv", shelves.replace("D,", "C,"))
    expect run_command(setup) == refused(1, "shelves.csv: line 5: shelf C is listed twice")
    expect homes_are("ABCD")
  })
}

test "a file that isn't a saved warehouse is never replaced" with scenarios {
  with_files(() => {
    expect run_command("--data items.csv {setup}")
      == refused(2, "the data file is damaged, or isn't this program's")
    expect scenarios.read_file("items.csv") == items_on("ABCD")
    expect run_command("setup x y z") == refused(2, "x: no such file or folder")
  })
}

const first_night = "night tea.csv --date 1999-03-01 --format plain"

test "a night lists a move, which changes the layout only once it's confirmed" with scenarios {
  with_warehouse(() => {
    stdout = """
      Shelf moves for 1999-03-01

      #1  D ↔ A
        Take tea from D to A
        Take oil from A to D
        Saves 21 min/day. Takes 7 min, repaid in 1 day.

      In all, 7 min of work saves 21 min a day.
      Based on a sample of 20 orders, and 20 orders a day.
      Throw away any older list.

      """
    expect run_command(first_night)
      == CommandResult { stdout, stderr: "shelf-moves: learned 20 orders and confirmed 0 moves\n" }
    expect homes_are("ABCD")

    again = run_command(first_night)
    expect again.stdout == stdout and again.stderr.contains("skipped 20 order lines")

    for confirmed in ["1 move", "0 moves"] {
      next = run_command("night --made made.txt --date 1999-03-02")
      expect next.stderr == "shelf-moves: learned 0 orders and confirmed {confirmed}\n"
      expect next.stdout.contains("No move was found") and homes_are("DBCA")
    }
  })
}

test "the period and the length of the list can be chosen" with scenarios {
  with_warehouse(() => {
    write_file("jam.csv", orders_for("jam", "1999-03-01"))
    expect run_command("{first_night} jam.csv").stdout.count("#") == 2
    expect run_command("night --moves 1 --format plain").stdout.count("#") == 1

    // Four weeks without orders bring the daily average down to a few.
    write_file("late.csv", "date,order,item\n1999-03-29,1,gift\n1999-03-29,1,tea\n")
    late = run_command("night late.csv --payback-days 1")
    expect late.stdout.contains("No move was found that repays its labor within 1 day.")
    expect late.stderr.contains("skipped 1 unknown item, such as gift")
  })
}

test "a night with any bad input saves nothing" with scenarios {
  with_warehouse(() => {
    _ = run_command(first_night)
    saved = scenarios.read_file_bytes("warehouse.data")
    write_file("jam.csv", orders_for("jam", "1999-03-02"))
    write_file("typo.txt", "1 2")
    expect run_command("night jam.csv --made typo.txt")
      == refused(1, "move 2 can't be confirmed: it was never listed")
    expect run_command("night jam.csv --made made.txt --date 1999-03-01")
      == refused(1, "jam.csv: line 2: 1999-03-02 is after tonight, 1999-03-01")
    expect run_command("night jam.csv --date 9999-01-01")
      == refused(1, "9999-01-01 is after today, {time.date(Clock.now())}")
    expect run_command("night jam.csv --made absent")
      == refused(2, "absent: no such file or folder")
    expect scenarios.read_file_bytes("warehouse.data") == saved
  })
}

test "moves that staff chose are recorded if they fit, and then rest" with scenarios {
  with_warehouse(() => {
    _ = run_command(first_night)
    expect run_command("moved tea C") == refused(1, "tea would put shelf C over its width limit")
    expect run_command("moved tea Z") == refused(1, "there's no shelf Z for tea")
    expect run_command("moved gift A") == refused(1, "there's no item gift")
    expect run_command("moved tea C jam D tea B") == refused(1, "tea is named twice")
    expect run_command("moved tea C jam").exit_code == 2 and homes_are("ABCD")

    swap_command = "moved tea C jam D --date 1999-03-02"
    expect run_command(swap_command).stdout == "Moved tea from D to C.\nMoved jam from C to D.\n"
    expect run_command(swap_command).stdout == "That was known already.\n" and homes_are("ABDC")

    expect run_command("night --made made.txt")
      == refused(1, "move 1 can't be confirmed: tea is on C now, not on D")
    expect run_command("night --date 1999-03-29").stdout.contains("No move was found")
    expect run_command("night --date 1999-03-30 --format plain").stdout.contains("#2  C ↔ A")
  })
}

test "an early date on a reported move can't end an earlier move's rest" with scenarios {
  with_warehouse(() => {
    _ = run_command(first_night)
    expect run_command("moved tea C jam D --date 1999-03-02").exit_code == 0
    expect run_command("moved tea D jam C --date 1990-01-01")
      == refused(1, "the date is before tea was last moved, on 1999-03-02")
    expect run_command("night --date 1999-03-03").stdout.contains("No move was found")
    expect homes_are("ABDC")
  })
}

test "an early date on a confirmed move can't cut its rest short" with scenarios {
  with_warehouse(() => {
    _ = run_command(first_night)
    reason = "the date is before it was last listed, on 1999-03-01"
    expect run_command("night --made made.txt --date 1990-01-01")
      == refused(1, "move 1 can't be confirmed: {reason}")
    expect homes_are("ABCD")
  })
}

test "a list with an early date doesn't let its moves have one" with scenarios {
  with_warehouse(() => {
    write_file("jam.csv", orders_for("jam", "1999-03-01"))
    write_file("made.txt", "2\n")
    expect run_command("{first_night} jam.csv --moves 1").stdout.count("#") == 1
    expect run_command("night --date 1990-01-01 --format plain").stdout.contains("#2")
    reason = "the date is before the last orders that were learned, on 1999-03-01"
    expect run_command("night --made made.txt --date 1990-01-02")
      == refused(1, "move 2 can't be confirmed: {reason}")
  })
}

// The data file after `first_night`, from before a proposal had its list's date.
const undated_list: [u8] = embed "undated_list.data"

test "an older data file is still read, and its orders rule out an early date" with scenarios {
  with_files(() => {
    write_file("warehouse.data", undated_list)
    expect run_command("night --made made.txt --date 1999-02-28").exit_code == 1
    expect run_command("night --made made.txt --date 1999-03-01").exit_code == 0
    expect homes_are("DBCA")
  })
}

table Job | arguments: Str {
  learn   | "night jam.csv --date 1999-03-02"
  confirm | "night --made made.txt --date 1999-03-02"
  by_hand | "moved cup C jam B --date 1999-03-02"
  restock | "setup site.json shelves.csv fewer.csv --retire"
  look    | "layout"
}

fn after_first_night(scene: fn()) {
  with_warehouse(() => {
    write_file("jam.csv", orders_for("jam", "1999-03-02"))
    write_file("fewer.csv", items_on("ABCD").replace("cup,", "mug,"))
    expect run_command(first_night).exit_code == 0
    scene()
  })
}

test "two commands at once act as if one ran after the other" with scenarios {
  set_time_limit(120s)
  first = each(Job.all)
  second = each(Job.all)
  after_first_night(() => check_concurrent(first.arguments, second.arguments))
}

test "whatever fails, a night is saved whole or not at all" with scenarios {
  after_first_night(() => check_all_or_nothing("night jam.csv --made made.txt --date 1999-03-02"))
}
