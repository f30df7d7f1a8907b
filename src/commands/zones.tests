// Zones, pins and closed shelves, and the items that they leave misplaced.
import server/scenarios { CommandResult, run_command }
import ../main { refused, setup, wait_days }
import ./files { numbered_rows, write_items, write_orders, write_shelves }
import ./four_goods { after_setup, before_setup, first_night }
import ./printed { misplaced_are, misplaced_count }

test "setup and moved accept misplaced items, and note how many there are" with scenarios {
  after_setup(() => {
    expect misplaced_are("")
    write_shelves(:large, """
      shelf, zone, closed
      A,     cold,
      B,     ,
      C,     ,
      D,     cold, yes
      """)
    write_items(:large, """
      item, shelf, zones, pinned
      oil,  A,     ,
      cup,  B,     cold,  yes
      jam,  C,     ,
      tea,  D,     ,
      """)
    expect run_command(setup) == CommandResult {
      stdout: "Saved 4 items on 4 shelves: 0 new, 0 retired.\n",
      stderr: "shelf-moves: {misplaced_count(3)}",
    }

    expect misplaced_are("oil,A,zone\ncup,B,zone\ntea,D,closed\n")

    for stdout in [
      "Moved cup from B to A.\nMoved oil from A to B.\n",
      "That was known already.\n",
    ] {
      expect run_command("moved cup A oil B")
        == CommandResult { stdout, stderr: "shelf-moves: {misplaced_count(1)}" }
    }

    expect run_command("layout").stdout.contains("cup,A,100.0,50.0,50.0,10.000,,cold,yes\n")
    expect run_command("moved jam D tea C").exit_code == 0 and misplaced_are("jam,D,closed\n")
    expect run_command("moved oil D") == refused(1, "jam would put shelf D over its width limit")
  })
}

test "a move that was listed before a pin or a closure can still be confirmed" with scenarios {
  after_setup(() => {
    _ = run_command(first_night)
    write_shelves(:large, """
      shelf, level,  closed
      A,     middle, yes
      B,     middle,
      C,     middle,
      D,     low,    yes
      """)
    write_items(:large, """
      item, shelf, pinned
      oil,  A,
      cup,  B,
      jam,  C,
      tea,  D,     yes
      """)
    expect run_command(setup).exit_code == 0
    night = run_command("night --made made.txt")
    expect night.stderr == "shelf-moves: learned 0 orders and confirmed 1 move\n"
    expect night.stdout.contains(misplaced_count(2))
      and misplaced_are("oil,D,closed\ntea,A,closed\n")
    expect run_command("layout").stdout.ends_with("tea,A,100.0,50.0,50.0,10.000,,general,yes\n")
  })
}

// Thirty flammable shelves and two closed ones are nearer the desk than any chilled one.
const zoned_shelves: Text = """
  shelf, along_m, zone,    closed
  D1,    1,       ,
  {numbered_rows(30, number => "F{number}, 2, flammable,")}
  D2,    2,       ,        yes
  D3,    3,       ,        yes
  C1,    4,       chilled, no
  C2,    6,       chilled, no
  C3,    10,      chilled, no
  D4,    40,      ,
  C4,    50,      chilled, no
  """

const zoned_items = """
  item,  shelf, zones,           pinned
  SALT,  D1,    ,                yes
  TEA,   D4,    ,
  RICE,  D3,    ,
  EGGS,  C1,    chilled,         yes
  JAM,   C2,    general|chilled,
  CREAM, C3,    chilled,
  MILK,  C4,    chilled,         no
  """

fn without_last_two_columns(text: Str) -> Text {
  text.lines().map(line => "{line.cut_last(',').0.cut_last(',').0}\n").join("")
}

test "milk stays chilled, and a declined move stays away even after a poor export" with scenarios {
  before_setup(() => {
    wait_days(365 * 27)
    write_shelves(:small, zoned_shelves)
    write_items(:small, zoned_items)
    stderr = "shelf-moves: {misplaced_count(1)}"
    expect run_command(setup)
      == CommandResult { stdout: "Saved 7 items on 38 shelves: 7 new, 0 retired.\n", stderr }

    write_orders("orders.csv", "2026-03-02", List.filled(10, ["MILK"]) + List.filled(6, ["TEA"]))
    expect run_command("night orders.csv --date 2026-03-02 --format plain").stdout == """
      Shelf moves for 2026-03-02

      #1  C4 ↔ C2
        Take MILK from C4 to C2
        Take JAM from C2 to C4
        Saves 14 min/day. Takes 8 min, repaid in 1 day.

      In all, 8 min of work saves 14 min a day.
      Based on a sample of 16 orders, and 16 orders a day.
      Misplaced items: 1 (see shelf-moves misplaced).
      Throw away any older list or suggestions.

      """
    expect run_command("decline 1 --date 2026-03-02")
      == CommandResult { stdout: "Declined #1 until 2026-03-30.\n" }

    write_shelves(:small, without_last_two_columns(zoned_shelves))
    write_items(:small, without_last_two_columns(zoned_items))
    expect run_command(setup)
      == CommandResult { stdout: "Saved 7 items on 38 shelves: 0 new, 0 retired.\n", stderr }
    expect run_command("night --date 2026-03-29 --format plain").stdout == """
      Shelf moves for 2026-03-29

      #2  C4 ↔ C3
        Take MILK from C4 to C3
        Take CREAM from C3 to C4
        Saves 13 min/day. Takes 7 min, repaid in 1 day.

      In all, 7 min of work saves 13 min a day.
      Based on a sample of 16 orders, and 16 orders a day.
      Misplaced items: 1 (see shelf-moves misplaced).
      Throw away any older list or suggestions.

      """

    expect run_command("moved EGGS D2 TEA C1 --date 2026-03-29") == CommandResult {
      stdout: "Moved EGGS from C1 to D2.\nMoved TEA from D4 to C1.\n",
      stderr: "shelf-moves: {misplaced_count(3)}",
    }

    expect misplaced_are("TEA,C1,zone\nRICE,D3,closed\nEGGS,D2,closed\n")
  })
}
