// What a night learns and lists, and what it refuses.
import time
import server/scenarios { CommandResult, run_command, write_file }
import ../main { on_a_new_machine, refused, setup }
import ./files {
  numbered_rows, write_items, write_orders, write_orders_for, write_shelves, write_site,
}
import ./four_goods { after_setup, before_setup, first_night, homes_are }

test "a night lists a move, which changes the layout only once it's confirmed" with scenarios {
  after_setup(() => {
    stdout = """
      Shelf moves for 1999-03-01

      #1  D ↔ A
        Take tea from D to A
        Take oil from A to D
        Saves 21 min/day. Takes 7 min, repaid in 1 day.

      In all, 7 min of work saves 21 min a day.
      Based on a sample of 20 orders, and 20 orders a day.
      Throw away any older list.

      """
    expect run_command(first_night)
      == CommandResult { stdout, stderr: "shelf-moves: learned 20 orders and confirmed 0 moves\n" }
    expect homes_are("ABCD")

    again = run_command(first_night)
    expect again.stdout == stdout and again.stderr.contains("skipped 20 order lines")

    for confirmed in ["1 move", "0 moves"] {
      next = run_command("night --made made.txt --date 1999-03-02")
      expect next.stderr == "shelf-moves: learned 0 orders and confirmed {confirmed}\n"
      expect next.stdout.contains("No move was found") and homes_are("DBCA")
    }
  })
}

test "the period and the length of the list can be chosen" with scenarios {
  after_setup(() => {
    write_orders_for("jam", "1999-03-01")
    expect run_command("{first_night} jam.csv").stdout.count("#") == 2
    expect run_command("night --moves 1 --format plain").stdout.count("#") == 1

    // Four weeks without orders bring the daily average down to a few.
    write_file("late.csv", "date,order,item\n1999-03-29,1,gift\n1999-03-29,1,tea\n")
    late = run_command("night late.csv --payback-days 1")
    expect late.stdout.contains("No move was found that repays its labor within 1 day.")
    expect late.stderr.contains("skipped 1 unknown item, such as gift")
  })
}

test "orders with the same date and number are merged, even from two files" with scenarios {
  after_setup(() => {
    write_file("web.csv", "date,order,item\n1999-03-01,1,tea\n")
    write_file("shop.csv", "date,order,item\n1999-03-01,1,cup\n")
    expect run_command("night web.csv shop.csv").stderr
      == "shelf-moves: learned 1 order and confirmed 0 moves\n"
  })
}

fn set_half_life(days: Int) {
  write_site(settings: "\"sample_size\": 20, \"half_life_days\": {days}")
  expect run_command(setup).exit_code == 0
}

test "after setup shortens the half-life, the list follows what sells now" with scenarios {
  before_setup(() => {
    set_half_life(3650)
    expect run_command(first_night).stdout.contains("Take tea from D to A")

    set_half_life(1)
    write_orders_for("jam", "1999-03-29")
    listed = run_command("night jam.csv --format plain").stdout
    expect listed.contains("Take jam from C to A") and not listed.contains("tea")
  })
}

test "a stray part is brought to the rest of its kit, on the first night and on later ones"
    with scenarios {
  size = each(25, 26, 31, 61, 200)
  kit: List<Text> = ["BOLT"] + List.filled_by(size - 1, at => "P{at + 1}")
  on_a_new_machine(() => {
    // Bolt is in aisle A. The other parts fill aisle B, but for its last shelf.
    write_site(aisles_m: `"A": 0, "B": 20`)
    write_shelves(:small, """
      shelf, aisle, along_m
      A1,    A,     30
      {numbered_rows(size, number => "B{number}, B, {number}")}
      """)
    write_items(:small, """
      item, shelf
      BOLT, A1
      {numbered_rows(size - 1, number => "P{number}, B{number}")}
      """)
    expect run_command(setup).exit_code == 0
    for date in ["1999-03-01", "1999-03-02", "1999-03-03"] {
      write_orders("orders.csv", date, List.filled(10, kit))
      listed = run_command("night orders.csv --date {date} --format plain").stdout
      expect listed.contains("#1  A1 → B{size}\n  Take BOLT from A1 to B{size}\n  Saves 9 min/day.")
      expect listed.count("#") == 1
    }
  })
}

test "a night with any bad input saves nothing" with scenarios {
  after_setup(() => {
    _ = run_command(first_night)
    saved = scenarios.read_file_bytes("warehouse.data")
    write_orders_for("jam", "1999-03-02")
    write_file("typo.txt", "1 2")
    expect run_command("night jam.csv --made typo.txt")
      == refused(1, "move 2 can't be confirmed: it was never listed")
    expect run_command("night jam.csv --made made.txt --date 1999-03-01")
      == refused(1, "jam.csv: line 2: 1999-03-02 is after tonight, 1999-03-01")
    expect run_command("night jam.csv --date 9999-01-01")
      == refused(1, "9999-01-01 is after today, {time.date(Clock.now())}")
    expect run_command("night jam.csv --made absent")
      == refused(2, "absent: no such file or folder")
    expect scenarios.read_file_bytes("warehouse.data") == saved
  })
}

test "a second file of made moves is refused, so that the first isn't lost" with scenarios {
  after_setup(() => {
    _ = run_command(first_night)
    write_file("late_shift.txt", "")
    expect run_command("night --made made.txt --made late_shift.txt")
      == refused(2, "--made was given twice (see --help)")
    expect homes_are("ABCD")
  })
}
