// The shelves that `misplaced --suggest` offers, and how they get on with the night's list.
import server/scenarios { CommandResult, run_command, write_file }
import ../main { setup, wait_days }
import ./files { write_items, write_orders_for, write_shelves, write_site }
import ./four_goods { before_setup, first_night, undated_list }
import ./printed { misplaced_are, misplaced_count }

const older_suggestions = "shelf-moves: Throw away any older suggestions.\n"

// Also checks that asking leaves the data file as it was.
fn suggestions_are(rows: Str) -> Bool {
  saved = scenarios.read_file_bytes("warehouse.data")
  printed = run_command("misplaced --suggest")
  expect scenarios.read_file_bytes("warehouse.data") == saved
  printed
    == CommandResult { stdout: "item,shelf,reason,move_to\n{rows}", stderr: older_suggestions }
}

const mixed_shelves = """
  shelf, aisle, along_m, level,  width_cm, height_cm, depth_cm, zone,    closed
  A0,    A,     9,       middle, 100,      40,        40,       ,        yes
  A1,    A,     10,      middle, 50,       40,        40,       ,        yes
  A2,    A,     11,      middle, 60,       40,        40,       ,
  A3,    A,     12,      middle, 50,       25,        40,       ,
  A4,    A,     13,      middle, 50,       40,        25,       ,
  A5,    A,     14,      middle, 100,      40,        40,       ,
  A6,    A,     15,      middle, 50,       40,        40,       chilled,
  A7,    A,     16,      middle, 30,       40,        40,       frozen,
  A8,    A,     20,      low,    100,      40,        40,       ,
  B6,    B,     29,      middle, 50,       40,        40,       frozen,
  B5,    B,     28,      middle, 50,       40,        40,       ,
  B4,    B,     27,      high,   50,       40,        40,       chilled,
  B3,    B,     25,      middle, 50,       40,        40,       ,
  B2,    B,     23,      middle, 50,       40,        40,       chilled,
  B1,    B,     10,      middle, 50,       40,        40,       ,
  """

const stray_items = """
  item,  shelf, width_cm, weight_kg, zones,           pinned
  RICE,  A1,    50,       10,        ,
  SAFE,  A0,    20,       5,         ,                yes
  SALT,  A2,    20,       5,         ,
  FLOUR, A5,    30,       45,        ,
  OATS,  A8,    50,       40,        ,
  MILK,  B3,    50,       5,         chilled,
  JAM,   A7,    30,       5,         general|chilled,
  PEAS,  B5,    50,       5,         frozen,
  ICE,   B6,    50,       5,         frozen,
  """

test "misplaced items are offered the nearest shelves with room, until none is left"
    with scenarios {
  before_setup(() => {
    wait_days(365 * 27)
    write_site(aisles_m: `"A": 0, "B": 3`, cross_aisles_m: "0, 30")
    write_shelves(:small, mixed_shelves)
    write_items(:small, stray_items)
    expect run_command(setup) == CommandResult {
      stdout: "Saved 9 items on 15 shelves: 9 new, 0 retired.\n",
      stderr: "shelf-moves: {misplaced_count(5)}",
    }

    expect suggestions_are(
      "RICE,A1,closed,A8\nSAFE,A0,closed,\nMILK,B3,zone,B4\nJAM,A7,zone,A6\nPEAS,B5,zone,\n"
    )
    expect misplaced_are(
      "RICE,A1,closed\nSAFE,A0,closed\nMILK,B3,zone\nJAM,A7,zone\nPEAS,B5,zone\n"
    )
    expect run_command("moved RICE A8 JAM A6 --date 2026-03-02") == CommandResult {
      stdout: "Moved RICE from A1 to A8.\nMoved JAM from A7 to A6.\n",
      stderr: "shelf-moves: {misplaced_count(3)}",
    }

    without_ice = stray_items.cut_last('\n').0
    write_items(:small, without_ice.replace("A1", "A8").replace("A7", "A6"))
    expect run_command("{setup} --retire") == CommandResult {
      stdout: "Saved 8 items on 15 shelves: 0 new, 1 retired.\n",
      stderr: "shelf-moves: {misplaced_count(3)}",
    }

    expect suggestions_are("SAFE,A0,closed,\nMILK,B3,zone,B4\nPEAS,B5,zone,B6\n")
    expect run_command("moved MILK B4 PEAS B6 SAFE B1 --date 2026-03-03") == CommandResult {
      stdout: "Moved MILK from B3 to B4.\nMoved PEAS from B5 to B6.\nMoved SAFE from A0 to B1.\n",
    }

    expect suggestions_are("")
  })
}

// Tea is alone, on D, which is closed. B is the nearest open shelf to it, and A to the desk.
fn with_stranded_tea(scene: fn()) {
  before_setup(() => {
    write_shelves(:large, """
      shelf, level,  closed
      A,     middle,
      B,     middle,
      C,     middle, yes
      D,     low,    yes
      """)
    write_items(:large, """
      item, shelf
      tea,  D
      """)
    expect run_command(setup).exit_code == 0
    scene()
  })
}

const only_a_is_open = """
  shelf, level,  closed
  A,     middle,
  B,     middle, yes
  C,     middle, yes
  D,     low,    yes
  """

const jam_and_tea = """
  item, shelf
  jam,  C
  tea,  D
  """

test "an item that was put on a wrong shelf gets a suggestion once it has rested" with scenarios {
  with_stranded_tea(() => {
    expect run_command("moved tea C").exit_code == 0
    wait_days(27)
    expect suggestions_are("tea,C,closed,\n")
    wait_days(1)
    expect suggestions_are("tea,C,closed,B\n")
  })
}

test "a declined shelf isn't suggested until the printed date" with scenarios {
  with_stranded_tea(() => {
    expect run_command(first_night).stdout.contains("Take tea from D to A")
    write_shelves(:large, only_a_is_open)
    expect run_command(setup).exit_code == 0 and run_command("decline 1").exit_code == 0
    expect run_command("night").stdout.contains("No move was found")
    wait_days(27)
    expect suggestions_are("tea,D,closed,\n")
    wait_days(1)
    expect suggestions_are("tea,D,closed,A\n")
  })
}

test "room is held for the last list's moves, until another list replaces it" with scenarios {
  with_stranded_tea(() => {
    write_shelves(:large, only_a_is_open)
    write_items(:large, jam_and_tea)
    expect run_command(setup).exit_code == 0 and suggestions_are("jam,C,closed,A\ntea,D,closed,\n")
    expect run_command(first_night).stdout.contains("Take tea from D to A")
    expect suggestions_are("jam,C,closed,\ntea,D,closed,\n")

    // A declined move may be made after all.
    expect run_command("decline 1 --date 1999-03-02").exit_code == 0
    expect suggestions_are("jam,C,closed,\ntea,D,closed,\n")
    expect run_command("night --date 1999-03-02").stdout.contains("No move was found")
    expect suggestions_are("jam,C,closed,A\ntea,D,closed,\n")
  })
}

test "the last list is the one that was printed last, whatever its date" with scenarios {
  with_stranded_tea(() => {
    // E is so far away that it's only offered while A is held.
    write_shelves(:large, """
      shelf, along_m, level,  closed
      A,     10,      middle,
      B,     20,      middle, yes
      C,     30,      middle, yes
      D,     40,      low,    yes
      E,     99,      middle,
      """)
    write_items(:large, jam_and_tea)
    expect run_command(setup).exit_code == 0 and run_command(first_night).exit_code == 0
    expect run_command("decline 1 --date 1999-03-01").exit_code == 0
    write_orders_for("jam", "1999-03-02")
    expect run_command("night jam.csv --date 1999-03-02").stdout.contains("Take jam from C to A")
    expect suggestions_are("jam,C,closed,\ntea,D,closed,E\n")

    expect run_command("night --date 1999-04-02").stdout.contains("Take tea from D to A")
    expect suggestions_are("jam,C,closed,E\ntea,D,closed,\n")
    expect run_command("night --date 1999-03-03").stdout.contains("Take jam from C to A")
    expect suggestions_are("jam,C,closed,\ntea,D,closed,E\n")
  })
}

test "in an older data file, room is held for every move that's waiting" with scenarios {
  before_setup(() => {
    // Its move takes tea to A, and oil, which is now retired, to D.
    write_file("warehouse.data", undated_list)
    write_shelves(:large, """
      shelf, level,  closed
      A,     middle,
      B,     middle,
      C,     middle, yes
      D,     low,
      """)
    write_items(:large, """
      item, shelf, width_cm
      mug,  C,     0.1
      cup,  B,     99
      jam,  C,     99
      tea,  D,     99
      """)
    expect run_command("{setup} --retire").exit_code == 0
    expect suggestions_are("mug,C,closed,B\njam,C,closed,\n")
    expect run_command("decline 1").exit_code == 0 and run_command("night").exit_code == 0
    expect suggestions_are("mug,C,closed,B\njam,C,closed,A\n")
  })
}

test "an item that the list sends to one shelf isn't suggested for another" with scenarios {
  before_setup(() => {
    write_site(settings: `"rest_days": 3650`)
    write_shelves(:small, """
      shelf, along_m, closed
      A1,    1,
      A48,   48,
      A49,   49,
      A50,   50,      yes
      A51,   51,      yes
      """)
    write_items(:small, """
      item, shelf
      RICE, A50
      PEAS, A51
      """)
    write_orders_for("RICE", "1999-03-02")
    expect run_command(setup).exit_code == 0
    expect run_command("night RICE.csv --date 1999-03-02").stdout.contains("RICE from A50 to A1")
    expect suggestions_are("RICE,A50,closed,\nPEAS,A51,closed,A49\n")

    expect run_command("decline 1").exit_code == 0
    expect suggestions_are("RICE,A50,closed,A49\nPEAS,A51,closed,A48\n")
  })
}

test "a sheet or a list that may take a suggested shelf says to throw the older sheet away"
    with scenarios {
  before_setup(() => {
    write_shelves(:small, """
      shelf, along_m, zone
      A1,    1,
      A2,    2,       chilled
      A3,    3,       chilled
      A4,    4,
      A5,    5,       chilled
      A6,    6,
      """)
    write_items(:small, """
      item, shelf, weight_kg, zones
      MILK, A1,    30,        chilled
      RICE, A2,    30,
      PEAS, A3,    30,
      """)
    expect run_command(setup).exit_code == 0
    expect run_command("misplaced --suggest").stdout.contains("RICE,A2,zone,A4\n")
    expect run_command("moved MILK A5").exit_code == 0
    expect run_command("misplaced --suggest") == CommandResult {
      stdout: "item,shelf,reason,move_to\nRICE,A2,zone,A1\nPEAS,A3,zone,A4\n",
      stderr: older_suggestions,
    }

    expect run_command("night").stdout.ends_with("\nThrow away any older list or suggestions.\n")
    expect run_command("moved RICE A1 PEAS A4").exit_code == 0
    expect run_command("night").stdout.ends_with("\nThrow away any older list.\n")
    expect run_command("misplaced --suggest").stderr == older_suggestions
  })
}
