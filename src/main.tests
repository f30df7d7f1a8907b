// These tests run the real main on a simulated machine.
import server/scenarios { CommandResult, run_command, write_file }

const site =
  `{"map": {"aisles_m": {"1": 0}, "cross_aisles_m": [0], "desk": {"across_m": 0, "along_m": 0}}}`

const shelves = """
  shelf,aisle,along_m,level,width_cm,height_cm,depth_cm,max_kg
  A,1,10,middle,100,50,50,100
  B,1,20,middle,100,50,50,100
  C,1,30,middle,100,50,50,100
  D,1,40,low,100,50,50,100
  """

const item_header = "item,shelf,width_cm,height_cm,depth_cm,weight_kg,description\n"

// The items' file, with oil, cups, jam and tea on these shelves.
fn items_on(homes: Str) -> Text {
  var text: Text = item_header
  for at, item in ["oil", "cup", "jam", "tea"] {
    text += "{item},{homes[at..at + 1]},100.0,50.0,50.0,10.000,\n"
  }

  text
}

const setup = "setup site.json shelves.csv items.csv"

fn with_files(scene: fn()) {
  scenarios.run(main, autostart: false, () => {
    write_file("site.json", site)
    write_file("shelves.csv", shelves)
    write_file("items.csv", items_on("ABCD"))
    scene()
  })
}

fn with_warehouse(scene: fn()) {
  with_files(() => {
    expect run_command(setup)
      == CommandResult { stdout: "Saved 4 items on 4 shelves: 4 new, 0 retired.\n" }
    scene()
  })
}

fn refused(exit_code: Int, message: Str) -> CommandResult {
  CommandResult { exit_code, stderr: "shelf-moves: {message}\n" }
}

fn homes_are(homes: Str) -> Bool {
  run_command("layout") == CommandResult { stdout: items_on(homes) }
}

test "the layout is saved, in the file that's named" with scenarios {
  with_warehouse(() => {
    expect homes_are("ABCD")
    expect run_command("--data other layout")
      == refused(2, "there's no saved warehouse here, so run setup first")
    expect run_command("--data other {setup}").exit_code == 0
    expect run_command("layout --data other").stdout == items_on("ABCD")
  })
}

test "a second setup adds and retires items, but moves none" with scenarios {
  with_warehouse(() => {
    write_file("items.csv", "{item_header}tea,B,1,1,1,1,Green tea\nsoap,A,1,1,1,1,\n")
    expect run_command(setup).stdout == """
      Saved 2 items on 4 shelves: 1 new, 3 retired.
      Kept the saved home of 1 item listed on another shelf.

      """
    expect run_command("layout").stdout
      == "{item_header}tea,D,1.0,1.0,1.0,1.000,Green tea\nsoap,A,1.0,1.0,1.0,1.000,\n"
  })
}

test "a setup that would break a limit or take away a home changes nothing" with scenarios {
  with_warehouse(() => {
    write_file("shelves.csv", shelves.replace("low,100,50,50,100", "low,100,50,50,9"))
    expect run_command(setup) == refused(1, "tea would put shelf D over its weight limit")
    write_file("shelves.csv", shelves.replace("D,", "E,"))
    expect run_command(setup) == refused(1, "there's no shelf D for tea")
    write_file("shelves.csv", shelves.replace("D,", "C,"))
    expect run_command(setup) == refused(1, "shelves.csv: line 5: shelf C is listed twice")
    expect homes_are("ABCD")
  })
}

test "a file that isn't a saved warehouse is never replaced" with scenarios {
  with_files(() => {
    expect run_command("--data items.csv {setup}")
      == refused(2, "the data file is damaged, or isn't this program's")
    expect scenarios.read_file("items.csv") == items_on("ABCD")
    expect run_command("setup x y z") == refused(2, "x: no such file or folder")
  })
}
