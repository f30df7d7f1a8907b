// What `setup` saves, and what it refuses.
import server/scenarios { run_command }
import ../main { on_a_new_machine, refused, setup }
import ./files { write_items, write_shelves, write_site }
import ./four_goods { after_setup, four_goods, four_shelves, homes_are, layout_header }

test "a second setup adds and retires items, but moves none" with scenarios {
  after_setup(() => {
    write_items(:large, """
      item, shelf, width_cm, height_cm, depth_cm, weight_kg, description
      tea,  B,     1,        1,         1,        1,         Green tea
      soap, A,     1,        1,         1,        1,
      """)
    expect run_command(setup)
      == refused(1, "items.csv leaves out oil. To retire what's left out, add --retire")
    expect homes_are("ABCD")
    expect run_command("{setup} --retire").stdout == """
      Saved 2 items on 4 shelves: 1 new, 3 retired.
      Kept the saved home of 1 item listed on another shelf.

      """
    expect run_command("layout").stdout == """
      {layout_header}tea,D,1.0,1.0,1.0,1.000,Green tea,general,no
      soap,A,1.0,1.0,1.0,1.000,,general,no

      """
  })
}

test "an items file without descriptions clears the saved ones" with scenarios {
  after_setup(() => {
    write_items(:large, """
      item, shelf, description
      oil,  A,
      cup,  B,
      jam,  C,
      tea,  D,     Green tea
      """)
    expect run_command(setup).exit_code == 0 and run_command("layout").stdout.contains("Green tea")
    write_items(:large, four_goods)
    expect run_command(setup).exit_code == 0 and homes_are("ABCD")
  })
}

test "a setup that would break a limit or take away a home changes nothing" with scenarios {
  after_setup(() => {
    write_shelves(:large, """
      shelf, max_kg
      A,     100
      B,     100
      C,     100
      D,     9
      """)
    expect run_command(setup) == refused(1, "tea would put shelf D over its weight limit")
    write_shelves(:large, four_shelves.replace("D,", "E,"))
    expect run_command(setup) == refused(1, "there's no shelf D for tea")
    write_shelves(:large, four_shelves.replace("D,", "C,"))
    expect run_command(setup) == refused(1, "shelves.csv: line 5: shelf C is listed twice")
    expect homes_are("ABCD")
  })
}

test "setup refuses to leave an item with a zone that no shelf has" with scenarios {
  shelves = """
    shelf, zone, closed
    A,     ,
    B,     ,
    C,     ,
    D,     cold, yes
    """
  items = """
    item, shelf, zones
    oil,  A,
    cup,  B,
    jam,  C,
    tea,  D,     cold
    """
  after_setup(() => {
    write_shelves(:large, shelves)
    write_items(:large, items.replace("cold", "cold|Cold"))
    expect run_command(setup) == refused(1, "tea has the zone Cold, but no shelf does")
    expect homes_are("ABCD")

    // A closed shelf will do.
    write_items(:large, items)
    expect run_command(setup).exit_code == 0

    // A zone that's kept from before needs a shelf too, and so does the general one.
    write_items(:large, items.replace("zones", "notes"))
    write_shelves(:large, shelves.replace("cold", ""))
    expect run_command(setup) == refused(1, "tea has the zone cold, but no shelf does")
    write_shelves(:large, """
      shelf, zone
      A,     cold
      B,     cold
      C,     cold
      D,     cold
      """)
    expect run_command(setup) == refused(1, "oil has the zone general, but no shelf does")
  })
}

test "a first setup with a misspelled zone saves nothing" with scenarios {
  on_a_new_machine(() => {
    write_site()
    write_shelves(:small, """
      shelf, along_m, zone
      C1,    4,       chilled
      """)
    write_items(:small, """
      item, shelf, zones
      MILK, C1,    chilled|frozn
      """)
    expect run_command(setup) == refused(1, "MILK has the zone frozn, but no shelf does")
    expect scenarios.read_file_bytes("warehouse.data") is none
  })
}
