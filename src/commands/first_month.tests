// One small warehouse from its setup to the end of a rest, with all that each command prints.
import server/scenarios { CommandResult, run_command, write_file }
import ../main { on_a_new_machine, refused, setup, wait_days }
import ./files { write_items, write_orders, write_shelves, write_site }

const list_in_large_type = """
  Shelf moves for 2026-03-02

  ▄█▄█▄ ▄█      ▄▀▀▄ ▀▀█ █▀█    ▄     ▄    ▄▀▀▄ ▀▀█
  ▄█▄█▄  █      █▀▀█  ▀█ █ █   ▀█▀▀▀▀▀█▀   █▀▀█ █▀▀
   ▀ ▀  ▀▀▀     ▀  ▀ ▀▀▀ ▀▀▀               ▀  ▀ ▀▀▀
  ▄▀▀▀ ▄▀▀▄ █   █ █▀▀ ▄▀▀▀   ▄█  █▀█   █▄ ▄█ ▀█▀ █▄ █   █ █▀▀▄ ▄▀▀▄ █ █
   ▀▀▄ █▀▀█  █ █  █▀   ▀▀▄    █  █ █   █ ▀ █  █  █ ▀█ ▄▀  █  █ █▀▀█  █
  ▀▀▀  ▀  ▀   ▀   ▀▀▀ ▀▀▀    ▀▀▀ ▀▀▀   ▀   ▀ ▀▀▀ ▀  ▀ ▀   ▀▀▀  ▀  ▀  ▀
    Take TEA (Tea, green) from A30 to A2
    Take OIL (Oil & <wax>) from A2 to A30
    Takes 9 min, repaid in 1 day.

  In all, 9 min of work saves 10 min a day.
  Based on a sample of 10 orders, and 10 orders a day.
  Throw away any older list.

  """

const list_as_a_page = """
  <!doctype html><html lang="en"><meta charset="utf-8"><title>Shelf moves for 2026-03-02</title>
  <style>
    body \{ font: 20pt/1.3 sans-serif; max-width: 42em; margin: 0.8em auto; padding: 0 0.6em; }
    h1 \{ font-size: 26pt; margin: 0 0 0.4em; }
    section \{ border-top: 3pt solid; padding: 0.4em 0 0.5em; break-inside: avoid; }
    h2 \{ font-size: 36pt; margin: 0; display: flex; justify-content: space-between; gap: 0.5em; }
    h2::after \{ content: ""; flex: none; width: 0.9em; height: 0.9em; border: 3pt solid; }
    p \{ margin: 0.15em 0; overflow-wrap: anywhere; }
    footer \{ border-top: 3pt solid; padding-top: 0.5em; break-inside: avoid; }
  </style>
  <h1>Shelf moves for 2026-03-02</h1>
  <section><h2>#1  A30 ↔ A2</h2><p>Take TEA (Tea, green) from A30 to A2</p><p>Take OIL (Oil &amp; &lt;wax&gt;) from A2 to A30</p>
  <p><b>Saves 10 min/day.</b> Takes 9 min, repaid in 1 day.</p></section>
  <footer><p>In all, 9 min of work saves 10 min a day.</p><p>Based on a sample of 10 orders, and 10 orders a day.</p><p>Throw away any older list.</p></footer></html>

  """

test "a move is listed, printed and confirmed, and its items rest for four weeks" with scenarios {
  on_a_new_machine(() => {
    wait_days(365 * 27)
    write_site()
    write_shelves(:small, """
      shelf, along_m, level
      A2,    2,       middle
      A10,   10,      high
      A30,   30,      low
      """)
    write_items(:small, """
      item, shelf, weight_kg, description
      OIL,  A2,    5,         Oil & <wax>
      JAM,  A10,   5,
      TEA,  A30,   30,        "Tea, green"
      """)
    expect run_command(setup)
      == CommandResult { stdout: "Saved 3 items on 3 shelves: 3 new, 0 retired.\n" }

    write_orders("tea.csv", "2026-03-02", List.filled(10, ["TEA"]))
    expect run_command("night tea.csv --date 2026-03-02") == CommandResult {
      stdout: list_in_large_type,
      stderr: "shelf-moves: learned 10 orders and confirmed 0 moves\n",
    }

    page = run_command("night tea.csv --date 2026-03-02 --format html")
    expect page.exit_code == 0 and page.stdout == list_as_a_page
    expect page.stderr.contains("skipped 10 order lines")

    // Oil is now the best seller, but it has just been moved.
    write_orders("oil.csv", "2026-03-03", List.filled(30, ["OIL"]))
    write_file("made.txt", "#1, 1\n")
    resting = run_command("night oil.csv --made made.txt --date 2026-03-03 --format plain")
    expect resting.exit_code == 0 and resting.stderr.contains("confirmed 1 move")
    expect resting.stdout == """
      Shelf moves for 2026-03-03

      No move was found that repays its labor within 30 days.
      Based on a sample of 40 orders, and 20.12 orders a day.
      Throw away any older list.

      """

    expect run_command("moved TEA A10 --date 2026-03-04")
      == refused(1, "TEA would put shelf A10 over its width limit")
    expect run_command(setup) == CommandResult {
      stdout: """
        Saved 3 items on 3 shelves: 0 new, 0 retired.
        Kept the saved home of 2 items listed on another shelf.

        """,
    }

    expect run_command("layout") == CommandResult {
      stdout: """
        item,shelf,width_cm,height_cm,depth_cm,weight_kg,description,zones,pinned
        OIL,A30,50.0,30.0,30.0,5.000,Oil & <wax>,general,no
        JAM,A10,50.0,30.0,30.0,5.000,,general,no
        TEA,A2,50.0,30.0,30.0,30.000,"Tea, green",general,no

        """,
    }

    rested = run_command("night --date 2026-03-31 --format plain")
    expect rested.exit_code == 0
    expect rested.stdout == """
      Shelf moves for 2026-03-31

      #2  A30 ↔ A10
        Take OIL (Oil & <wax>) from A30 to A10
        Take JAM from A10 to A30
        Saves 10 min/day. Takes 6 min, repaid in 1 day.

      In all, 6 min of work saves 10 min a day.
      Based on a sample of 40 orders, and 20.12 orders a day.
      Throw away any older list.

      """
  })
}
