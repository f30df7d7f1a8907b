// Moves that staff report, with `moved` or `--made`, and the rests that they start.
import server/scenarios { run_command, write_file }
import ../main { refused }
import ./files { write_orders_for }
import ./four_goods { after_setup, first_night, homes_are }

test "moves that staff chose are recorded if they fit, and then rest" with scenarios {
  after_setup(() => {
    _ = run_command(first_night)
    expect run_command("moved tea C") == refused(1, "tea would put shelf C over its width limit")
    expect run_command("moved tea Z") == refused(1, "there's no shelf Z for tea")
    expect run_command("moved gift A") == refused(1, "there's no item gift")
    expect run_command("moved tea C jam D tea B") == refused(1, "tea is named twice")
    expect run_command("moved tea C jam").exit_code == 2 and homes_are("ABCD")

    swap_command = "moved tea C jam D --date 1999-03-02"
    expect run_command(swap_command).stdout == "Moved tea from D to C.\nMoved jam from C to D.\n"
    expect run_command(swap_command).stdout == "That was known already.\n" and homes_are("ABDC")

    expect run_command("night --made made.txt")
      == refused(1, "move 1 can't be confirmed: tea is on C now, not on D")
    expect run_command("night --date 1999-03-29").stdout.contains("No move was found")
    expect run_command("night --date 1999-03-30 --format plain").stdout.contains("#2  C ↔ A")
  })
}

test "an early date on a reported move can't end an earlier move's rest" with scenarios {
  after_setup(() => {
    _ = run_command(first_night)
    expect run_command("moved tea C jam D --date 1999-03-02").exit_code == 0
    expect run_command("moved tea D jam C --date 1990-01-01")
      == refused(1, "the date is before tea was last moved, on 1999-03-02")
    expect run_command("night --date 1999-03-03").stdout.contains("No move was found")
    expect homes_are("ABDC")
  })
}

test "an early date on a confirmed move can't cut its rest short" with scenarios {
  after_setup(() => {
    _ = run_command(first_night)
    reason = "the date is before it was last listed, on 1999-03-01"
    expect run_command("night --made made.txt --date 1990-01-01")
      == refused(1, "move 1 can't be confirmed: {reason}")
    expect homes_are("ABCD")
  })
}

test "a list with an early date doesn't let its moves have one" with scenarios {
  after_setup(() => {
    write_orders_for("jam", "1999-03-01")
    write_file("made.txt", "2\n")
    expect run_command("{first_night} jam.csv --moves 1").stdout.count("#") == 1
    expect run_command("night --date 1990-01-01 --format plain").stdout.contains("#2")
    reason = "the date is before the last orders that were learned, on 1999-03-01"
    expect run_command("night --made made.txt --date 1990-01-02")
      == refused(1, "move 2 can't be confirmed: {reason}")
  })
}
