// What `decline` prints, and what it refuses.
import time
import server/scenarios { CommandResult, run_command }
import ../main { refused }
import ./files { write_orders_for }
import ./four_goods { after_setup, first_night, homes_are }

test "decline prints each different number once, in the order given" with scenarios {
  after_setup(() => {
    write_orders_for("jam", "1999-03-01")
    _ = run_command("{first_night} jam.csv")
    expect run_command("decline 2 1 2 --date 1999-03-02")
      == CommandResult { stdout: "Declined #2 until 1999-03-30.\nDeclined #1 until 1999-03-30.\n" }

    until = time.date(Clock.now() + 24h * 28)
    expect run_command("decline 1").stdout == "Declined #1 until {until}.\n" and homes_are("ABCD")
  })
}

test "one bad number or date refuses the whole of a decline" with scenarios {
  after_setup(() => {
    write_orders_for("jam", "1999-03-01")
    _ = run_command("{first_night} jam.csv")
    _ = run_command("night --made made.txt --date 1999-03-02")
    saved = scenarios.read_file_bytes("warehouse.data")
    for number in [0, -1, 3, Int.min_value(), Int.max_value()] {
      expect run_command("decline 2 {number}")
        == refused(1, "move {number} can't be declined: it was never listed")
    }

    expect run_command("decline 2 1") == refused(1, "move 1 can't be declined: it was already made")
    reason = "the date is before it was last listed, on 1999-03-02"
    expect run_command("decline 2 --date 1999-03-01")
      == refused(1, "move 2 can't be declined: {reason}")
    expect run_command("decline 2 --date 9999-12-31")
      == refused(1, "9999-12-31 is after today, {time.date(Clock.now())}")
    expect run_command("decline").exit_code == 2 and run_command("decline 2 two").exit_code == 2
    expect scenarios.read_file_bytes("warehouse.data") == saved
  })
}
