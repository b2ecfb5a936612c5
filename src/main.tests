// These tests run the real main on a simulated machine.
import server/scenarios { CommandResult, run_command, write_file }
import ./samples { fair }

fn with_site(text: Str, scene: fn()) {
  scenarios.run(main, autostart: false, files: [("site", text)], scene)
}

test "the report lists switches, cables and uncovered cuts" with scenarios {
  expected = """
    Tom & Ann's Fair: 4 switches, 4 cables, 6 devices

    Switch  Tent    Ports used  Power used
    core    office  3 of 6      0 W of 60 W
    stage   stage   3 of 6      0 W of 60 W
    bar     bar     5 of 6      14 W of 60 W
    gate    gate    3 of 6      7 W of 60 W

    Cable  From         To           Networks
    F1     core Te0/2   stage Te0/2  admin 99, pay 20 (backup), sound 30 (backup)
    F2     stage Te0/1  bar Te0/2    admin 99 (backup), pay 20 (backup), sound 30
    F3     bar Te0/1    core Te0/1   admin 99, pay 20, sound 30 (backup)
    C4     bar Gi0/4    gate Gi0/4   admin 99, pay 20, sound 30

    Cutting one of these cables takes other equipment offline:
      C4 (bar to gate): speaker

    WARNING: cutting one of these cables takes card readers offline, with no backup path:
      C4 (bar to gate): tickets

    """
  with_site(fair, () => {
    expect run_command("site") == CommandResult { stdout: expected }
  })
}

test "a second cable to the gate covers its card reader" with scenarios {
  with_site("{fair}\ncable C5 from=core to=gate", () => {
    expect run_command("site").stdout
      .ends_with("(backup)\n\nEvery card reader stays online if any one cable is cut.\n")
  })
}

test "a site with no marked card reader isn't called safe" with scenarios {
  with_site(fair.replace("card-reader", ""), () => {
    expect run_command("site").stdout
      .ends_with("tickets\n\nNo device is marked as a card-reader.\n")
  })
}

test "each failure has its message and exit code" with scenarios {
  with_site("festival F\nswich a", () => {
    expect run_command("site").stderr
      .starts_with("festnet: line 2: a line can't begin with \"swich\"")
    expect run_command("site").exit_code == 1
    write_file("site", fair.replace("budget=60", "budget=10"))
    expect run_command("site") == CommandResult {
      exit_code: 1,
      stderr: "festnet: device till-2 doesn't fit on switch bar: it needs 7 W, and only 3 W of the power budget is left\n",
    }

    expect run_command("x")
      == CommandResult { exit_code: 2, stderr: "festnet: \"x\": no such file or folder\n" }
    expect run_command("").exit_code == 2
    expect run_command("--help").stdout.contains("usage")
  })
}
