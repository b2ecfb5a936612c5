// The tests here and in main_*.tests run the real main on a simulated machine. This file has their
// helpers, and the ways in which the command fails.
import server/scenarios { CommandResult, read_file, run_command, write_file }
import ./samples { fair, friday, saturday }

pub fn with_site(text: Str, scene: fn()) {
  scenarios.run(main, autostart: false, files: [("site", text)], scene)
}

// The plan of `before` is in the folder fri, and the site file has since been changed to `after`.
pub fn after_change(before: Str, after: Str, scene: fn()) {
  with_site(before, () => {
    expect run_command("site --out fri").exit_code == 0
    write_file("site", after)
    scene()
  })
}

test "each failure has its message and exit code" with scenarios {
  with_site("festival F\nswich a", () => {
    expect run_command("site").stderr
      .starts_with("festnet: line 2: a line can't begin with \"swich\"")
    expect run_command("site").exit_code == 1
    write_file("site", fair.replace("budget=60", "budget=10"))
    expect run_command("site") == CommandResult {
      exit_code: 1,
      stderr: "festnet: device till-2 doesn't fit on switch bar: it needs 7 W, and only 3 W of the power budget is left\n",
    }

    expect run_command("x")
      == CommandResult { exit_code: 2, stderr: "festnet: \"x\": no such file or folder\n" }
    expect run_command("").exit_code == 2
    expect run_command("--help").stdout.contains("usage")
  })
}

test "an earlier plan that's missing or damaged is named, and nothing is written" with scenarios {
  after_change(friday, saturday(), () => {
    expect run_command("site --from thu --out sat")
      == CommandResult { exit_code: 2, stderr: "festnet: \"thu\": no such file or folder\n" }
    write_file("fri/switches/gate.cfg", "ip routing\n")
    expect run_command("site --from fri --out sat") == CommandResult {
      exit_code: 2,
      stderr: "festnet: \"fri/switches/gate.cfg\": line 1: festnet wouldn't write this here\n",
    }

    expect read_file("sat/report.txt") is none
  })
}

test "a site that doesn't fit round what stays exits with 1, and nothing is written"
    with scenarios {
  after_change(friday, friday.replace("office poe=7", "office poe=15.4"), () => {
    refused = run_command("site --from fri --out sat")
    expect refused.exit_code == 1 and refused.stdout == ""
    expect refused.stderr.contains("without moving") and refused.stderr.contains("phone-2")
    expect read_file("sat/report.txt") is none
    expect run_command("site").exit_code == 0
  })
}
