// How the command replaces its output folder, and what it refuses to replace.
import server/scenarios {
  CommandResult, check_all_or_nothing, check_concurrent, read_file, run_command, write_file,
}
import ./main { after_change, with_site }
import ./samples { fair, friday, regatta, saturday }

const with_extra = "{fair}\ntent extra\nswitch extra model=small\ncable C5 from=core to=extra"

test "a new plan replaces the whole of the old one" with scenarios {
  with_site(with_extra, () => {
    first = run_command("site --out plan")
    expect first.exit_code == 0 and read_file("plan/report.txt") == first.stdout
    expect read_file("plan/labels.csv")?.contains("C5 to extra") == true
    expect read_file("plan/tents/extra.txt")?.contains("Switch extra") == true
    expect read_file("plan/switches/extra.cfg")?.contains("hostname extra") == true
    write_file("site", fair)
    expect run_command("site --out plan").exit_code == 0
    expect read_file("plan/switches/extra.cfg") is none
      and read_file("plan/tents/extra.txt") is none
    expect read_file("plan/switches/core.cfg")?.contains("C5") == false
  })
}

test "a site that can't be planned leaves the old plan alone" with scenarios {
  with_site(fair, () => {
    first = run_command("site --out plan")
    write_file("site", fair.replace("budget=60", "budget=10"))
    expect run_command("site --out plan").exit_code == 1
    expect read_file("plan/report.txt") == first.stdout
  })
}

test "a folder with the technician's own file in it isn't replaced" with scenarios {
  with_site(each(fair, regatta), () => {
    own = each("notes.txt", "switches/old.cfg")
    if each(true, false) { expect run_command("site --out plan").exit_code == 0 }
    write_file("plan/{own}", "mine")
    expect run_command("site --out plan") == CommandResult {
      exit_code: 3,
      stderr: "festnet: the output folder would be replaced, but festnet didn't write its \"{own}\"\n",
    }

    expect read_file("plan/{own}") == "mine"
  })
}

test "a file that has the name of one of the plan's folders isn't taken for it" with scenarios {
  with_site(fair, () => {
    own = each("switches", "tents")
    write_file("plan/{own}", fair)
    expect run_command("{each("site", "plan/{own}"[..])} --out plan") == CommandResult {
      exit_code: 3,
      stderr: "festnet: the output folder would be replaced, but festnet didn't write its \"{own}\"\n",
    }

    expect read_file("plan/{own}") == fair
  })
}

test "the site file isn't overwritten" with scenarios {
  with_site(fair, () => {
    expect run_command("site --out {each("site", ".")}").exit_code == 3
    expect read_file("site") == fair
  })
}

test "a site file that was saved over a file of the last plan isn't overwritten" with scenarios {
  with_site(fair, () => {
    own = each("report.txt", "tents/bar.txt", "switches/core.cfg")
    expect run_command("site --out plan").exit_code == 0
    write_file("plan/{own}", fair)
    expect run_command("{each("", "./")}plan/{own} --out plan") == CommandResult {
      exit_code: 3,
      stderr: "festnet: the output folder would be replaced, but the site file is in it\n",
    }

    expect read_file("plan/{own}") == fair
  })
}

test "the earlier plan's folder is never written" with scenarios {
  after_change(friday, saturday(), () => {
    labels = read_file("fri/labels.csv")
    out = each("fri", "./fri", "fri/", "fri/sat", "fri/tents", "fri/tents/../sat")
    expect run_command("site --from {each("fri", "./fri/")} --out {out}") == CommandResult {
      exit_code: 3,
      stderr: "festnet: the output folder can't be the earlier plan's folder, or inside it\n",
    }

    expect read_file("fri/labels.csv") == labels and read_file("fri/sat/labels.csv") is none
    expect run_command("site --from fri --out friday").exit_code == 0
  })
}

test "only the switches to update get a file for it, which goes with its plan" with scenarios {
  after_change(friday, saturday(), () => {
    expect run_command("site --from fri --out sat").exit_code == 0
    for switch in ["core", "bar-1", "bar-2", "gate"] {
      expect read_file("sat/switches/{switch}.cfg") is not none
      expect (read_file("sat/updates/{switch}.cfg") is none) == switch.starts_with("bar")
    }

    for (switch, ports) in [("core", [3, 6]), ("gate", [2, 8])] {
      update = read_file("sat/updates/{switch}.cfg") else ""
      for port in 1..=8 { expect update.contains("Gi0/{port}") == ports.has(port) }
    }

    write_file("site", friday)
    expect run_command("site {each("", "--from fri")} --out sat").exit_code == 0
    expect read_file("sat/updates/core.cfg") is none
  })
}

test "the technician's own file among the updates isn't lost" with scenarios {
  after_change(friday, saturday(), () => {
    from = each("", "--from fri")
    expect run_command("site {from} --out sat").exit_code == 0
    write_file("sat/updates/mine.cfg", "mine")
    expect run_command("site --from fri --out sat").exit_code == 3
    expect read_file("sat/updates/mine.cfg") == "mine"
  })
}

test "an earlier plan that's kept inside the output folder isn't lost" with scenarios {
  after_change(friday, friday, () => {
    expect run_command("site --out fri/old").exit_code == 0
    expect run_command("site --from fri/old --out fri").exit_code == 3
    expect read_file("fri/old/labels.csv") is not none
  })
}

// Two small plans that differ in every file that they share.
const tiny = "festival One\nmodel m\ntent a\nswitch a model=m"
const other_tiny = "festival Two\nmodel n\ntent a\nswitch a model=n"

test "whatever fails, the folder holds the old plan or the new one" with scenarios {
  with_site(tiny, () => {
    expect run_command("site --out plan").exit_code == 0
    write_file("site", other_tiny)
    check_all_or_nothing("site --out plan")
  })
}

test "two runs at once don't mix their plans" with scenarios {
  with_site(tiny, () => {
    write_file("other", other_tiny)
    if each(true, false) { expect run_command("site --out plan").exit_code == 0 }
    check_concurrent("site --out plan", "other --out plan", busy: ["busy"])
  })
}

// This is an update away from `tiny`.
const renamed_tiny = "festival Two\nmodel m\ntent a\nswitch A model=m"

test "whatever fails, the updates go with their own plan" with scenarios {
  with_site(tiny, () => {
    for folder in ["old", "plan"] { expect run_command("site --out {folder}").exit_code == 0 }
    write_file("site", renamed_tiny)
    check_all_or_nothing("site --from old --out plan")
  })
}

test "two runs at once don't mix one's updates with the other's plan" with scenarios {
  with_site(tiny, () => {
    expect run_command("site --out old").exit_code == 0
    write_file("other", renamed_tiny)
    check_concurrent("other --from old --out plan", "site --from old --out plan", busy: ["busy"])
  })
}

test "an earlier plan that's replaced as it's read isn't taken for a mix of the two"
    with scenarios {
  with_site("{tiny}\nswitch b model=m", () => {
    expect run_command("site --out old").exit_code == 0
    write_file("other", "{renamed_tiny}\nswitch B model=m")
    check_concurrent("site --from old", "other --out old", busy: ["no such file"])
  })
}
