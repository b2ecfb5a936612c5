// What the command does with `was=`.
import server/scenarios { CommandResult, read_file, run_command, write_file }
import ./main { after_change, with_site }
import ./samples { harvest, market, regatta, regatta_cuts, regatta_tables, stall }

fn renamed_market() -> Text {
  market
    .replace("device reader kind=reader count=2", "device cider kind=reader was=SPARE")
    .replace("device spare kind=reader", "device till kind=reader count=3 was=reader")
}

test "renamed devices are relabeled once, and was= does nothing without --from" with scenarios {
  expected = """
    Market: 2 switches, 1 cable, 7 devices

    Switch  Tent  Ports used  Power used
    core    hq    3 of 8      7 W of 67 W
    bar     bar   6 of 8      35 W of 67 W

    Cable  From        To         Networks
    F1     core Gi0/8  bar Gi0/8  pay 20, office 40

    Changes:
      plug till-3 into bar Gi0/5
      relabel reader-1 as till-1 at bar Gi0/1
      relabel reader-2 as till-2 at bar Gi0/2
      relabel spare as cider at bar Gi0/3
      update bar

    Cutting one of these cables takes other equipment offline:
      F1 (core to bar): phone

    WARNING: cutting one of these cables takes card readers offline, with no backup path:
      F1 (core to bar): cider, till-1, till-2, till-3

    """
  changes = expected.split_text("\n\n").list()[3]
  after_change(market, renamed_market(), () => {
    expect run_command("site --from fri --out sat") == CommandResult { stdout: expected }
    expect run_command("site --from sat")
      == CommandResult { stdout: expected.replace(changes, "No changes.") }
    expect run_command("site") == CommandResult { stdout: expected.replace("{changes}\n\n", "") }
  })
}

test "a renamed device's update only changes its description" with scenarios {
  expected = """
    ! Update for switch bar. Paste it in while the earlier plan is running.
    interface Gi0/5
     power inline static max 7000
    !
    interface Gi0/1
     description till-1
    interface Gi0/2
     description till-2
    interface Gi0/3
     description cider
    interface Gi0/5
     description till-3
     switchport access vlan 20
     switchport mode access
     spanning-tree bpduguard enable
     spanning-tree portfast
     no shutdown
    !
    end

    """
  after_change(market, renamed_market(), () => {
    expect run_command("site --from fri --out sat").exit_code == 0
    expect read_file("sat/updates/bar.cfg") == expected
    expect read_file("sat/labels.csv")?.contains("bar,bar,Gi0/3,cider,pay 20") == true
    expect read_file("sat/switches/bar.cfg")?.contains("Gi0/3\n description cider\n") == true
  })
}

test "a device that becomes a counted set is the first of it" with scenarios {
  expected = """
    Market: 2 switches, 1 cable, 7 devices

    Switch  Tent  Ports used  Power used
    core    hq    4 of 8      14 W of 67 W
    bar     bar   5 of 8      28 W of 67 W

    Cable  From        To         Networks
    F1     core Gi0/8  bar Gi0/8  pay 20, office 40

    Changes:
      plug desk-2 into core Gi0/3
      relabel desk as desk-1 at core Gi0/2
      update core

    Cutting one of these cables takes other equipment offline:
      F1 (core to bar): phone

    WARNING: cutting one of these cables takes card readers offline, with no backup path:
      F1 (core to bar): reader-1, reader-2, spare

    """
  after_change(
    market,
    market.replace("desk kind=phone", "desk kind=phone count=2 was=desk"),
    () => {
      expect run_command("site --from fri") == CommandResult { stdout: expected }
    },
  )
}

test "a renamed device that has to move is only listed as moving" with scenarios {
  expected = """
    Market: 2 switches, 1 cable, 5 devices

    Switch  Tent  Ports used  Power used
    core    hq    4 of 8      14 W of 67 W
    bar     bar   3 of 8      14 W of 67 W

    Cable  From        To         Networks
    F1     core Gi0/8  bar Gi0/8  pay 20, office 40

    Changes:
      unplug phone from bar Gi0/4
      move box-office from bar Gi0/2 to core Gi0/3
      relabel spare as pizza at bar Gi0/3
      update core
      update bar

    Cutting one of these cables takes other equipment offline:
      F1 (core to bar): pizza

    WARNING: cutting one of these cables takes card readers offline, with no backup path:
      F1 (core to bar): reader-1

    """
  text = market
    .replace("tent bar", "device box-office kind=reader was=reader-2\ntent bar")
    .replace("device reader kind=reader count=2", "device pizza kind=phone was=spare")
    .replace("device spare", "device reader-1")
    .replace("device phone kind=phone", "")
  after_change(market, text, () => {
    expect run_command("site --from fri") == CommandResult { stdout: expected }
  })
}

test "an old name that the earlier plan lacks is ignored" with scenarios {
  expected = """
    Market: 2 switches, 1 cable, 7 devices

    Switch  Tent  Ports used  Power used
    core    hq    3 of 8      7 W of 67 W
    bar     bar   6 of 8      35 W of 67 W

    Cable  From        To         Networks
    F1     core Gi0/8  bar Gi0/8  pay 20, office 40

    Changes:
      plug crepes into bar Gi0/5
      update bar

    Cutting one of these cables takes other equipment offline:
      F1 (core to bar): phone

    WARNING: cutting one of these cables takes card readers offline, with no backup path:
      F1 (core to bar): reader-1, reader-2, spare, crepes

    """
  text = market
    .replace("desk kind=phone", "desk kind=phone was=hotline")
    .replace("cable F1", "device crepes kind=reader was=waffles\ncable F1")
  after_change(market, text, () => {
    expect run_command("site --from fri") == CommandResult { stdout: expected }
  })
}

test "a was= that isn't a name is a mistake, with or without --from" with scenarios {
  after_change(
    market,
    market.replace("spare kind=reader", "cider kind=reader was=old_till"),
    () => {
      expect run_command("site {each("--from fri", "")}") == CommandResult {
        exit_code: 1,
        stderr: "festnet: line 17: \"old_till\" isn't a name: use up to 32 letters, digits and inner hyphens\n",
      }
    },
  )
}

test "two devices that were the same one are refused, but only with --from" with scenarios {
  after_change(market, renamed_market().replace("was=SPARE", "was=reader-2"), () => {
    expect run_command("site --from fri --out sat") == CommandResult {
      exit_code: 1,
      stderr: "festnet: devices cider and till-2 can't both be the earlier plan's reader-2: change one's was=\n",
    }

    expect read_file("sat/report.txt") is none
    expect run_command("site").exit_code == 0
  })
}

test "names that were swapped aren't swapped back the next day" with scenarios {
  swapped = market
    .replace("device spare kind=reader", "device phone was=spare kind=reader")
    .replace("device phone kind=phone", "device spare was=phone kind=phone")
  after_change(market, swapped, () => {
    expect run_command("site --from fri --out sat").stdout.contains(
      "Changes:\n  relabel spare as phone at bar Gi0/3\n  relabel phone as spare at bar Gi0/4\n  update bar\n\n"
    )
    expect run_command("site {each("--from sat", "")} --out sun").exit_code == 0
    expect read_file("sun/renames-done.csv") == "device,was\r\nphone,spare\r\nspare,phone\r\n"
    for day in ["sat", "sun"] {
      expect run_command("site --from {day}").stdout.contains("\nNo changes.\n")
    }

    write_file("site", renamed_market())
    expect run_command("site --from fri --out sun").exit_code == 0
    expect read_file("sun/renames-done.csv") is none
  })
}

fn swapped_back() -> Text {
  harvest
    .replace("left kind=reader was=right", "right kind=reader was=left")
    .replace("right kind=phone was=left", "left kind=phone was=right")
}

test "swapping two names back is refused until I say what I meant" with scenarios {
  after_change(harvest, swapped_back(), () => {
    expect run_command("site --from fri --out sat") == CommandResult {
      exit_code: 1,
      stderr: "festnet: device right may or may not be the earlier plan's left: delete its row in renames-done.csv if it is, or its was= if it isn't\n",
    }

    expect read_file("sat/report.txt") is none
    write_file("other", swapped_back().replace(" was=left", "").replace(" was=right", ""))
    expect run_command("other --from fri").stdout.contains("Changes:\n  update bar\n\nWARNING")
    write_file("fri/renames-done.csv", "device,was\r\ntill,reader\r\n")
    expect run_command("site --from fri").stdout.contains(
      "Changes:\n  relabel left as right at bar Gi0/3\n  relabel right as left at bar Gi0/4\n  update bar\n\nWARNING: cutting"
    )
  })
}

test "raising a count doesn't take another tent's reader" with scenarios {
  expected = """
    Harvest: 4 switches, 4 cables, 8 devices

    Switch  Tent   Ports used  Power used
    core    hq     3 of 12     0 W of 67 W
    stage   stage  4 of 12     7 W of 67 W
    bar     bar    7 of 12     35 W of 67 W
    gate    gate   2 of 12     7 W of 67 W

    Cable  From          To            Networks
    F1     core Gi0/12   stage Gi0/12  pay 20, office 40
    F2     stage Gi0/11  bar Gi0/12    pay 20 (backup), office 40 (backup)
    F3     core Gi0/11   bar Gi0/11    pay 20, office 40
    F4     stage Gi0/10  gate Gi0/12   pay 20

    Changes:
      plug till-3 into bar Gi0/5
      update bar

    WARNING: cutting one of these cables takes card readers offline, with no backup path:
      F4 (stage to gate): reader-3

    """
  after_change(harvest, harvest.replace("count=2", "count=3"), () => {
    expect run_command("site --from fri") == CommandResult { stdout: expected }
  })
}

test "two devices with the same was= are refused even if one keeps the name" with scenarios {
  text = harvest
    .replace("hotline kind=phone", "Hotline kind=phone was=hotline")
    .replace("tent stage", "device desk kind=phone was=hotline\ntent stage")
  after_change(harvest, text, () => {
    expect run_command("site --from fri") == CommandResult {
      exit_code: 1,
      stderr: "festnet: devices desk and Hotline can't both be the earlier plan's hotline: change one's was=\n",
    }
  })
}

test "a list of done renames that's cut short isn't believed" with scenarios {
  with_site(stall("cider kind=reader was=spare, spare kind=reader"), () => {
    expect run_command("site --out sat").exit_code == 0
    write_file("sat/renames-done.csv", "device,was\ncider,spa")
    expect run_command("site --from sat") == CommandResult {
      exit_code: 2,
      stderr: "festnet: \"sat/renames-done.csv\": it's been cut short, since its last line has no ending\n",
    }

    write_file("sat/renames-done.csv", "device,was\ncider,spare\n")
    expect run_command("site --from sat").stdout.contains("\nNo changes.\n")
  })
}

test "passing names along a second time is refused" with scenarios {
  text = regatta
    .replace("device north", "device pier kind=reader was=north\ndevice north")
    .replace("  device south kind=reader\n", "")
  after_change(regatta, text, () => {
    expect run_command("site --from fri") == CommandResult {
      exit_code: 1,
      stderr: "festnet: device north may or may not be the earlier plan's mid: delete its row in renames-done.csv if it is, or its was= if it isn't\n",
    }
  })
}

test "a set that grows takes the device that its old name's set has given up" with scenarios {
  text = regatta
    .replace("reader kind=reader count=2", "reader kind=reader count=1")
    .replace("till kind=reader count=1", "till kind=reader count=2")
  expected = """
    {regatta_tables}

    Changes:
      relabel reader-2 as till-2 at quay Gi0/1
      update quay

    {regatta_cuts.replace("reader-1, reader-2", "till-2, reader-1")}
    """
  after_change(regatta, text, () => {
    expect run_command("site --from fri") == CommandResult { stdout: expected }
  })
}
