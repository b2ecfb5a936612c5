// The changes that the command lists with --from, and the card readers that it warns of.
import server/scenarios { CommandResult, read_file, run_command, write_file }
import ./main { after_change }
import ./samples { friday, harvest, regatta, regatta_cuts, regatta_tables, saturday, sunday }

test "with --from, a new device doesn't move the others" with scenarios {
  after_change(friday, saturday(), () => {
    expect run_command("site --out fresh").exit_code == 0
    expect read_file("fresh/labels.csv")?.contains("Gi0/2,entry") == true
    expect run_command("site --from fri --out sat").exit_code == 0
    expect read_file("sat/labels.csv")?.contains("Gi0/1,entry") == true
  })
}

test "the report lists the changes after its tables, day after day" with scenarios {
  on_saturday = """
    Fair: 4 switches, 4 cables, 11 devices

    Switch  Tent  Ports used  Power used
    core    hq    6 of 8      7 W of 37 W
    bar-1   bar   7 of 8      28 W of 37 W
    bar-2   bar   3 of 8      0 W of 37 W
    gate    gate  3 of 8      14 W of 37 W

    Cable  From         To           Networks
    F1     core Gi0/8   bar-1 Gi0/8  pay 20, office 40
    F2     core Gi0/7   bar-1 Gi0/7  pay 20 (backup), office 40 (backup)
    F3     bar-1 Gi0/6  bar-2 Gi0/8  office 40
    F4     core Gi0/6   gate Gi0/8   pay 20, office 40

    Changes:
      plug hq-phone into core Gi0/3
      plug gate-phone into gate Gi0/2
      update core
      update gate

    Cutting one of these cables takes other equipment offline:
      F3 (bar-1 to bar-2): stock-1, stock-2
      F4 (core to gate): gate-phone

    WARNING: cutting one of these cables takes card readers offline, with no backup path:
      F4 (core to gate): entry

    """
  on_sunday = """
    Fair: 5 switches, 5 cables, 12 devices

    Switch  Tent   Ports used  Power used
    core    hq     6 of 8      7 W of 37 W
    bar-1   bar    7 of 8      28 W of 37 W
    bar-2   bar    3 of 8      0 W of 37 W
    gate    gate   4 of 8      14 W of 37 W
    stage   stage  2 of 8      0 W of 37 W

    Cable  From         To           Networks
    F0     core Gi0/5   stage Gi0/8  office 40
    F1     core Gi0/8   bar-1 Gi0/8  pay 20, office 40
    F2     core Gi0/7   bar-1 Gi0/7  pay 20 (backup), office 40 (backup)
    F3     bar-1 Gi0/6  bar-2 Gi0/8  office 40
    F4     core Gi0/6   gate Gi0/8   pay 20, office 40

    Changes:
      unplug desk from core Gi0/2
      move entry from gate Gi0/1 to gate Gi0/3
      plug cable F0 into core Gi0/5
      plug printer into gate Gi0/1
      plug mixer into stage Gi0/1
      plug cable F0 into stage Gi0/8
      load stage
      update core
      update gate

    Cutting one of these cables takes other equipment offline:
      F0 (core to stage): mixer
      F3 (bar-1 to bar-2): stock-1, stock-2
      F4 (core to gate): gate-phone, printer

    WARNING: cutting one of these cables takes card readers offline, with no backup path:
      F4 (core to gate): entry

    """
  after_change(friday, saturday(), () => {
    expect run_command("site --from fri --out sat") == CommandResult { stdout: on_saturday }
    expect read_file("sat/report.txt") == on_saturday
    changes = "Changes:\n  plug hq-phone into core Gi0/3\n  plug gate-phone into gate Gi0/2\n  update core\n  update gate"
    expect run_command("site --from sat")
      == CommandResult { stdout: on_saturday.replace(changes, "No changes.") }
    write_file("site", sunday())
    expect run_command("site --from sat --out sun") == CommandResult { stdout: on_sunday }
  })
}

test "a new card reader that has to go on a less safe switch is reported" with scenarios {
  expected = """
    Fair: 4 switches, 4 cables, 10 devices

    Switch  Tent  Ports used  Power used
    core    hq    5 of 8      0 W of 37 W
    bar-1   bar   7 of 8      28 W of 37 W
    bar-2   bar   4 of 8      7 W of 37 W
    gate    gate  2 of 8      7 W of 37 W

    Cable  From         To           Networks
    F1     core Gi0/8   bar-1 Gi0/8  pay 20, office 40
    F2     core Gi0/7   bar-1 Gi0/7  pay 20 (backup), office 40 (backup)
    F3     bar-1 Gi0/6  bar-2 Gi0/8  pay 20, office 40
    F4     core Gi0/6   gate Gi0/8   pay 20

    Changes:
      plug till-3 into bar-2 Gi0/3
      update bar-1
      update bar-2

    Cutting one of these cables takes other equipment offline:
      F3 (bar-1 to bar-2): stock-1, stock-2

    WARNING: cutting one of these cables takes card readers offline, with no backup path:
      F3 (bar-1 to bar-2): till-3
      F4 (core to gate): entry

    """
  after_change(friday, friday.replace("reader count=2", "reader count=3"), () => {
    expect run_command("site --from fri") == CommandResult { stdout: expected }
  })
}

test "a card reader whose network moves to new cables is warned of" with scenarios {
  expected = """
    Harvest: 4 switches, 6 cables, 7 devices

    Switch  Tent   Ports used  Power used
    core    hq     5 of 12     0 W of 67 W
    stage   stage  4 of 12     7 W of 67 W
    bar     bar    6 of 12     28 W of 67 W
    gate    gate   4 of 12     7 W of 67 W

    Cable  From          To            Networks
    F1     core Gi0/12   stage Gi0/12  pay 20 (backup), office 40
    F2     stage Gi0/11  bar Gi0/12    pay 20 (backup), office 40 (backup)
    F3     core Gi0/11   bar Gi0/11    pay 20, office 40
    F4     stage Gi0/10  gate Gi0/12   none
    F5     core Gi0/10   gate Gi0/11   pay 20
    F6     core Gi0/9    gate Gi0/10   pay 20 (backup)

    Changes:
      plug cable F6 into core Gi0/9
      plug cable F5 into core Gi0/10
      plug cable F6 into gate Gi0/10
      plug cable F5 into gate Gi0/11
      update core
      update stage
      update gate

    WARNING: these card readers may go offline while the changes are made:
      reader-3

    Every card reader stays online if any one cable between tents or switches is cut.

    """
  added = "cable F5 from=core to=gate fiber\ncable F6 from=core to=gate fiber"
  after_change(harvest, "{harvest}\n{added}", () => {
    expect run_command("site --from fri --out sat") == CommandResult { stdout: expected }
    expect read_file("sat/report.txt") == expected
  })
}

test "card readers behind a ring whose two sides both move are warned of" with scenarios {
  expected = """
    Harvest: 4 switches, 4 cables, 7 devices

    Switch  Tent   Ports used  Power used
    core    hq     3 of 12     0 W of 67 W
    stage   stage  4 of 12     7 W of 67 W
    bar     bar    6 of 12     28 W of 67 W
    gate    gate   2 of 12     7 W of 67 W

    Cable  From          To            Networks
    F1     core Gi0/7    stage Gi0/12  pay 20, office 40
    F2     stage Gi0/11  bar Gi0/12    pay 20 (backup), office 40 (backup)
    F3     core Gi0/8    bar Gi0/11    pay 20, office 40
    F4     stage Gi0/10  gate Gi0/12   pay 20

    Changes:
      move cable F1 from core Gi0/12 to core Gi0/7
      move cable F3 from core Gi0/11 to core Gi0/8
      update core
      update stage
      update bar

    WARNING: these card readers may go offline while the changes are made:
      till-1, till-2, left, reader-3

    WARNING: cutting one of these cables takes card readers offline, with no backup path:
      F4 (stage to gate): reader-3

    """
  text = harvest
    .replace("cable F1", "cable F1 from-port=Gi0/7")
    .replace("cable F3", "cable F3 from-port=Gi0/8")
  after_change(harvest, text, () => {
    expect run_command("site --from fri") == CommandResult { stdout: expected }
  })
}

test "card readers behind a ring aren't warned of if one side of it stays" with scenarios {
  expected = """
    Harvest: 4 switches, 4 cables, 7 devices

    Switch  Tent   Ports used  Power used
    core    hq     3 of 12     0 W of 67 W
    stage   stage  4 of 12     7 W of 67 W
    bar     bar    6 of 12     28 W of 67 W
    gate    gate   2 of 12     7 W of 67 W

    Cable  From          To            Networks
    F1     core Gi0/12   stage Gi0/12  pay 20, office 40
    F2     stage Gi0/11  bar Gi0/12    pay 20 (backup), office 40 (backup)
    F3     core Gi0/8    bar Gi0/11    pay 20, office 40
    F4     stage Gi0/10  gate Gi0/12   pay 20

    Changes:
      move cable F3 from core Gi0/11 to core Gi0/8
      update core
      update bar

    WARNING: cutting one of these cables takes card readers offline, with no backup path:
      F4 (stage to gate): reader-3

    """
  after_change(harvest, harvest.replace("cable F3", "cable F3 from-port=Gi0/8"), () => {
    expect run_command("site --from fri") == CommandResult { stdout: expected }
  })
}

test "a new VLAN for the card readers' network warns of them all" with scenarios {
  expected = """
    {regatta_tables.replace("pay 20", "pay 21")}

    Changes:
      update core
      update bar
      update quay

    WARNING: these card readers may go offline while the changes are made:
      north, mid, south, till-1, reader-1, reader-2, tickets

    {regatta_cuts}
    """
  after_change(regatta, regatta.replace("vlan=20", "vlan=21"), () => {
    expect run_command("site --from fri") == CommandResult { stdout: expected }
  })
}

test "a switch of another model is loaded, and its card readers are warned of" with scenarios {
  text = """
    {regatta.replace("quay model=edge", "quay model=spare")}
    model spare budget=45
      ports Gi0/1-2 poe=30
      ports Gi0/3-4 poe=15.4
      ports Gi0/5
      ports Gi0/6-8 fiber
    """
  expected = """
    {regatta_tables}

    Changes:
      load quay

    WARNING: these card readers may go offline while the changes are made:
      till-1, reader-1, reader-2, tickets

    {regatta_cuts}
    """
  after_change(regatta, text, () => {
    expect run_command("site --from fri") == CommandResult { stdout: expected }
  })
}

test "a change of case in any sort of name only updates the switches" with scenarios {
  text = regatta
    .replace("device mast", "device Mast")
    .replace("north kind=reader was=mid", "North kind=reader was=MID")
    .replace("switch quay", "switch QUAY")
    .replace("cable F3", "cable f3")
  tables = regatta_tables.replace("quay    quay", "QUAY    quay").replace("quay Gi0", "QUAY Gi0")
  expected = """
    {tables.replace("F3", "f3")}

    Changes:
      update core
      update bar
      update QUAY

    {regatta_cuts.replace("F3", "f3").replace("quay", "QUAY")}
    """
  after_change(regatta, text, () => {
    expect run_command("site --from fri") == CommandResult { stdout: expected }
  })
}
