// What the command reports about cut cables.
import server/scenarios { CommandResult, read_file, run_command }
import ./main { after_change, with_site }
import ./samples { fair, harvest, market, regatta, regatta_cuts, regatta_tables }

test "the report lists switches, cables and uncovered cuts" with scenarios {
  expected = """
    Tom & Ann's Fair: 4 switches, 4 cables, 6 devices

    Switch  Tent    Ports used  Power used
    core    office  3 of 6      0 W of 60 W
    stage   stage   3 of 6      0 W of 60 W
    bar     bar     5 of 6      14 W of 60 W
    gate    gate    3 of 6      7 W of 60 W

    Cable  From         To           Networks
    F1     core Te0/2   stage Te0/2  admin 99, pay 20 (backup), sound 30 (backup)
    F2     stage Te0/1  bar Te0/2    admin 99 (backup), pay 20 (backup), sound 30
    F3     bar Te0/1    core Te0/1   admin 99, pay 20, sound 30 (backup)
    C4     bar Gi0/4    gate Gi0/4   admin 99, pay 20, sound 30

    Cutting one of these cables takes other equipment offline:
      C4 (bar to gate): speaker

    WARNING: cutting one of these cables takes card readers offline, with no backup path:
      C4 (bar to gate): tickets
      the lead of tickets (tent booth to switch gate): tickets

    """
  with_site(fair, () => {
    expect run_command("site") == CommandResult { stdout: expected }
  })
}

test "a second cable to the gate covers its card reader" with scenarios {
  with_site("{fair.replace("tent booth", "")}\ncable C5 from=core to=gate", () => {
    expect run_command("site").stdout.ends_with(
      "(backup)\n\nEvery card reader stays online if any one cable between tents or switches is cut.\n"
    )
  })
}

// Two cables join the switches, so only a device's own lead can fail it.
const doubled = """
  festival Doubled
  network pay vlan=20 gateway=router
  model m
    ports Gi0/1-8
  kind router network=pay
  kind reader network=pay card-reader
  cable C1 from=core to=bar
  cable C2 from=core to=bar
  tent office
    switch core model=m
  tent bar
    switch bar model=m
    device till kind=reader
  """

test "a card reader's lead from another tent is a cable that can be cut" with scenarios {
  booth = "tent booth\ndevice tickets kind=reader switch=bar"
  with_site("{doubled}\ndevice router kind=router\n{booth}", () => {
    expect run_command("site").stdout
      .ends_with("no backup path:\n  the lead of tickets (tent booth to switch bar): tickets\n")
  })
}

test "cutting a gateway's lead from another tent takes the card readers in every tent"
    with scenarios {
  with_site("{doubled}\ntent dish\ndevice router kind=router switch=core", () => {
    expect run_command("site --out plan").stdout
      .ends_with("no backup path:\n  the lead of router (tent dish to switch core): till\n")
    expect read_file("plan/tents/bar.txt")
        ?.ends_with("  the lead of router: CARD READERS go offline: till\n")
      == true
  })
}

test "a site with no marked card reader isn't called safe" with scenarios {
  with_site(fair.replace("card-reader", ""), () => {
    expect run_command("site").stdout
      .ends_with("tickets\n\nNo device is marked as a card-reader.\n")
  })
}

test "the report lists card readers apart from the other equipment that a cut takes"
    with scenarios {
  expected = """
    Market: 2 switches, 1 cable, 6 devices

    Switch  Tent  Ports used  Power used
    core    hq    3 of 8      7 W of 67 W
    bar     bar   5 of 8      28 W of 67 W

    Cable  From        To         Networks
    F1     core Gi0/8  bar Gi0/8  pay 20, office 40

    Cutting one of these cables takes other equipment offline:
      F1 (core to bar): phone

    WARNING: cutting one of these cables takes card readers offline, with no backup path:
      F1 (core to bar): reader-1, reader-2, spare

    """
  with_site(market, () => {
    expect run_command("site --out fri") == CommandResult { stdout: expected }
  })
}

test "the report of a ring with a spur only warns of the spur" with scenarios {
  expected = """
    Harvest: 4 switches, 4 cables, 7 devices

    Switch  Tent   Ports used  Power used
    core    hq     3 of 12     0 W of 67 W
    stage   stage  4 of 12     7 W of 67 W
    bar     bar    6 of 12     28 W of 67 W
    gate    gate   2 of 12     7 W of 67 W

    Cable  From          To            Networks
    F1     core Gi0/12   stage Gi0/12  pay 20, office 40
    F2     stage Gi0/11  bar Gi0/12    pay 20 (backup), office 40 (backup)
    F3     core Gi0/11   bar Gi0/11    pay 20, office 40
    F4     stage Gi0/10  gate Gi0/12   pay 20

    WARNING: cutting one of these cables takes card readers offline, with no backup path:
      F4 (stage to gate): reader-3

    """
  with_site(harvest, () => {
    expect run_command("site --out fri") == CommandResult { stdout: expected }
  })
}

test "a cut beyond a doubled cable lists every card reader that it takes" with scenarios {
  with_site(regatta, () => {
    expect run_command("site --out fri")
      == CommandResult { stdout: "{regatta_tables}\n\n{regatta_cuts}" }
  })
}

test "devices that are no longer card readers are listed as other equipment" with scenarios {
  expected = """
    {regatta_tables}

    No changes.

    Cutting one of these cables takes other equipment offline:
      F3 (bar to quay): till-1, reader-1, reader-2, tickets
      the lead of tickets (tent booth to switch quay): tickets

    No device is marked as a card-reader.

    """
  after_change(regatta, regatta.replace(" card-reader", ""), () => {
    expect run_command("site --from fri") == CommandResult { stdout: expected }
  })
}
