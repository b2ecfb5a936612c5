import ./samples { fair }
import ./site_file

fn sheet(tent: Int) -> Text { write(Plan(site_file.parse(fair)), TentId(tent)) }

test "a sheet has the tent's ports, its cables and its risks" {
  expect sheet(3) == """
    gate
    Tom & Ann's Fair

    Switch gate (small), using 7 W of 60 W
         Port   Plug in                     Power  Networks
    [ ]  Gi0/1  speaker (mixer)                    sound 30
    [ ]  Gi0/2  tickets (reader, in booth)  7 W    pay 20
    [ ]  Gi0/4  cable C4
    All its other ports are switched off.

    Cables
      C4 (copper) from gate Gi0/4 to bar Gi0/4, in <The> Bar
        networks: admin 99, pay 20, sound 30

    If one of these cables is cut, there's no backup path
      C4: other equipment goes offline: speaker

    """
}

test "a tent with no switch is told where to plug in" {
  expect sheet(4) == """
    booth
    Tom & Ann's Fair

    Devices that plug into another tent's switch
    [ ]  tickets to gate Gi0/2, in gate

    If one of these cables is cut, there's no backup path
      C4: CARD READERS go offline: tickets
      the lead of tickets: CARD READERS go offline: tickets

    """
}

test "a tent on the ring is told that it's covered" {
  expect sheet(2).starts_with("<The> Bar\n")
  expect sheet(2).ends_with(
    "\nEverything here stays online if any one cable between tents or switches is cut.\n"
  )
}
