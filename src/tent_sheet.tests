import ./replanning { replan }
import ./samples { fair, recorded }
import ./site_file

fn sheet(tent: Int) -> Text { write(Plan(site_file.parse(fair)), none, TentId(tent)) }

test "a sheet has the tent's ports, its cables and its risks" {
  expect sheet(3) == """
    gate
    Tom & Ann's Fair

    Switch gate (small), using 7 W of 60 W
         Port   Plug in                     Power  Networks
    [ ]  Gi0/1  speaker (mixer)                    sound 30
    [ ]  Gi0/2  tickets (reader, in booth)  7 W    pay 20
    [ ]  Gi0/4  cable C4
    All its other ports are switched off.

    Cables
      C4 (copper) from gate Gi0/4 to bar Gi0/4, in <The> Bar
        networks: admin 99, pay 20, sound 30

    If one of these cables is cut, there's no backup path
      C4: other equipment goes offline: speaker

    """
}

test "a tent with no switch is told where to plug in" {
  expect sheet(4) == """
    booth
    Tom & Ann's Fair

    Devices that plug into another tent's switch
    [ ]  tickets to gate Gi0/2, in gate

    If one of these cables is cut, there's no backup path
      C4: CARD READERS go offline: tickets
      the lead of tickets: CARD READERS go offline: tickets

    """
}

test "a tent on the ring is told that it's covered" {
  expect sheet(2).starts_with("<The> Bar\n")
  expect sheet(2).ends_with(
    "\nEverything here stays online if any one cable between tents or switches is cut.\n"
  )
}

// What each tent's sheet has under "Changes:", after a change to the fair.
fn changes_by_tent(text: Str) -> List<Text> {
  (plan, changes) = replan(site_file.parse(text), recorded(fair))
  List.filled_by(plan.site().tents.size, tent => {
    page = write(plan, changes, TentId(tent))
    (_, some(rest)) = page.cut_text("\n\nChanges:\n  ") else return "no section"
    rest.cut_text("\n\n").0.trim_end().replace("\n ", " /")
  })
}

test "a move is on the sheets of both its switches' tents, and of its device's" {
  move = "move tickets from gate Gi0/2 to stage Gi0/1"
  expect changes_by_tent(fair.replace("switch=gate", "switch=stage").replace("count=2", "count=1"))
    == ["no section", move, "unplug till-2 from bar Gi0/2", move, move]
}

test "a plug is on the sheets of its switch's tent and its device's" {
  plug = "plug raffle into core Gi0/1"
  expect changes_by_tent("{fair}\ndevice raffle kind=reader switch=core")
    == [plug, "no section", "no section", "no section", plug]
}

test "a relabel is on the sheets of its switch's tent and its device's" {
  relabel = "relabel tickets as raffle at gate Gi0/2"
  expect changes_by_tent(fair.replace("device tickets", "device raffle was=tickets"))
    == ["no section", "no section", "no section", relabel, relabel]
}

test "a switch that's gone is unplugged by the tent that it was in" {
  text = fair
    .replace("switch gate model=small", "")
    .replace("device speaker kind=mixer", "")
    .replace("switch=gate", "switch=bar")
    .replace("cable C4 from=bar to=gate", "")
  move = "move tickets from gate Gi0/2 to bar Gi0/3"
  expect changes_by_tent(text)[2..] == [
    "unplug cable C4 from bar Gi0/4 / {move}",
    "unplug speaker from gate Gi0/1 / unplug cable C4 from gate Gi0/4 / {move}",
    move,
  ]
}

test "a tent that's renamed is still told about its switch" {
  expect changes_by_tent(fair.replace("tent bar", "tent pub").replace("count=2", "count=1"))[2]
    == "unplug till-2 from bar Gi0/2"
}
