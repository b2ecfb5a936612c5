import ./change_wording { report_section }
import ./replanning { replan }
import ./samples { friday, recorded }
import ./site_file

// The report's lines for a change from Friday's site, joined by " /".
fn listed(text: Str) -> Text {
  (plan, changes) = replan(site_file.parse(text), recorded(friday))
  report_section(plan, changes).trim().replace("\n ", " /")
}

test "a cable that now goes to another switch is unplugged and plugged" {
  expect listed(friday.replace("from=core to=gate", "from=bar-2 to=gate"))
    == "Changes: / unplug cable F4 from core Gi0/6 / plug cable F4 into bar-2 Gi0/7 / update core / update bar-1 / update bar-2 / update gate"
}

test "a switch that's renamed is a new one, and its devices move to it" {
  expect listed(friday.replace("switch gate", "switch door").replace("to=gate", "to=door"))
    == "Changes: / unplug cable F4 from gate Gi0/8 / move entry from gate Gi0/1 to door Gi0/1 / plug cable F4 into door Gi0/8 / load door / update core"
}

test "unplugs are in the earlier labels' order, and moves in the new ones'" {
  pinned = "device entry kind=reader switch=core port=Gi0/3\ndevice desk kind=laptop switch=bar-2 port=Gi0/4"
  text = friday
    .replace("device desk kind=laptop", "")
    .replace("device entry kind=reader", pinned)
    .replace("count=2", "count=1")
  expect listed(text).starts_with(
    "Changes: / unplug till-2 from bar-1 Gi0/2 / unplug phone-2 from bar-1 Gi0/4 / unplug stock-2 from bar-2 Gi0/2 / move entry from gate Gi0/1 to core Gi0/3 / move desk from core Gi0/2 to bar-2 Gi0/4 / update"
  )
}

test "a device and a cable may share a name" {
  expect listed(friday.replace("device entry", "device F4"))
    == "Changes: / unplug entry from gate Gi0/1 / plug F4 into gate Gi0/1 / update gate"
}

test "another spelling of the ports is loaded, and nothing moves" {
  expect listed(friday.replace("Gi0", "GigabitEthernet0"))
    == "Changes: / load core / load bar-1 / load bar-2 / load gate"
}

test "a change of case only updates descriptions" {
  expect listed(friday.replace("entry", "Entry")) == "Changes: / update gate"
  expect listed(friday.replace("tent gate", "tent GATE")) == "No changes."
}

test "a change of case gets no relabel line, even with was=" {
  expect listed(friday.replace("entry", "Entry was=entry")) == "Changes: / update gate"
}

test "relabels come between plugs and loads, in the new labels' order and spelling" {
  text = friday
    .replace("device stock", "device Shelf was=STOCK")
    .replace(
      "device phone kind=phone count=2",
      "device a kind=phone was=phone-2\ndevice b kind=phone was=phone-1",
    )
    .replace("device entry", "device door was=entry count=2")
    .replace("Gi0/1-4 poe=30", "GigabitEthernet0/1-4 poe=30")
    .replace("switch bar-1 model=edge\n  switch bar-2", "switch bar-2 model=edge\n  switch bar-1")
  expect listed(text).replace("GigabitEthernet0/", "#")
    == "Changes: / plug door-2 into gate #2 / relabel stock-1 as Shelf-1 at bar-2 #1 / relabel stock-2 as Shelf-2 at bar-2 #2 / relabel phone-1 as b at bar-1 #3 / relabel phone-2 as a at bar-1 #4 / relabel entry as door-1 at gate #1 / load core / load bar-2 / load bar-1 / load gate"
}

test "the old name is spelled as the earlier labels have it" {
  earlier = recorded(friday.replace("entry", "EnTry"))
  (plan, changes) = replan(site_file.parse(friday.replace("entry", "door was=ENTRY")), earlier)
  expect report_section(plan, changes)
    == "Changes:\n  relabel EnTry as door at gate Gi0/1\n  update gate\n"
}

test "a gateway may be renamed, but a device was never a cable or a switch" {
  expect listed(
    friday
      .replace("=router\n", "=wan\n")
      .replace("device router kind=wan", "device wan kind=router was=router")
  ) == "Changes: / relabel router as wan at core Gi0/1 / update core"
  expect listed(friday.replace("entry", "entry was={each("F4", "gate")}")) == "No changes."
}

test "a new device that takes the old name gets another port" {
  expect listed(friday.replace("device entry", "device entry kind=phone\ndevice door was=entry"))
    == "Changes: / plug entry into gate Gi0/2 / relabel entry as door at gate Gi0/1 / update core / update gate"
}
