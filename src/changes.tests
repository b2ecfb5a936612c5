import ./replanning { replan }
import ./samples { friday, recorded }
import ./site_file

// The report's lines for a change from Friday's site, joined by " /".
fn listed(text: Str) -> Text {
  earlier = recorded(friday)
  plan = replan(site_file.parse(text), earlier)
  Changes(earlier, plan).report_section(plan).trim().replace("\n ", " /")
}

test "a cable that now goes to another switch is unplugged and plugged" {
  expect listed(friday.replace("from=core to=gate", "from=bar-2 to=gate"))
    == "Changes: / unplug cable F4 from core Gi0/6 / plug cable F4 into bar-2 Gi0/7 / update core / update bar-1 / update bar-2 / update gate"
}

test "a switch that's renamed is a new one, and its devices move to it" {
  expect listed(friday.replace("switch gate", "switch door").replace("to=gate", "to=door"))
    == "Changes: / unplug cable F4 from gate Gi0/8 / move entry from gate Gi0/1 to door Gi0/1 / plug cable F4 into door Gi0/8 / load door / update core"
}

test "unplugs are in the earlier labels' order, and moves in the new ones'" {
  pinned = "device entry kind=reader switch=core port=Gi0/3\ndevice desk kind=laptop switch=bar-2 port=Gi0/4"
  text = friday
    .replace("device desk kind=laptop", "")
    .replace("device entry kind=reader", pinned)
    .replace("count=2", "count=1")
  expect listed(text).starts_with(
    "Changes: / unplug till-2 from bar-1 Gi0/2 / unplug phone-2 from bar-1 Gi0/4 / unplug stock-2 from bar-2 Gi0/2 / move entry from gate Gi0/1 to core Gi0/3 / move desk from core Gi0/2 to bar-2 Gi0/4 / update"
  )
}

test "a device and a cable may share a name" {
  expect listed(friday.replace("device entry", "device F4"))
    == "Changes: / unplug entry from gate Gi0/1 / plug F4 into gate Gi0/1 / update gate"
}

test "another spelling of the ports is loaded, and nothing moves" {
  expect listed(friday.replace("Gi0", "GigabitEthernet0"))
    == "Changes: / load core / load bar-1 / load bar-2 / load gate"
}

test "a change of case only updates descriptions" {
  expect listed(friday.replace("entry", "Entry")) == "Changes: / update gate"
  expect listed(friday.replace("tent gate", "tent GATE")) == "No changes."
}
