import ./replanning { replan }
import ./samples { friday, record_of, recorded, saturday }
import ./site_file

// What happens to a switch when the site changes from one of these to the other.
fn change(before: Str, after: Str, switch: Str) -> Text {
  earlier = recorded(before)
  later = record_of(replan(site_file.parse(after), earlier).0)
  match action_for(earlier.switches[NameKey(switch)], later.switches[NameKey(switch)]) {
    :leave => "leave"
    :load => "load"
    :update(script) =>
      script.lines().filter(line => not line.starts_with("!")).map(line => line.trim()).join(" / ")
  }
}

test "an update mentions only the ports that change" {
  expect change(friday, saturday(), "core")
    == "interface Gi0/3 / power inline static max 7000 / interface Gi0/3 / description hq-phone / switchport access vlan 40 / switchport mode access / spanning-tree bpduguard enable / spanning-tree portfast / no shutdown / interface Gi0/6 / switchport trunk allowed vlan add 40 / end"
  expect change(friday, saturday(), "bar-1") == "leave"
}

test "a network is made before a port joins it, and removed after the last has left" {
  expect change(friday, saturday(), "gate").contains(
    "vlan 40 / name office / spanning-tree vlan 40 priority 32768 / spanning-tree vlan 40 forward-time 21 / spanning-tree vlan 40 max-age 40 / interface Gi0/2 / description"
  )
  expect change("{friday}\ndevice p kind=laptop", friday, "gate").ends_with(
    "interface Gi0/8 / switchport trunk allowed vlan remove 40 / no vlan 40 / no spanning-tree vlan 40 priority / no spanning-tree vlan 40 max-age / no spanning-tree vlan 40 forward-time / end"
  )
}

test "a new management address comes before the old one goes" {
  managed = saturday().replace("kind=laptop count", "kind=router count")
  by_pay = managed.replace("vlan=20", "vlan=20 management")
  expect change(by_pay, managed.replace("vlan=40", "vlan=40 management"), "gate")
    == "interface Vlan40 / ip address dhcp / no shutdown / no interface Vlan20 / end"
}

test "networks can swap their names" {
  swapped = friday
    .replace("pay", "x")
    .replace("office", "pay")
    .replace("x vlan", "office vlan")
    .replace("=x", "=office")
  expect change(friday, swapped, "core")
    == "vlan 20 / no name / vlan 40 / no name / vlan 20 / name office / vlan 40 / name pay / end"
}

test "all the power is taken back before any is given" {
  after = friday.replace("pay poe=7", "pay poe=15.4").replace("office poe=7", "office")
  expect change(friday, after, "bar-1")
    == "interface Gi0/3 / power inline never / interface Gi0/4 / power inline never / interface Gi0/1 / power inline static max 15400 / interface Gi0/2 / power inline static max 15400 / end"
}

test "a port that's no longer said to supply power is left as an erased switch has it" {
  after = friday.replace("Gi0/1-4 poe=30", "Gi0/1-3 poe=30\nports Gi0/4")
  expect change(friday, after, "gate") == "interface Gi0/4 / power inline auto / end"
  expect change(
    "{friday}\ndevice p kind=phone port=Gi0/3",
    friday.replace("Gi0/1-4", "Gi0/2\nports Gi0/1 poe=30\nports Gi0/3-4"),
    "gate",
  ).starts_with("interface Gi0/3 / power inline never / interface Gi0/2 / power inline auto /")
}

test "comments and order aren't changes" {
  networks = "network pay vlan=20 gateway=router\n"
  after = each(
    friday.replace(networks, "") + "\n{networks}",
    friday.replace("tent bar", "tent pub"),
    friday.replace("edge", "EDGE"),
    friday.replace("Gi0/1-4 poe=30", "Gi0/3-4 poe=30\nports gi0/1-2 poe=30"),
    friday.replace("budget=37", "budget=60"),
  )
  expect change(friday, after, each("core", "bar-1")) == "leave"
}

test "a switch's name may change its case" {
  expect change(friday, friday.replace("switch gate", "switch Gate"), "gate")
    == "hostname Gate / end"
}

test "a switch is loaded if its model's name or port names differ" {
  (before, after) = each(
    ("edge", "edge-8"),
    ("5-8 fiber", "5-9 fiber"),
    ("5-8 fiber", "6-8 fiber"),
    ("5-8 fiber", "6-9 fiber"),
    ("Gi0", "Gig0"),
  )
  expect change(friday, friday.replace(before, after), "gate") == "load"
}
