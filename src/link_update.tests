import ./port_settings { interface_lines }
import ./site { Vlan }

// The lines of an update, without their common first word.
fn steps(before: Link, after: Link) -> Text {
  interface_lines("Gi0/1", link_commands(before, after))[1..]
    .map(line => line.trim().replace("switchport ", ""))
    .join(" / ")
}

fn cable(vlans: [Vlan], backups: [Vlan] = []) -> Link {
  Link.for_cable("cable F1 to bar Gi0/8", vlans, backups)
}

fn till(vlans: [Vlan], untagged: Vlan?) -> Link { Link.for_device("till", vlans, untagged) }

test "the order of a port's networks isn't a change" {
  expect steps(cable([20, 40], [20, 40]), cable([40, 20], [40, 20])) == ""
}

test "a cable's networks are added and removed, and the others left alone" {
  expect steps(cable([20, 30], [30]), cable([20, 40], [40]))
    == "spanning-tree vlan 40 cost 20001 / trunk allowed vlan add 40 / trunk allowed vlan remove 30 / no spanning-tree vlan 30 cost"
  expect steps(cable([]), cable([20])) == "trunk allowed vlan add 20"
  expect steps(cable([20]), cable([])) == "trunk allowed vlan remove 20"
}

test "a long list never replaces the one that's there" {
  many = List<Vlan>.filled_by(22, at => 100 + at)
  first = many[1..21].map(vlan => "{vlan}").join(",")
  expect steps(cable([100]), cable(many))
    == "trunk allowed vlan add {first} / trunk allowed vlan add 121"
  expect steps(cable(many), cable([100]))
    == "trunk allowed vlan remove {first} / trunk allowed vlan remove 121"
}

test "a device that gains a tagged network keeps its untagged one throughout" {
  expect steps(till([20], 20), till([20, 40], 20))
    == "no spanning-tree bpduguard / spanning-tree portfast trunk / trunk allowed vlan 20,40 / trunk native vlan 20 / mode trunk / no access vlan / nonegotiate"
}

test "a device that loses a tagged network keeps its untagged one throughout" {
  expect steps(till([20, 40], 20), till([20], 20))
    == "access vlan 20 / no nonegotiate / mode access / spanning-tree bpduguard enable / spanning-tree portfast / no trunk allowed vlan / no trunk native vlan"
}

test "a port is switched on last, and switched off before it's cleared" {
  expect steps(Link {}, till([20], 20))
    == "description till / access vlan 20 / mode access / spanning-tree bpduguard enable / spanning-tree portfast / no shutdown"
  expect steps(cable([20], [20]), Link {})
    == "description unused / shutdown / no nonegotiate / no mode / no spanning-tree cost / no trunk allowed vlan / no spanning-tree vlan 20 cost"
}
