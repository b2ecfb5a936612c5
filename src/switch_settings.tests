import ./samples { fair }
import ./site_file

fn settings_of(text: Str, switch: Int) -> Text {
  write(Plan(site_file.parse(text)), SwitchId(switch))
}

// The lines of one port, joined by " /".
fn port_of(text: Str, switch: Int, port: Str) -> Text {
  (_, some(rest)) = settings_of(text, switch).cut_text("\ninterface {port}\n ")
    else panic("the switch has this port")
  rest.cut_text("\n!").0.replace("\n", " /")
}

test "a switch's settings begin with its name and its networks" {
  expect settings_of(fair, 0).starts_with("""
    ! Switch core, model small, in tent office
    ! Written by festnet, and replaced by its next run.
    hostname core
    vtp mode transparent
    spanning-tree mode rapid-pvst
    spanning-tree pathcost method long
    !
    vlan 99
     name admin
    spanning-tree vlan 99 priority 4096
    spanning-tree vlan 99 forward-time 21
    spanning-tree vlan 99 max-age 40
    interface Vlan99
     ip address dhcp
     no shutdown
    !
    vlan 20
    """)
  expect settings_of(fair, 0).contains("spanning-tree vlan 30 priority 32768\n")
  expect settings_of(fair, 1).contains("spanning-tree vlan 30 priority 4096\n")
}

test "a device on one network gets an access port, with its power set aside" {
  expect port_of(fair, 2, "Gi0/1")
    == "description till-1 / switchport access vlan 20 / switchport mode access / spanning-tree portfast / spanning-tree bpduguard enable / power inline static max 7000 / no shutdown"
}

test "a device on several networks gets a trunk" {
  expect port_of(fair, 0, "Gi0/4")
    == "description router / switchport trunk allowed vlan 20,99 / switchport mode trunk / switchport nonegotiate / switchport trunk native vlan 99 / spanning-tree portfast trunk / no shutdown"
  expect not port_of(fair.replace("network=admin tagged=pay", "tagged=admin,pay"), 0, "Gi0/4")
    .contains("native")
}

test "a cable's port lists its networks, and makes it dearer for those that it backs up" {
  expect port_of(fair, 2, "Te0/1")
    == "description cable F3 to core Te0/1 / switchport trunk allowed vlan 20,30,99 / switchport mode trunk / switchport nonegotiate / spanning-tree cost 20000 / spanning-tree vlan 30 cost 20001 / no shutdown"
}

test "a port that's unused is off, and only a device that needs power gets any" {
  expect port_of(fair, 2, "Gi0/3") == "description unused / power inline never / shutdown"
  expect port_of(fair, 3, "Te0/1") == "description unused / shutdown"
  expect port_of(fair, 3, "Gi0/1").starts_with("description speaker /")
  expect port_of(fair, 3, "Gi0/1").ends_with("power inline never / no shutdown")
}

test "a cable that nothing needs carries nothing, and its far switch knows no networks" {
  text =
    "{fair.replace(" management", "")}\ntent far\nswitch far model=small\ncable C5 from=core to=far"
  expect port_of(text, 4, "Gi0/4").contains("switchport trunk allowed vlan none /")
  expect not settings_of(text, 4).contains("\nvlan ")
}

test "a long list of networks goes on over several lines" {
  vlans = List.filled_by(21, at => "{100 + at}")
  networks = vlans.map(vlan => "network {vlan} vlan={vlan} gateway=hub\n").join("")
  text = "{fair}\n{networks}kind hub tagged={vlans.join(",")}\ndevice hub kind=hub switch=core"
  expect port_of(text, 0, "Gi0/1")
    .contains("allowed vlan {vlans[..20].join(",")} / switchport trunk allowed vlan add 120 /")
}
