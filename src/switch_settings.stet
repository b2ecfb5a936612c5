// A switch's settings, in the syntax of Cisco IOS.
import ./patching { Socket }
import ./plan { Plan }
import ./site { CableId, Kind, NetworkId, Side, SwitchId }
import ./wording { cable_end_name }

// All cables cost the same whatever their speed, so spanning tree takes the fewest hops, as the
// plan assumes. A backup cable's extra 1 only breaks ties.
const main_cost = 20000
const backup_cost = main_cost + 1

const vlans_per_line = 20  // IOS limits the length of a line.

pub fn write(plan: Plan, id: SwitchId) -> Text {
  switch = plan.site().switches[id]
  var lines: List<Text> = [
    "! Switch {switch.name}, model {switch.model}, in tent {plan.site().tents[switch.tent].name}",
    "! Written by festnet, and replaced by its next run.",
    "hostname {switch.name}",
    "vtp mode transparent",
    "spanning-tree mode rapid-pvst",
    "spanning-tree pathcost method long",
  ]
  for network in networks_through(plan, id) { lines += network_lines(plan, network, id) }
  for port in 0..switch.ports.size { lines += port_lines(plan, Socket { switch: id, port }) }
  "{lines.join("\n")}\n!\nend\n"
}

fn networks_through(plan: Plan, switch: SwitchId) -> List<NetworkId> {
  site = plan.site()
  var on_ports = Set<NetworkId>()
  for port in 0..site.switches[switch].ports.size {
    on_ports.extend(plan.networks_at(Socket { switch, port }))
  }

  site.network_ids().filter(id => on_ports.has(id) or site.networks[id].is_management)
}

fn network_lines(plan: Plan, id: NetworkId, switch: SwitchId) -> List<Text> {
  network = plan.site().networks[id]
  vlan = network.vlan

  // The gateway's switch is the root. `paths.max_hops` relies on these timers.
  var lines: List<Text> = [
    "!",
    "vlan {vlan}",
    " name {network.name}",
    "spanning-tree vlan {vlan} priority {if switch == network.home { 4096 } else { 32768 }}",
    "spanning-tree vlan {vlan} forward-time 21",
    "spanning-tree vlan {vlan} max-age 40",
  ]
  if network.is_management {
    lines += ["interface Vlan{vlan}", " ip address dhcp", " no shutdown"]
  }

  lines
}

// Each port is reset first, so that none of its earlier settings is left over.
fn port_lines(plan: Plan, socket: Socket) -> List<Text> {
  site = plan.site()
  port = site.switches[socket.switch].ports[socket.port]
  plug = plan.patching.plugs.get(socket)
  networks = plan.networks_at(socket)
  var settings: List<Text> = match plug {
    some(:device(id)) => {
      device = site.devices[id]
      ["description {device.name}"] + device_settings(plan, device.kind, networks)
    }
    some(:cable(id, side)) => cable_settings(plan, id, side, networks)
    none => ["description unused"]
  }

  if port.rating.power > 0 {
    power = if plug is some(:device(id)) { site.devices[id].kind.needs.power } else { 0 }
    milliwatts = power.units * 100
    settings.push(
      if power > 0 { "power inline static max {milliwatts}" } else { "power inline never" }
    )
  }

  settings.push(if plug is none { "shutdown" } else { "no shutdown" })
  ["!", "default interface {port.name}", "interface {port.name}"] + settings.map(line => " {line}")
}

fn device_settings(plan: Plan, kind: Kind, networks: [NetworkId]) -> List<Text> {
  untagged = kind.untagged.map(id => plan.site().networks[id].vlan)
  if untagged is some(vlan) and networks.size == 1 {
    return [
      "switchport access vlan {vlan}",
      "switchport mode access",
      "spanning-tree portfast",
      "spanning-tree bpduguard enable",
    ]
  }

  var settings = trunk_settings(plan, networks)
  if untagged is some(vlan) { settings.push("switchport trunk native vlan {vlan}") }
  settings + ["spanning-tree portfast trunk"]
}

fn cable_settings(plan: Plan, id: CableId, side: Side, networks: [NetworkId]) -> List<Text> {
  site = plan.site()
  far_end = cable_end_name(plan, id, side.opposite())
  var settings =
    ["description cable {site.cables[id].name} to {far_end}"] + trunk_settings(plan, networks)
  settings.push("spanning-tree cost {main_cost}")
  for network in networks {
    if plan.routes[network].main.has(id) { continue }
    settings.push("spanning-tree vlan {site.networks[network].vlan} cost {backup_cost}")
  }

  settings
}

// The list comes before the mode, because a trunk without one carries every network.
fn trunk_settings(plan: Plan, networks: [NetworkId]) -> List<Text> {
  vlans = networks.map(id => plan.site().networks[id].vlan).sorted().map(vlan => "{vlan}")
  var settings = List<Text>()
  for chunk in vlans.chunks(vlans_per_line) {
    verb = if settings.is_empty() { "" } else { "add " }
    settings.push("switchport trunk allowed vlan {verb}{chunk.join(",")}")
  }

  if vlans.is_empty() { settings.push("switchport trunk allowed vlan none") }
  settings + ["switchport mode trunk", "switchport nonegotiate"]
}
