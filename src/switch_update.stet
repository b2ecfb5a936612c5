// What to paste into a running switch, to take it from one plan's settings to another's.
import ./link_update { link_commands }
import ./name_key { NameKey, is_same_name }
import ./port_settings { PortSettings, interface_lines }
import ./power_update { PowerChange, power_order }
import ./switch_settings { NetworkSettings, Settings }

pub type Action = leave | load | update(script: Text)

// The earlier settings of each of the ports, or none if it isn't the same model of switch.
fn earlier_ports(before: Settings, after: Settings) -> List<PortSettings>? {
  by_name = Map.of(before.ports, port => (NameKey(port.name), port))
  found = after.ports.filter_map(port => by_name.get(NameKey(port.name)))
  is_same = is_same_name(before.model, after.model)
    and found.size == before.ports.size
    and found.size == after.ports.size
  if is_same { found } else { none }
}

fn power_lines(before: [PortSettings], after: [PortSettings]) -> List<Text> {
  changes = List.filled_by(after.size, at => PowerChange {
    before: before[at].power,
    after: after[at].power,
  })

  power_order(changes).flat_map(at => interface_lines(after[at].name, [:power(after[at].power)]))
}

fn link_lines(before: [PortSettings], after: [PortSettings]) -> List<Text> {
  var lines = List<Text>()
  for at, port in after {
    commands = link_commands(before[at].link, port.link)
    if not commands.is_empty() { lines += interface_lines(port.name, commands) }
  }

  lines
}

fn by_vlan(networks: [NetworkSettings]) -> Map<Int, NetworkSettings> {
  Map.of(networks, network => (Int(network.vlan), network))
}

fn arriving_network_lines(before: [NetworkSettings], after: [NetworkSettings]) -> List<Text> {
  var lines = List<Text>()

  // A switch may refuse to give two VLANs one name, even for a moment.
  owners = Map.of(after, network => (network.name, network.vlan))
  for network in before {
    if owners.get(network.name) is some(vlan) and vlan != network.vlan {
      lines += ["vlan {network.vlan}", " no name"]
    }
  }

  earlier = by_vlan(before)
  for network in after {
    had = earlier.get(network.vlan) else {
      lines += network.lines()
      continue
    }

    if network.name != had.name { lines += network.name_lines() }
    if network.is_root != had.is_root { lines.push(network.priority_line()) }
    if network.is_management and not had.is_management { lines += network.address_lines() }
  }

  lines
}

fn leaving_network_lines(before: [NetworkSettings], after: [NetworkSettings]) -> List<Text> {
  var lines = List<Text>()
  wanted = by_vlan(after)
  for network in before {
    vlan = network.vlan
    if network.is_management and wanted.get(vlan)?.is_management != true {
      lines.push("no interface Vlan{vlan}")
    }

    if wanted.has(vlan) { continue }

    // A tree's settings outlive its VLAN. The usual forward time is too short for our max age.
    lines.push("no vlan {vlan}")
    for setting in ["priority", "max-age", "forward-time"] {
      lines.push("no spanning-tree vlan {vlan} {setting}")
    }
  }

  lines
}

// A network is there before any port joins it, and until the last has left.
pub fn action_for(before: Settings, after: Settings) -> Action {
  ports = earlier_ports(before, after) else return :load
  parts: List<List<Text>> = [
    if before.name == after.name { [] } else { ["hostname {after.name}"] },
    power_lines(ports, after.ports),
    arriving_network_lines(before.networks, after.networks),
    link_lines(ports, after.ports),
    leaving_network_lines(before.networks, after.networks),
  ]
  script = parts.filter(part => not part.is_empty()).map(part => "{part.join("\n")}\n!\n").join("")
  if script.is_empty() { return :leave }
  :update(
    "! Update for switch {after.name}. Paste it in while the earlier plan is running.\n{script}end\n"
  )
}
