// A switch's settings, and their text in the syntax of Cisco IOS.
import ./patching { Socket }
import ./plan { Plan }
import ./port_settings { Link, PortSettings, interface_lines }
import ./site { Device, NetworkId, PortPower, Site, SwitchId, Vlan }
import ./wording { occupant_of }

// The switch with the lowest priority becomes a tree's root. IOS only takes multiples of 4096.
pub const root_priority = 4096
const default_priority = 32768

// The gateway's switch is the root of a network's spanning tree.
pub data NetworkSettings { vlan: Vlan, name: Text, is_root: Bool, is_management: Bool }

pub data Settings {
  name: Text,
  model: Text,
  tent: Text,
  networks: List<NetworkSettings>,
  ports: List<PortSettings>,
}

pub fn Settings.new(plan: Plan, id: SwitchId) -> Settings {
  site = plan.site()
  switch = site.switches[id]
  networks = networks_through(plan, id).map(each => {
    network = site.networks[each]
    NetworkSettings {
      vlan: network.vlan,
      name: network.name,
      is_root: network.home == id,
      is_management: network.is_management,
    }
  })

  Settings {
    name: switch.name,
    model: switch.model,
    tent: site.tents[switch.tent].name,
    networks,
    ports: List.filled_by(switch.ports.size, port => settings_at(plan, Socket {
      switch: id,
      port,
    })),
  }
}

fn networks_through(plan: Plan, switch: SwitchId) -> List<NetworkId> {
  site = plan.site()
  var on_ports = Set<NetworkId>()
  for port in 0..site.switches[switch].ports.size {
    on_ports.extend(plan.networks_at(Socket { switch, port }))
  }

  site.network_ids().filter(id => on_ports.has(id) or site.networks[id].is_management)
}

pub fn device_link(site: Site, device: Device) -> Link {
  vlans = device.kind.networks.map(id => site.networks[id].vlan)
  Link.for_device(device.name, vlans, device.kind.untagged.map(id => site.networks[id].vlan))
}

fn settings_at(plan: Plan, socket: Socket) -> PortSettings {
  site = plan.site()
  port = site.switches[socket.switch].ports[socket.port]
  plug = plan.patching.plugs.get(socket)
  link = match plug {
    some(:device(id)) => device_link(site, site.devices[id])
    some(:cable(id, side)) => {
      networks = plan.networks_at(socket)
      vlans = networks.map(network => site.networks[network].vlan)
      backups = networks
        .filter(network => not plan.routes[network].main.has(id))
        .map(network => site.networks[network].vlan)
      Link.for_cable(occupant_of(plan, :cable(id, side)).description(), vlans, backups)
    }
    none => Link {}
  }

  power: PortPower = if plug is some(:device(id)) { site.devices[id].kind.needs.power } else { 0 }
  PortSettings { name: port.name, link, power: if port.rating.power > 0 { power } else { none } }
}

pub fn write(plan: Plan, id: SwitchId) -> Text { Settings(plan, id).text() }

pub fn Settings.text(self) -> Text {
  var lines: List<Text> = [
    "! Switch {@name}, model {@model}, in tent {@tent}",
    "! Written by festnet, and replaced by its next run.",
    "hostname {@name}",
    "vtp mode transparent",
    "spanning-tree mode rapid-pvst",
    "spanning-tree pathcost method long",
  ]
  for network in @networks { lines += ["!"] + network.lines() }

  // Each port is reset first, so that none of its earlier settings is left over.
  for port in @ports {
    lines += ["!", "default interface {port.name}"] + interface_lines(port.name, port.commands())
  }

  "{lines.join("\n")}\n!\nend\n"
}

pub fn NetworkSettings.name_lines(self) -> List<Text> { ["vlan {@vlan}", " name {@name}"] }

pub fn NetworkSettings.priority_line(self) -> Text {
  "spanning-tree vlan {@vlan} priority {if @is_root { root_priority } else { default_priority }}"
}

pub fn NetworkSettings.address_lines(self) -> List<Text> {
  ["interface Vlan{@vlan}", " ip address dhcp", " no shutdown"]
}

pub fn NetworkSettings.lines(self) -> List<Text> {
  // `paths.max_hops` relies on these timers.
  var lines = @name_lines() + [
    @priority_line(),
    "spanning-tree vlan {@vlan} forward-time 21",
    "spanning-tree vlan {@vlan} max-age 40",
  ]
  if @is_management { lines += @address_lines() }
  lines
}
