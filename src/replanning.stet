// Plans a site round what an earlier plan plugged in.
import ./earlier { Earlier, Identity, Label }
import ./patching { Plug, Socket }
import ./plan { Plan }
import ./port_names { is_same_port }
import ./site { CableId, DeviceId, Side, Site, SwitchId }

// An earlier label, with what it stands for in the site as it is now. Either part may be gone.
pub data Former { label: Label, plug: Plug?, socket: Socket? }

fn plugs_by_identity(site: Site) -> Map<Identity, Plug> {
  var plugs = Map<Identity, Plug>()
  for id: DeviceId, device in site.devices { plugs[Identity.of_device(device.name)] = :device(id) }
  for id: CableId, cable in site.cables {
    for side in Side.all {
      switch = site.switches[cable.end(side).switch]
      plugs[Identity.of_cable_end(cable.name, switch.name)] = :cable(id, side)
    }
  }

  plugs
}

fn find_socket(site: Site, switches: Map<Text, SwitchId>, label: Label) -> Socket? {
  switch = try switches.get(label.switch.lower_ascii())
  ports = site.switches[switch].ports

  // Comparing spellings is slow, and they seldom change.
  port = ports.find_where(each => each.name == label.port)
    else try ports.find_where(each => is_same_port(each.name, label.port))
  Socket { switch, port }
}

pub fn locate(site: Site, labels: [Label]) -> List<Former> {
  plugs = plugs_by_identity(site)
  switches = Map.of(site.switch_ids(), id => (site.switches[id].name.lower_ascii(), id))
  labels.map(label => Former {
    label,
    plug: plugs.get(label.identity()),
    socket: find_socket(site, switches, label),
  })
}

pub fn replan(site: Site, earlier: Earlier) -> Plan {
  var held = Map<Plug, Socket>()
  for former in locate(site, earlier.labels) {
    if former.plug is some(plug) and former.socket is some(socket) { held[plug] = socket }
  }

  Plan(site, held)
}
