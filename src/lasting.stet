// Which card readers have a path to their gateways that lasts while a change is made.
import ./earlier { Earlier }
import ./matching { Former }
import ./name_key { NameKey }
import ./patching { Plug }
import ./paths { Paths, leads, max_hops, search }
import ./plan { Plan }
import ./site { CableId, DeviceId, NetworkId, Site, SwitchId, Vlan }

// Each plug that keeps its port, with the networks that it has there from start to end.
pub type Lasting = Map<Plug, List<NetworkId>>

// The old and new numbers of each network whose VLAN has changed. A port that has one of these in
// both plans doesn't have the same network.
fn renumbered_vlans(earlier: Earlier, site: Site) -> Set<Vlan> {
  vlans = Map.of(site.networks, network => (NameKey(network.name), network.vlan))
  var renumbered = Set<Vlan>()
  for _, settings in earlier.switches {
    for network in settings.networks {
      if vlans.get(NameKey(network.name)) is some(vlan) and vlan != network.vlan {
        renumbered.extend([vlan, network.vlan])
      }
    }
  }

  renumbered
}

pub fn lasting_networks(
  earlier: Earlier,
  plan: Plan,
  formers: [Former],
  loads: [SwitchId],
) -> Lasting {
  // These are exactly the plugs that keep their ports.
  claim every plug: Plug {
    result.has(plug) == any former in formers {
      former.plug == plug and plan.patching.sockets.get(plug) == former.socket
    }
  }

  renumbered = renumbered_vlans(earlier, plan.site())
  var lasting = Lasting()
  for former in formers {
    plug = former.plug else continue
    if not former.keeps_port(plan.patching) { continue }
    socket = plan.patching.socket_of(plug)
    had = earlier.port_of(former.label).link.vlans().difference(renumbered)
    lasting[plug] = if loads.has(socket.switch) {
      []
    } else {
      plan.networks_at(socket).filter(id => had.has(plan.site().networks[id].vlan))
    }
  }

  lasting
}

fn lasts(lasting: Lasting, plug: Plug, id: NetworkId) -> Bool {
  lasting.get(plug) is some(networks) and networks.has(id)
}

fn lasting_cables(site: Site, lasting: Lasting, id: NetworkId) -> List<CableId> {
  claim every cable: CableId {
    result.has(cable)
      == (Int(cable) < site.cables.size
        and lasts(lasting, :cable(cable, :from), id)
        and lasts(lasting, :cable(cable, :to), id))
  }

  site.cable_ids().filter(cable => {
    lasts(lasting, :cable(cable, :from), id) and lasts(lasting, :cable(cable, :to), id)
  })
}

// Whether cables on which this network lasts lead from its gateway's switch to the device's.
spec fn has_lasting_chain(plan: Plan, lasting: Lasting, device: DeviceId, id: NetworkId) -> Bool {
  site = plan.patching.site
  network = site.networks.get(Int(id)) else return false
  start = plan.patching.sockets.get(:device(network.gateway)) else return false
  goal = plan.patching.sockets.get(:device(device)) else return false
  leads(site, lasting_cables(site, lasting, id), none, start.switch, goal.switch, max_hops)
}

spec fn has_lasting_path(plan: Plan, lasting: Lasting, device: DeviceId, id: NetworkId) -> Bool {
  network = plan.patching.site.networks.get(Int(id)) else return false
  lasts(lasting, :device(device), id)
    and lasts(lasting, :device(network.gateway), id)
    and has_lasting_chain(plan, lasting, device, id)
}

spec fn is_reader_to_warn_of(plan: Plan, lasting: Lasting, id: DeviceId) -> Bool {
  device = plan.patching.site.devices.get(Int(id)) else return false
  device.kind.is_card_reader
    and lasting.has(:device(id))
    and any network in device.kind.networks { not has_lasting_path(plan, lasting, id, network) }
}

// Those that keep their ports but have no lasting path, in the order of the site file.
pub fn readers_without_lasting_path(plan: Plan, lasting: Lasting) -> List<DeviceId> {
  claim every id: DeviceId { result.has(id) == is_reader_to_warn_of(plan, lasting, id) }

  site = plan.site()
  var reach = SideTable<NetworkId, Paths>()
  for id: NetworkId, network in site.networks {
    invariant reach.items.size == id
    invariant every done: NetworkId {
      if reach.get(done) is some(paths) {
        every device: DeviceId {
          if plan.patching.sockets.get(:device(device)) is some(socket) {
            paths.reaches(socket.switch) == has_lasting_chain(plan, lasting, device, done)
          }
        }
      }
    }

    home = plan.patching.switch_of(network.gateway)
    reach.push(search(site, lasting_cables(site, lasting, id), none, home))
  }

  site.device_ids().filter(id => {
    kind = site.devices[id].kind
    kind.is_card_reader and lasting.has(:device(id)) and not kind.networks.all(network => {
      lasts(lasting, :device(id), network)
        and lasts(lasting, :device(site.networks[network].gateway), network)
        and reach[network].reaches(plan.patching.switch_of(id))
    })
  })
}
