// The whole plan for a site: ports, the networks on each cable, and what each cut would cost.
part plan_harms

import ./patching { Patching, Plug, Socket }
import ./paths { Paths, leads, max_hops, search, still_leads }
import ./placement { is_complete, keeps_in_place, place }
import ./routes { Members, Route, has_none_spare, is_direct, is_enough, is_needed, route, survives }
import ./site { CableId, DeviceId, NetworkId, Site, SwitchId, Unplannable, all_cables }

type Routes = SideTable<NetworkId, Route>

// What's been cut: a cable between two switches, or the lead from a device to its switch.
pub type Cut = cable(CableId) | lead(DeviceId)

pub type Plan {
  pub readonly patching: Patching,
  pub readonly routes: Routes,
  pub readonly outages: Map<Cut, List<DeviceId>>,
}
  // Every device, and each end of every cable, has a port.
  claim is_complete(@patching)

  // While no cable is cut, every device is online.
  claim lists_offline([], @patching, @routes, none)

  // Each network has the shortest paths to the switches that need it, and a way round every cut
  // that the cabling has a way round. It's on no cable that it could do without.
  claim @routes.items.size == @patching.site.networks.size
  claim every id: NetworkId {
    if @routes.get(id) is some(route) { is_route_for(route, @patching, id) }
  }

  // Each cut that counts has an outage, which lists exactly the devices that it would take offline.
  claim every cut: Cut { @outages.has(cut) == counts_as_cut(@patching, cut) }
  claim every cut: Cut {
    if @outages.get(cut) is some(lost) { lists_offline(lost, @patching, @routes, cut) }
  }

// Any cable may be cut, but a lead only counts if it runs from one tent to another.
pub spec fn counts_as_cut(patching: Patching, cut: Cut) -> Bool {
  site = patching.site
  match cut {
    :cable(id) => Int(id) < site.cables.size
    :lead(id) => {
      device = site.devices.get(Int(id)) else return false
      socket = patching.sockets.get(:device(id)) else return false
      site.switches.get(Int(socket.switch))?.tent != device.tent
    }
  }
}

// A switch needs a network that manages it, or that a device in one of its ports is on.
pub spec fn needs_network(patching: Patching, switch: SwitchId, id: NetworkId) -> Bool {
  network = patching.site.networks.get(Int(id)) else return false
  (network.is_management and Int(switch) < patching.site.switches.size) or any user: DeviceId {
    patching.site.devices.get(Int(user)) is some(device)
      and device.kind.networks.has(id)
      and patching.sockets.get(:device(user))?.switch == switch
  }
}

// The members are the switches that need this network, and their home is its gateway's.
pub spec fn are_members(members: Members, patching: Patching, id: NetworkId) -> Bool {
  network = patching.site.networks.get(Int(id)) else return false
  patching.sockets.get(:device(network.gateway))?.switch == members.home
    and every switch: SwitchId {
      members.switches.has(switch) == needs_network(patching, switch, id)
    }
}

pub spec fn is_route_for(route: Route, patching: Patching, id: NetworkId) -> Bool {
  (site, members) = (patching.site, route.members)
  are_members(members, patching, id)
    and (every switch in members.switches {
      leads(site, route.main, none, members.home, switch, max_hops)
    })
    and is_direct(site, members, route.main)
    and is_enough(site, members, route.main + route.backup)
    and has_none_spare(site, members, route.main + route.backup)
}

// Whether uncut cables that carry this network lead from its gateway's switch to the device's.
pub spec fn reaches_gateway(
  patching: Patching,
  routes: Routes,
  cut: CableId?,
  device: DeviceId,
  id: NetworkId,
) -> Bool {
  network = patching.site.networks.get(Int(id)) else return false
  route = routes.get(id) else return false
  start = patching.sockets.get(:device(network.gateway)) else return false
  goal = patching.sockets.get(:device(device)) else return false
  leads(patching.site, route.main + route.backup, cut, start.switch, goal.switch, max_hops)
}

// A device needs its own lead, and that of each of its gateways.
pub spec fn hangs_on_lead(site: Site, id: DeviceId, owner: DeviceId) -> Bool {
  device = site.devices.get(Int(id)) else return false
  id == owner
    or any network in device.kind.networks { site.networks.get(Int(network))?.gateway == owner }
}

// A device is offline if it loses any one of its networks.
pub spec fn is_offline(patching: Patching, routes: Routes, cut: Cut?, id: DeviceId) -> Bool {
  device = patching.site.devices.get(Int(id)) else return false
  cable: CableId? = if cut is some(:cable(which)) { which } else { none }
  (cut is some(:lead(owner)) and hangs_on_lead(patching.site, id, owner))
    or any network in device.kind.networks {
      not reaches_gateway(patching, routes, cable, id, network)
    }
}

pub spec fn lists_offline(lost: [DeviceId], patching: Patching, routes: Routes, cut: Cut?) -> Bool {
  every id: DeviceId { lost.has(id) == is_offline(patching, routes, cut, id) }
}

spec fn cable_cut(cable: CableId?) -> Cut? {
  if cable is some(id) { :cable(id) } else { none }
}

fn offline_devices(patching: Patching, routes: Routes, cut: CableId?) -> List<DeviceId> {
  claim lists_offline(result, patching, routes, cable_cut(cut))

  site = patching.site
  var reach = SideTable<NetworkId, Paths>()
  for id: NetworkId, network in site.networks {
    invariant reach.items.size == id
    invariant every done: NetworkId {
      if reach.get(done) is some(paths) { agrees(paths, patching, routes, cut, done) }
    }

    reach.push(search(site, routes[id].cables(), cut, patching.switch_of(network.gateway)))
  }

  var lost = List<DeviceId>()
  for id: DeviceId, device in site.devices {
    invariant every done: DeviceId {
      lost.has(done) == (Int(done) < id and is_offline(patching, routes, cable_cut(cut), done))
    }

    switch = patching.switch_of(id)
    if device.kind.networks.any(network => not reach[network].reaches(switch)) { lost.push(id) }
  }

  lost
}

fn lost_with_lead(site: Site, owner: DeviceId) -> List<DeviceId> {
  claim every id: DeviceId { result.has(id) == hangs_on_lead(site, id, owner) }

  site.device_ids().filter(id => {
    id == owner
      or site.devices[id].kind.networks.any(network => site.networks[network].gateway == owner)
  })
}

spec fn agrees(
  paths: Paths,
  patching: Patching,
  routes: Routes,
  cut: CableId?,
  network: NetworkId,
) -> Bool {
  every device: DeviceId {
    if patching.sockets.get(:device(device)) is some(socket) {
      paths.reaches(socket.switch) == reaches_gateway(patching, routes, cut, device, network)
    }
  }
}

fn find_outages(patching: Patching, routes: Routes) -> Map<Cut, List<DeviceId>> {
  proved require lists_offline([], patching, routes, none)
  claim every cut: Cut { result.has(cut) == counts_as_cut(patching, cut) }
  claim every cut: Cut {
    if result.get(cut) is some(lost) { lists_offline(lost, patching, routes, cut) }
  }

  site = patching.site
  var outages = Map<Cut, List<DeviceId>>()
  for id: CableId, _ in site.cables {
    invariant every cut: Cut { outages.has(cut) == (cut is :cable(done) and Int(done) < id) }

    outages[:cable(id)] = offline_devices(patching, routes, id)
  }

  for id: DeviceId, device in site.devices {
    invariant every cut: Cut {
      outages.has(cut)
        == (counts_as_cut(patching, cut) and (cut is not :lead(done) or Int(done) < id))
    }

    if site.switches[patching.switch_of(id)].tent != device.tent {
      outages[:lead(id)] = lost_with_lead(site, id)
    }
  }

  outages
}

fn members_of(patching: Patching, id: NetworkId) -> Members {
  proved require is_complete(patching)
  claim are_members(result, patching, id)

  site = patching.site
  network = site.networks[id]
  home = patching.switch_of(network.gateway)
  if network.is_management { return Members { home, switches: site.switch_ids() } }

  users = site.device_ids().filter(user => site.devices[user].kind.networks.has(id))
  switches = users.map(user => patching.switch_of(user))
  prove every user in users { switches.has(patching.switch_of(user)) }
  prove every switch: SwitchId {
    if needs_network(patching, switch, id) { switches.has(switch) }
  }

  prove every switch in switches { needs_network(patching, switch, id) }
  Members { home, switches: Set.of(switches).keys() }
}

fn route_network(patching: Patching, id: NetworkId) -> Route {
  proved require is_complete(patching)
  claim if succeeds { is_route_for(result, patching, id) }

  site = patching.site
  members = members_of(patching, id)
  paths = search(site, site.cable_ids(), none, members.home)
  if members.switches.first_where(switch => not paths.reaches(switch)) is some(stranded) {
    need = "switch {site.switches[stranded].name} needs network {site.networks[id].name}"
    goal = "its gateway on switch {site.switches[members.home].name}"
    fail Unplannable {
      message: "{need}, but no chain of up to {max_hops} cables leads to {goal}",
      switches: [stranded],
    }
  }

  route(site, members)
}

// `held` has the ports that an earlier plan gave out.
pub fn Plan.new(site: Site, held: Map<Plug, Socket> = Map()) -> Plan {
  claim if succeeds {
    result.patching.site == site and keeps_in_place(result.patching, held)
  }

  patching = place(Frozen.of(site), held)
  var routes = Routes()
  for id: NetworkId, _ in site.networks { routes.push(route_network(patching, id)) }
  if not offline_devices(patching, routes, none).is_empty() {
    panic("a route reaches each switch that the cabling does")
  }

  outages = find_outages(patching, routes)
  Plan { patching, routes, outages }
}

pub fn Plan.site(self) -> read Site { @patching.site }

// The networks that a cable carries, in the order of the site file.
pub fn Plan.networks_on(self, cable: CableId) -> List<NetworkId> {
  // These are the lists that the outages were worked out from.
  claim every id: NetworkId {
    result.has(id) == (@routes.get(id) is some(route) and (route.main + route.backup).has(cable))
  }

  var networks = List<NetworkId>()
  for at, route in @routes.items {
    if route.main.has(cable) or route.backup.has(cable) { networks.push(NetworkId(at)) }
  }

  networks
}

// The networks that a port has to be set up for.
pub fn Plan.networks_at(self, socket: Socket) -> List<NetworkId> {
  match @patching.plugs.get(socket) {
    some(:device(id)) => @site().devices[id].kind.networks
    some(:cable(id, _)) => @networks_on(id)
    none => []
  }
}

// Both ends of a cable carry the same list of networks.
pub proof fn ends_agree(plan: Plan, cable: CableId) {
  require Int(cable) < plan.patching.site.cables.size
  claim plan.patching.sockets.get(:cable(cable, :from)) is some(from)
    and plan.patching.sockets.get(:cable(cable, :to)) is some(to)
    and plan.networks_at(from) == plan.networks_on(cable)
    and plan.networks_at(to) == plan.networks_on(cable)
}

pub fn Plan.lost_readers(self, cut: Cut) -> List<DeviceId> {
  // No card reader is left out of an outage.
  claim every id: DeviceId {
    result.has(id) == (@outages[cut].has(id) and @site().devices[id].kind.is_card_reader)
  }

  @outages[cut].filter(id => @site().devices[id].kind.is_card_reader)
}

pub fn Plan.lost_others(self, cut: Cut) -> List<DeviceId> {
  // This is the rest of the outage, so each device in it is on exactly one of the two lists.
  claim every id: DeviceId {
    result.has(id) == (@outages[cut].has(id) and not @site().devices[id].kind.is_card_reader)
  }

  @outages[cut].filter(id => not @site().devices[id].kind.is_card_reader)
}
