// What the choice of cables must never do to anyone. These are worded apart from the claims on
// Plan, so that they'd fail if those said the wrong thing. None of this is built.
part of plan

// Even if every cable carried this network, the cut would part the device from its gateway.
spec fn is_cut_off(patching: Patching, cut: CableId, device: DeviceId, id: NetworkId) -> Bool {
  network = patching.site.networks.get(Int(id)) else return false
  start = patching.sockets.get(:device(network.gateway)) else return false
  goal = patching.sockets.get(:device(device)) else return false
  not leads(patching.site, all_cables(patching.site), cut, start.switch, goal.switch, max_hops)
}

// A till never goes offline for want of a setting, but only for want of a cable.
pub proof fn only_cabling_is_to_blame(plan: Plan, cut: CableId, id: DeviceId) {
  require plan.outages.get(:cable(cut)) is some(lost) and lost.has(id)
  claim plan.patching.site.devices.get(Int(id)) is some(device)
    and any network in device.kind.networks { is_cut_off(plan.patching, cut, id, network) }

  prove every network in plan.patching.site.devices[Int(id)].kind.networks {
    reaches_gateway(plan.patching, plan.routes, cut, id, network)
      or is_cut_off(plan.patching, cut, id, network)
  } by {
    if plan.routes.get(network) is some(route)
        and plan.patching.sockets.get(:device(id)) is some(socket) {
      prove is_route_for(route, plan.patching, network)
      prove needs_network(plan.patching, socket.switch, network)
      prove survives(plan.patching.site, route.members, route.main + route.backup, cut)
    }
  }
}

// A till is never called safe while it, or a gateway that it needs, hangs on a lead between tents.
pub proof fn long_leads_are_reported(plan: Plan, id: DeviceId, owner: DeviceId, socket: Socket) {
  require plan.patching.site.devices.get(Int(id)) is some(till)
    and (owner == id or any network in till.kind.networks {
      plan.patching.site.networks.get(Int(network))?.gateway == owner
    })

  require plan.patching.sockets.get(:device(owner)) == socket
  require plan.patching.site.devices.get(Int(owner))?.tent
    != plan.patching.site.switches.get(Int(socket.switch))?.tent
  claim plan.outages.get(:lead(owner)) is some(lost) and lost.has(id)
}

// No other cable goes to this switch.
spec fn is_only_cable(site: Site, only: CableId, switch: SwitchId) -> Bool {
  every id: CableId {
    if site.cables.get(Int(id)) is some(cable) {
      (cable.from.switch == switch or cable.to.switch == switch) == (id == only)
    }
  }
}

// A network, such as the card readers', is never sent down a dead end to a switch that has no use
// for it.
pub proof fn stays_out_of_dead_ends(plan: Plan, id: NetworkId, cable: CableId, switch: SwitchId) {
  require Int(cable) < plan.patching.site.cables.size
  require is_only_cable(plan.patching.site, cable, switch)
  require not needs_network(plan.patching, switch, id)
  require plan.patching.site.networks.get(Int(id)) is some(network)
    and plan.patching.sockets.get(:device(network.gateway))?.switch != switch
  claim not plan.networks_on(cable).has(id)

  spec site = plan.patching.site
  spec route = plan.routes.items[Int(id)]
  spec cables = route.main + route.backup
  spec others = cables.filter(each => each != cable)
  prove is_route_for(route, plan.patching, id)
  prove every hops in 0..=max_hops {
    every goal in route.members.switches {
      if leads(site, route.main, none, route.members.home, goal, hops) {
        leads(site, others, none, route.members.home, goal, hops)
      }
    }
  } by {
    still_leads(site, route.main, none, cables, none, route.members.home, hops)
    skips_dead_end(site, cables, none, route.members.home, cable, switch, hops)
  }

  // Without this cable, the paths are as short and the same cuts are covered.
  prove is_direct(site, route.members, others)
  prove every cut: CableId { survives(site, route.members, others, cut) } by {
    skips_dead_end(site, cables, cut, route.members.home, cable, switch, max_hops)
  }

  // So the other cables are enough, and a route has no cable to spare.
  prove not is_needed(site, route.members, cables, cable)
}

// A chain that goes into a dead end has to come back the same way, so it can do without it.
proof fn skips_dead_end(
  site: Site,
  cables: [CableId],
  cut: CableId?,
  start: SwitchId,
  only: CableId,
  end: SwitchId,
  hops: Int,
) {
  require Int(only) < site.cables.size, is_only_cable(site, only, end), start != end
  claim every goal: SwitchId {
    if goal != end and leads(site, cables, cut, start, goal, hops) {
      leads(site, cables.filter(each => each != only), cut, start, goal, hops)
    }
  }

  claim if leads(site, cables, cut, start, end, hops) {
    every goal in [site.cables[Int(only)].from.switch, site.cables[Int(only)].to.switch] {
      goal == end or leads(site, cables.filter(each => each != only), cut, start, goal, hops)
    }
  }

  decreases max(hops, 0)

  if hops > 0 {
    skips_dead_end(site, cables, cut, start, only, end, hops - 1)
  }
}
