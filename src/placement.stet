// Decides which switch each device goes on, and plugs everything in.
import ./packing { Item, Room, Shortage }
import ./patching { Patching, Plug, Socket, is_pinned, suits }
import ./paths { search }
import ./site {
  CableId, Device, DeviceId, Kind, Rating, Side, Site, SwitchId, Unplannable, show_watts,
}

pub spec fn is_complete(patching: Patching) -> Bool {
  has_every_cable(patching) and every id: DeviceId {
    if Int(id) < patching.site.devices.size { patching.sockets.has(:device(id)) }
  }
}

pub spec fn has_every_cable(patching: Patching) -> Bool {
  every id: CableId {
    if Int(id) < patching.site.cables.size {
      patching.sockets.has(:cable(id, :from)) and patching.sockets.has(:cable(id, :to))
    }
  }
}

// A plug with no pin of its own only leaves a port that still suits it for something that's pinned
// there, or for another that held the same port, as when a new spelling makes two ports one.
pub spec fn keeps_in_place(patching: Patching, held: Map<Plug, Socket>) -> Bool {
  every plug, socket in held { stays_if_it_can(patching, held, plug, socket) }
}

spec fn stays_if_it_can(
  patching: Patching,
  held: Map<Plug, Socket>,
  plug: Plug,
  socket: Socket,
) -> Bool {
  is_pinned(patching.site, plug)
    or not suits(patching.site, plug, socket)
    or (patching.plugs.get(socket) is some(holder)
      and (is_pinned(patching.site, holder) or held.get(holder) == socket))
}

// Whatever has the least choice is plugged in first. `held` has the ports that an earlier plan gave
// out, which only a pin outranks.
pub fn place(site: Frozen<Site>, held: Map<Plug, Socket> = Map()) -> Patching {
  // Every device, and each end of every cable, gets a port.
  claim if succeeds { result.site == site and is_complete(result) }
  claim if succeeds { keeps_in_place(result, held) }

  var patching = Patching(site)
  plug_in_pinned(edit patching)
  keep_held(edit patching, held)
  for id: CableId, cable in site.cables {
    invariant keeps_in_place(patching, held)
    invariant every done: CableId {
      if Int(done) < id {
        patching.sockets.has(:cable(done, :from)) and patching.sockets.has(:cable(done, :to))
      }
    }

    patching.plug_in(:cable(id, :from), cable.from.switch)
    patching.plug_in(:cable(id, :to), cable.to.switch)
  }

  for id: DeviceId, device in site.devices {
    invariant keeps_in_place(patching, held)

    if device.switches is [switch] { patching.plug_in(:device(id), switch) }
  }

  chosen = choose_switches(patching)
  for id: DeviceId, _ in site.devices {
    invariant patching.site == site and has_every_cable(patching) and keeps_in_place(patching, held)
    invariant every done: DeviceId {
      if Int(done) < id { patching.sockets.has(:device(done)) }
    }

    if not patching.sockets.has(:device(id)) { patching.plug_in(:device(id), chosen[id]) }
  }

  patching
}

fn plug_in_pinned(edit patching: Patching) {
  claim patching.site == old patching.site
  claim every plug, _ in patching.sockets {
    (old patching.sockets).has(plug) or is_pinned(patching.site, plug)
  }

  site = patching.site
  for id: CableId, cable in site.cables {
    for side in Side.all {
      end = cable.end(side)
      if end.port is not none { patching.plug_in(:cable(id, side), end.switch) }
    }
  }

  for id: DeviceId, device in site.devices {
    if device.port is not none { patching.plug_in(:device(id), device.switches[0]) }
  }
}

fn keep_held(edit patching: Patching, held: Map<Plug, Socket>) {
  proved require every plug, _ in patching.sockets { is_pinned(patching.site, plug) }
  claim patching.site == old patching.site
  claim if succeeds { keeps_in_place(patching, held) }

  for plug, socket in held {
    invariant patching.site == old patching.site
    invariant every done, place in patching.sockets {
      is_pinned(patching.site, done) or held.get(done) == place
    }

    invariant every done, place in held {
      _rest.has(done) or stays_if_it_can(patching, held, done, place)
    }

    patching.keep(plug, socket)
  }
}

// For each switch, the single cuts that would part it from a gateway's, or none if no cables lead
// there at all.
type Exposure = SideTable<SwitchId, List<CableId>?>

fn exposure_from(site: Site, home: SwitchId) -> Exposure {
  all = site.cable_ids()
  intact = search(site, all, none, home)
  switches = site.switch_ids()
  var exposure =
    Exposure.filled_by(switches, switch => if intact.reaches(switch) { [] } else { none })
  for cut in intact.cables_to(switches) {
    paths = search(site, all, cut, home)
    for switch in switches {
      if edit exposure[switch] is some(cuts) and not paths.reaches(switch) { cuts.push(cut) }
    }
  }

  exposure
}

// A switch, and the number of cuts that would take some device offline there.
data Candidate { switch: SwitchId, risk: Size }

// The switches from which a device could reach its gateways, with the least exposed first. A cut
// counts once however many networks it takes, which only settles a tie.
fn rank_switches(
  site: Site,
  device: Device,
  edit exposures: Map<SwitchId, Exposure>,
) -> List<Candidate> {
  var risks = device.switches.map(switch => (switch, List<CableId>()))
  for network in device.kind.networks {
    home = site.networks[network].home
    exposure = exposures.get_or_insert_by(home, () => exposure_from(site, home))
    risks = risks.filter_map(((switch, cuts)) => (switch, cuts + try exposure[switch]))
  }

  if risks.is_empty() {
    fail Unplannable {
      message: "device {device.name} can't reach its gateway from any switch in its tent",
      switches: device.switches,
    }
  }

  risks
    .sorted_by(((_, cuts)) => (Set.of(cuts).size, cuts.size))
    .map(((switch, cuts)) => Candidate { switch, risk: Set.of(cuts).size })
}

// A card reader wishes to be kept to the safest switches, or else to those and the next safest, and
// so on. It doesn't mind which of them it gets.
fn item_for(kind: Kind, ranked: [Candidate], switches: [SwitchId]) -> Item {
  rooms: List<Size> =
    ranked.map(each => switches.find(each.switch) else panic("a choice is within one tent"))
  var wishes = List<List<Size>>()
  for count in 1..ranked.size {
    if kind.is_card_reader and ranked[count].risk > ranked[count - 1].risk {
      wishes.push(rooms[..count])
    }
  }

  Item { needs: kind.needs, rooms, wishes }
}

fn room_on(patching: Patching, switch: SwitchId) -> Room {
  var free = List<Rating>()
  for port, offered in patching.site.switches[switch].ports {
    if patching.is_free(Socket { switch, port }) { free.push(offered.rating) }
  }

  Room(patching.spare_power[switch], free)
}

fn explain(shortage: Shortage) -> Text {
  match shortage {
    :ports(needs) =>
      "its switches run out of ports, and at least one more {needs.describe()} is needed"
    :power(needed, spare) =>
      "its devices need {show_watts(needed)}, and its switches have {show_watts(spare)} for them"
    :no_arrangement =>
      "no way of sharing its devices among its switches fits both their ports and their power"
    :gave_up => "its devices are too tight a fit to share out: add a switch, or choose for some of them with switch="
  }
}

// A switch for each device that isn't plugged in yet.
fn choose_switches(patching: Patching) -> Map<DeviceId, SwitchId> {
  site = patching.site
  waiting = site.device_ids().filter(id => not patching.sockets.has(:device(id)))
  var chosen = Map<DeviceId, SwitchId>(), exposures = Map<SwitchId, Exposure>()
  for tent, group in waiting.group_by(id => site.devices[id].tent) {
    // Card readers get first pick of the switches that have a backup path.
    devices = group.sorted_by(id => {
      kind = site.devices[id].kind
      (not kind.is_card_reader, -kind.needs.power.units)
    })

    switches = site.switches_in(tent)
    items = devices.map(id => {
      device = site.devices[id]
      item_for(device.kind, rank_switches(site, device, edit exposures), switches)
    })

    rooms = packing.pack(switches.map(switch => room_on(patching, switch)), items) catch shortage {
      fail Unplannable { message: "tent {site.tents[tent].name}: {explain(shortage)}", switches }
    }

    for at, id in devices { chosen[id] = switches[rooms[at]] }
  }

  chosen
}
