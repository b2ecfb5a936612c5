// What has to be done on the ground to get from an earlier plan to this one.
import ./earlier { Earlier, Label }
import ./lasting { lasting_networks, readers_without_lasting_path }
import ./matching { Former }
import ./name_key { NameKey, is_same_name }
import ./patching { Patching, Plug }
import ./plan { Plan }
import ./site { DeviceId, Site, SwitchId, TentId }
import ./switch_settings { Settings }
import ./switch_update { action_for }

pub data Move { plug: Plug, from: Label }
pub data Relabel { device: DeviceId, old_name: Text }

// Each kind of change is in the order that it's listed in.
pub data Changes {
  unplugs: List<Label>,
  moves: List<Move>,
  plugs: List<Plug>,
  relabels: List<Relabel>,
  loads: List<SwitchId>,
  updates: Map<SwitchId, Text>,
  tents: Map<NameKey, TentId>,                   // Whose crew sees to each switch.
  readers_without_lasting_path: List<DeviceId>,  // Of those that keep their ports.
}

fn label_order(patching: Patching, plug: Plug) -> (Int, Int) {
  socket = patching.socket_of(plug)
  (Int(socket.switch), socket.port)
}

fn unplugs_of(formers: [Former]) -> List<Label> {
  claim every label: Label {
    result.has(label) == any former in formers { former.label == label and former.plug is none }
  }

  formers.filter(former => former.plug is none).map(former => former.label)
}

fn moves_of(patching: Patching, formers: [Former]) -> List<Move> {
  claim every move: Move {
    result.has(move) == any former in formers {
      former.label == move.from
        and former.plug == move.plug
        and patching.sockets.get(move.plug) != former.socket
    }
  }

  var moves = List<Move>()
  for former in formers {
    if former.plug is some(plug) and not former.keeps_port(patching) {
      moves.push(Move { plug, from: former.label })
    }
  }

  moves.sorted_by(move => label_order(patching, move.plug))
}

fn plugs_of(patching: Patching, formers: [Former]) -> List<Plug> {
  claim every plug: Plug {
    result.has(plug)
      == (patching.sockets.has(plug) and every former in formers { former.plug != plug })
  }

  known = Set.of(formers.filter_map(former => former.plug))
  patching.sockets.keys()
    .filter(plug => not known.has(plug))
    .sorted_by(plug => label_order(patching, plug))
}

// The device is in the port that it had, under a name that differs by more than case.
spec fn needs_relabel(patching: Patching, former: Former, relabel: Relabel) -> Bool {
  device = patching.site.devices.get(Int(relabel.device)) else return false
  former.plug == Plug.device(relabel.device)
    and former.label.occupant == :device(relabel.old_name)
    and patching.sockets.get(:device(relabel.device)) == former.socket
    and not relabel.old_name.equals_no_case_ascii(device.name)
}

fn relabels_of(patching: Patching, formers: [Former]) -> List<Relabel> {
  claim every relabel: Relabel {
    result.has(relabel) == any former in formers { needs_relabel(patching, former, relabel) }
  }

  var relabels = List<Relabel>()
  for former in formers {
    if former.plug is some(:device(device))
        and former.label.occupant is :device(old_name)
        and former.keeps_port(patching)
        and not is_same_name(old_name, patching.site.devices[device].name) {
      relabels.push(Relabel { device, old_name })
    }
  }

  relabels.sorted_by(relabel => label_order(patching, :device(relabel.device)))
}

// A switch that's gone is left to the tent that it was in, if that's still there.
fn tents_of(earlier: Earlier, site: Site) -> Map<NameKey, TentId> {
  var tents = Map.of(site.switches, switch => (NameKey(switch.name), switch.tent))
  for name, settings in earlier.switches {
    if not tents.has(name)
        and site.tents.find_where(tent => is_same_name(tent.name, settings.tent)) is some(at) {
      tents[name] = TentId(at)
    }
  }

  tents
}

pub fn Changes.new(earlier: Earlier, plan: Plan, formers: [Former]) -> Changes {
  // A crew that does just what's listed leaves nothing in a port that isn't set up for it,
  claim every former in formers {
    result.unplugs.has(former.label)
      or (former.plug is some(plug)
        and (plan.patching.sockets.get(plug) == former.socket
          or result.moves.has(Move { plug, from: former.label })))
  }

  // forgets nothing that's new,
  claim every plug, _ in plan.patching.sockets {
    result.plugs.has(plug) or any former in formers { former.plug == plug }
  }

  // and leaves no device under its old name.
  claim every former in formers {
    every relabel: Relabel {
      if needs_relabel(plan.patching, former, relabel) { result.relabels.has(relabel) }
    }
  }

  var loads = List<SwitchId>(), updates = Map<SwitchId, Text>()
  for id: SwitchId, switch in plan.site().switches {
    match earlier.settings_of(switch.name).map(before => action_for(before, Settings(plan, id))) {
      none | some(:load) => loads.push(id)
      some(:update(script)) => updates[id] = script
      some(:leave) => {}
    }
  }

  lasting = lasting_networks(earlier, plan, formers, loads)
  Changes {
    unplugs: unplugs_of(formers),
    moves: moves_of(plan.patching, formers),
    plugs: plugs_of(plan.patching, formers),
    relabels: relabels_of(plan.patching, formers),
    loads,
    updates,
    tents: tents_of(earlier, plan.site()),
    readers_without_lasting_path: readers_without_lasting_path(plan, lasting),
  }
}
