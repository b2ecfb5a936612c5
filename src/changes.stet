// What has to be done on the ground to get from an earlier plan to this one.
import ./earlier { Earlier, Label }
import ./lasting { lasting_networks, readers_at_risk }
import ./matching { Former }
import ./patching { Patching, Plug }
import ./plan { Plan }
import ./site { DeviceId, Site, SwitchId, TentId }
import ./switch_settings { Settings }
import ./switch_update { action_for }
import ./wording { socket_name }

pub data Move { plug: Plug, from: Label }
pub data Relabel { device: DeviceId, old_name: Text }

// Each kind of change is in the order that it's listed in.
pub data Changes {
  unplugs: List<Label>,
  moves: List<Move>,
  plugs: List<Plug>,
  relabels: List<Relabel>,
  loads: List<SwitchId>,
  updates: Map<SwitchId, Text>,
  tents: Map<Text, TentId>,         // Whose crew sees to each switch, under its name in lower case.
  readers_at_risk: List<DeviceId>,  // They keep their ports, but may go offline meanwhile.
}

fn label_order(patching: Patching, plug: Plug) -> (Int, Int) {
  socket = patching.socket_of(plug)
  (Int(socket.switch), socket.port)
}

fn unplugs_of(formers: [Former]) -> List<Label> {
  claim every label: Label {
    result.has(label) == any former in formers { former.label == label and former.plug is none }
  }

  formers.filter(former => former.plug is none).map(former => former.label)
}

fn moves_of(patching: Patching, formers: [Former]) -> List<Move> {
  claim every move: Move {
    result.has(move) == any former in formers {
      former.label == move.from
        and former.plug == move.plug
        and patching.sockets.get(move.plug) != former.socket
    }
  }

  var moves = List<Move>()
  for former in formers {
    if former.plug is some(plug) and patching.sockets.get(plug) != former.socket {
      moves.push(Move { plug, from: former.label })
    }
  }

  moves.sorted_by(move => label_order(patching, move.plug))
}

fn plugs_of(patching: Patching, formers: [Former]) -> List<Plug> {
  claim every plug: Plug {
    result.has(plug)
      == (patching.sockets.has(plug) and every former in formers { former.plug != plug })
  }

  known = Set.of(formers.filter_map(former => former.plug))
  patching.sockets.keys()
    .filter(plug => not known.has(plug))
    .sorted_by(plug => label_order(patching, plug))
}

// The device is in the port that it had, under a name that differs by more than case.
spec fn needs_relabel(patching: Patching, former: Former, relabel: Relabel) -> Bool {
  device = patching.site.devices.get(Int(relabel.device)) else return false
  former.plug == Plug.device(relabel.device)
    and former.label.occupant == :device(relabel.old_name)
    and patching.sockets.get(:device(relabel.device)) == former.socket
    and not relabel.old_name.equals_no_case_ascii(device.name)
}

fn relabels_of(patching: Patching, formers: [Former]) -> List<Relabel> {
  claim every relabel: Relabel {
    result.has(relabel) == any former in formers { needs_relabel(patching, former, relabel) }
  }

  var relabels = List<Relabel>()
  for former in formers {
    if former.plug is some(:device(device))
        and former.label.occupant is :device(old_name)
        and patching.sockets.get(:device(device)) == former.socket
        and not old_name.equals_no_case_ascii(patching.site.devices[device].name) {
      relabels.push(Relabel { device, old_name })
    }
  }

  relabels.sorted_by(relabel => label_order(patching, :device(relabel.device)))
}

// A switch that's gone is left to the tent that it was in, if that's still there.
fn tents_of(earlier: Earlier, site: Site) -> Map<Text, TentId> {
  var tents = Map.of(site.switches, switch => (switch.name.lower_ascii(), switch.tent))
  for name, settings in earlier.switches {
    if not tents.has(name)
        and site.tents.find_where(tent => tent.name.equals_no_case_ascii(settings.tent))
          is some(at) {
      tents[name] = TentId(at)
    }
  }

  tents
}

pub fn Changes.new(earlier: Earlier, plan: Plan, formers: [Former]) -> Changes {
  // A crew that does just what's listed leaves nothing in a port that isn't set up for it,
  claim every former in formers {
    result.unplugs.has(former.label)
      or (former.plug is some(plug)
        and (plan.patching.sockets.get(plug) == former.socket
          or result.moves.has(Move { plug, from: former.label })))
  }

  // forgets nothing that's new,
  claim every plug, _ in plan.patching.sockets {
    result.plugs.has(plug) or any former in formers { former.plug == plug }
  }

  // and leaves no device under its old name.
  claim every former in formers {
    every relabel: Relabel {
      if needs_relabel(plan.patching, former, relabel) { result.relabels.has(relabel) }
    }
  }

  var loads = List<SwitchId>(), updates = Map<SwitchId, Text>()
  for id: SwitchId, switch in plan.site().switches {
    match earlier.settings_of(switch.name).map(before => action_for(before, Settings(plan, id))) {
      none | some(:load) => loads.push(id)
      some(:update(script)) => updates[id] = script
      some(:leave) => {}
    }
  }

  lasting = lasting_networks(earlier, plan, formers, loads)
  Changes {
    unplugs: unplugs_of(formers),
    moves: moves_of(plan.patching, formers),
    plugs: plugs_of(plan.patching, formers),
    relabels: relabels_of(plan.patching, formers),
    loads,
    updates,
    tents: tents_of(earlier, plan.site()),
    readers_at_risk: readers_at_risk(plan, lasting),
  }
}

fn plug_name(plan: Plan, plug: Plug) -> Text {
  if plug is :device(id) { plan.site().devices[id].name } else { plug.describe(plan.site()) }
}

fn unplug_line(label: Label) -> Text {
  name: Text = match label.occupant {
    :device(device) => device
    :cable(cable, _, _) => "cable {cable}"
  }

  "unplug {name} from {label.switch} {label.port}"
}

fn move_line(plan: Plan, move: Move) -> Text {
  goal = socket_name(plan, plan.patching.socket_of(move.plug))
  "move {plug_name(plan, move.plug)} from {move.from.switch} {move.from.port} to {goal}"
}

fn plug_line(plan: Plan, plug: Plug) -> Text {
  "plug {plug_name(plan, plug)} into {socket_name(plan, plan.patching.socket_of(plug))}"
}

fn relabel_line(plan: Plan, relabel: Relabel) -> Text {
  plug = Plug.device(relabel.device)
  place = socket_name(plan, plan.patching.socket_of(plug))
  "relabel {relabel.old_name} as {plug_name(plan, plug)} at {place}"
}

fn section(lines: [Text]) -> Text { "Changes:\n{lines.map(line => "  {line}\n").join("")}" }

pub fn Changes.report_section(self, plan: Plan) -> Text {
  site = plan.site()
  lines = @unplugs.map(label => unplug_line(label))
    + @moves.map(move => move_line(plan, move))
    + @plugs.map(plug => plug_line(plan, plug))
    + @relabels.map(relabel => relabel_line(plan, relabel))
    + @loads.map(id => "load {site.switches[id].name}")
    + @updates.keys().map(id => "update {site.switches[id].name}")
  if lines.is_empty() { "No changes.\n" } else { section(lines) }
}

fn ends_up_in(plan: Plan, plug: Plug, tent: TentId) -> Bool {
  site = plan.site()
  site.switches[plan.patching.socket_of(plug).switch].tent == tent
    or (plug is :device(id) and site.devices[id].tent == tent)
}

fn Changes.was_in(self, label: Label, tent: TentId) -> Bool {
  @tents.get(label.switch.lower_ascii()) == tent
}

// The lines that touch this tent's switches or devices, or nothing if there are none.
pub fn Changes.sheet_section(self, plan: Plan, tent: TentId) -> Text {
  moves = @moves.filter(move => @was_in(move.from, tent) or ends_up_in(plan, move.plug, tent))
  relabels = @relabels.filter(relabel => ends_up_in(plan, :device(relabel.device), tent))
  lines = @unplugs.filter(label => @was_in(label, tent)).map(label => unplug_line(label))
    + moves.map(move => move_line(plan, move))
    + @plugs.filter(plug => ends_up_in(plan, plug, tent)).map(plug => plug_line(plan, plug))
    + relabels.map(relabel => relabel_line(plan, relabel))
  if lines.is_empty() { "" } else { section(lines) }
}
