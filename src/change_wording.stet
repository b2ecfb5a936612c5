// How the changes are put into words, in the report and on the tents' sheets.
import ./changes { Changes, Move, Relabel }
import ./earlier { Label }
import ./name_key { NameKey }
import ./patching { Plug }
import ./plan { Plan }
import ./site { TentId }
import ./wording { device_names, socket_name }

fn plug_name(plan: Plan, plug: Plug) -> Text {
  if plug is :device(id) { plan.site().devices[id].name } else { plug.describe(plan.site()) }
}

fn unplug_line(label: Label) -> Text {
  name: Text = match label.occupant {
    :device(device) => device
    :cable(cable, _, _) => "cable {cable}"
  }

  "unplug {name} from {label.switch} {label.port}"
}

fn move_line(plan: Plan, move: Move) -> Text {
  goal = socket_name(plan, plan.patching.socket_of(move.plug))
  "move {plug_name(plan, move.plug)} from {move.from.switch} {move.from.port} to {goal}"
}

fn plug_line(plan: Plan, plug: Plug) -> Text {
  "plug {plug_name(plan, plug)} into {socket_name(plan, plan.patching.socket_of(plug))}"
}

fn relabel_line(plan: Plan, relabel: Relabel) -> Text {
  plug = Plug.device(relabel.device)
  place = socket_name(plan, plan.patching.socket_of(plug))
  "relabel {relabel.old_name} as {plug_name(plan, plug)} at {place}"
}

fn section(lines: [Text]) -> Text { "Changes:\n{lines.map(line => "  {line}\n").join("")}" }

pub fn report_section(plan: Plan, changes: Changes) -> Text {
  site = plan.site()
  lines = changes.unplugs.map(label => unplug_line(label))
    + changes.moves.map(move => move_line(plan, move))
    + changes.plugs.map(plug => plug_line(plan, plug))
    + changes.relabels.map(relabel => relabel_line(plan, relabel))
    + changes.loads.map(id => "load {site.switches[id].name}")
    + changes.updates.keys().map(id => "update {site.switches[id].name}")
  if lines.is_empty() { "No changes.\n" } else { section(lines) }
}

// Nothing, if every card reader that keeps its port has a lasting path.
pub fn offline_warning(plan: Plan, changes: Changes) -> Text {
  if changes.readers_without_lasting_path.is_empty() { return "" }
  readers = device_names(plan, changes.readers_without_lasting_path)
  "WARNING: these card readers may go offline while the changes are made:\n  {readers}\n"
}

fn ends_up_in(plan: Plan, plug: Plug, tent: TentId) -> Bool {
  site = plan.site()
  site.switches[plan.patching.socket_of(plug).switch].tent == tent
    or (plug is :device(id) and site.devices[id].tent == tent)
}

fn was_in(changes: Changes, label: Label, tent: TentId) -> Bool {
  changes.tents.get(NameKey(label.switch)) == tent
}

// The lines that touch this tent's switches or devices, or nothing if there are none.
pub fn sheet_section(plan: Plan, changes: Changes, tent: TentId) -> Text {
  moves = changes.moves.filter(
    move => was_in(changes, move.from, tent) or ends_up_in(plan, move.plug, tent)
  )
  relabels = changes.relabels.filter(relabel => ends_up_in(plan, :device(relabel.device), tent))
  lines = changes.unplugs
      .filter(label => was_in(changes, label, tent))
      .map(label => unplug_line(label))
    + moves.map(move => move_line(plan, move))
    + changes.plugs.filter(plug => ends_up_in(plan, plug, tent)).map(plug => plug_line(plan, plug))
    + relabels.map(relabel => relabel_line(plan, relabel))
  if lines.is_empty() { "" } else { section(lines) }
}
