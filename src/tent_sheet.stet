// The sheet that's printed for one tent's crew: what to plug in where, and what a cut would cost.
import unicode
import ./change_wording { sheet_section }
import ./changes { Changes }
import ./patching { Socket }
import ./plan { Plan }
import ./site { CableId, DeviceId, Side, SwitchId, TentId, show_watts }
import ./wording { cable_networks, cut_name, device_names, network_names, power_use, socket_name }

pub fn write(plan: Plan, changes: Changes?, tent: TentId) -> Text {
  site = plan.site()
  devices = site.device_ids().filter(id => site.devices[id].tent == tent)
  var sections: List<Text> = ["{site.tents[tent].title}\n{site.title}\n"]
  if changes is some(listed) { sections.push(sheet_section(plan, listed, tent)) }
  for switch in site.switches_in(tent) { sections.push(switch_section(plan, switch)) }
  sections += [
    cable_section(plan, tent),
    fed_from_elsewhere(plan, devices),
    cut_section(plan, devices),
  ]
  sections.filter(section => not section.is_empty()).join("\n")
}

// Such as "gate Gi0/4, in Main Gate".
fn whereabouts(plan: Plan, socket: Socket) -> Text {
  site = plan.site()
  "{socket_name(plan, socket)}, in {site.tents[site.switches[socket.switch].tent].title}"
}

fn device_cells(plan: Plan, id: DeviceId, socket: Socket) -> List<Text> {
  site = plan.site()
  device = site.devices[id]
  is_local = device.tent == site.switches[socket.switch].tent
  place = if is_local { "" } else { ", in {site.tents[device.tent].title}" }
  power = device.kind.needs.power
  [
    "{device.name} ({device.kind.name}{place})",
    if power > 0 { show_watts(power) } else { "" },
    network_names(plan, plan.networks_at(socket)),
  ]
}

fn switch_section(plan: Plan, id: SwitchId) -> Text {
  site = plan.site()
  switch = site.switches[id]
  var rows: List<List<Text>> = [["", "Port", "Plug in", "Power", "Networks"]], unused = 0
  for position, port in switch.ports {
    socket = Socket { switch: id, port: position }
    start: List<Text> = ["[ ]", port.name]
    match plan.patching.plugs.get(socket) {
      some(:device(device)) => rows.push(start + device_cells(plan, device, socket))
      some(:cable(cable, _)) => rows.push(start + ["cable {site.cables[cable].name}"])
      none => unused += 1
    }
  }

  heading = "Switch {switch.name} ({switch.model}), using {power_use(plan, id)}"
  footer = if unused > 0 { "All its other ports are switched off.\n" } else { "" }
  "{heading}\n{unicode.format_table(rows, [])}{footer}"
}

fn cable_section(plan: Plan, tent: TentId) -> Text {
  site = plan.site()
  var lines = ""
  for id: CableId, cable in site.cables {
    near =
      Side.all.first_where(side => site.switches[cable.end(side).switch].tent == tent) else continue
    here = socket_name(plan, plan.patching.socket_of(:cable(id, near)))
    there = whereabouts(plan, plan.patching.socket_of(:cable(id, near.opposite())))
    lines += "  {cable.name} ({cable.medium.name}) from {here} to {there}\n"
    lines += "    networks: {cable_networks(plan, id)}\n"
  }

  if lines.is_empty() { "" } else { "Cables\n{lines}" }
}

fn fed_from_elsewhere(plan: Plan, devices: [DeviceId]) -> Text {
  site = plan.site()
  var lines = ""
  for id in devices {
    socket = plan.patching.socket_of(:device(id))
    if site.switches[socket.switch].tent == site.devices[id].tent { continue }
    lines += "[ ]  {site.devices[id].name} to {whereabouts(plan, socket)}\n"
  }

  if lines.is_empty() { "" } else { "Devices that plug into another tent's switch\n{lines}" }
}

fn cut_section(plan: Plan, devices: [DeviceId]) -> Text {
  if devices.is_empty() { return "" }
  here = Set.of(devices)
  var lines = ""
  for cut, _ in plan.outages {
    readers = plan.lost_readers(cut).filter(device => here.has(device))
    others = plan.lost_others(cut).filter(device => here.has(device))
    if not readers.is_empty() {
      lines += "  {cut_name(plan, cut)}: CARD READERS go offline: {device_names(plan, readers)}\n"
    }

    if not others.is_empty() {
      lines += "  {cut_name(plan, cut)}: other equipment goes offline: {device_names(plan, others)}\n"
    }
  }

  if lines.is_empty() {
    return "Everything here stays online if any one cable between tents or switches is cut.\n"
  }

  "If one of these cables is cut, there's no backup path\n{lines}"
}
