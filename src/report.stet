// The technician's summary of a plan. It ends with the cuts that no backup path covers, so that
// those stay on the screen.
import unicode
import ./change_wording { offline_warning, report_section }
import ./changes { Changes }
import ./patching { Socket }
import ./plan { Cut, Plan }
import ./site { CableId, DeviceId, SwitchId }
import ./wording { cable_end_name, cable_networks, cut_name, device_names, power_use }

pub fn write(plan: Plan, changes: Changes?) -> Text {
  [
    heading(plan),
    switch_table(plan),
    cable_table(plan),
    changes.map(listed => report_section(plan, listed)) else "",
    changes.map(listed => offline_warning(plan, listed)) else "",
    cuts_that_lose_others(plan),
    cuts_that_lose_readers(plan),
  ]
    .filter(section => not section.is_empty())
    .join("\n")
}

fn heading(plan: Plan) -> Text {
  site = plan.site()
  counts = [
    site.switches.size.with_noun("switch", "switches"),
    site.cables.size.with_noun("cable", "cables"),
    site.devices.size.with_noun("device", "devices"),
  ]
  "{site.title}: {counts.join(", ")}\n"
}

fn switch_table(plan: Plan) -> Text {
  site = plan.site()
  var rows: List<List<Text>> = [["Switch", "Tent", "Ports used", "Power used"]]
  for id: SwitchId, switch in site.switches {
    var used = 0
    for port in 0..switch.ports.size {
      if not plan.patching.is_free(Socket { switch: id, port }) { used += 1 }
    }

    tent = site.tents[switch.tent].name
    rows.push([switch.name, tent, "{used} of {switch.ports.size}", power_use(plan, id)])
  }

  unicode.format_table(rows, [])
}

fn cable_table(plan: Plan) -> Text {
  site = plan.site()
  if site.cables.is_empty() { return "" }
  var rows: List<List<Text>> = [["Cable", "From", "To", "Networks"]]
  for id: CableId, cable in site.cables {
    (from, to) = (cable_end_name(plan, id, :from), cable_end_name(plan, id, :to))
    rows.push([cable.name, from, to, cable_networks(plan, id)])
  }

  unicode.format_table(rows, [])
}

// Where a cable or a lead runs.
fn span(plan: Plan, cut: Cut) -> Text {
  site = plan.site()
  match cut {
    :cable(id) => {
      cable = site.cables[id]
      "{site.switches[cable.from.switch].name} to {site.switches[cable.to.switch].name}"
    }
    :lead(id) => {
      switch = site.switches[plan.patching.switch_of(id)]
      "tent {site.tents[site.devices[id].tent].name} to switch {switch.name}"
    }
  }
}

// A line for each cut that loses any of the devices that `lost` picks.
fn cut_lines(plan: Plan, lost: fn(Cut) -> List<DeviceId>) -> Text {
  var lines = ""
  for cut, _ in plan.outages {
    devices = lost(cut)
    if devices.is_empty() { continue }
    lines += "  {cut_name(plan, cut)} ({span(plan, cut)}): {device_names(plan, devices)}\n"
  }

  lines
}

fn cuts_that_lose_others(plan: Plan) -> Text {
  lines = cut_lines(plan, cut => plan.lost_others(cut))
  if lines.is_empty() { return "" }
  "Cutting one of these cables takes other equipment offline:\n{lines}"
}

fn cuts_that_lose_readers(plan: Plan) -> Text {
  if not plan.site().devices.any(device => device.kind.is_card_reader) {
    return "No device is marked as a card-reader.\n"
  }

  lines = cut_lines(plan, cut => plan.lost_readers(cut))
  if lines.is_empty() {
    return "Every card reader stays online if any one cable between tents or switches is cut.\n"
  }

  "WARNING: cutting one of these cables takes card readers offline, with no backup path:\n{lines}"
}
