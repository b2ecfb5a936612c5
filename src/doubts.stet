// A `was=` that's done may have been left in or be meant again, and the site file can't say which.
import ./earlier { Earlier, Identity }
import ./matching { Former, Matching }
import ./patching { Plug, Socket }
import ./plan_folder
import ./port_settings { Link }
import ./site { DeviceId, Site, Unplannable }
import ./switch_settings { device_link }

// The two ways to read each `was=` that's done.
pub type Doubts {
  if_left_in: Map<DeviceId, Former>,      // Which earlier device each one is, unless it's new.
  if_meant_again: Map<DeviceId, Former>,  // Which it would be if its `was=` were taken again.
  pinned: Set<Socket>,
}

pub fn Doubts.new(site: Site, matching: Matching, formers: [Former]) -> Doubts {
  by_identity = Map.of(formers, former => (former.label.identity(), former))
  if_left_in = formers.filter_map(former => {
    some(:device(id)) = former.plug else return none
    if matching.done.has(id) { (id, former) } else { none }
  })

  if_meant_again = matching.done.map((id, name) => (id, by_identity[Identity.device(name)]))
  Doubts {
    if_left_in: Map.of_pairs(if_left_in),
    if_meant_again: Map.of_pairs(if_meant_again),
    pinned: pinned_sockets(site),
  }
}

fn pinned_sockets(site: Site) -> Set<Socket> {
  ends = site.cables.flat_map(cable => [cable.from, cable.to])
  Set.of(
    ends.filter_map(end => Socket { switch: end.switch, port: try end.port })
      + site.devices.filter_map(device => Socket {
        switch: device.switches[0],
        port: try device.port,
      })
  )
}

// Whether the device would keep its port, networks and power if it were this earlier one.
fn Doubts.is_undisturbed(self, site: Site, earlier: Earlier, id: DeviceId, former: Former) -> Bool {
  socket = former.socket else return false
  (device, port) = (site.devices[id], earlier.port_of(former.label))
  Plug.device(id).fits(site, socket)
    and (device.port == socket.port or not @pinned.has(socket))
    and device_link(site, device) == Link { ..port.link, description: device.name }
    and device.kind.needs.power == (port.power else 0)
}

// Whether this earlier device could be had by taking each done `was=` on the way again, so that the
// last takes one that would otherwise be unplugged. That's so when names are passed along twice.
fn Doubts.could_be_freed(self, former: Former) -> Bool {
  var holder = former.plug, seen = Set<DeviceId>()
  while holder is some(:device(id)) and seen.add(id) {
    next = @if_meant_again.get(id) else return false
    holder = next.plug
  }

  holder is none
}

// Refuses the site if this device's `was=` stays done though taking it again would spare a live
// device.
pub fn Doubts.check(self, site: Site, earlier: Earlier, id: DeviceId) {
  meant = @if_meant_again[id]
  if not @is_undisturbed(site, earlier, id, meant) { return }
  is_in_doubt = match @if_left_in.get(id) {
    some(matched) => not @is_undisturbed(site, earlier, id, matched)
    none => @could_be_freed(meant)
  }

  if is_in_doubt {
    old_name = meant.label.occupant.description()
    doubt = "device {site.devices[id].name} may or may not be the earlier plan's {old_name}"
    advice = "delete its row in {plan_folder.renames_done} if it is, or its was= if it isn't"
    fail Unplannable { message: "{doubt}: {advice}", switches: [] }
  }
}
