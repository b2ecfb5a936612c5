// A `was=` that's done may have been left in or be meant again, and the site file can't say which.
import ./earlier { Earlier, Identity }
import ./patching { Plug, Socket }
import ./port_settings { Link }
import ./renames { clash, done_names }
import ./renames_file
import ./replanning { Former }
import ./site { DeviceId, Site, Unplannable }
import ./switch_settings { device_link }

fn pinned_sockets(site: Site) -> Set<Socket> {
  ends = site.cables.flat_map(cable => [cable.from, cable.to])
  Set.of(
    ends.filter_map(end => Socket { switch: end.switch, port: try end.port })
      + site.devices.filter_map(device => Socket {
        switch: device.switches[0],
        port: try device.port,
      })
  )
}

// Whether the device would keep its port, networks and power if it were this earlier one.
fn is_undisturbed(
  site: Site,
  earlier: Earlier,
  pinned: Set<Socket>,
  id: DeviceId,
  former: Former,
) -> Bool {
  socket = former.socket else return false
  (device, port) = (site.devices[id], earlier.port_of(former.label))
  Plug.device(id).fits(site, socket)
    and (device.port == socket.port or not pinned.has(socket))
    and device_link(site, device) == Link { ..port.link, description: device.name }
    and device.kind.needs.power == (port.power else 0)
}

// Whether this earlier device could be had by taking each done `was=` on the way again, so that the
// last takes one that would otherwise be unplugged. That's so when names are passed along twice.
fn could_be_freed(former: Former, again: Map<DeviceId, Former>) -> Bool {
  var holder = former.plug, seen = Set<DeviceId>()
  while holder is some(:device(id)) and seen.add(id) {
    next = again.get(id) else return false
    holder = next.plug
  }

  holder is none
}

// Refuses the site if a `was=` stays done though taking it again would spare a live device, or if
// two that are done would both take one that's been given up.
pub fn check_doubts(site: Site, earlier: Earlier, formers: [Former]) {
  labeled = Map.of(formers, former => (former.label.identity(), former))
  again = Map.of_pairs(
    done_names(site, earlier).map((id, name) => (id, labeled[Identity.of_device(name)]))
  )
  as_matched = Map.of_pairs(formers.filter_map(former => (try former.plug, former)))
  pinned = pinned_sockets(site)
  for id, other in again {
    old_name = other.label.occupant.description()
    if not as_matched.has(:device(id))
        and other.plug is some(:device(rival))
        and again.get(rival) == other {
      fail clash(site, rival, id, old_name)
    }

    if not is_undisturbed(site, earlier, pinned, id, other) { continue }
    is_in_doubt = match as_matched.get(:device(id)) {
      some(own) => not is_undisturbed(site, earlier, pinned, id, own)
      none => could_be_freed(other, again)
    }

    if is_in_doubt {
      doubt = "device {site.devices[id].name} may or may not be the earlier plan's {old_name}"
      advice = "delete its row in {renames_file.file_name} if it is, or its was= if it isn't"
      fail Unplannable { message: "{doubt}: {advice}", switches: [] }
    }
  }
}
