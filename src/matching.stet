// Works out which of the site's plugs and ports each of an earlier plan's labels stands for.
import ./earlier { Earlier, Identity, Label }
import ./name_key { NameKey }
import ./patching { Patching, Plug, Socket }
import ./port_names { is_same_port }
import ./renames { OldName, Roster, own_name }
import ./site { CableId, DeviceId, Side, Site, SwitchId, Unplannable }

// An earlier label, with what it stands for in the site as it is now. Either part may be gone.
pub data Former { label: Label, plug: Plug?, socket: Socket? }

// Whether its plug is still in the site, and has the same port in this patching.
pub fn Former.keeps_port(self, patching: Patching) -> Bool {
  @plug is some(plug) and patching.sockets.get(plug) == @socket
}

// `devices` has the device that each earlier one is now, under its earlier name. `done` has the
// name that each `was=` that's done stands for, in the order of the site file.
pub type Matching {
  pub readonly devices: Map<NameKey, DeviceId> = Map(),
  pub readonly done: Map<DeviceId, NameKey> = Map(),
  matched: Set<DeviceId> = Set(),
}
  // No device is taken for two earlier ones, which would leave one of them plugged in and unlisted.
  claim every name, id in @devices {
    every other, same in @devices { same != id or other == name }
  }

  claim every id: DeviceId {
    @matched.has(id) == any _, paired in @devices { paired == id }
  }

fn Matching.pair_if_free(edit self, name: NameKey, id: DeviceId) {
  if not @devices.has(name) and @matched.add(id) { @devices[name] = id }
}

// The device has a new `was=` that stands for this name.
spec fn is_renamed_from(site: Site, roster: Roster, id: DeviceId, name: NameKey) -> Bool {
  site.devices.get(Int(id)) is some(device) and roster.old_name(device) == OldName.new(name)
}

spec fn has_new_rivals(site: Site, roster: Roster) -> Bool {
  any id: DeviceId, device in site.devices {
    roster.old_name(device) is some(:new(name))
      and any other: DeviceId { other != id and is_renamed_from(site, roster, other, name) }
  }
}

// No new `was=` is on this device or stands for its name, and no other device has that name.
spec fn is_left_alone(site: Site, roster: Roster, id: DeviceId) -> Bool {
  device = site.devices.get(Int(id)) else return false
  roster.old_name(device) is not some(:new(_)) and every at, other in site.devices {
    roster.old_name(other) != OldName.new(own_name(device))
      and (at == Int(id) or own_name(other) != own_name(device))
  }
}

// This and the next are about the site's first `count` devices.
spec fn follows_renames(matching: Matching, site: Site, roster: Roster, count: Int) -> Bool {
  every id: DeviceId, device in site.devices {
    if Int(id) < count and roster.old_name(device) is some(:new(name)) {
      matching.devices.get(name) == id
    }
  }
}

spec fn keeps_own_names(matching: Matching, site: Site, roster: Roster, count: Int) -> Bool {
  every id: DeviceId, device in site.devices {
    if Int(id) < count and roster.names.has(own_name(device)) and is_left_alone(site, roster, id) {
      matching.devices.get(own_name(device)) == id
    }
  }
}

// A new `was=` outranks an own name, and that outranks a `was=` that's done.
pub fn Matching.new(site: Site, roster: Roster) -> Matching {
  // The site is refused just if two new `was=` stand for one earlier device.
  claim fails == has_new_rivals(site, roster)

  // Otherwise each is obeyed,
  claim if succeeds { follows_renames(result, site, roster, site.devices.size) }

  // a device goes by its own name, unless a new `was=` is about it or its name,
  claim if succeeds { keeps_own_names(result, site, roster, site.devices.size) }

  // and a device is only taken for one that has its name, or that its `was=` stands for.
  claim if succeeds {
    every name, id in result.devices {
      site.devices.get(Int(id)) is some(device)
        and (name == own_name(device)
          or roster.old_name(device) == OldName.new(name)
          or roster.old_name(device) == OldName.done(name))
    }
  }

  var matching = Matching {}, done = Map<DeviceId, NameKey>()
  for id: DeviceId, device in site.devices {
    invariant every name, paired in matching.devices {
      Int(paired) < id and is_renamed_from(site, roster, paired, name)
    }

    invariant every listed, name in done {
      site.devices.get(Int(listed)) is some(heir) and roster.old_name(heir) == OldName.done(name)
    }

    invariant follows_renames(matching, site, roster, Int(id))

    match roster.old_name(device) {
      some(:new(name)) => {
        if matching.devices.get(name) is some(rival) {
          fail clash(site, rival, id, name.lower_case)
        }

        matching.pair_if_free(name, id)
      }
      some(:done(name)) => done[id] = name
      none => {}
    }
  }

  for id: DeviceId, device in site.devices {
    invariant every name, paired in matching.devices {
      is_renamed_from(site, roster, paired, name)
        or (site.devices.get(Int(paired)) is some(heir) and own_name(heir) == name)
    }

    invariant follows_renames(matching, site, roster, site.devices.size)
    invariant keeps_own_names(matching, site, roster, Int(id))

    name = own_name(device)
    if roster.names.has(name) { matching.pair_if_free(name, id) }
  }

  for id, name in done {
    invariant follows_renames(matching, site, roster, site.devices.size)
    invariant keeps_own_names(matching, site, roster, site.devices.size)

    matching.pair_if_free(name, id)
  }

  matching.done = done
  matching
}

// Refuses the site if this device is only new because another `was=` that's done got there first.
pub fn Matching.check_no_rival(self, site: Site, earlier: Earlier, id: DeviceId) {
  name = @done[id]
  if not @matched.has(id) and @devices.get(name) is some(rival) and @done.get(rival) == name {
    fail clash(site, rival, id, earlier.spelling_of(name))
  }
}

// Only the technician knows which of two devices is the one that's plugged in.
fn clash(site: Site, first: DeviceId, second: DeviceId, old_name: Str) -> Unplannable {
  both = "devices {site.devices[first].name} and {site.devices[second].name}"
  message = "{both} can't both be the earlier plan's {old_name}: change one's was="
  Unplannable { message, switches: [] }
}

fn Matching.plugs_by_identity(self, site: Site) -> Map<Identity, Plug> {
  var plugs = Map<Identity, Plug>()
  for name, id in @devices { plugs[:device(name)] = :device(id) }
  for id: CableId, cable in site.cables {
    for side in Side.all {
      switch = site.switches[cable.end(side).switch]
      plugs[Identity.of_cable_end(cable.name, switch.name)] = :cable(id, side)
    }
  }

  plugs
}

fn find_socket(site: Site, switches: Map<NameKey, SwitchId>, label: Label) -> Socket? {
  switch = try switches.get(NameKey(label.switch))
  ports = site.switches[switch].ports

  // Comparing spellings is slow, and they seldom change.
  port = ports.find_where(each => each.name == label.port)
    else try ports.find_where(each => is_same_port(each.name, label.port))
  Socket { switch, port }
}

pub fn Matching.locate(self, site: Site, labels: [Label]) -> List<Former> {
  plugs = @plugs_by_identity(site)
  switches = Map.of(site.switch_ids(), id => (NameKey(site.switches[id].name), id))
  labels.map(label => Former {
    label,
    plug: plugs.get(label.identity()),
    socket: find_socket(site, switches, label),
  })
}
