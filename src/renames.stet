// Works out which of an earlier plan's devices each of the site's is. Names here are in lower case.
import ./earlier { Earlier }
import ./site { Device, DeviceId, Rename, Site, Unplannable }

// The earlier device that a `was=` stands for. The technician may leave a `was=` in, so it's only
// new until a plan lists it as done.
pub type OldName = new(Text) | done(Text)

// The names of a plan's devices, and the renames that it lists as done.
pub data Roster { names: Set<Text>, done: Set<Rename> }

pub fn Roster.new(earlier: Earlier) -> Roster {
  names = earlier.labels.filter_map(label => {
    :device(name) = label.occupant else return none
    name.lower_ascii()
  })

  Roster { names: Set.of(names), done: earlier.renames_done }
}

// A `was=` that stands for its device's own name is never done, since it goes on saying which
// device that is.
pub fn Roster.old_name(self, device: Device) -> OldName? {
  name = try find_old_name(device, @names)
  is_listed = device.rename is some(rename) and @done.has(rename)
  if is_listed and name != own_name(device) { :done(name) } else { :new(name) }
}

pub fn own_name(device: Device) -> Text { device.name.lower_ascii() }

fn own_names(site: Site) -> Set<Text> { Set.of(site.devices.map(device => own_name(device))) }

// The device that this one's `was=` stands for, in a plan that has these names. It may be itself.
fn find_old_name(device: Device, names: Set<Text>) -> Text? {
  rename = try device.rename
  number = device.name[rename.name.size..]  // Such as "-2", or nothing without `count=`.
  numbered = "{rename.was}{number}"
  name = if number == "-1" and not names.has(numbered) { rename.was } else { numbered }
  if names.has(name) { name } else { none }
}

// Such as "reader" for reader-11, whether or not its number came from `count=`.
fn set_name(device: Device) -> Text? {
  (name, number) = device.name.cut_last('-')
  _ = try (try number).parse_digits(10)
  name.lower_ascii()
}

// The renames that a later run would do again, with this `count=` or any other, because this site
// has another device of the old name. Its labels can't show that they're done, so its plan has to
// list them.
pub fn repeatable_renames(site: Site) -> Set<Rename> {
  // With these listed, no `was=` renames anything in the site's own plan.
  claim every device in site.devices {
    roster = Roster { names: own_names(site), done: result }
    if roster.old_name(device) is some(:new(name)) { name == own_name(device) }
  }

  names = own_names(site)
  sets = Set.of(site.devices.filter_map(device => set_name(device)))
  Set.of(site.devices.filter_map(device => {
    rename = try device.rename
    names_other = find_old_name(device, names) is some(name) and name != own_name(device)
    names_other_set = rename.was != rename.name and sets.has(rename.was)
    if names_other or names_other_set { rename } else { none }
  }))
}

// The earlier device that each `was=` that's done would stand for, if it were taken again.
pub fn done_names(site: Site, earlier: Earlier) -> Map<DeviceId, Text> {
  roster = Roster(earlier)
  var found = Map<DeviceId, Text>()
  for id: DeviceId, device in site.devices {
    if roster.old_name(device) is some(:done(name)) { found[id] = name }
  }

  found
}

spec fn is_one_to_one(devices: Map<Text, DeviceId>) -> Bool {
  every name, id in devices {
    every other, same in devices { same != id or other == name }
  }
}

type Matching { devices: Map<Text, DeviceId> = Map(), matched: Set<DeviceId> = Set() }
  claim is_one_to_one(@devices)
  claim every id: DeviceId {
    @matched.has(id) == any _, paired in @devices { paired == id }
  }

fn Matching.pair_if_free(edit self, name: Str, id: DeviceId) {
  if not @devices.has(name) and @matched.add(id) { @devices[name] = id }
}

// No new `was=` is on this device or stands for its name, and no other device has that name.
spec fn is_left_alone(site: Site, roster: Roster, id: DeviceId) -> Bool {
  device = site.devices.get(Int(id)) else return false
  roster.old_name(device) is not some(:new(_)) and every at, other in site.devices {
    roster.old_name(other) != OldName.new(own_name(device))
      and (at == Int(id) or own_name(other) != own_name(device))
  }
}

// This and the next are about the site's first `count` devices.
spec fn follows_renames(
  devices: Map<Text, DeviceId>,
  site: Site,
  roster: Roster,
  count: Int,
) -> Bool {
  every at, device in site.devices {
    if at < count and roster.old_name(device) is some(:new(name)) {
      devices.get(name) is some(id)
        and site.devices.get(Int(id)) is some(heir)
        and roster.old_name(heir) == OldName.new(name)
    }
  }
}

spec fn keeps_own_names(
  devices: Map<Text, DeviceId>,
  site: Site,
  roster: Roster,
  count: Int,
) -> Bool {
  every id: DeviceId, device in site.devices {
    if Int(id) < count and roster.names.has(own_name(device)) and is_left_alone(site, roster, id) {
      devices.get(own_name(device)) == id
    }
  }
}

// A new `was=` outranks an own name, and that outranks a `was=` that's been done already.
pub fn devices_by_earlier_name(site: Site, earlier: Earlier) -> Map<Text, DeviceId> {
  // No device is taken for two earlier ones, which would leave one of them plugged in and unlisted.
  claim is_one_to_one(result)

  // A device is only taken for one that has its name, or that its `was=` stands for.
  claim every name, id in result {
    site.devices.get(Int(id)) is some(device)
      and (name == own_name(device) or name == find_old_name(device, Roster(earlier).names))
  }

  // An earlier device that a new `was=` stands for goes to one that has such a `was=`.
  claim follows_renames(result, site, Roster(earlier), site.devices.size)

  // A device goes by its own name, unless a new `was=` is about it or its name.
  claim keeps_own_names(result, site, Roster(earlier), site.devices.size)

  roster = Roster(earlier)
  var matching = Matching {}
  for id: DeviceId, device in site.devices {
    invariant every name, paired in matching.devices {
      site.devices.get(Int(paired)) is some(heir) and roster.old_name(heir) == OldName.new(name)
    }

    invariant follows_renames(matching.devices, site, roster, Int(id))

    if roster.old_name(device) is some(:new(name)) { matching.pair_if_free(name, id) }
  }

  for id: DeviceId, device in site.devices {
    invariant every name, paired in matching.devices {
      site.devices.get(Int(paired)) is some(heir)
        and (roster.old_name(heir) == OldName.new(name) or own_name(heir) == name)
    }

    invariant follows_renames(matching.devices, site, roster, site.devices.size)
    invariant keeps_own_names(matching.devices, site, roster, Int(id))

    if roster.names.has(own_name(device)) { matching.pair_if_free(own_name(device), id) }
  }

  for id: DeviceId, device in site.devices {
    invariant follows_renames(matching.devices, site, roster, site.devices.size)
    invariant keeps_own_names(matching.devices, site, roster, site.devices.size)

    if roster.old_name(device) is some(:done(name)) { matching.pair_if_free(name, id) }
  }

  matching.devices
}

// Only the technician knows which of two devices is the one that's plugged in.
pub fn clash(site: Site, first: DeviceId, second: DeviceId, old_name: Str) -> Unplannable {
  both = "devices {site.devices[first].name} and {site.devices[second].name}"
  message = "{both} can't both be the earlier plan's {old_name}: change one's was="
  Unplannable { message, switches: [] }
}

pub fn check_renames(site: Site, earlier: Earlier) {
  // Each new `was=` is obeyed, or the site is refused.
  claim succeeds == every id: DeviceId, device in site.devices {
    if Roster(earlier).old_name(device) is some(:new(name)) {
      devices_by_earlier_name(site, earlier).get(name) == id
    }
  }

  (roster, devices) = (Roster(earlier), devices_by_earlier_name(site, earlier))
  for id: DeviceId, device in site.devices {
    some(:new(name)) = roster.old_name(device) else continue
    if devices[name] != id { fail clash(site, devices[name], id, name) }
  }
}
