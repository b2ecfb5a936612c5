// Works out which of an earlier plan's devices each of the site's is. Names here are in lower case.
import ./earlier { Earlier }
import ./site { Device, DeviceId, Rename, Site, Unplannable }

fn own_name(device: Device) -> Text { device.name.lower_ascii() }

fn own_names(site: Site) -> Set<Text> { Set.of(site.devices.map(device => own_name(device))) }

fn names_in(earlier: Earlier) -> Set<Text> {
  Set.of(earlier.labels.filter_map(label => {
    :device(name) = label.occupant else return none
    name.lower_ascii()
  }))
}

// The device that this one's `was=` stands for, in a plan that has these names. It may be itself.
fn find_old_name(device: Device, names: Set<Text>) -> Text? {
  rename = try device.rename
  number = device.name[rename.name.size..]  // Such as "-2", or nothing without `count=`.
  numbered = "{rename.was}{number}"
  name = if number == "-1" and not names.has(numbered) { rename.was } else { numbered }
  if names.has(name) { name } else { none }
}

// Such as "reader" for reader-11, whether or not its number came from `count=`.
fn set_name(device: Device) -> Text? {
  (name, number) = device.name.cut_last('-')
  _ = try (try number).parse_digits(10)
  name.lower_ascii()
}

// The renames that a later run would do again, with this `count=` or any other, because this site
// has another device of the old name. Its labels can't show that they're done, so its plan has to
// list them.
pub fn repeatable_renames(site: Site) -> Set<Rename> {
  // With these listed, no `was=` renames anything in the site's own plan.
  claim every device in site.devices {
    if pending_name(device, own_names(site), result) is some(name) { name == own_name(device) }
  }

  names = own_names(site)
  sets = Set.of(site.devices.filter_map(device => set_name(device)))
  Set.of(site.devices.filter_map(device => {
    rename = try device.rename
    names_other = find_old_name(device, names) is some(name) and name != own_name(device)
    names_other_set = rename.was != rename.name and sets.has(rename.was)
    if names_other or names_other_set { rename } else { none }
  }))
}

// The earlier device that this one's `was=` stands for, unless that's been done already. One
// that stands for the device's own name is never done, since it goes on saying which device it is.
fn pending_name(device: Device, names: Set<Text>, done: Set<Rename>) -> Text? {
  name = try find_old_name(device, names)
  is_done = device.rename is some(rename) and done.has(rename) and name != own_name(device)
  if is_done { none } else { name }
}

// The earlier device that each `was=` that's done would stand for, if it were taken again.
pub fn done_names(site: Site, earlier: Earlier) -> Map<DeviceId, Text> {
  names = names_in(earlier)
  var found = Map<DeviceId, Text>()
  for id: DeviceId, device in site.devices {
    name = find_old_name(device, names) else continue
    if pending_name(device, names, earlier.renames_done) is none { found[id] = name }
  }

  found
}

spec fn is_one_to_one(devices: Map<Text, DeviceId>) -> Bool {
  every name, id in devices {
    every other, same in devices { same != id or other == name }
  }
}

type Matching { devices: Map<Text, DeviceId> = Map(), matched: Set<DeviceId> = Set() }
  claim is_one_to_one(@devices)
  claim every id: DeviceId {
    @matched.has(id) == any _, paired in @devices { paired == id }
  }

fn Matching.pair_if_free(edit self, name: Str, id: DeviceId) {
  if not @devices.has(name) and @matched.add(id) { @devices[name] = id }
}

// No new `was=` is on this device or stands for its name, and no other device has that name.
spec fn is_left_alone(site: Site, names: Set<Text>, done: Set<Rename>, id: DeviceId) -> Bool {
  device = site.devices.get(Int(id)) else return false
  pending_name(device, names, done) is none and every at, other in site.devices {
    pending_name(other, names, done) != own_name(device)
      and (at == Int(id) or own_name(other) != own_name(device))
  }
}

// This and the next are about the site's first `count` devices.
spec fn follows_renames(
  devices: Map<Text, DeviceId>,
  site: Site,
  names: Set<Text>,
  done: Set<Rename>,
  count: Int,
) -> Bool {
  every at, device in site.devices {
    if at < count and pending_name(device, names, done) is some(name) {
      devices.get(name) is some(id)
        and site.devices.get(Int(id)) is some(heir)
        and pending_name(heir, names, done) == name
    }
  }
}

spec fn keeps_own_names(
  devices: Map<Text, DeviceId>,
  site: Site,
  names: Set<Text>,
  done: Set<Rename>,
  count: Int,
) -> Bool {
  every id: DeviceId, device in site.devices {
    if Int(id) < count and names.has(own_name(device)) and is_left_alone(site, names, done, id) {
      devices.get(own_name(device)) == id
    }
  }
}

// A new `was=` outranks an own name, and that outranks a `was=` that's been done already.
pub fn devices_by_earlier_name(site: Site, earlier: Earlier) -> Map<Text, DeviceId> {
  // No device is taken for two earlier ones, which would leave one of them plugged in and unlisted.
  claim is_one_to_one(result)

  // A device is only taken for one that has its name, or that its `was=` stands for.
  claim every name, id in result {
    site.devices.get(Int(id)) is some(device)
      and (name == own_name(device) or name == find_old_name(device, names_in(earlier)))
  }

  // An earlier device that a new `was=` stands for goes to one that has such a `was=`.
  claim follows_renames(result, site, names_in(earlier), earlier.renames_done, site.devices.size)

  // A device goes by its own name, unless a new `was=` is about it or its name.
  claim keeps_own_names(result, site, names_in(earlier), earlier.renames_done, site.devices.size)

  (names, done) = (names_in(earlier), earlier.renames_done)
  var matching = Matching {}
  for id: DeviceId, device in site.devices {
    invariant every name, paired in matching.devices {
      site.devices.get(Int(paired)) is some(heir) and pending_name(heir, names, done) == name
    }

    invariant follows_renames(matching.devices, site, names, done, Int(id))

    if pending_name(device, names, done) is some(name) { matching.pair_if_free(name, id) }
  }

  for id: DeviceId, device in site.devices {
    invariant every name, paired in matching.devices {
      site.devices.get(Int(paired)) is some(heir)
        and (pending_name(heir, names, done) == name or own_name(heir) == name)
    }

    invariant follows_renames(matching.devices, site, names, done, site.devices.size)
    invariant keeps_own_names(matching.devices, site, names, done, Int(id))

    if names.has(own_name(device)) { matching.pair_if_free(own_name(device), id) }
  }

  for id: DeviceId, device in site.devices {
    invariant follows_renames(matching.devices, site, names, done, site.devices.size)
    invariant keeps_own_names(matching.devices, site, names, done, site.devices.size)

    if find_old_name(device, names) is some(name) { matching.pair_if_free(name, id) }
  }

  matching.devices
}

// Only the technician knows which of two devices is the one that's plugged in.
pub fn clash(site: Site, first: DeviceId, second: DeviceId, old_name: Str) -> Unplannable {
  both = "devices {site.devices[first].name} and {site.devices[second].name}"
  message = "{both} can't both be the earlier plan's {old_name}: change one's was="
  Unplannable { message, switches: [] }
}

pub fn check_renames(site: Site, earlier: Earlier) {
  // Each new `was=` is obeyed, or the site is refused.
  claim succeeds == every id: DeviceId, device in site.devices {
    if pending_name(device, names_in(earlier), earlier.renames_done) is some(name) {
      devices_by_earlier_name(site, earlier).get(name) == id
    }
  }

  (names, devices) = (names_in(earlier), devices_by_earlier_name(site, earlier))
  for id: DeviceId, device in site.devices {
    name = pending_name(device, names, earlier.renames_done) else continue
    if devices[name] != id { fail clash(site, devices[name], id, name) }
  }
}
