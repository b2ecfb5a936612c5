// Works out which of an earlier plan's devices each of the site's is. Names here are in lower case.
import ./earlier { Earlier }
import ./site { Device, DeviceId, Rename, Site, Unplannable }

fn own_name(device: Device) -> Text { device.name.lower_ascii() }

fn names_in(earlier: Earlier) -> Set<Text> {
  Set.of(earlier.labels.filter_map(label => {
    :device(name) = label.occupant else return none
    name.lower_ascii()
  }))
}

// The other device that this one's `was=` stands for, in a plan that has these names.
fn find_old_name(device: Device, names: Set<Text>) -> Text? {
  rename = try device.rename
  number = device.name[rename.name.size..]  // Such as "-2", or nothing without `count=`.
  numbered = "{rename.was}{number}"
  name = if number == "-1" and not names.has(numbered) { rename.was } else { numbered }
  if names.has(name) and name != own_name(device) { name } else { none }
}

// The renames that a later run would do again, because this site has another device of the old
// name. Its labels can't show that they're done, so its plan has to list them.
pub fn repeatable_renames(site: Site) -> Set<Rename> {
  names = Set.of(site.devices.map(device => own_name(device)))
  Set.of(
    site.devices
      .filter(device => find_old_name(device, names) is not none)
      .filter_map(device => device.rename)
  )
}

fn is_done(device: Device, earlier: Earlier) -> Bool {
  device.rename is some(rename) and earlier.renames_done.has(rename)
}

type Matching { devices: Map<Text, DeviceId> = Map(), matched: Set<DeviceId> = Set() }

fn Matching.pair_if_free(edit self, name: Str, id: DeviceId) {
  if not @devices.has(name) and @matched.add(id) { @devices[name] = id }
}

// A new `was=` outranks an own name, and that outranks a `was=` that's been done already.
pub fn devices_by_earlier_name(site: Site, earlier: Earlier) -> Map<Text, DeviceId> {
  names = names_in(earlier)
  var matching = Matching {}
  for id: DeviceId, device in site.devices {
    if find_old_name(device, names) is some(name) and not is_done(device, earlier) {
      matching.pair_if_free(name, id)
    }
  }

  for id: DeviceId, device in site.devices {
    if names.has(own_name(device)) { matching.pair_if_free(own_name(device), id) }
  }

  for id: DeviceId, device in site.devices {
    if find_old_name(device, names) is some(name) { matching.pair_if_free(name, id) }
  }

  matching.devices
}

// Only the technician knows which of two devices is the one that's plugged in.
pub fn check_renames(site: Site, earlier: Earlier) {
  (names, devices) = (names_in(earlier), devices_by_earlier_name(site, earlier))
  for id: DeviceId, device in site.devices {
    name = find_old_name(device, names) else continue
    if not is_done(device, earlier) and devices[name] != id {
      both = "devices {site.devices[devices[name]].name} and {device.name}"
      message = "{both} can't both be the earlier plan's {name}: change one's was="
      fail Unplannable { message, switches: [] }
    }
  }
}
