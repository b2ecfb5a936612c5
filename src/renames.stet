// Works out which of an earlier plan's devices each of the site's is. Names here are in lower case.
import ./earlier { Earlier }
import ./site { Device, DeviceId, Site, Unplannable }

fn own_name(device: Device) -> Text { device.name.lower_ascii() }

fn names_in(earlier: Earlier) -> Set<Text> {
  Set.of(earlier.labels.filter_map(label => {
    :device(name) = label.occupant else return none
    name.lower_ascii()
  }))
}

// The other device that this one's `was=` stands for, in a plan that has these names.
fn find_old_name(device: Device, names: Set<Text>) -> Text? {
  rename = try device.rename
  number = device.name[rename.name.size..]  // Such as "-2", or nothing without `count=`.
  numbered = "{rename.was}{number}"
  name = if number == "-1" and not names.has(numbered) { rename.was } else { numbered }
  if names.has(name) and name != own_name(device) { name } else { none }
}

// Each device's name in the earlier plan, if it's been renamed since.
fn old_names(site: Site, earlier: Earlier) -> List<Text?> {
  before = names_in(earlier)
  site.devices.map(device => find_old_name(device, before))
}

// Only the technician knows which of two devices is the one that's plugged in.
pub fn check_renames(site: Site, earlier: Earlier) {
  var heirs = Map<Text, Text>()
  for at, old_name in old_names(site, earlier) {
    name = old_name else continue
    device = site.devices[at].name
    if heirs.get(name) is some(other) {
      message =
        "devices {other} and {device} can't both be the earlier plan's {name}: change one's was="
      fail Unplannable { message, switches: [] }
    }

    heirs[name] = device
  }
}

// A `was=` outranks another device's own name, which makes that one new.
pub fn devices_by_earlier_name(site: Site, earlier: Earlier) -> Map<Text, DeviceId> {
  renamed = old_names(site, earlier)
  var devices = Map<Text, DeviceId>()
  for id: DeviceId, device in site.devices {
    if renamed[Int(id)] is some(name) {
      devices[name] = id
    } else if not devices.has(own_name(device)) {
      devices[own_name(device)] = id
    }
  }

  devices
}
