// What a `was=` stands for, and whether it's new or done.
import ./earlier { Earlier }
import ./name_key { NameKey }
import ./site { Device, Rename, Site }

// The earlier device that a `was=` stands for. The technician may leave a `was=` in, so it's only
// new until a plan lists it as done.
pub type OldName = new(NameKey) | done(NameKey)

// The names of a plan's devices, and the renames that it lists as done.
pub data Roster { names: Set<NameKey>, done: Set<Rename> }

pub fn Roster.new(earlier: Earlier) -> Roster {
  names = earlier.labels.filter_map(label => {
    :device(name) = label.occupant else return none
    NameKey(name)
  })

  Roster { names: Set.of(names), done: earlier.renames_done }
}

// A `was=` that stands for its device's own name is never done, since it goes on saying which
// device that is.
pub fn Roster.old_name(self, device: Device) -> OldName? {
  name = try find_old_name(device, @names)
  is_listed = device.rename is some(rename) and @done.has(rename)
  if is_listed and name != own_name(device) { :done(name) } else { :new(name) }
}

pub fn own_name(device: Device) -> NameKey { NameKey(device.name) }

fn own_names(site: Site) -> Set<NameKey> { Set.of(site.devices.map(device => own_name(device))) }

// The device that this one's `was=` stands for, in a plan that has these names. It may be itself.
fn find_old_name(device: Device, names: Set<NameKey>) -> NameKey? {
  rename = try device.rename
  number = device.name[rename.name.lower_case.size..]  // Such as "-2", or nothing without `count=`.
  numbered = NameKey("{rename.was.lower_case}{number}")
  name = if number == "-1" and not names.has(numbered) { rename.was } else { numbered }
  if names.has(name) { name } else { none }
}

// Such as "reader" for reader-11, whether or not its number came from `count=`.
fn set_name(device: Device) -> NameKey? {
  (name, number) = device.name.cut_last('-')
  _ = try (try number).parse_digits(10)
  NameKey(name)
}

// The renames that a later run would do again, with this `count=` or any other, because this site
// has another device of the old name. Its labels can't show that they're done, so its plan has to
// list them.
pub fn repeatable_renames(site: Site) -> Set<Rename> {
  // With these listed, no `was=` renames anything in the site's own plan.
  claim every device in site.devices {
    roster = Roster { names: own_names(site), done: result }
    if roster.old_name(device) is some(:new(name)) { name == own_name(device) }
  }

  names = own_names(site)
  sets = Set.of(site.devices.filter_map(device => set_name(device)))
  Set.of(site.devices.filter_map(device => {
    rename = try device.rename
    names_other = find_old_name(device, names) is some(name) and name != own_name(device)
    names_other_set = rename.was != rename.name and sets.has(rename.was)
    if names_other or names_other_set { rename } else { none }
  }))
}
