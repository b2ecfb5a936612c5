import ./samples { readers, recorded }
import ./site_file

pub fn formers_of(site: Site, earlier: Earlier) -> List<Former> {
  Matching(site, Roster(earlier)).locate(site, earlier.labels)
}

// What each device but the router was called in a plan of `before`, or "new".
fn origins(before: Str, after: Str) -> Text {
  site = site_file.parse(readers(after))
  earlier = recorded(readers(before))
  matching = Matching(site, Roster(earlier)) catch e { return e.message }
  known = site_file.parse(readers(before)).devices.map(device => device.name)
  site.device_ids()[..site.devices.size - 1]
    .map(id => known.first_where(name => matching.devices.get(NameKey(name)) == id) else "new")
    .join(" ")
}

test "a device is the one that its was= names, ignoring case" {
  expect origins("Spare, b", "cider was=sPARE, b") == "Spare b"
  expect origins("reader count=3", "box was=reader-2, reader-3") == "reader-2 reader-3"
}

test "a counted set is renamed number by number" {
  expect origins("reader count=2", "till count=3 was=reader") == "reader-1 reader-2 new"
  expect origins("reader count=2", "till count=1 was=reader") == "reader-1"
  expect origins("reader-11, reader", "till count=11 was=reader")
    == "reader {"new ".repeat(9)}reader-11"
}

test "the first of a set was the plain old name, unless the old name had a first too" {
  expect origins("desk", "desk count=2 was=desk") == "desk new"
  expect origins("desk, desk-2", "phone count=2 was=desk") == "desk desk-2"
  expect origins("desk, desk-1", "phone count=2 was=desk") == "desk-1 new"
  expect origins("desk, desk-1", "desk count=2 was=desk, desk") == "desk-1 new desk"
}

test "without count=, a number is just part of a name" {
  expect origins("reader count=1", "till was=reader") == "new"
  expect origins("reader, reader-1", "till-1 was=reader") == "reader"
  expect origins("reader", "till was=reader-1") == "new"
}

test "a device goes by its own name if the earlier plan lacks the old one" {
  expect origins("desk", "desk was=hotline, crepes was=waffles") == "desk new"
  expect origins("reader-1, till-2", "till count=3 was=reader") == "reader-1 till-2 new"
}

test "a was= outranks an own name, in either order" {
  expect origins("spare", "cider was=spare, spare") == "spare new"
  expect origins("spare", "spare, cider was=spare") == "new spare"
  expect origins("cider, spare", "cider was=spare") == "spare"
}

test "names may be swapped, or passed along" {
  expect origins("a, b", "a was=b, b was=a") == "b a"
  expect origins("a, b", "b was=a, c was=b") == "a b"
  expect origins("a, b", "c was=b, b was=a") == "b a"
}

test "two devices can't have been the same one, unless the earlier plan lacks it" {
  expect origins("reader count=2", "till count=2 was=reader, Box was=READER-2")
    == "devices till-2 and Box can't both be the earlier plan's reader-2: change one's was="
  expect origins("x", "a was=x, b count=2 was=x").starts_with("devices a and b-1 can't both be")
  expect origins("x", "x was=x, b was=x").starts_with("devices x and b can't both be")
  expect origins("a", "a was=x, b was=x") == "a new"
}

test "two sets can't have been the same one, even if one's was= was left in" {
  wifi = "wifi count=2 was=wifi"
  expect origins(wifi, "{wifi}, foh count=2 was=wifi")
    .starts_with("devices wifi-1 and foh-1 can't both be")
}

test "a was= that's left in isn't done again" {
  (devices, names) = each(
    ("cider was=spare, spare", "cider spare"),
    ("a was=b, b was=a", "a b"),
    ("b was=a, c was=b", "b c"),
    ("till count=2 was=reader, reader", "till-1 till-2 reader"),
    ("r count=2 was=r-1, r-1-1", "r-1 r-2 r-1-1"),
  )
  expect origins(devices, devices) == names
}

test "a was= stays done when the device that has the old name is removed or renamed" {
  expect origins("cider was=spare, spare", "Cider was=SPARE") == "cider"
  expect origins("cider was=spare, spare", "cider was=spare, pizza was=spare") == "cider spare"
}

test "a changed was= is a new rename" {
  expect origins("cider was=spare, spare, b", "cider was=b, spare") == "b spare"
  expect origins("a was=b, b was=a", "c was=a, b was=a") == "a b"
}

test "a was= that's done applies again if its device's own name has been taken" {
  expect origins("a was=b, b", "a was=b, b was=a") == "b a"
  expect origins("cider was=spare, spare", "cider was=spare, pizza was=cider") == "spare cider"
}

test "a set that grows only takes an old name that has been given up" {
  before = "till count=1 was=reader, reader count=2"
  expect origins(before, "till count=2 was=reader, reader count=2")
    == "till-1 new reader-1 reader-2"
  expect origins(before, "till count=2 was=reader, reader count=1") == "till-1 reader-2 reader-1"
}

test "a renamed device that becomes a set doesn't take one that's still there" {
  expect origins("cider was=spare, spare count=2", "cider count=2 was=spare, spare count=2")
    == "new new spare-1 spare-2"
}
