import ./replanning { replan }
import ./samples { friday, recorded, ring, wiring }
import ./site_file
import ./wording { device_names }

fn warned(before: Str, after: Str) -> Text {
  earlier = recorded(before)
  (plan, changes) = replan(site_file.parse(after), earlier)
  device_names(plan, changes.readers_without_lasting_path)
}

const all_readers = "till-1, till-2, entry"

test "a new name or a new neighbor puts no reader at risk" {
  (before, after) = each(
    ("device entry", "device door was=entry"),
    ("device entry", "device phone kind=phone\ndevice entry"),
    ("pay", "cards"),
    ("F4", "f4"),
    ("from=core to=gate", "from=gate to=core"),
    ("vlan=40", "vlan=41"),
  )
  expect warned(friday, friday.replace(before, after)) == ""
}

test "a reader that's new or moves isn't listed, but one whose cable or gateway does is" {
  recabled = friday.replace("F4", "F5")
  expect warned(friday, "{recabled}\ndevice extra kind=reader") == "entry"
  expect warned(friday, recabled.replace("device entry", "device entry port=Gi0/4")) == ""
  expect warned(friday, friday.replace("device router", "device router port=Gi0/4")) == all_readers
}

test "a reader is warned of if it or its gateway has only just joined its network" {
  expect warned(friday, friday.replace("desk kind=laptop", "desk kind=reader")) == "desk"
  expect warned(friday, friday.replace("reader network=pay", "reader network=pay tagged=office"))
    == all_readers
  expect warned(
    friday,
    friday
      .replace("20 gateway=router", "20 gateway=desk")
      .replace("desk kind=laptop", "desk kind=router"),
  ) == all_readers
}

test "a load takes every path that touches its switch" {
  (switch, readers) =
    each(("core", all_readers[..]), ("gate", "entry"), ("bar-1", "till-1, till-2"), ("bar-2", ""))
  text = friday.replace("switch {switch} model=edge", "switch {switch} model=other")
  expect warned(friday, "{text}\nmodel other budget=37\nports Gi0/1-4 poe=30\nports Gi0/5-8 fiber")
    == readers
}

test "a network with a new VLAN doesn't last, even if the ports had that VLAN for another" {
  expect warned(friday, friday.replace("vlan=20", "vlan=21")) == all_readers
  both = friday.replace("reader network=pay", "reader tagged=pay,office")
  expect warned(
    both,
    both.replace("pay vlan=20", "pay vlan=40").replace("ce vlan=40", "ce vlan=20"),
  ) == all_readers
}

test "a way round only lasts if spanning tree can use it" {
  (count, readers) = each((40, ""), (41, "till"))
  text = wiring(count, ring(count)) + """
    network pay vlan=20 gateway=router management
    kind router network=pay
    kind reader network=pay card-reader
    device router kind=router switch=s0
    device till kind=reader switch=s1
    """
  expect warned(text, text.replace("cable c0", "cable c0 from-port=Gi0/9")) == readers
}
