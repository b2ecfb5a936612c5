import ./samples { friday, recorded, saturday }
import ./site_file
import ./wording { socket_name }

// Where Friday's plugs have gone that aren't where they were.
fn moves(text: Str) -> Text {
  (site, before) = (site_file.parse(text), recorded(friday))
  plan = replan(site, before) catch e { return e.message }
  locate(site, before.labels)
    .filter_map(former => {
      plug = try former.plug
      socket = plan.patching.socket_of(plug)
      if former.socket == socket { return none }
      "{plug.describe(site)} to {socket_name(plan, socket)}"
    })
    .join(", ")
}

test "nothing moves for a new device or cable, or for a change of order" {
  expect moves(saturday()) == ""
  expect moves(friday.replace("cable F1", "cable F0 from=core to=gate fiber\ncable F1")) == ""
  expect moves(friday.replace("from=core to=gate", "from=gate to=core")) == ""
  expect moves(friday.replace("ports Gi0/1-4 poe=30", "ports Gi0/3-4 poe=30\nports Gi0/1-2 poe=30"))
    == ""
}

test "nor when a name's case or a port's spelling changes" {
  (before, after) = each(
    ("entry", "Entry"),
    ("gate\n  switch gate", "gate\n  switch GATE"),
    ("F4", "f4"),
    ("Gi0", "gi0"),
    ("Gi0", "GigabitEthernet0"),
  )
  site = site_file.parse(saturday().replace(before, after))
  expect locate(site, recorded(friday).labels)
    .all(former => former.plug is not none and former.socket is not none)
  expect moves(saturday().replace(before, after)) == ""
}

test "a plug moves if its port is gone, or no longer suits it" {
  expect moves(friday.replace("Gi0/5-8 fiber", "Gi0/5-7 fiber\nports Gi0/9 fiber"))
    == "cable F1 to core Gi0/9, cable F1 to bar-1 Gi0/9, cable F3 to bar-2 Gi0/9, cable F4 to gate Gi0/9"
  expect moves(friday.replace("Gi0/1-4 poe=30", "Gi0/1-3 poe=30\nports Gi0/4"))
    == "device phone-2 to bar-2 Gi0/3"
  expect moves(friday.replace("to=gate fiber", "to=gate"))
    == "cable F4 to core Gi0/4, cable F4 to gate Gi0/4"
}

test "or if its port is pinned for something else" {
  expect moves("{friday}\ndevice printer kind=laptop port=Gi0/1") == "device entry to gate Gi0/2"
  expect moves("{friday}\ncable F5 from=core to=gate fiber to-port=Gi0/8")
    == "cable F4 to gate Gi0/7"
}

test "or if its own tent, switch or pin rules it out" {
  expect moves("{friday.replace("device desk kind=laptop", "")}\ndevice desk kind=laptop")
    == "device desk to gate Gi0/2"
  expect moves(friday.replace("desk kind=laptop", "desk kind=laptop switch=gate"))
    == "device desk to gate Gi0/2"
  expect moves(friday.replace("desk kind=laptop", "desk kind=laptop port=Gi0/4"))
    == "device desk to core Gi0/4"
  expect moves(friday.replace("desk kind=laptop", "desk kind=laptop port=Gi0/2")) == ""
}

test "staying outranks a card reader's safer switch" {
  // With these cables, bar-2 is the one that has a backup path.
  expect moves(friday.replace("from=core to=bar-1", "from=core to=bar-2")) == ""
}
