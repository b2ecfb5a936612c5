import ./site_file

// Two switches with these ports and 40 W each, and then `lines`.
fn site_with(lines: Str) -> Site {
  site_file.parse("""
    festival Test
    network n vlan=2 gateway=router
    model m budget=40
      ports Gi0/1-2 poe=30
      ports Gi0/3-4 poe=15.4
      ports Gi0/5-6
      ports Te0/1 fiber
    kind plain network=n
    kind phone network=n poe=7
    kind camera network=n poe=30
    kind optical network=n fiber
    tent far
      switch far model=m
      device router kind=plain
    tent near
      switch near model=m
    {lines}
    """)
}

// The ports of `near` that its cables and then its devices get, or why they don't.
fn patched(lines: Str) -> Text {
  site = site_with(lines)
  near = SwitchId(1)
  plugs = site.cable_ids().map(id => Plug.cable(id, :from))
    + List.filled_by(site.devices.size - 1, at => Plug.device(DeviceId(at + 1)))
  var patching = Patching(Frozen.of(site))
  for plug in plugs {
    patching.plug_in(plug, near) catch e { return e.message }
  }

  plugs.map(plug => site.switches[near].ports[patching.socket_of(plug).port].name).join(" ")
}

test "a device gets the first of the weakest ports that will do" {
  expect patched("device a kind=phone\ndevice b kind=camera\ndevice c kind=optical")
    == "Gi0/3 Gi0/1 Te0/1"
  expect patched("device a kind=plain count=6") == "Gi0/5 Gi0/6 Gi0/3 Gi0/4 Gi0/1 Gi0/2"
}

test "a cable gets the last of the weakest ports that will do" {
  expect patched("cable a from=near to=far\ncable b from=near to=far fiber") == "Gi0/6 Te0/1"
}

test "a pinned port is used if it suits and is free" {
  expect patched("cable c from=near to=far from-port=Gi0/2\ndevice a kind=phone port=Gi0/1")
    == "Gi0/2 Gi0/1"
  expect patched("device a kind=camera port=Gi0/3")
    == "device a doesn't fit on switch near: Gi0/3 isn't a copper port with 30 W"
  expect patched("cable c from=near to=far from-port=Te0/1")
    == "cable c doesn't fit on switch near: Te0/1 isn't a copper port"
  expect patched("device a kind=plain count=2 port=Gi0/3")
    == "device a-2 doesn't fit on switch near: Gi0/3 is taken by device a-1"
}

test "a device is refused when its switch has no free port that will do" {
  expect patched("device a kind=phone count=5")
    == "device a-5 doesn't fit on switch near: it has no free copper port with 7 W"
}

test "the budget can be used to the last watt, and no further" {
  expect patched(
    "kind big network=n poe=4\ndevice a kind=camera\ndevice b kind=phone\ndevice c kind=big"
  ) == "device c doesn't fit on switch near: it needs 4 W, and only 3 W of the power budget is left"

  var site = site_with("device a kind=camera")
  site.switches[1].budget = 30
  var patching = Patching(Frozen.of(site))
  patching.plug_in(:device(DeviceId(1)), SwitchId(1))
  expect patching.spare_power[SwitchId(1)] == 0
}
