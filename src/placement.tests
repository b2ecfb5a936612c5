import ./site_file

// A bar with two switches of 4 ports and 40 W, and then `lines`.
fn placed(lines: Str) -> Text {
  site = site_file.parse("""
    festival Test
    network n vlan=2 gateway=router
    model m budget=40
      ports Gi0/1-4 poe=30
      ports Te0/1-4 fiber
    kind laptop network=n
    kind reader network=n poe=7 card-reader
    kind camera network=n poe=30
    tent office
      switch core model=m
      device router kind=laptop
    tent bar
      switch one model=m
      switch two model=m
    {lines}
    """)
  patching = place(Frozen.of(site)) catch e { return e.message }
  site.device_ids()[1..]
    .map(id => {
      socket = patching.socket_of(:device(id))
      "{site.switches[socket.switch].name}:{site.switches[socket.switch].ports[socket.port].name}"
    })
    .join(" ")
}

const both_fed = "cable a from=core to=one fiber\ncable b from=core to=two fiber\n"

test "devices spill onto a second switch when power or ports run out" {
  expect placed("{both_fed}device c kind=camera count=2") == "one:Gi0/1 two:Gi0/1"
  expect placed("{both_fed}device l kind=laptop count=5")
    == "one:Gi0/1 one:Gi0/2 one:Gi0/3 one:Gi0/4 two:Gi0/1"
}

test "a pinned device keeps its port, wherever it's listed" {
  expect placed(
    "{both_fed}device a kind=laptop switch=one\ndevice b kind=laptop switch=one port=Gi0/1"
  ) == "one:Gi0/2 one:Gi0/1"
  expect placed("{both_fed}device a kind=camera\ndevice b kind=camera switch=one")
    == "two:Gi0/1 one:Gi0/1"
}

test "card readers get first pick of the switch that has a backup path" {
  expect placed(
    "{both_fed}cable c from=core to=two fiber\ndevice c kind=camera\ndevice r kind=reader count=2"
  ) == "one:Gi0/1 two:Gi0/1 two:Gi0/2"
}

test "a switch with no cables to the gateway isn't chosen" {
  expect placed("cable b from=core to=two fiber\ndevice l kind=laptop") == "two:Gi0/1"
  expect placed("device l kind=laptop")
    == "device l can't reach its gateway from any switch in its tent"
}

test "a tent that's too full is named, with what it lacks" {
  expect placed("{both_fed}device l kind=laptop count=9")
    == "tent bar: its switches run out of ports, and at least one more copper port is needed"
  expect placed("{both_fed}device c kind=camera count=3")
    == "tent bar: its devices need 90 W, and its switches have 80 W for them"
  expect placed(
    "{both_fed}device c kind=camera count=2\nkind ap network=n poe=15.4\ndevice a kind=ap"
  ).starts_with("tent bar: no way of sharing")
}

test "a cut that parts a card reader from several gateways counts once" {
  // Cutting a or b takes the access point offline on either switch. On `spur`, so does cutting c.
  site = site_file.parse("""
    festival Test
    network admin vlan=2 gateway=router
    network pay vlan=3 gateway=router
    network office vlan=4 gateway=router
    network sound vlan=5 gateway=desk
    model m
      ports Gi0/1-4
    kind router tagged=admin,pay,office
    kind desk network=sound
    kind wifi tagged=admin,pay,office,sound card-reader
    tent office
      switch core model=m
      switch middle model=m
      device router kind=router switch=core
    tent stage
      switch spur model=m
      switch stage model=m
      device desk kind=desk switch=stage
      device wifi kind=wifi
    cable a from=core to=middle
    cable b from=middle to=stage
    cable c from=core to=spur
    """)
  expect site.switches[place(Frozen.of(site)).switch_of(DeviceId(2))].name == "stage"
}
