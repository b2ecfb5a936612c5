const base = """
  festival "Green Fields"
  cable F1 from=core to=BAR-1 to-port=te1/1 fiber
  model edge budget=123.2
    ports Gi0/9-11 poe=15.4
    ports Te1/1 fiber
  network staff vlan=10 gateway=router management
  network pay vlan=20 gateway=router
  kind router network=staff tagged=pay
  kind reader network=pay poe=7 card-reader
  tent office
    switch core model=edge
    device router kind=router port=Gi0/10
  tent bar title="Main Bar"
    switch bar-1 model=edge
    device till kind=reader count=2
  """

// The message for `base` with these lines after it. It has to name the last of them.
fn complaint(lines: Str) -> Text {
  text = "{base}\n{lines}"
  _ = parse(text) catch e {
    expect e.line == text.lines().size
    return e.message
  }

  "accepted"
}

test "tents, switches and cables are read" {
  site = parse(base)
  expect site.title == "Green Fields"
  expect site.tents.map(tent => tent.title) == ["office", "Main Bar"]
  bar = site.switches[1]
  expect bar.name == "bar-1" and bar.tent == TentId(1) and bar.budget == 123.2
  expect bar.ports.map(port => port.name) == ["Gi0/9", "Gi0/10", "Gi0/11", "Te1/1"]
  expect bar.ports[2].rating == Rating { medium: :copper, power: 15.4 }
  expect bar.ports[3].rating == Rating { medium: :fiber, power: 0 }
  expect site.cables[0].medium == :fiber
  expect site.cables[0].from == CableEnd { switch: SwitchId(0), port: none }
  expect site.cables[0].to == CableEnd { switch: SwitchId(1), port: 3 }
}

test "there's one festival, with a title that can be printed" {
  expect parse("") fails Mistake { line: 1, .. }
  expect complaint("festival Other") == "there's already a festival line"
  expect complaint("tent a title={each("' '", "$'\\e[2J'")}")
    == "a title can't be blank or have control characters"
}

test "names are plain, and differ by more than case" {
  expect complaint("tent {each("../up", "-a", "café", "''", "a".repeat(33)[..])}")
    .contains("isn't a name")
  expect complaint("tent BAR") == "there's already a tent BAR"
  expect complaint("switch core model=edge") == "there's already a switch core"
  expect complaint("cable f1 from=core to=bar-1") == "there's already a cable f1"
  expect complaint("tent core") == "accepted"
}

test "a model's ports and power are checked" {
  expect complaint("ports {each("1-8", "Gi", "Gi0/8-1", "Gi0/1-", "Gi0/1-1000", "'Gi 1'", "''")}")
    .starts_with("write ports as in")
  expect complaint("ports gi0/11-12") == "model edge already has a port gi0/11"
  expect complaint("ports Gi0/1 poe={each("13", "0", "x")}").starts_with("poe= is the watts")
  expect complaint("ports Gi0/1 poe=30 fiber") == "fiber can't carry power"
  expect complaint("model m budget={each("-1", "1.25", "9W")}").starts_with("budget= is a number")
  expect parse("ports Gi0/1") fails Mistake { line: 1, message: "this line belongs below a model" }
}

test "a port can't be listed again under a longer name" {
  expect complaint("ports GigabitEthernet0/11-12 fiber")
    == "model edge already has a port GigabitEthernet0/11"
}

test "a port's name may have letters among its numbers, whose case doesn't count" {
  expect complaint("model m\nports Gi0/a1\nports gi00/A1") == "model m already has a port gi00/A1"
  expect complaint("model m\nports Gi0/a1\nports Gi0/{each("b1", "1", "a1/1")}") == "accepted"
}

// A switch takes the start of a port's type for the whole of it, and reads the rest as numbers.
fn spellings(port_type: Str, slot: Int) -> List<Text> {
  [port_type[..2], port_type[..3], port_type].flat_map(start => {
    spelled: List<Text> = ["{start}{slot}/1", "{start.upper_ascii()}0{slot}/01"]
    spelled
  })
}

test "two names clash exactly when a switch would take them for one port" {
  ports = [("GigabitEthernet", 1), ("GigabitEthernet", 10), ("FastEthernet", 1), ("FortyGigE", 1)]
  (one, other) = (ports[each(0..4)], ports[each(0..4)])
  for first in spellings(one.0, one.1) {
    for second in spellings(other.0, other.1) {
      answer = complaint("model m\nports {first}\nports {second}")
      expect answer.starts_with(
        if one == other { "model m already has a port" } else { "accepted" }
      )
    }
  }
}

test "a switch or a cable refers to things that exist" {
  expect complaint("switch s model=big") == "there's no model \"big\""
  expect complaint("cable c from=core to=bar") == "there's no switch \"bar\""
  expect complaint("cable c from=core to=core") == "a cable joins two different switches"
  expect complaint("cable c from=core to=bar-1 from-port=Gi0/1")
    == "switch core has no port \"Gi0/1\""
}

test "networks and devices are read" {
  site = parse(base)
  expect site.devices.map(device => device.name) == ["router", "till-1", "till-2"]
  router = site.devices[0]
  expect router.port == 1 and not router.kind.is_card_reader
  expect router.kind.networks == [NetworkId(0), NetworkId(1)]
  expect router.kind.untagged == NetworkId(0)
  till = site.devices[2]
  expect till.switches == [SwitchId(1)] and till.kind.is_card_reader and till.kind.needs.power == 7
  expect site.networks[0].is_management
  expect site.networks[1] == Network {
    name: "pay",
    vlan: 20,
    gateway: DeviceId(0),
    home: SwitchId(0),
    is_management: false,
  }
}

test "a device may use any switch in its tent, or the one that it names" {
  site = parse("{base}\nswitch bar-2 model=edge\ntent booth\ndevice a kind=reader switch=core")
  expect site.devices[1].switches == [SwitchId(1), SwitchId(2)]
  expect site.devices[3].switches == [SwitchId(0)] and site.devices[3].tent == TentId(2)
  expect complaint("tent booth\ndevice a kind=reader").starts_with("this tent has no switch")
  expect complaint("switch bar-2 model=edge\ndevice a kind=reader port=Gi0/9")
    == "this tent has several switches, so port= needs switch="
}

test "kinds and devices are checked" {
  expect complaint("kind k poe=4") == "kind k needs network= or tagged="
  expect complaint("kind k network=pay tagged=staff,pay") == "network pay is given twice"
  expect complaint("kind k tagged=pay,") == "there's no network \"\""
  expect complaint("device till-2 kind=reader") == "there's already a device till-2"
  expect complaint("device a kind=reader count={each("0", "10000", "two")}")
    == "count= is a number from 1 to 9999"
}

test "was= is a name, and only a device has it" {
  site = parse(base.replace("till kind=reader", "Till was=Reader kind=reader"))
  rename = Rename { name: NameKey("till"), was: NameKey("reader") }
  expect site.devices.map(device => device.rename) == [none, rename, rename]
  bad = each("old_till", "-a", "café", "a,b", "a".repeat(33)[..])
  expect complaint("device a kind=reader was={bad}").starts_with("\"{bad}\" isn't a name")
  expect complaint("device a kind=reader count=2 was={"a".repeat(32)}") == "accepted"
  expect complaint("{each("switch s model=edge", "cable c from=core to=bar-1")} was=x")
    .contains("has no option \"was\"")
}

test "a network has a VLAN of its own, and a gateway whose switch is known" {
  expect complaint("network n gateway=router vlan={each("1", "1002", "1005", "4095", "x")}")
    .starts_with("vlan= is a number")
  expect complaint("network n gateway=router vlan=20") == "VLAN 20 already belongs to network pay"
  expect complaint("network n gateway=router vlan=2")
    == "gateway router isn't on this network: add it to kind router"
  expect complaint("""
    switch bar-2 model=edge
    kind desk network=n
    device desk kind=desk
    network n gateway=desk vlan=4094
    """)
    == "gateway desk has a choice of switches: give it switch="
}
