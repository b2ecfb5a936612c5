// Sites for tests, and a plain way to tell what's connected in them.
import ./earlier { Earlier, Label }
import ./name_key { NameKey }
import ./occupant { Occupant }
import ./patching { Socket }
import ./plan { Plan }
import ./renames { repeatable_renames }
import ./site { CableId, Site, SwitchId }
import ./site_file
import ./switch_settings { Settings }

// With so few switches, generated cables often form rings and run side by side.
pub type Spot = Int where 0 <= it < 7
pub data Link { from: Spot, to: Spot } where from != to

// Switches s0, s1 and so on, each in its own tent, and cables c0, c1 and so on.
pub fn wiring(switch_count: Int, links: [(Int, Int)]) -> Text {
  var text = "festival Test\nmodel m\nports Gi0/1-48\n"
  for at in 0..switch_count { text += "tent t{at}\nswitch s{at} model=m\n" }
  for at, (from, to) in links { text += "cable c{at} from=s{from} to=s{to}\n" }
  text
}

pub fn wired(switch_count: Int, links: [(Int, Int)]) -> Site {
  site_file.parse(wiring(switch_count, links))
}

pub fn wired_by(links: [Link]) -> Site {
  wired(7, links.map(link => (Int(link.from), Int(link.to))))
}

// The cables that join s0 to s1, s1 to s2 and so on.
pub fn chain(switch_count: Int) -> List<(Int, Int)> {
  List.filled_by(switch_count - 1, at => (at, at + 1))
}

pub fn ring(switch_count: Int) -> List<(Int, Int)> { chain(switch_count) + [(switch_count - 1, 0)] }

// The fewest of these cables that it takes to get from one switch to another.
pub fn distance(site: Site, cables: [CableId], start: SwitchId, goal: SwitchId) -> Int? {
  var queue = Deque<(SwitchId, Int)>(), seen = Set.of([start])
  queue.push_back((start, 0))
  while queue.pop_front() is some((at, hops)) {
    if at == goal { return hops }
    for id in cables {
      ends = [site.cables[id].from.switch, site.cables[id].to.switch]
      if not ends.has(at) { continue }
      for end in ends {
        if seen.add(end) { queue.push_back((end, hops + 1)) }
      }
    }
  }

  none
}

// The office, the stage and the bar are on a ring, and the gate hangs off the bar.
pub const fair = """
  festival "Tom & Ann's Fair"
  network admin vlan=99 gateway=router management
  network pay vlan=20 gateway=router
  network sound vlan=30 gateway=desk
  model small budget=60
    ports Gi0/1-3 poe=30
    ports Gi0/4
    ports Te0/1-2 fiber
  kind router network=admin tagged=pay
  kind reader network=pay poe=7 card-reader
  kind mixer network=sound
  tent office
    switch core model=small
    device router kind=router
  tent stage
    switch stage model=small
    device desk kind=mixer
  tent bar title="<The> Bar"
    switch bar model=small
    device till kind=reader count=2
  tent gate
    switch gate model=small
    device speaker kind=mixer
  tent booth
    device tickets kind=reader switch=gate
  cable F1 from=core to=stage fiber
  cable F2 from=stage to=bar fiber
  cable F3 from=bar to=core fiber
  cable C4 from=bar to=gate
  """

// A fair as it opens. Later days are written as changes to it.
pub const friday = """
  festival "Fair"
  network pay vlan=20 gateway=router
  network office vlan=40 gateway=router
  model edge budget=37
    ports Gi0/1-4 poe=30
    ports Gi0/5-8 fiber
  kind router tagged=pay,office
  kind reader network=pay poe=7 card-reader
  kind phone network=office poe=7
  kind laptop network=office
  kind wifi network=office poe=30
  tent hq
    switch core model=edge
    device router kind=router
    device desk kind=laptop
  tent bar
    switch bar-1 model=edge
    switch bar-2 model=edge
    device till kind=reader count=2
    device stock kind=laptop count=2
    device phone kind=phone count=2
  tent gate
    switch gate model=edge
    device entry kind=reader
  cable F1 from=core to=bar-1 fiber
  cable F2 from=core to=bar-1 fiber
  cable F3 from=bar-1 to=bar-2 fiber
  cable F4 from=core to=gate fiber
  """

pub fn saturday() -> Text {
  friday
    .replace("  device desk", "  device hq-phone kind=phone\n  device desk")
    .replace("  device entry", "  device gate-phone kind=phone\n  device entry")
}

pub fn sunday() -> Text {
  added = "device printer kind=laptop port=Gi0/1\ntent stage\nswitch stage model=edge\ndevice mixer kind=laptop"
  saturday()
    .replace("  device desk kind=laptop\n", "")
    .replace("cable F1", "{added}\ncable F0 from=core to=stage fiber\ncable F1")
}

// Two tents on one cable, with devices to rename.
pub const market = """
  festival "Market"
  network pay vlan=20 gateway=router
  network office vlan=40 gateway=router
  model edge budget=67
    ports Gi0/1-6 poe=30
    ports Gi0/7-8 fiber
  kind router tagged=pay,office
  kind reader network=pay poe=7 card-reader
  kind phone network=office poe=7
  tent hq
    switch core model=edge
    device router kind=router
    device desk kind=phone
  tent bar
    switch bar model=edge
    device reader kind=reader count=2
    device spare kind=reader
    device phone kind=phone
  cable F1 from=core to=bar fiber
  """

// A ring with a spur to the gate. Each of its was= is done as soon as it's planned.
pub const harvest = """
  festival "Harvest"
  network pay vlan=20 gateway=router
  network office vlan=40 gateway=router
  model edge budget=67
    ports Gi0/1-6 poe=30
    ports Gi0/7-12 fiber
  kind router tagged=pay,office
  kind reader network=pay poe=7 card-reader
  kind phone network=office poe=7
  tent hq
    switch core model=edge
    device router kind=router
  tent stage
    switch stage model=edge
    device hotline kind=phone
  tent bar
    switch bar model=edge
    device till kind=reader count=2 was=reader
    device left kind=reader was=right
    device right kind=phone was=left
  tent gate
    switch gate model=edge
    device reader-3 kind=reader
  cable F1 from=core to=stage fiber
  cable F2 from=stage to=bar fiber
  cable F3 from=core to=bar fiber
  cable F4 from=stage to=gate fiber
  """

// Its bar has passed three names along, and its quay has a set that took another set's name.
pub const regatta = """
  festival "Regatta"
  network admin vlan=99 gateway=router management
  network pay vlan=20 gateway=router
  model edge budget=45
    ports Gi0/1-2 poe=30
    ports Gi0/3-4 poe=15.4
    ports Gi0/5
    ports Gi0/6-8 fiber
  kind router network=admin tagged=pay
  kind reader network=pay poe=7 card-reader
  kind camera network=admin poe=30
  tent hq
    switch core model=edge
    device router kind=router
    device mast kind=camera
  tent bar
    switch bar model=edge
    device north kind=reader was=mid
    device mid kind=reader was=south
    device south kind=reader
  tent quay
    switch quay model=edge
    device till kind=reader count=1 was=reader
    device reader kind=reader count=2
  tent booth
    device tickets kind=reader switch=quay
  cable F1 from=core to=bar fiber
  cable F2 from=core to=bar fiber
  cable F3 from=bar to=quay fiber
  """

// The report of the regatta begins with these tables, and ends with these cuts.
pub const regatta_tables = """
  Regatta: 3 switches, 3 cables, 9 devices

  Switch  Tent  Ports used  Power used
  core    hq    4 of 8      30 W of 45 W
  bar     bar   6 of 8      21 W of 45 W
  quay    quay  5 of 8      28 W of 45 W

  Cable  From        To          Networks
  F1     core Gi0/8  bar Gi0/8   admin 99, pay 20
  F2     core Gi0/7  bar Gi0/7   admin 99 (backup), pay 20 (backup)
  F3     bar Gi0/6   quay Gi0/8  admin 99, pay 20
  """

pub const regatta_cuts = """
  WARNING: cutting one of these cables takes card readers offline, with no backup path:
    F3 (bar to quay): till-1, reader-1, reader-2, tickets
    the lead of tickets (tent booth to switch quay): tickets

  """

// A site with these `device` lines in each of two tents, as in "a kind=reader was=b, b kind=phone".
// The router is its last device.
pub fn stall(near: Str, far: Str = "") -> Text {
  """
    festival Stall
    network pay vlan=20 gateway=router
    network office vlan=40 gateway=router
    model m budget=900
      ports Gi0/1-24 poe=30
    kind router tagged=pay,office
    kind reader network=pay poe=7 card-reader
    kind phone network=office poe=7
    kind strong network=pay poe=30
    kind tagged tagged=pay poe=7
    cable c from=near to=far
    tent stall
      switch near model=m
      {device_lines(near)}
    tent hq
      switch far model=m
      {device_lines(far)}
      device router kind=router
    """
}

fn device_lines(devices: Str) -> Text {
  if devices.is_empty() { "" } else { "device {devices.replace(", ", "\ndevice ")}" }
}

// A stall whose devices are all alike, as in "till count=2 was=reader, spare".
pub fn readers(devices: Str) -> Text {
  stall(devices.split_text(", ").map(device => "{device} kind=reader").join(", "))
}

// What a plan's folder would be read as.
pub fn record_of(plan: Plan) -> Earlier {
  site = plan.site()
  var labels = List<Label>()
  for id: SwitchId, switch in site.switches {
    for position, port in switch.ports {
      plug = plan.patching.plugs.get(Socket { switch: id, port: position }) else continue
      occupant: Occupant = match plug {
        :device(device) => :device(site.devices[device].name)
        :cable(cable, side) => {
          far = plan.patching.socket_of(:cable(cable, side.opposite()))
          far_switch = site.switches[far.switch]
          :cable(site.cables[cable].name, far_switch.name, far_switch.ports[far.port].name)
        }
      }

      labels.push(Label { switch: switch.name, port: port.name, occupant })
    }
  }

  switches = Map.of(site.switch_ids(), id => (NameKey(site.switches[id].name), Settings(plan, id)))
  Earlier { labels, switches, renames_done: repeatable_renames(site) }
}

pub fn recorded(text: Str) -> Earlier { record_of(Plan(site_file.parse(text))) }
