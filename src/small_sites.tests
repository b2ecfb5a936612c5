// Random sites that are small enough to try every way of plugging them in. Nothing here uses the
// program's own types or helpers, so it checks the reading of a site file too.
import random

pub data Socket { is_fiber: Bool, watts: Int }
pub data Unit { tent: Int, budget: Int, ports: List<Socket> }

// A device, or one end of a cable.
pub data Lead { needs: Socket, port: Int? }

pub data Wire { ends: [Int; 2], leads: [Lead; 2] }
pub data Gadget { tent: Int, switch: Int?, lead: Lead, networks: List<Int>, is_card_reader: Bool }

// Network 0 may be for management. The gateway of network n is gadget n.
pub data SmallSite {
  switches: List<Unit>,
  cables: List<Wire>,
  devices: List<Gadget>,
  is_managed: Bool,
}

const network_count = 2
const powers = [0, 7, 30, 30]

fn draw_socket(edit rng: random.Rng) -> Socket {
  is_fiber = rng.below(7) == 0
  Socket { is_fiber, watts: if is_fiber { 0 } else { powers[rng.below(4)] } }
}

// A pin is to any port, whether or not it suits.
fn draw_pin(edit rng: random.Rng, switch: Unit) -> Int? {
  if rng.below(10) == 0 { rng.below(switch.ports.size) } else { none }
}

fn draw_cable(edit rng: random.Rng, switches: [Unit], from: Int, to: Int) -> Wire {
  needs = Socket { is_fiber: rng.below(10) == 0, watts: 0 }
  from_lead = Lead { needs, port: draw_pin(edit rng, switches[from]) }
  Wire {
    ends: [from, to],
    leads: [from_lead, Lead { needs, port: draw_pin(edit rng, switches[to]) }],
  }
}

fn draw_device(edit rng: random.Rng, switches: [Unit], at: Int) -> Gadget {
  is_gateway = at < network_count
  switch: Int? = if is_gateway or rng.below(5) == 0 { rng.below(switches.size) } else { none }
  port = if switch is some(chosen) { draw_pin(edit rng, switches[chosen]) } else { none }
  needs = if is_gateway { Socket { is_fiber: false, watts: 0 } } else { draw_socket(edit rng) }
  network = if is_gateway { at } else { rng.below(network_count) }
  Gadget {
    tent: switches[rng.below(switches.size)].tent,
    switch,
    lead: Lead { needs, port },
    networks: if rng.below(4) == 0 { [0, 1] } else { [network] },
    is_card_reader: rng.below(2) == 0,
  }
}

pub fn SmallSite.new(seed: u64) -> SmallSite {
  var rng = random.new(seed)
  switches = List.filled_by(2 + rng.below(3), _ => Unit {
    tent: rng.below(2),
    budget: [7, 30, 37, 44, 59, 60, 90][rng.below(7)],
    ports: List.filled_by(4 + rng.below(3), _ => draw_socket(edit rng)),
  })

  // Most switches have a cable to an earlier one, and some have two.
  var cables = List<Wire>()
  for from in 1..switches.size {
    for _ in 0..[0, 1, 1, 1, 1, 1, 2, 2][rng.below(8)] {
      to = rng.below(from)
      cables.push(draw_cable(edit rng, switches, from, to))
    }
  }

  devices = List.filled_by(network_count + rng.below(6), at => draw_device(edit rng, switches, at))
  SmallSite { switches, cables, devices, is_managed: rng.below(3) == 0 }
}

// The same site a day later: something has been added, replaced or taken away.
pub fn SmallSite.changed(self, seed: u64) -> SmallSite {
  var rng = random.new(seed), next = copy self
  for _ in 0..1 + rng.below(2) {
    (switch, device) = (rng.below(@switches.size), rng.below(next.devices.size))
    port = rng.below(@switches[switch].ports.size)
    match rng.below(8) {
      0 => next.switches[switch].ports[port] = draw_socket(edit rng)
      1 => next.switches[switch].budget = [7, 30, 90][rng.below(3)]
      2 => next.devices[device] = draw_device(edit rng, @switches, device)
      3 => _ = next.cables.pop()
      4 => next.cables.push(draw_cable(edit rng, @switches, switch, (switch + 1) % @switches.size))
      else => next.devices.push(draw_device(edit rng, @switches, next.devices.size))
    }
  }

  next
}

// The positions of a switch and a port, under a name such as "d3", or "c0 s1" for a cable's end.
pub type Places = Map<Text, (Int, Int)>

fn SmallSite.can_stay(self, lead: Lead, switch: Int, port: Int) -> Bool {
  offered = @switches[switch].ports[port]
  is_pinned = @devices.any(device => device.switch == switch and device.lead.port == port)
    or @cables.any(
      cable => cable.ends.find(switch) is some(side) and cable.leads[side].port == port
    )
  lead.port is none
    and not is_pinned
    and offered.is_fiber == lead.needs.is_fiber
    and offered.watts >= lead.needs.watts
}

// The site with a pin on everything that has to stay where it was.
pub fn SmallSite.pinned_to(self, places: Places) -> SmallSite {
  var pinned = copy self
  for at, device in @devices {
    (switch, port) = places.get("d{at}") else continue
    is_allowed = if device.switch is some(named) {
      named == switch
    } else {
      @switches[switch].tent == device.tent
    }

    if is_allowed and @can_stay(device.lead, switch, port) {
      pinned.devices[at].switch = switch
      pinned.devices[at].lead.port = port
    }
  }

  for at, cable in @cables {
    for side, switch in cable.ends {
      (_, port) = places.get("c{at} s{switch}") else continue
      if @can_stay(cable.leads[side], switch, port) { pinned.cables[at].leads[side].port = port }
    }
  }

  pinned
}

fn Socket.options(self) -> Text {
  if @is_fiber { " fiber" } else if @watts > 0 { " poe={@watts}" } else { "" }
}

fn Lead.pin(self, option: Str) -> Text {
  if @port is some(port) { " {option}=Gi0/{port}" } else { "" }
}

// Switches are called s0, s1 and so on, and devices d0, d1 and so on.
pub fn SmallSite.text(self) -> Text {
  var text = "festival Small\nnetwork n1 vlan=3 gateway=d1\n"
  text += "network n0 vlan=2 gateway=d0{if @is_managed { " management" } else { "" }}\n"
  for at, switch in @switches {
    text += "model m{at} budget={switch.budget}\n"
    for port, socket in switch.ports { text += "ports Gi0/{port}{socket.options()}\n" }
  }

  for at, device in @devices {
    networks = device.networks.map(network => "n{network}").join(",")
    flag = if device.is_card_reader { " card-reader" } else { "" }
    text += "kind k{at} tagged={networks}{device.lead.needs.options()}{flag}\n"
  }

  for tent in 0..2 {
    text += "tent t{tent}\n"
    for at, switch in @switches {
      if switch.tent == tent { text += "switch s{at} model=m{at}\n" }
    }

    for at, device in @devices {
      if device.tent != tent { continue }
      switch: Text = if device.switch is some(chosen) { " switch=s{chosen}" } else { "" }
      text += "device d{at} kind=k{at}{switch}{device.lead.pin("port")}\n"
    }
  }

  for at, Wire { ends: [from, to], leads } in @cables {
    pins = leads[0].pin("from-port") + leads[1].pin("to-port")
    text += "cable c{at} from=s{from} to=s{to}{pins}{leads[0].needs.options()}\n"
  }

  text
}

fn SmallSite.joins(self, start: Int, goal: Int, cut: Int?) -> Bool {
  var reached = Set.of([start])
  for _ in @switches {
    for at, cable in @cables {
      if at != cut and cable.ends.any(end => reached.has(end)) { reached.extend(cable.ends) }
    }
  }

  reached.has(goal)
}

fn SmallSite.is_online(self, switch: Int, networks: [Int], cut: Int?) -> Bool {
  networks.all(network => @devices[network].switch is some(home) and @joins(home, switch, cut))
}

// Tries every port for each lead.
fn have_ports(leads: [Lead], ports: [Socket], taken: [Int]) -> Bool {
  lead = leads.first() else return true
  for at, port in ports {
    if taken.has(at) or (lead.port is some(pinned) and pinned != at) { continue }
    if port.is_fiber != lead.needs.is_fiber or port.watts < lead.needs.watts { continue }
    if have_ports(leads[1..], ports, taken + [at]) { return true }
  }

  false
}

fn SmallSite.has_room(self, switch: Int, chosen: [Int]) -> Bool {
  var leads = List<Lead>()
  for at, device in @devices {
    if chosen[at] == switch { leads.push(device.lead) }
  }

  for cable in @cables {
    if cable.ends.find(switch) is some(side) { leads.push(cable.leads[side]) }
  }

  unit = @switches[switch]
  leads.size <= unit.ports.size
    and leads.sum(lead => lead.needs.watts) <= unit.budget
    and have_ports(leads, unit.ports, [])
}

// Every way of giving each device a switch that keeps all the rules.
pub fn SmallSite.arrangements(self) -> List<List<Int>> {
  all = List.filled_by(@switches.size, at => at)
  if @is_managed and not all.all(switch => @is_online(switch, [0], none)) { return [] }
  var found: List<List<Int>> = [[]]
  for device in @devices {
    allowed = all.filter(switch => {
      is_allowed = if device.switch is some(named) {
        switch == named
      } else {
        @switches[switch].tent == device.tent
      }

      is_allowed and @is_online(switch, device.networks, none)
    })

    found = found.flat_map(chosen => allowed.map(switch => chosen + [switch]))
  }

  found.filter(chosen => all.all(switch => @has_room(switch, chosen)))
}

// How many different cuts would take this device offline, if it were on this switch.
pub fn SmallSite.risk(self, device: Int, switch: Int) -> Int {
  List
    .filled_by(@cables.size, cut => cut)
    .count(cut => not @is_online(switch, @devices[device].networks, cut))
}
