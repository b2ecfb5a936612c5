// What's plugged into which port. This is the only module that hands out ports and power.
import ./site { Budget, CableId, DeviceId, Rating, Side, Site, SwitchId, Unplannable, show_watts }

pub type Plug = device(DeviceId) | cable(CableId, Side)

// `port` is a position in the switch's ports.
pub data Socket { switch: SwitchId, port: Size }

pub type Patching {
  pub readonly site: Frozen<Site>,
  pub readonly sockets: Map<Plug, Socket>,
  pub readonly plugs: Map<Socket, Plug>,
  pub readonly spare_power: SideTable<SwitchId, Budget>,
}
  // A plug is in one port, and a port holds one plug.
  claim every plug, socket in @sockets { @plugs.get(socket) == plug }
  claim every socket, plug in @plugs { @sockets.get(plug) == socket }

  // Each port suits what's plugged into it.
  claim every plug, socket in @sockets { suits(@site, plug, socket) }

  // No switch is over its power budget.
  claim @spare_power.items.size == @site.switches.size
  claim every at, switch in @site.switches {
    load(@site, @plugs, at) <= switch.budget.units
      and load(@site, @plugs, at) + @spare_power.items[at].units == switch.budget.units
  }

pub spec fn suits(site: Site, plug: Plug, socket: Socket) -> Bool {
  switch = site.switches.get(Int(socket.switch)) else return false
  port = switch.ports.get(socket.port) else return false
  match plug {
    :device(id) => {
      device = site.devices.get(Int(id)) else return false
      device.switches.has(socket.switch)
        and (device.port is none or device.port == socket.port)
        and port.rating.medium == device.kind.needs.medium
        and port.rating.power >= device.kind.needs.power
    }
    :cable(id, side) => {
      cable = site.cables.get(Int(id)) else return false
      end = if side == :from { cable.from } else { cable.to }
      end.switch == socket.switch
        and (end.port is none or end.port == socket.port)
        and port.rating.medium == cable.medium
    }
  }
}

// The site file chose this plug's port.
pub spec fn is_pinned(site: Site, plug: Plug) -> Bool {
  match plug {
    :device(id) => site.devices.get(Int(id)) is some(device) and device.port is not none
    :cable(id, side) => {
      cable = site.cables.get(Int(id)) else return false
      (if side == :from { cable.from } else { cable.to }).port is not none
    }
  }
}

// The power that the devices on a switch need, in tenths of a watt.
pub spec fn load(site: Site, plugs: Map<Socket, Plug>, switch: Int) -> Int {
  plugs.entry_list().sum(entry => {
    if Int(entry.key.switch) == switch
        and entry.value is :device(id)
        and site.devices.get(Int(id)) is some(device) {
      device.kind.needs.power.units
    } else {
      0
    }
  })
}

// The switch has a free port that suits this plug, and the power for it.
pub spec fn has_room(patching: Patching, plug: Plug, id: SwitchId) -> Bool {
  site = patching.site
  switch = site.switches.get(Int(id)) else return false
  power = if plug is :device(user) and site.devices.get(Int(user)) is some(device) {
    device.kind.needs.power.units
  } else {
    0
  }

  load(site, patching.plugs, Int(id)) + power <= switch.budget.units and any port: Size {
    suits(site, plug, Socket { switch: id, port })
      and not patching.plugs.has(Socket { switch: id, port })
  }
}

pub fn Socket.rating(self, site: Site) -> Rating { site.switches[@switch].ports[@port].rating }

pub fn Plug.describe(self, site: Site) -> Text {
  match self {
    :device(id) => "device {site.devices[id].name}"
    :cable(id, _) => "cable {site.cables[id].name}"
  }
}

fn Plug.needs(self, site: Site) -> Rating {
  match self {
    :device(id) => site.devices[id].kind.needs
    :cable(id, _) => Rating { medium: site.cables[id].medium, power: 0 }
  }
}

// The port that the technician chose, if any.
pub fn Plug.pinned_port(self, site: Site) -> Size? {
  match self {
    :device(id) => site.devices[id].port
    :cable(id, side) => site.cables[id].end(side).port
  }
}

fn Plug.may_use(self, site: Site, switch: SwitchId) -> Bool {
  match self {
    :device(id) => site.devices[id].switches.has(switch)
    :cable(id, side) => site.cables[id].end(side).switch == switch
  }
}

// Whether the site lets it use this port, if that's free and the switch has the power.
pub fn Plug.fits(self, site: Site, socket: Socket) -> Bool {
  claim result == suits(site, self, socket)

  pinned = @pinned_port(site)
  @may_use(site, socket.switch)
    and (pinned is none or pinned == socket.port)
    and socket.rating(site).serves(@needs(site))
}

pub fn Patching.new(take site: Frozen<Site>) -> Patching {
  claim result.site == old site and result.sockets.is_empty()

  spare_power = SideTable<SwitchId, Budget> { items: site.switches.map(switch => switch.budget) }
  Patching { site, sockets: Map(), plugs: Map(), spare_power }
}

pub fn Patching.socket_of(self, plug: Plug) -> Socket {
  @sockets.get(plug) else panic("it has been plugged in")
}

pub fn Patching.switch_of(self, device: DeviceId) -> SwitchId { @socket_of(:device(device)).switch }

pub fn Patching.is_free(self, socket: Socket) -> Bool { not @plugs.has(socket) }

// The weakest free port that will do. That leaves room for as much as any other choice would, so
// the order in which things are plugged in never decides whether they fit. Devices fill a switch
// from its first port and cables from its last, so that a new device doesn't move a cable.
fn Patching.best_port(self, plug: Plug, switch: SwitchId) -> Size? {
  claim if result is some(port) {
    @is_free(Socket { switch, port })
      and port < @site.switches[switch].ports.size
      and @site.switches[switch].ports[port].rating.serves(plug.needs(@site))
  }

  // No port that would do is passed over, except for one that's at least as weak.
  claim every port, offered in @site.switches[switch].ports {
    if @is_free(Socket { switch, port }) and offered.rating.serves(plug.needs(@site)) {
      result is some(chosen)
        and @site.switches[switch].ports[chosen].rating.power <= offered.rating.power
    }
  }

  ports = @site.switches[switch].ports
  needs = plug.needs(@site)
  var best: Size? = none
  for port in 0..ports.size {
    rating = ports[port].rating
    if not rating.serves(needs) or not @is_free(Socket { switch, port }) { continue }
    if best is some(rival) {
      rival_power = ports[rival].rating.power
      if rating.power > rival_power { continue }
      if rating.power == rival_power and plug is :device(_) { continue }
    }

    best = port
  }

  best
}

fn Patching.refusal(self, plug: Plug, switch: SwitchId, reason: Str) -> Unplannable {
  name = @site.switches[switch].name
  Unplannable {
    message: "{plug.describe(@site)} doesn't fit on switch {name}: {reason}",
    switches: [switch],
  }
}

// Does nothing if it's plugged in already. Plug in everything that has a pinned port first, or
// another plug may have taken that port.
pub fn Patching.plug_in(edit self, plug: Plug, switch: SwitchId) {
  claim @site == old @site
  claim if succeeds { @sockets.has(plug) }

  // A plug is refused only if the switch has no room for it.
  claim fails == not ((old @sockets).has(plug) or has_room(old self, plug, switch))
  claim every other: Plug {
    other == plug or @sockets.get(other) == (old @sockets).get(other)
  }

  if @sockets.has(plug) { return }
  if not plug.may_use(@site, switch) { panic("a plug is only offered one of its own switches") }
  needs = plug.needs(@site)
  port = plug.pinned_port(@site)
    else @best_port(plug, switch)
    else fail @refusal(plug, switch, "it has no free {needs.describe()}")
  socket = Socket { switch, port }
  offered = @site.switches[switch].ports[port]
  if not offered.rating.serves(needs) {
    fail @refusal(plug, switch, "{offered.name} isn't a {needs.describe()}")
  }

  if @plugs.get(socket) is some(other) {
    fail @refusal(plug, switch, "{offered.name} is taken by {other.describe(@site)}")
  }

  @connect(plug, socket)
}

// Leaves a plug in the port that an earlier plan gave it, unless that's taken or it no longer fits.
// Too little power is no reason to move it, so that's a failure.
pub fn Patching.keep(edit self, plug: Plug, socket: Socket) {
  claim @site == old @site
  claim every other: Plug {
    other == plug or @sockets.get(other) == (old @sockets).get(other)
  }

  claim if succeeds {
    @sockets.get(plug)
      == if (old @sockets).has(plug) or (old @plugs).has(socket) or not suits(@site, plug, socket) {
        (old @sockets).get(plug)
      } else {
        socket
      }
  }

  if not @sockets.has(plug) and @is_free(socket) and plug.fits(@site, socket) {
    @connect(plug, socket)
  }
}

fn Patching.connect(edit self, plug: Plug, socket: Socket) {
  proved require suits(@site, plug, socket) and @is_free(socket) and not @sockets.has(plug)

  (needs, switch) = (plug.needs(@site), socket.switch)
  spare = @spare_power[switch]
  if needs.power > spare {
    fail @refusal(
      plug,
      switch,
      "it needs {show_watts(needs.power)}, and only {show_watts(spare)} of the power budget is left",
    )
  }

  @spare_power[switch] = spare - needs.power
  @sockets[plug] = socket
  @plugs[socket] = plug
}
