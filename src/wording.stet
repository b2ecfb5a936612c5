// How the parts of a plan are put into words, so that every output says them the same way.
import ./occupant { Occupant }
import ./patching { Plug, Socket }
import ./plan { Cut, Plan }
import ./site { CableId, DeviceId, NetworkId, Side, SwitchId, Watts, show_watts }

// Such as "bar Gi0/4".
pub fn socket_name(plan: Plan, socket: Socket) -> Text {
  switch = plan.site().switches[socket.switch]
  "{switch.name} {switch.ports[socket.port].name}"
}

pub fn cable_end_name(plan: Plan, cable: CableId, side: Side) -> Text {
  socket_name(plan, plan.patching.socket_of(:cable(cable, side)))
}

pub fn occupant_of(plan: Plan, plug: Plug) -> Occupant {
  site = plan.site()
  match plug {
    :device(id) => :device(site.devices[id].name)
    :cable(id, side) => {
      far = plan.patching.socket_of(:cable(id, side.opposite()))
      switch = site.switches[far.switch]
      :cable(site.cables[id].name, switch.name, switch.ports[far.port].name)
    }
  }
}

pub fn cut_name(plan: Plan, cut: Cut) -> Text {
  match cut {
    :cable(id) => plan.site().cables[id].name
    :lead(id) => "the lead of {plan.site().devices[id].name}"
  }
}

pub fn device_names(plan: Plan, devices: [DeviceId]) -> Text {
  devices.map(id => plan.site().devices[id].name).join(", ")
}

// Such as "pay 20, sound 30".
pub fn network_names(plan: Plan, networks: [NetworkId]) -> Text {
  if networks.is_empty() { return "none" }
  networks.map(id => "{plan.site().networks[id].name} {plan.site().networks[id].vlan}").join(", ")
}

// The same, with a note on each network that only uses this cable after a cut.
pub fn cable_networks(plan: Plan, cable: CableId) -> Text {
  networks = plan.networks_on(cable)
  if networks.is_empty() { return "none" }
  networks
    .map(id => {
      note = if plan.routes[id].main.has(cable) { "" } else { " (backup)" }
      "{network_names(plan, [id])}{note}"
    })
    .join(", ")
}

// Such as "14 W of 60 W".
pub fn power_use(plan: Plan, switch: SwitchId) -> Text {
  budget: Watts = plan.site().switches[switch].budget
  "{show_watts(budget - plan.patching.spare_power[switch])} of {show_watts(budget)}"
}
