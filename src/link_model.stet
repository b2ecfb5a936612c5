// What a switch's port does with each command, for the claims on updates. None of this is built.
import ./port_settings { Command, Link, Mode }
import ./site { Vlan }

// The same as a Link, but with sets that a proof can add to.
pub spec data PortState {
  description: Text,
  is_on: Bool,
  mode: Mode?,
  access_vlan: Vlan?,
  allowed: SpecSet<Vlan>?,
  native_vlan: Vlan?,
  negotiates: Bool,
  portfast: Mode?,
  has_bpdu_guard: Bool,
  has_cost: Bool,
  backups: SpecSet<Vlan>,
}

spec fn listed(vlans: Set<Vlan>?) -> SpecSet<Vlan>? {
  if vlans is some(set) { SpecSet.of(set.keys()) } else { none }
}

pub spec fn state_of(link: Link) -> PortState {
  PortState {
    description: link.description,
    is_on: link.is_on,
    mode: link.mode,
    access_vlan: link.access_vlan,
    allowed: listed(link.allowed),
    native_vlan: link.native_vlan,
    negotiates: link.negotiates,
    portfast: link.portfast,
    has_bpdu_guard: link.has_bpdu_guard,
    has_cost: link.has_cost,
    backups: SpecSet.of(link.backups.keys()),
  }
}

// Adding to a list or removing from it is only described for a port that has one.
pub spec fn obey(port: PortState, command: Command) -> PortState {
  had = port.allowed else SpecSet<Vlan>()
  match command {
    :description(description) => PortState { ..port, description }
    :on(is_on) => PortState { ..port, is_on }
    :mode(mode) => PortState { ..port, mode }
    :access_vlan(access_vlan) => PortState { ..port, access_vlan }
    :allow(vlans) => PortState { ..port, allowed: listed(vlans) }
    :add_vlans(vlans) => PortState { ..port, allowed: had.union(SpecSet.of(vlans.keys())) }
    :remove_vlans(vlans) => PortState { ..port, allowed: had.difference(SpecSet.of(vlans.keys())) }
    :native_vlan(native_vlan) => PortState { ..port, native_vlan }
    :negotiates(negotiates) => PortState { ..port, negotiates }
    :portfast(portfast) => PortState { ..port, portfast }
    :bpdu_guard(has_bpdu_guard) => PortState { ..port, has_bpdu_guard }
    :cost(has_cost) => PortState { ..port, has_cost }
    :add_backups(vlans) => PortState {
      ..port,
      backups: port.backups.union(SpecSet.of(vlans.keys())),
    }
    :remove_backups(vlans) => PortState {
      ..port,
      backups: port.backups.difference(SpecSet.of(vlans.keys())),
    }
    :power(_) => port
  }
}

pub spec fn run(link: Link, commands: [Command]) -> PortState {
  last = commands.last() else return state_of(link)
  obey(run(link, commands[..commands.size - 1]), last)
}

// A trunk with no list carries every network.
spec fn carries(port: PortState, vlan: Vlan) -> Bool {
  port.is_on and match port.mode {
    some(:access) => port.access_vlan == vlan
    some(:trunk) => port.allowed is not some(vlans) or vlans.has(vlan)
    none => false
  }
}

spec fn carries_untagged(port: PortState, vlan: Vlan) -> Bool {
  carries(port, vlan) and (port.mode == :access or port.native_vlan == vlan)
}

// The port has all that both plans give it.
pub spec fn serves(port: PortState, before: Link, after: Link) -> Bool {
  (first, second) = (state_of(before), state_of(after))
  (if before.is_on and after.is_on { port.is_on })
    and (every vlan: Vlan {
      if carries(first, vlan) and carries(second, vlan) { carries(port, vlan) }
    })
    and every vlan: Vlan {
      if carries_untagged(first, vlan) and carries_untagged(second, vlan) {
        carries_untagged(port, vlan)
      }
    }
}

// It has that before the first of these commands, and after each.
pub spec fn never_interrupts(commands: [Command], before: Link, after: Link) -> Bool {
  serves(run(before, commands), before, after)
    and (commands.is_empty() or never_interrupts(commands[..commands.size - 1], before, after))
}
