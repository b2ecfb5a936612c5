// Takes a live port from one plan's settings to another's. It never resets the port, which would
// drop its networks and offer power to whatever is plugged in.
import ./link_model { PortState, never_interrupts, obey, run, serves, state_of }
import ./port_settings { Command, Link }
import ./site { Vlan }

// The commands so far, on the way from one of these to the other.
type Script { before: Link, after: Link, commands: List<Command> = [] }
  claim never_interrupts(@commands, @before, @after)

spec fn Script.port(self) -> PortState { run(@before, @commands) }

spec fn with_access_side(port: PortState, source: PortState) -> PortState {
  PortState { ..port, access_vlan: source.access_vlan, negotiates: source.negotiates }
}

spec fn with_trunk_side(port: PortState, source: PortState) -> PortState {
  PortState {
    ..with_access_side(source, port),
    description: port.description,
    is_on: port.is_on,
    mode: port.mode,
  }
}

fn Script.send_if(edit self, is_needed: Bool, take command: Command) {
  proved require if is_needed { serves(obey(@port(), command), @before, @after) }
  claim identical(
    @port(),
    if is_needed { obey((old self).port(), old command) } else { (old self).port() },
  )
  claim @commands.size == (old @commands).size + if is_needed { 1 } else { 0 }

  if is_needed { @commands.push(command) }
}

fn only_in(vlans: Set<Vlan>, others: Set<Vlan>) -> Set<Vlan> {
  claim every vlan: Vlan {
    result.keys().has(vlan) == (vlans.keys().has(vlan) and not others.keys().has(vlan))
  }

  claim if vlans == others { result.is_empty() }

  vlans.difference(others)
}

// Networks are added before the untagged one changes, and removed after that.
fn Script.set_networks(edit self) {
  proved require @port().allowed == state_of(@before).allowed
  proved require @port().native_vlan == @before.native_vlan
  proved require @port().mode != :trunk or (@before.mode == :trunk and @after.mode == :trunk)
  claim identical(@port(), PortState {
    ..(old self).port(),
    allowed: @port().allowed,
    native_vlan: @after.native_vlan,
  })

  claim @port().allowed == state_of(@after).allowed
  claim if @before == @after { @commands.size == (old @commands).size }

  (before, after) = (@before, @after)
  if before.allowed is some(had) and after.allowed is some(wanted) {
    (added, removed) = (only_in(wanted, had), only_in(had, wanted))
    @send_if(not added.is_empty(), :add_vlans(added))
    @send_if(before.native_vlan != after.native_vlan, :native_vlan(after.native_vlan))
    @send_if(not removed.is_empty(), :remove_vlans(removed))
  } else {
    @send_if(before.allowed != after.allowed, :allow(after.allowed))
    @send_if(before.native_vlan != after.native_vlan, :native_vlan(after.native_vlan))
  }
}

// A network has its backup's cost for as long as it's on the cable.
fn Script.set_trunk_side(edit self) {
  proved require identical(@port(), with_trunk_side(@port(), state_of(@before)))
  proved require @port().mode != :trunk or (@before.mode == :trunk and @after.mode == :trunk)
  claim @port() == with_trunk_side((old self).port(), state_of(@after))
  claim if @before == @after { @commands.size == (old @commands).size }

  (before, after) = (@before, @after)
  (dearer, cheaper) =
    (only_in(after.backups, before.backups), only_in(before.backups, after.backups))
  @send_if(before.has_bpdu_guard != after.has_bpdu_guard, :bpdu_guard(after.has_bpdu_guard))
  @send_if(before.portfast != after.portfast, :portfast(after.portfast))
  @send_if(before.has_cost != after.has_cost, :cost(after.has_cost))
  @send_if(not dearer.is_empty(), :add_backups(dearer))
  @set_networks()
  @send_if(not cheaper.is_empty(), :remove_backups(cheaper))
}

// IOS only lets a port stop negotiating while it has a mode, so that goes on this side.
fn Script.set_access_side(edit self) {
  proved require identical(@port(), with_access_side(@port(), state_of(@before)))
  proved require @port().mode != :access or @after.mode != :trunk
  claim identical(@port(), with_access_side((old self).port(), state_of(@after)))
  claim if @before == @after { @commands.size == (old @commands).size }

  (before, after) = (@before, @after)
  @send_if(before.access_vlan != after.access_vlan, :access_vlan(after.access_vlan))
  @send_if(before.negotiates != after.negotiates, :negotiates(after.negotiates))
}

// What the new mode needs is set before the mode changes, and what the old one needed is cleared
// afterward.
pub fn link_commands(before: Link, after: Link) -> List<Command> {
  claim run(before, result) == state_of(after)
  claim never_interrupts(result, before, after)
  claim if before == after { result.is_empty() }

  var script = Script { before, after }
  script.send_if(before.description != after.description, :description(after.description))
  script.send_if(before.is_on and not after.is_on, :on(false))
  if after.mode == :trunk {
    script.set_trunk_side()
    script.send_if(before.mode != after.mode, :mode(after.mode))
    script.set_access_side()
  } else {
    script.set_access_side()
    script.send_if(before.mode != after.mode, :mode(after.mode))
    script.set_trunk_side()
  }

  script.send_if(after.is_on and not before.is_on, :on(true))
  script.commands
}
