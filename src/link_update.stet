// Takes a live port from one plan's settings to another's. It never resets the port, which would
// drop its networks and offer power to whatever is plugged in.
import ./port_settings { Command, Link }

type Script { commands: List<Command> = [] }

fn Script.send_if(edit self, is_needed: Bool, take command: Command) {
  if is_needed { @commands.push(command) }
}

// Networks are added before the untagged one changes, and removed after that. A network has its
// backup's cost for as long as it's on the cable.
fn Script.set_trunk_side(edit self, before: Link, after: Link) {
  @send_if(before.has_bpdu_guard != after.has_bpdu_guard, :bpdu_guard(after.has_bpdu_guard))
  @send_if(before.portfast != after.portfast, :portfast(after.portfast))
  @send_if(before.has_cost != after.has_cost, :cost(after.has_cost))
  dearer = after.backups.difference(before.backups)
  @send_if(not dearer.is_empty(), :add_backups(dearer))
  if before.allowed is some(had) and after.allowed is some(wanted) {
    (added, removed) = (wanted.difference(had), had.difference(wanted))
    @send_if(not added.is_empty(), :add_vlans(added))
    @send_if(before.native_vlan != after.native_vlan, :native_vlan(after.native_vlan))
    @send_if(not removed.is_empty(), :remove_vlans(removed))
  } else {
    @send_if(before.allowed != after.allowed, :allow(after.allowed))
    @send_if(before.native_vlan != after.native_vlan, :native_vlan(after.native_vlan))
  }

  cheaper = before.backups.difference(after.backups)
  @send_if(not cheaper.is_empty(), :remove_backups(cheaper))
}

// IOS only lets a port stop negotiating while it has a mode, so that goes on this side.
fn Script.set_access_side(edit self, before: Link, after: Link) {
  @send_if(before.access_vlan != after.access_vlan, :access_vlan(after.access_vlan))
  @send_if(before.negotiates != after.negotiates, :negotiates(after.negotiates))
}

// What the new mode needs is set before the mode changes, and what the old one needed is cleared
// afterward.
pub fn link_commands(before: Link, after: Link) -> List<Command> {
  var script = Script {}
  script.send_if(before.description != after.description, :description(after.description))
  script.send_if(before.is_on and not after.is_on, :on(false))
  if after.mode == :trunk {
    script.set_trunk_side(before, after)
    script.send_if(before.mode != after.mode, :mode(after.mode))
    script.set_access_side(before, after)
  } else {
    script.set_access_side(before, after)
    script.send_if(before.mode != after.mode, :mode(after.mode))
    script.set_trunk_side(before, after)
  }

  script.send_if(after.is_on and not before.is_on, :on(true))
  script.commands
}
