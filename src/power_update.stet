// The order in which an update changes the power that's set aside for a switch's ports.
import ./site { PortPower }

// None is for a port that can't supply power.
pub data PowerChange { before: PortPower?, after: PortPower? }

// A port with no setting has nothing set aside, but is no longer forbidden to offer power.
fn PowerChange.gives(self) -> Bool {
  if @after is some(power) { power > (@before else 0) } else { @before == 0 }
}

// The positions of the ports whose power changes. Each goes straight to its new setting.
pub fn power_order(ports: [PowerChange]) -> List<Size> {
  changed =
    List<Size>.filled_by(ports.size, at => at).filter(at => ports[at].before != ports[at].after)
  changed.filter(at => not ports[at].gives()) + changed.filter(at => ports[at].gives())
}
