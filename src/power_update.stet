// The order in which an update changes the power that's set aside for a switch's ports.
import ./site { PortPower }

// None is for a port that can't supply power.
pub data PowerChange { before: PortPower?, after: PortPower? }

// A port with no setting has nothing set aside, but is no longer forbidden to offer power.
fn PowerChange.gives(self) -> Bool {
  if @after is some(power) { power > (@before else 0) } else { @before == 0 }
}

// In tenths of a watt.
spec fn reserved(power: PortPower?) -> Int {
  if power is some(watts) { watts.units } else { 0 }
}

spec fn rise(port: PowerChange) -> Int { reserved(port.after) - reserved(port.before) }

spec fn takes_back_first(ports: [PowerChange], order: [Size]) -> Bool {
  (every at in order { at < ports.size }) and every later in 0..order.size {
    every sooner in 0..later {
      rise(ports[order[sooner]]) <= 0 or rise(ports[order[later]]) >= 0
    }
  }
}

// The positions of the ports whose power changes. Each goes straight to its new setting.
pub fn power_order(ports: [PowerChange]) -> List<Size> {
  claim every at: Size {
    result.has(at) == (ports.get(at) is some(port) and port.before != port.after)
  }

  claim takes_back_first(ports, result)

  changed =
    List<Size>.filled_by(ports.size, at => at).filter(at => ports[at].before != ports[at].after)
  changed.filter(at => not ports[at].gives()) + changed.filter(at => ports[at].gives())
}

// All that's set aside, once the ports in `done` have their new settings.
spec fn total(ports: [PowerChange], done: [Size]) -> Int {
  range_list(0, ports.size)
    .sum(at => reserved(if done.has(at) { ports[at].after } else { ports[at].before }))
}

// However far an update has got, the switch has no more set aside than it began or will end with.
pub proof fn never_overdraws(ports: [PowerChange], count: Size) {
  require count <= power_order(ports).size
  claim total(ports, power_order(ports)[..count])
    <= max(ports.sum(port => reserved(port.before)), ports.sum(port => reserved(port.after)))
}
