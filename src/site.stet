// What the technician has described, with every name looked up.

pub type Watts = Decimal(1)

// The most that a port can supply, or what a switch has to set aside for a device.
pub type PortPower = Watts where 0 <= it <= 90
pub type Budget = Watts where it >= 0

pub type Medium = copper | fiber

pub type TentId = index of Site.tents
pub type SwitchId = index of Site.switches
pub type CableId = index of Site.cables

pub data Tent { name: Text, title: Text }

// What a port offers, or what a plug needs of one.
pub data Rating { medium: Medium, power: PortPower }
pub data Port { name: Text, rating: Rating }
pub data Switch { name: Text, tent: TentId, model: Text, budget: Budget, ports: List<Port> }

// `port` is a position in the switch's ports, if the technician chose one.
pub data CableEnd { switch: SwitchId, port: Size? }
pub data Cable { name: Text, medium: Medium, from: CableEnd, to: CableEnd }

pub data Site { title: Text, tents: List<Tent>, switches: List<Switch>, cables: List<Cable> }

pub fn show_watts(watts: Watts) -> Text { "{watts.text().without_trailing_zeros()} W" }
