// What the technician has described, with every name looked up.
import ./name_key { NameKey }

pub type Watts = Decimal(1)

// The most that a port can supply, or what a switch has to set aside for a device.
pub type PortPower = Watts where 0 <= it <= 90
pub type Budget = Watts where it >= 0

// Switches keep 1 and 1002 to 1005 for themselves.
pub type Vlan = Int where 2 <= it <= 4094, not 1002 <= it <= 1005

pub type Medium = copper | fiber
pub type Side = from | to

pub type TentId = index of Site.tents
pub type SwitchId = index of Site.switches
pub type CableId = index of Site.cables
pub type NetworkId = index of Site.networks
pub type DeviceId = index of Site.devices

pub data Tent { name: Text, title: Text }

// What a port offers, or what a plug needs of one.
pub data Rating { medium: Medium, power: PortPower }
pub data Port { name: Text, rating: Rating }
pub data Switch { name: Text, tent: TentId, model: Text, budget: Budget, ports: List<Port> }

// `port` is a position in the switch's ports, if the technician chose one.
pub data CableEnd { switch: SwitchId, port: Size? }
pub data Cable { name: Text, medium: Medium, from: CableEnd, to: CableEnd }

pub data Network {
  name: Text,
  vlan: Vlan,
  gateway: DeviceId,    // What the network's other devices have to reach.
  home: SwitchId,       // The gateway's switch.
  is_management: Bool,  // Whether every switch is on this network itself.
}

pub data Kind {
  name: Text,
  needs: Rating,
  networks: List<NetworkId>,
  untagged: NetworkId?,  // One of `networks`. The rest are tagged.
  is_card_reader: Bool,
}

// A `device` line's name and its `was=`. Neither has the number that `count=` adds.
pub data Rename { name: NameKey, was: NameKey }

pub data Device {
  name: Text,
  rename: Rename?,
  kind: Kind,
  tent: TentId,
  switches: List<SwitchId>,  // Those that it may be plugged into.
  port: Size?,               // If the technician chose a port, there's only one switch.
}

pub data Site {
  title: Text,
  tents: List<Tent>,
  switches: List<Switch>,
  cables: List<Cable>,
  networks: List<Network>,
  devices: List<Device>,
}

// The site is described well, but its equipment can't do what's asked on these switches.
pub data Unplannable { message: Text, switches: List<SwitchId> }

pub fn Rating.serves(self, needs: Rating) -> Bool {
  @medium == needs.medium and @power >= needs.power
}

pub fn Rating.describe(self) -> Text {
  if @power == 0 { "{@medium.name} port" } else { "{@medium.name} port with {show_watts(@power)}" }
}

pub fn Side.opposite(self) -> Side {
  if self == :from { :to } else { :from }
}

pub fn Cable.end(self, side: Side) -> CableEnd {
  match side {
    :from => @from
    :to => @to
  }
}

pub spec fn all_cables(site: Site) -> [CableId] {
  claim every id: CableId { result.has(id) == (Int(id) < site.cables.size) }

  range_list(0, min(site.cables.size, 1 << 32)).map(at => CableId(at))
}

pub fn Site.cable_ids(self) -> List<CableId> {
  claim result == all_cables(self)

  List.filled_by(@cables.size, at => CableId(at))
}

pub fn Site.device_ids(self) -> List<DeviceId> { List.filled_by(@devices.size, at => DeviceId(at)) }

pub fn Site.network_ids(self) -> List<NetworkId> {
  List.filled_by(@networks.size, at => NetworkId(at))
}

pub fn Site.switch_ids(self) -> List<SwitchId> {
  List.filled_by(@switches.size, at => SwitchId(at))
}

pub fn Site.switches_in(self, tent: TentId) -> List<SwitchId> {
  @switch_ids().filter(id => @switches[id].tent == tent)
}

pub fn show_watts(watts: Watts) -> Text { "{watts.text().without_trailing_zeros()} W" }
