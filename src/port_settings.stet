// How one port of a switch is set, and the commands of Cisco IOS that set it.
import ./site { PortPower, Vlan }

// All cables cost the same whatever their speed, so spanning tree takes the fewest hops, as the
// plan assumes. A backup cable's extra 1 only breaks ties.
const main_cost = 20000
const backup_cost = main_cost + 1

const vlans_per_line = 20  // IOS limits the length of a line.

pub type Mode = access | trunk

// All of a port's settings but its power. The defaults are those of an unused port, and none is
// whatever an erased switch has.
pub data Link {
  description: Text = "unused",
  is_on: Bool = false,
  mode: Mode? = none,
  access_vlan: Vlan? = none,
  allowed: Set<Vlan>? = none,
  native_vlan: Vlan? = none,
  negotiates: Bool = true,
  portfast: Mode? = none,
  has_bpdu_guard: Bool = false,
  has_cost: Bool = false,
  backups: Set<Vlan> = Set(),
}

// `power` is what's set aside for the port, or none if it can't supply any.
pub data PortSettings { name: Text, link: Link, power: PortPower? }

// None puts a setting back as an erased switch has it.
pub type Command =
  | description(Text)
  | on(Bool)
  | mode(Mode?)
  | access_vlan(Vlan?)
  | allow(Set<Vlan>?)
  | add_vlans(Set<Vlan>)
  | remove_vlans(Set<Vlan>)
  | native_vlan(Vlan?)
  | negotiates(Bool)
  | portfast(Mode?)
  | bpdu_guard(Bool)
  | cost(Bool)
  | add_backups(Set<Vlan>)
  | remove_backups(Set<Vlan>)
  | power(PortPower?)

fn trunk(description: Str, vlans: [Vlan]) -> Link {
  Link { description, is_on: true, mode: :trunk, allowed: Set.of(vlans), negotiates: false }
}

pub fn Link.for_device(name: Str, vlans: [Vlan], untagged: Vlan?) -> Link {
  if untagged is none or vlans.size != 1 {
    return Link { ..trunk(name, vlans), native_vlan: untagged, portfast: :trunk }
  }

  Link {
    description: name,
    is_on: true,
    mode: :access,
    access_vlan: untagged,
    portfast: :access,
    has_bpdu_guard: true,
  }
}

pub fn Link.for_cable(description: Str, vlans: [Vlan], backups: [Vlan]) -> Link {
  Link { ..trunk(description, vlans), has_cost: true, backups: Set.of(backups) }
}

pub fn Link.vlans(self) -> Set<Vlan> {
  if @access_vlan is some(vlan) { Set.of([vlan]) } else { @allowed else Set() }
}

// What sets up a port that has just been reset. The list of networks comes before the mode, because
// a trunk without one carries every network.
pub fn PortSettings.commands(self) -> List<Command> {
  var commands: List<Command> = [:description(@link.description)]
  if @link.access_vlan is some(vlan) { commands.push(:access_vlan(vlan)) }
  if @link.allowed is some(vlans) { commands.push(:allow(vlans)) }
  if @link.mode is some(mode) { commands.push(:mode(mode)) }
  if not @link.negotiates { commands.push(:negotiates(false)) }
  if @link.native_vlan is some(vlan) { commands.push(:native_vlan(vlan)) }
  if @link.portfast is some(mode) { commands.push(:portfast(mode)) }
  if @link.has_bpdu_guard { commands.push(:bpdu_guard(true)) }
  if @link.has_cost { commands += [:cost(true), :add_backups(@link.backups)] }
  if @power is some(power) { commands.push(:power(power)) }
  commands + [:on(@link.is_on)]
}

// IOS counts power in milliwatts, and a PortPower's units are tenths of a watt.
pub fn milliwatts(power: PortPower) -> Int { power.units * 100 }

fn allowed_lines(vlans: Set<Vlan>, first_verb: Str, later_verb: Str) -> List<Text> {
  var lines = List<Text>()
  for chunk in vlans.keys().sorted().map(vlan => "{vlan}").chunks(vlans_per_line) {
    verb = if lines.is_empty() { first_verb } else { later_verb }
    lines.push("switchport trunk allowed vlan {verb}{chunk.join(",")}")
  }

  lines
}

fn Command.lines(self) -> List<Text> {
  match self {
    :description(text) => ["description {text}"]
    :on(true) => ["no shutdown"]
    :on(false) => ["shutdown"]
    :mode(some(mode)) => ["switchport mode {mode.name}"]
    :mode(none) => ["no switchport mode"]
    :access_vlan(some(vlan)) => ["switchport access vlan {vlan}"]
    :access_vlan(none) => ["no switchport access vlan"]
    :allow(some(vlans)) if vlans.is_empty() => ["switchport trunk allowed vlan none"]
    :allow(some(vlans)) => allowed_lines(vlans, "", "add ")
    :allow(none) => ["no switchport trunk allowed vlan"]
    :add_vlans(vlans) => allowed_lines(vlans, "add ", "add ")
    :remove_vlans(vlans) => allowed_lines(vlans, "remove ", "remove ")
    :native_vlan(some(vlan)) => ["switchport trunk native vlan {vlan}"]
    :native_vlan(none) => ["no switchport trunk native vlan"]
    :negotiates(false) => ["switchport nonegotiate"]
    :negotiates(true) => ["no switchport nonegotiate"]
    :portfast(some(:access)) => ["spanning-tree portfast"]
    :portfast(some(:trunk)) => ["spanning-tree portfast trunk"]
    :portfast(none) => ["no spanning-tree portfast"]
    :bpdu_guard(true) => ["spanning-tree bpduguard enable"]
    :bpdu_guard(false) => ["no spanning-tree bpduguard"]
    :cost(true) => ["spanning-tree cost {main_cost}"]
    :cost(false) => ["no spanning-tree cost"]
    :add_backups(vlans) => vlans.map(vlan => "spanning-tree vlan {vlan} cost {backup_cost}")
    :remove_backups(vlans) => vlans.map(vlan => "no spanning-tree vlan {vlan} cost")
    :power(some(power)) if power == 0 => ["power inline never"]
    :power(some(power)) => ["power inline static max {milliwatts(power)}"]
    :power(none) => ["power inline auto"]
  }
}

pub fn interface_lines(port: Str, commands: [Command]) -> List<Text> {
  ["interface {port}"] + commands.flat_map(command => command.lines()).map(line => " {line}")
}
