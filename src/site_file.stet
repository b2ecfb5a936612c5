// Reads a site file, whose format is in README.md. A name may be used above the line that declares
// it.
import ./name_key { NameKey, is_same_name }
import ./names { Names, check_name }
import ./site {
  Budget, Cable, CableEnd, Device, DeviceId, Kind, Medium, Network, NetworkId, Port, PortPower,
  Rating, Rename, Site, Switch, SwitchId, Tent, TentId, Vlan, Watts,
}
import ./statements { Keyword, Mistake, Statement, read_all }
import ./port_names

// A switch sets power aside by a device's PoE class, whatever the device really draws.
pub const class_powers: List<PortPower> = [4, 7, 15.4, 30, 45, 60, 75, 90]

type DeviceCount = Int where 1 <= it <= 9999

type Model { name: Text, budget: Budget, ports: List<Port> = [] }

pub fn parse(text: Str) -> Site {
  statements = read_all(text)
  tents = read_tents(statements)
  switches = read_switches(statements)
  cables = read_cables(statements, switches)
  (devices, device_names) = read_devices(statements, switches)
  networks = read_networks(statements, devices, device_names)
  Site { title: read_title(statements), tents, switches, cables, networks, devices }
}

fn only(statements: [Statement], keyword: Keyword) -> List<Statement> {
  statements.filter(statement => statement.keyword == keyword)
}

// Each `child` statement, with the position of the nearest `parent` above it among all the parents.
fn children(statements: [Statement], parent: Keyword, child: Keyword) -> List<(Size, Statement)> {
  var found = List<(Size, Statement)>(), parent_count = 0
  for statement in statements {
    if statement.keyword == parent { parent_count += 1 }
    if statement.keyword != child { continue }
    if parent_count == 0 {
      fail statement.mistake("this line belongs below a {parent.name}")
    }

    found.push((parent_count - 1, statement))
  }

  found
}

fn checked_title(statement: Statement, title: Str) -> Text {
  if title.is_blank() or title.chars.any(char => char.is_unsafe_to_print()) {
    fail statement.mistake("a title can't be blank or have control characters")
  }

  title
}

fn read_title(statements: [Statement]) -> Text {
  match only(statements, :festival) {
    [] => fail Mistake { line: 1, message: "the file needs a line such as: festival \"My Fair\"" }
    [festival] => checked_title(festival, festival.subject)
    [_, second, ..] => fail second.mistake("there's already a festival line")
  }
}

fn read_tents(statements: [Statement]) -> List<Tent> {
  _ = Names.of(statements, :tent)
  only(statements, :tent).map(tent => {
    Tent { name: tent.subject, title: checked_title(tent, tent.option("title") else tent.subject) }
  })
}

fn read_medium(statement: Statement) -> Medium {
  if statement.has_flag("fiber") { :fiber } else { :copper }
}

fn read_rating(statement: Statement) -> Rating {
  medium = read_medium(statement)
  text = statement.option("poe") else return Rating { medium, power: 0 }
  if medium == :fiber { fail statement.mistake("fiber can't carry power") }
  watts = Watts.read(text)
  power = class_powers.first_where(each => watts == each) else fail statement.mistake(
    "poe= is the watts of a PoE class: 4, 7, 15.4, 30, 45, 60, 75 or 90"
  )

  Rating { medium, power }
}

fn read_budget(model: Statement) -> Budget {
  text = model.option("budget") else return 0
  if Watts.read(text) is not some(watts) or watts < 0 {
    fail model.mistake("budget= is a number of watts, such as 370 or 123.2")
  }

  watts
}

fn read_models(statements: [Statement]) -> List<Model> {
  var models =
    only(statements, :model).map(model => Model { name: model.subject, budget: read_budget(model) })
  for (position, statement) in children(statements, :model, :ports) {
    edit model = models[position]
    rating = read_rating(statement)
    names = port_names.expand_range(statement.subject)
      else fail statement.mistake("write ports as in Gi1/0/9 or Gi1/0/1-8, with numbers up to 999")
    for name in names {
      if model.ports.any(port => port_names.is_same_port(port.name, name)) {
        fail statement.mistake("model {model.name} already has a port {name}")
      }

      model.ports.push(Port { name, rating })
    }
  }

  models
}

fn read_switches(statements: [Statement]) -> List<Switch> {
  model_names = Names.of(statements, :model)
  models = read_models(statements)
  children(statements, :tent, :switch).map(((tent, switch)) => {
    model = models[model_names.find(switch, switch.required("model"))]
    Switch {
      name: switch.subject,
      tent: TentId(tent),
      model: model.name,
      budget: model.budget,
      ports: model.ports,
    }
  })
}

// The port that this option chooses, if the statement has it.
fn read_port(statement: Statement, option: Str, switch: Switch) -> Size? {
  name = try statement.option(option)
  switch.ports.find_where(port => is_same_name(port.name, name))
    else fail statement.mistake("switch {switch.name} has no port \"{name}\"")
}

fn read_cable_end(cable: Statement, side: Str, names: Names, switches: [Switch]) -> CableEnd {
  switch = names.find(cable, cable.required(side))
  CableEnd { switch: SwitchId(switch), port: read_port(cable, "{side}-port", switches[switch]) }
}

fn read_cables(statements: [Statement], switches: [Switch]) -> List<Cable> {
  _ = Names.of(statements, :cable)
  switch_names = Names.of(statements, :switch)
  only(statements, :cable).map(cable => {
    from = read_cable_end(cable, "from", switch_names, switches)
    to = read_cable_end(cable, "to", switch_names, switches)
    if from.switch == to.switch { fail cable.mistake("a cable joins two different switches") }
    Cable { name: cable.subject, medium: read_medium(cable), from, to }
  })
}

fn read_kind(kind: Statement, network_names: Names) -> Kind {
  untagged = kind.option("network").map(name => NetworkId(network_names.find(kind, name)))
  var networks: List<NetworkId> = if untagged is some(network) { [network] } else { [] }
  if kind.option("tagged") is some(names) {
    for name in names.split(',') {
      network = NetworkId(network_names.find(kind, name))
      if networks.has(network) { fail kind.mistake("network {name} is given twice") }
      networks.push(network)
    }
  }

  if networks.is_empty() {
    fail kind.mistake("kind {kind.subject} needs network= or tagged=")
  }

  is_card_reader = kind.has_flag("card-reader")
  Kind { name: kind.subject, needs: read_rating(kind), networks, untagged, is_card_reader }
}

// `device till count=2` stands for till-1 and till-2.
fn counted_names(device: Statement) -> List<Text> {
  text = device.option("count") else return [device.subject]
  if text.to_int() is not some(number) or DeviceCount.of(number) is not some(count) {
    fail device.mistake("count= is a number from 1 to 9999")
  }

  List.filled_by(count, index => "{device.subject}-{index + 1}")
}

fn read_rename(device: Statement) -> Rename? {
  was = try device.option("was")
  check_name(device, was)
  Rename { name: NameKey(device.subject), was: NameKey(was) }
}

fn allowed_switches(
  device: Statement,
  tent: TentId,
  switches: [Switch],
  switch_names: Names,
) -> List<SwitchId> {
  if device.option("switch") is some(name) { return [SwitchId(switch_names.find(device, name))] }
  var allowed = List<SwitchId>()
  for position, switch in switches {
    if switch.tent == tent { allowed.push(SwitchId(position)) }
  }

  if allowed.is_empty() {
    fail device.mistake("this tent has no switch: add one, or name another tent's with switch=")
  }

  if allowed.size > 1 and device.option("port") is not none {
    fail device.mistake("this tent has several switches, so port= needs switch=")
  }

  allowed
}

fn read_devices(statements: [Statement], switches: [Switch]) -> (List<Device>, Names) {
  network_names = Names.of(statements, :network)
  switch_names = Names.of(statements, :switch)
  kind_names = Names.of(statements, :kind)
  kinds = only(statements, :kind).map(kind => read_kind(kind, network_names))
  var devices = List<Device>(), names = Names(:device)
  for (position, device) in children(statements, :tent, :device) {
    tent = TentId(position)
    kind = kinds[kind_names.find(device, device.required("kind"))]
    allowed = allowed_switches(device, tent, switches, switch_names)
    port = read_port(device, "port", switches[Int(allowed[0])])
    rename = read_rename(device)
    for name in counted_names(device) {
      names.declare(device, name)
      devices.push(Device { name, rename, kind, tent, switches: allowed, port })
    }
  }

  (devices, names)
}

fn read_vlan(network: Statement) -> Vlan {
  if network.required("vlan").to_int() is some(number) and Vlan.of(number) is some(vlan) {
    return vlan
  }

  fail network.mistake("vlan= is a number from 2 to 4094, and not 1002 to 1005")
}

fn read_networks(statements: [Statement], devices: [Device], device_names: Names) -> List<Network> {
  var networks = List<Network>()
  for position, network in only(statements, :network) {
    vlan = read_vlan(network)
    if networks.first_where(other => other.vlan == vlan) is some(other) {
      fail network.mistake("VLAN {vlan} already belongs to network {other.name}")
    }

    gateway = DeviceId(device_names.find(network, network.required("gateway")))
    device = devices[Int(gateway)]
    if not device.kind.networks.has(NetworkId(position)) {
      fail network.mistake(
        "gateway {device.name} isn't on this network: add it to kind {device.kind.name}"
      )
    }

    [home] = device.switches
      else fail network.mistake("gateway {device.name} has a choice of switches: give it switch=")

    is_management = network.has_flag("management")
    networks.push(Network { name: network.subject, vlan, gateway, home, is_management })
  }

  networks
}
