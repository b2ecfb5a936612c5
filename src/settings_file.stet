// Reads back the settings that were written for a switch. Whatever makes no sense is left out as
// it's read, and is then found by writing the settings again and comparing the two.
import ./name_key { NameKey }
import ./names { is_name }
import ./occupant { Occupant }
import ./port_names { expand_range }
import ./port_settings { Link, PortSettings, milliwatts }
import ./site { PortPower, Vlan }
import ./site_file { class_powers }
import ./switch_settings { NetworkSettings, Settings, root_priority }

// Where a file differs from any that festnet would write.
pub data Damage { line: Int, message: Text }

// A network's lines, or a port's.
type Block { lines: List<Str> }

// What follows these words, on each line that begins with them.
fn Block.values(self, start: Str) -> List<Str> {
  @lines.filter_map(line => line.strip_prefix(start))
}

fn Block.value(self, start: Str) -> Str? { @values(start).first() }

fn read_vlan(digits: Str) -> Vlan? { Vlan.of(try digits.to_int()) }

fn read_network(block: Block) -> NetworkSettings? {
  vlan = try read_vlan(try block.value("vlan "))
  name = try block.value(" name ")
  if not is_name(name) { return none }
  is_root = block.value("spanning-tree vlan {vlan} priority ") == "{root_priority}"
  NetworkSettings { vlan, name, is_root, is_management: block.lines.has("interface Vlan{vlan}") }
}

fn read_link(block: Block) -> Link? {
  description = try block.value(" description ")
  if description == "unused" and block.lines.has(" shutdown") { return none }
  allowed = block.values(" switchport trunk allowed vlan ")
    .flat_map(list => list.trim_prefix("add ").split(',').filter_map(each => read_vlan(each)))
  vlans = Set.of(allowed).keys()
  occupant = try Occupant.from_description(description)
  match occupant {
    :cable(_, _, _) => {
      dearer = block.values(" spanning-tree vlan ").filter_map(rest => read_vlan(rest.cut(' ').0))
      Link.for_cable(occupant.description(), vlans, dearer.filter(vlan => vlans.has(vlan)))
    }
    :device(name) => {
      if block.value(" switchport access vlan ") is some(digits)
          and read_vlan(digits) is some(vlan) {
        return Link.for_device(name, [vlan], vlan)
      }

      native = block.value(" switchport trunk native vlan ")
      Link.for_device(name, vlans, vlans.first_where(vlan => native == "{vlan}"))
    }
  }
}

fn read_power(block: Block, link: Link) -> PortPower? {
  setting = try block.value(" power inline ")
  is_for_device = link.portfast is not none
  class_powers.first_where(power => is_for_device and setting == "static max {milliwatts(power)}")
    else 0
}

fn read_port(block: Block) -> PortSettings? {
  name = try block.value("default interface ")
  if expand_range(name) is not some([only]) or only != name { return none }
  link = read_link(block) else Link {}
  PortSettings { name, link, power: read_power(block, link) }
}

// The first line is a comment, but only it says what the model is.
fn read_heading(line: Str) -> Settings? {
  [_, _, name, _, model, _, _, tent] =
    line.words().map(word => word.trim_suffix(",")) else return none
  if not [name, model, tent].all(each => is_name(each)) { return none }
  Settings { name, model, tent, networks: [], ports: [] }
}

// The lines that count, with their numbers.
fn significant_lines(text: Str) -> List<(Int, Str)> {
  var found = List<(Int, Str)>()
  for index, line in text.trim_prefix("\u{feff}").lines() {
    if index == 0 or not (line.starts_with("!") or line.is_blank()) {
      found.push((index + 1, line))
    }
  }

  found
}

fn blocks_of(lines: [(Int, Str)]) -> List<Block> {
  var blocks = List<Block>()
  for (_, line) in lines {
    if line.starts_with("vlan ") or line.starts_with("default ") {
      blocks.push(Block { lines: [] })
    }

    if edit blocks.last() is some(block) { block.lines.push(line) }
  }

  blocks
}

fn stray(line: Int) -> Damage { Damage { line, message: "festnet wouldn't write this here" } }

pub fn parse(text: Str) -> Settings {
  lines = significant_lines(text)
  (_, heading) = lines.first() else fail Damage { line: 1, message: "the file is empty" }
  var settings = read_heading(heading) else fail stray(1)
  var vlans = Set<Vlan>(), ports = Set<NameKey>()
  for block in blocks_of(lines) {
    if read_network(block) is some(network) and vlans.add(network.vlan) {
      settings.networks.push(network)
    } else if read_port(block) is some(port) and ports.add(NameKey(port.name)) {
      settings.ports.push(port)
    }
  }

  rewritten = settings.text()
  expected = significant_lines(rewritten)
  for at, (number, line) in lines {
    if expected.get(at)?.1 != line { fail stray(number) }
  }

  if lines.size < expected.size {
    fail Damage { line: lines[lines.size - 1].0, message: "the file ends too soon" }
  }

  settings
}
