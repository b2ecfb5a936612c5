// The plan that's on the switches now, as its labels and settings record it.
import csv
import io
import ./labels
import ./name_key { NameKey }
import ./occupant { Occupant }
import ./plan_folder { listed_files, settings_files }
import ./port_settings { Link, PortSettings }
import ./renames_file
import ./settings_file
import ./site { Rename }
import ./switch_settings { Settings }

pub data Label { switch: Text, port: Text, occupant: Occupant }

// What a plug is known by from one plan to the next.
pub type Identity = device(NameKey) | cable_end(cable: NameKey, switch: NameKey)

pub data Earlier {
  labels: List<Label>,
  switches: Map<NameKey, Settings>,
  renames_done: Set<Rename>,
}

// The message names the folder or the file.
pub data Unusable { message: Text }

pub fn Identity.of_cable_end(cable: Str, switch: Str) -> Identity {
  :cable_end(NameKey(cable), NameKey(switch))
}

pub fn Label.identity(self) -> Identity {
  match @occupant {
    :device(name) => :device(NameKey(name))
    :cable(name, _, _) => Identity.of_cable_end(name, @switch)
  }
}

pub fn Earlier.settings_of(self, switch: Str) -> read Settings? { @switches.get(NameKey(switch)) }

pub fn Earlier.port_of(self, label: Label) -> read PortSettings {
  settings = @settings_of(label.switch) else panic("a label's switch has settings")
  settings.ports.first_where(port => port.name == label.port) else panic("so has its port")
}

// How the labels spell this device's name.
pub fn Earlier.spelling_of(self, device: NameKey) -> Text {
  label = @labels.first_where(each => each.identity() == :device(device))
    else panic("the earlier plan has this device")
  label.occupant.description()
}

fn unusable(folder: io.Folder, file: Str, problem: Str) -> Unusable {
  Unusable { message: "\"{folder.name_of(file)}\": {problem}" }
}

fn disagreement(folder: io.Folder, switch: Str, port: Str) -> Unusable {
  file = folder.name_of(plan_folder.settings(switch))
  unusable(folder, plan_folder.labels, "it disagrees with \"{file}\" about port {port}")
}

fn read_switches(folder: io.Folder) -> Map<NameKey, Settings> {
  var switches = Map<NameKey, Settings>()
  for file in settings_files(folder) {
    text = folder.read_text(file)
    settings = settings_file.parse(text) catch e {
      fail unusable(folder, file, "line {e.line}: {e.message}")
    }

    key = NameKey(settings.name)
    if file != plan_folder.settings(settings.name) or switches.has(key) {
      fail unusable(folder, file, "the settings of switch {settings.name} don't belong here")
    }

    switches[key] = settings
  }

  switches
}

// Whether a label's list of networks, such as "pay 20, sound 30", is what this port is set up for.
fn lists_networks(listed: Str, link: Link, settings: Settings) -> Bool {
  vlans = link.vlans()
  if vlans.is_empty() { return listed == "none" and link.portfast is none }
  known = settings.networks.filter(network => vlans.has(network.vlan))
  expected = known.map(network => "{network.name} {network.vlan}")
  known.size == vlans.size
    and listed.split_text(", ").map(each => "{each}").sorted() == expected.sorted()
}

// A label has to name its port just as the settings do, case included.
data PortSpelling { switch: Text, port: Text }

// Each port that's switched on.
type Links = Map<PortSpelling, Link>

fn links_in_use(switches: Map<NameKey, Settings>) -> Links {
  var links = Links()
  for _, settings in switches {
    for port in settings.ports {
      if port.link.is_on {
        links[PortSpelling { switch: settings.name, port: port.name }] = port.link
      }
    }
  }

  links
}

// Every port that's on has one label, which says what its settings do.
fn read_labels(folder: io.Folder, switches: Map<NameKey, Settings>, links: Links) -> List<Label> {
  file = plan_folder.labels
  text = folder.read_text(file)
  rows = csv.rows(text, ',') catch e { fail unusable(folder, file, "{e}") }
  if rows.first() != labels.columns { fail unusable(folder, file, "its first row is wrong") }
  var found = List<Label>(), unlabeled = copy links
  for index, row in rows[1..] {
    if row is not [tent, switch, port, label, networks]
        or Occupant.from_label(label) is not some(occupant) {
      fail unusable(folder, file, "row {index + 2} isn't a label")
    }

    settings = switches.get(NameKey(switch))
      else fail unusable(folder, plan_folder.settings(switch), "{file} needs it, but it's missing")
    link = unlabeled.swap_remove(PortSpelling { switch, port })
      else fail disagreement(folder, switch, port)
    if tent != settings.tent
        or link.description != occupant.description()
        or not lists_networks(networks, link, settings) {
      fail disagreement(folder, switch, port)
    }

    found.push(Label { switch, port, occupant })
  }

  if unlabeled.keys().first() is some(PortSpelling { switch, port }) {
    fail disagreement(folder, switch, port)
  }

  found
}

// Nothing is in two ports, and the two ends of a cable agree.
fn check_plugs(folder: io.Folder, found: [Label], links: Links) {
  var seen = Set<Identity>()
  for label in found {
    if not seen.add(label.identity()) {
      fail unusable(folder, plan_folder.labels, "{label.occupant.description()} is in two ports")
    }

    :cable(name, switch, port) = label.occupant else continue
    near = links[PortSpelling { switch: label.switch, port: label.port }]
    if links.get(PortSpelling { switch, port }) is not some(far)
        or far.description != Occupant.cable(name, label.switch, label.port).description()
        or far.vlans() != near.vlans() {
      fail disagreement(folder, switch, port)
    }
  }
}

// Most plans have no such file.
fn read_renames_done(folder: io.Folder) -> Set<Rename> {
  file = plan_folder.renames_done
  if not listed_files(folder).has(file) and not folder.exists(file) { return Set() }
  text = folder.read_text(file)
  if not text.ends_with("\n") {
    fail unusable(folder, file, "it's been cut short, since its last line has no ending")
  }

  renames_file.parse(text) else fail unusable(folder, file, "it isn't a list of renames")
}

pub fn load(path: Path) -> Earlier {
  {
    folder = io.Folder.open_to_read(path)
    switches = read_switches(folder)
    links = links_in_use(switches)
    found = read_labels(folder, switches, links)
    check_plugs(folder, found, links)
    Earlier { labels: found, switches, renames_done: read_renames_done(folder) }
  } catch io.Error(e) {
    fail Unusable { message: "{e}" }
  }
}
