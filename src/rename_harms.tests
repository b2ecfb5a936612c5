// What `was=` must never do to a live device, on random sites whose few names keep coming back.
import random
import ./earlier { Earlier }
import ./matching { formers_of }
import ./name_key { NameKey }
import ./patching { Plug }
import ./port_settings { Link, PortSettings }
import ./replanning { replan }
import ./samples { record_of, recorded, stall }
import ./site { DeviceId, Rename }
import ./site_file

data Line { name: Text, was: Text?, count: Int?, kind: Text, tent: Int }

const names: List<Text> = ["a", "b", "c", "d", "e"]

// Each of the others differs from a reader in one way.
const kinds: List<Text> = ["reader", "phone", "strong", "tagged"]

fn Line.text(self) -> Text {
  var text = "{@name} kind={@kind}"
  if @was is some(was) { text += " was={was}" }
  if @count is some(count) { text += " count={count}" }
  text
}

fn devices_in(lines: [Line], tent: Int) -> Text {
  lines.filter(line => line.tent == tent).map(line => line.text()).join(", ")
}

fn text_of(lines: [Line]) -> Text { stall(devices_in(lines, 0), devices_in(lines, 1)) }

fn draw_count(edit rng: random.Rng) -> Int? {
  if rng.chance(0.5) { 1 + rng.below(3) } else { none }
}

// Most devices are alike, since those are the hardest to tell apart.
fn draw_lines(edit rng: random.Rng) -> List<Line> {
  rng.sample(names, 2 + rng.below(3)).map(name => Line {
    name,
    was: if rng.chance(0.8) { rng.choice(names) } else { none },
    count: draw_count(edit rng),
    kind: if rng.chance(0.7) { "reader" } else { kinds[rng.below(kinds.size)] },
    tent: if rng.chance(0.8) { 0 } else { 1 },
  })
}

fn rename_of(line: Line) -> Rename? {
  Rename { name: NameKey(line.name), was: NameKey(try line.was) }
}

fn settings_without_names(record: Earlier) -> List<PortSettings> {
  record.switches.values()
    .flat_map(settings => settings.ports)
    .map(port => PortSettings { ..port, link: Link { ..port.link, description: "" } })
}

// Returns false if the site is refused.
fn renames_quietly(lines: [Line], earlier: Earlier) -> Bool {
  (plan, changes) = replan(site_file.parse(text_of(lines)), earlier) catch _ { return false }
  expect changes.unplugs.is_empty() and changes.moves.is_empty() and changes.plugs.is_empty()
  expect settings_without_names(record_of(plan)) == settings_without_names(earlier)
  true
}

test "renaming alone interrupts nothing, and is only refused for a was= that's given again" (
  seed: u64,
) {
  var rng = random.new(seed)
  for _ in 0..50 {
    var lines = draw_lines(edit rng), repeated = Set<Rename>()
    var earlier = recorded(text_of(lines))
    yesterday = lines.filter_map(line => rename_of(line))
    for at, name in rng.sample(names, lines.size) {
      if name == lines[at].name { continue }
      rename = Rename { name: NameKey(name), was: NameKey(lines[at].name) }
      lines[at] = Line { ..lines[at], name, was: lines[at].name }
      if yesterday.has(rename) { repeated.add(rename) }
    }

    if not renames_quietly(lines, earlier) {
      earlier.renames_done = earlier.renames_done.difference(repeated)
      expect renames_quietly(lines, earlier)
    }
  }
}

// The last line is one of a set that no other line has, such as c-4.
fn draw_with_stray(edit rng: random.Rng) -> List<Line> {
  lines = draw_lines(edit rng)
  unused = names.filter(name => lines.all(line => line.name != name))
  name = "{unused[0]}-{1 + rng.below(5)}"
  lines + [Line { name, was: none, count: none, kind: "reader", tent: rng.below(2) }]
}

test "a was= that's left in takes no device that's still there, whatever its count= becomes" (
  seed: u64,
) {
  var rng = random.new(seed)
  for _ in 0..50 {
    var lines = draw_with_stray(edit rng)
    earlier = recorded(text_of(lines))
    for at in 0..lines.size - 1 {
      if rng.chance(0.5) { lines[at].count = [none, 1, 3, 5][rng.below(4)] }
    }

    site = site_file.parse(text_of(lines))
    var is_any_gone = false
    for former in formers_of(site, earlier) {
      :device(name) = former.label.occupant else continue
      match site.devices.find_where(device => device.name == name) {
        some(at) => expect former.plug == Plug.device(DeviceId(at))
        none => is_any_gone = true
      }
    }

    _ = replan(site, earlier) catch _ { expect is_any_gone }
  }
}

// Each device of a line, with the earlier device that NOTES.md says its was= stands for.
fn old_names_of(line: Line, earlier: Set<Text>) -> List<(Text, Text)> {
  was = line.was else return []
  pairs: List<(Text, Text)> = match line.count {
    none => [(line.name, was)]
    some(count) => List.filled_by(count, at => {
      is_plain = at == 0 and not earlier.has("{was}-1")
      ("{line.name}-{at + 1}", if is_plain { was } else { "{was}-{at + 1}" })
    })
  }

  pairs.filter(pair => earlier.has(pair.1))
}

test "of two devices whose was= stand for the same one, neither is picked by a guess" (seed: u64) {
  var rng = random.new(seed)
  for _ in 0..50 {
    var lines = draw_lines(edit rng)
    earlier = recorded(text_of(lines))
    known = Set.of(earlier.labels.map(label => label.occupant.description()))
    if rng.chance(0.5) { _ = lines.pop() }
    for edit line in lines {
      if rng.chance(0.3) { line.was = rng.choice(names) }
      if rng.chance(0.3) { line.count = draw_count(edit rng) }
    }

    site = site_file.parse(text_of(lines))
    _ = replan(site, earlier) catch _ { continue }
    var origins = Map<Text, Text>()
    for former in formers_of(site, earlier) {
      if former.plug is some(:device(id)) {
        origins[site.devices[id].name] = former.label.occupant.description()
      }
    }

    // A was= that's done only has a say if its device would otherwise be new.
    var new_claims = List<(Text, Text)>(), done_claims = List<(Text, Text)>()
    for line in lines {
      is_done = rename_of(line) is some(rename) and earlier.renames_done.has(rename)
      for (name, old_name) in old_names_of(line, known) {
        if not is_done or name == old_name {
          new_claims.push((name, old_name))
        } else if origins.get(name) != name {
          done_claims.push((name, old_name))
        }
      }
    }

    for (name, old_name) in new_claims { expect origins.get(name) == old_name }
    for _, rivals in done_claims.group_by(pair => pair.1) {
      expect rivals.size == 1 or rivals.all(pair => not origins.has(pair.0))
    }
  }
}
