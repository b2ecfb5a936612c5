import ./plan { Plan }
import ./samples { fair }
import ./site_file
import ./small_sites { SmallSite }

fn settings_of(text: Str) -> List<Settings> {
  plan = Plan(site_file.parse(text))
  plan.site().switch_ids().map(id => Settings(plan, id))
}

fn bar() -> Settings { settings_of(fair)[2] }

test "settings are read as they were written" (seed: u64) {
  for settings in settings_of(fair) + (settings_of(SmallSite(seed).text()) catch _ { [] }) {
    expect parse(settings.text()) == settings
  }
}

test "a long list of networks, an empty one, and names that are keywords are read back" {
  vlans = List.filled_by(45, at => "{100 + at}")
  text = """
    {fair.replace(" management", "")}
    {vlans.map(vlan => "network {vlan} vlan={vlan} gateway=unused\n").join("")}
    kind hub tagged={vlans.join(",")}
    tent far
      switch to model=small
      device unused kind=hub switch=core
      device cable kind=mixer switch=stage
    cable cable from=core to=to
    """
  for settings in settings_of(text) { expect parse(settings.text()) == settings }
}

test "comments, blank lines and another system's line endings don't count" {
  text = bar().text().replace("!\n", "! checked\n\n").replace("\n", "\r\n")
  expect parse("\u{feff}{text}") == bar()
}

test "a line that festnet doesn't write is refused wherever it is" {
  var lines = bar().text().lines()
  at = each(0..lines.size + 1)
  lines.insert(at, each("ip routing", " speed 100"))
  expect parse(lines.join("\n")) fails Damage { .. }
}

test "a value that festnet doesn't write is refused, and its line is named" {
  (before, after, line) = each(
    ("model small", "model sm@ll", 1),
    ("hostname bar", "hostname pub", 3),
    ("vlan 99\n", "vlan 1\n", 8),
    ("priority 32768", "priority 8192", 10),
    ("description till-1", "description till 1", 31),
    ("max 7000", "max 7001", 36),
    ("unused\n power inline never", "unused\n power inline static max 7000", 52),
    ("Gi0/2", "Gi0/1", 39),
    ("Gi0/2", "Gi0/2-3", 39),
    ("vlan 30 cost", "vlan 31 cost", 71),
  )
  expect parse(bar().text().replace(before, after)) fails Damage {
    line: line,
    message: "festnet wouldn't write this here",
  }
}

test "a file that's cut short is refused" {
  lines = bar().text().lines()
  expect parse(lines[..each(0..lines.size)].join("\n")) fails Damage { .. }
}

test "a damaged file is refused, or says what's read from it" (at: u16, removed: u8, added: Text) {
  text = bar().text()
  start = Int(at) % text.size
  damaged = text[..start] + added + text[min(start + Int(removed) % 8, text.size)..]
  rewritten = parse(damaged).text() catch _ { return }
  expect significant_lines(rewritten).map(each => each.1)
    == significant_lines(damaged).map(each => each.1)
}
