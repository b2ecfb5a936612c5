const base = """
  festival "Green Fields"
  cable F1 from=core to=BAR-1 to-port=te1/1 fiber
  model edge budget=123.2
    ports Gi0/9-11 poe=15.4
    ports Te1/1 fiber
  tent office
    switch core model=edge
  tent bar title="Main Bar"
    switch bar-1 model=edge
  """

// The message for `base` with these lines after it. It has to name the last of them.
fn complaint(lines: Str) -> Text {
  text = "{base}\n{lines}"
  _ = parse(text) catch e {
    expect e.line == text.lines().size
    return e.message
  }

  "accepted"
}

test "tents, switches and cables are read" {
  site = parse(base)
  expect site.title == "Green Fields"
  expect site.tents.map(tent => tent.title) == ["office", "Main Bar"]
  bar = site.switches[1]
  expect bar.name == "bar-1" and bar.tent == TentId(1) and bar.budget == 123.2
  expect bar.ports.map(port => port.name) == ["Gi0/9", "Gi0/10", "Gi0/11", "Te1/1"]
  expect bar.ports[2].rating == Rating { medium: :copper, power: 15.4 }
  expect bar.ports[3].rating == Rating { medium: :fiber, power: 0 }
  expect site.cables[0].medium == :fiber
  expect site.cables[0].from == CableEnd { switch: SwitchId(0), port: none }
  expect site.cables[0].to == CableEnd { switch: SwitchId(1), port: 3 }
}

test "there's one festival, with a title that can be printed" {
  expect parse("") fails Mistake { line: 1, .. }
  expect complaint("festival Other") == "there's already a festival line"
  expect complaint("tent a title={each("' '", "$'\\e[2J'")}")
    == "a title can't be blank or have control characters"
}

test "names are plain, and differ by more than case" {
  expect complaint("tent {each("../up", "-a", "café", "''", "a".repeat(33)[..])}")
    .contains("isn't a name")
  expect complaint("tent BAR") == "there's already a tent BAR"
  expect complaint("switch core model=edge") == "there's already a switch core"
  expect complaint("cable f1 from=core to=bar-1") == "there's already a cable f1"
  expect complaint("tent core") == "accepted"
}

test "a model's ports and power are checked" {
  expect complaint("ports {each("1-8", "Gi", "Gi0/8-1", "Gi0/1-", "Gi0/1-1000", "'Gi 1'", "''")}")
    .starts_with("write ports as in")
  expect complaint("ports gi0/11-12") == "model edge already has a port gi0/11"
  expect complaint("ports Gi0/1 poe={each("13", "0", "x")}").starts_with("poe= is the watts")
  expect complaint("ports Gi0/1 poe=30 fiber") == "fiber can't carry power"
  expect complaint("model m budget={each("-1", "1.25", "9W")}").starts_with("budget= is a number")
  expect parse("ports Gi0/1") fails Mistake { line: 1, message: "this line belongs below a model" }
}

test "a switch or a cable refers to things that exist" {
  expect complaint("switch s model=big") == "there's no model \"big\""
  expect complaint("cable c from=core to=bar") == "there's no switch \"bar\""
  expect complaint("cable c from=core to=core") == "a cable joins two different switches"
  expect complaint("cable c from=core to=bar-1 from-port=Gi0/1")
    == "switch core has no port \"Gi0/1\""
}
