import system { FakeDisk }
import unix
import ./output
import ./plan { Plan }
import ./samples { fair }
import ./site_file

with Fs, Disk, FileInfo, FileControl = FakeDisk.new(), Process = unix.FakeProcess.new()

fn save(text: Str) {
  output.save(Plan(site_file.parse(text)), none, "site", "fri")
}

fn change(file: Str, before: Str, after: Str) {
  text = Fs.files["fri/{file}"].utf8_lossy()
  expect text.contains(before)
  Fs.files["fri/{file}"] = text.replace(before, after).into_bytes()
}

fn refusal() -> Text {
  _ = load("fri") catch e { return e.message }
  "none"
}

test "a plan's folder gives its labels in order, and each switch's settings" {
  save(fair)
  earlier = load("fri")
  expect earlier.switches.keys().map(key => key.lower_case) == ["core", "stage", "bar", "gate"]
  expect earlier.labels.size == 14
    and earlier.labels.last_items(2) == [
      Label { switch: "gate", port: "Gi0/2", occupant: :device("tickets") },
      Label { switch: "gate", port: "Gi0/4", occupant: :cable("C4", "bar", "Gi0/4") },
    ]
}

test "a plan may be empty, and so may a cable's list of networks" {
  save(
    each(
      "festival Empty",
      "{fair.replace(" management", "")}\ntent far\nswitch far model=small\ncable C5 from=core to=far",
    )
  )
  expect refusal() == "none"
}

test "other files don't matter, and nor does the lack of the manifest" {
  save(fair)
  for name in ["notes.txt", "switches/bar.cfg.bak", "switches/._bar.cfg"] {
    Fs.files["fri/{name}"] = [0xff]
  }

  io.remove("fri/.festnet-files")
  io.remove_tree("fri/tents")
  expect load("fri").switches.size == 4
}

test "a missing folder or file is named" {
  expect refusal() == "\"fri\": no such file or folder"
  save("{fair.replace(" management", "")}\ntent far\nswitch empty model=small")
  file = each("labels.csv", "switches/bar.cfg", "switches/empty.cfg")
  _ = Fs.files.swap_remove("fri/{file}")
  expect refusal() == "\"fri/{file}\": no such file or folder"
}

test "the labels show that settings are missing even without the manifest" {
  save(fair)
  io.remove("fri/.festnet-files")
  io.remove("fri/switches/bar.cfg")
  expect refusal() == "\"fri/switches/bar.cfg\": labels.csv needs it, but it's missing"
}

test "lines that festnet doesn't write are refused" {
  save(fair)
  (file, before, after, problem) = each(
    (
      "switches/bar.cfg",
      "vtp mode",
      "ip routing\nvtp mode",
      "line 4: festnet wouldn't write this here",
    ),
    ("switches/bar.cfg", "bar", "pub", "the settings of switch pub don't belong here"),
    ("labels.csv", "tent,", "place,", "its first row is wrong"),
    ("labels.csv", "networks\r\n", "networks\r\nhello\r\n", "row 2 isn't a label"),
    ("labels.csv", "router", "the router", "row 2 isn't a label"),
  )
  change(file, before, after)
  expect refusal() == "\"fri/{file}\": {problem}"
}

test "labels and settings have to agree" {
  save(fair)
  row = "gate,gate,Gi0/1,speaker,sound 30\r\n"
  (file, before, after) = each(
    ("labels.csv", row, ""),
    ("labels.csv", row, "gate,gate,Gi0/1,speaker,sound 30\r\ngate,gate,Gi0/1,speaker,sound 30\r\n"),
    ("labels.csv", "speaker", "horn"),
    ("labels.csv", "gate,gate,Gi0/1", "bar,gate,Gi0/1"),
    ("labels.csv", "speaker,sound 30", "speaker,pay 20"),
    ("labels.csv", "speaker,sound 30", "speaker,noise 30"),
    ("labels.csv", "speaker,sound 30", "speaker,none"),
    ("switches/gate.cfg", "speaker", "horn"),
    ("switches/gate.cfg", "access vlan 30", "access vlan 20"),
    ("switches/gate.cfg", "access vlan 30", "access vlan 31"),
  )
  change(file, before, after)
  expect refusal()
    == "\"fri/labels.csv\": it disagrees with \"fri/switches/gate.cfg\" about port Gi0/1"
}

test "a device in two ports is refused, even if the labels and settings agree" {
  save(fair)
  for file in ["labels.csv", "switches/gate.cfg"] { change(file, "speaker", "DESK") }
  expect refusal() == "\"fri/labels.csv\": DESK is in two ports"
}

test "a cable whose ends differ is refused, even if the labels and settings agree" {
  save(fair)
  if each(true, false) {
    for file in ["labels.csv", "switches/gate.cfg"] { change(file, "C4 to bar", "C5 to bar") }
  } else {
    change("labels.csv", "to bar Gi0/4,\"admin 99, pay 20,", "to bar Gi0/4,\"admin 99,")
    change("switches/gate.cfg", "vlan 20,30,99", "vlan 30,99")
  }

  expect refusal().ends_with("\"fri/switches/gate.cfg\" about port Gi0/4")
}

test "renames that are done are read back, with or without the manifest" {
  save(fair.replace("device till", "device Till was=Speaker"))
  if each(true, false) { io.remove("fri/.festnet-files") }
  expect load("fri").renames_done.keys()
    == [Rename { name: NameKey("till"), was: NameKey("speaker") }]
  change("renames-done.csv", "till,speaker\r\n", "")
  expect load("fri").renames_done.is_empty()
}

test "a list of done renames that's damaged or lost is named" {
  save(fair.replace("device till", "device till was=speaker"))
  (before, after) = each(("device,", "name,"), (",speaker", ""), ("till", "a b"), ("till", "\""))
  change("renames-done.csv", before, after)
  expect refusal() == "\"fri/renames-done.csv\": it isn't a list of renames"
  io.remove("fri/renames-done.csv")
  expect refusal() == "\"fri/renames-done.csv\": no such file or folder"
}

test "a file that's cut short anywhere is named, unless only whole renames are lost, or nothing" {
  save(
    fair
      .replace("device till", "device till was=speaker")
      .replace("device tickets", "device tickets was=desk")
  )
  whole = load("fri")
  file = each("labels.csv", "switches/gate.cfg", "renames-done.csv", ".festnet-files")
  bytes = copy Fs.files["fri/{file}"]
  for size in 0..bytes.size {
    Fs.files["fri/{file}"] = copy bytes[..size]
    found = load("fri") catch e {
      expect e.message.contains(file)
      continue
    }

    if file == "renames-done.csv" {
      expect bytes[size - 1] == '\n' and whole.renames_done.has_all(found.renames_done)
    } else {
      expect found == whole
    }
  }
}
