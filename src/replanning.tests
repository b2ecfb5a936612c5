import ./matching { formers_of }
import ./samples { friday, record_of, recorded, saturday }
import ./site { DeviceId }
import ./site_file
import ./small_sites { Places, SmallSite }

// Where Friday's plugs have gone that aren't where they were.
fn moves(text: Str) -> Text {
  (site, before) = (site_file.parse(text), recorded(friday))
  (plan, _) = replan(site, before) catch e { return e.message }
  formers_of(site, before)
    .filter_map(former => {
      plug = try former.plug
      socket = plan.patching.socket_of(plug)
      if former.socket == socket { return none }
      "{plug.describe(site)} to {socket_name(plan, socket)}"
    })
    .join(", ")
}

test "nothing moves for a new device or cable, or for a change of order" {
  expect moves(saturday()) == ""
  expect moves(friday.replace("cable F1", "cable F0 from=core to=gate fiber\ncable F1")) == ""
  expect moves(friday.replace("from=core to=gate", "from=gate to=core")) == ""
  expect moves(friday.replace("ports Gi0/1-4 poe=30", "ports Gi0/3-4 poe=30\nports Gi0/1-2 poe=30"))
    == ""
}

test "nothing moves when a name's case or a port's spelling changes" {
  (before, after) = each(
    ("entry", "Entry"),
    ("gate\n  switch gate", "gate\n  switch GATE"),
    ("F4", "f4"),
    ("Gi0", "gi0"),
    ("Gi0", "GigabitEthernet0"),
  )
  site = site_file.parse(saturday().replace(before, after))
  expect formers_of(site, recorded(friday))
    .all(former => former.plug is not none and former.socket is not none)
  expect moves(saturday().replace(before, after)) == ""
}

test "a renamed device stays, or moves, by the usual rules" {
  renamed = saturday().replace("device entry", "device door was=entry")
  expect moves(renamed) == ""
  expect replan(site_file.parse(renamed), recorded(friday)).0.patching.sockets
    == replan(site_file.parse(saturday()), recorded(friday)).0.patching.sockets
  expect moves(renamed.replace("was=entry", "was=entry port=Gi0/4")) == "device door to gate Gi0/4"
}

test "if a new spelling makes two ports one, the first of their plugs keeps it" {
  two = friday.replace("Gi0/1-4 poe=30", "Te0/1 poe=30\nports Tw0/1 poe=30\nports Gi0/3-4 poe=30")
  site = site_file.parse(friday.replace("Gi0/1-4 poe=30", "Gi0/2-4 poe=30\nports T0/1 poe=30"))
  (plan, _) = replan(site, recorded(two))
  expect [0, 1].map(at => socket_name(plan, plan.patching.socket_of(:device(DeviceId(at)))))
    == ["core T0/1", "core Gi0/2"]
}

test "a plug moves if its port is gone, or no longer suits it" {
  expect moves(friday.replace("Gi0/5-8 fiber", "Gi0/5-7 fiber\nports Gi0/9 fiber"))
    == "cable F1 to core Gi0/9, cable F1 to bar-1 Gi0/9, cable F3 to bar-2 Gi0/9, cable F4 to gate Gi0/9"
  expect moves(friday.replace("Gi0/1-4 poe=30", "Gi0/1-3 poe=30\nports Gi0/4"))
    == "device phone-2 to bar-2 Gi0/3"
  expect moves(friday.replace("to=gate fiber", "to=gate"))
    == "cable F4 to core Gi0/4, cable F4 to gate Gi0/4"
}

test "a plug moves if its port is pinned for something else" {
  expect moves("{friday}\ndevice printer kind=laptop port=Gi0/1") == "device entry to gate Gi0/2"
  expect moves("{friday}\ncable F5 from=core to=gate fiber to-port=Gi0/8")
    == "cable F4 to gate Gi0/7"
}

test "a plug moves if its own tent, switch or pin rules its port out" {
  expect moves("{friday.replace("device desk kind=laptop", "")}\ndevice desk kind=laptop")
    == "device desk to gate Gi0/2"
  expect moves(friday.replace("desk kind=laptop", "desk kind=laptop switch=gate"))
    == "device desk to gate Gi0/2"
  expect moves(friday.replace("desk kind=laptop", "desk kind=laptop port=Gi0/4"))
    == "device desk to core Gi0/4"
  expect moves(friday.replace("desk kind=laptop", "desk kind=laptop port=Gi0/2")) == ""
}

test "staying outranks a card reader's safer switch" {
  // With these cables, bar-2 is the one that has a backup path.
  expect moves(friday.replace("from=core to=bar-1", "from=core to=bar-2")) == ""
}

const stuck = "no plan was found without moving what's plugged in: "

test "a site that only fits if something moves is refused, with what's in the way" {
  expect moves(friday.replace("office poe=7", "office poe=15.4"))
    == "{stuck}device phone-2 doesn't fit on switch bar-1: it needs 15.4 W, and only 7.6 W of the power budget is left. A fresh plan would move device phone-2 from bar-1 Gi0/4"
  expect moves(
    friday.replace("cable F3", "# cable F3").replace("4 poe=30", "4 poe=30\nports Gi1/1-2")
  )
    == "{stuck}switch bar-2 needs network office, but no chain of up to 39 cables leads to its gateway on switch core. A fresh plan would move device stock-1 from bar-2 Gi0/1, device stock-2 from bar-2 Gi0/2"
  expect moves(
    friday.replace("1-4 poe=30", "1-2 poe=30\nports Gi0/3-4 poe=7")
      + "\ndevice ap kind=wifi switch=core"
  )
    == "{stuck}device ap doesn't fit on switch core: it has no free copper port with 30 W. A fresh plan would move device router from core Gi0/1, device desk from core Gi0/2"
}

test "a changed site that doesn't fit at all is refused as it would be afresh" {
  expect moves(friday.replace("office poe=7", "office poe=30").replace("budget=37", "budget=30"))
    == "tent bar: its devices need 74 W, and its switches have 60 W for them"
}

fn number_in(name: Str) -> Int {
  name.trim_prefix("s").trim_prefix("Gi0/").to_int() else panic("switches and ports are numbered")
}

fn places_in(plan: Plan) -> Places {
  Map.of(record_of(plan).labels, label => {
    name: Text = match label.occupant {
      :device(device) => device
      :cable(cable, _, _) => "{cable} {label.switch}"
    }

    (name, (number_in(label.switch), number_in(label.port)))
  })
}

fn site_of(small: SmallSite) -> Site {
  site_file.parse(small.text()) catch e { panic("a small site has no mistakes: {e.message}") }
}

// Compares a change to a small site with every way of plugging it in, and says how it ended.
fn try_change(seed: u64) -> Text {
  small = SmallSite(seed)
  before = Plan(site_of(small)) catch _ { return "no earlier plan" }
  next = small.changed(~seed)
  pinned = next.pinned_to(places_in(before))
  possible = pinned.arrangements()
  (after, _) = replan(site_of(next), record_of(before)) catch e {
    expect possible.is_empty()
    fits_afresh = not next.arrangements().is_empty()
    expect e.message.contains("without moving") == fits_afresh
    expect e.message.contains("would move") == fits_afresh
    return if fits_afresh { "stuck" } else { "refused" }
  }

  places = places_in(after)
  chosen = List.filled_by(next.devices.size, at => places["d{at}"].0)
  expect possible.has(chosen)
  for at, device in pinned.devices {
    expect device.lead.port is none or device.lead.port == places["d{at}"].1
  }

  for at, cable in pinned.cables {
    for side, lead in cable.leads {
      expect lead.port is none or lead.port == places["c{at} s{cable.ends[side]}"].1
    }
  }

  // Of the card readers that are free to go, none could be safer unless another were less safe.
  readers = List.filled_by(chosen.size, at => at).filter(at => next.devices[at].is_card_reader)
  for other in possible {
    gains = readers.map(at => next.risk(at, chosen[at]) - next.risk(at, other[at]))
    expect gains.all(gain => gain <= 0) or gains.any(gain => gain < 0)
  }

  if places_in(before).any((name, place) => places.get(name) is some(now) and now != place) {
    "moved"
  } else {
    "stayed"
  }
}

test "a changed site is refused exactly when it doesn't fit round what stays" (seed: u64) {
  for at in 0..25 { _ = try_change(seed *% 25 +% u64(at)) }
}

test "changes to small sites end in every way" {
  outcomes = List.filled_by(3000, seed => try_change(u64(seed)))
  for outcome in ["stayed", "moved", "stuck", "refused"] {
    expect outcomes.count(each => each == outcome) >= 10
  }
}
