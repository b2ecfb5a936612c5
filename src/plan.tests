import random
import ./samples { chain, fair, ring }
import ./site_file
import ./small_sites { SmallSite }
import ./wording { device_names }

fn planned(text: Str) -> Plan { Plan(site_file.parse(text)) }

test "each cable carries what the tents beyond it need" {
  plan = planned("{fair}\ntent quiet\nswitch quiet model=small\ncable C5 from=core to=quiet")
  lists = plan.site().cable_ids().map(cable => {
    plan.networks_on(cable).map(id => plan.site().networks[id].name).join(" ")
  })

  expect lists
    == ["admin pay sound", "admin pay sound", "admin pay sound", "admin pay sound", "admin"]
}

test "only the cable with no way round and the booth's lead have outages" {
  plan = planned(fair)
  expect plan.outages.values().map(lost => device_names(plan, lost))
    == ["", "", "", "speaker, tickets", "tickets"]
  expect device_names(plan, plan.lost_readers(:cable(CableId(3)))) == "tickets"
  expect device_names(plan, plan.lost_others(:cable(CableId(3)))) == "speaker"
}

test "a switch that can't reach a network that it needs is refused" {
  expect planned("{fair}\ntent far\nswitch far model=small") fails Unplannable {
    message: "switch far needs network admin, but no chain of up to 39 cables leads to its gateway on switch core",
    ..,
  }

  unmanaged = "{fair.replace(" management", "")}\ntent far\nswitch far model=small"
  expect planned(unmanaged).outages.size == 5
  expect planned("{unmanaged}\ndevice lost kind=reader") fails Unplannable { .. }
}

// The router is on s0, and there's one card reader.
fn with_reader(switch_count: Int, links: [(Int, Int)], reader_at: Int) -> Plan {
  planned("""
    {samples.wiring(switch_count, links)}
    network pay vlan=2 gateway=router
    kind router network=pay
    kind reader network=pay card-reader
    device router kind=router switch=s0
    device till kind=reader switch=s{reader_at}
    """)
}

test "a way round that's too long for spanning tree doesn't count as cover" {
  expect with_reader(40, ring(40), 1).lost_readers(:cable(CableId(0))).is_empty()
  expect with_reader(41, ring(41), 1).lost_readers(:cable(CableId(0))) == [DeviceId(1)]
  expect with_reader(41, chain(41), 40) fails Unplannable { .. }
}

test "a reader beside its gateway doesn't depend on any cable" {
  plan = with_reader(2, chain(2), 0)
  expect plan.networks_on(CableId(0)).is_empty() and plan.outages[:cable(CableId(0))].is_empty()
}

// The number of the switch that each device gets.
fn arrangement_for(small: SmallSite) -> List<Int> {
  site = site_file.parse(small.text()) catch e {
    panic("a small site has no mistakes: {e.message}")
  }

  plan = Plan(site)
  List.filled_by(small.devices.size, at => {
    id = site.device_ids().first_where(each => site.devices[each].name == "d{at}")
      else panic("it was read")
    site.switches[plan.patching.switch_of(id)].name[1..].to_int()
      else panic("switches are numbered")
  })
}

// Few sites are a close fit, so each run tries a batch.
fn small_sites_from(seed: u64) -> List<SmallSite> {
  List.filled_by(25, at => SmallSite(seed *% 25 +% u64(at)))
}

test "a site is refused exactly when there's no way to plug it in" (seed: u64) {
  for small in small_sites_from(seed) {
    possible = small.arrangements()
    chosen = arrangement_for(small) catch _ {
      expect possible.is_empty()
      continue
    }

    expect possible.has(chosen)
  }
}

test "no card reader could be safer unless another were less safe" (seed: u64) {
  for small in small_sites_from(seed) {
    chosen = arrangement_for(small) catch _ { continue }
    readers = List.filled_by(chosen.size, at => at).filter(at => small.devices[at].is_card_reader)
    for other in small.arrangements() {
      gains = readers.map(at => small.risk(at, chosen[at]) - small.risk(at, other[at]))
      expect gains.all(gain => gain <= 0) or gains.any(gain => gain < 0)
    }
  }
}

test "small sites are often planned, and are refused for every reason" {
  var outcomes = List<Text>()
  for seed in 0..1000 {
    _ = arrangement_for(SmallSite(u64(seed))) catch e {
      outcomes.push(e.message)
      continue
    }

    outcomes.push("planned")
  }

  expect outcomes.count(outcome => outcome == "planned") >= 250
  for reason in [
    "it has no free",
    "isn't a",
    "is taken by",
    "of the power budget",
    "run out of ports",
    "its devices need",
    "no way of sharing",
    "can't reach its gateway",
    "no chain of",
  ] {
    expect outcomes.any(outcome => outcome.contains(reason))
  }
}

// A tent whose switches each have a cable to the router's, and then `lines`.
fn fed_tent(models: [Str], lines: Str) -> Plan {
  var text = """
    festival Test
    network n vlan=2 gateway=router
    model core
      ports Gi0/1
      ports Te0/1-24 fiber
    kind laptop network=n
    kind phone network=n poe=4
    kind reader network=n poe=7 card-reader
    kind camera network=n poe=15.4
    kind wifi network=n poe=30
    kind light network=n poe=60
    kind screen network=n poe=90
    tent office
      switch core model=core
      device router kind=laptop
    tent hall

    """
  for at, model in models {
    text += "model m{at} {model}\nports Te0/1-2 fiber\n"
    text += "switch s{at} model=m{at}\ncable c{at} from=core to=s{at} fiber\n"
  }

  planned(text + lines)
}

fn second_cables(switches: [Int]) -> Text {
  switches.map(at => "cable again{at} from=core to=s{at} fiber\n").join("")
}

fn readers_lost_to_cuts(plan: Plan) -> Text {
  device_names(plan, plan.outages.keys().flat_map(cut => plan.lost_readers(cut)))
}

test "card readers keep their backup path when other devices need the first safe switch" {
  // Only s2 can power the screens, and the other safe switches have room for every reader.
  plan = fed_tent(
    [
      "budget=124\nports Gi0/1-8 poe=30",
      "budget=370\nports Gi0/1-24 poe=30",
      "budget=480\nports Gi0/1-8 poe=90\nports Gi0/9-24 poe=30",
      "budget=370\nports Gi0/1-48 poe=30",
      "budget=370\nports Gi0/1-48 poe=30",
      "budget=370\nports Gi0/1-24 poe=15.4",
    ],
    second_cables([2, 3, 4, 5]) + """
      device till kind=reader count=44
      device screen kind=screen count=3
      device wifi kind=wifi count=8
      device camera kind=camera count=11
      device phone kind=phone count=13
      device laptop kind=laptop count=23
      """,
  )
  expect readers_lost_to_cuts(plan) == ""
}

test "one card reader's choice between two safe switches doesn't put another at risk" {
  // If the first till takes s0, the access point needs all of s1's power.
  plan = fed_tent(
    [
      "budget=30\nports Gi0/1 poe=30",
      "budget=30\nports Gi0/1-2 poe=30",
      "budget=30\nports Gi0/1-2 poe=15.4",
    ],
    second_cables([0, 1]) + "device till kind=reader count=2\ndevice wifi kind=wifi",
  )
  expect readers_lost_to_cuts(plan) == ""
}

// The kinds of device in `fed_tent`, with their power in tenths of a watt.
table Gear | power: Int {
  laptop   | 0
  phone    | 40
  reader   | 70
  camera   | 154
  wifi     | 300
  light    | 600
  screen   | 900
}

// Common models of switch: their watts, their number of ports, and the most that a port supplies.
const common_models: List<(Int, Int, Gear)> = [
  (67, 8, :wifi),
  (124, 8, :wifi),
  (195, 24, :wifi),
  (370, 24, :camera),
  (370, 24, :wifi),
  (370, 48, :camera),
  (370, 48, :wifi),
  (740, 48, :wifi),
  (480, 8, :screen),
  (830, 24, :light),
]

// Fills each of up to ten switches to at most 90% of its ports and power, with card readers only on
// those that have two cables. The site file then leaves out which switch each device was on.
fn roomy_tent(seed: u64) -> Plan {
  var rng = random.new(seed), models = List<Text>(), safe = List<Int>(), counts = Map<Gear, Int>()
  for at in 0..3 + rng.below(8) {
    (budget, port_count, strongest) = common_models[rng.below(common_models.size)]
    models.push("budget={budget}\nports Gi0/1-{port_count} poe={F64(strongest.power) / 10.0}")
    is_safe = rng.below(2) == 0
    if is_safe { safe.push(at) }
    others = Gear.all.filter(gear => gear != :reader and gear.power <= strongest.power)
    mix: List<Gear> = [strongest, if is_safe { :reader } else { others[rng.below(others.size)] }]
    var spare = budget * 9
    for _ in 0..port_count * 9 / 10 {
      drawn = mix[rng.below(2)]
      gear: Gear = if drawn.power <= spare { drawn } else { :laptop }
      spare -= gear.power
      counts.increment(gear)
    }
  }

  devices = counts.map((gear, count) => "device {gear.name} kind={gear.name} count={count}\n")
  fed_tent(models.map(model => model[..]), second_cables(safe) + devices.join(""))
}

test "a large tent with safe room for every card reader puts none at risk" (seed: u64) {
  expect readers_lost_to_cuts(roomy_tent(seed)) == ""
}
