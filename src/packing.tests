import random
import ./site { PortPower }

fn copper(power: PortPower) -> Rating { Rating { medium: :copper, power } }

fn room(budget: Budget, port_count: Size) -> Room {
  Room(budget, List.filled(port_count, copper(30)))
}

// Devices of these powers, which may go in any of the rooms.
fn anywhere(rooms: [Room], powers: [PortPower]) -> List<Item> {
  powers.map(power => Item {
    needs: copper(power),
    rooms: List<Size>.filled_by(rooms.size, at => at),
  })
}

test "an item gets its best room if the rest still fit" {
  rooms = [room(37, 4), room(14, 4)]
  expect pack(rooms, anywhere(rooms, [7, 7, 7])) == [0, 0, 0]
  expect pack(rooms, anywhere(rooms, [7, 7, 7, 30])) == [0, 1, 1, 0]
  expect pack(rooms, [Item { needs: copper(7), rooms: [1, 0] }]) == [1]
}

test "an item gets the best of its wishes that's left by the items before it" {
  rooms = List.filled(3, room(30, 1))
  item = Item { needs: copper(7), rooms: [0, 1, 2] }
  expect pack(rooms, [item, Item { ..item, wishes: [[0]] }]) == [1, 0]
  expect pack(rooms, [item] + List.filled(2, Item { ..item, wishes: [[0], [0, 1]] })) == [2, 0, 1]
}

test "a refusal says what's short" {
  rooms = [room(50, 2), room(50, 2)]
  expect pack(rooms, anywhere(rooms, [0, 0, 0, 0, 4])) fails Shortage.ports(copper(4))
  expect pack(rooms, anywhere(rooms, [30, 30, 30, 30])) fails Shortage.power(120, 100)
  expect pack(rooms, anywhere(rooms, [30, 30, 30])) fails Shortage.no_arrangement

  // The first of these is plain at a glance, but the second takes a search.
  expect pack(rooms, anywhere(rooms, [30, 30, 30]), effort: 0) fails Shortage.no_arrangement
  smaller = [room(44, 2), room(44, 2)]
  expect pack(smaller, anywhere(smaller, [30, 30, 15.4]), effort: 0) fails Shortage.gave_up
}

table Grade | rating: Rating {
  plain     | Rating { medium: :copper, power: 0 }
  low       | Rating { medium: :copper, power: 7 }
  middle    | Rating { medium: :copper, power: 15.4 }
  high      | Rating { medium: :copper, power: 30 }
  optical   | Rating { medium: :fiber, power: 0 }
}

type Small = Int where 0 <= it <= 60
data SmallSwitch { budget: Small, ports: [Grade; 3] }

// Tries every port of every allowed switch for each item.
fn can_fit(switches: [SmallSwitch], items: [Item], used: [(Size, Int, Watts)]) -> Bool {
  item = items.first() else return true
  for at in item.rooms {
    drawn = used.sum(each => if each.0 == at { each.2 } else { Watts(0) })
    if drawn + item.needs.power > Watts(switches[at].budget) { continue }
    for port, grade in switches[at].ports {
      if grade.rating.medium != item.needs.medium or grade.rating.power < item.needs.power {
        continue
      }

      if used.any(each => each.0 == at and each.1 == port) { continue }
      if can_fit(switches, items[1..], used + [(at, port, Watts(item.needs.power))]) { return true }
    }
  }

  false
}

test "each search finds an arrangement exactly when there is one" (seed: u64, strategy: Strategy) {
  var rng = random.new(seed)
  switches = List.filled_by(3, _ => SmallSwitch {
    budget: rng.below(61),
    ports: [Grade.all[rng.below(5)], Grade.all[rng.below(4)], :high],
  })

  items = List.filled_by(rng.below(7), _ => Item {
    needs: Grade.all[rng.below(5)].rating,
    rooms: if rng.below(4) == 0 { [2, 0] } else { [0, 1, 2] },
  })

  rooms = switches.map(each => Room(Watts(each.budget), each.ports.map(grade => grade.rating)))
  chosen = {
    check_totals(rooms, items)
    search(strategy, rooms, items, default_effort)
  } catch _ {
    expect not can_fit(switches, items, [])
    return
  }

  expect every at, item in items { item.rooms.has(chosen[at]) }
  placed = List.filled_by(items.size, at => Item { ..items[at], rooms: [chosen[at]] })
  expect can_fit(switches, placed, [])
}

test "six large switches are filled to their last port, with 4% of their power to spare" {
  rooms = List.filled(6, room(600, 48))
  powers = List<PortPower>.filled(144, 7)
    + List<PortPower>.filled(36, 0)
    + List<PortPower>.filled(54, 15.4)
    + List<PortPower>.filled(54, 30)
  chosen = pack(rooms, anywhere(rooms, powers), effort: 5000)
  for at in 0..6 {
    here = List.filled_by(powers.size, item => item).filter(item => chosen[item] == at)
    expect here.size == 48 and here.sum(item => Watts(powers[item])) <= 600
  }
}

test "switches of mixed sizes and budgets are filled with 3% of their power to spare" {
  var rng = random.new(each(0..20))
  choices: List<PortPower> = [0, 7, 15.4, 30]
  loads = [8, 24, 48, 24, 48].map(size => List.filled_by(size, _ => choices[rng.below(4)]))
  rooms = loads.map(load => {
    room(Watts.units(load.sum(power => power.units) * 103 / 100), load.size)
  })

  powers = loads.flat_map(load => load).sorted()
  expect pack(rooms, anywhere(rooms, powers), effort: 5000).size == powers.size
}
