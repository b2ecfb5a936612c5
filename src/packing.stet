// Shares a tent's devices among its switches. That's bin packing, so it takes a search.
import ./site { Budget, Rating, Watts }

// How much a search may remember of arrangements that led nowhere, counted in switches.
const default_effort = 500_000

data Stock { rating: Rating, count: Size }

// What one switch has left. Its ports are listed weakest first.
pub type Room { spare_power: Budget, ports: List<Stock> }

// A device, and the positions of the rooms that it may go in, best first. Each of its wishes is a
// shorter list that it would sooner be kept to, and the one that it wants most comes first.
pub data Item { needs: Rating, rooms: List<Size>, wishes: List<List<Size>> = [] }

pub type Shortage =
  | ports(Rating)
  | power(needed: Watts, spare: Watts)
  | no_arrangement  // There's enough in all, but it can't be shared out.
  | gave_up         // There may or may not be an arrangement.

pub fn Room.new(spare_power: Budget, free_ports: [Rating]) -> Room {
  var counts = Map<Rating, Int>()
  for rating in free_ports { counts.increment(rating) }
  ports = counts.map((rating, count) => Stock { rating, count })
  Room { spare_power, ports: ports.sorted_by(stock => stock.rating.power) }
}

fn take_port(edit ports: List<Stock>, needs: Rating) -> Bool {
  edit stock =
    ports.first_where(each => each.count > 0 and each.rating.serves(needs)) else return false
  stock.count -= 1
  true
}

fn Room.admit(edit self, needs: Rating) -> Bool {
  if needs.power > @spare_power or not take_port(edit @ports, needs) { return false }
  @spare_power -= needs.power
  true
}

fn Room.power_per_port(self) -> F64 {
  count = @ports.sum(stock => if stock.rating.power > 0 { stock.count } else { 0 })
  if count == 0 { 0.0 } else { F64(@spare_power) / F64(count) }
}

// The most devices that it could take, if each needs at least this.
fn Room.capacity(self, needs: Rating) -> Int {
  ports = @ports.sum(stock => if stock.rating.serves(needs) { stock.count } else { 0 })
  if needs.power == 0 { ports } else { min(ports, @spare_power.units / needs.power.units) }
}

// Fails if the items wouldn't fit even if the rooms were one large switch.
fn check_totals(rooms: [Room], items: [Item]) {
  var ports = rooms.flat_map(room => room.ports).sorted_by(stock => stock.rating.power)
  for item in items {
    if not take_port(edit ports, item.needs) { fail Shortage.ports(item.needs) }
  }

  needed = items.sum(item => Watts(item.needs.power))
  var missing = needed
  for room in rooms { missing -= min(missing, room.spare_power) }
  if missing > 0 { fail Shortage.power(needed, needed - missing) }
}

// The steps of a search whose items each need at least `needs`, and can only go in these rooms.
data Demand { needs: Rating, rooms: List<Size>, steps: List<Int> }

fn demands_of(queue: [Item]) -> List<Demand> {
  Set.of(queue.map(item => (item.needs, item.rooms.sorted()))).map(((needs, rooms)) => {
    steps = List.filled_by(queue.size, step => step).filter(step => {
      queue[step].needs.serves(needs) and queue[step].rooms.all(room => rooms.has(room))
    })

    Demand { needs, rooms, steps }
  })
}

// Whether the rooms still have space for those of its items that come after this step. Without this
// look ahead, a search spends its effort on the last items when it's the first that are in the way.
fn Demand.may_fit(self, rooms: [Room], step: Int) -> Bool {
  waiting = @steps.size - @steps.partition_point(each => each <= step)
  waiting <= @rooms.sum(room => rooms[room].capacity(@needs))
}

type Strategy =
  | as_preferred  // Items go in the order given, each in the best of its rooms.
  | balanced      // The hungriest go first, each where there's most power for each free port.

// An item that's in a room, with what it takes to undo that and try the next.
type Choice { room: Size, before: Room, untried: List<Size> }

// An item's rooms, with the one to try first at the end.
fn options(strategy: Strategy, item: Item, rooms: [Room]) -> List<Size> {
  match strategy {
    :as_preferred => item.rooms.reversed()
    :balanced => item.rooms.reversed().sorted_by(room => rooms[room].power_per_port())
  }
}

fn search(strategy: Strategy, take rooms: List<Room>, items: [Item], effort: Int) -> List<Size> {
  var order = List.filled_by(items.size, at => at)
  if strategy == :balanced { order.sort_by(at => -Watts(items[at].needs.power)) }
  demands = demands_of(order.map(at => items[at]))

  // Each item takes a port, so the state of the rooms also says which item is next.
  var dead_ends = Set<List<Room>>(), choices = List<Choice>(), resumed: List<Size>? = none
  while choices.size < items.size {
    item = items[order[choices.size]]
    var untried = resumed.take() else options(strategy, item, rooms)
    if untried.pop() is some(room) {
      before = copy rooms[room]
      if rooms[room].admit(item.needs)
          and demands.all(demand => demand.may_fit(rooms, choices.size))
          and not dead_ends.has(rooms) {
        choices.push(Choice { room, before, untried })
      } else {
        rooms[room] = before
        resumed = untried
      }
    } else {
      last = choices.pop() else fail Shortage.no_arrangement
      dead_ends.add(rooms)
      if dead_ends.size * rooms.size > effort { fail Shortage.gave_up }
      rooms[last.room] = last.before
      resumed = last.untried
    }
  }

  var chosen = List<Size>.filled(items.size, 0)
  for step, choice in choices { chosen[order[step]] = choice.room }
  chosen
}

// An arrangement that fits, whatever the items' wishes.
fn arrange(rooms: [Room], items: [Item], effort: Int) -> List<Size> {
  check_totals(rooms, items)
  search(:as_preferred, rooms, items, effort) catch :gave_up {
    search(:balanced, rooms, items, effort)
  }
}

// Returns a room for each item. Each in turn gets the first of its wishes for which an arrangement
// is found that still grants those of the items before it.
pub fn pack(rooms: [Room], items: [Item], effort: Int = default_effort) -> List<Size> {
  var chosen = arrange(rooms, items, effort), granted = copy items, refused = Set<Item>()
  for at, item in items {
    for wish in item.wishes {
      wished = Item { needs: item.needs, rooms: wish }
      granted[at] = wished
      if not wish.has(chosen[at]) and not refused.has(wished) {
        // There may be a search for every item, so each is a short one.
        chosen = arrange(rooms, granted, effort / 20) catch _ { chosen }
      }

      if wish.has(chosen[at]) { break }
      refused.add(wished)
      granted[at] = item
    }
  }

  chosen
}
