// Which switches a network reaches over some cables, and by what paths.
import ./site { CableId, Site, SwitchId }

// Spanning tree gives up on a switch that's further than this from its root, even with the longest
// timers, so a longer path is no path at all.
pub const max_hops = 39

// Whether a chain of at most `hops` of these cables, without `cut`, leads from `start` to `goal`.
pub spec fn leads(
  site: Site,
  cables: [CableId],
  cut: CableId?,
  start: SwitchId,
  goal: SwitchId,
  hops: Int,
) -> Bool {
  decreases max(hops, 0)

  if hops <= 0 { return goal == start }
  leads(site, cables, cut, start, goal, hops - 1) or any id in cables {
    id != cut
      and site.cables.get(Int(id)) is some(cable)
      and ((cable.to.switch == goal
          and leads(site, cables, cut, start, cable.from.switch, hops - 1))
        or (cable.from.switch == goal
          and leads(site, cables, cut, start, cable.to.switch, hops - 1)))
  }
}

// The last step of a path.
data Step { cable: CableId, previous: SwitchId }

// A shortest path from one switch to each that it reaches.
pub type Paths { reached: SideTable<SwitchId, Bool>, steps: SideTable<SwitchId, Step?> }

pub fn Paths.reaches(self, switch: SwitchId) -> Bool { @reached.get(switch) == true }

// The length of the path to a switch, if it's reached.
pub fn Paths.hops_to(self, goal: SwitchId) -> Int? {
  if not @reaches(goal) { return none }
  var hops = 0, at = goal
  while @steps[at] is some(step) {
    hops += 1
    at = step.previous
  }

  hops
}

// The cables on the paths to these switches. One that isn't reached has no path, and adds none.
pub fn Paths.cables_to(self, goals: [SwitchId]) -> Set<CableId> {
  var cables = Set<CableId>()
  for goal in goals {
    var at = goal
    while @steps[at] is some(step) and cables.add(step.cable) { at = step.previous }
  }

  cables
}

// Makes the paths one cable longer. Returns false if that reached no more switches.
fn Paths.extend(edit self, site: Site, cables: [CableId], cut: CableId?) -> Bool {
  claim every goal: SwitchId {
    @reaches(goal)
      == ((old self).reaches(goal) or any id in cables {
        id != cut
          and site.cables.get(Int(id)) is some(cable)
          and ((cable.to.switch == goal and (old self).reaches(cable.from.switch))
            or (cable.from.switch == goal and (old self).reaches(cable.to.switch)))
      })
  }

  claim result or @reached == old @reached

  before = copy @reached
  var has_grown = false
  for id in cables {
    if id == cut { continue }
    (from, to) = (site.cables[id].from.switch, site.cables[id].to.switch)
    if before[from] == before[to] { continue }
    (near, far) = if before[from] { (from, to) } else { (to, from) }
    if @reached[far] { continue }
    @reached[far] = true
    @steps[far] = Step { cable: id, previous: near }
    has_grown = true
  }

  has_grown
}

// Between paths of the same length, the earlier of `cables` wins.
pub fn search(site: Site, cables: [CableId], cut: CableId?, start: SwitchId) -> Paths {
  claim every goal: SwitchId {
    result.reaches(goal) == leads(site, cables, cut, start, goal, max_hops)
  }

  var paths = Paths {
    reached: SideTable.filled(site.switches, false),
    steps: SideTable.filled(site.switches, none),
  }

  paths.reached[start] = true
  for hops in 0..max_hops {
    invariant every goal: SwitchId {
      paths.reaches(goal) == leads(site, cables, cut, start, goal, hops)
    }

    if not paths.extend(site, cables, cut) {
      proof stays_the_same(site, cables, cut, start, hops, max_hops)
      break
    }
  }

  paths
}

// Once one more hop reaches nothing new, no number of hops does.
proof fn stays_the_same(
  site: Site,
  cables: [CableId],
  cut: CableId?,
  start: SwitchId,
  hops: Int,
  more: Int,
) {
  require 0 <= hops <= more
  require every goal: SwitchId {
    leads(site, cables, cut, start, goal, hops + 1) == leads(site, cables, cut, start, goal, hops)
  }

  claim every goal: SwitchId {
    leads(site, cables, cut, start, goal, more) == leads(site, cables, cut, start, goal, hops)
  }

  decreases more - hops

  if more > hops { stays_the_same(site, cables, cut, start, hops, more - 1) }
}
