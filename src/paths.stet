// Which switches a network reaches over some cables, and by what paths.
part path_lemmas

import ./site { CableId, Site, SwitchId }

// Spanning tree gives up on a switch that's further than this from its root, even with the longest
// timers, so a longer path is no path at all.
pub const max_hops = 39

// Whether a chain of at most `hops` of these cables, without `cut`, leads from `start` to `goal`.
pub spec fn leads(
  site: Site,
  cables: [CableId],
  cut: CableId?,
  start: SwitchId,
  goal: SwitchId,
  hops: Int,
) -> Bool {
  decreases max(hops, 0)

  if hops <= 0 { return goal == start }
  leads(site, cables, cut, start, goal, hops - 1) or any id in cables {
    id != cut
      and site.cables.get(Int(id)) is some(cable)
      and ((cable.to.switch == goal
          and leads(site, cables, cut, start, cable.from.switch, hops - 1))
        or (cable.from.switch == goal
          and leads(site, cables, cut, start, cable.to.switch, hops - 1)))
  }
}

// Each cable of `few`, apart from its cut, is an uncut cable of `more`.
pub spec fn is_within(
  few: [CableId],
  few_cut: CableId?,
  more: [CableId],
  more_cut: CableId?,
) -> Bool {
  every id in few { id == few_cut or (more.has(id) and id != more_cut) }
}

// `chosen` leads to each of the goals in as few hops as `cables` does without `cut`.
pub spec fn stands_in(
  chosen: [CableId],
  site: Site,
  cables: [CableId],
  cut: CableId?,
  start: SwitchId,
  goals: [SwitchId],
) -> Bool {
  every goal in goals {
    every hops in 0..=max_hops {
      if leads(site, cables, cut, start, goal, hops) {
        leads(site, chosen, none, start, goal, hops)
      }
    }
  }
}

// The last step of a path, which is `hops` cables long.
data Step { cable: CableId, previous: SwitchId, hops: u8 }

// A shortest path from one switch to each that it reaches.
pub type Paths { reached: SideTable<SwitchId, Bool>, steps: SideTable<SwitchId, Step?> }

pub fn Paths.reaches(self, switch: SwitchId) -> Bool { @reached.get(switch) == true }

fn Paths.last_step(self, switch: SwitchId) -> Step? { try @steps.get(switch) }

// The length of the path to a switch, if it's reached.
pub fn Paths.hops_to(self, goal: SwitchId) -> Int? {
  if @reaches(goal) { @last_step(goal)?.hops else 0 } else { none }
}

// The cables on the paths to these switches. One that isn't reached has no path, and adds none.
pub fn Paths.cables_to(self, goals: [SwitchId]) -> Set<CableId> {
  claim are_paths_to(result, self, goals)

  var cables = Set<CableId>()
  for done, goal in goals {
    var at = goal
    while @last_step(at) is some(step) {
      invariant are_steps(cables, self)
      invariant every earlier in goals[..done] { has_last_step(cables, self, earlier) }
      invariant at == goal or has_last_step(cables, self, goal)
      invariant if uses_cables_once(self) { has_no_gaps(cables, self, at) }

      if not cables.add(step.cable) { break }
      at = step.previous
    }
  }

  cables
}

// Makes the paths one cable longer, so up to `hops`. Returns false if that reached no more
// switches.
fn Paths.extend(edit self, site: Site, cables: [CableId], cut: CableId?, hops: u8) -> Bool {
  proved require every switch: SwitchId { @reaches(switch) or @last_step(switch) is none }
  claim every goal: SwitchId {
    @reaches(goal)
      == ((old self).reaches(goal) or any id in cables {
        id != cut
          and site.cables.get(Int(id)) is some(cable)
          and ((cable.to.switch == goal and (old self).reaches(cable.from.switch))
            or (cable.from.switch == goal and (old self).reaches(cable.to.switch)))
      })
  }

  claim result or @reached == old @reached
  claim is_extended(self, old self, site, cables, cut, hops)

  before = copy @reached
  var has_grown = false
  for id in cables {
    (from, to) = (site.cables[id].from.switch, site.cables[id].to.switch)
    if before[from] == before[to] or id == cut { continue }
    (near, far) = if before[from] { (from, to) } else { (to, from) }
    if @reached[far] { continue }
    @reached[far] = true
    @steps[far] = Step { cable: id, previous: near, hops }
    has_grown = true
  }

  has_grown
}

// Between paths of the same length, the earlier of `cables` wins.
pub fn search(site: Site, cables: [CableId], cut: CableId?, start: SwitchId) -> Paths {
  claim every goal: SwitchId {
    result.reaches(goal) == leads(site, cables, cut, start, goal, max_hops)
  }

  claim are_shortest(result, site, cables, cut, start, max_hops)
  claim lead_back(result, site, cables, cut, start)

  var paths = Paths {
    reached: SideTable.filled(site.switches, false),
    steps: SideTable.filled(site.switches, none),
  }

  paths.reached[start] = true
  for hops in 0..max_hops {
    invariant are_shortest(paths, site, cables, cut, start, hops)

    spec before = paths
    has_grown = paths.extend(site, cables, cut, u8(hops + 1))
    prove every goal: SwitchId {
      before.reaches(goal) == leads(site, cables, cut, start, goal, hops)
    }

    prove every goal: SwitchId {
      if paths.last_step(goal) is some(step) and not before.reaches(goal) {
        before.hops_to(step.previous) == hops
      }
    }

    if not has_grown {
      // Stopping early loses nothing.
      prove every more in hops..=max_hops {
        every goal: SwitchId {
          leads(site, cables, cut, start, goal, more) == paths.reaches(goal)
        }
      } by {
        // One more hop reached nothing new, so no number of them does.
        stays_the_same(site, cables, cut, start, hops, more)
      }

      break
    }
  }

  paths
}
