// Why a search finds the shortest paths, and why their cables are enough. None of this is built.
part of paths

// More cables never break a chain.
pub proof fn still_leads(
  site: Site,
  few: [CableId],
  few_cut: CableId?,
  more: [CableId],
  more_cut: CableId?,
  start: SwitchId,
  hops: Int,
) {
  require is_within(few, few_cut, more, more_cut)
  claim every goal: SwitchId {
    if leads(site, few, few_cut, start, goal, hops) {
      leads(site, more, more_cut, start, goal, hops)
    }
  }

  decreases max(hops, 0)

  if hops > 0 {
    still_leads(site, few, few_cut, more, more_cut, start, hops - 1)
  }
}

// Once one more hop reaches nothing new, no number of hops does.
proof fn stays_the_same(
  site: Site,
  cables: [CableId],
  cut: CableId?,
  start: SwitchId,
  hops: Int,
  more: Int,
) {
  require 0 <= hops <= more
  require every goal: SwitchId {
    leads(site, cables, cut, start, goal, hops + 1) == leads(site, cables, cut, start, goal, hops)
  }

  claim every goal: SwitchId {
    leads(site, cables, cut, start, goal, more) == leads(site, cables, cut, start, goal, hops)
  }

  decreases more - hops

  if more > hops { stays_the_same(site, cables, cut, start, hops, more - 1) }
}

// There's a path to each switch that's within `limit` hops, and it's as short as any.
pub spec fn are_shortest(
  paths: Paths,
  site: Site,
  cables: [CableId],
  cut: CableId?,
  start: SwitchId,
  limit: Int,
) -> Bool {
  every goal: SwitchId {
    (paths.hops_to(goal) is not some(length) or 0 <= length <= limit) and every hops in 0..=limit {
      leads(site, cables, cut, start, goal, hops)
        == (paths.hops_to(goal) is some(length) and length <= hops)
    }
  }
}

// Each path's steps lead back to `start`, one hop at a time.
pub spec fn lead_back(
  paths: Paths,
  site: Site,
  cables: [CableId],
  cut: CableId?,
  start: SwitchId,
) -> Bool {
  every goal: SwitchId {
    if paths.last_step(goal) is some(step) {
      paths.reaches(goal)
        and step.hops > 0
        and cables.has(step.cable)
        and step.cable != cut
        and crosses(site, step, goal)
        and paths.hops_to(step.previous) == step.hops - 1
    } else {
      goal == start or not paths.reaches(goal)
    }
  }
}

spec fn crosses(site: Site, step: Step, goal: SwitchId) -> Bool {
  site.cables.get(Int(step.cable)) is some(cable)
    and ((cable.to.switch == goal and cable.from.switch == step.previous)
      or (cable.from.switch == goal and cable.to.switch == step.previous))
}

// Each newly reached switch is one step beyond an earlier one, and no other path has changed.
spec fn is_extended(
  paths: Paths,
  before: Paths,
  site: Site,
  cables: [CableId],
  cut: CableId?,
  hops: Int,
) -> Bool {
  every goal: SwitchId {
    if paths.reaches(goal) and not before.reaches(goal) {
      paths.last_step(goal) is some(step)
        and step.hops == hops
        and cables.has(step.cable)
        and step.cable != cut
        and crosses(site, step, goal)
        and before.reaches(step.previous)
    } else {
      paths.reaches(goal) == before.reaches(goal)
        and paths.last_step(goal) == before.last_step(goal)
    }
  }
}

// These cables make up the whole path to each of the goals.
pub spec fn are_paths_to(cables: Set<CableId>, paths: Paths, goals: [SwitchId]) -> Bool {
  are_steps(cables, paths)
    and (every goal in goals { has_last_step(cables, paths, goal) })
    and (not uses_cables_once(paths) or has_no_gaps(cables, paths, none))
}

// Each of these cables is on some path.
spec fn are_steps(cables: Set<CableId>, paths: Paths) -> Bool {
  every id in cables {
    any switch: SwitchId { paths.last_step(switch) is some(step) and step.cable == id }
  }
}

spec fn has_last_step(cables: Set<CableId>, paths: Paths, goal: SwitchId) -> Bool {
  paths.last_step(goal) is not some(step) or cables.has(step.cable)
}

// With each step, the cables have the one before it, unless that's the step to `pending`.
spec fn has_no_gaps(cables: Set<CableId>, paths: Paths, pending: SwitchId?) -> Bool {
  every switch: SwitchId {
    if paths.last_step(switch) is some(step) and cables.has(step.cable) {
      step.previous == pending or has_last_step(cables, paths, step.previous)
    }
  }
}

// No cable is the last step to two switches.
spec fn uses_cables_once(paths: Paths) -> Bool {
  every one: SwitchId {
    every other: SwitchId {
      if paths.last_step(one) is some(step) and paths.last_step(other)?.cable == step.cable {
        one == other
      }
    }
  }
}

// The steps to a goal make a chain of just the chosen cables.
proof fn retraces(
  paths: Paths,
  site: Site,
  cables: [CableId],
  cut: CableId?,
  start: SwitchId,
  chosen: Set<CableId>,
  goal: SwitchId,
  hops: Int,
) {
  require lead_back(paths, site, cables, cut, start), has_no_gaps(chosen, paths, none)
  require has_last_step(chosen, paths, goal), paths.hops_to(goal) == hops
  claim leads(site, chosen.keys(), none, start, goal, hops)
  decreases max(hops, 0)

  if paths.last_step(goal) is some(step) {
    retraces(paths, site, cables, cut, start, chosen, step.previous, hops - 1)
  }
}

// The cables that `cables_to` picks from a search do as well for its goals as all that were
// searched.
pub proof fn paths_stand_in(
  chosen: Set<CableId>,
  paths: Paths,
  site: Site,
  cables: [CableId],
  cut: CableId?,
  start: SwitchId,
  goals: [SwitchId],
) {
  require lead_back(paths, site, cables, cut, start),
    are_shortest(paths, site, cables, cut, start, max_hops)
  require are_paths_to(chosen, paths, goals)
  claim is_within(chosen.keys(), none, cables, cut)
  claim stands_in(chosen.keys(), site, cables, cut, start, goals)

  prove every goal in goals {
    every hops in 0..=max_hops {
      if leads(site, cables, cut, start, goal, hops) {
        leads(site, chosen.keys(), none, start, goal, hops)
      }
    }
  } by {
    if paths.hops_to(goal) is some(length) {
      retraces(paths, site, cables, cut, start, chosen, goal, length)
    }
  }
}
