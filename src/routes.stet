// Which cables have to carry one network. Each network has its own spanning tree, so the switches
// will find any path that the cables chosen here leave open.
part route_lemmas

import ./paths {
  Paths, are_shortest, is_within, leads, max_hops, paths_stand_in, search, stands_in, still_leads,
}
import ./site { CableId, Site, SwitchId, all_cables }

// The switches that a network has to join.
pub data Members { home: SwitchId, switches: List<SwitchId> }

pub data Route {
  members: Members,
  main: List<CableId>,    // The shortest paths from the gateway's switch to the network's others.
  backup: List<CableId>,  // The further cables that it needs after a cut.
}

pub fn Route.cables(self) -> List<CableId> { @main + @backup }

// These cables lead to each member in as few hops as all of the site's cables do.
pub spec fn is_direct(site: Site, members: Members, cables: [CableId]) -> Bool {
  stands_in(cables, site, all_cables(site), none, members.home, members.switches)
}

// With `cut` gone, these cables lead to each member that the rest of the site's cables do.
pub spec fn survives(site: Site, members: Members, cables: [CableId], cut: CableId) -> Bool {
  every switch in members.switches {
    if leads(site, all_cables(site), cut, members.home, switch, max_hops) {
      leads(site, cables, cut, members.home, switch, max_hops)
    }
  }
}

// Putting the network on more cables would shorten no path, and cover no more cuts.
pub spec fn is_enough(site: Site, members: Members, cables: [CableId]) -> Bool {
  is_direct(site, members, cables) and every cut: CableId { survives(site, members, cables, cut) }
}

// Without this one of the cables, a path would be longer, or some cut would strand another member.
pub spec fn is_needed(site: Site, members: Members, cables: [CableId], cable: CableId) -> Bool {
  not is_enough(site, members, cables.filter(id => id != cable))
}

pub spec fn has_none_spare(site: Site, members: Members, cables: [CableId]) -> Bool {
  every cable in cables { is_needed(site, members, cables, cable) }
}

// How the network gets by when one of its cables is cut.
type Detour { cut: CableId, stranded: Set<SwitchId>, cables: Set<CableId> }

fn find_detour(site: Site, members: Members, cables: [CableId], cut: CableId) -> Detour {
  claim result.cut == cut and is_detour(result, site, members, cables)
  claim strands_as(result, site, members, cables)

  paths = search(site, cables, cut, members.home)
  used = paths.cables_to(members.switches)
  proof paths_stand_in(used, paths, site, cables, cut, members.home, members.switches)
  Detour {
    cut,
    stranded: Set.of(members.switches.filter(switch => not paths.reaches(switch))),
    cables: used,
  }
}

// Whether these cables lead to each member in as few hops as the `best` paths do.
fn is_as_short(site: Site, members: Members, cables: [CableId], best: Paths) -> Bool {
  proved require are_shortest(best, site, all_cables(site), none, members.home, max_hops)
  proved require is_within(cables, none, all_cables(site), none)
  claim result == is_direct(site, members, cables)

  paths = search(site, cables, none, members.home)
  prove every hops in 0..=max_hops {
    every goal: SwitchId {
      if leads(site, cables, none, members.home, goal, hops) {
        leads(site, all_cables(site), none, members.home, goal, hops)
      }
    }
  }

  prove every switch in members.switches {
    every hops in 0..=max_hops {
      if paths.hops_to(switch) == best.hops_to(switch)
          and leads(site, all_cables(site), none, members.home, switch, hops) {
        leads(site, cables, none, members.home, switch, hops)
      }
    }
  }

  members.switches.all(switch => paths.hops_to(switch) == best.hops_to(switch))
}

fn shortest_paths(site: Site, members: Members, cables: [CableId]) -> Set<CableId> {
  claim is_within(result.keys(), none, cables, none)
  claim stands_in(result.keys(), site, cables, none, members.home, members.switches)

  paths = search(site, cables, none, members.home)
  used = paths.cables_to(members.switches)
  proof paths_stand_in(used, paths, site, cables, none, members.home, members.switches)
  used
}

// Some cables that are enough for the network, with a detour round each.
type Draft { cables: List<CableId>, detours: List<Detour> }

// The shortest paths and the best detour round each of their cables, in the order of the site file.
fn first_draft(site: Site, members: Members) -> Draft {
  claim is_sound(result, site, members)

  all = site.cable_ids()
  direct = shortest_paths(site, members, all)
  var detours = List<Detour>(), used = copy direct
  for at, cut in direct.keys() {
    invariant detours.size == at
      and every done, detour in detours { detour.cut == direct.keys()[done] }
    invariant used.has_all(direct) and is_within(used.keys(), none, all, none)

    detour = find_detour(site, members, all, cut)
    used.add_all(detour.cables)
    prove are_best(detours, site, members, used.keys())
    prove is_best(detour, site, members, used.keys())
    detours.push(detour)
  }

  // Where two paths are equally short, one of these may end up as a main cable.
  cables = used.keys().sorted()
  proof stays_direct(site, members, direct.keys(), cables)
  for cut in cables {
    invariant are_best(detours, site, members, cables)
    invariant every id in direct { has_detour(detours, id) }

    if direct.has(cut) { continue }
    proof survives_unused(site, members, direct.keys(), cables, cut)
    proof still_leads(site, cables, cut, all, cut, members.home, max_hops)
    detours.push(find_detour(site, members, cables, cut))
  }

  Draft { cables, detours }
}

// Drops a cable, unless a path would get longer or a detour would strand more switches. Detours
// that were moved off it before that came to light stay where they are, since they're just as good.
fn Draft.try_dropping(edit self, site: Site, members: Members, best: Paths, dropped: CableId) {
  proved require is_sound(self, site, members)
  proved require are_shortest(best, site, all_cables(site), none, members.home, max_hops)
  claim is_sound(self, site, members) and is_within(@cables, none, old @cables, none)
  claim if @cables.has(dropped) { is_needed(site, members, @cables, dropped) }

  leaner = @cables.filter(id => id != dropped)
  prove is_within(leaner, none, @cables, none)
  if not is_as_short(site, members, leaner, best) { return }
  for at, edit detour in @detours {
    invariant have_same_cuts(@detours, old @detours)
    invariant are_best(@detours, site, members, @cables)
    invariant every done in 0..at { is_best(@detours[done], site, members, leaner) }

    if not detour.cables.has(dropped) { continue }
    replacement = find_detour(site, members, leaner, detour.cut)
    if not detour.stranded.has_all(replacement.stranded) {
      prove not survives(site, members, leaner, detour.cut)
      return
    }

    proof still_leads(
      site,
      leaner,
      detour.cut,
      all_cables(site),
      detour.cut,
      members.home,
      max_hops,
    )
    prove is_best(replacement, site, members, leaner)
    prove is_best(replacement, site, members, @cables)
    detour = replacement
  }

  @cables = leaner
}

// Drops each cable that the others can stand in for, starting with the last.
fn trim(site: Site, members: Members, take draft: Draft) -> List<CableId> {
  proved require is_sound(draft, site, members)
  claim is_enough(site, members, result) and has_none_spare(site, members, result)

  best = search(site, site.cable_ids(), none, members.home)
  candidates = copy draft.cables
  for at, candidate in reverse candidates {
    // The cables that are left are always enough, and each that's been tried and kept is needed.
    invariant is_sound(draft, site, members)
    invariant every cable in draft.cables {
      candidates[..at].has(cable) or is_needed(site, members, draft.cables, cable)
    }

    spec before = draft.cables
    draft.try_dropping(site, members, best, candidate)
    proof stay_needed(site, members, before, draft.cables)
  }

  proof sound_is_enough(draft, site, members)
  draft.cables
}

pub fn route(site: Site, members: Members) -> Route {
  claim result.members == members

  // The main paths are the shortest, and if the cabling has a way round a cut, the route has one.
  claim is_direct(site, members, result.main)
  claim is_enough(site, members, result.main + result.backup)

  // The network is on no cable that it could do without.
  claim has_none_spare(site, members, result.main + result.backup)

  kept = trim(site, members, first_draft(site, members))
  direct = shortest_paths(site, members, kept)
  main = kept.filter(id => direct.has(id))
  backup = kept.filter(id => not direct.has(id))
  proof stays_direct(site, members, direct.keys(), main)
  proof stays_enough(site, members, kept, main + backup)
  proof stay_needed(site, members, kept, main + backup)
  Route { members, main, backup }
}
