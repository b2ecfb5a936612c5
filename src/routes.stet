// Which cables have to carry one network. Each network has its own spanning tree, so the switches
// will find any path that the cables chosen here leave open.
import ./paths { search }
import ./site { CableId, Site, SwitchId }

pub data Route {
  main: List<CableId>,    // The shortest paths from the gateway's switch to the network's others.
  backup: List<CableId>,  // The further cables that it needs after a cut.
}

pub fn Route.cables(self) -> List<CableId> { @main + @backup }

// How the network gets by when one of its cables is cut.
type Detour { cut: CableId, reached_count: Size, cables: Set<CableId> }

// The switches that a network has to join.
pub data Members { home: SwitchId, switches: List<SwitchId> }

fn find_detour(site: Site, members: Members, cables: [CableId], cut: CableId) -> Detour {
  paths = search(site, cables, cut, members.home)
  Detour {
    cut,
    reached_count: members.switches.count(switch => paths.reaches(switch)),
    cables: paths.cables_to(members.switches),
  }
}

// Moves every detour onto `cables`, which no longer has `dropped`. If one of them would then reach
// fewer switches, this changes nothing and returns false.
fn reroute(
  edit detours: List<Detour>,
  site: Site,
  members: Members,
  cables: [CableId],
  dropped: CableId,
) -> Bool {
  var replacements = List<(Size, Detour)>()
  for at, detour in detours {
    if not detour.cables.has(dropped) { continue }
    replacement = find_detour(site, members, cables, detour.cut)
    if replacement.reached_count < detour.reached_count { return false }
    replacements.push((at, replacement))
  }

  for (at, replacement) in take replacements { detours[at] = replacement }
  true
}

fn path_lengths(site: Site, members: Members, cables: [CableId]) -> List<Int?> {
  paths = search(site, cables, none, members.home)
  members.switches.map(switch => paths.hops_to(switch))
}

fn shortest_paths(site: Site, members: Members, cables: [CableId]) -> Set<CableId> {
  search(site, cables, none, members.home).cables_to(members.switches)
}

// Starts from the shortest paths and the best detour round each of their cables. Then it drops each
// cable that the others can stand in for, starting with the last in the site file.
pub fn route(site: Site, members: Members) -> Route {
  all = site.cable_ids()
  direct = shortest_paths(site, members, all)
  var detours = direct.map(cut => find_detour(site, members, all, cut))
  var used = copy direct
  for detour in detours { used.add_all(detour.cables) }

  // Where two paths are equally short, one of these may end up as a main cable.
  candidates = used.keys().sorted()
  for cut in candidates {
    if not direct.has(cut) { detours.push(find_detour(site, members, candidates, cut)) }
  }

  lengths = path_lengths(site, members, all)
  var kept = copy candidates
  for candidate in reverse candidates {
    leaner = kept.filter(id => id != candidate)
    if path_lengths(site, members, leaner) != lengths { continue }
    if reroute(edit detours, site, members, leaner, candidate) { kept = leaner }
  }

  main = shortest_paths(site, members, kept)
  Route { main: kept.filter(id => main.has(id)), backup: kept.filter(id => not main.has(id)) }
}
