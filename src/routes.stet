// Which cables have to carry one network. Each network has its own spanning tree, so the switches
// will find any path that the cables chosen here leave open.
import ./paths { search }
import ./site { CableId, Site, SwitchId }

pub data Route {
  main: List<CableId>,    // The shortest paths from the gateway's switch to the network's others.
  backup: List<CableId>,  // The further cables that it needs after a cut.
}

pub fn Route.cables(self) -> List<CableId> { @main + @backup }

// How the network gets by when one of its main cables is cut.
type Detour { cut: CableId, reached_count: Size, cables: Set<CableId> }

// The switches that a network has to join.
pub data Members { home: SwitchId, switches: List<SwitchId> }

fn find_detour(site: Site, members: Members, cables: [CableId], cut: CableId) -> Detour {
  paths = search(site, cables, cut, members.home)
  Detour {
    cut,
    reached_count: members.switches.count(switch => paths.reaches(switch)),
    cables: paths.cables_to(members.switches),
  }
}

// Moves every detour onto `cables`, which no longer has `dropped`. If one of them would then reach
// fewer switches, this changes nothing and returns false.
fn reroute(
  edit detours: List<Detour>,
  site: Site,
  members: Members,
  cables: [CableId],
  dropped: CableId,
) -> Bool {
  var replacements = List<(Size, Detour)>()
  for at, detour in detours {
    if not detour.cables.has(dropped) { continue }
    replacement = find_detour(site, members, cables, detour.cut)
    if replacement.reached_count < detour.reached_count { return false }
    replacements.push((at, replacement))
  }

  for (at, replacement) in take replacements { detours[at] = replacement }
  true
}

// Takes the best detour that the whole cabling has for each main cable, and then drops each backup
// cable that the others can stand in for, starting with the last in the site file.
pub fn route(site: Site, members: Members) -> Route {
  all = site.cable_ids()
  main = search(site, all, none, members.home).cables_to(members.switches)
  var detours = main.map(cut => find_detour(site, members, all, cut))
  var used = Set<CableId>()
  for detour in detours { used.add_all(detour.cables) }

  candidates = all.filter(id => used.has(id) and not main.has(id))
  var chosen = Route { main: main.keys().sorted(), backup: candidates }
  for candidate in reverse candidates {
    leaner = Route { ..chosen, backup: chosen.backup.filter(id => id != candidate) }
    if reroute(edit detours, site, members, leaner.cables(), candidate) { chosen = leaner }
  }

  chosen
}
