// Why a route covers every cut that the cabling does, with no cable to spare. None of this is
// built.
part of routes

// The detour uses only these cables, avoids its cut, and leads to each member that it doesn't
// strand.
spec fn is_detour(detour: Detour, site: Site, members: Members, cables: [CableId]) -> Bool {
  is_within(detour.cables.keys(), none, cables, detour.cut) and every switch in members.switches {
    detour.stranded.has(switch)
      or leads(site, detour.cables.keys(), none, members.home, switch, max_hops)
  }
}

// The detour strands exactly the members that these cables would.
spec fn strands_as(detour: Detour, site: Site, members: Members, cables: [CableId]) -> Bool {
  every switch: SwitchId {
    detour.stranded.has(switch)
      == (members.switches.has(switch)
        and not leads(site, cables, detour.cut, members.home, switch, max_hops))
  }
}

// The detour keeps to these cables, and does as well as any over the whole site could.
spec fn is_best(detour: Detour, site: Site, members: Members, cables: [CableId]) -> Bool {
  is_detour(detour, site, members, cables) and strands_as(detour, site, members, all_cables(site))
}

spec fn are_best(detours: [Detour], site: Site, members: Members, cables: [CableId]) -> Bool {
  every detour in detours { is_best(detour, site, members, cables) }
}

spec fn has_detour(detours: [Detour], cut: CableId) -> Bool {
  any detour in detours { detour.cut == cut }
}

spec fn have_same_cuts(detours: [Detour], others: [Detour]) -> Bool {
  detours.size == others.size and every at, detour in detours { detour.cut == others[at].cut }
}

// The cables have the shortest paths, and for each of them, a best detour over the others.
spec fn is_sound(draft: Draft, site: Site, members: Members) -> Bool {
  is_within(draft.cables, none, all_cables(site), none)
    and is_direct(site, members, draft.cables)
    and are_best(draft.detours, site, members, draft.cables)
    and every id in draft.cables { has_detour(draft.detours, id) }
}

proof fn stays_direct(site: Site, members: Members, few: [CableId], more: [CableId]) {
  require is_within(few, none, more, none), is_direct(site, members, few)
  claim is_direct(site, members, more)

  prove every hops in 0..=max_hops {
    every goal: SwitchId {
      if leads(site, few, none, members.home, goal, hops) {
        leads(site, more, none, members.home, goal, hops)
      }
    }
  }
}

pub proof fn stays_enough(site: Site, members: Members, few: [CableId], more: [CableId]) {
  require is_within(few, none, more, none), is_enough(site, members, few)
  claim is_enough(site, members, more)

  stays_direct(site, members, few, more)
  prove every cut: CableId { survives(site, members, more, cut) } by {
    still_leads(site, few, cut, more, cut, members.home, max_hops)
  }
}

// Dropping other cables never makes one spare.
proof fn stay_needed(site: Site, members: Members, more: [CableId], few: [CableId]) {
  require is_within(few, none, more, none)
  claim every cable: CableId {
    if is_needed(site, members, more, cable) { is_needed(site, members, few, cable) }
  } by {
    spec without = few.filter(id => id != cable)
    if is_enough(site, members, without) {
      stays_enough(site, members, without, more.filter(id => id != cable))
    }
  }
}

// Cutting a cable that the shortest paths don't use loses nothing.
proof fn survives_unused(
  site: Site,
  members: Members,
  direct: [CableId],
  cables: [CableId],
  cut: CableId,
) {
  require is_direct(site, members, direct), is_within(direct, none, cables, cut)
  claim survives(site, members, cables, cut)

  still_leads(site, all_cables(site), cut, all_cables(site), none, members.home, max_hops)
  still_leads(site, direct, none, cables, cut, members.home, max_hops)
}

proof fn sound_is_enough(draft: Draft, site: Site, members: Members) {
  require is_sound(draft, site, members)
  claim is_enough(site, members, draft.cables)

  prove every cut: CableId { survives(site, members, draft.cables, cut) } by {
    if draft.detours.first_where(each => each.cut == cut) is some(detour) {
      still_leads(site, detour.cables.keys(), none, draft.cables, cut, members.home, max_hops)
    } else {
      survives_unused(site, members, draft.cables, draft.cables, cut)
    }
  }
}
