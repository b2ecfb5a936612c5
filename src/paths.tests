import ./samples { Link, Spot, chain, distance, wired, wired_by }

test "each path is unbroken, avoids the cut and is as short as any" (
  links: List<Link>,
  cut: Spot,
  start: Spot,
  goal: Spot,
) {
  site = wired_by(links)
  paths = search(site, site.cable_ids(), CableId(cut), SwitchId(start))
  left = site.cable_ids().filter(id => id != CableId(cut))
  hops = distance(site, left, SwitchId(start), SwitchId(goal))
  expect paths.reaches(SwitchId(goal)) == (hops is not none)
  expect paths.hops_to(SwitchId(goal)) == hops
  if hops is none { return }

  path = paths.cables_to([SwitchId(goal)]).keys()
  expect path.size == hops and not path.has(CableId(cut))
  expect distance(site, path, SwitchId(start), SwitchId(goal)) == hops
}

test "the earlier of two cables is used" {
  site = wired(2, [(1, 0), (0, 1)])
  expect search(site, site.cable_ids(), none, SwitchId(0)).cables_to([SwitchId(1)]).keys()
    == [CableId(0)]
}

test "a path ends after 39 cables" {
  site = wired(41, chain(41))
  paths = search(site, site.cable_ids(), none, SwitchId(0))
  expect paths.reaches(SwitchId(39)) and not paths.reaches(SwitchId(40))
}
