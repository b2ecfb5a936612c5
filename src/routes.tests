import ./samples { Link, Spot, distance, ring, wired, wired_by }

// The numbers of the main and the backup cables, for a network whose gateway is on s0.
fn routed(site: Site, switches: [Int]) -> (List<Int>, List<Int>) {
  found = route(site, Members { home: SwitchId(0), switches: switches.map(at => SwitchId(at)) })
  (found.main.map(id => Int(id)), found.backup.map(id => Int(id)))
}

test "a network stays off the cables that lead to none of its switches" {
  site = wired(4, [(0, 1), (1, 2), (1, 3)])
  expect routed(site, [0, 2]) == ([0, 1], [])
  expect routed(site, [0]) == ([], [])
}

test "the far side of a ring is the backup" {
  expect routed(wired(4, ring(4)), [0, 1]) == ([0], [1, 2, 3])
}

test "a ring that's beyond the network's last switch isn't used" {
  expect routed(wired(4, [(0, 1), (1, 2), (2, 3), (3, 1)]), [0, 1]) == ([0], [])
}

test "of three cables side by side, two are used" {
  expect routed(wired(2, [(0, 1), (0, 1), (0, 1)]), [0, 1]) == ([0], [1])
}

test "a shortest path gives way to one that's as short and is carried anyway" {
  // s3 is two hops away through s1, s2 or s4. The last two are members, and need that ring.
  site = wired(5, [(0, 1), (1, 3), (0, 2), (2, 3), (0, 4), (4, 3)])
  expect routed(site, [0, 2, 3, 4]) == ([2, 3, 4], [5])
}

test "a way round that's too long for spanning tree isn't used" {
  expect routed(wired(40, ring(40)), [0, 1]).1.size == 39
  expect routed(wired(41, ring(41)), [0, 1]) == ([0], [])
}

// Each pair of a cut cable and a member that's still joined to the gateway after that cut.
fn survivors(site: Site, members: Members, cables: [CableId]) -> List<(CableId, SwitchId)> {
  site.cable_ids().flat_map(cut => {
    left = cables.filter(id => id != cut)
    members.switches
      .filter(switch => distance(site, left, members.home, switch) is not none)
      .map(switch => (cut, switch))
  })
}

test "a route survives all that the cabling survives, and has no cable to spare" (
  links: List<Link>,
  home: Spot,
  spots: List<Spot>,
) {
  site = wired_by(links)
  members = Members { home: SwitchId(home), switches: Set.of(spots).map(at => SwitchId(at)) }
  found = route(site, members)
  lengths = members.switches.map(switch => distance(site, site.cable_ids(), members.home, switch))
  expect members.switches.map(switch => distance(site, found.main, members.home, switch)) == lengths
  for spare in found.main {
    left = found.main.filter(id => id != spare)
    expect members.switches.count(switch => distance(site, left, members.home, switch) is none)
      > lengths.count(length => length is none)
  }

  best = survivors(site, members, site.cable_ids())
  expect survivors(site, members, found.cables()) == best
  for spare in found.cables() {
    left = found.cables().filter(id => id != spare)
    expect survivors(site, members, left) != best
      or members.switches.map(switch => distance(site, left, members.home, switch)) != lengths
  }

  for spare in found.backup {
    expect survivors(site, members, found.cables().filter(id => id != spare)) != best
  }
}
