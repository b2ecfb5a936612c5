"""For audit.py: checks rules 1, 2, 3, 5 and 6 on an Installation, cutting each cable and each lead
between tents in turn."""
from collections import defaultdict

import ios
from festivals import MANAGEMENT, MAX_HOPS, network_name, vlans_of


def audit_switch(built, name):
    """Rule 3, and the settings that aren't about one plug."""
    switch, model = built.switches[name], built.site.model(name)
    assert switch.general == {f"hostname {name}", "vtp mode transparent", "end",
                              "spanning-tree mode rapid-pvst", "spanning-tree pathcost method long"}
    assert list(switch.ports) == list(model.ports)
    assert built.watts(name) <= model.budget
    for port, settings in switch.ports.items():
        assert (settings.watts is None) == (model.ports[port].watts == 0)
        assert settings.is_on or not settings.watts

    managed = {MANAGEMENT} if built.site.is_managed else set()
    used = managed.union(*(port.vlans() for port in switch.ports.values() if port.is_on))
    assert switch.vlan_names == {vlan: network_name(vlan) for vlan in used}
    assert switch.vlan_interfaces == {vlan: ios.Port(has_dhcp=True) for vlan in managed}


def audit_device(built, name):
    """Rule 2."""
    site, (switch, port) = built.site, built.sockets[name]
    kind, settings = site.kind(name), built.in_use[switch, port]
    offered = site.model(switch).ports[port]
    assert switch in site.allowed_switches(name) and site.devices[name].port in (None, port)
    assert offered.medium == kind.needs.medium and offered.watts >= kind.needs.watts
    assert (settings.watts or 0) == kind.needs.watts
    assert settings.vlans() == vlans_of(kind) and settings.untagged() == kind.untagged
    assert settings.portfast == settings.mode == ("trunk" if kind.tagged else "access")


def audit_cable(built, name):
    """Rule 1, and rule 2 for its ends."""
    cable, sockets = built.site.cables[name], built.ends[name]
    assert sockets.keys() == {end.switch for end in cable.ends}
    for near, far in cable.ends, reversed(cable.ends):
        (_, port), settings = sockets[near.switch], built.in_use[sockets[near.switch]]
        assert built.site.model(near.switch).ports[port].medium == cable.medium
        assert near.port in (None, port) and not settings.watts
        assert settings.description == f"cable {name} to {' '.join(sockets[far.switch])}"
        assert settings.mode == "trunk" and not settings.negotiates
        assert settings.vlans() == built.carried(name) and settings.untagged() is None

        # Either of these would keep spanning tree from doing its job on this cable.
        assert not settings.portfast and not settings.has_bpdu_guard


def links(built, cables, vlan=None):
    """Each switch's cables, as ios.spanning_tree takes them."""
    found = defaultdict(list)
    for name in cables:
        a, b = built.ends[name].values()
        for near, far in (a, b), (b, a):
            settings = built.in_use[far]
            found[near[0]].append((name, far[0], settings.vlan_costs.get(vlan, settings.cost)))
    return found


def distances(graph, start, without=()):
    found, queue = {start: 0}, [start]
    for switch in queue:
        for cable, other, _ in graph[switch]:
            if cable not in without and other not in found and found[switch] < MAX_HOPS:
                found[other] = found[switch] + 1
                queue.append(other)
    return found


def audit_root(built, vlan, root):
    """The gateway's switch wins the election. Returns the max-age that it gives the others."""
    own = built.switches[root].trees[vlan]
    for name, switch in built.switches.items():
        if name != root and vlan in switch.vlan_names:
            other = switch.trees[vlan]
            assert other.priority > own.priority
            assert (other.forward_time, other.max_age) == (own.forward_time, own.max_age)
    assert own.max_age > MAX_HOPS
    return own.max_age


def audit_network(built, vlan, try_dropping):
    """Rules 5 and 6, for the paths that spanning tree would choose. Returns the cables that it uses
    while none is cut, and the devices that each cut takes off this network."""
    site, main, lost = built.site, set(), {}
    users = {name: switch for name, (switch, _) in built.sockets.items()
             if vlan in vlans_of(site.kind(name))}
    members = set(site.switches if site.is_managed and vlan == MANAGEMENT else users.values())
    cables = [name for name in site.cables if vlan in built.carried(name)]
    graph, everything = links(built, cables, vlan), links(built, site.cables)
    root = users[site.gateways[vlan]]
    max_age = audit_root(built, vlan, root)

    # While nothing is cut, the costs leave each member just one path, which is the shortest.
    (hops, uplinks), shortest = ios.spanning_tree(graph, root, max_age), distances(everything, root)
    for switch in members:
        assert hops[switch] == shortest[switch]
        while switch != root:
            [(cable, switch)] = uplinks[switch]
            main.add(cable)

    # After a cut they still favor the fewest hops, or a way round could end up too long.
    survivors = {}
    for cut in cables:
        hops, _ = ios.spanning_tree(graph, root, max_age, cut)
        assert hops == distances(graph, root, [cut])
        survivors[cut] = members & hops.keys()

    for cut, left in survivors.items():
        if left != members:
            assert left == members & distances(everything, root, [cut]).keys()
            lost[cut] = {name for name, switch in users.items() if switch not in left}

    # A device has only one lead, and so has the gateway that they all need.
    for cut, device in built.leads.items():
        if device in users:
            lost[cut] = users.keys() if device == site.gateways[vlan] else {device}

    for spare in cables if try_dropping else []:
        leaner = distances(graph, root, [spare])
        assert any(leaner.get(switch) != shortest[switch] for switch in members) or any(
            not left <= distances(graph, root, [cut, spare]).keys()
            for cut, left in survivors.items())
    return main, lost


def audit(built, try_dropping):
    """Returns the networks that use each cable while none is cut, and the devices that each cut
    takes offline."""
    for name in built.site.switches:
        audit_switch(built, name)
    for name in built.site.devices:
        audit_device(built, name)
    for name in built.site.cables:
        audit_cable(built, name)
    main, lost = defaultdict(set), defaultdict(set)
    for vlan in built.site.gateways:
        cables, outages = audit_network(built, vlan, try_dropping)
        for cable in cables:
            main[cable].add(vlan)
        for cut, devices in outages.items():
            lost[cut].update(devices)
    return main, lost
