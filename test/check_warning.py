"""For audit.py: checks rule 13, on which card readers may go offline while a change is made."""
import random
from collections import defaultdict

from festivals import MAX_HOPS, vlans_of


def offline(built, readers, live):
    """`live` has the VLANs of each socket that's working, and has the new plan's plug in it."""
    site, lost = built.site, set()
    for vlan in set().union(*(vlans_of(site.kind(name)) for name in readers)):
        working = {socket for socket, vlans in live.items() if vlan in vlans}
        neighbors = defaultdict(set)
        for a, b in (ends.values() for ends in built.ends.values()):
            if a in working and b in working:
                neighbors[a[0]].add(b[0])
                neighbors[b[0]].add(a[0])
        gateway = built.sockets[site.gateways[vlan]]
        reached = edge = {gateway[0]} if gateway in working else set()
        for _ in range(MAX_HOPS):
            edge = {far for near in edge for far in neighbors[near]} - reached
            reached = reached | edge
        lost |= {name for name in readers if vlan in vlans_of(site.kind(name))
                 and not (built.sockets[name] in working and built.sockets[name][0] in reached)}
    return lost


def moments(earlier, built, changes, kept):
    """What's live as a crew follows README.md, and sees to the switches in any order. A very long
    job is only looked at now and then."""
    plugged = kept.union(*(
        ends.values() for name, ends in built.ends.items()
        if name not in earlier.ends and not earlier.in_use.keys() & set(ends.values())))
    live = {socket: earlier.in_use[socket].vlans() for socket in kept}
    yield live
    jobs = [line.split() for line in changes if line.startswith(("load", "update"))]
    random.Random(len(jobs)).shuffle(jobs)
    for at, (job, switch) in enumerate(jobs):
        is_watched = at % (len(jobs) // 30 + 1) == 0
        if job == "load" and is_watched:
            yield {socket: vlans for socket, vlans in live.items() if socket[0] != switch}
        live |= {socket: built.in_use[socket].vlans() for socket in plugged if socket[0] == switch}
        if is_watched:
            yield live


def audit(earlier, built, changes, report):
    """`changes` has the lines that are due. Returns the readers that the warning has to list."""
    site, former = built.site, built.former_sockets(earlier)
    kept = {socket for plug, socket in former.items() if built.plugs[plug] == socket}
    readers = [name for tent in site.titles for name in site.devices_in(tent)
               if site.kind(name).is_card_reader and built.sockets[name] in kept]
    warning = report.partition("while the changes are made:\n")[2].partition("\n")[0]
    for live in moments(earlier, built, changes, kept):
        unwarned = offline(built, readers, live) - set(warning.strip().split(", "))
        assert not unwarned, f"{sorted(unwarned)} went offline with no warning"

    lasting = {socket: earlier.in_use[socket].vlans() & built.in_use[socket].vlans()
               for socket in kept if f"load {socket[0]}" not in changes}
    at_risk = offline(built, readers, lasting)
    return [name for name in readers if name in at_risk]
