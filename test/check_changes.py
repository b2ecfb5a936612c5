"""For audit.py: checks rules 8, 9 and 11, on the changes that are listed and the updates that are
written for an Installation planned with --from another."""
import re
from copy import deepcopy
from pathlib import Path

from festivals import vlans_of


def must_stay(site, name, socket, pins):
    switch, port = socket
    if name in site.devices:
        pin = site.devices[name].port
        needs, switches = site.kind(name).needs, site.allowed_switches(name)
    else:
        cable = site.cables[name.split()[1]]
        [pin] = [end.port for end in cable.ends if end.switch == switch]
        needs, switches = (cable.medium, 0), [switch]
    medium, watts = site.model(switch).ports[port]
    return (switch in switches and medium == needs[0] and watts >= needs[1]
            and (pin == port or (pin is None and socket not in pins)))


def pins_of(site):
    pins = {(device.switch, device.port) for device in site.devices.values()}
    return pins | {end for cable in site.cables.values() for end in cable.ends}


def doubts(earlier, site):
    """Rule 11: the devices that would be undisturbed if a was= that's left in were taken again, but
    not under their own names."""
    pins = pins_of(site)

    def is_undisturbed(name, old):
        kind, port = site.kind(name), earlier.in_use[earlier.sockets[old]]
        return (must_stay(site, name, earlier.sockets[old], pins) and port.vlans() == vlans_of(kind)
                and port.untagged() == kind.untagged and (port.watts or 0) == kind.needs.watts)

    return [name for tent in site.titles for name in site.devices_in(tent)
            if name not in site.old_names and (was := site.devices[name].was) in earlier.sockets
            and is_undisturbed(name, was) and not is_undisturbed(name, name)]


def plug_lines(earlier, built):
    """Rule 8. Returns the lines that are due, each with the tents that it touches."""
    site, former = built.site, built.former_sockets(earlier)
    pins, accounted_for = pins_of(site), set(former.values())

    def tents(name, *sockets):
        own = {site.devices[name].tent} if name in site.devices else set()
        return own | {site.switches[switch].tent for switch, _ in sockets}

    unplugs = {f"unplug {key[0]} from {' '.join(socket)}": tents(None, socket)
               for key, socket in earlier.plugs.items() if socket not in accounted_for}
    moves, plugs, relabels = {}, {}, {}
    for key, socket in built.plugs.items():
        name, was = key[0], former.get(key)
        if not was:
            plugs[f"plug {name} into {' '.join(socket)}"] = tents(name, socket)
        elif was != socket:
            assert not must_stay(site, name, was, pins), f"{name} needn't have moved"
            line = f"move {name} from {' '.join(was)} to {' '.join(socket)}"
            moves[line] = tents(name, was, socket)
        elif (old := site.old_names.get(name, name)) != name:
            relabels[f"relabel {old} as {name} at {' '.join(socket)}"] = tents(name, socket)
    return unplugs | moves | plugs | relabels


def audit_update(text, before, after):
    """Rule 9, after every line."""
    changed = {name for name, port in after.ports.items() if port != before.ports[name]}
    assert set(re.findall(r"interface (\S+/\d+)", text)) == changed
    live = [(name, port.vlans() & after.ports[name].vlans())
            for name, port in before.ports.items() if port.is_on and after.ports[name].is_on]
    needed = set().union(*(vlans for _, vlans in live))
    addresses = before.vlan_interfaces.keys() & after.vlan_interfaces.keys()

    def reserved(switch):
        return round(sum(port.watts or 0 for port in switch.ports.values()), 1)

    running, level, has_given = deepcopy(before), reserved(before), False
    for name in running.paste(text):
        assert needed <= running.vlan_names.keys()
        assert all(running.vlan_interfaces[vlan].is_on for vlan in addresses)
        if name is None:
            continue
        port, old, new = running.ports[name], before.ports[name], after.ports[name]
        if old.is_on and new.is_on:
            assert port.is_on and port.vlans() >= old.vlans() & new.vlans()
            assert old.untagged() != new.untagged() or old.untagged() in (None, port.untagged())
        assert not port.is_on or port.vlans() <= running.vlan_names.keys()
        assert port.watts in (old.watts, new.watts)
        previous, level = level, reserved(running)
        has_given |= level > previous
        assert level >= previous or not has_given
        assert level <= reserved(after) or not has_given
    assert running.state() == after.state()


def audit_only_renamed(changes):
    """Rule 11: nobody pulls a plug, and no switch is told anything but descriptions."""
    assert {line.split()[0] for line in changes} <= {"relabel", "update"}
    for path in Path("plan").glob("updates/*"):
        words = {line.split()[0] for line in path.read_text().splitlines()}
        assert words == {"!", "interface", "description", "end"}


def audit(earlier, built):
    """Returns the lines that are due in the report, each with the tents whose sheets repeat it."""
    loads, updates = [], []
    for name, switch in built.site.switches.items():
        if name not in earlier.switches or earlier.site.switches[name].model != switch.model:
            loads.append(name)
        elif earlier.switches[name].state() != built.switches[name].state():
            updates.append(name)
            text = Path(f"plan/updates/{name}.cfg").read_text()
            audit_update(text, earlier.switches[name], built.switches[name])
    assert {path.stem for path in Path("plan").glob("updates/*")} == set(updates)
    lines = [f"load {name}" for name in loads] + [f"update {name}" for name in updates]
    return plug_lines(earlier, built) | dict.fromkeys(lines, ())
