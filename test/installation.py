"""For audit.py: what a plan's settings make of a site, when they're read as a switch would."""
from collections import defaultdict
from pathlib import Path

import ios


class Installation:
    """Read from the folder plan. A socket is the names of a switch and a port."""

    def __init__(self, site):
        self.site = site
        self.switches = {name: ios.Switch(Path(f"plan/switches/{name}.cfg").read_text())
                         for name in site.switches}
        self.in_use = {(name, port): settings for name, switch in self.switches.items()
                       for port, settings in switch.ports.items() if settings.is_on}
        self.sockets, self.ends = {}, defaultdict(dict)  # Of each device, and of each cable's ends.
        for socket, settings in self.in_use.items():
            match settings.description.split():
                case ["cable", name, "to", _, _]:
                    assert self.ends[name].setdefault(socket[0], socket) == socket
                case [name]: assert self.sockets.setdefault(name, socket) == socket
                case other: raise ValueError(other)
        assert self.sockets.keys() == site.devices.keys() and self.ends.keys() == site.cables.keys()

        # What the papers call each device's own lead, if it runs from one tent to another.
        self.leads = {f"the lead of {name}": name
                      for tent in site.titles for name in site.devices_in(tent)
                      if site.switches[self.sockets[name][0]].tent != tent}

        # Each socket that's in use, in the labels' order, under what its plug is known by.
        self.plugs = {}
        for (switch, port), settings in self.in_use.items():
            words = settings.description.split()
            self.plugs[" ".join(words[:2]), switch if words[1:] else None] = switch, port

    def carried(self, cable):
        return self.in_use[next(iter(self.ends[cable].values()))].vlans()

    def watts(self, switch):
        return round(sum(port.watts or 0 for port in self.switches[switch].ports.values()), 1)

    def former_sockets(self, earlier):
        """The socket that each of these plugs had in the earlier plan, under whatever name."""
        before = dict(earlier.plugs)
        before |= {(name, None): before.pop((old, None))
                   for name, old in self.site.old_names.items()}
        return {plug: socket for plug, socket in before.items() if plug in self.plugs}
