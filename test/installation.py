"""For audit.py: what a plan's settings make of a site, when they're read as a switch would."""
from collections import defaultdict
from pathlib import Path

import ios


class Installation:
    """Read from the folder plan. A socket is the names of a switch and a port."""

    def __init__(self, site):
        self.site = site
        self.switches = {name: ios.Switch(Path(f"plan/switches/{name}.cfg").read_text())
                         for name in site.switches}
        self.in_use = {(name, port): settings for name, switch in self.switches.items()
                       for port, settings in switch.ports.items() if settings.is_on}
        self.sockets, self.ends = {}, defaultdict(dict)  # Of each device, and of each cable's ends.
        for socket, settings in self.in_use.items():
            match settings.description.split():
                case ["cable", name, "to", _, _]:
                    assert self.ends[name].setdefault(socket[0], socket) == socket
                case [name]: assert self.sockets.setdefault(name, socket) == socket
                case other: raise ValueError(other)
        assert self.sockets.keys() == site.devices.keys() and self.ends.keys() == site.cables.keys()

        # What the papers call each device's own lead, if it runs from one tent to another.
        self.leads = {f"the lead of {name}": name
                      for tent in site.titles for name in site.devices_in(tent)
                      if site.switches[self.sockets[name][0]].tent != tent}

        self.changes = None  # With --from, each line that's due, and the tents that it touches.
        self.at_risk = []  # The card readers that may go offline while those changes are made.

        # These are filled in as each network is audited.
        self.main = defaultdict(set)  # The networks that use each cable while none is cut.
        self.lost = defaultdict(set)  # The devices that each cut takes offline.

    def carried(self, cable):
        return self.in_use[next(iter(self.ends[cable].values()))].vlans()

    def watts(self, switch):
        return round(sum(port.watts or 0 for port in self.switches[switch].ports.values()), 1)
