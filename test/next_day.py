"""For audit.py: changes a festival that's plugged in. Each change is made on the real ports, so the
new site always has a plan that moves only what it must."""
from copy import deepcopy

from festivals import Cable, End, Rating, Switch, copper, vlans_of


class Day:
    def __init__(self, built, rng):
        self.site, self.rng = deepcopy(built.site), rng
        self.site.rng, self.site.old_names = rng, {}

        # Only what was there at dawn is changed, and only once.
        self.sockets, self.ends = dict(built.sockets), dict(built.ends)
        for switch in self.site.switches:
            self.site.drawn[switch] = built.watts(switch)
            self.site.free[switch] = {port: rating
                                      for port, rating in self.site.model(switch).ports.items()
                                      if (switch, port) not in built.in_use}

    def new_name(self, start):
        return f"{start}{self.rng.randrange(10 ** 12)}"

    def any_switch(self):
        return self.rng.choice(list(self.site.switches))

    def free_port(self, switch, port):
        self.site.free[switch][port] = self.site.model(switch).ports[port]

    def pick_device(self):
        name = self.rng.choice(list(self.site.devices))
        if name in self.sockets and name not in self.site.gateways.values():
            return name

    def unplug(self, name):
        switch, port = self.sockets.pop(name)
        self.free_port(switch, port)
        self.site.drawn[switch] -= self.site.kind(name).needs.watts
        return switch, port

    def add_device(self):
        switch, kind = self.any_switch(), self.rng.choice(list(self.site.kinds))
        if self.site.suitable_ports(switch, self.site.kinds[kind].needs):
            self.site.add_device(self.new_name("d"), kind, switch)

    def remove_device(self):
        if name := self.pick_device():
            self.unplug(name)
            del self.site.devices[name]

    def change_kind(self):
        """The device gets other networks or other power, in the same port."""
        if name := self.pick_device():
            site, (switch, port) = self.site, self.unplug(name)
            kind = self.rng.choice([kind for kind in site.kinds
                                    if port in site.suitable_ports(switch, site.kinds[kind].needs)])
            site.devices[name] = site.devices[name]._replace(kind=kind)
            del site.free[switch][port]
            site.drawn[switch] += site.kind(name).needs.watts

    def carry_device(self):
        """It's taken to a switch that it wasn't on."""
        site, name, switch = self.site, self.pick_device(), self.any_switch()
        if not name or switch == self.sockets[name][0]:
            return
        if site.suitable_ports(switch, site.kind(name).needs):
            self.unplug(name)
            site.add_device(name, site.devices[name].kind, switch)
            site.devices[name] = site.devices[name]._replace(switch=switch)

    def take_port(self):
        """A new device is pinned to a port that's in use."""
        site, name = self.site, self.pick_device()
        if name and not site.devices[name].port:
            (switch, port), needs = self.sockets[name], site.kind(name).needs
            if site.suitable_ports(switch, needs):
                del self.sockets[name]
                site.plug_in(switch, needs)
                twin = site.devices[name]._replace(switch=switch, port=port, was=None)
                site.devices[self.new_name("d")] = twin

    def join(self, switches):
        if all(self.site.suitable_ports(switch, copper()) for switch in switches):
            ends = [End(switch, self.site.plug_in(switch, copper())) for switch in switches]
            self.site.cables = {self.new_name("c"): Cable("copper", ends), **self.site.cables}

    def add_cable(self):
        self.join(self.rng.sample(list(self.site.switches), 2))

    def remove_cable(self):
        """Only one that has a short way round."""
        name = self.rng.choice(list(self.site.cables))
        start, goal = (end.switch for end in self.site.cables[name].ends)
        others = [{end.switch for end in cable.ends}
                  for other, cable in self.site.cables.items() if other != name]
        reached = {start}
        for _ in range(4):
            reached = reached.union(*(pair for pair in others if pair & reached))
        if name in self.ends and goal in reached:
            for socket in self.ends.pop(name).values():
                self.free_port(*socket)
            del self.site.cables[name]

    def move_cable(self):
        """One end is pinned to another port."""
        site, name = self.site, self.rng.choice(list(self.site.cables))
        medium, (near, far) = site.cables[name]
        ports = site.suitable_ports(near.switch, Rating(medium, 0))
        if name in self.ends and ports:
            del site.free[near.switch][port := self.rng.choice(ports)]
            self.free_port(*self.ends.pop(name)[near.switch])
            site.cables[name] = Cable(medium, [End(near.switch, port), far])

    def add_switch(self):
        site, name, feed = self.site, self.new_name("s"), self.any_switch()
        if site.suitable_ports(feed, copper()):
            site.switches[name] = Switch(site.switches[feed].tent, "edge")
            site.switches = {each: site.switches[each]
                             for tent in site.titles for each in site.switches_in(tent)}
            site.free[name], site.drawn[name] = dict(site.model(name).ports), 0
            self.join([feed, name])

    def swap_switch(self):
        """For one of another model, which has the same ports."""
        switch, model = self.any_switch(), self.new_name("m")
        self.site.models[model] = self.site.model(switch)
        self.site.switches[switch] = self.site.switches[switch]._replace(model=model)

    def rerate_port(self):
        """A model is corrected, about whether a port that's unused everywhere can supply power."""
        site, model = self.site, self.site.switches[self.any_switch()].model
        users = [name for name, switch in site.switches.items() if switch.model == model]
        ports = dict(site.models[model].ports)
        port = self.rng.choice(list(ports))
        if ports[port].medium == "copper" and all(port in site.free[name] for name in users):
            ports[port] = Rating("copper", 0 if ports[port].watts else 30)
            site.models[model] = site.models[model]._replace(ports=ports)
            for name in users:
                self.free_port(name, port)

    def change_gateway(self):
        if name := self.pick_device():
            switch, _ = self.sockets.pop(name)
            self.site.devices[name] = self.site.devices[name]._replace(switch=switch)
            self.site.gateways[self.rng.choice(sorted(vlans_of(self.site.kind(name))))] = name

    def change_management(self):
        self.site.is_managed = not self.site.is_managed


CHANGES = [Day.add_device, Day.remove_device, Day.change_kind] * 3 + [
    Day.carry_device, Day.take_port, Day.add_cable, Day.remove_cable, Day.move_cable,
    Day.add_switch, Day.swap_switch, Day.rerate_port, Day.change_gateway, Day.change_management]


def rename(day, dawn, count):
    """Some devices get a new name, one another's, or one that an earlier day's was= still has."""
    site, rng = day.site, day.rng
    kept = [name for name in site.devices if name in dawn]
    chosen = rng.sample(kept, min(count, len(kept)))
    stale = sorted({device.was for device in dawn.values()} - {None, *dawn})
    names = rng.sample(chosen + stale + [day.new_name("d") for _ in chosen], len(chosen))

    # The very same line as yesterday's stands for yesterday's rename.
    new_names = {old: day.new_name("d") if new in dawn and dawn[new].was == old else new
                 for old, new in zip(chosen, names)}
    site.old_names = {new: old for old, new in new_names.items()}
    site.gateways = {vlan: new_names.get(name, name) for vlan, name in site.gateways.items()}
    for name in chosen:
        site.devices[name] = site.devices[name]._replace(was=name)
    site.devices = {new_names.get(name, name): device for name, device in site.devices.items()}


def next_day(built, rng, count, renames=0):
    day = Day(built, rng)
    for change in rng.choices(CHANGES, k=count):
        change(day)
    rename(day, built.site.devices, renames)
    return day.site
