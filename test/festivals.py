"""Random festivals for audit.py. Each is made by plugging things into ports that suit them, so it
always has a plan. The site file then leaves most of those choices out."""
from collections import namedtuple

MANAGEMENT, PAYMENTS = 2, 3
MAX_HOPS = 39

Rating = namedtuple("Rating", "medium watts")
Model = namedtuple("Model", "budget ports")
Kind = namedtuple("Kind", "untagged tagged needs is_card_reader", defaults=[False])
Switch = namedtuple("Switch", "tent model")
# A device's switch and port, and a cable end's port, are None unless the site file gives them.
Device = namedtuple("Device", "kind tent switch port was", defaults=[None])
End = namedtuple("End", "switch port")
Cable = namedtuple("Cable", "medium ends")

FIBER = Rating("fiber", 0)


def copper(watts=0):
    return Rating("copper", watts)


def ports(*runs):
    ratings = [rating for count, rating in runs for _ in range(count)]
    return {f"{'Te' if rating == FIBER else 'Gi'}0/{number}": rating
            for number, rating in enumerate(ratings, 1)}


MODELS = {
    "large": Model(250, ports((8, copper(30)), (12, copper(15.4)), (4, copper()), (12, FIBER))),
    "edge": Model(123.2, ports((2, copper()), (10, copper(30)), (2, FIBER))),
    "strong": Model(240, ports((6, copper(15.4)), (4, copper(90)), (6, copper(60)), (4, FIBER))),
    "unpowered": Model(0, ports((16, copper()))),
}


def make_kinds(crews):
    kinds = {
        "router": Kind(MANAGEMENT, {PAYMENTS, *crews}, copper()),
        "reader": Kind(PAYMENTS, set(), copper(7), True),
    }
    for vlan in crews:
        kinds[f"desk{vlan}"] = Kind(vlan, set(), copper())
        kinds[f"phone{vlan}"] = Kind(vlan, set(), copper(15.4))
        kinds[f"wifi{vlan}"] = Kind(MANAGEMENT, {vlan}, copper(30))
        kinds[f"till-wifi{vlan}"] = Kind(vlan, {PAYMENTS}, copper(30), True)
        kinds[f"light{vlan}"] = Kind(None, {vlan}, copper(60))
        kinds[f"rack{vlan}"] = Kind(None, {vlan, MANAGEMENT}, FIBER)
        kinds[f"screen{vlan}"] = Kind(vlan, set(), FIBER)
    return kinds


def vlans_of(kind):
    return {kind.untagged, *kind.tagged} - {None}


def network_name(vlan):
    return f"n{vlan}"


class Festival:
    def __init__(self, rng, switch_counts, crew_count, is_managed=True):
        """Starts with a tent for each count of switches, and a booth that has none."""
        self.rng, self.is_managed = rng, is_managed
        crews = range(10, 10 + crew_count)
        self.kinds, self.models = make_kinds(crews), dict(MODELS)
        self.titles = {f"t{at}": f"Tent {at}" for at in range(len(switch_counts))}
        self.switches = {f"s{at}-{n}": Switch(f"t{at}", rng.choice(["large", *MODELS]))
                         for at, count in enumerate(switch_counts) for n in range(count)}
        self.titles["booth"] = "The Booth"
        self.gateways = {MANAGEMENT: "router", PAYMENTS: "router", **{v: f"desk{v}" for v in crews}}
        self.devices, self.cables = {}, {}
        self.old_names = {}  # Of the devices that have really been renamed since the last plan.
        self.free = {switch: dict(self.model(switch).ports) for switch in self.switches}
        self.drawn = dict.fromkeys(self.switches, 0)
        for name in dict.fromkeys(self.gateways.values()):
            self.add_device(name, name, rng.choice(list(self.switches)))

    def model(self, switch):
        return self.models[self.switches[switch].model]

    def kind(self, device):
        return self.kinds[self.devices[device].kind]

    def switches_in(self, tent):
        return [name for name, switch in self.switches.items() if switch.tent == tent]

    def devices_in(self, tent):
        return [name for name, device in self.devices.items() if device.tent == tent]

    def allowed_switches(self, name):
        device = self.devices[name]
        return [device.switch] if device.switch else self.switches_in(device.tent)

    def suitable_ports(self, switch, needs):
        if round(self.drawn[switch] + needs.watts, 1) > self.model(switch).budget:
            return []
        return [port for port, rating in self.free[switch].items()
                if rating.medium == needs.medium and rating.watts >= needs.watts]

    def plug_in(self, switch, needs):
        """Takes any port that suits, and now and then returns it to be pinned."""
        port = self.rng.choice(self.suitable_ports(switch, needs))
        del self.free[switch][port]
        self.drawn[switch] += needs.watts
        return port if self.rng.random() < 0.15 else None

    def add_device(self, name, kind, switch):
        port, own_tent = self.plug_in(switch, self.kinds[kind].needs), self.switches[switch].tent
        tents = [own_tent] * 18 + ["booth", self.rng.choice(list(self.titles))]
        tent = self.rng.choice(tents)
        is_named = port or tent != own_tent or name in self.gateways.values()
        self.devices[name] = Device(kind, tent, switch if is_named else None, port)

    def lay_cables(self, pairs):
        """Joins these pairs of switches, by position, unless they have no ports left for it."""
        names, added = list(self.switches), []
        for pair in pairs:
            switches = [names[at] for at in self.rng.sample(pair, 2)]
            choices = [needs for needs in (copper(), FIBER)
                       if all(self.suitable_ports(switch, needs) for switch in switches)]
            if choices:
                needs = self.rng.choice(choices)
                ends = [End(switch, self.plug_in(switch, needs)) for switch in switches]
                added.append(Cable(needs.medium, ends))
        self.rng.shuffle(added)
        self.cables = {f"c{at}": cable for at, cable in enumerate(added)}

    def add_devices(self):
        """Some switches are left empty, and some are filled to their last port or watt."""
        for switch in self.switches:
            local = ["reader"] * 2 + self.rng.sample(list(self.kinds)[1:], 5)
            for kind in self.rng.choices(local, k=self.rng.choice([0, 3, 12, 24, 48])):
                if self.suitable_ports(switch, self.kinds[kind].needs):
                    self.add_device(f"d{len(self.devices)}", kind, switch)

    def text(self):
        lines = ["festival Generated"]
        for name, model in self.models.items():
            lines.append(line("model", name, budget=model.budget))
            lines += [line("ports", port, poe=rating.watts, fiber=rating == FIBER)
                      for port, rating in model.ports.items()]
        for name, kind in self.kinds.items():
            lines.append(line("kind", name, network=kind.untagged and network_name(kind.untagged),
                              tagged=",".join(map(network_name, kind.tagged)), poe=kind.needs.watts,
                              fiber=kind.needs == FIBER, card_reader=kind.is_card_reader))
        for tent, title in self.titles.items():
            lines.append(line("tent", tent, title=f'"{title}"'))
            lines += [line("switch", name, model=self.switches[name].model)
                      for name in self.switches_in(tent)]
            lines += [line("device", name, kind=device.kind, switch=device.switch, port=device.port,
                           was=device.was)
                      for name, device in self.devices.items() if device.tent == tent]
        for name, (medium, (a, b)) in self.cables.items():
            lines.append(line("cable", name, **{"from": a.switch}, from_port=a.port, to=b.switch,
                              to_port=b.port, fiber=medium == "fiber"))
        lines += [line("network", network_name(vlan), vlan=vlan, gateway=name,
                       management=self.is_managed and vlan == MANAGEMENT)
                  for vlan, name in self.gateways.items()]
        return "\n".join(lines)


def line(keyword, subject, **options):
    """A line of a site file. An option that's True is a flag, and an empty one is left out."""
    words = [name.replace("_", "-") + ("" if value is True else f"={value}")
             for name, value in options.items() if value]
    return " ".join([keyword, subject, *words])


def branching(rng, tent_count, crew_count, extra_cables, is_managed=True):
    """A tree of cables, with some more that make rings."""
    switch_counts = [rng.choice([1, 1, 2, 3]) for _ in range(tent_count)]
    site, count = Festival(rng, switch_counts, crew_count, is_managed), sum(switch_counts)
    pairs = [(at, rng.randrange(max(at - 60, at // 2), at)) for at in range(1, count)]
    site.lay_cables(pairs + [rng.sample(range(count), 2) for _ in range(extra_cables)])
    site.add_devices()
    return site


def ring(rng, count):
    """One ring, whose way round may be too long for spanning tree."""
    site = Festival(rng, [1] * count, crew_count=2)
    site.lay_cables([(at, (at + 1) % count) for at in range(count)])
    site.add_devices()
    return site
