"""For audit.py: reads a switch's settings a line at a time as Cisco IOS would, starting from its
defaults, and works out what spanning tree would make of them. An unknown line is an error."""
import heapq
import re
from collections import defaultdict
from dataclasses import dataclass, field

ALL_VLANS = frozenset(range(1, 4095))


@dataclass
class Port:
    description: str = None
    is_on: bool = True
    mode: str = "dynamic"
    negotiates: bool = True
    access_vlan: int = 1
    native_vlan: int = 1
    allowed: frozenset = ALL_VLANS
    portfast: str = None
    has_bpdu_guard: bool = False
    cost: int = None  # By default, it depends on the port's speed.
    vlan_costs: dict = field(default_factory=dict)
    watts: float = None  # By default, it's whatever the device asks for.
    has_dhcp: bool = False

    def vlans(self):
        return {"access": {self.access_vlan}, "trunk": self.allowed}[self.mode]

    def untagged(self):
        vlan = self.access_vlan if self.mode == "access" else self.native_vlan
        return vlan if vlan in self.vlans() else None

    def read(self, line):
        match line.split():
            case ["description", *words]: self.description = " ".join(words)
            case ["shutdown"]: self.is_on = False
            case ["no", "shutdown"]: self.is_on = True
            case ["switchport", "mode", "access" | "trunk" as mode]:
                self.mode = mode
            case ["switchport", "nonegotiate"] if self.mode != "dynamic": self.negotiates = False
            case ["switchport", "access", "vlan", vlan]: self.access_vlan = int(vlan)
            case ["switchport", "trunk", "native", "vlan", vlan]: self.native_vlan = int(vlan)
            case ["switchport", "trunk", "allowed", "vlan", "none"]: self.allowed = frozenset()
            case ["switchport", "trunk", "allowed", "vlan", vlans]: self.allowed = numbers(vlans)
            case ["switchport", "trunk", "allowed", "vlan", "add", vlans]:
                self.allowed |= numbers(vlans)
            case ["spanning-tree", "portfast"]: self.portfast = "access"
            case ["spanning-tree", "portfast", "trunk"]: self.portfast = "trunk"
            case ["spanning-tree", "bpduguard", "enable"]: self.has_bpdu_guard = True
            case ["spanning-tree", "cost", cost]: self.cost = int(cost)
            case ["spanning-tree", "vlan", vlan, "cost", cost]:
                self.vlan_costs[int(vlan)] = int(cost)
            case ["power", "inline", "never"]: self.watts = 0
            case ["power", "inline", "static", "max", limit]: self.watts = int(limit) / 1000
            case ["ip", "address", "dhcp"]: self.has_dhcp = True
            case ["switchport", "trunk", "allowed", "vlan", "remove", vlans]:
                self.allowed -= numbers(vlans)
            case ["no", "switchport", "mode"] if self.negotiates: self.mode = "dynamic"
            case ["no", "switchport", "nonegotiate"]: self.negotiates = True
            case ["no", "switchport", "access", "vlan"]: self.access_vlan = 1
            case ["no", "switchport", "trunk", "native", "vlan"]: self.native_vlan = 1
            case ["no", "switchport", "trunk", "allowed", "vlan"]: self.allowed = ALL_VLANS
            case ["no", "spanning-tree", "portfast"]: self.portfast = None
            case ["no", "spanning-tree", "bpduguard"]: self.has_bpdu_guard = False
            case ["no", "spanning-tree", "cost"]: self.cost = None
            case ["no", "spanning-tree", "vlan", vlan, "cost"]: del self.vlan_costs[int(vlan)]
            case ["power", "inline", "auto"]: self.watts = None
            case _: raise ValueError(line)
        assert self.mode != "trunk" or self.allowed != ALL_VLANS, "it would carry everything"


def numbers(text):
    return frozenset(map(int, text.split(",")))


@dataclass
class Tree:
    """One switch's settings for one network's spanning tree."""
    priority: int = 32768
    forward_time: int = 15
    max_age: int = 20

    def set(self, name, value):
        assert hasattr(self, name)
        setattr(self, name, value)
        assert self.priority in range(0, 61441, 4096)
        assert 4 <= self.forward_time <= 30 and 6 <= self.max_age <= 40
        assert self.max_age <= 2 * (self.forward_time - 1)


class Switch:
    def __init__(self, text):
        self.general, self.vlan_names, self.ports = set(), {}, {}
        self.vlan_interfaces, self.trees = {}, defaultdict(Tree)
        for line, block in re.findall(r"^([^ !].*)\n((?: .*\n)*)", text, re.M):
            port = None
            match line.split():
                case ["vlan", vlan]:
                    self.vlan_names[int(vlan)] = re.fullmatch(r" name (\S+)\n", block)[1]
                    continue
                case ["spanning-tree", "vlan", vlan, name, value]:
                    self.trees[int(vlan)].set(name.replace("-", "_"), int(value))
                case ["default", "interface", name]: self.ports[name] = Port()
                case ["interface", name] if name.startswith("Vlan"):
                    port = self.vlan_interfaces[int(name[4:])] = Port(is_on=False)
                case ["interface", name]: port = self.ports[name]  # It has to be reset first.
                case _: self.general.add(line)
            for setting in block.splitlines():
                port.read(setting)

    def paste(self, text):
        """Reads an update while it's running. After each line, yields the port that the line is
        about, if any. There's no resetting of ports here, since an update has no need of it."""
        port = vlan = None
        for line in text.splitlines():
            if not line.startswith((" ", "!")):
                port = vlan = None
            match line.split():
                case ["!", *_] | ["end"]: pass
                case ["name", name] if vlan:
                    assert name not in self.vlan_names.values()
                    self.vlan_names[vlan] = name
                case ["no", "name"] if vlan: self.vlan_names[vlan] = None
                case _ if port: (self.ports.get(port) or self.vlan_interfaces[port]).read(line)
                case ["hostname", _]:
                    self.general = {line if "hostname" in each else each for each in self.general}
                case ["vlan", number]: self.vlan_names.setdefault(vlan := int(number))
                case ["no", "vlan", number]: del self.vlan_names[int(number)]
                case ["spanning-tree", "vlan", number, name, value]:
                    self.trees[int(number)].set(name.replace("-", "_"), int(value))
                case ["no", "spanning-tree", "vlan", number, name]:
                    name = name.replace("-", "_")
                    self.trees[int(number)].set(name, getattr(Tree, name))
                case ["interface", name] if name in self.ports: port = name
                case ["interface", name] if name.startswith("Vlan"):
                    self.vlan_interfaces.setdefault(port := int(name[4:]), Port(is_on=False))
                case ["no", "interface", name]: del self.vlan_interfaces[int(name[4:])]
                case _: raise ValueError(line)
            yield port if port in self.ports else None

    def state(self):
        trees = {vlan: tree for vlan, tree in self.trees.items() if tree != Tree()}
        return self.general, self.vlan_names, self.ports, self.vlan_interfaces, trees


def spanning_tree(links, root, max_age, cut=None):
    """`links` has (cable, far switch, cost of the far switch's port) for each switch. Returns the
    hops to each switch that's sure to join the root's tree, and every (cable, switch) that it might
    choose as its way there. There are several if their costs tie, and then hardware decides."""
    costs, uplinks, hops = {root: 0}, {root: []}, {}
    queue = [(0, root)]
    while queue:
        cost, switch = heapq.heappop(queue)
        if switch in hops:
            continue
        hops[switch] = max((hops[parent] + 1 for _, parent in uplinks[switch]), default=0)
        for cable, far, step in links[switch]:
            if cable == cut or costs.get(far, cost + step) < cost + step:
                continue
            if costs.get(far) != cost + step:
                costs[far], uplinks[far] = cost + step, []
                heapq.heappush(queue, (cost + step, far))
            uplinks[far].append((cable, switch))
    return {switch: count for switch, count in hops.items() if count < max_age}, uplinks
