#!/usr/bin/env python3
"""Plans generated festivals with the built program, $PROGRAM, and checks the rules in NOTES.md
against nothing but the files that it writes: the settings are read as a switch would read them,
and then each cable is cut in turn."""
import csv
import os
import random
import re
import subprocess
from collections import defaultdict, namedtuple
from pathlib import Path

MAX_HOPS = 39
BUDGET = 250
PORTS = {f"Gi0/{n}": ("copper", 30 if n <= 8 else 15.4 if n <= 20 else 0) for n in range(1, 25)}
PORTS.update({f"Te0/{n}": ("fiber", 0) for n in range(1, 13)})
MANAGEMENT, PAYMENTS = 2, 3

Kind = namedtuple("Kind", "vlans watts")
Device = namedtuple("Device", "kind tent")
Site = namedtuple("Site", "text kinds tents devices cables gateways")
Setting = namedtuple("Setting", "description vlans watts")


def generate(rng, tent_count, crew_count, extra_cables):
    """The devices are chosen switch by switch to fit, so there's always a plan."""
    crews = range(10, 10 + crew_count)
    kinds = {"router": Kind({MANAGEMENT, PAYMENTS}, 0), "reader": Kind({PAYMENTS}, 7)}
    for vlan in crews:
        kinds[f"desk{vlan}"] = Kind({vlan}, 0)
        kinds[f"phone{vlan}"] = Kind({vlan}, 15.4)
        kinds[f"wifi{vlan}"] = Kind({vlan, MANAGEMENT}, 30)

    lines = ["festival Generated", f"model m budget={BUDGET}", "ports Gi0/1-8 poe=30"]
    lines += ["ports Gi0/9-20 poe=15.4", "ports Gi0/21-24", "ports Te0/1-12 fiber"]
    for name, kind in kinds.items():
        first, *rest = (f"n{vlan}" for vlan in sorted(kind.vlans))
        lines.append(f"kind {name} network={first}" + "".join(f" tagged={n}" for n in rest))
        lines[-1] += f" poe={kind.watts}" if kind.watts else ""
        lines[-1] += " card-reader" if name == "reader" else ""

    tents = {f"s{t}-{n}": f"t{t}" for t in range(tent_count) for n in range(rng.choice([1, 1, 2, 3]))}
    switches = list(tents)
    gateways = {MANAGEMENT: "router", PAYMENTS: "router", **{v: f"desk{v}" for v in crews}}
    pinned = {name: rng.choice(switches) for name in dict.fromkeys(gateways.values())}
    devices = {}
    for tent in dict.fromkeys(tents.values()):
        lines.append(f"tent {tent}")
        local = ["reader"] * 3 + rng.sample(list(kinds)[1:], 3)
        for switch in (s for s in switches if tents[s] == tent):
            lines.append(f"switch {switch} model=m")
            for name in (name for name in pinned if pinned[name] == switch):
                devices[name] = Device(name, tent)
                lines.append(f"device {name} kind={name} switch={switch}")
            watts = 0
            for kind in rng.choices(local, k=rng.randrange(20)):
                if watts + kinds[kind].watts <= BUDGET:
                    watts += kinds[kind].watts
                    name = f"d{len(devices)}"
                    devices[name] = Device(kind, tent)
                    lines.append(f"device {name} kind={kind}")

    pairs = [(at, rng.randrange(max(at - 60, at // 2), at)) for at in range(1, len(switches))]
    pairs += [rng.sample(range(len(switches)), 2) for _ in range(extra_cables)]
    rng.shuffle(pairs)
    cables = {f"c{n}": (switches[a], switches[b]) for n, (a, b) in enumerate(pairs)}
    lines += [f"cable {name} from={a} to={b} fiber" for name, (a, b) in cables.items()]
    lines += [f"network n{vlan} vlan={vlan} gateway={name}" + " management" * (vlan == MANAGEMENT)
              for vlan, name in gateways.items()]
    return Site("\n".join(lines), kinds, tents, devices, cables, gateways)


def read_settings(switch):
    """The settings of each port that's switched on."""
    text = Path(f"plan/switches/{switch}.cfg").read_text()
    declared = {int(vlan) for vlan in re.findall(r"^vlan (\d+)$", text, re.M)}
    blocks = re.findall(r"^interface (?!Vlan)(\S+)\n((?: .*\n)+)", text, re.M)
    assert [port for port, _ in blocks] == list(PORTS)
    settings = {}
    for port, body in blocks:
        if "\n shutdown\n" in body:
            continue
        lists = re.findall(r"(?:access vlan|allowed vlan|allowed vlan add) ([\d,]+)", body)
        vlans = {int(vlan) for each in lists for vlan in each.split(",")}
        power = re.search(r"power inline static max (\d+)", body)
        assert power or "power inline never" in body or PORTS[port][1] == 0
        assert vlans <= declared
        description = re.search(r"description (.*)", body)[1]
        settings[port] = Setting(description, vlans, int(power[1]) / 1000 if power else 0)
    return settings


def audit_ports(site):
    """Rules 1 to 3. Returns each device's switch and each cable's networks."""
    homes, ends, in_use = {}, defaultdict(dict), {}
    for switch, tent in site.tents.items():
        settings = read_settings(switch)
        assert round(sum(setting.watts for setting in settings.values()), 1) <= BUDGET
        for port, setting in settings.items():
            in_use[switch, port] = setting.description.removeprefix("cable ")
            medium, watts = PORTS[port]
            if setting.description.startswith("cable "):
                _, name, _, far_switch, far_port = setting.description.split()
                assert medium == "fiber" and switch not in ends[name]
                ends[name][switch] = (port, (far_switch, far_port), setting.vlans)
            else:
                device = site.devices[setting.description]
                assert setting.description not in homes and device.tent == tent
                assert Kind(setting.vlans, setting.watts) == site.kinds[device.kind]
                assert medium == "copper" and setting.watts <= watts
                homes[setting.description] = switch

    assert homes.keys() == site.devices.keys()
    carried = {}
    for name, (a, b) in site.cables.items():
        (a_port, a_far, a_vlans), (b_port, b_far, b_vlans) = ends[name][a], ends[name][b]
        assert a_vlans == b_vlans and a_far == (b, b_port) and b_far == (a, a_port)
        carried[name] = a_vlans

    with open("plan/labels.csv", newline="") as labels:
        assert {(r["switch"], r["port"]): r["label"] for r in csv.DictReader(labels)} == in_use
    return homes, carried


def neighbors(site, cables):
    found = defaultdict(list)
    for name in cables:
        a, b = site.cables[name]
        found[a].append((name, b))
        found[b].append((name, a))
    return found


def distances(graph, start, without=()):
    found, queue = {start: 0}, [start]
    for switch in queue:
        for cable, other in graph[switch]:
            if cable not in without and other not in found and found[switch] < MAX_HOPS:
                found[other] = found[switch] + 1
                queue.append(other)
    return found


def audit_cuts(site, homes, carried, report, try_dropping):
    """Rules 4 to 6."""
    everything = neighbors(site, site.cables)
    lost = defaultdict(set)
    for vlan, gateway in site.gateways.items():
        users = [name for name, device in site.devices.items() if vlan in site.kinds[device.kind].vlans]
        members = set(site.tents) if vlan == MANAGEMENT else {homes[name] for name in users}
        cables = [name for name in site.cables if vlan in carried[name]]
        graph, start = neighbors(site, cables), homes[gateway]
        intact, shortest = distances(graph, start), distances(everything, start)
        assert all(intact[switch] == shortest[switch] for switch in members)
        survivors = {cut: members & distances(graph, start, [cut]).keys() for cut in cables}
        for cut, left in survivors.items():
            if left != members:
                assert left == members & distances(everything, start, [cut]).keys()
                lost[cut] |= {name for name in users if homes[name] not in left}

        for spare in cables if try_dropping else []:
            leaner = distances(graph, start, [spare])
            assert any(leaner.get(switch) != shortest[switch] for switch in members) or any(
                not left <= distances(graph, start, [cut, spare]).keys()
                for cut, left in survivors.items())

    above, _, warning = report.partition("WARNING")
    for text, is_reader in (warning, True), (above, False):
        reported = {(cut, name) for cut, names in re.findall(r"^  (c\d+) \(.*\): (.*)", text, re.M)
                    for name in names.split(", ")}
        assert reported == {(cut, name) for cut, names in lost.items() for name in names
                            if (site.devices[name].kind == "reader") == is_reader}


def audit(site, try_dropping):
    Path("site").write_text(site.text)
    report = subprocess.run([os.environ["PROGRAM"], "site", "--out", "plan"], check=True,
                            stdout=subprocess.PIPE, text=True).stdout
    audit_cuts(site, *audit_ports(site), report, try_dropping)


for seed in range(100):
    print("seed", seed)
    rng = random.Random(seed)
    audit(generate(rng, rng.randint(4, 12), 3, rng.randrange(8)), try_dropping=True)

print("a very large festival")
audit(generate(random.Random(1), 300, 30, 150), try_dropping=False)
