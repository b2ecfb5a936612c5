#!/usr/bin/env python3
"""Plans generated festivals with the built program, $PROGRAM, and checks the rules in NOTES.md
against nothing but the files that it writes: the settings are read as a switch would read them,
and then each cable is cut in turn."""
import csv
import os
import random
import re
import subprocess
from collections import defaultdict, namedtuple
from pathlib import Path

from festivals import MANAGEMENT, branching, vlans_of

MAX_HOPS = 39

Setting = namedtuple("Setting", "description vlans watts")


def read_settings(switch, ports):
    """The settings of each port that's switched on."""
    text = Path(f"plan/switches/{switch}.cfg").read_text()
    declared = {int(vlan) for vlan in re.findall(r"^vlan (\d+)$", text, re.M)}
    blocks = re.findall(r"^interface (?!Vlan)(\S+)\n((?: .*\n)+)", text, re.M)
    assert [port for port, _ in blocks] == list(ports)
    settings = {}
    for port, body in blocks:
        if "\n shutdown\n" in body:
            continue
        lists = re.findall(r"(?:access vlan|allowed vlan|allowed vlan add) ([\d,]+)", body)
        vlans = {int(vlan) for each in lists for vlan in each.split(",")}
        power = re.search(r"power inline static max (\d+)", body)
        assert power or "power inline never" in body or ports[port].watts == 0
        assert vlans <= declared
        description = re.search(r"description (.*)", body)[1]
        settings[port] = Setting(description, vlans, int(power[1]) / 1000 if power else 0)
    return settings


def audit_ports(site):
    """Rules 1 to 3. Returns each device's switch and each cable's networks."""
    homes, ends, in_use = {}, defaultdict(dict), {}
    for switch in site.switches:
        budget, ports = site.model(switch)
        settings = read_settings(switch, ports)
        assert round(sum(setting.watts for setting in settings.values()), 1) <= budget
        for port, setting in settings.items():
            in_use[switch, port] = setting.description.removeprefix("cable ")
            medium, watts = ports[port]
            if setting.description.startswith("cable "):
                _, name, _, far_switch, far_port = setting.description.split()
                assert medium == site.cables[name].medium and switch not in ends[name]
                assert setting.watts == 0
                ends[name][switch] = (port, (far_switch, far_port), setting.vlans)
            else:
                name = setting.description
                device, kind = site.devices[name], site.kind(name)
                assert name not in homes and device.port in (None, port)
                assert switch in site.allowed_switches(name)
                assert setting.vlans == vlans_of(kind)
                assert (medium, setting.watts) == kind.needs and setting.watts <= watts
                homes[name] = switch

    assert homes.keys() == site.devices.keys()
    carried = {}
    for name, (_, (a, b)) in site.cables.items():
        assert ends[name].keys() == {a.switch, b.switch}
        a_port, a_far, a_vlans = ends[name][a.switch]
        b_port, b_far, b_vlans = ends[name][b.switch]
        assert a_vlans == b_vlans and a_far == (b.switch, b_port) and b_far == (a.switch, a_port)
        assert a.port in (None, a_port) and b.port in (None, b_port)
        carried[name] = a_vlans

    with open("plan/labels.csv", newline="") as labels:
        assert {(r["switch"], r["port"]): r["label"] for r in csv.DictReader(labels)} == in_use
    return homes, carried


def neighbors(site, cables):
    found = defaultdict(list)
    for name in cables:
        (a, _), (b, _) = site.cables[name].ends
        found[a].append((name, b))
        found[b].append((name, a))
    return found


def distances(graph, start, without=()):
    found, queue = {start: 0}, [start]
    for switch in queue:
        for cable, other in graph[switch]:
            if cable not in without and other not in found and found[switch] < MAX_HOPS:
                found[other] = found[switch] + 1
                queue.append(other)
    return found


def audit_cuts(site, homes, carried, report, try_dropping):
    """Rules 4 to 6."""
    everything = neighbors(site, site.cables)
    lost = defaultdict(set)
    for vlan, gateway in site.gateways.items():
        users = [name for name in site.devices if vlan in vlans_of(site.kind(name))]
        is_management = site.is_managed and vlan == MANAGEMENT
        members = set(site.switches) if is_management else {homes[name] for name in users}
        cables = [name for name in site.cables if vlan in carried[name]]
        graph, start = neighbors(site, cables), homes[gateway]
        intact, shortest = distances(graph, start), distances(everything, start)
        assert all(intact[switch] == shortest[switch] for switch in members)
        survivors = {cut: members & distances(graph, start, [cut]).keys() for cut in cables}
        for cut, left in survivors.items():
            if left != members:
                assert left == members & distances(everything, start, [cut]).keys()
                lost[cut] |= {name for name in users if homes[name] not in left}

        for spare in cables if try_dropping else []:
            leaner = distances(graph, start, [spare])
            assert any(leaner.get(switch) != shortest[switch] for switch in members) or any(
                not left <= distances(graph, start, [cut, spare]).keys()
                for cut, left in survivors.items())

    above, _, warning = report.partition("WARNING")
    for text, is_reader in (warning, True), (above, False):
        reported = {(cut, name) for cut, names in re.findall(r"^  (c\d+) \(.*\): (.*)", text, re.M)
                    for name in names.split(", ")}
        assert reported == {(cut, name) for cut, names in lost.items() for name in names
                            if site.kind(name).is_card_reader == is_reader}


def audit(site, try_dropping):
    Path("site").write_text(site.text())
    report = subprocess.run([os.environ["PROGRAM"], "site", "--out", "plan"], check=True,
                            stdout=subprocess.PIPE, text=True).stdout
    audit_cuts(site, *audit_ports(site), report, try_dropping)


for seed in range(100):
    print("seed", seed)
    rng = random.Random(seed)
    site = branching(rng, rng.randint(4, 12), 3, rng.randrange(8), is_managed=seed % 3 != 0)
    audit(site, try_dropping=True)

print("a very large festival")
audit(branching(random.Random(1), 360, 30, 180), try_dropping=False)
