"""For audit.py: checks every line of the report, the labels and the tent sheets against an
Installation, which is what the switches' settings were found to do."""
import csv
from collections import namedtuple
from pathlib import Path

from festivals import network_name

# What the other checks found, and the papers have to say.
Findings = namedtuple("Findings", [
    "main",  # The networks that use each cable while none is cut.
    "lost",  # The devices that each cut takes offline.
    "changes",  # Each line that's due, with the tents that it touches, or None without --from.
    "warned",  # The card readers that may go offline while those changes are made.
])


def expect_lines(name, text, expected):
    """Blank lines and the widths of columns aren't compared."""
    lines = [" ".join(line.split()) for line in text.splitlines() if line.strip()]
    for line, wanted in zip(lines, expected):
        assert line == wanted, f"{name} has {line!r} in place of {wanted!r}"
    assert len(lines) == len(expected), f"{name} has {len(lines)} lines, and not {len(expected)}"


def networks(vlans, note=lambda vlan: ""):
    return ", ".join(f"{network_name(vlan)} {vlan}{note(vlan)}" for vlan in vlans) or "none"


def cable_networks(built, found, cable):
    """A backup is a cable that spanning tree gives no work while nothing is cut."""
    return networks(sorted(built.carried(cable)),
                    lambda vlan: "" if vlan in found.main[cable] else " (backup)")


def device_networks(built, device):
    kind = built.site.kind(device)
    return networks(filter(None, [kind.untagged, *kind.tagged]))


def power_use(built, switch):
    return f"{built.watts(switch):g} W of {built.site.model(switch).budget:g} W"


def ends_of(built, cable):
    return [built.ends[cable][end.switch] for end in built.site.cables[cable].ends]


def lost_names(built, found, cut, devices, is_reader):
    return ", ".join(name for name in devices if name in found.lost[cut]
                     and built.site.kind(name).is_card_reader == is_reader)


def section(heading, lines):
    return [heading, *lines] if lines else []


def audit_report(built, found, report):
    """Rule 4."""
    site = built.site
    expected = [f"Generated: {len(site.switches)} switches, {len(site.cables)} cables, "
                f"{len(site.devices):,} devices", "Switch Tent Ports used Power used"]
    for name, switch in site.switches.items():
        ports = built.switches[name].ports.values()
        used = sum(port.is_on for port in ports)
        expected.append(f"{name} {switch.tent} {used} of {len(ports)} {power_use(built, name)}")

    expected.append("Cable From To Networks")
    for cable in site.cables:
        start, end = ends_of(built, cable)
        expected.append(" ".join([cable, *start, *end, cable_networks(built, found, cable)]))

    if found.changes is not None:
        expected += section("Changes:", list(found.changes)) or ["No changes."]
    if found.warned:
        expected += ["WARNING: these card readers may go offline while the changes are made:",
                     ", ".join(found.warned)]

    devices = [name for tent in site.titles for name in site.devices_in(tent)]
    spans = {cut: f"{a.switch} to {b.switch}" for cut, (_, (a, b)) in site.cables.items()}
    for cut, device in built.leads.items():
        spans[cut] = f"tent {site.devices[device].tent} to switch {built.sockets[device][0]}"
    others, readers = ([f"{cut} ({span}): {names}" for cut, span in spans.items()
                        if (names := lost_names(built, found, cut, devices, is_reader))]
                       for is_reader in (False, True))
    expected += section("Cutting one of these cables takes other equipment offline:", others)
    if readers:
        expected += ["WARNING: cutting one of these cables takes card readers offline, "
                     "with no backup path:", *readers]
    elif any(site.kind(name).is_card_reader for name in devices):
        expected.append("Every card reader stays online if any one cable "
                        "between tents or switches is cut.")
    else:
        expected.append("No device is marked as a card-reader.")
    expect_lines("the report", report, expected)
    assert Path("plan/report.txt").read_text() == report


def audit_labels(built):
    expected = [["tent", "switch", "port", "label", "networks"]]
    for (switch, port), settings in built.in_use.items():
        label = settings.description.removeprefix("cable ")
        is_device = label in built.site.devices
        listed = device_networks(built, label) if is_device else networks(sorted(settings.vlans()))
        expected.append([built.site.switches[switch].tent, switch, port, label, listed])
    with open("plan/labels.csv", newline="") as labels:
        assert list(csv.reader(labels)) == expected


def checklist(built, switch):
    site, ports = built.site, built.switches[switch].ports
    tent, model = site.switches[switch]
    lines = [f"Switch {switch} ({model}), using {power_use(built, switch)}",
             "Port Plug in Power Networks"]
    for port, settings in ports.items():
        name = settings.description
        if settings.is_on and name in site.devices:
            device = site.devices[name]
            place = "" if device.tent == tent else f", in {site.titles[device.tent]}"
            power = f" {settings.watts:g} W" if settings.watts else ""
            lines.append(f"[ ] {port} {name} ({device.kind}{place}){power} "
                         + device_networks(built, name))
        elif settings.is_on:
            lines.append(f"[ ] {port} cable {name.split()[1]}")
    if not all(settings.is_on for settings in ports.values()):
        lines.append("All its other ports are switched off.")
    return lines


def audit_sheet(built, found, tent):
    """A crew that follows this plugs each thing into the port that was set up for it."""
    site = built.site
    switches, devices = site.switches_in(tent), site.devices_in(tent)

    def whereabouts(socket):
        return f"{' '.join(socket)}, in {site.titles[site.switches[socket[0]].tent]}"

    cables, cuts = [], []
    for name, cable in site.cables.items():
        near, far = sorted(ends_of(built, name), key=lambda socket: socket[0] not in switches)
        if near[0] in switches:
            cables += [f"{name} ({cable.medium}) from {' '.join(near)} to {whereabouts(far)}",
                       f"networks: {cable_networks(built, found, name)}"]
    for name in *site.cables, *built.leads:
        for is_reader, loss in (True, "CARD READERS go"), (False, "other equipment goes"):
            if found.lost[name] and (names := lost_names(built, found, name, devices, is_reader)):
                cuts.append(f"{name}: {loss} offline: {names}")

    expected = [site.titles[tent], "Generated"]
    changes = found.changes or {}
    expected += section("Changes:", [line for line, tents in changes.items() if tent in tents])
    expected += [line for switch in switches for line in checklist(built, switch)]
    expected += section("Cables", cables)
    expected += section("Devices that plug into another tent's switch",
                        [f"[ ] {name} to {whereabouts(built.sockets[name])}"
                         for name in devices if built.sockets[name][0] not in switches])
    expected += section("If one of these cables is cut, there's no backup path", cuts)
    if devices and not cuts:
        expected.append("Everything here stays online if any one cable "
                        "between tents or switches is cut.")
    path = Path(f"plan/tents/{tent}.txt")
    expect_lines(path, path.read_text(), expected)


def audit(built, found, report):
    audit_report(built, found, report)
    audit_labels(built)
    for tent in built.site.titles:
        audit_sheet(built, found, tent)
