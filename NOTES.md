# Notes

## Open questions about the spec
- **Is a port gone if its model now spells it another way,** as `GigabitEthernet0/1` for `Gi0/1`? No.
  It's the same port, so what's in it stays. The port names differ, so the switch gets `load`.
- **Is a comment that I add to the earlier settings a line that the program doesn't write?** It's let
  through, as is a blank line, since neither reaches a switch. The first line has to stay, because it
  names the model.
- **Whose sheet lists the unplugging of something that's gone?** That of its switch's tent, or of the
  tent that the switch was in if that's gone too. Labels and settings don't say which tent a device
  stood in, so a booth isn't told of a removed device that was fed from another tent.
- **Is a network with a new VLAN number one that "both plans give" a port?** No. A switch knows a
  network by its number, so its devices are apart until every switch on their path is updated.

## Rules that must always hold
They all hold with `--from` too.
1. Both ends of a cable carry the same list of networks.
2. Every device gets exactly one suitable port, and no port is given out twice.
3. No switch is asked for more power than its budget.
4. If one cut cable would take a card reader offline, I'm told which cable and which reader.
5. If the cabling has a way round a cut, the settings use it.
6. A cable carries a network only if that network's main path or a backup path needs it.
7. The output folder holds one whole plan, never parts of two, and none of my own files is lost,
   unless it's saved there during a run.
8. Nothing that's plugged in moves unless my site file forces it, and everything that does move is
   listed.
9. An update never interrupts a port that stays or overdraws the switch, and ends in the same
   settings as a fresh load.
10. The earlier plan's folder is my record of what's on the switches, and `--from` never changes it.

## Other rules

### Settled by the owner
- Settings are in Cisco IOS's syntax, with a spanning tree for each network (Rapid PVST+). A switch
  that runs one tree for all networks can't use them.
- A suitable port is on a switch in the device's tent (or the switch that it names), is of the right
  medium, and can supply the device's power. Speed isn't considered.
- A card reader is isolated when it can't reach its network's gateway. A cut is of a cable between
  switches, or of a device's own lead if that runs to another tent. A lead inside one tent doesn't
  count, and nor does the router's uplink.
- Every network gets backup paths, wherever the cabling has a way round.
- An uncovered cut isn't an error. It's reported, the settings are written, and the exit code is 0.
- Full settings assume an erased switch.
- A file that's saved into the output folder during a run needn't survive.
- `--out` refuses a link to a folder, and changes nothing.
- The report doesn't list a switch that a cut only leaves unmanaged.

### Planning
- Names have up to 32 ASCII letters, digits and hyphens, and don't start with a hyphen. Case doesn't
  tell two apart, because they become file names.
- A VLAN is 2 to 4094, but not 1002 to 1005. Port numbers go up to 999, and `count=` up to 9999.
- A model can't list a port twice, even as both `Gi0/1` and `GigabitEthernet0/1`. A pin has to spell
  its port as the model does, apart from case.
- Only one mistake in a site file is reported, and it isn't always the earliest.
- A device gets the weakest free port that will do. Among equals, devices start from a switch's
  first port and cables from its last.
- In a tent with several switches, each card reader goes on one that as few cuts as possible would
  isolate, and other devices make way for it. Among readers, those that need more power come first,
  and then those earlier in the site file. A cut counts once, however many of the reader's networks
  it takes. In a very tight fit a safer switch may be missed, and the risks are still reported.
- If a tent's fit is so tight that the search gives up (seen with under 1% of its power to spare),
  the message says so, and doesn't call it impossible.
- A site is refused if a device, or a switch on a management network, can't reach its gateway while
  every cable is whole. Other switches needn't be joined to each other.
- A network's main paths are those with the fewest cables. Where there's a choice of cables, those
  that are earlier in the site file are kept.
- A device on several networks counts as offline when it loses any of them.
- A cable that no network needs still gets its ports, and carries nothing.
- Unused ports are shut down, and only a device that asks for power is given any.

### Changing a plan
- A device or a cable's end keeps its switch and port, unless that port is gone, no longer suits it or
  is pinned for something else, or its own tent, `switch=` or pin rules it out. That outranks a card
  reader's safer switch, and the rest are placed round it.
- A switch that's short of power, or can no longer reach a gateway, doesn't move anything. The site is
  refused. If it can't be planned afresh either, the message is the one that a fresh plan gives.
- A cable that now goes to another switch is unplugged and plugged, and not moved.
- A change of case never moves anything or calls for a `load`, though it may update a description.
- A switch that's gone has `unplug` and `move` lines for what was in it, and no line of its own.
- An update mentions only the ports whose settings change, and takes back power before giving any. It
  resets no port, and only shuts one that becomes unused.
- If a switch has changed tents, the lines about it go on its new tent's sheet.
- Only the earlier `labels.csv` and `switches/*.cfg` are needed. The labels may be in any order.
