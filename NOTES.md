# Notes

## Rules that must always hold
They all hold with `--from` too.
1. Both ends of a cable carry the same list of networks.
2. Every device gets exactly one suitable port, and no port is given out twice.
3. No switch is asked for more power than its budget.
4. If one cut cable would take a card reader offline, I'm told which cable and which reader.
5. If the cabling has a way round a cut, the settings use it.
6. A cable carries a network only if that network's main path or a backup path needs it.
7. The output folder holds one whole plan, never parts of two, and none of my own files is lost,
   unless it's saved there during a run.
8. Nothing that's plugged in moves unless my site file forces it, and everything that does move is
   listed.
9. An update never interrupts a port that stays or overdraws the switch, and ends in the same
   settings as a fresh load.
10. The earlier plan's folder is my record of what's on the switches, and `--from` never changes it.
11. Renaming with `was=`, and changing nothing else, never interrupts a device. Where that's in
    doubt, the site is refused.
12. A `was=` that I leave in never takes another device that's still in my site file.
13. If a card reader that keeps its port has no lasting path to a gateway through a change, I'm
    warned. The warning is only about paths, so a change of power or tagging alone gets none, nor
    does a new `gateway=` to which a path lasts.

## Other rules

### The site file
- Names have up to 32 ASCII letters, digits and hyphens, and don't start with a hyphen. That goes for
  a `was=` too, with or without `--from`. Case never tells two names apart.
- A VLAN is 2 to 4094, but not 1002 to 1005. Port numbers go up to 999, and `count=` up to 9999.
- `Gi0/1` and `GigabitEthernet0/1` are one port, so a model can't list both. A pin has to spell its
  port as the model does, apart from case.
- Only one mistake in a site file is reported, and it isn't always the earliest.

### Ports and power
- A suitable port is on a switch in the device's tent (or the switch that it names), is of the right
  medium, can supply the device's power, and is the pinned one if there is one. Speed isn't considered.
- A device gets the weakest free port that will do. Among equals, devices start from a switch's
  first port and cables from its last.
- In a tent with several switches, each card reader goes on one that as few cuts as possible would
  isolate, and other devices make way for it. Among readers, those that need more power come first,
  and then those earlier in the site file. A cut counts once, however many of the reader's networks
  it takes.
- If the search gives up on a tent, the message says so, and doesn't call it impossible.
- Unused ports are shut down, and only a device that asks for power is given any.

### Networks and cuts
- A network's main paths are those with the fewest cables. Where there's a choice of cables, those
  that are earlier in the site file are kept.
- A cable that no network needs still gets its ports, and carries nothing. Switches that need no
  network from each other needn't be joined.
- A device is offline when it can't reach the gateway of any one of its networks.
- A cut is of a cable between switches, or of a device's own lead if that runs to another tent. A lead
  inside one tent doesn't count, and nor does the router's uplink.
- The report doesn't list a switch that a cut only leaves unmanaged.

### The plan's folders
- `--out` can't be a link to a folder, nor be the earlier plan's folder or lie inside it. Such a run
  changes nothing.
- Only the earlier `labels.csv` and `switches/*.cfg` are needed, and `renames-done.csv` if the plan
  had one. The labels may be in any order.
- Blank lines that I add to the earlier settings are let through, and so are comments whose `!` is in
  the first column. The first line has to stay, because it names the model.
- A `renames-done.csv` whose last line has no ending has been cut short, and counts as damaged. A whole
  row that's missing can't be noticed.

### Changing a plan
- A cable's end is known by its cable's and its switch's names. So a cable that's renamed, or now goes
  to another switch, is unplugged and plugged, and not moved.
- A device or a cable's end keeps its switch and port, unless that port is gone, no longer suits it or
  is pinned for something else, or its own tent, `switch=` or pin rules it out. That outranks a card
  reader's safer switch.
- A switch that's short of power, or can no longer reach a gateway, doesn't move anything. The site is
  refused. If it can't be planned afresh either, the message is the one that a fresh plan gives.
- A switch gets `load` if it's new, or has another model or other port names. What's in a port that's
  only spelled another way stays there.
- A change of case never moves anything, and gets no `load` or `relabel`, though it may update a
  description.
- A switch that's gone has `unplug` and `move` lines for what was in it, and no line of its own.
- The lines about a switch go on the sheet of the tent that it's in now, or was in if it's gone. A booth
  isn't told of a removed device that another tent fed.
- An update mentions only the ports whose settings change. It resets no port, and only shuts one that
  becomes unused.
- A path lasts if the reader, the gateway and both ends of each cable keep their ports, all those ports
  have the network in both plans, and no switch on it gets `load`. A reader needs one for each of its
  networks. The warning comes straight after the changes.
- A network that only has a new name is the same network, but one with a new VLAN number isn't. A VLAN
  that a network has left or taken doesn't last, even on a port that has that number in both plans.

### Renaming a device
- With `--from`, a device with `was=OLD` is the earlier plan's OLD. If there's no such device, it goes
  by its own name. Without `--from`, `was=` doesn't affect the plan.
- With `count=`, NAME-2 was OLD-2, and so on. NAME-1 was OLD-1, or plain OLD if there's no OLD-1.
  Without `count=`, OLD never stands for OLD-1, but `was=OLD-2` takes one of a set.
- A renamed device keeps its port by the usual rules, and gets a `relabel` line. One that moves gets
  only a `move` line, under its new name.
- `gateway=` doesn't follow a rename. Until it has the new name, the site is refused.
- A plan lists a `was=` in `renames-done.csv`, even without `--from`, if another of its devices has the
  old name, with or without a number. No other plan has the file.
- A `was=` is done if the earlier plan lists it, and is otherwise new. One that stands for its device's
  own name is always new. An older festnet may have left out the row for a name with a number, so plan
  the unchanged site from such a plan once before raising a `count=`.
- A new `was=` outranks an own name: the device that now has the old name is new, and an earlier one of
  the new name is unplugged, unless they're renamed too.
- A `was=` that's done only applies to a device that would otherwise be new, as when its `count=` has
  gone up, and only to an earlier one that would otherwise be unplugged.
- If two `was=` would take the same earlier device, the site is refused, and the message names both
  devices. That's so even if one of them keeps the name, or both are done.
- A `was=` that's done is in doubt, and the site is refused, if taking it again would leave its device's
  port, networks, tagging and power as they are, but going by its own name wouldn't. If its device would
  be new, it also has to be so that taking other done ones again would save a device from being
  unplugged, as when names are passed along a second time. Delete its row if it's meant again, or else
  the `was=`.
- Two alike devices that are swapped back show no change, so their labels stay as they were.
