# Notes

## Rules that must always hold
They all hold with `--from` too.
1. Both ends of a cable carry the same list of networks.
2. Every device gets exactly one suitable port, and no port is given out twice.
3. No switch is asked for more power than its budget.
4. If one cut cable would take a card reader offline, I'm told which cable and which reader.
5. If the cabling has a way round a cut, the settings use it.
6. A cable carries a network only if that network's main path or a backup path needs it.
7. The output folder holds one whole plan, never parts of two, and none of my own files is lost,
   unless it's saved there during a run.
8. Nothing that's plugged in moves unless my site file forces it, and everything that does move is
   listed.
9. An update never interrupts a port that stays or overdraws the switch, and ends in the same
   settings as a fresh load.
10. The earlier plan's folder is my record of what's on the switches, and `--from` never changes it.
11. Renaming with `was=`, and changing nothing else, never interrupts a device. Where that's in
    doubt, the site is refused.
12. A `was=` that I leave in never takes another device that's still in my site file.
13. If a card reader that keeps its port has no lasting path to a gateway through a change, I'm
    warned. The warning is only about paths, so a change of power or tagging alone gets none, nor
    does a new `gateway=` to which a path lasts.

## Other rules

### Settled by the owner
- Settings are in Cisco IOS's syntax, with a spanning tree for each network (Rapid PVST+). A switch
  that runs one tree for all networks can't use them.
- A suitable port is on a switch in the device's tent (or the switch that it names), is of the right
  medium, and can supply the device's power. Speed isn't considered.
- A card reader is isolated when it can't reach its network's gateway. A cut is of a cable between
  switches, or of a device's own lead if that runs to another tent. A lead inside one tent doesn't
  count, and nor does the router's uplink.
- Every network gets backup paths, wherever the cabling has a way round.
- An uncovered cut isn't an error. It's reported, the settings are written, and the exit code is 0.
- Full settings assume an erased switch.
- A file that's saved into the output folder during a run needn't survive.
- `--out` refuses a link to a folder, and changes nothing.
- The report doesn't list a switch that a cut only leaves unmanaged.
- A port that its model now spells another way, as `GigabitEthernet0/1` for `Gi0/1`, is the same port.
  What's in it stays, and the switch gets `load`.
- Blank lines that I add to the earlier settings are let through, and so are comments whose `!` is in
  the first column. The first line has to stay, because it names the model.
- The unplugging of something that's gone is on the sheet of its switch's tent, or of the tent that
  the switch was in if that's gone too. A booth isn't told of a removed device that another tent fed.
- A network with a new VLAN number is a different network, so its devices are apart until every
  switch on their path is updated.
- A `was=` that I leave in doesn't act again once another device has the old name. Labels can't tell
  that from a new rename, so such a plan lists those lines in `renames-done.csv`, even without
  `--from`. No other plan has the file. To use the same `was=` a second time, take its row out.
- With `--from`, two devices that have a `was=` for the same earlier device are refused with exit code
  1, and the message names both.
- If one device's `was=` is another's own name, the `was=` wins, and the other is a new device. If the
  earlier plan also has a device of the new name, that one is unplugged, unless it's renamed too.
- `gateway=` doesn't follow a rename. Until it has the new name, the site is refused.

### Planning
- Names have up to 32 ASCII letters, digits and hyphens, and don't start with a hyphen. Case doesn't
  tell two apart, because they become file names.
- A VLAN is 2 to 4094, but not 1002 to 1005. Port numbers go up to 999, and `count=` up to 9999.
- A model can't list a port twice, even as both `Gi0/1` and `GigabitEthernet0/1`. A pin has to spell
  its port as the model does, apart from case.
- Only one mistake in a site file is reported, and it isn't always the earliest.
- A device gets the weakest free port that will do. Among equals, devices start from a switch's
  first port and cables from its last.
- In a tent with several switches, each card reader goes on one that as few cuts as possible would
  isolate, and other devices make way for it. Among readers, those that need more power come first,
  and then those earlier in the site file. A cut counts once, however many of the reader's networks
  it takes. In a very tight fit a safer switch may be missed, and the risks are still reported.
- If a tent's fit is so tight that the search gives up (seen with 4.1% of its power spare),
  the message says so, and doesn't call it impossible.
- A site is refused if a device, or a switch on a management network, can't reach its gateway while
  every cable is whole. Other switches needn't be joined to each other.
- A network's main paths are those with the fewest cables. Where there's a choice of cables, those
  that are earlier in the site file are kept.
- A device on several networks counts as offline when it loses any of them.
- A cable that no network needs still gets its ports, and carries nothing.
- Unused ports are shut down, and only a device that asks for power is given any.

### Changing a plan
- A device or a cable's end keeps its switch and port, unless that port is gone, no longer suits it or
  is pinned for something else, or its own tent, `switch=` or pin rules it out. That outranks a card
  reader's safer switch, and the rest are placed round it.
- A switch that's short of power, or can no longer reach a gateway, doesn't move anything. The site is
  refused. If it can't be planned afresh either, the message is the one that a fresh plan gives.
- A cable that now goes to another switch is unplugged and plugged, and not moved.
- A change of case never moves anything or calls for a `load`, though it may update a description.
- A switch that's gone has `unplug` and `move` lines for what was in it, and no line of its own.
- An update mentions only the ports whose settings change, and takes back power before giving any. It
  resets no port, and only shuts one that becomes unused.
- For the warning about card readers, a network that only has a new name is the same network. A VLAN
  that a network has left or taken doesn't last, even on a port that has that number in both plans.
- If a switch has changed tents, the lines about it go on its new tent's sheet.
- Only the earlier `labels.csv` and `switches/*.cfg` are needed, and `renames-done.csv` if the plan
  had one. The labels may be in any order.

### Renaming a device
- With `--from`, a device with `was=OLD` is the earlier plan's OLD, ignoring case, and keeps its port
  by the usual rules. If the earlier plan has no such device, it goes by its own name.
- With `count=`, NAME-2 was OLD-2, and so on. NAME-1 was OLD-1, or plain OLD if there's no OLD-1.
  Without `count=`, OLD never stands for OLD-1.
- An OLD that isn't a valid name is a mistake in the site file, with or without `--from`.
- A renamed device that keeps its port gets a `relabel` line, unless only its case has changed. One
  that moves gets only a `move` line, under its new name.
- A `was=` that's listed in `renames-done.csv` only still applies to a device that would otherwise be
  new, as when its `count=` has gone up, and only to an earlier one that would otherwise be unplugged.
  If two would take the same one, the site is refused.
- A `was=` that stands for its device's own name is never done, so no other `was=` can take that one.
- A `was=` that's done is in doubt as README.md says, where going between tagged and untagged counts as
  a change of networks. So is one whose device would be new, if it could keep the old one's port and
  taking other done ones again too would save a device from being unplugged. That happens when names
  are passed along a second time.
- Only the earlier plan's own list says what's done. If an older festnet wrote that plan, it may lack
  the row for a name with a number, so plan the unchanged site from it once before raising a `count=`.
