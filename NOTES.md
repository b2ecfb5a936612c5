# Notes

## Open questions about the spec
- **Which make of switch?** The spec names none. Settings are written in Cisco IOS's syntax, with a
  spanning tree for each network (Rapid PVST+). A switch that runs one tree for all networks could
  block the only cable that carries one of them, so it can't use these lists.
- **What is a "suitable" port?** One on a switch in the device's tent (or the switch that it
  names), of the right medium, that can supply the device's power. Speed isn't considered.
- **What is a card reader isolated from?** Its network's gateway, a device that the technician names.
  A cut is of a cable between switches, or of a device's own lead if that runs to another tent. A
  lead inside one tent doesn't count, and nor does the router's uplink.
- **Does only the card readers' network get backup paths?** No. Every network gets them, wherever
  the cabling has a way round.
- **Is an uncovered cut an error?** No. It's reported, the settings are still written, and the exit
  code is 0, since most festivals have some tents at the end of a single cable.
- **May a new plan be loaded over an old one?** The settings assume an erased switch. They reset one
  port at a time, so over an old plan they can reserve more than the budget partway through, and a
  switch may then reject a port's power line. Old VLANs and management addresses stay too. Turning
  off all power first would avoid the first, but would restart every card reader on each load.
- **Must a file that's saved into the output folder during a run survive?** One that arrives between
  the last check and the swap, a few milliseconds on a fast disk, goes with the old plan. That's a
  hole in rule 7. Closing it takes the right to write beside the folder, which festnet hasn't got, or
  changing the files one at a time, which could leave parts of two plans.
- **Should `--out` follow a link to a folder?** It's refused, and nothing is changed. Following it
  would replace a folder that the command line doesn't name.
- **Should the report list a switch that a cut only leaves unmanaged?** It doesn't, since no device
  goes offline. The management network still gets its backup paths.

## Rules that must always hold
1. Both ends of a cable carry the same list of networks.
2. Every device gets exactly one suitable port, and no port is given out twice.
3. No switch is asked for more power than its budget.
4. If one cut cable would take a card reader offline, I'm told which cable and which reader.
5. If the cabling has a way round a cut, the settings use it.
6. A cable carries a network only if that network's main path or a backup path needs it.
7. The output folder holds one whole plan, never parts of two, and none of my own files is lost.

## Other rules
- Names have up to 32 ASCII letters, digits and hyphens, and don't start with a hyphen. Case doesn't
  tell two apart, because they become file names.
- A VLAN is 2 to 4094, but not 1002 to 1005. Port numbers go up to 999, and `count=` up to 9999.
- A model can't list a port twice, even as both `Gi0/1` and `GigabitEthernet0/1`. A pin has to spell
  its port as the model does, apart from case.
- Only one mistake in a site file is reported, and it isn't always the earliest.
- A device gets the weakest free port that will do. Among equals, devices start from a switch's
  first port and cables from its last.
- In a tent with several switches, each card reader goes on one that as few cuts as possible would
  isolate, and other devices make way for it. Among readers, those that need more power come first,
  and then those earlier in the site file. A cut counts once, however many of the reader's networks
  it takes. In a very tight fit a safer switch may be missed, and the risks are still reported.
- If a tent's fit is so tight that the search gives up (seen with under 1% of its power to spare),
  the message says so, and doesn't call it impossible.
- A site is refused if a device, or a switch on a management network, can't reach its gateway while
  every cable is whole. Other switches needn't be joined to each other.
- A network's main paths are those with the fewest cables. Where there's a choice of cables, those
  that are earlier in the site file are kept.
- A device on several networks counts as offline when it loses any of them.
- A cable that no network needs still gets its ports, and carries nothing.
- Unused ports are shut down, and only a device that asks for power is given any.
