# Notes

## Open questions about the spec
- **Which make of switch?** The spec names none. Settings are written in Cisco IOS's syntax, with a
  spanning tree for each network (Rapid PVST+). A switch that runs one tree for all networks could
  block the only cable that carries one of them, so it can't use these lists.
- **What is a "suitable" port?** One on a switch in the device's tent, of the right medium (copper
  or fiber), that can supply the device's power. Speed isn't considered.
- **What is a card reader isolated from?** Its network's gateway, a device that the technician names.
- **Does only the card readers' network get backup paths?** No. Every network gets them, wherever
  the cabling has a way round.
- **Is an uncovered cut an error?** No. It's reported, the settings are still written, and the exit
  code is 0, since most festivals have some tents at the end of a single cable.

## Rules that must always hold
1. Both ends of a cable carry the same list of networks.
2. Every device gets exactly one suitable port, and no port is given out twice.
3. No switch is asked for more power than its budget.
4. If one cut cable would take a card reader offline, I'm told which cable and which reader.
5. If the cabling has a way round a cut, the settings use it.
6. A cable carries a network only if that network's main path or a backup path needs it.
7. The output folder holds one whole plan, never parts of two, and none of my own files is lost.
