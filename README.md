# festnet

Turns a list of a festival's switches, cables and devices into settings for every switch, port
labels and a sheet for each tent. It keeps each switch within its power budget, puts each network
only on the cables that it or its backup paths need, and warns of every cable whose cut would take a
card reader offline.

    stet build
    tmp/main examples/green-fields.site --out plan

That prints a report, which ends:

    WARNING: cutting one of these cables takes card readers offline, with no backup path:
      F7 (core to gate): gate-reader-1, gate-reader-2

Without `--out`, it only prints the report. With it, it also writes:

| File | What it holds |
|-|-|
| `report.txt` | The report: each switch's ports and power, each cable's networks, and the uncovered cuts |
| `switches/NAME.cfg` | One switch's settings, for Cisco IOS with Rapid PVST+ |
| `labels.csv` | A label for each port that's in use |
| `tents/NAME.txt` | A checklist to print for that tent's crew |
| `updates/NAME.cfg` | With `--from`, what to paste into a running switch whose settings change |
| `renames-done.csv` | Only if a device has the name that another's `was=` gives, with or without a number, a list for the next `--from` |

Give the plan a folder of its own, inside one that exists. Each run replaces the whole folder, edits
included, but refuses to if it holds the site file, or a file, folder or link that festnet didn't
write.

The exit code is 0 for a plan, even one with warnings, 1 for a site that's wrong or can't be planned,
2 for a bad command line, a file that can't be read or an earlier plan that's damaged, and 3 if the
output can't be written.

## Changing a plan that's plugged in

`--from` names the folder of the plan that's on the switches now. Whatever is plugged in then stays
where it is, and the rest is placed round it.

1. Plan the site, load `friday/switches/` and plug everything in.

       cp examples/green-fields.site my.site
       tmp/main my.site --out friday

2. A trader turns up. In my.site, raise `office-phone` to `count=4` and `gate-reader` to `count=3`,
   and plan it into a new folder.

       tmp/main my.site --from friday --out saturday

   After its tables, the report says what to do. Each tent's sheet repeats the lines about its plugs.

       Changes:
         plug office-phone-4 into core Gi1/0/7
         plug gate-reader-3 into gate Gi1/0/3
         update core
         update gate

3. Pull out anything that has an `unplug` or a `move` line, since its port may be set up for
   something else. Here there's nothing.
4. Plug in each new cable whose two ports were both unused, which means that no `unplug` or `move`
   line takes anything out of them. An update may move a network onto it.
5. For each `update`, enter `configure terminal` on that switch's console, paste in its file, such as
   `saturday/updates/gate.cfg`, and save with `write memory`. For each `load`, which is a switch
   that's new or has another model or port names, erase it and load its file from
   `saturday/switches/`. Everything on that switch is offline meanwhile.
6. Plug in whatever else has a `move` or a `plug` line, and label it all from `saturday/labels.csv`.
   Whatever has a `relabel` line stays plugged in, and only needs its new label.
7. Keep `saturday`. It's now the record of what's on the switches, so the next change is
   `--from saturday`.

**A network that's rerouted may drop between one switch's update and the next,** because a cable only
carries it while both ends list it. That can follow from a new or removed cable, a moved gateway or a
new VLAN number, and from a new or removed device too. Compare the two reports' cable tables, and if a
network leaves a cable or changes its VLAN, paste the updates in quick succession, at a quiet time.

For card readers, the report tells you, straight after the changes. The exit code is still 0.

    WARNING: these card readers may go offline while the changes are made:
      gate-reader-1, gate-reader-2

It lists each reader that keeps its port but, for one of its networks, has no lasting path to the
gateway. A path lasts if the reader, the gateway and both ends of each cable keep their ports, all
those ports have that network with the same VLAN in both plans, and no switch on it gets `load`. A
reader that isn't listed can still pause while spanning tree finds that path. Nor is it listed if you
only change its own or its gateway's power, or whether their network is tagged.

A device is known by its name, and a cable's end by its cable's and switch's names, ignoring case. So
renaming one unplugs it, and plugs in a new one, unless it's a device with `was=`. Each keeps its port
unless that port is gone, no longer suits it or is pinned for something else, or its own tent,
`switch=` or pin rules it out. A card reader stays even if a safer switch has room.

If the site only fits when something else moves, festnet exits with 1 and says what's in the way. To
move that, give it a `switch=` or a `port=`. `--out` can't be the earlier folder or lie inside it.

### Renaming a device

Give it `was=`, with the name that the earlier plan has for it. Case doesn't matter. In the example,

    device stage-wifi kind=wifi count=2 was=stage-wifi
    device till kind=reader count=10 was=bar-reader

leave the access point and the ten readers where they are, and only change their ports' descriptions:

    Changes:
      plug stage-wifi-2 into stage Gi1/0/4
      relabel stage-wifi as stage-wifi-1 at stage Gi1/0/3
      relabel bar-reader-1 as till-1 at bar-1 Gi1/0/1
      relabel bar-reader-2 as till-2 at bar-1 Gi1/0/2
      ...

- With `count=`, NAME-1 was OLD-1, NAME-2 was OLD-2, and so on. If the earlier plan has no OLD-1,
  NAME-1 was plain OLD. A line without `count=` can take one of a set, as in `was=bar-reader-2`.
- A renamed device keeps its port by the usual rules. If it has to move, it only gets a `move` line,
  under its new name. A change of case alone gets no `relabel` line.
- If the earlier plan has no such device, the device goes by its own name, so you can leave `was=` in.
  Without `--from` it doesn't affect the plan.
- Another device may take the old name, and two may swap names. The plan then lists those lines in
  `renames-done.csv`, with or without `--from`, so that the next run doesn't rename them again. Keep
  that file with the plan. If you do mean the very same `was=` again, as when you swap two names
  back, first delete its row.
- That goes for the old name with a number too, so raising or adding `count=` never takes a device
  that's still in the site file. Beside a `bar-reader-11`, `till` with `count=11` gets a new till-11.
- If a `was=` that's listed would leave its device's port, networks and power as they are if it were
  taken again, but going by its own name wouldn't, festnet exits with 1. Delete the row if you meant
  it again, or else the `was=`. Two alike devices that are swapped back show no change, so their
  labels stay as they were.
- If that file's last line has no ending, it's been cut short, and festnet exits with 2. A whole row
  that's missing can't be noticed, and its `was=` then acts again.
- Two devices can't have been the same one, so that exits with 1, even if one of them keeps the name.
- If you rename a gateway, change `gateway=` too. Switches and cables can't be renamed this way.

## The site file

    festival "Village Fair"
    network payments vlan=20 gateway=router

    model edge-8 budget=67
      ports Gi1/0/1-8 poe=30
      ports Gi1/0/9-10 fiber

    kind router network=payments
    kind reader network=payments poe=7 card-reader

    tent office
      switch core model=edge-8
      device router kind=router
    tent bar title="Main Bar"
      switch bar model=edge-8
      device till kind=reader count=3  # till-1, till-2 and till-3

    cable F1 from=core to=bar fiber

`ports` lines belong to the `model` above them, and `switch` and `device` lines to the `tent` above
them. Otherwise the order is free. Anything that isn't marked `fiber` is copper.

| Line | Needs | May have |
|-|-|-|
| `festival TITLE` | | |
| `network NAME` | `vlan=`, and `gateway=`, the device that its others have to reach, such as a router or a mixing desk | `management`, to put every switch on it, with an address from DHCP |
| `model NAME` | | `budget=`, its watts of PoE in all |
| `ports RANGE` | | `poe=`, the most that one port supplies; `fiber` |
| `kind NAME` | `network=` (untagged), `tagged=a,b`, or both | `poe=`; `fiber`; `card-reader` |
| `tent NAME` | | `title=` |
| `switch NAME` | `model=` | |
| `device NAME` | `kind=` | `count=`; `switch=`, which may be in another tent; `port=`; `was=`, its name in the earlier plan |
| `cable NAME` | `from=` and `to=`, two switches | `fiber`; `from-port=`; `to-port=` |

- `poe=` is the wattage of a PoE class: 4, 7, 15.4, 30, 45, 60, 75 or 90. A switch sets power aside
  by a device's class and not by what it draws, so use 15.4 for one that only says 802.3af, and 30
  for 802.3at.
- If card readers are wireless, mark the kind of their access points as `card-reader`.
- A gateway in a tent with several switches needs `switch=`.
- If `switch=` is in another tent, the device's own lead counts as a cable that may be cut. It has no
  backup, so it's always reported.
- The same site file always gives the same plan, but a change to it can move other things to new
  ports. Once things are plugged in and labeled, use `--from`.
- Spanning tree doesn't work across more than 39 cables, so a longer path doesn't count as a path.

Load full settings through the console port, since they reset every port. Erase a switch that has an
earlier plan first, or its old networks stay and its old power settings can crowd out the new. Check
that your switches can run a spanning tree for each of their networks: small ones stop at 64.

## How far to trust it

**Proved of every plan,** with or without `--from`. These are about the finished network, and a path
here has at most 39 cables.
- Both ends of a cable have the same list of networks.
- Every device and cable end has exactly one port, and no port is given out twice. The port is on an
  allowed switch, is of the right medium, can supply the power, and is the pinned one if there is one.
- The devices on a switch never need more power than its budget.
- For each cable, the plan lists exactly the card readers and other devices that, with it cut, would
  have no path to a gateway over cables that carry that gateway's network. For each lead between
  tents, it lists exactly that lead's device and those whose gateway it is.
- A network reaches each switch that needs it in as few cables as the cabling allows. After any one
  cut, it still reaches each of those that the remaining cables can. So a device only goes offline
  for want of a cable, and never for want of a setting.
- A network is on no cable that it could do without. Taking it off any one would lengthen its path
  to a switch that needs it, or leave such a switch stranded by a cut that's covered now. So it never
  goes down a dead end to a switch that has no use for it.

It's also proved that a switch only refuses something new when it has no free port that suits, or too
little power left. Other refusals are only tested.

**Proved of a change.** Working out from the earlier labels which port each thing had is only tested.
- Something with no pin of its own stays in its port if that's still allowed and suits it, unless the
  port goes to something that's pinned there, or a new spelling has made two ports one.
- The unplugs are exactly what's gone, the moves exactly what's in another port, and the plugs
  exactly what's new. The relabels are exactly the devices that stay under another name.
- A port's update commands, apart from power, end in its new settings, and there are none if those
  haven't changed. A port that's on in both plans stays on throughout, and keeps every network that
  both give it, untagged if both have it so. That's on festnet's own model of a port.
- Power changes on just the ports where the plans differ, and all that's taken back comes before any
  that's given. At no point is more set aside than the greater of the two plans' totals.
- The card readers that you're warned of are exactly those that keep their ports and lack a lasting
  path. Working out which networks last on each port, from the two plans and the loads, is only tested.

None of that says that a device stays online while a change is under way. Even if its port stays up,
its network may leave an old cable before the new path is set up and plugged in.

**Proved of renaming.** A `was=` is new unless the earlier plan's `renames-done.csv` lists it, and one
that stands for its device's own name is always new. Telling whether it's new, and which name it
stands for with its case and `count=`, is only tested.
- No device is taken for two earlier ones, or for one that has neither its name nor its old name.
- A device with a new `was=` is the earlier one that it names, if there is one. If two name the same
  one, the site is refused.
- Any other device is the earlier one of its own name, if there is one and no new `was=` names that.
- If a `was=` names another device in the same plan, the plan lists it as done. That it's also listed
  for a name that it would only stand for with another `count=` is only tested.

The proofs begin after the site file is read, and end before any text is written. They take each
device's switch as given, and don't say that it was the best choice. They show that a path is open,
and not that spanning tree will find it. They share the limit on a path's length with the code, so
that it's 39 is only tested.

**Checked on every run:** every device reaches its gateways while no cable is cut, and every switch
its management network's. Otherwise the site is refused.

**Only tested:**
- Reading the site file, and turning the plan into settings, labels, sheets and the report.
  test/audit.py reads the written settings back as a switch would, and checks every line of the
  labels, the sheets and the report against them. Its generated festivals mix models, media, pinned
  ports and kinds of device. The largest has 618 switches and 4,912 devices, and takes about two
  seconds to plan.
- That the root, timers and costs in the settings make spanning tree use the main cables, and find
  the backups after each cut. The audit works that out with its own model of spanning tree, which
  shares the belief that 39 cables is the limit. Which cables are marked "(backup)" is checked there.
- That a whole site is only refused when it doesn't fit, or when the search says that it gave up, and
  that no card reader could be on a safer switch unless another were on a less safe one. Both are
  compared with every arrangement of small generated sites, of up to 4 switches and 7 devices. Tents
  of up to 10 switches have to be planned with no reader at risk, if that can be done with a tenth of
  each switch's ports and power to spare.
- Reading the earlier folder, matching its names, choosing `load` or `update`, and putting an update
  together as text, with its networks and management addresses. The audit changes its festivals day
  after day, pastes each update into its model of a running switch, and checks the ports, networks
  and power after every line. The result has to equal a fresh load. It checks the listed changes too.
- That a card reader that keeps its port only loses its path if you were warned. The audit follows
  the steps above for each change, with the switches in a random order, and looks after each switch,
  or after some 30 of them in a very large change.
- That renaming alone never interrupts a device, from the site file to the updates, and that a `was=`
  that's left in does nothing more. test/audit_renames.py renames, swaps and reuses names day after day,
  and audits each plan. On a day of renames alone, an update may only set descriptions.
  src/rename_harms.tests draws small sites with `count=` and with the very same `was=` a second time.
  Renaming alone has to disturb nothing or be refused, and a `was=` that's left in can't take a device
  that's still there. The refusals of a `was=` that's done are only tested.
- That "without moving" is only said when nothing fits round what stays, or the search says that it
  gave up. That's compared with every arrangement of small changed sites.
- That a crash, a failing disk or a second run leaves one whole plan in the folder, and that your own
  files there aren't lost, nor is the earlier plan. The folder is looked through just before it's
  replaced, so don't save anything into it during a run.

**Not tested:** neither the settings nor the updates have ever been on a real switch. Try both on one
of yours before the festival.
