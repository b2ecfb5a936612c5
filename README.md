# festnet

festnet plans the network of a festival. You describe the switches, the cables between tents and the
devices in a site file. It gives each device a port within its switch's power budget, and puts each
network only on the cables that it or its backup paths need. It then writes the switches' settings,
the port labels and a sheet for each tent, and warns of any cut that would take a card reader offline.

## Planning a site

Build the program, and plan the example:

    stet build
    tmp/main examples/green-fields.site --out plan

That prints a report, which ends:

    WARNING: cutting one of these cables takes card readers offline, with no backup path:
      F7 (core to gate): gate-reader-1, gate-reader-2

Without `--out`, it only prints the report. With it, it also writes these files:

| File | What it holds |
|-|-|
| `report.txt` | Each switch's ports and power, each cable's networks, and the uncovered cuts |
| `switches/NAME.cfg` | One switch's settings, for Cisco IOS with Rapid PVST+ |
| `labels.csv` | A label for each port that's in use |
| `tents/NAME.txt` | A checklist to print for that tent's crew |
| `updates/NAME.cfg` | With `--from`, what to paste into a running switch whose settings change |
| `renames-done.csv` | The renames that mustn't be done again, if there are any |

Give the plan a folder of its own, inside one that exists. Each run replaces the whole folder, edits
included, but refuses to if it holds the site file or anything that festnet didn't write. Erase each
switch first, and load its settings through the console port, since they reset every port.

The exit code is 0 for a plan, even one with warnings, and 1 for a site that's wrong or can't be
planned. It's 2 for a bad command line, a file that can't be read or a damaged earlier plan, and 3 if
the output can't be written.

## The site file

    festival "Village Fair"
    network payments vlan=20 gateway=router

    model edge-8 budget=67
      ports Gi1/0/1-8 poe=30
      ports Gi1/0/9-10 fiber

    kind router network=payments
    kind reader network=payments poe=7 card-reader

    tent office
      switch core model=edge-8
      device router kind=router
    tent bar title="Main Bar"
      switch bar model=edge-8
      device till kind=reader count=3  # till-1, till-2 and till-3

    cable F1 from=core to=bar fiber

`ports` lines belong to the `model` above them, and `switch` and `device` lines to the `tent` above
them. Otherwise the order is free. Anything that isn't marked `fiber` is copper.

| Line | Needs | May have |
|-|-|-|
| `festival TITLE` | | |
| `network NAME` | `vlan=`, and `gateway=`, the device that its others have to reach, such as a router or a mixing desk | `management`, to put every switch on it, with an address from DHCP |
| `model NAME` | | `budget=`, its watts of PoE in all |
| `ports RANGE` | | `poe=`, the most that one port supplies; `fiber` |
| `kind NAME` | `network=` (untagged), `tagged=a,b`, or both | `poe=`; `fiber`; `card-reader` |
| `tent NAME` | | `title=` |
| `switch NAME` | `model=` | |
| `device NAME` | `kind=` | `count=`; `switch=`, which may be in another tent; `port=`; `was=`, its name in the earlier plan |
| `cable NAME` | `from=` and `to=`, two switches | `fiber`; `from-port=`; `to-port=` |

- `poe=` is the wattage of a PoE class: 4, 7, 15.4, 30, 45, 60, 75 or 90. A switch sets power aside
  by a device's class and not by what it draws, so use 15.4 for one that only says 802.3af, and 30
  for 802.3at.
- If card readers are wireless, mark the kind of their access points as `card-reader`.
- A gateway in a tent with several switches needs `switch=`.
- If `switch=` is in another tent, the device's own lead counts as a cable that may be cut. It has no
  backup, so it's always reported.

## Changing a plan that's plugged in

The same site file always gives the same plan, but a change to it can move other things to new ports.
So once things are plugged in, name their plan's folder with `--from`. They then stay where they are,
and the rest is placed round them. Here, the example gains a phone and a card reader:

    sed '/office-phone/s/=3/=4/; /gate-reader/s/=2/=3/' examples/green-fields.site > my.site
    tmp/main my.site --from plan --out saturday

The report says what to do, and each tent's sheet repeats the lines about its plugs:

    Changes:
      plug office-phone-4 into core Gi1/0/7
      plug gate-reader-3 into gate Gi1/0/3
      update core
      update gate

1. Pull out anything that has an `unplug` or a `move` line.
2. Plug in each new cable whose two ports were both unused, since an update may move a network onto it.
3. For each `update`, enter `configure terminal` on that switch's console, paste in its file from
   `saturday/updates/`, and save with `write memory`. For each `load`, erase the switch and load its
   file from `saturday/switches/`. Everything on a switch is offline while it's loaded.
4. Plug in whatever else has a `move` or a `plug` line, and label it from `saturday/labels.csv`.
   Whatever has a `relabel` line stays plugged in, and only needs its new label.
5. Keep the whole of `saturday`. It's now your record, so the next change is `--from saturday`.

If a card reader keeps its port but no path to its gateway lasts through those steps, you're warned:

    WARNING: these card readers may go offline while the changes are made:
      gate-reader-1, gate-reader-2

If the site only fits when something else moves, festnet exits with 1 and says what's in the way. To
move that, give it a `switch=` or a `port=`.

A device is known by its name, ignoring case, so a new name unplugs it and plugs in a new one. To
rename it where it is, give its earlier name with `was=`. This line turns bar-reader-1 into till-1,
bar-reader-2 into till-2, and so on, and only changes their labels and their ports' descriptions:

    device till kind=reader count=10 was=bar-reader

You can leave `was=` in afterwards, give the old name to another device, or swap two names. To use the
very same `was=` a second time, as when you swap two names back, first delete its row in
`renames-done.csv`. NOTES.md has the finer rules.

## Limits

- **Neither the settings nor the updates have ever been on a real switch.** Try both on one of yours
  before the festival. It has to run a spanning tree for each of its networks, and small ones stop
  at 64.
- Spanning tree doesn't work across more than 39 cables, so a longer path doesn't count as a path.
- The search can miss a safer switch for a card reader without saying so, though the reader's risks
  are still reported. It has also given up on a tent that fits, with 4.1% of the power spare.
- A network that's rerouted may drop between one switch's update and the next. That can follow from a
  new or removed cable or device, a moved gateway or a new VLAN number, and even from reordering the
  `cable` lines. If the two reports' cable tables differ, paste the updates quickly, at a quiet time.
- The warning about a change is only about card readers' lasting paths. A change of power or tagging
  alone gets none, nor does a new `gateway=` to which a path lasts. A reader that isn't listed can
  still pause while spanning tree finds its path.
- No line lists a device that changes booth but keeps its `switch=`, or the far label of a moved cable.
- `--out` replaces a plan even if it's your only record of what's on the switches. A file that you save
  into the folder during a run may be lost too.
- An indented comment in the earlier settings is refused.
- A `was=` acts again if its line is taken out for a day, or if its record in `renames-done.csv` isn't
  copied with the plan. Switches and cables can't be renamed with `was=`.

## What's proved and what's only tested

The proofs begin after the files are read, and end before any text is written. They show that a path
is open, and not that spanning tree will find it, or that a device stays online during a change.

**This is proved of every plan:**
- Both ends of a cable have the same list of networks.
- Every device and cable end has exactly one suitable port, and no port is given out twice. A switch
  is never over its power budget, and only refuses something new for want of such a port or of power.
- The plan lists exactly the devices that each cut, of a cable or of a lead between tents, would part
  from a gateway.
- A network reaches each switch that needs it in as few cables as the cabling allows, and takes any way
  round a cut that the cabling has. It's on no cable that it could do without.

**This is proved of a change,** given which port each thing had:
- Something with no pin of its own stays in a port that's still allowed and suits it, unless something
  else is pinned there, or a new spelling has made two ports one.
- The unplugs are exactly what's gone, the moves what's in another port, the plugs what's new, and the
  relabels the devices that stay under another name.
- On festnet's own model of a port, its update ends in the new settings. A port that's on in both plans
  stays on, and keeps the networks that both give it.
- Power changes on just the ports where the plans differ, and is taken back before any is given. So
  there's never more set aside than in the greater of the two plans.
- You're warned of exactly the card readers that keep their ports and lack a lasting path, given which
  networks last on each port.
- Each new `was=` is obeyed, unless two stand for one device, and then the site is refused. Any other
  device is the earlier one of its own name, unless a new `was=` takes that. None is taken for two
  earlier ones, or for one that has neither its name nor its old name. A `was=` that stands for another
  device of its own plan is listed as done.

**This is checked on every run:** with no cable cut, every device reaches its gateways, and every switch
its management network's. Otherwise the site is refused.

**The rest is only tested:**
- Reading and writing the files is tested by an audit, in test/, of generated festivals that change day
  after day. It reads the settings and updates into its own model of a switch and of spanning tree,
  cuts each cable, follows the steps above, and checks every line of the report, labels and sheets.
  Its largest festival has 618 switches and 4,912 devices, and takes about two seconds to plan.
- The choice of each device's switch, and the refusal of a site that doesn't fit, are compared with
  every arrangement of small sites.
- Tests alone cover what the proofs take as given: which port each thing had, which networks last,
  which name a `was=` stands for and whether it's new, and the limit of 39 cables.
- Random sites show that renaming alone interrupts nothing or is refused, and that a `was=` that's left
  in takes no device that's still there, whatever its `count=` becomes. Tests also cover the refusals
  of a `was=` that's done.
- Simulated crashes, failing disks and second runs leave one whole plan in the folder, and lose neither
  your own files nor the earlier plan.
