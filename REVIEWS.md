# Reviews

## 2027-01-09, of bdc2d2d

### What I tried
- `was=` over several days: left in, with the old name reused, swapped and swapped back, with `count=`
  raised, and with a line taken out and put back. That found bug 2.
- Following README.md's steps by hand after new cables and pins. That found bug 1.
- About 49,000 random changes to small sites, with names such as `unused`, `cable` and `to`. None
  panicked. The listed changes always led from the old labels to the new, a second run always said
  "No changes", and each "without moving" refusal named what was in the way.
- 40,000 tents of 2 to 10 switches, each built from a known fit with every reader safe. One was refused,
  with 0.3% of its power to spare, and 17 put a reader at risk (question 4).
- Grids, rings, chains and stars of up to 225 switches or 64 networks. None took over about 4 s.
- Odd budgets, titles and line endings; `--out` and `--from` through links and `..`; earlier labels
  that were cut short or had a byte order mark; and six runs into one folder at once. All were sound.

I had no real switch to try. Below, "the example" is examples/green-fields.site.

### Bugs
**1. Adding two cables by README.md's steps takes live card readers offline, and they stay off after
the last update.**
- Input: in the example, make F7 `cable F7 from=stage to=gate`, and plan it into `fri`. Then answer the
  warning about F7 by adding these, and run with `--from fri --out sat`:

      cable F8 from=core to=gate fiber
      cable F9 from=core to=gate fiber

- Right answer: the gate's two readers stay online, since nothing is unplugged and F7 is whole. At
  worst, README.md allows a drop "between one switch's update and the next", which pasting them in
  quick succession keeps short.
- What it did: it lists four plugs and three updates, and no warning. `sat/updates/gate.cfg` has
  `switchport trunk allowed vlan remove 20` for F7's port. Updates are step 4, and F8 and F9 aren't
  plugged in until step 5. So with every update in, no connected cable carries payments to the gate,
  until the crew has plugged in both ends of a new one. Pasting quickly doesn't help.

**2. A `was=` that's left in takes another live device when its `count=` goes up.**
- Input: plan the example, and then make these changes, each with `--from` the plan before.
  1. Rename the bar's readers: `device till kind=reader count=10 was=bar-reader`.
  2. Add `device bar-reader-11 kind=reader` to tent gate. It's plugged into gate Gi1/0/3.
  3. Raise `till` to `count=11`.
- Right answer: `plug till-11`, and bar-reader-11 stays. Its line hasn't changed (rule 8). NOTES.md
  says that a `was=` that's left in doesn't act again once another device has the old name, and
  README.md that "another device may take the old name". That's what happens if step 2 adds
  `bar-reader count=11` instead, on a larger switch. The ticket's "NAME-2 was OLD-2" could be read the
  other way, but the two cases should agree.
- What it did: it has the crew carry the gate's trading reader to the bar, and plug in another.

      move till-11 from gate Gi1/0/3 to bar-2 Gi1/0/5
      plug bar-reader-11 into gate Gi1/0/3

- Likewise: rename `spare` with `cider was=spare`, add `spare count=2` in another tent the next day,
  and then give `cider` a `count=2`. Both live spares are moved.

### Questions for the owner
README.md or NOTES.md names or implies each of these gaps. I saw each happen, and each could hurt.
1. **Should swapping two names back work, or at least warn?** The ticket says that renaming alone never
   interrupts a device, and rule 11 adds an exception. Plan a reader `a` and a phone `b` in one tent.
   Swap their names with `b was=a` and `a was=b`, and the next day swap them back the same way. Unless
   you've deleted their rows in `renames-done.csv`, the only change listed is one `update`. It puts the
   live reader on the office network and the phone on payments, without a word.
2. **Is it all right that an old `was=` comes back to life when its record is lost?** With
   `cider was=spare` and a newer `spare`, take cider's line out for a day and put it back: the live
   `spare` is moved as `cider`. The same happens if only `labels.csv` and `switches/` are copied, without
   `renames-done.csv` and the hidden list of files.
3. **Should the report say when an update takes a network off a cable that's in use?** For now, you
   only find out by comparing two reports' cable tables. Bug 1 is the worst case that I found.
4. **Should the report say when it gave up looking for a safer switch?** It can miss one when the safe
   switches are nearly full, though the tent has room. One tent of 8 switches, with 18% of its ports and
   12% of its power spare, had 1 of 147 readers at risk. Two `switch=` lines made them all safe. The risk
   is reported, but reads as if only a cable could cure it.
5. **Should these be under `Changes:`?** A device that goes from one booth to another and keeps its
   `switch=` gives "No changes", though its lead has to be laid again. And when one end of a cable moves,
   the other end's label changes too, but no line says to replace it.

## 2027-01-09, a second look, of ba0cc77

The code is the same as above, so both of those bugs are still open. The numbers here carry on.

### What I tried
- 20,000 small sites, each against builds from before `--from` (566031c) and before `was=` (251e057).
  The report, files and exit code were always the same, as were those of a change against 251e057's.
  `--from` also read the folders that the first finished version (3ec5a89) wrote.
- About 17,000 of those changes, followed through README.md's steps on test/ios.py's switches, to see
  which devices that stay go offline. Each update ended as a fresh load does. See questions 6 and 8.
- Editing the earlier folder, and cutting `renames-done.csv` short. That found bugs 3 and 5.
- A `was=` that names its own device. That found bug 4.
- 4,000 tents of 6 to 40 switches and up to about 1,900 devices, each built from a known fit. Seven
  were given up on, with 0.4% to 4.1% of their power to spare, where NOTES.md has seen "under 1%". The
  slowest took 27 s, with 40 full switches.
- A network for each of 1,500 booths (under 1 s), 600 switches in rings (3 s) and a grid of 400 (11 s).
- `--out` as `.`, as a name like the earlier folder's, round the earlier folder, and with the report
  sent into it. Nothing was lost. `--out .` is refused as "the path or the operation is invalid".
- Quotes and `#` in titles. `title=O'Neill's` prints as `ONeills`, as it would in a shell.

I had no real switch either. All three bugs need unusual input.

### Bugs
**3. A `renames-done.csv` that's cut short is accepted, and two live devices are pulled out.**
- Input: plan the example. Change the stage's access point to `device ap kind=wifi was=stage-wifi`,
  add `device stage-wifi kind=wifi` to tent foh, and plan that with `--from` into `sat`. Run
  `truncate -s -4 sat/renames-done.csv`, so that it ends in `ap,stage-wi` with no line ending. Then run
  the same site with `--from sat`.
- Right answer: exit 2, naming the file, which README.md gives for "an earlier plan that's damaged".
  That's what happens if the cut comes before the comma. With the file whole, it's "No changes."
- What it did: it gave no warning, and listed these, though the site file hasn't changed (rule 8).

      unplug ap from stage Gi1/0/3
      move ap from foh Gi1/0/2 to stage Gi1/0/3
      plug stage-wifi into foh Gi1/0/2

**4. Two devices with the same `was=` aren't refused if one of them keeps the name.**
- Input: plan the example. Change the stage's access point to `device Stage-WiFi kind=wifi
  was=stage-wifi`, add `device foh-wifi kind=wifi was=stage-wifi` to tent foh, and run with `--from`.
- Right answer: exit 1, naming both. NOTES.md says so of two devices that "have a `was=` for the same
  earlier device", and README.md calls it proved: "If two name the same one, the site is refused." It's
  refused if the first is called `ap`.
- What it did: it chose foh-wifi without a word, and has the crew carry the live access point away.

      move foh-wifi from stage Gi1/0/3 to foh Gi1/0/2
      plug Stage-WiFi into stage Gi1/0/3

- "A was= outranks an own name" in src/renames.tests expects this answer, so it may be NOTES.md and
  README.md that should change. Either way, they and the program disagree.

**5. An indented comment in the earlier settings is refused.**
- Input: plan the example. In `switches/gate.cfg`, add ` ! lead replaced on Friday` below
  ` description gate-reader-1`, indented by one space like the port's other lines. Run with `--from`.
- Right answer: "No changes.", as it is without the space. NOTES.md has it as settled that "comments
  and blank lines that I add to the earlier settings are let through".
- What it did: it exits 2, with `line 26: festnet wouldn't write this here`.

### Questions for the owner
6. **Should the report warn when step 3 pulls out both sides of a ring?** In the example, give F1
   `from-port=Gi1/0/25` and F4 `to-port=Gi1/0/28`. Both get a `move` line, so by README.md's steps both
   are out from step 3 until step 5. All ten of the bar's readers are offline meanwhile, and the only
   warning is about the gate's. Making the two changes one at a time would leave them a path.
7. **Should `--out` replace a plan that may be your only record?** README.md says that each run replaces
   the folder, and nothing marks one as being on the switches. Two easy slips pass without a word:
   - Raise `office-phone` to `count=4`, and run with `--out friday` but no `--from`. The record now has
     both laptops in other ports than they're in, and the next `--from friday` says "No changes."
   - Add a `gate-phone` below the gate's readers, run `--from friday --out saturday`, and plug it in.
     Then raise the readers to `count=3`, and repeat that command. The record is replaced, and the
     update puts the live phone's port on payments, with no `move` or `unplug` line.
8. **Should putting the `cable` lines in another order reroute a live network?** With `--from`, ports
   stay but paths are chosen afresh. In 14 of 1,292 small sites, a shuffle alone took a device offline
   between two updates. README.md's list of what can reroute a network doesn't have this.
