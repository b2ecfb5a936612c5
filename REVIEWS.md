# Reviews

## 2027-01-09, of bdc2d2d

### What I tried
- `was=` over several days: left in, with the old name reused, swapped and swapped back, with `count=`
  raised, and with a line taken out and put back. That found bug 2.
- Following README.md's steps by hand after new cables and pins. That found bug 1.
- About 49,000 random changes to small sites, with names such as `unused`, `cable` and `to`. None
  panicked. The listed changes always led from the old labels to the new, a second run always said
  "No changes", and each "without moving" refusal named what was in the way.
- 40,000 tents of 2 to 10 switches, each built from a known fit with every reader safe. One was refused,
  with 0.3% of its power to spare, and 17 put a reader at risk (question 4).
- Grids, rings, chains and stars of up to 225 switches or 64 networks. None took over about 4 s.
- Odd budgets, titles and line endings; `--out` and `--from` through links and `..`; earlier labels
  that were cut short or had a byte order mark; and six runs into one folder at once. All were sound.

I had no real switch to try. Below, "the example" is examples/green-fields.site.

### Bugs
**1. Adding two cables by README.md's steps takes live card readers offline, and they stay off after
the last update.**
- Input: in the example, make F7 `cable F7 from=stage to=gate`, and plan it into `fri`. Then answer the
  warning about F7 by adding these, and run with `--from fri --out sat`:

      cable F8 from=core to=gate fiber
      cable F9 from=core to=gate fiber

- Right answer: the gate's two readers stay online, since nothing is unplugged and F7 is whole. At
  worst, README.md allows a drop "between one switch's update and the next", which pasting them in
  quick succession keeps short.
- What it did: it lists four plugs and three updates, and no warning. `sat/updates/gate.cfg` has
  `switchport trunk allowed vlan remove 20` for F7's port. Updates are step 4, and F8 and F9 aren't
  plugged in until step 5. So with every update in, no connected cable carries payments to the gate,
  until the crew has plugged in both ends of a new one. Pasting quickly doesn't help.

**2. A `was=` that's left in takes another live device when its `count=` goes up.**
- Input: plan the example, and then make these changes, each with `--from` the plan before.
  1. Rename the bar's readers: `device till kind=reader count=10 was=bar-reader`.
  2. Add `device bar-reader-11 kind=reader` to tent gate. It's plugged into gate Gi1/0/3.
  3. Raise `till` to `count=11`.
- Right answer: `plug till-11`, and bar-reader-11 stays. Its line hasn't changed (rule 8). NOTES.md
  says that a `was=` that's left in doesn't act again once another device has the old name, and
  README.md that "another device may take the old name". That's what happens if step 2 adds
  `bar-reader count=11` instead, on a larger switch. The ticket's "NAME-2 was OLD-2" could be read the
  other way, but the two cases should agree.
- What it did: it has the crew carry the gate's trading reader to the bar, and plug in another.

      move till-11 from gate Gi1/0/3 to bar-2 Gi1/0/5
      plug bar-reader-11 into gate Gi1/0/3

- Likewise: rename `spare` with `cider was=spare`, add `spare count=2` in another tent the next day,
  and then give `cider` a `count=2`. Both live spares are moved.

### Questions for the owner
README.md or NOTES.md names or implies each of these gaps. I saw each happen, and each could hurt.
1. **Should swapping two names back work, or at least warn?** The ticket says that renaming alone never
   interrupts a device, and rule 11 adds an exception. Plan a reader `a` and a phone `b` in one tent.
   Swap their names with `b was=a` and `a was=b`, and the next day swap them back the same way. Unless
   you've deleted their rows in `renames-done.csv`, the only change listed is one `update`. It puts the
   live reader on the office network and the phone on payments, without a word.
2. **Is it all right that an old `was=` comes back to life when its record is lost?** With
   `cider was=spare` and a newer `spare`, take cider's line out for a day and put it back: the live
   `spare` is moved as `cider`. The same happens if only `labels.csv` and `switches/` are copied, without
   `renames-done.csv` and the hidden list of files.
3. **Should the report say when an update takes a network off a cable that's in use?** For now, you
   only find out by comparing two reports' cable tables. Bug 1 is the worst case that I found.
4. **Should the report say when it gave up looking for a safer switch?** It can miss one when the safe
   switches are nearly full, though the tent has room. One tent of 8 switches, with 18% of its ports and
   12% of its power spare, had 1 of 147 readers at risk. Two `switch=` lines made them all safe. The risk
   is reported, but reads as if only a cable could cure it.
5. **Should these be under `Changes:`?** A device that goes from one booth to another and keeps its
   `switch=` gives "No changes", though its lead has to be laid again. And when one end of a cable moves,
   the other end's label changes too, but no line says to replace it.
