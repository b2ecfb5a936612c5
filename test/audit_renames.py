#!/usr/bin/env python3
"""Audits festivals whose devices are renamed day after day, with each day's was= left in."""
import os
import random
import subprocess
from pathlib import Path

from audit import audit
from check_changes import doubts
from festivals import branching
from next_day import next_day

ALL = 10 ** 6


def settle_doubts(site, earlier):
    """Each has to be refused, and is then settled as the message says."""
    for name in doubts(earlier, site):
        Path("site").write_text(site.text())
        run = subprocess.run([os.environ["PROGRAM"], "site", "--from", "plan"],
                             capture_output=True, text=True)
        assert run.returncode == 1 and f"device {name} may or may not be" in run.stderr
        site.devices[name] = site.devices[name]._replace(was=None)
    return site


for seed in range(15):
    print("seed", seed)
    rng = random.Random(seed)
    built = audit(branching(rng, rng.randint(4, 6), 3, rng.randrange(6)), try_dropping=False)
    for count, renames in (0, ALL), (0, 0), (20, 20), (0, 20), (20, 0), (0, 0):
        site = settle_doubts(next_day(built, rng, count, renames), built)
        built = audit(site, try_dropping=False, earlier=built, is_only_renamed=count == 0)

print("every device of a very large festival")
built = audit(branching(random.Random(1), 360, 30, 180), try_dropping=False)
site = next_day(built, random.Random(1), 0, ALL)
audit(site, try_dropping=False, earlier=built, is_only_renamed=True)
