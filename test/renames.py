#!/usr/bin/env python3
"""Audits festivals whose devices are renamed day after day, with each day's was= left in."""
import random

from audit import audit
from changes import audit_only_renamed
from festivals import branching
from next_day import next_day

ALL = 10 ** 6

for seed in range(15):
    print("seed", seed)
    rng = random.Random(seed)
    built = audit(branching(rng, rng.randint(4, 6), 3, rng.randrange(6)), try_dropping=False)
    for count, renames in (0, ALL), (0, 0), (20, 20), (0, 20), (20, 0), (0, 0):
        built = audit(next_day(built, rng, count, renames), try_dropping=False, earlier=built)
        if count == 0:
            audit_only_renamed(built)

print("every device of a very large festival")
built = audit(branching(random.Random(1), 360, 30, 180), try_dropping=False)
site = next_day(built, random.Random(1), 0, ALL)
audit_only_renamed(audit(site, try_dropping=False, earlier=built))
