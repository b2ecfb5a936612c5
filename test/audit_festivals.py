#!/usr/bin/env python3
"""Audits generated festivals. Some are then changed, and planned again with --from."""
import random

from audit import audit
from festivals import branching, ring
from next_day import next_day

for seed in range(100):
    print("seed", seed)
    rng = random.Random(seed)
    audit(branching(rng, rng.randint(4, 12), 3, rng.randrange(8), is_managed=seed % 3 != 0))

# The longest way round a ring of 40 just fits, and so does the shortest way across one of 79.
for count in 40, 41, 60, 79:
    print("a ring of", count)
    audit(ring(random.Random(count), count))

for seed in range(25):
    print("changes, seed", seed)
    rng = random.Random(seed)
    site = branching(rng, rng.randint(4, 8), rng.choice([3, 3, 25]), rng.randrange(6))
    built = audit(site, try_dropping=False)
    for count in 0, 2, 10, 40:
        built = audit(next_day(built, rng, count), try_dropping=count == 10, earlier=built)

print("a very large festival, and a change to it")
built = audit(branching(random.Random(1), 360, 30, 180), try_dropping=False)
audit(next_day(built, random.Random(1), 500), try_dropping=False, earlier=built)
