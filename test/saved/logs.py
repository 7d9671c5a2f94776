"""Prints the log that one of these notebooks was packed from, as in `python3 logs.py micros`.

It's a record of how they were made. Never pack them again, since they stand for the notebooks that
people already have. A new version of the format gets new ones beside them."""
import random
import sys

FIGURES = [
    [], [0], [0, 0.5], [0, 0.66], [0.66], [0, 0.36, 0.74], [0.36], [0, 0.24, 0.5, 0.8], [0.24, 0.8],
    [0, 0.17, 0.33, 0.5, 0.67, 0.83], [0, 0.17, 0.5, 0.67, 0.83],
]


def phrase(rng, time, scale):
    """Any tempo, drift and cycle, with flams, jumps, stumbles and a foot that lags badly."""
    step = [
        [(part, rng.choice("LR"), 2 ** rng.uniform(0, 16), rng.choice([0] * 12 + [1, 1, 3]))
         for part in rng.choice(FIGURES)]
        for _ in range(rng.randint(1, 8))
    ]
    period, hurry = 0.2 * 7 ** rng.random(), rng.choice([0, 0, 0.003, -0.01, 0.02])
    jitter, lag = rng.choice([0, 0.001, 0.004, 0.02]), rng.choice([0, 0.01, 0.03])
    for count in range(rng.choice([2, 16, 40])):
        for part, foot, strength, extra in step[count % len(step)]:
            at = time + scale * (part * period + rng.gauss(0, jitter) + lag * (foot == "L"))
            at += 0.1 * (rng.random() < 0.02)
            for _ in range(1 + extra):
                yield at, foot, min(round(strength * rng.lognormvariate(0, 0.1)), 65535)
                at += rng.choice([0, 0.004, 0.02])
        time += scale * period
        period *= 1 - hurry


def wild(seed, places, count, time=1_772_388_000, scale=1):
    rng, lines = random.Random(seed), []
    while len(lines) < count:
        for time, foot, strength in sorted(phrase(rng, time, scale)):
            lines.append(f"{time:.{places}f},{foot},{strength}")
        time += rng.choice([2, 2, 30, 90_000])
    return lines


def long():
    """A drill that's so even that a whole chapter takes little room, between two wild parts."""
    drill = [
        f"{1_800_000_000 + i // 192 * 60 + i % 192 // 4}.{i % 4 * 25:02},L,9"
        for i in range(1 << 18)
    ]
    return wild(8, 2, 500) + drill + wild(9, 2, 500, time=1_900_000_000)


# Each name has the tolerance that it was packed with, and its lines.
LOGS = {
    "seconds": ("1s", lambda: wild(1, 0, 600, time=1, scale=4)),
    "tenths": ("0s", lambda: wild(2, 1, 1000)),
    "hundredths": ("25ms", lambda: wild(3, 2, 1500)),
    "millis": ("1ms", lambda: wild(4, 3, 3000)),
    "four_places": ("250us", lambda: wild(5, 4, 1500)),
    "five_places": ("12ms", lambda: wild(6, 5, 1500, time=99_990_000_000)),
    "micros": ("0s", lambda: wild(7, 6, 3000)),
    "two_chapters": ("10ms", long),

    # This one is version 2. The first 1,000 lines were packed, and then each 1,000 more were added.
    "grown": ("5ms", lambda: (
        wild(10, 2, 1000)[:1000]
        + wild(11, 4, 1000, time=1_800_000_000)[:1000]
        + wild(12, 3, 1000, time=1_900_000_000)[:1000]
    )),
}

tolerance, lines = LOGS[sys.argv[1]]
print(f"packed with --tolerance {tolerance}", file=sys.stderr)
print("\n".join(lines()))
