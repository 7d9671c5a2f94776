"""A pretend dancer, who practices drills and improvises, and now and then taps with no beat."""
import random

# A beat's figures, as fractions of it, with this dancer's swing and uneven triplets and sixteenths.
FIGURES = [
    [0], [0], [], [0, 0.5], [0, 0.63], [0, 0.63], [0.63], [0, 0.345, 0.68], [0, 0.345, 0.68],
    [0, 0.26, 0.5, 0.765], [0, 0.26, 0.5, 0.765], [0, 0.5, 0.765], [0, 0.26, 0.5],
]
LEFT_LAG = 0.006


def make_beat(rng):
    """Returns each strike's fraction of the beat, foot, strength, and the other foot's delay if
    it lands too."""
    return [
        (part, rng.choice("LR"), rng.uniform(350, 700) if part == 0 else rng.uniform(120, 400),
         rng.choice([0, 0.025]) if rng.random() < 0.03 else None)
        for part in rng.choice(FIGURES)
    ]


def on_a_beat(rng, time, period, jitter):
    step = [make_beat(rng) for _ in range(rng.choice([2, 3, 4, 4, 4, 8]))]
    variation = rng.choice([0, 0.05, 0.05, 1])
    hurry = rng.choice([0, 0, 0.001, 0.003])
    for count in range(rng.choice([8, 16, 32, 32, 64])):
        beat = make_beat(rng) if rng.random() < variation else step[count % len(step)]
        for part, foot, strength, delay in beat:
            at = time + part * period + rng.gauss(0, jitter) + (LEFT_LAG if foot == "L" else 0)
            yield at, foot, strength * rng.lognormvariate(0, 0.1)
            if delay is not None:
                yield at + delay, "R" if foot == "L" else "L", strength * rng.lognormvariate(0, 0.1)
        time += period + rng.gauss(0, jitter / 4)
        period *= 1 - hurry + rng.gauss(0, 0.002)


def with_no_beat(rng, time):
    for _ in range(rng.randrange(1, 40)):
        yield time, rng.choice("LR"), rng.uniform(20, 500)
        time += 0.03 + rng.expovariate(8)


def practice(days, strikes_a_day, jitter=0.008, seed=1):
    """Yields each strike's time in whole ms, foot and strength."""
    rng = random.Random(seed)
    for day in range(days):
        time, count, period = 1_772_388_000 + 86_400 * day + rng.uniform(0, 600), 0, None
        while count < strikes_a_day:
            if period is None or rng.random() < 0.2:
                period = 60 / rng.uniform(85, 160)
            is_free = rng.random() < 0.1
            phrase = with_no_beat(rng, time) if is_free else on_a_beat(rng, time, period, jitter)
            for time, foot, strength in sorted(phrase):
                count += 1
                yield round(1000 * time), foot, round(strength)
            time += rng.uniform(3, 20)


def line(ms, foot, strength):
    return f"{ms // 1000}.{ms % 1000:03},{foot},{strength}\n"
