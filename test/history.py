#!/usr/bin/env python3
"""Runs a long practice history through the built program, $PROGRAM, and checks the promises on the
text that comes back. The arguments are the number of days, which is a year by default, and how many
of the last ones are also added one by one to a notebook of the rest."""
import itertools
import os
import subprocess
import sys
import time

sys.dont_write_bytecode = True
import dancer

DAYS = int(sys.argv[1]) if len(sys.argv) > 1 else 365
ADDED_DAYS = int(sys.argv[2]) if len(sys.argv) > 2 else 20
TOLERANCE_MS = 5
os.environ["TZ"] = "UTC0"

# The dancer practices from 18:00 UTC. In this zone, that's in the hour that October repeats.
STUDIO_ZONE = "AAA-7BBB,M3.5.0,M10.5.0"


def run(*arguments, output):
    start = time.monotonic()
    with open(output, "w") as out:
        subprocess.run([os.environ["PROGRAM"], *arguments], stdout=out, check=True)
    print(f"{arguments[0]} took {time.monotonic() - start:.2f} s")


def parse(line):
    seconds, foot, strength = line.split(",")
    whole, decimals = seconds.split(".")
    assert len(decimals) == 3, line
    return int(whole + decimals), foot, int(strength)


def day_of(strike):
    return strike[0] // 86_400_000


daily_logs = []
with open("log.csv", "w") as log, open("early.csv", "w") as early:
    for day, (_, strikes) in enumerate(itertools.groupby(dancer.practice(DAYS, 3000), day_of)):
        text = "".join(dancer.line(*strike) for strike in strikes)
        log.write(text)
        if day < DAYS - ADDED_DAYS:
            early.write(text)
        else:
            daily_logs.append(text)
run("pack", "log.csv", "book.tap", "--tolerance", f"{TOLERANCE_MS}ms", output="packed.txt")
run("restore", "book.tap", output="back.csv")
run("grid", "book.tap", output="grids.txt")
run("pack", "early.csv", "grown.tap", "--tolerance", f"{TOLERANCE_MS}ms", output="packed.txt")
for text in daily_logs[:-1]:
    subprocess.run([os.environ["PROGRAM"], "add", "-", "grown.tap"], input=text.encode(),
                   stdout=subprocess.DEVNULL, check=True)

# The last day comes with the whole log, as it would from a floor that never starts a new one.
run("add", "log.csv", "grown.tap", output="added.txt")
run("restore", "grown.tap", output="grown.csv")
run("days", "grown.tap", output="days.txt")


def check_promises(restored_path):
    count, last_logged, last_restored = 0, -1, -1
    with open("log.csv") as log, open(restored_path) as back:
        assert next(back) == "time,foot,strength\n"
        for line in log:
            logged, foot, strength = parse(line)
            restored, restored_foot, restored_strength = parse(next(back))
            assert restored_foot == foot and abs(restored - logged) <= TOLERANCE_MS, line
            assert 16 * abs(restored_strength - strength) <= strength, line
            is_later = logged > last_logged
            assert restored > last_restored if is_later else restored == last_restored, line
            count, last_logged, last_restored = count + 1, logged, restored
        assert back.read() == ""
    return count


count = check_promises("back.csv")
assert check_promises("grown.csv") == count
last_count = daily_logs[-1].count("\n")
with open("added.txt") as added, open("days.txt") as days:
    assert added.read() == f"added {last_count:,} strikes, skipped {count - last_count:,}\n"
    listed = days.readlines()
assert len(listed) == DAYS + 2 and listed[-1].startswith(f"total  {count:,} strikes, ")
growth = os.path.getsize("grown.tap") / os.path.getsize("book.tap")
print(f"added daily, it's {growth:.4f} times the size")
assert growth <= 1.06

with open("grids.txt") as grids:
    headings = [line for line in grids if line[0].isdigit()]
sizes = [int(heading.split()[2]) for heading in headings]
on_a_beat = sum(size for size, heading in zip(sizes, headings) if "bpm" in heading)
swings = sorted(int(heading[-4:-2]) for heading in headings if "swing" in heading)
bits = 8 * os.path.getsize("book.tap") / count
print(f"{count} strikes, {bits:.2f} bits each, {on_a_beat / count:.0%} on a beat")

# The dancer has a beat for 97% of the strikes, and swings at 63%. Free timing alone takes 10.6 bits.
assert sum(sizes) == count
assert 0.93 < on_a_beat / count < 0.98
assert swings[len(swings) // 2] == 63
assert bits < 7.3

# Local times are compared with the C library's.
os.environ["TZ"] = STUDIO_ZONE
time.tzset()
run("restore", "book.tap", "--local", output="local.csv")
repeat_count = 0
with open("back.csv") as back, open("local.csv") as local:
    assert next(local) == next(back)
    for line in back:
        seconds, decimals, rest = int(line[:10]), line[10:14], line[14:]
        wall = time.localtime(seconds)
        is_repeat = time.localtime(seconds - 3600)[:6] == wall[:6]
        offset = "+07:00" if is_repeat else ""
        assert next(local) == time.strftime("%Y-%m-%d %H:%M:%S", wall) + decimals + offset + rest
        repeat_count += is_repeat
    assert local.read() == ""
assert repeat_count > 0 or DAYS < 365
