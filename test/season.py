#!/usr/bin/env python3
"""Runs a made-up county's whole season through the built program, $PROGRAM.

usage: season.py [STORMS]
"""
import datetime
import os
import random
import subprocess
import sys
import time

SHEDS, TRUCKS = 10, 60
STORMS = int(sys.argv[1]) if len(sys.argv) > 1 else 40


def season(survey_every):
    """Returns honest records, and the pounds that each place really holds after them."""
    rng = random.Random(survey_every)
    clock = datetime.datetime(2026, 11, 1)
    held = {f"shed{n}": 2_000_000 for n in range(SHEDS)} | {f"truck{n}": 0 for n in range(TRUCKS)}
    bucket = [rng.randrange(2500, 3500) for _ in range(SHEDS)]
    lines = [f"shed shed{n} capacity 3000t" for n in range(SHEDS)]
    lines += [f"truck truck{n} capacity 14t" for n in range(TRUCKS)]
    lines += [f"loader loader{n} bucket 1..2t" for n in range(SHEDS)]
    lines += [f"route route{n} from shed{n % SHEDS} needs 25t" for n in range(TRUCKS)]

    def record(words):
        nonlocal clock
        clock += datetime.timedelta(minutes=1)
        lines.append(f"{clock:%Y-%m-%d %H:%M} {words}")

    def rough(value, percent):
        return f"{value * (1 + rng.uniform(-0.8, 0.8) * percent / 100):.3f}"

    for storm in range(STORMS):
        for shed in list(held)[:SHEDS]:
            if storm % survey_every == 0:
                record(f"survey {shed} {rough(held[shed], 10)}lb±10%")
            while held[shed] < 2_000_000:
                pounds = rng.randrange(44_000, 52_000)
                held[shed] += pounds
                record(f"delivery {shed} {pounds + rng.randrange(-40, 41)}lb±40lb")
        for trip in range(3):
            for number in range(TRUCKS):
                depot = number % SHEDS if rng.random() < 0.9 else rng.randrange(SHEDS)
                shed, truck = f"shed{depot}", f"truck{number}"
                pounds = rng.randrange(18_000, 24_000) - held[truck]
                ticket = f" {pounds}lb±40lb" if rng.random() < 0.05 else ""
                count = f"{rough(pounds / bucket[depot], 8)}±8% buckets by loader{depot}"
                record(f"load {shed} {truck} {count}{ticket}")
                spread = rng.randrange(12_000, 18_000)
                record(f"spread {truck} {rough(spread, 5)}lb±5%")
                held[shed] -= pounds
                held[truck] += pounds - spread
                if trip == 2 and rng.random() < 0.7:
                    record(f"unload {truck} {shed} all")
                    held[shed] += held[truck]
                    held[truck] = 0
    return lines, held


def run(title, lines, exit_code, *options):
    started = time.monotonic()
    command = [os.environ["PROGRAM"], *options]
    done = subprocess.run(command, input="\n".join(lines), capture_output=True, encoding="utf-8")
    print(f"{title}: {len(lines)} records in {time.monotonic() - started:.1f} s")
    assert done.returncode == exit_code, (done.returncode, done.stderr)
    return done.stdout


def expect_truth(report, held):
    rows = [row.replace(",", "").split() for row in report.splitlines() if row.endswith(" t")]
    figures = {row[0]: (float(row[1]), float(row[3])) for row in rows if row[0] in held}
    for place, pounds in held.items():
        low, high = figures[place]
        assert low <= pounds / 2000 <= high, (place, low, pounds, high)


def with_wrong_surveys(lines, positions):
    """Adds two surveys that disagree, just after the record at each position."""
    extra = []
    for position in positions:
        minute = " ".join(lines[position].split()[:2])
        extra += [f"{minute}:10 survey shed3 0..2000t", f"{minute}:20 survey shed3 2900t±1%"]
    return lines + extra


for title, survey_every in [("surveyed often", 4), ("surveyed once", STORMS)]:
    lines, held = season(survey_every)
    expect_truth(run(title, lines, 0), held)

lines, held = season(4)
routes = [line for line in lines if line.startswith("route ")]
loaded = [line for line in lines if line not in routes]
loaded += [f"{route} with truck{number}" for number, route in enumerate(routes)]
before = run("no route names a truck", lines, 0).split("\n\n")
after = run("every route names a truck", loaded, 0).split("\n\n")
changed = [new for old, new in zip(before, after, strict=True) if old != new]
assert len(changed) == 1 and changed[0].count(" truck") == TRUCKS, changed

wrong = "2099-01-01 00:00 survey shed3 2900t±1%"
assert wrong in run("one wrong survey", lines + [wrong], 1)
mistyped = [line for line in lines if " delivery " in line][100]
heavy = mistyped.replace("lb±", "00lb±")
with_heavy = [heavy if line == mistyped else line for line in lines]
assert heavy in run("one mistyped delivery", with_heavy, 1)
wrong_buckets = [line.replace("bucket 1..2t", "bucket 0.5..0.6t") for line in lines]
run("every bucket wrong", wrong_buckets, 1)
run("no deliveries", [line for line in lines if " delivery " not in line], 1)

assert "disputed" not in run("thousands of breaks", wrong_buckets, 1, "--recover")
dated = [position for position, line in enumerate(lines) if line[0].isdigit()]
for title, step in [("100 breaks", len(dated) // 100), ("100 early breaks", 1)]:
    report = run(title, with_wrong_surveys(lines, dated[::step][:100]), 1, "--recover", "--all")
    assert len({row for row in report.splitlines() if "2900t" in row}) == 100
    expect_truth(report, held)
