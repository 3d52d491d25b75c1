#!/usr/bin/env python3
"""Runs the built program, $PROGRAM, on a made-up hospital's recipes, in the current folder.

Each report is compared with a plain search of every recipe. An argument sets how many recipes.
"""
import itertools
import os
import random
import re
import statistics
import subprocess
import sys
import time
from collections import Counter

RECIPE_COUNT = int(sys.argv[1]) if len(sys.argv) > 1 else 5000
BENCH_COUNT = 100
LIMIT = 6

rng = random.Random(1)
instruments = [f"Instrument {number}" for number in range(4000)]
# A few instruments are in most trays, and most are in few.
popularity = list(itertools.accumulate(1 / (rank + 1) for rank in range(len(instruments))))


def pick(count):
    return rng.choices(instruments, cum_weights=popularity, k=count)


def disturbed(tray, mishaps):
    pieces = list(tray.elements())
    for mishap in rng.choices(["lose", "gain", "swap"], k=mishaps):
        if mishap != "gain" and len(pieces) > 1:
            pieces.pop(rng.randrange(len(pieces)))
        if mishap != "lose":
            pieces += pick(1)
    return Counter(pieces)


def make_recipes():
    """Recipes come in families, as when several surgeons each have a version of one set."""
    trays = []
    while len(trays) < RECIPE_COUNT:
        names = pick(rng.randint(2, 80))
        base = Counter({name: rng.choice([1, 1, 1, 2, 2, 4, 6]) for name in names})
        trays += [disturbed(base, rng.randint(0, 4)) for _ in range(rng.randint(1, 6))]
    return {f"Set {number}": tray for number, tray in enumerate(trays[:RECIPE_COUNT])}


def differences(bench, recipe):
    shared = sum(min(bench[name], recipe[name]) for name in bench.keys() & recipe.keys())
    return sum(bench.values()) + sum(recipe.values()) - 2 * shared


def run(arguments, typed="", exit_code=0, stderr=""):
    """Returns what the program printed, and how many milliseconds it took."""
    start = time.perf_counter()
    command = [os.environ["PROGRAM"], *arguments]
    result = subprocess.run(command, input=typed, capture_output=True, text=True)
    assert (result.returncode, result.stderr) == (exit_code, stderr), result
    return result.stdout, 1000 * (time.perf_counter() - start)


def follow(report, bench):
    """Returns each recipe that's shown, its heading, and the bench after its changes."""
    shown = []
    _, _, after_opening = report.partition("\n\n")
    for line in after_opening.splitlines():
        if change := re.fullmatch(r"    (add|remove) +(\d+) x (.+)", line):
            _, _, tray = shown[-1]
            tray[change[3]] += int(change[2]) * (1 if change[1] == "add" else -1)
            assert tray[change[3]] >= 0, report
        elif line.startswith("  "):
            shown.append((line.strip(), heading, bench.copy()))
        else:
            heading = line
    return shown


def heading_for(tied, distance):
    gap = f"{distance:,} difference{'' if distance == 1 else 's'}"
    if tied == 1:
        return gap if distance else "Exact match"
    return f"TIE: {tied:,} recipes " + (f"with {gap} each" if distance else "match exactly")


def bench_text(bench):
    return "".join(f"{count} x {name}\n" for name, count in bench.items())


def check_search(recipes, bench, limit):
    """Returns how many recipes the program checked, and how many milliseconds it took."""
    distances = {name: differences(bench, recipe) for name, recipe in recipes.items()}
    close = sorted((distance, name) for name, distance in distances.items() if distance <= limit)
    equally_close = Counter(distances.values())
    report, elapsed = run(["find", "trays", "-d", str(limit)], bench_text(bench), 0 if close else 1)

    shown = follow(report, bench)
    assert [name for name, _, _ in shown] == [name for _, name in close], report
    for name, heading, tray in shown:
        assert +tray == recipes[name], report
        assert heading == heading_for(equally_close[distances[name]], distances[name]), report
    return int(re.search(r"Checked ([\d,]+)", report)[1].replace(",", "")), elapsed


def check_top(recipes, bench, limit, top):
    """Compares the report with the full one, and returns how many milliseconds it took."""
    distances = (differences(bench, recipe) for recipe in recipes.values())
    close = sorted(distance for distance in distances if distance <= limit)
    listed = [distance for distance in close if distance <= close[:top][-1]]
    left_out = len(close) - len(listed)
    arguments = ["find", "trays", "-d", str(limit)]
    full, _ = run(arguments, bench_text(bench))
    opening, *groups, summary = full.split("\n\n")
    expected = "\n\n".join([opening, *groups[: len(set(listed))], summary])
    if left_out:
        expected += f"Not shown: {left_out:,} recipe{'' if left_out == 1 else 's'}.\n"

    report, elapsed = run([*arguments, "--top", str(top)], bench_text(bench))
    assert report == expected, report
    return elapsed


def main():
    recipes = make_recipes()
    with open("recipes.csv", "w") as file:
        file.write("recipe,instrument,quantity\n")
        for name, tray in recipes.items():
            file.writelines(f"{name},{instrument},{count}\n" for instrument, count in tray.items())

    counts = f"{len(recipes):,} recipes and {len(set().union(*recipes.values())):,} instruments"
    summary = f"Packed {counts}, indexed for up to {LIMIT} differences.\n"
    _, elapsed = run(["pack", "recipes.csv", "-o", "trays", "-d", str(LIMIT)], stderr=summary)
    sizes = f"{os.path.getsize('recipes.csv'):,} bytes into {os.path.getsize('trays'):,}"
    print(f"pack: {elapsed:.0f} ms, {sizes}")

    washed = rng.sample(list(recipes.values()), BENCH_COUNT)
    benches = [disturbed(tray, rng.randint(0, 5)) for tray in washed]
    checked, times = zip(*(check_search(recipes, bench, LIMIT) for bench in benches))
    print(f"find: {statistics.median(times):.1f} ms")
    typical, mean = statistics.median(checked), statistics.mean(checked)
    print(f"recipes checked: median {typical}, mean {mean}, most {max(checked)}")
    # More recipes share the same instruments in a larger run, so each instrument is less rare.
    assert mean <= max(10, RECIPE_COUNT / 500), "a search should check only a handful of recipes"

    _, elapsed = check_search(recipes, benches[0], 1_000_000)
    print(f"find, showing every recipe: {elapsed:.0f} ms")
    for top in [1, 100, RECIPE_COUNT]:
        elapsed = check_top(recipes, benches[0], 1_000_000, top)
        print(f"find, showing the top {top:,} of them: {elapsed:.0f} ms")


main()
