#!/usr/bin/env python3
"""Times the built program, $PROGRAM, with 100,000 known names and the wrong file as its bench."""
import os
import resource
import subprocess
from pathlib import Path

ROW_COUNT = 175_000
KINDS = ["Mayo scissors curved", "Kelly clamp straight", "Adson forceps toothed", "Bone saw"]
LAST_LINE = "No hints after the first 100 unknown names."


def run(*arguments):
    """Returns how the program ended, and its CPU seconds, which a busy machine affects least."""
    before = sum(resource.getrusage(resource.RUSAGE_CHILDREN)[:2])
    command = [os.environ["PROGRAM"], *arguments]
    result = subprocess.run(command, capture_output=True, encoding="utf-8", timeout=40)
    return result, sum(resource.getrusage(resource.RUSAGE_CHILDREN)[:2]) - before


def write(name, lines):
    Path(name).write_text("".join(f"{line}\n" for line in lines), encoding="utf-8")


def check(bench, *options):
    """All of the bench's lines are different unknown names."""
    found, seconds = run("find", "trays", bench, *options)
    _, *opening, last = found.stdout.partition("\n\n")[0].splitlines()
    pointed_out = [line for line in opening if line.startswith("In no recipe, so check")]
    assert (found.returncode, last) == (1, LAST_LINE), (found.returncode, last, found.stderr)
    assert len(pointed_out) == len(Path(bench).read_bytes().splitlines())
    print(f"{' '.join([bench, *options])}: {1000 * seconds:.0f} ms")
    assert seconds < 5, "find should answer within a few seconds"


def main():
    instruments = [f"{kind} {size} cm" for size in range(1000) for kind in KINDS]
    names = [(f"Maker{maker} {main}", main) for maker in range(24) for main in instruments]
    rows = (f"Set {at // 5},{instruments[at * 7 % len(instruments)]},1" for at in range(ROW_COUNT))
    write("recipes.csv", ["recipe,instrument,quantity", *rows])
    write("names.csv", ["name,instrument", *(f"{name},{main}" for name, main in names)])
    packed, _ = run("pack", "recipes.csv", "-o", "trays", "--names", "names.csv")
    assert packed.returncode == 0, packed

    write("slips.txt", (f"2 x {name}s" for name, _ in names))
    for bench in ["recipes.csv", "names.csv", "slips.txt"]:
        check(bench)
        check(bench, "-d", "7")  # This is more than the index allows for.


main()
