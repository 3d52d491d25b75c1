#!/usr/bin/env python3
"""Times the built program, $PROGRAM, with 100,000 known names and the wrong file as its bench."""
from pathlib import Path

from timing import pack, run

ROW_COUNT = 175_000
KINDS = ["Mayo scissors curved", "Kelly clamp straight", "Adson forceps toothed", "Bone saw"]
LAST_LINE = "No hints after the first 100 unknown names."


def check(bench, *options):
    """All of the bench's lines are different unknown names."""
    found, seconds = run("find", "trays", bench, *options)
    _, *opening, last = found.stdout.partition("\n\n")[0].splitlines()
    pointed_out = [line for line in opening if line.startswith("In no recipe, so check")]
    assert (found.returncode, last) == (1, LAST_LINE), (found.returncode, last, found.stderr)
    assert len(pointed_out) == len(Path(bench).read_bytes().splitlines())
    print(f"{' '.join([bench, *options])}: {1000 * seconds:.0f} ms")
    assert seconds < 5, "find should answer within a few seconds"


def main():
    instruments = [f"{kind} {size} cm" for size in range(1000) for kind in KINDS]
    names = [(f"Maker{maker} {main}", main) for maker in range(24) for main in instruments]
    used = (instruments[at * 7 % len(instruments)] for at in range(ROW_COUNT))
    pack([(f"Set {at // 5}", instrument, 1) for at, instrument in enumerate(used)], names)

    Path("slips.txt").write_text("".join(f"2 x {name}s\n" for name, _ in names), encoding="utf-8")
    for bench in ["recipes.csv", "names.csv", "slips.txt"]:
        check(bench)
        check(bench, "-d", "7")  # This is more than the index allows for.


main()
