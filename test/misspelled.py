#!/usr/bin/env python3
"""Times the built program, $PROGRAM, on 100,000 known names and 20 misspelled lines."""
from timing import pack, run

NAME_COUNT = 100_000
LINE_COUNT = 20
LONG = "P\u00e9an forceps, curved, stainless steel, 12.5 cm, reference"


def check(title, rows, hints):
    """`rows` is the names file, and `hints` has the lines to expect under each misspelled name."""
    pack([(f"Set {at // 50}", name, 1) for at, (name, _) in enumerate(rows)], rows)

    expected = f"On the bench: {LINE_COUNT} pieces"
    for typed, lines in hints.items():
        expected += f"\nIn no recipe, so check the spelling: 1 x {typed}"
        expected += "".join(f"\n  {line}" for line in lines)
    found, seconds = run("find", "trays", typed="\n".join(hints))
    assert (found.returncode, found.stdout.partition("\n\n")[0]) == (1, expected), found
    print(f"{title}: {1000 * seconds:.0f} ms")
    assert seconds < 1, "find should answer within a second"


def main():
    picked = range(0, NAME_COUNT // 2, NAME_COUNT // 2 // LINE_COUNT)
    check(
        "catalog numbers",
        [(f"SU{n:05}", f"Instrument {n:05}") for n in range(NAME_COUNT // 2)],
        {f"SV{n:05}": [f"Did you mean: Instrument {n:05}"] for n in picked},
    )
    check(
        "long names that differ only at the end",
        [(f"{LONG} {n:05}",) * 2 for n in range(NAME_COUNT)],
        {f"xy{LONG} {n:05}": [f"Did you mean: {LONG} {n:05}"] for n in picked},
    )

    names = [f"Hegar {chr(0x4E00 + n // 400)}{chr(0x4E00 + n % 400)}" for n in range(NAME_COUNT)]
    lines = [f"Did you mean: {name}" for name in names[:5]] + [f"and {NAME_COUNT - 5:,} more"]
    check(
        "every name equally close",
        [(name, name) for name in names],
        {f"Hegar {n:02}": lines for n in range(LINE_COUNT)},
    )


main()
