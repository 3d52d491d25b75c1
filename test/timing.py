"""What the scripts that time the built program, $PROGRAM, on many names have in common."""
import csv
import os
import resource
import subprocess


def run(*arguments, typed=""):
    """Returns how the program ended, and its CPU seconds, which a busy machine affects least."""
    before = sum(resource.getrusage(resource.RUSAGE_CHILDREN)[:2])
    command = [os.environ["PROGRAM"], *arguments]
    result = subprocess.run(command, input=typed, capture_output=True, encoding="utf-8", timeout=40)
    return result, sum(resource.getrusage(resource.RUSAGE_CHILDREN)[:2]) - before


def write_csv(name, header, rows):
    with open(name, "w", encoding="utf-8", newline="") as file:
        csv.writer(file, lineterminator="\n").writerows([header, *rows])


def pack(recipe_rows, name_rows):
    """Writes recipes.csv and names.csv, and packs them into the file trays."""
    write_csv("recipes.csv", ["recipe", "instrument", "quantity"], recipe_rows)
    write_csv("names.csv", ["name", "instrument"], name_rows)
    packed, _ = run("pack", "recipes.csv", "-o", "trays", "--names", "names.csv")
    assert packed.returncode == 0, packed
