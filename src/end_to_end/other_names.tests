// What `pack --names` does to the recipes and the bench.
import server/scenarios { CommandResult, run_command, write_file }
import ../main { all_files, refusal, with_pack }
import ./samples { mixed }

test "any of an instrument's names will do, in recipes and on the bench" with scenarios {
  bench = "Needle driver\n2 x snap\nSU2702\nMosquito clamp\nMayo scissors\n"
  expected = """
    On the bench: 6 pieces

    TIE: 2 recipes match exactly
      Suture (ER)
      Suture (Ward)

    5 differences
      Biopsy
        remove 1 x Mayo scissors
        remove 2 x Mosquito clamp
        add    1 x Skin hook
        add    1 x Adson forceps

    Checked 3 of 4 recipes, and found 3 within 6 differences.

    """
  with_pack(mixed, () => {
    expect run_command("find trays", input: bench) == CommandResult { stdout: expected }
  })
}

test "an instrument that's only in the names file is removed, by its main name" with scenarios {
  bench = "Needle holder\nSU2702\nSU2703\n1 x 2 Adson\nSkin hook\n40117\nBONE SAW\n"
  expected = """
    On the bench: 7 pieces
    In no recipe: 2 x Bone saw

    2 differences
      Biopsy
        remove 2 x Bone saw

    Checked 1 of 4 recipes, and found 1 within 2 differences.

    """
  with_pack(mixed, () => {
    expect run_command("find trays -d 2", input: bench) == CommandResult { stdout: expected }
  })
}

test "a name for two instruments is refused, and the old pack stays" with scenarios {
  twice = "name,instrument\nSnap,Mosquito clamp\nSU2702,Mosquito clamp\n"
    + "SNAP,Kelly clamp\nSU2702,Skin hook\n"
  with_pack(mixed, () => {
    write_file("twice.csv", twice)
    write_file("chain.csv", "name,instrument\nHemostat,Snap\nSnap,Mosquito clamp\n")
    before = all_files()
    expect run_command("pack recipes.csv -o trays --names twice.csv")
      == refusal(`twice.csv: line 4: "SNAP" would stand for two instruments`)
    expect run_command("pack recipes.csv -o trays --names chain.csv")
      == refusal(`chain.csv: line 3: "Snap" would stand for two instruments`)
    expect run_command("pack recipes.csv -o trays --names lost.csv")
      == refusal("lost.csv: no such file or folder")
    expect all_files() == before
  })
}
