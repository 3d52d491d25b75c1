// How `find` reads the bench, what it prints, and what it refuses.
import server/scenarios { CommandResult, read_file_bytes, run_command, write_file }
import ../main { refusal, with_pack, with_tool }
import ./samples { demo, demo_bench, exported, minor }

test "find prints the close recipes, their changes and the ties" with scenarios {
  expected = """
    On the bench: 8 pieces

    2 differences
      Skin Biopsy
        remove 1 x Mosquito clamp
        add    1 x Iris scissors

    TIE: 2 recipes with 3 differences each
      Suture (Plastics)
        remove 1 x Skin hook
        add    1 x Iris scissors
        add    1 x Mosquito clamp
      Suture (Ward)
        remove 1 x Skin hook
        add    1 x Mayo scissors
        add    1 x Mosquito clamp

    Checked 3 of 5 recipes, and found 3 within 6 differences.

    """
  with_pack(demo, () => {
    write_file("bench", demo_bench)
    expect run_command("find trays bench") == CommandResult { stdout: expected }
    expect run_command("find trays", input: demo_bench) == CommandResult { stdout: expected }
  })
}

test "recipes with the same contents tie as exact matches" with scenarios {
  with_tool(() => {
    write_file("twins.csv", "recipe,instrument,quantity\nB,Saw,2\nA,Saw,2\nC,Saw,1\n")
    expect run_command("pack twins.csv -o trays -d 0").exit_code == 0
    expect run_command("find trays", input: "Saw\nSaw").stdout
      .contains("\n\nTIE: 2 recipes match exactly\n  A\n  B\n\n")
    expect run_command("find trays", input: "Saw").stdout.contains("\n\nExact match\n  C\n\n")
  })
}

test "a small recipe is found though it shares nothing with the bench" with scenarios {
  expected = """
    On the bench: 1 piece
    In no recipe, so check the spelling: 1 x Spork

    2 differences
      Single clamp
        remove 1 x Spork
        add    1 x Péan

    Checked 1 of 4 recipes, and found 1 within 2 differences.

    """
  with_pack(exported, () => {
    expect run_command("find trays", input: "Spork\n") == CommandResult { stdout: expected }
  })
}

test "a pasted bench is read, and a limit above the index's checks every recipe" with scenarios {
  bench = "3x KELLY clamp\r1 × pro\u{200b}be\r"
  tie = """
    On the bench: 4 pieces

    TIE: 2 recipes with 1 difference each
      Biopsy
        add    1 x Skin hook
      Minor
        add    1 x Mayo scissors, 6"

    """
  with_pack(exported, () => {
    expect run_command("find trays", input: bench) == CommandResult {
      stdout: "{tie}\nChecked 2 of 4 recipes, and found 2 within 2 differences.\n",
    }

    expect run_command("find trays -d 6 --top 1", input: bench) == CommandResult {
      stdout: "{tie}\nChecked 4 of 4 recipes, and found 4 within 6 differences.\n"
        + "Not shown: 2 recipes.\n",
    }
  })
}

test "8 x 8 gauze that's in no recipe is eight pieces, and 1 x 8 x 8 gauze is one" with scenarios {
  complete = "Probe\n2 x Kelly clamp\nBone saw\n4 x Towel clip\n"
  one = """
    On the bench: 9 pieces
    In no recipe, so check the spelling: 1 x 8 x 8 gauze

    1 difference
      Minor
        remove 1 x 8 x 8 gauze

    Checked 1 of 1 recipe, and found 1 within 6 differences.

    """
  eight = """
    On the bench: 16 pieces
    In no recipe, so check the spelling: 8 x 8 gauze

    8 differences
      Minor
        remove 8 x 8 gauze

    Checked 1 of 1 recipe, and found 1 within 8 differences.

    """
  with_pack(minor, () => {
    expect run_command("find trays", input: "{complete}1 x 8 x 8 gauze\n")
      == CommandResult { stdout: one }
    expect run_command("find trays -d 8", input: "{complete}8 x 8 gauze\n")
      == CommandResult { stdout: eight }
  })
}

test "find refuses a bad bench or a bad pack" with scenarios {
  with_pack(demo, () => {
    expect run_command("find trays", input: "\n") == refusal("bench: it has no instruments")
    expect run_command("find trays lost") == refusal("lost: no such file or folder")
    expect run_command("find trays", input: "Saw\nSaw\u{7}")
      == refusal("bench: line 2: a name has a control character")
    expect run_command("find recipes.csv", input: "Saw")
      == refusal("recipes.csv: it isn't a pack. Make one with `tray pack`")

    file = read_file_bytes("trays") else panic("no pack was written")
    write_file("trays", file[..file.size - 1])
    expect run_command("find trays", input: "Saw")
      == refusal("trays: it's damaged. Make it again with `tray pack`")
  })
}

test "a line with two meanings is refused, with the way to write each" with scenarios {
  reason = "this is one instrument's name, and a quantity of another. "
    + `Write "1 x 2 x 3 handle" for the first, or a line for each piece of the second`
  with_pack(exported, () => {
    expect run_command("find trays", input: "Probe\n\n2 x 3 handle\n")
      == refusal("bench: line 3: {reason}")
  })
}
