// What `pack` makes of its recipes, and which of them it refuses.
import server/scenarios { CommandResult, read_file_bytes, run_command, write_file }
import ../packs
import ../main { all_files, refusal, with_pack, with_tool }
import ./samples { minor }

test "pack writes a pack, and says what's in it" with scenarios {
  with_tool(() => {
    expect run_command("pack recipes.csv -o trays") == CommandResult {
      stderr: "Packed 5 recipes and 11 instruments, indexed for up to 6 differences.\n",
    }

    file = read_file_bytes("trays") else panic("no pack was written")
    expect packs.open(file).recipe(0).name == "Minor Basic"
  })
}

test "pack refuses bad recipes, and writes nothing" with scenarios {
  with_tool(() => {
    write_file("blank.csv", "recipe,instrument,quantity\nMinor,Saw,1\nMinor,,1\n")
    write_file("empty.csv", "recipe,instrument,quantity\n")
    expect run_command("pack blank.csv -o trays") == refusal("blank.csv: line 3: a name is blank")
    expect run_command("pack empty.csv -o trays") == refusal("empty.csv: it has no recipes")
    expect run_command("pack lost.csv -o trays") == refusal("lost.csv: no such file or folder")
    expect run_command("pack recipes.csv -o trays -d -1").exit_code == 2
    expect read_file_bytes("trays") is none
  })
}

test "a cell that spans lines is refused where it begins, and the old pack stays" with scenarios {
  ditto_marks = """
    recipe,instrument,quantity,notes
    Minor,Probe,1,inspect
    Minor,Kelly clamp,2,"
    Minor,Bone saw,1,"
    Minor,Towel clip,4,

    """
  inches = "recipe,instrument,quantity\r\nMinor,Probe,1\r\n\r\nMinor,\"Kelly clamp,2\r\n"
    + "Minor,Bone saw,1\r\nMinor,Mayo scissors 6\",1\r\n"
  note = "recipe,instrument,quantity,notes\nMinor,Probe,1,\"check the tip\rbefore use\"\n"
    + "Minor,Bone saw,1,\n"
  reason = "a cell spans lines. Look for a stray quote, or put the cell on one line"
  expected = """
    On the bench: 7 pieces

    1 difference
      Minor
        add    1 x Bone saw

    Checked 1 of 1 recipe, and found 1 within 6 differences.

    """
  with_pack(minor, () => {
    before = all_files()
    for (text, line) in [(ditto_marks, 3), (inches, 4), (note, 2)] {
      write_file("bad.csv", text)
      expect run_command("pack bad.csv -o trays") == refusal("bad.csv: line {line}: {reason}")
      scenarios.remove_file("bad.csv")
      expect all_files() == before
    }

    expect run_command("find trays", input: "Probe\n2 x Kelly clamp\n4 x Towel clip\n")
      == CommandResult { stdout: expected }
  })
}

test "a zero-width space doesn't split a recipe in two, or hide an instrument" with scenarios {
  expected = """
    On the bench: 4 pieces

    1 difference
      Minor
        add    1 x Saw

    Checked 1 of 1 recipe, and found 1 within 6 differences.

    """
  with_tool(() => {
    write_file("pasted.csv", "recipe,instrument,quantity\nMinor,Clamp,4\nMinor\u{200b},Saw,1\n")
    expect run_command("pack pasted.csv -o trays").exit_code == 0
    for bench in ["4 x Clamp", "4 x Clamp\u{200b}", "Clamp\n\u{feff}3 x Clamp"] {
      expect run_command("find trays", input: bench) == CommandResult { stdout: expected }
    }
  })
}
