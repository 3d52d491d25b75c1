// Which recipes `find --top` lists, and which it only counts.
import server/scenarios { CommandResult, run_command, write_file }
import ../main { with_pack, with_tool }
import ./samples { Sample, demo, demo_bench, snap_and_saw }

test "--top lists the closest recipe, and counts the rest" with scenarios {
  expected = """
    On the bench: 8 pieces

    2 differences
      Skin Biopsy
        remove 1 x Mosquito clamp
        add    1 x Iris scissors

    Checked 3 of 5 recipes, and found 3 within 6 differences.
    Not shown: 2 recipes.

    """
  with_pack(demo, () => {
    expect run_command("find trays --top 1", input: demo_bench)
      == CommandResult { stdout: expected }
  })
}

test "--top lists a whole tie, whether N ends with it or inside it" with scenarios {
  top = each(2, 3)
  expected = """
    On the bench: 8 pieces

    2 differences
      Skin Biopsy
        remove 1 x Mosquito clamp
        add    1 x Iris scissors

    TIE: 2 recipes with 3 differences each
      Suture (Plastics)
        remove 1 x Skin hook
        add    1 x Iris scissors
        add    1 x Mosquito clamp
      Suture (Ward)
        remove 1 x Skin hook
        add    1 x Mayo scissors
        add    1 x Mosquito clamp

    Checked 5 of 5 recipes, and found 5 within 20 differences.
    Not shown: 2 recipes.

    """
  with_pack(demo, () => {
    expect run_command("find trays -d 20 --top {top}", input: demo_bench)
      == CommandResult { stdout: expected }
  })
}

test "--top changes nothing if it leaves nothing out" with scenarios {
  top = each(2, 3, 4, Int.max_value())  // Three are found, and the last two of them tie.
  with_pack(demo, () => {
    expect run_command("find trays --top {top}", input: demo_bench)
      == run_command("find trays", input: demo_bench)
  })
}

test "--top 1 shows both of two exact matches, and a large count has commas" with scenarios {
  var csv = "recipe,instrument,quantity\nB,Saw,1\nA,Saw,1\n"
  for number in 0..1000 { csv.add("Set {number},Saw,2\n") }
  expected = """
    On the bench: 1 piece

    TIE: 2 recipes match exactly
      A
      B

    Checked 1,002 of 1,002 recipes, and found 1,002 within 6 differences.
    Not shown: 1,000 recipes.

    """
  with_tool(() => {
    write_file("many.csv", csv)
    expect run_command("pack many.csv -o trays").exit_code == 0
    expect run_command("find trays --top 1", input: "Saw") == CommandResult { stdout: expected }
  })
}

test "--top keeps other names, the opening lines and the exit code" with scenarios {
  suture = "Needle holder\nAdson forceps\n4 x Snap\n2 x Towel clip\nMayo scissors\n"
  exact = """
    On the bench: 9 pieces

    Exact match
      Suture (Ward)

    2 differences
      Suture (Plastics)
        remove 1 x Mayo scissors
        add    1 x Iris scissors

    Checked 3 of 5 recipes, and found 3 within 6 differences.
    Not shown: 1 recipe.

    """
  biopsy =
    "Needle holder\nAdson forceps\n2 x Snap\n2 x Towel clip\nIris scissors\nSkin hok\n40117\n"
  hinted = """
    On the bench: 9 pieces
    In no recipe, so check the spelling: 1 x Skin hok
      Did you mean: Skin hook
    In no recipe: 1 x Bone saw

    3 differences
      Skin Biopsy
        remove 1 x Bone saw
        remove 1 x Skin hok
        add    1 x Skin hook

    Checked 2 of 5 recipes, and found 2 within 4 differences.
    Not shown: 1 recipe.

    """
  nothing = """
    On the bench: 1 piece
    In no recipe: 1 x Bone saw

    Checked 0 of 5 recipes, and found none within 6 differences.

    """
  with_pack(Sample { ..demo, names: snap_and_saw }, () => {
    expect run_command("find trays --top 2", input: suture) == CommandResult { stdout: exact }
    expect run_command("find trays -d 4 --top 1", input: biopsy) == CommandResult { stdout: hinted }
    expect run_command("find trays --top 2", input: "40117\n")
      == CommandResult { exit_code: 1, stdout: nothing }
  })
}
