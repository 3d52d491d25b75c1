// How `find` points out unknown names, and the hints that it gives for them.
import server/scenarios { CommandResult, run_command }
import ../main { with_pack }
import ./samples { demo, gauzes, mixed }

test "find points out unknown names, and exits with 1 if nothing is close" with scenarios {
  expected = """
    On the bench: 2 pieces
    In no recipe, so check the spelling: 2 x Kely clamp
      Did you mean: Kelly clamp

    Checked 0 of 5 recipes, and found none within 1 difference.

    """
  with_pack(demo, () => {
    expect run_command("find trays -d 1", input: "2 x Kely clamp")
      == CommandResult { exit_code: 1, stdout: expected }
  })
}

test "a misspelled name gets a hint, and still counts as unknown" with scenarios {
  bench = "Needle holder\n4 x Mosqito clmp\nMayo scissors\n"
  expected = """
    On the bench: 6 pieces
    In no recipe, so check the spelling: 4 x Mosqito clmp
      Did you mean: Mosquito clamp

    Checked 0 of 4 recipes, and found none within 6 differences.

    """
  with_pack(mixed, () => {
    expect run_command("find trays", input: bench)
      == CommandResult { exit_code: 1, stdout: expected }
  })
}

test "a hint gives each main name once, and a short name is allowed one edit" with scenarios {
  bench = "Needle holder\nMayo scissors\n3 x Snap\nSnip\nSnug\nSU2709\n"
  expected = """
    On the bench: 8 pieces
    In no recipe, so check the spelling: 1 x Snip
      Did you mean: Mosquito clamp
    In no recipe, so check the spelling: 1 x Snug
    In no recipe, so check the spelling: 1 x SU2709
      Did you mean: Mosquito clamp

    TIE: 2 recipes with 4 differences each
      Suture (ER)
        remove 1 x SU2709
        remove 1 x Snug
        remove 1 x Snip
        add    1 x Mosquito clamp
      Suture (Ward)
        remove 1 x SU2709
        remove 1 x Snug
        remove 1 x Snip
        add    1 x Mosquito clamp

    Checked 2 of 4 recipes, and found 2 within 4 differences.

    """
  with_pack(mixed, () => {
    expect run_command("find trays -d 4", input: bench) == CommandResult { stdout: expected }
  })
}

test "only the closest names are hinted, and only five of them" with scenarios {
  bench = "Hegar 3\nHegar 4\nHegar 5\nHegar 6\nHegar 7\nHegar\nH\u{e9}gar 9\n"
  expected = """
    On the bench: 7 pieces
    In no recipe, so check the spelling: 1 x Hegar
      Did you mean: Hegar 3
      Did you mean: Hegar 4
      Did you mean: Hegar 5
      Did you mean: Hegar 6
      Did you mean: Hegar 7
      and 2 more
    In no recipe, so check the spelling: 1 x Hégar 9
      Did you mean: Hegar 9

    4 differences
      Dilation
        remove 1 x Hégar 9
        remove 1 x Hegar
        add    1 x Hegar 9
        add    1 x Hegar 8

    Checked 1 of 4 recipes, and found 1 within 4 differences.

    """
  with_pack(mixed, () => {
    expect run_command("find trays -d 4", input: bench) == CommandResult { stdout: expected }
  })
}

test "a count with no x gets a hint that keeps it, and is still an unknown name" with scenarios {
  bench = "Needle holder\nAdson forceps\n4 Mosquito clamp\n2 x Towel clip\nIris scissors\n"
  expected = """
    On the bench: 6 pieces
    In no recipe, so check the spelling: 1 x 4 Mosquito clamp
      Did you mean: Mosquito clamp
      For a quantity, write: 4 x Mosquito clamp

    4 differences
      Skin Biopsy
        remove 1 x 4 Mosquito clamp
        add    1 x Skin hook
        add    2 x Mosquito clamp

    5 differences
      Suture (Plastics)
        remove 1 x 4 Mosquito clamp
        add    4 x Mosquito clamp

    Checked 2 of 5 recipes, and found 2 within 6 differences.

    """
  with_pack(gauzes, () => {
    expect run_command("find trays", input: bench) == CommandResult { stdout: expected }
  })
}

test "a count may be on either side of any known name, but has to be valid" with scenarios {
  bench = "snap 4\n12 Towel clip\n0 Probe\nSkin hook x 2\n2 40117\n3 Skin hok\n"
  expected = """
    On the bench: 6 pieces
    In no recipe, so check the spelling: 1 x snap 4
      Did you mean: Mosquito clamp
      For a quantity, write: 4 x Mosquito clamp
    In no recipe, so check the spelling: 1 x 12 Towel clip
      For a quantity, write: 12 x Towel clip
    In no recipe, so check the spelling: 1 x 0 Probe
      Did you mean: Probe
    In no recipe, so check the spelling: 1 x Skin hook x 2
    In no recipe, so check the spelling: 1 x 2 40117
      Did you mean: Bone saw
      For a quantity, write: 2 x Bone saw
    In no recipe, so check the spelling: 1 x 3 Skin hok

    Checked 0 of 5 recipes, and found none within 2 differences.

    """
  with_pack(gauzes, () => {
    expect run_command("find trays -d 2", input: bench)
      == CommandResult { exit_code: 1, stdout: expected }
  })
}

test "a slip in a name that looks like a quantity gets a hint, and still counts as ten"
    with scenarios {
  expected = """
    On the bench: 21 pieces
    In no recipe, so check the spelling: 10 x 10 gauze
      For one piece, write: 1 x 10 x 10 gauze
    In no recipe, so check the spelling: 10 x 10 gauz
      For one piece, write: 1 x 10 x 10 gauze

    Checked 0 of 5 recipes, and found none within 6 differences.

    """
  with_pack(gauzes, () => {
    expect run_command("find trays", input: "10 × 10 gauze\nProbe\n10 x 10 gauz\n")
      == CommandResult { exit_code: 1, stdout: expected }
  })
}

test "a whole line is compared as it was typed, and not with its name's total" with scenarios {
  bench = "3 x 3 gauze\n3 x 3 gauze\n2 x Prob\n1 x 4 x 4 gauz\n8 x 8 sponge\n"
  expected = """
    On the bench: 17 pieces
    In no recipe, so check the spelling: 6 x 3 gauze
      For one piece, write: 1 x 2 x 2 gauze
      For one piece, write: 1 x 4 x 4 gauze
    In no recipe, so check the spelling: 2 x Prob
      Did you mean: Probe
    In no recipe, so check the spelling: 1 x 4 x 4 gauz
      Did you mean: 4 x 4 gauze
    In no recipe, so check the spelling: 8 x 8 sponge

    Checked 0 of 5 recipes, and found none within 2 differences.

    """
  with_pack(gauzes, () => {
    expect run_command("find trays -d 2", input: bench)
      == CommandResult { exit_code: 1, stdout: expected }
  })
}

test "only the first 100 unknown names get hints, and the rest are still counted" with scenarios {
  codes = List.filled_by(99, at => "Q{at + 1}")
  bench = "40117\n{codes.join("\n")}\nQ1\nProb\n4 Snap\nProbe\n"
  expected = "On the bench: 104 pieces\nIn no recipe: 1 x Bone saw\n"
    + "In no recipe, so check the spelling: 2 x Q1\n"
    + codes[1..].map(code => "In no recipe, so check the spelling: 1 x {code}\n").join("")
    + """
      In no recipe, so check the spelling: 1 x Prob
        Did you mean: Probe
      In no recipe, so check the spelling: 1 x 4 Snap
      No hints after the first 100 unknown names.

      Checked 0 of 5 recipes, and found none within 6 differences.

      """
  with_pack(gauzes, () => {
    expect run_command("find trays", input: bench)
      == CommandResult { exit_code: 1, stdout: expected }
  })
}
