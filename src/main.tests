// These tests run the real main on a simulated machine.
import server/scenarios {
  CommandResult, check_all_or_nothing, check_concurrent, read_file_bytes, run_command, write_file,
}
import ./end_to_end/samples {
  Sample, demo, demo_bench, exported, gauzes, minor, mixed, snap_and_saw,
}
import ./piles { Limit }
import ./wards { Few, Ward }

// Runs the scene on a machine that has the demo's recipes in recipes.csv.
pub fn with_tool(scene: fn()) {
  scenarios.run(main, autostart: false, () => {
    write_file("recipes.csv", demo.recipes)
    scene()
  })
}

// Runs the scene once the sample is in recipes.csv, and has been packed into the file trays.
pub fn with_pack(sample: Sample, scene: fn()) {
  with_tool(() => {
    write_file("recipes.csv", sample.recipes)
    var command = "pack recipes.csv -o trays {sample.options}"
    if sample.names is some(names) {
      write_file("names.csv", names)
      command.add(" --names names.csv")
    }

    expect run_command(command) == CommandResult { stderr: "Packed {sample.summary}.\n" }
    if sample.names is not none { scenarios.remove_file("names.csv") }  // `find` doesn't need it.
    scene()
  })
}

pub fn refusal(message: Str) -> CommandResult {
  CommandResult { exit_code: 2, stderr: "tray: {message}\n" }
}

pub fn all_files() -> Map<Text, List<u8>> {
  scenarios.main_host().edit_disk(disk => copy disk.files)
}

test "find points out unknown names, and exits with 1 if nothing is close" with scenarios {
  expected = """
    On the bench: 2 pieces
    In no recipe, so check the spelling: 2 x Kely clamp
      Did you mean: Kelly clamp

    Checked 0 of 5 recipes, and found none within 1 difference.

    """
  with_pack(demo, () => {
    expect run_command("find trays -d 1", input: "2 x Kely clamp")
      == CommandResult { exit_code: 1, stdout: expected }
  })
}

test "pack and find agree with the model, whichever of them sets the limit" (
  ward: Ward,
  packed_for: Limit,
  asked_for: Limit?,
  top: Few,
) with scenarios {
  limit = (asked_for else packed_for) * ward.scale.factor
  option = if asked_for is none { "" } else { " -d {limit}" }
  close = ward.close_kits(limit).size
  with_tool(() => {
    write_file("ward.csv", ward.csv())
    write_file("names.csv", ward.names_csv())
    names = if ward.names.is_empty() { "" } else { " --names names.csv" }
    packed = run_command("pack ward.csv -o trays -d {packed_for * ward.scale.factor}{names}")
    expect packed.exit_code == 0
    found = run_command("find trays{option}", input: ward.bench())
    checked = found.stdout.cut_text("Checked ").1?.words().first()?.to_int()
      else panic("no count was printed")
    expect close <= checked <= ward.kits().size
    expect found == CommandResult {
      exit_code: if close == 0 { 1 } else { 0 },
      stdout: ward.report(limit, checked),
    }

    expect run_command("find trays{option} --top {top}", input: ward.bench())
      == CommandResult { ..found, stdout: ward.report(limit, checked, top) }
  })
}

test "a misspelled name gets a hint, and still counts as unknown" with scenarios {
  bench = "Needle holder\n4 x Mosqito clmp\nMayo scissors\n"
  expected = """
    On the bench: 6 pieces
    In no recipe, so check the spelling: 4 x Mosqito clmp
      Did you mean: Mosquito clamp

    Checked 0 of 4 recipes, and found none within 6 differences.

    """
  with_pack(mixed, () => {
    expect run_command("find trays", input: bench)
      == CommandResult { exit_code: 1, stdout: expected }
  })
}

test "a hint gives each main name once, and a short name is allowed one edit" with scenarios {
  bench = "Needle holder\nMayo scissors\n3 x Snap\nSnip\nSnug\nSU2709\n"
  expected = """
    On the bench: 8 pieces
    In no recipe, so check the spelling: 1 x Snip
      Did you mean: Mosquito clamp
    In no recipe, so check the spelling: 1 x Snug
    In no recipe, so check the spelling: 1 x SU2709
      Did you mean: Mosquito clamp

    TIE: 2 recipes with 4 differences each
      Suture (ER)
        remove 1 x SU2709
        remove 1 x Snug
        remove 1 x Snip
        add    1 x Mosquito clamp
      Suture (Ward)
        remove 1 x SU2709
        remove 1 x Snug
        remove 1 x Snip
        add    1 x Mosquito clamp

    Checked 2 of 4 recipes, and found 2 within 4 differences.

    """
  with_pack(mixed, () => {
    expect run_command("find trays -d 4", input: bench) == CommandResult { stdout: expected }
  })
}

test "only the closest names are hinted, and only five of them" with scenarios {
  bench = "Hegar 3\nHegar 4\nHegar 5\nHegar 6\nHegar 7\nHegar\nH\u{e9}gar 9\n"
  expected = """
    On the bench: 7 pieces
    In no recipe, so check the spelling: 1 x Hegar
      Did you mean: Hegar 3
      Did you mean: Hegar 4
      Did you mean: Hegar 5
      Did you mean: Hegar 6
      Did you mean: Hegar 7
      and 2 more
    In no recipe, so check the spelling: 1 x Hégar 9
      Did you mean: Hegar 9

    4 differences
      Dilation
        remove 1 x Hégar 9
        remove 1 x Hegar
        add    1 x Hegar 9
        add    1 x Hegar 8

    Checked 1 of 4 recipes, and found 1 within 4 differences.

    """
  with_pack(mixed, () => {
    expect run_command("find trays -d 4", input: bench) == CommandResult { stdout: expected }
  })
}

test "--top lists the closest recipe, and counts the rest" with scenarios {
  expected = """
    On the bench: 8 pieces

    2 differences
      Skin Biopsy
        remove 1 x Mosquito clamp
        add    1 x Iris scissors

    Checked 3 of 5 recipes, and found 3 within 6 differences.
    Not shown: 2 recipes.

    """
  with_pack(demo, () => {
    expect run_command("find trays --top 1", input: demo_bench)
      == CommandResult { stdout: expected }
  })
}

test "--top lists a whole tie, whether N ends with it or inside it" with scenarios {
  top = each(2, 3)
  expected = """
    On the bench: 8 pieces

    2 differences
      Skin Biopsy
        remove 1 x Mosquito clamp
        add    1 x Iris scissors

    TIE: 2 recipes with 3 differences each
      Suture (Plastics)
        remove 1 x Skin hook
        add    1 x Iris scissors
        add    1 x Mosquito clamp
      Suture (Ward)
        remove 1 x Skin hook
        add    1 x Mayo scissors
        add    1 x Mosquito clamp

    Checked 5 of 5 recipes, and found 5 within 20 differences.
    Not shown: 2 recipes.

    """
  with_pack(demo, () => {
    expect run_command("find trays -d 20 --top {top}", input: demo_bench)
      == CommandResult { stdout: expected }
  })
}

test "--top changes nothing if it leaves nothing out" with scenarios {
  top = each(2, 3, 4, Int.max_value())  // Three are found, and the last two of them tie.
  with_pack(demo, () => {
    expect run_command("find trays --top {top}", input: demo_bench)
      == run_command("find trays", input: demo_bench)
  })
}

test "--top 1 shows both of two exact matches, and a large count has commas" with scenarios {
  var csv = "recipe,instrument,quantity\nB,Saw,1\nA,Saw,1\n"
  for number in 0..1000 { csv.add("Set {number},Saw,2\n") }
  expected = """
    On the bench: 1 piece

    TIE: 2 recipes match exactly
      A
      B

    Checked 1,002 of 1,002 recipes, and found 1,002 within 6 differences.
    Not shown: 1,000 recipes.

    """
  with_tool(() => {
    write_file("many.csv", csv)
    expect run_command("pack many.csv -o trays").exit_code == 0
    expect run_command("find trays --top 1", input: "Saw") == CommandResult { stdout: expected }
  })
}

test "--top keeps other names, the opening lines and the exit code" with scenarios {
  suture = "Needle holder\nAdson forceps\n4 x Snap\n2 x Towel clip\nMayo scissors\n"
  exact = """
    On the bench: 9 pieces

    Exact match
      Suture (Ward)

    2 differences
      Suture (Plastics)
        remove 1 x Mayo scissors
        add    1 x Iris scissors

    Checked 3 of 5 recipes, and found 3 within 6 differences.
    Not shown: 1 recipe.

    """
  biopsy =
    "Needle holder\nAdson forceps\n2 x Snap\n2 x Towel clip\nIris scissors\nSkin hok\n40117\n"
  hinted = """
    On the bench: 9 pieces
    In no recipe, so check the spelling: 1 x Skin hok
      Did you mean: Skin hook
    In no recipe: 1 x Bone saw

    3 differences
      Skin Biopsy
        remove 1 x Bone saw
        remove 1 x Skin hok
        add    1 x Skin hook

    Checked 2 of 5 recipes, and found 2 within 4 differences.
    Not shown: 1 recipe.

    """
  nothing = """
    On the bench: 1 piece
    In no recipe: 1 x Bone saw

    Checked 0 of 5 recipes, and found none within 6 differences.

    """
  with_pack(Sample { ..demo, names: snap_and_saw }, () => {
    expect run_command("find trays --top 2", input: suture) == CommandResult { stdout: exact }
    expect run_command("find trays -d 4 --top 1", input: biopsy) == CommandResult { stdout: hinted }
    expect run_command("find trays --top 2", input: "40117\n")
      == CommandResult { exit_code: 1, stdout: nothing }
  })
}

test "--top takes only a whole number from 1 up, and is in the help" with scenarios {
  with_pack(demo, () => {
    for option in ["--top 0", "--top -1", "--top 1.5", "--top two", "--top=", "--top"] {
      refused = run_command("find trays {option}", input: demo_bench)
      expect refused.exit_code == 2 and refused.stdout == "" and refused.stderr.contains("--top")
    }

    expect run_command("find --help").stdout.contains("--top N")
  })
}

test "a count with no x gets a hint that keeps it, and is still an unknown name" with scenarios {
  bench = "Needle holder\nAdson forceps\n4 Mosquito clamp\n2 x Towel clip\nIris scissors\n"
  expected = """
    On the bench: 6 pieces
    In no recipe, so check the spelling: 1 x 4 Mosquito clamp
      Did you mean: Mosquito clamp
      For a quantity, write: 4 x Mosquito clamp

    4 differences
      Skin Biopsy
        remove 1 x 4 Mosquito clamp
        add    1 x Skin hook
        add    2 x Mosquito clamp

    5 differences
      Suture (Plastics)
        remove 1 x 4 Mosquito clamp
        add    4 x Mosquito clamp

    Checked 2 of 5 recipes, and found 2 within 6 differences.

    """
  with_pack(gauzes, () => {
    expect run_command("find trays", input: bench) == CommandResult { stdout: expected }
  })
}

test "a count may be on either side of any known name, but has to be valid" with scenarios {
  bench = "snap 4\n12 Towel clip\n0 Probe\nSkin hook x 2\n2 40117\n3 Skin hok\n"
  expected = """
    On the bench: 6 pieces
    In no recipe, so check the spelling: 1 x snap 4
      Did you mean: Mosquito clamp
      For a quantity, write: 4 x Mosquito clamp
    In no recipe, so check the spelling: 1 x 12 Towel clip
      For a quantity, write: 12 x Towel clip
    In no recipe, so check the spelling: 1 x 0 Probe
      Did you mean: Probe
    In no recipe, so check the spelling: 1 x Skin hook x 2
    In no recipe, so check the spelling: 1 x 2 40117
      Did you mean: Bone saw
      For a quantity, write: 2 x Bone saw
    In no recipe, so check the spelling: 1 x 3 Skin hok

    Checked 0 of 5 recipes, and found none within 2 differences.

    """
  with_pack(gauzes, () => {
    expect run_command("find trays -d 2", input: bench)
      == CommandResult { exit_code: 1, stdout: expected }
  })
}

test "no option may be given twice, however it's spelled, and no operand is spare" with scenarios {
  (command, message) = each(
    ("pack recipes.csv -o trays --names a.csv --names b.csv", "--names was given twice"),
    ("pack recipes.csv -o new --names a.csv --names=a.csv", "--names was given twice"),
    ("pack recipes.csv -o new -o trays", "--out was given twice"),
    ("pack -o new recipes.csv --out other", "--out was given twice"),
    ("pack recipes.csv -o new --differences 2 -d3", "--differences was given twice"),
    ("pack recipes.csv a.csv -o new", "too many arguments"),
    ("find trays --top 3 --top 1", "--top was given twice"),
    ("find trays -d 2 --differences 2", "--differences was given twice"),
    ("find trays a.csv recipes.csv", "too many arguments"),
  )

  with_pack(demo, () => {
    write_file("a.csv", snap_and_saw)
    write_file("b.csv", "name,instrument\nNeedle driver,Needle holder\n")
    before = all_files()
    refused = run_command(command, input: "Probe\n")
    expect refused.exit_code == 2 and refused.stdout == "" and refused.stderr.contains(message)
    expect all_files() == before
  })
}

test "a slip in a name that looks like a quantity gets a hint, and still counts as ten"
    with scenarios {
  expected = """
    On the bench: 21 pieces
    In no recipe, so check the spelling: 10 x 10 gauze
      For one piece, write: 1 x 10 x 10 gauze
    In no recipe, so check the spelling: 10 x 10 gauz
      For one piece, write: 1 x 10 x 10 gauze

    Checked 0 of 5 recipes, and found none within 6 differences.

    """
  with_pack(gauzes, () => {
    expect run_command("find trays", input: "10 × 10 gauze\nProbe\n10 x 10 gauz\n")
      == CommandResult { exit_code: 1, stdout: expected }
  })
}

test "a whole line is compared as it was typed, and not with its name's total" with scenarios {
  bench = "3 x 3 gauze\n3 x 3 gauze\n2 x Prob\n1 x 4 x 4 gauz\n8 x 8 sponge\n"
  expected = """
    On the bench: 17 pieces
    In no recipe, so check the spelling: 6 x 3 gauze
      For one piece, write: 1 x 2 x 2 gauze
      For one piece, write: 1 x 4 x 4 gauze
    In no recipe, so check the spelling: 2 x Prob
      Did you mean: Probe
    In no recipe, so check the spelling: 1 x 4 x 4 gauz
      Did you mean: 4 x 4 gauze
    In no recipe, so check the spelling: 8 x 8 sponge

    Checked 0 of 5 recipes, and found none within 2 differences.

    """
  with_pack(gauzes, () => {
    expect run_command("find trays -d 2", input: bench)
      == CommandResult { exit_code: 1, stdout: expected }
  })
}

test "only the first 100 unknown names get hints, and the rest are still counted" with scenarios {
  codes = List.filled_by(99, at => "Q{at + 1}")
  bench = "40117\n{codes.join("\n")}\nQ1\nProb\n4 Snap\nProbe\n"
  expected = "On the bench: 104 pieces\nIn no recipe: 1 x Bone saw\n"
    + "In no recipe, so check the spelling: 2 x Q1\n"
    + codes[1..].map(code => "In no recipe, so check the spelling: 1 x {code}\n").join("")
    + """
      In no recipe, so check the spelling: 1 x Prob
        Did you mean: Probe
      In no recipe, so check the spelling: 1 x 4 Snap
      No hints after the first 100 unknown names.

      Checked 0 of 5 recipes, and found none within 6 differences.

      """
  with_pack(gauzes, () => {
    expect run_command("find trays", input: bench)
      == CommandResult { exit_code: 1, stdout: expected }
  })
}
