// These tests run the real main on a simulated machine.
import server/scenarios {
  CommandResult, check_all_or_nothing, check_concurrent, read_file_bytes, run_command, write_file,
}
import ./end_to_end/samples {
  Sample, demo, demo_bench, exported, gauzes, minor, mixed, snap_and_saw,
}
import ./piles { Limit }
import ./wards { Few, Ward }

// Runs the scene on a machine that has the demo's recipes in recipes.csv.
pub fn with_tool(scene: fn()) {
  scenarios.run(main, autostart: false, () => {
    write_file("recipes.csv", demo.recipes)
    scene()
  })
}

// Runs the scene once the sample is in recipes.csv, and has been packed into the file trays.
pub fn with_pack(sample: Sample, scene: fn()) {
  with_tool(() => {
    write_file("recipes.csv", sample.recipes)
    var command = "pack recipes.csv -o trays {sample.options}"
    if sample.names is some(names) {
      write_file("names.csv", names)
      command.add(" --names names.csv")
    }

    expect run_command(command) == CommandResult { stderr: "Packed {sample.summary}.\n" }
    if sample.names is not none { scenarios.remove_file("names.csv") }  // `find` doesn't need it.
    scene()
  })
}

pub fn refusal(message: Str) -> CommandResult {
  CommandResult { exit_code: 2, stderr: "tray: {message}\n" }
}

pub fn all_files() -> Map<Text, List<u8>> {
  scenarios.main_host().edit_disk(disk => copy disk.files)
}

test "pack and find agree with the model, whichever of them sets the limit" (
  ward: Ward,
  packed_for: Limit,
  asked_for: Limit?,
  top: Few,
) with scenarios {
  limit = (asked_for else packed_for) * ward.scale.factor
  option = if asked_for is none { "" } else { " -d {limit}" }
  close = ward.close_kits(limit).size
  with_tool(() => {
    write_file("ward.csv", ward.csv())
    write_file("names.csv", ward.names_csv())
    names = if ward.names.is_empty() { "" } else { " --names names.csv" }
    packed = run_command("pack ward.csv -o trays -d {packed_for * ward.scale.factor}{names}")
    expect packed.exit_code == 0
    found = run_command("find trays{option}", input: ward.bench())
    checked = found.stdout.cut_text("Checked ").1?.words().first()?.to_int()
      else panic("no count was printed")
    expect close <= checked <= ward.kits().size
    expect found == CommandResult {
      exit_code: if close == 0 { 1 } else { 0 },
      stdout: ward.report(limit, checked),
    }

    expect run_command("find trays{option} --top {top}", input: ward.bench())
      == CommandResult { ..found, stdout: ward.report(limit, checked, top) }
  })
}

test "--top lists the closest recipe, and counts the rest" with scenarios {
  expected = """
    On the bench: 8 pieces

    2 differences
      Skin Biopsy
        remove 1 x Mosquito clamp
        add    1 x Iris scissors

    Checked 3 of 5 recipes, and found 3 within 6 differences.
    Not shown: 2 recipes.

    """
  with_pack(demo, () => {
    expect run_command("find trays --top 1", input: demo_bench)
      == CommandResult { stdout: expected }
  })
}

test "--top lists a whole tie, whether N ends with it or inside it" with scenarios {
  top = each(2, 3)
  expected = """
    On the bench: 8 pieces

    2 differences
      Skin Biopsy
        remove 1 x Mosquito clamp
        add    1 x Iris scissors

    TIE: 2 recipes with 3 differences each
      Suture (Plastics)
        remove 1 x Skin hook
        add    1 x Iris scissors
        add    1 x Mosquito clamp
      Suture (Ward)
        remove 1 x Skin hook
        add    1 x Mayo scissors
        add    1 x Mosquito clamp

    Checked 5 of 5 recipes, and found 5 within 20 differences.
    Not shown: 2 recipes.

    """
  with_pack(demo, () => {
    expect run_command("find trays -d 20 --top {top}", input: demo_bench)
      == CommandResult { stdout: expected }
  })
}

test "--top changes nothing if it leaves nothing out" with scenarios {
  top = each(2, 3, 4, Int.max_value())  // Three are found, and the last two of them tie.
  with_pack(demo, () => {
    expect run_command("find trays --top {top}", input: demo_bench)
      == run_command("find trays", input: demo_bench)
  })
}

test "--top 1 shows both of two exact matches, and a large count has commas" with scenarios {
  var csv = "recipe,instrument,quantity\nB,Saw,1\nA,Saw,1\n"
  for number in 0..1000 { csv.add("Set {number},Saw,2\n") }
  expected = """
    On the bench: 1 piece

    TIE: 2 recipes match exactly
      A
      B

    Checked 1,002 of 1,002 recipes, and found 1,002 within 6 differences.
    Not shown: 1,000 recipes.

    """
  with_tool(() => {
    write_file("many.csv", csv)
    expect run_command("pack many.csv -o trays").exit_code == 0
    expect run_command("find trays --top 1", input: "Saw") == CommandResult { stdout: expected }
  })
}

test "--top keeps other names, the opening lines and the exit code" with scenarios {
  suture = "Needle holder\nAdson forceps\n4 x Snap\n2 x Towel clip\nMayo scissors\n"
  exact = """
    On the bench: 9 pieces

    Exact match
      Suture (Ward)

    2 differences
      Suture (Plastics)
        remove 1 x Mayo scissors
        add    1 x Iris scissors

    Checked 3 of 5 recipes, and found 3 within 6 differences.
    Not shown: 1 recipe.

    """
  biopsy =
    "Needle holder\nAdson forceps\n2 x Snap\n2 x Towel clip\nIris scissors\nSkin hok\n40117\n"
  hinted = """
    On the bench: 9 pieces
    In no recipe, so check the spelling: 1 x Skin hok
      Did you mean: Skin hook
    In no recipe: 1 x Bone saw

    3 differences
      Skin Biopsy
        remove 1 x Bone saw
        remove 1 x Skin hok
        add    1 x Skin hook

    Checked 2 of 5 recipes, and found 2 within 4 differences.
    Not shown: 1 recipe.

    """
  nothing = """
    On the bench: 1 piece
    In no recipe: 1 x Bone saw

    Checked 0 of 5 recipes, and found none within 6 differences.

    """
  with_pack(Sample { ..demo, names: snap_and_saw }, () => {
    expect run_command("find trays --top 2", input: suture) == CommandResult { stdout: exact }
    expect run_command("find trays -d 4 --top 1", input: biopsy) == CommandResult { stdout: hinted }
    expect run_command("find trays --top 2", input: "40117\n")
      == CommandResult { exit_code: 1, stdout: nothing }
  })
}

test "--top takes only a whole number from 1 up, and is in the help" with scenarios {
  with_pack(demo, () => {
    for option in ["--top 0", "--top -1", "--top 1.5", "--top two", "--top=", "--top"] {
      refused = run_command("find trays {option}", input: demo_bench)
      expect refused.exit_code == 2 and refused.stdout == "" and refused.stderr.contains("--top")
    }

    expect run_command("find --help").stdout.contains("--top N")
  })
}

test "no option may be given twice, however it's spelled, and no operand is spare" with scenarios {
  (command, message) = each(
    ("pack recipes.csv -o trays --names a.csv --names b.csv", "--names was given twice"),
    ("pack recipes.csv -o new --names a.csv --names=a.csv", "--names was given twice"),
    ("pack recipes.csv -o new -o trays", "--out was given twice"),
    ("pack -o new recipes.csv --out other", "--out was given twice"),
    ("pack recipes.csv -o new --differences 2 -d3", "--differences was given twice"),
    ("pack recipes.csv a.csv -o new", "too many arguments"),
    ("find trays --top 3 --top 1", "--top was given twice"),
    ("find trays -d 2 --differences 2", "--differences was given twice"),
    ("find trays a.csv recipes.csv", "too many arguments"),
  )

  with_pack(demo, () => {
    write_file("a.csv", snap_and_saw)
    write_file("b.csv", "name,instrument\nNeedle driver,Needle holder\n")
    before = all_files()
    refused = run_command(command, input: "Probe\n")
    expect refused.exit_code == 2 and refused.stdout == "" and refused.stderr.contains(message)
    expect all_files() == before
  })
}
