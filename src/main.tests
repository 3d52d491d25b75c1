// These tests run the real main on a simulated machine. So do those in end_to_end/, which has a
// file for each subject. Here are their helpers, the comparison with a model, and the command
// line's tests.
import server/scenarios { CommandResult, run_command, write_file }
import ./end_to_end/samples { Sample, demo, demo_bench, snap_and_saw }
import ./piles { Limit }
import ./wards { Few, Ward }

// Runs the scene on a machine that has the demo's recipes in recipes.csv.
pub fn with_tool(scene: fn()) {
  scenarios.run(main, autostart: false, () => {
    write_file("recipes.csv", demo.recipes)
    scene()
  })
}

// Runs the scene once the sample is in recipes.csv, and has been packed into the file trays.
pub fn with_pack(sample: Sample, scene: fn()) {
  with_tool(() => {
    write_file("recipes.csv", sample.recipes)
    var command = "pack recipes.csv -o trays {sample.options}"
    if sample.names is some(names) {
      write_file("names.csv", names)
      command.add(" --names names.csv")
    }

    expect run_command(command) == CommandResult { stderr: "Packed {sample.summary}.\n" }
    if sample.names is not none { scenarios.remove_file("names.csv") }  // `find` doesn't need it.
    scene()
  })
}

pub fn refusal(message: Str) -> CommandResult {
  CommandResult { exit_code: 2, stderr: "tray: {message}\n" }
}

pub fn all_files() -> Map<Text, List<u8>> {
  scenarios.main_host().edit_disk(disk => copy disk.files)
}

test "pack and find agree with the model, whichever of them sets the limit" (
  ward: Ward,
  packed_for: Limit,
  asked_for: Limit?,
  top: Few,
) with scenarios {
  limit = (asked_for else packed_for) * ward.scale.factor
  option = if asked_for is none { "" } else { " -d {limit}" }
  close = ward.close_kits(limit).size
  with_tool(() => {
    write_file("ward.csv", ward.csv())
    write_file("names.csv", ward.names_csv())
    names = if ward.names.is_empty() { "" } else { " --names names.csv" }
    packed = run_command("pack ward.csv -o trays -d {packed_for * ward.scale.factor}{names}")
    expect packed.exit_code == 0
    found = run_command("find trays{option}", input: ward.bench())
    checked = found.stdout.cut_text("Checked ").1?.words().first()?.to_int()
      else panic("no count was printed")
    expect close <= checked <= ward.kits().size
    expect found == CommandResult {
      exit_code: if close == 0 { 1 } else { 0 },
      stdout: ward.report(limit, checked),
    }

    expect run_command("find trays{option} --top {top}", input: ward.bench())
      == CommandResult { ..found, stdout: ward.report(limit, checked, top) }
  })
}

test "--top takes only a whole number from 1 up, and is in the help" with scenarios {
  with_pack(demo, () => {
    for option in ["--top 0", "--top -1", "--top 1.5", "--top two", "--top=", "--top"] {
      refused = run_command("find trays {option}", input: demo_bench)
      expect refused.exit_code == 2 and refused.stdout == "" and refused.stderr.contains("--top")
    }

    expect run_command("find --help").stdout.contains("--top N")
  })
}

test "no option may be given twice, however it's spelled, and no operand is spare" with scenarios {
  (command, message) = each(
    ("pack recipes.csv -o trays --names a.csv --names b.csv", "--names was given twice"),
    ("pack recipes.csv -o new --names a.csv --names=a.csv", "--names was given twice"),
    ("pack recipes.csv -o new -o trays", "--out was given twice"),
    ("pack -o new recipes.csv --out other", "--out was given twice"),
    ("pack recipes.csv -o new --differences 2 -d3", "--differences was given twice"),
    ("pack recipes.csv a.csv -o new", "too many arguments"),
    ("find trays --top 3 --top 1", "--top was given twice"),
    ("find trays -d 2 --differences 2", "--differences was given twice"),
    ("find trays a.csv recipes.csv", "too many arguments"),
  )

  with_pack(demo, () => {
    write_file("a.csv", snap_and_saw)
    write_file("b.csv", "name,instrument\nNeedle driver,Needle holder\n")
    before = all_files()
    refused = run_command(command, input: "Probe\n")
    expect refused.exit_code == 2 and refused.stdout == "" and refused.stderr.contains(message)
    expect all_files() == before
  })
}
