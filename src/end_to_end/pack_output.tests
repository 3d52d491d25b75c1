// Which files `pack` replaces and which it leaves alone. test/redirects.py covers links and
// streams.
import file_details
import server/scenarios {
  CommandResult, check_all_or_nothing, check_concurrent, read_file_bytes, run_command, write_file,
}
import ../main { all_files, refusal, with_pack, with_tool }
import ./samples { demo, demo_bench, exported }

fn with_new_recipes(scene: fn()) {
  with_pack(demo, () => {
    write_file("bench", demo_bench)
    write_file("new.csv", "recipe,instrument,quantity\nClamps,Mosquito clamp,3\n")
    scene()
  })
}

fn refusal_to_replace(name: Str) -> CommandResult {
  refusal("{name}: it isn't a pack, so it wasn't replaced. Remove it or choose another name")
}

test "pack doesn't overwrite an input, even one that starts like a pack" with scenarios {
  (text, arguments) = each(
    (demo.recipes, "in.csv"),
    ("TRAYS,recipe,instrument,quantity\n,Minor,Saw,1\n", "in.csv"),
    ("name,instrument\n", "recipes.csv --names in.csv"),
    ("TRAYS,name,instrument\n", "recipes.csv --names in.csv"),
  )

  out = each("in.csv", "./in.csv")
  with_tool(() => {
    write_file("in.csv", text)
    before = all_files()
    expect run_command("pack {arguments} -o {out}") == refusal("the pack would overwrite in.csv")
    expect all_files() == before
  })
}

test "a slip after -o doesn't destroy a list of recipes or a bench" with scenarios {
  with_new_recipes(() => {
    before = all_files()
    for name in ["recipes.csv", "bench"] {
      expect run_command("pack new.csv -o {name}") == refusal_to_replace(name)
      expect all_files() == before
    }
  })
}

test "a file that can be written but not read is left alone" with scenarios {
  with_new_recipes(() => {
    scenarios.main_host().edit_disk(disk => {
      with Fs, Disk, FileInfo, FileControl = edit disk { file_details.chmod("bench", 0o200) }
    })

    before = all_files()
    expect run_command("pack new.csv -o bench")
      == CommandResult { exit_code: 3, stderr: "tray: bench: access is denied\n" }
    expect all_files() == before
  })
}

type StartSize = Int where 0 <= it <= 8

test "pack replaces a file just if it's empty or find takes it for a pack" (
  kept: StartSize?,
  added: List<u8>,
) with scenarios {
  with_pack(demo, () => {
    pack = read_file_bytes("trays") else panic("no pack was written")
    contents = concat([pack[..kept else pack.size], added])
    write_file("out", contents)
    is_foreign = run_command("find out", input: "Saw").stderr.contains("it isn't a pack")
    var expected = all_files()
    packed = run_command("pack recipes.csv -o out")
    if is_foreign and not contents.is_empty() {
      expect packed == refusal_to_replace("out")
    } else {
      expect packed.exit_code == 0
      expected["out"] = pack
    }

    expect all_files() == expected
  })
}

test "an empty file, a damaged pack and another version's pack are replaced" with scenarios {
  with_pack(demo, () => {
    for contents in ["", "TRAYS", "TRAYS\u{3}damaged", "TRAYS\u{2}made by an older version"] {
      write_file("out", contents)
      expect run_command("pack recipes.csv -o out").exit_code == 0
      expect read_file_bytes("out") == read_file_bytes("trays")
    }
  })
}

test "a damaged pack is refused until it's made again" with scenarios {
  expected = """
    On the bench: 2 pieces

    Exact match
      Knife

    Checked 1 of 4 recipes, and found 1 within 0 differences.

    """
  with_pack(exported, () => {
    write_file("broken", "TRAYS\u{3}cut short")
    expect run_command("find broken", input: "Probe\n")
      == refusal("broken: it's damaged. Make it again with `tray pack`")
    expect run_command("pack recipes.csv -o broken -d 0") == CommandResult {
      stderr: "Packed 4 recipes and 7 instruments, indexed for up to 0 differences.\n",
    }

    expect run_command("find broken", input: "1 x 2 x 3 handle\n3 handle\n")
      == CommandResult { stdout: expected }
  })
}

test "pack reports a pack that it can't write" with scenarios {
  with_tool(() => {
    expect run_command("pack recipes.csv -o nowhere/trays").exit_code == 3
  })
}

test "whatever fails during a repack, the pack is the old one or the new one" with scenarios {
  with_new_recipes(() => check_all_or_nothing("pack new.csv -o trays", reads: ["find trays bench"]))
}

test "a repack can run beside a search or another repack" with scenarios {
  other = each("find trays bench", "pack recipes.csv -o trays -d 2")
  with_new_recipes(() => check_concurrent(other, "pack new.csv -o trays", reads: [
    "find trays bench",
  ]))
}
