// These tests run the real main on a simulated machine.
import server/scenarios { CommandResult, read_file_bytes, run_command, write_file }

const demo_recipes: [u8] = embed "../demo/recipes.csv"

fn with_tool(scene: fn()) {
  scenarios.run(main, autostart: false, () => {
    write_file("recipes.csv", demo_recipes)
    scene()
  })
}

fn refusal(message: Str) -> CommandResult {
  CommandResult { exit_code: 2, stderr: "tray: {message}\n" }
}

test "pack writes a pack, and says what's in it" with scenarios {
  with_tool(() => {
    expect run_command("pack recipes.csv -o trays") == CommandResult {
      stdout: "Packed 5 recipes and 11 instruments, indexed for up to 6 differences.\n",
    }

    file = read_file_bytes("trays") else panic("no pack was written")
    expect packs.open(file).recipe(0).name == "Minor Basic"
  })
}

test "pack refuses bad recipes, and writes nothing" with scenarios {
  with_tool(() => {
    write_file("blank.csv", "recipe,instrument,quantity\nMinor,Saw,1\nMinor,,1\n")
    write_file("empty.csv", "recipe,instrument,quantity\n")
    expect run_command("pack blank.csv -o trays") == refusal("blank.csv: line 3: a name is blank")
    expect run_command("pack empty.csv -o trays") == refusal("empty.csv: it has no recipes")
    expect run_command("pack lost.csv -o trays") == refusal("lost.csv: no such file or folder")
    expect run_command("pack recipes.csv -o trays -d -1").exit_code == 2
    expect read_file_bytes("trays") is none
  })
}

test "pack doesn't overwrite its input, and reports a pack that it can't write" with scenarios {
  with_tool(() => {
    expect run_command("pack recipes.csv -o ./recipes.csv")
      == refusal("the pack would overwrite recipes.csv")
    expect read_file_bytes("recipes.csv") == copy demo_recipes
    expect run_command("pack recipes.csv -o nowhere/trays").exit_code == 3
  })
}
