// The command line. Only this module touches files and streams.
import cli
import io
import system
import ./catalogs
import ./fields { BadLine }
import ./packs

// Identifies an unlabeled instrument tray from its contents.
type Command =
  | pack(recipes: cli.File, PackOptions)  // pack a CSV file of recipes, with an index for searching

data PackOptions {
  out: cli.File,          // where to write the pack
  differences: Size = 6,  // how many pieces to add or remove the index allows for
}

Command is cli.Cli
PackOptions is cli.Cli { out as "-o --out PACK", differences as "-d --differences N" }

type Failure = bad_input(Text) | write_failed(Text)

fn read_file(file: cli.File) -> List<u8> {
  io.read(file.path()) catch e { fail Failure.bad_input("{e.unquoted()}") }
}

fn print(text: Str) {
  io.with_stdout(add => add(text)) catch e {
    fail Failure.write_failed("the output is incomplete: {e.unquoted()}")
  }
}

fn pack_recipes(recipes: cli.File, options: PackOptions) -> u8 {
  catalog = catalogs.parse(read_file(recipes)) catch BadLine(mistake) {
    fail Failure.bad_input("{recipes.text()}: {mistake.message()}")
  }

  if catalog.recipes.is_empty() {
    fail Failure.bad_input("{recipes.text()}: it has no recipes")
  }

  {
    if io.is_same_file(recipes.path(), options.out.path()) {
      fail Failure.bad_input("the pack would overwrite {recipes.text()}")
    }

    io.save(options.out.path(), packs.encode(catalog, options.differences))
  } catch io.Error(e) {
    fail Failure.write_failed("{e.unquoted()}")
  }

  recipe_count = catalog.recipes.size.with_noun("recipe")
  instrument_count = catalog.instruments.size.with_noun("instrument")
  limit = options.differences.with_noun("difference")
  print("Packed {recipe_count} and {instrument_count}, indexed for up to {limit}.\n")
  0
}

fn run(command: Command) -> u8 {
  match command {
    :pack(recipes, options) => pack_recipes(recipes, options)
  }
}

fn report_error(exit_code: u8, message: Str) -> u8 {
  io.report(exit_code, "tray: {system.unquoted_line(message)}")
}

fn main() -> u8 {
  command = cli.read<Command>("tray") catch e { return cli.report(e) }
  run(command) catch failure {
    match failure {
      :bad_input(message) => report_error(2, message)
      :write_failed(message) => report_error(3, message)
    }
  }
}
