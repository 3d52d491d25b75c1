// The command line. Only this module and outputs.stet touch files and streams.
import cli
import io
import system
import ./aliases
import ./benches
import ./catalogs { Catalog }
import ./failures { Failure }
import ./fields { BadLine }
import ./outputs
import ./packs { Unreadable }
import ./report
import ./search
import ./registers { Register }

// Identifies an unlabeled instrument tray from its contents.
type Command =
  | pack(recipes: cli.File, PackOptions)                 // pack and index a CSV of recipes
  | find(pack: cli.File, bench: cli.File?, FindOptions)  // list the recipes close to the bench

data PackOptions {
  out: cli.File,          // where to write the pack
  names: cli.File?,       // a CSV of instruments' other names
  differences: Size = 6,  // how many pieces to add or remove the index allows for
}

data FindOptions {
  differences: Size?,  // the most pieces to add or remove, by default what the pack allows for
  top: report.Top?,    // list only the N closest recipes, and any that tie with them
}

Command is cli.Cli

PackOptions is cli.Cli {
  out as "-o --out PACK", names as "--names NAMES", differences as "-d --differences N"
}

FindOptions is cli.Cli { differences as "-d --differences N", top as "--top N" }

// A file with anything in it is never overwritten if `find` would say that it isn't a pack.
// outputs.stet sees to that. These claims are here so that they cover the whole program.
claim before io.save(path, _, _) { had_nothing_to_lose(path) or started_like_a_pack(path) }
claim never uses files except [files.read, io.save]

spec fn had_nothing_to_lose(path: Path) -> Bool {
  any io.stat(seen) returned found {
    seen == path and if found is some(stat) { stat.kind != :file or stat.size == 0 }
  }
}

spec fn started_like_a_pack(path: Path) -> Bool {
  any io.File.read_exact(file, at, _) returned found {
    file.name == path.display() and at == 0 and found is some(start) and every contents: List<u8> {
      if contents.starts_with(start) { not (packs.open(contents) fails :not_a_pack) }
    }
  }
}

fn read_file(file: cli.File) -> List<u8> {
  io.read(file.path()) catch e { fail Failure.bad_input("{e.unquoted()}") }
}

fn print(text: Str) {
  io.write_stdout(text) catch e {
    fail Failure.write_failed("the output is incomplete: {e.unquoted()}")
  }
}

fn read_names(file: cli.File?) -> Register {
  names = file else return Register()
  aliases.parse(read_file(names)) catch BadLine(mistake) {
    fail Failure.bad_input("{names.text()}: {mistake.message()}")
  }
}

fn print_summary(catalog: Catalog, differences: Size) {
  recipe_count = catalog.recipes.size.with_noun("recipe")
  instrument_count = catalog.used_count().with_noun("instrument")
  limit = differences.with_noun("difference")
  io.print_error("Packed {recipe_count} and {instrument_count}, indexed for up to {limit}.")
}

fn pack_recipes(recipes: cli.File, options: PackOptions) -> u8 {
  // The pack may be going to /dev/stdout, where anything else that's printed would damage it.
  claim never uses Stdout
  claim never uses Console

  // A refusal leaves every file as it was.
  claim if fails Failure.bad_input(_) { io.save never called }

  instruments = read_names(options.names)
  catalog = catalogs.parse(read_file(recipes), instruments) catch BadLine(mistake) {
    fail Failure.bad_input("{recipes.text()}: {mistake.message()}")
  }

  if catalog.recipes.is_empty() {
    fail Failure.bad_input("{recipes.text()}: it has no recipes")
  }

  // Encoding comes first, to leave the output less time to change between its check and the save.
  pack = packs.encode(catalog, options.differences)
  inputs: List<cli.File> = if options.names is some(names) { [recipes, names] } else { [recipes] }
  saved = outputs.save(options.out, pack, inputs) catch io.Error(e) {
    fail Failure.write_failed("{e.unquoted()}")
  }

  if saved.may_print_summary { print_summary(catalog, options.differences) }
  0
}

fn read_bench(file: cli.File?) -> List<u8> {
  if file is some(named) { return read_file(named) }
  if Terminal.is_terminal(:input) {
    io.print_error("Enter one instrument a line, as in \"2 x Kelly clamp\", and then press Ctrl-D.")
  }

  io.read_stdin() catch e { fail Failure.bad_input("{e.unquoted()}") }
}

fn find_recipes(pack_file: cli.File, bench_file: cli.File?, options: FindOptions) -> u8 {
  contents = read_file(pack_file)
  {
    // The pack comes first, so that nobody types in a whole tray before hearing that it's damaged.
    pack = packs.open(contents)
    bench = benches.parse(pack, read_bench(bench_file))
    if bench.tray.items.is_empty() { fail Failure.bad_input("bench: it has no instruments") }

    limit = options.differences else pack.limit
    findings = search.find(pack, bench.tray, limit)
    print(report.write(pack, bench, limit, findings, options.top))
    if findings.ranks.is_empty() { 1 } else { 0 }
  } catch e {
    fail match e {
      Unreadable(reason) => Failure.bad_input("{pack_file.text()}: {reason.message}")
      BadLine(mistake) => Failure.bad_input("bench: {mistake.message()}")
      Failure(failure) => failure
    }
  }
}

fn run(command: Command) -> u8 {
  match command {
    :pack(recipes, options) => pack_recipes(recipes, options)
    :find(pack, bench, options) => find_recipes(pack, bench, options)
  }
}

fn main() -> u8 {
  command = cli.read<Command>("tray", reject_repeats: true) catch e { return cli.report(e) }
  may_print_failure = match command {
    :pack(_, options) => outputs.may_print_failure(options.out)
    :find(_, _, _) => true
  }

  run(command) catch failure {
    (exit_code, message) = match failure {
      :bad_input(text) => (u8(2), text)
      :write_failed(text) => (u8(3), text)
    }

    if not may_print_failure { return exit_code }
    io.report(exit_code, "tray: {system.unquoted_line(message)}")
  }
}
