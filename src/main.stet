// The command line. Only this module touches files and streams.
import cli
import io
import system
import ./aliases
import ./benches
import ./catalogs
import ./fields { BadLine, Register }
import ./packs { Unreadable }
import ./report
import ./search

// Identifies an unlabeled instrument tray from its contents.
type Command =
  | pack(recipes: cli.File, PackOptions)                 // pack and index a CSV of recipes
  | find(pack: cli.File, bench: cli.File?, FindOptions)  // list the recipes close to the bench

data PackOptions {
  out: cli.File,          // where to write the pack
  names: cli.File?,       // a CSV of instruments' other names
  differences: Size = 6,  // how many pieces to add or remove the index allows for
}

data FindOptions {
  differences: Size?,  // the most pieces to add or remove, by default what the pack allows for
  top: report.Top?,    // list only the N closest recipes, and any that tie with them
}

Command is cli.Cli

PackOptions is cli.Cli {
  out as "-o --out PACK", names as "--names NAMES", differences as "-d --differences N"
}

FindOptions is cli.Cli { differences as "-d --differences N", top as "--top N" }

type Failure = bad_input(Text) | write_failed(Text)

// A file with anything in it is never overwritten if `find` would say that it isn't a pack.
claim before io.save(path, _, _) { had_nothing_to_lose(path) or started_like_a_pack(path) }
claim never uses files except [files.read, io.save]

spec fn had_nothing_to_lose(path: Path) -> Bool {
  any io.stat(seen) returned found {
    seen == path and if found is some(stat) { stat.kind != :file or stat.size == 0 }
  }
}

spec fn started_like_a_pack(path: Path) -> Bool {
  any io.File.read_exact(file, at, _) returned found {
    file.name == path.display() and at == 0 and found is some(start) and every contents: List<u8> {
      if contents.starts_with(start) { not (packs.open(contents) fails :not_a_pack) }
    }
  }
}

fn read_file(file: cli.File) -> List<u8> {
  io.read(file.path()) catch e { fail Failure.bad_input("{e.unquoted()}") }
}

fn print(text: Str) {
  io.write_stdout(text) catch e {
    fail Failure.write_failed("the output is incomplete: {e.unquoted()}")
  }
}

// Only an ordinary file is read, since reading a pipe or a device could wait, or take its data.
fn may_overwrite(path: Path) -> Bool {
  stat = io.stat(path) else return true
  if stat.kind != :file or stat.size == 0 { return true }
  io.open(path).read_exact(0, packs.magic.size) is some(start) and start == packs.magic.bytes
}

// A save to a link such as /dev/stdout writes to that stream, and doesn't replace its file.
fn is_stream(path: Path) -> Bool {
  io.stat_no_follow(path)?.kind == :link
    and (io.is_same_file(path, "/dev/stdout") or io.is_same_file(path, "/dev/stderr"))
}

// Whether messages end up in this file or pipe. A terminal doesn't count, since it keeps no pack.
fn gets_messages(path: Path) -> Bool {
  io.is_same_file(path, "/dev/stderr") and io.stat(path)?.kind != :char_device
}

// Returns none unless it's an ordinary file.
fn file_size(path: Path) -> Int? {
  stat = try io.stat(path)
  if stat.kind == :file { stat.size } else { none }
}

fn save_pack(path: Path, name: Str, pack: [u8]) {
  if not may_overwrite(path) {
    reason = "it isn't a pack, so it wasn't replaced. Remove it or choose another name"
    fail Failure.bad_input("{name}: {reason}")
  }

  is_streamed = is_stream(path)
  if is_streamed and file_size(path) is some(size) and size > 0 {
    reason = "the pack would be added to a file that isn't empty. To replace it, name it after -o"
    fail Failure.bad_input("{name}: {reason}")
  }

  io.save(path, pack)

  // A stream needn't be at the start of its empty file, and other programs may be writing to it.
  if is_streamed and file_size(path) is some(size) and size != pack.size {
    fail Failure.write_failed("{name}: the pack is damaged, since its file has other bytes too")
  }
}

fn read_names(file: cli.File?) -> Register {
  names = file else return Register()
  aliases.parse(read_file(names)) catch BadLine(mistake) {
    fail Failure.bad_input("{names.text()}: {mistake.message()}")
  }
}

fn protect_input(input: cli.File, out: cli.File) {
  if io.is_same_file(input.path(), out.path()) {
    fail Failure.bad_input("the pack would overwrite {input.text()}")
  }
}

fn pack_recipes(recipes: cli.File, options: PackOptions) -> u8 {
  // The pack may be going to /dev/stdout, where anything else that's printed would damage it.
  claim never uses Stdout
  claim never uses Console

  // A refusal leaves every file as it was.
  claim if fails Failure.bad_input(_) { io.save never called }

  instruments = read_names(options.names)
  catalog = catalogs.parse(read_file(recipes), instruments) catch BadLine(mistake) {
    fail Failure.bad_input("{recipes.text()}: {mistake.message()}")
  }

  if catalog.recipes.is_empty() {
    fail Failure.bad_input("{recipes.text()}: it has no recipes")
  }

  // Encoding comes first, to leave the output less time to change between its check and the save.
  pack = packs.encode(catalog, options.differences)
  {
    protect_input(recipes, options.out)
    if options.names is some(names) { protect_input(names, options.out) }
    is_quiet = gets_messages(options.out.path())
    save_pack(options.out.path(), options.out.text(), pack)
    if is_quiet { return 0 }
  } catch io.Error(e) {
    fail Failure.write_failed("{e.unquoted()}")
  }

  recipe_count = catalog.recipes.size.with_noun("recipe")
  instrument_count = catalog.used_count().with_noun("instrument")
  limit = options.differences.with_noun("difference")
  io.print_error("Packed {recipe_count} and {instrument_count}, indexed for up to {limit}.")
  0
}

fn read_bench(file: cli.File?) -> List<u8> {
  if file is some(named) { return read_file(named) }
  if Terminal.is_terminal(:input) {
    io.print_error("Enter one instrument a line, as in \"2 x Kelly clamp\", and then press Ctrl-D.")
  }

  io.read_stdin() catch e { fail Failure.bad_input("{e.unquoted()}") }
}

fn find_recipes(pack_file: cli.File, bench_file: cli.File?, options: FindOptions) -> u8 {
  contents = read_file(pack_file)
  {
    // The pack comes first, so that nobody types in a whole tray before hearing that it's damaged.
    pack = packs.open(contents)
    bench = benches.parse(pack, read_bench(bench_file))
    if bench.tray.items.is_empty() { fail Failure.bad_input("bench: it has no instruments") }

    limit = options.differences else pack.limit
    findings = search.find(pack, bench.tray, limit)
    print(report.write(pack, bench, limit, findings, options.top))
    if findings.ranks.is_empty() { 1 } else { 0 }
  } catch e {
    fail match e {
      Unreadable(reason) => Failure.bad_input("{pack_file.text()}: {reason.message}")
      BadLine(mistake) => Failure.bad_input("bench: {mistake.message()}")
      Failure(failure) => failure
    }
  }
}

fn run(command: Command) -> u8 {
  match command {
    :pack(recipes, options) => pack_recipes(recipes, options)
    :find(pack, bench, options) => find_recipes(pack, bench, options)
  }
}

// After `>> old.pack 2>&1`, even a refusal's message would damage the pack.
fn would_message_spoil_output(command: Command) -> Bool {
  :pack(_, options) = command else return false
  gets_messages(options.out.path()) and file_size(options.out.path()) is some(size) and size > 0
}

fn main() -> u8 {
  command = cli.read<Command>("tray", reject_repeats: true) catch e { return cli.report(e) }

  // An output that can't be looked at is reported when `pack` comes to save it.
  is_silent = would_message_spoil_output(command) catch io.Error(_) { false }
  run(command) catch failure {
    (exit_code, message) = match failure {
      :bad_input(text) => (u8(2), text)
      :write_failed(text) => (u8(3), text)
    }

    if is_silent { return exit_code }
    io.report(exit_code, "tray: {system.unquoted_line(message)}")
  }
}
