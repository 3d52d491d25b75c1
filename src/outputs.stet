// The rules for `pack`'s output: when it's refused, and when `pack` has to keep quiet.
//
// `save` refuses an output that's one of the inputs. It also refuses one that has contents, unless
// those start as a pack does and would be replaced, and not added to.
//
// If standard error goes to the output too, then what's printed there could damage a pack:
// - The summary would end up with the new pack, so it's always left out.
// - A failure's message is left out only if the output has contents that it would spoil.
import cli
import io
import ./failures { Failure }
import ./packs

pub data Saved { may_print_summary: Bool }

pub fn save(out: cli.File, pack: [u8], inputs: [cli.File]) -> Saved {
  path = out.path()
  for input in inputs {
    if io.is_same_file(input.path(), path) {
      fail Failure.bad_input("the pack would overwrite {input.text()}")
    }
  }

  // This has to be asked before the save, which gives the name to a new file. Standard error stays
  // with the old one, so afterward the two would look unrelated.
  may_print_summary = not gets_stderr(path)

  if has_contents(path) and not starts_as_a_pack(path) {
    reason = "it isn't a pack, so it wasn't replaced. Remove it or choose another name"
    fail Failure.bad_input("{out.text()}: {reason}")
  }

  is_streamed = is_stream(path)
  if is_streamed and has_contents(path) {
    reason = "the pack would be added to a file that isn't empty. To replace it, name it after -o"
    fail Failure.bad_input("{out.text()}: {reason}")
  }

  io.save(path, pack)

  // A stream needn't be at the start of its empty file, and other programs may be writing to it.
  if is_streamed and file_size(path) is some(size) and size != pack.size {
    reason = "the pack is damaged, since its file has other bytes too"
    fail Failure.write_failed("{out.text()}: {reason}")
  }

  Saved { may_print_summary }
}

// After `>> old.pack 2>&1`, even a refusal's message would damage the pack. Ask before `save`,
// since this is about what the output held to begin with.
pub fn may_print_failure(out: cli.File) -> Bool {
  // An output that can't be looked at is reported when `save` comes to it.
  would_spoil = (gets_stderr(out.path()) and has_contents(out.path())) catch io.Error(_) { false }
  not would_spoil
}

// Returns none unless it's an ordinary file.
fn file_size(path: Path) -> Int? {
  stat = try io.stat(path)
  if stat.kind == :file { stat.size } else { none }
}

// Whether it's an ordinary file that isn't empty. Any other output has nothing to lose.
fn has_contents(path: Path) -> Bool { file_size(path) is some(size) and size != 0 }

// Ask only of an ordinary file, since reading a pipe or a device could wait, or take its data.
fn starts_as_a_pack(path: Path) -> Bool {
  io.open(path).read_exact(0, packs.magic.size) is some(start) and start == packs.magic.bytes
}

// A save to a link such as /dev/stdout writes to that stream, and doesn't replace its file.
fn is_stream(path: Path) -> Bool {
  io.stat_no_follow(path)?.kind == :link
    and (io.is_same_file(path, "/dev/stdout") or io.is_same_file(path, "/dev/stderr"))
}

// Whether standard error goes to this file or pipe. A terminal doesn't count, as it keeps no pack.
fn gets_stderr(path: Path) -> Bool {
  io.is_same_file(path, "/dev/stderr") and io.stat(path)?.kind != :char_device
}
