#!/usr/bin/env python3
"""Runs `pack` in the built program, $PROGRAM, with its streams sent every way to its output.

If it exits with 0, the output is exactly the pack. If not, a file that had contents still has them.
"""
import itertools
import os
import pty
import socket
import subprocess
from pathlib import Path

SUMMARY = b"Packed 1 recipe and 1 instrument, indexed for up to 6 differences.\n"
NOTES = b"notes\n"
STREAMS = [{"stdout"}, {"stderr"}, {"stdout", "stderr"}]


def pack(recipes, name, fd=None, streams=()):
    """Sends the named streams to `fd`, and captures the others."""
    ends = {end: fd if end in streams else subprocess.PIPE for end in ["stdout", "stderr"]}
    command = [os.environ["PROGRAM"], "pack", recipes, "-o", name]
    return subprocess.run(command, pass_fds=[fd] if fd else [], timeout=60, **ends)


def names_for(fd, streams):
    names = {"stdout": ["/dev/stdout", "/dev/fd/1", "/dev/./stdout"], "stderr": ["/dev/stderr"]}
    return [f"/dev/fd/{fd}"] + [name for stream in sorted(streams) for name in names[stream]]


def expected_ending(recipes, before, name, streams):
    """Returns the exit code, and how a failure's message starts."""
    if recipes == "bad.csv":
        return 2, "tray: bad.csv: line 2: "
    if before == NOTES:
        return 2, f"tray: {name}: it isn't a pack"
    if before and streams and name != "out":
        return 2, f"tray: {name}: the pack would be added to a file"
    # The runtime doesn't save through a link of the user's to a standard stream.
    if streams and name == "link":
        return 3, "tray: link: access is denied"
    return 0, ""


def check_files(good):
    """The modes are a shell's `>>`, `<>` and `>`, which always starts with an empty file."""
    out = Path("out")
    out.touch()
    os.symlink(out, "link")
    contents = [b"", good, good * 2, b"TRAYS\x01", NOTES]
    starts = [*itertools.product(contents, ["ab", "r+b"]), (b"", "wb")]
    cases = itertools.product(["good.csv", "bad.csv"], starts, [set(), *STREAMS])
    for recipes, (before, mode), streams in cases:
        with open(out, mode) as file:
            names = ["link", *names_for(file.fileno(), streams), "out"]
        for name in names:
            out.write_bytes(before)
            with open(out, mode) as file:
                result = pack(recipes, name, file.fileno(), streams)
            case = (result, before[:6], mode, streams)

            exit_code, message = expected_ending(recipes, before, name, streams)
            assert result.returncode == exit_code, case
            if exit_code == 0:
                assert out.read_bytes() == good, case
                assert result.stderr == (None if "stderr" in streams else SUMMARY), case
            elif before or "stderr" not in streams:
                assert out.read_bytes() == before, case
                assert "stderr" in streams or message.encode() in result.stderr, case
            else:
                assert message.encode() in out.read_bytes(), case


def check_pipes(good):
    """Some shells make their pipes from sockets."""
    def socket_pair():
        return [end.detach() for end in socket.socketpair()]

    for make, streams in itertools.product([os.pipe, socket_pair], STREAMS):
        for at, _ in enumerate(names_for(0, streams)):
            reader, writer = make()
            result = pack("good.csv", names_for(writer, streams)[at], writer, streams)
            os.close(writer)
            with open(reader, "rb") as received:
                assert (result.returncode, received.read()) == (0, good), (result, streams)
            assert result.stderr == (None if "stderr" in streams else SUMMARY), result


def check_emptied_file():
    """The stream's position is past the file's end, so the pack would come after some zeros."""
    with open("emptied", "wb", buffering=0) as file:
        file.write(b"gone")
        file.truncate(0)
        result = pack("good.csv", "/dev/stdout", file.fileno(), {"stdout"})
    assert result.returncode == 3 and b"damaged" in result.stderr, result


def check_replaced_file(good):
    """Standard error stays with the pack that's replaced, which a `find` may still be reading."""
    Path("current").write_bytes(good)
    with open("current", "ab") as file, open("current", "rb") as replaced:
        assert pack("good.csv", "current", file.fileno(), {"stderr"}).returncode == 0
        assert Path("current").read_bytes() == replaced.read() == good


def check_terminal():
    """A terminal is neither a file nor a pipe, so it still gets the summary."""
    screen, terminal = pty.openpty()
    assert pack("good.csv", "/dev/stdout", terminal, {"stdout", "stderr"}).returncode == 0
    os.write(terminal, b"the end")
    shown = b""
    while not shown.endswith(b"the end"):
        shown += os.read(screen, 4096)
    assert SUMMARY.strip() in shown, shown


def main():
    Path("good.csv").write_text("recipe,instrument,quantity\nMinor,Probe,1\n")
    Path("bad.csv").write_text("recipe,instrument,quantity\nMinor,Probe,0\n")
    assert pack("good.csv", "trays").returncode == 0
    good = Path("trays").read_bytes()
    check_files(good)
    check_pipes(good)
    check_emptied_file()
    check_replaced_file(good)
    check_terminal()
    assert pack("good.csv", "/dev/null").returncode == 0


main()
