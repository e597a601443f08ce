#!/usr/bin/env python3
"""Sends each command's model to the program's own streams, which a simulated machine doesn't have.

However a stream is named, and whatever else is joined to it, it has to get the model and nothing else.
"""
import itertools
from pathlib import Path

from program import run

commands = [
    "generate globe {} --detail 50",
    "generate globe {} --detail 50 --old-writer",
    "repack old {}",
    "import square.obj {}",
    "export old {}",
]

# An output, and the redirections that lead it to the shell's standard output.
outputs = [
    ("/dev/stdout", ""),
    ("/dev/fd/1", ""),
    ("/dev/./stdout", ""),
    ("/dev/stdout", "2>&1"),
    ("/dev/stderr", "2>&1"),
    ("/dev/stderr", "2>&1 > /dev/null"),
    ("/dev/fd/3", "3>&1"),
    ("/dev/fd/3", "3>&1 2>&1 > /dev/null"),
]


def through_pipe(arguments):
    return run(arguments)


def through_file(arguments):
    with open("redirected", "wb") as file:
        run(arguments, stdout=file)
    return Path("redirected").read_bytes()


def after_other_contents(arguments):
    """A stream is added to, so it doesn't matter that its file is one which the command wouldn't replace."""
    earlier = b"STRP" if arguments.startswith("export") else b"v 0 0 0\n"
    Path("redirected").write_bytes(earlier)
    with open("redirected", "ab") as file:
        run(arguments, stdout=file)
    both = Path("redirected").read_bytes()
    assert both.startswith(earlier), arguments
    return both[len(earlier):]


run("generate terrain old --detail 50 --old-writer")
Path("square.obj").write_text("v 0 0 0\nv 1 0 0\nv 1 1 0\nv 0 1 0\nf 1 2 3 4\n")
wrong = []
receivers = [through_pipe, through_file, after_other_contents]
for command, (out, redirections), receive in itertools.product(commands, outputs, receivers):
    Path("plain").unlink(missing_ok=True)
    assert (b" triangles\n" if command.startswith("export") else b" triangles in ") in run(command.format("plain"))
    arguments = f"{command.format(out)} {redirections}"
    if receive(arguments) != Path("plain").read_bytes():
        wrong.append(f"{arguments} ({receive.__name__})")
assert not wrong, f"{len(wrong)} runs sent something other than the model, such as: {wrong[0]}"
