#!/usr/bin/env python3
"""Saves a newer model during a repack that reads its output by a descriptor, which a simulated machine can't."""
import os
import shutil
import subprocess
import tempfile
import time


def start(arguments, stdin=None):
    return subprocess.Popen(f'exec "$PROGRAM" {arguments}', shell=True, stdin=stdin, stdout=subprocess.PIPE, text=True)


def finish(process):
    printed = process.communicate(timeout=120)[0]
    return process.returncode, printed


def run(arguments, stdin=None):
    return finish(start(arguments, stdin))


assert run("generate terrain old --detail 500 --old-writer")[0] == 0
for repack in ["repack /dev/stdin m", "repack /dev/fd/3 m 3<&0 < /dev/null"]:
    # The newer model is saved before the repack starts, as it starts, or while it works.
    for delay in [None, 0, 0.01, 0.3]:
        shutil.copy("old", "m")
        time.sleep(0.02)  # A file's times are only as fine as the disk's clock.
        with open("m", "rb") as opened:
            if delay is not None:
                process = start(repack, opened)
                time.sleep(delay)
            assert run("generate fan m --detail 3")[0] == 0
            code, _ = run(repack, opened) if delay is None else finish(process)
        assert code in (0, 3) and run("count m") == (0, "18 triangles\n"), (repack, delay)

# A temporary file has no name either, but it was never the output.
with tempfile.TemporaryFile(dir=".") as temporary, open("m", "rb") as fan:
    shutil.copyfileobj(fan, temporary)
    temporary.seek(0)
    assert run("generate sheet m --detail 4")[0] == 0
    assert run("repack /dev/stdin m", temporary)[0] == 0
    assert run("count m") == (0, "18 triangles\n")

# Nor was a file that was removed well after the output was saved.
assert run("generate sheet removed --detail 4")[0] == 0
with open("removed", "rb") as removed:
    time.sleep(0.1)
    os.remove("removed")
    assert run("repack /dev/stdin m", removed)[0] == 0
    assert run("count m") == (0, "32 triangles\n")
