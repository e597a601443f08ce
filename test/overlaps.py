#!/usr/bin/env python3
"""Saves a newer model during a repack that reads its output by a descriptor, which a simulated machine can't."""
import os
import shutil
import tempfile
import time

from program import finish, run, start

run("generate terrain old --detail 500 --old-writer")
for repack in ["repack /dev/stdin m", "repack /dev/fd/3 m 3<&0 < /dev/null"]:
    # The newer model is saved before the repack starts, as it starts, or while it works.
    for delay in [None, 0, 0.01, 0.3]:
        shutil.copy("old", "m")
        time.sleep(0.02)  # A file's times are only as fine as the disk's clock.
        with open("m", "rb") as opened:
            if delay is not None:
                process = start(repack, opened)
                time.sleep(delay)
            run("generate fan m --detail 3")
            code, _ = finish(start(repack, opened) if delay is None else process)
        assert code in (0, 3) and run("count m") == b"18 triangles\n", (repack, delay)

# A temporary file has no name either, but it was never the output.
with tempfile.TemporaryFile(dir=".") as temporary, open("m", "rb") as fan:
    shutil.copyfileobj(fan, temporary)
    temporary.seek(0)
    run("generate sheet m --detail 4")
    run("repack /dev/stdin m", temporary)
    assert run("count m") == b"18 triangles\n"

# Nor was a file that was removed well after the output was saved.
run("generate sheet removed --detail 4")
with open("removed", "rb") as removed:
    time.sleep(0.1)
    os.remove("removed")
    run("repack /dev/stdin m", removed)
    assert run("count m") == b"32 triangles\n"
