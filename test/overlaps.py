#!/usr/bin/env python3
"""Saves a newer model during a repack that reads its output by a descriptor, which a simulated machine can't."""
import subprocess
import time


def start(arguments):
    return subprocess.Popen(f'exec "$PROGRAM" {arguments}', shell=True, stdout=subprocess.PIPE, text=True)


def finish(process):
    printed = process.communicate(timeout=120)[0]
    return process.returncode, printed


def run(arguments):
    return finish(start(arguments))


assert run("generate terrain m --detail 700 --old-writer")[0] == 0
repack = start("repack /dev/stdin m < m")
time.sleep(0.5)
assert run("generate fan m --detail 3")[0] == 0
assert finish(repack)[0] in (0, 3)
assert run("count m") == (0, "18 triangles\n")
