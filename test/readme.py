#!/usr/bin/env python3
"""Runs README.md's examples in order, and checks that each prints what's shown below it."""
import os
import re
import shutil
import subprocess
import textwrap
from pathlib import Path

project = Path(__file__).resolve().parent.parent
shutil.copytree(project / "examples", "examples")
os.mkdir("tmp")
os.symlink(os.environ["PROGRAM"], "tmp/strips")

examples = re.findall(r"^    \$ (.*)\n((?:    [^$].*\n)*)", (project / "README.md").read_text(), re.MULTILINE)
assert examples
for command, shown in examples:
    printed = subprocess.check_output(command, shell=True, text=True, timeout=120)
    assert printed == textwrap.dedent(shown), f"`{command}` printed {printed!r}"
