#!/usr/bin/env python3
"""Runs the README's example through the built program, $PROGRAM, and checks that each command
prints just what's shown below it."""
import os
import re
import subprocess
import textwrap
from pathlib import Path

project = Path(__file__).resolve().parent.parent
os.mkdir("out")
os.symlink(os.environ["PROGRAM"], "out/tapnote")
os.symlink(project / "examples", "examples")

# A command's output runs on to the next command, or the end of its indented block.
readme = (project / "README.md").read_text()
steps = re.findall(r"^    \$ (.*)\n((?:\n*    (?!\$).*\n)*)", readme, re.MULTILINE)
for name in ["pack", "add", "days", "restore", "grid"]:
    assert any(f"tapnote {name} " in command for command, _ in steps), name
for command, shown in steps:
    result = subprocess.run(command, shell=True, capture_output=True, text=True)
    assert result.returncode == 0 and result.stderr == "", result
    assert result.stdout == textwrap.dedent(shown), result
