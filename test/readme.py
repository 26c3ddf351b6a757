#!/usr/bin/env python3
"""Runs the examples in README.md with the built program, $PROGRAM."""
import os
import re
import subprocess
from pathlib import Path
from textwrap import dedent

project = Path(__file__).resolve().parent.parent
readme = (project / "README.md").read_text()

files = re.findall(r"Here is \[(\S+)\]\S+:\n\n((?: {4}.*\n)+)", readme)
assert len(files) == 2
for name, shown in files:
    assert (project / name).read_text() == dedent(shown), f"{name} isn't as it's shown"

# After each command come a paragraph and some of the lines that it prints, in their order.
examples = re.findall(r" {4}out/pit-planner (.*)\n\n.*\n\n((?: {4}.*\n)+)", readme)
assert len(examples) == readme.count("    out/pit-planner") == 3
for args, shown in examples:
    command = [os.environ["PROGRAM"], *args.split()]
    printed = iter(subprocess.check_output(command, cwd=project, text=True).splitlines())
    for line in dedent(shown).splitlines():
        assert line in printed, f"`{args}` doesn't print: {line}"
