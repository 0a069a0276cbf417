#!/usr/bin/env python3
# Runs README.md's examples as they're written, and expects each to print what's shown below it.
import os
import re
import subprocess
import textwrap
from pathlib import Path

project = Path(__file__).resolve().parent.parent
readme = (project / "README.md").read_text()
blocks = [textwrap.dedent(block) for block in re.findall(r"(?m)(?:^    .*\n)+", readme)]
assert len(blocks) == 4, "each of the two examples has its commands, and then their output"

# The program is built already.
os.mkdir("tmp")
os.symlink(os.environ["PROGRAM"], "tmp/trim")
os.symlink(project / "test", "test")

for commands, shown in zip(blocks[::2], blocks[1::2]):
    script = commands.removeprefix("stet build -o tmp/trim\n")
    run = subprocess.run(["sh", "-ec", script], check=True, capture_output=True, text=True)
    assert run.stdout == shown, run.stdout
