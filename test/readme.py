#!/usr/bin/env python3
# Runs the commands in README.md's example, in one shell, and expects just the output that it shows.
import difflib
import re
import shutil
import subprocess
from pathlib import Path

PROJECT = Path(__file__).resolve().parent.parent

shutil.copytree(PROJECT / "example", "example")
blocks = re.findall(r"^```console\n(.*?)^```$", (PROJECT / "README.md").read_text(), re.M | re.S)
lines = "".join(blocks).splitlines(keepends=True)
commands = [line[2:] for line in lines if line.startswith("$ ")]
shown = [line for line in lines if not line.startswith("$ ")]
assert commands and shown

script = 'gaiji() { "$PROGRAM" "$@"; }\n' + "".join(commands)
run = subprocess.run(["sh", "-c", script], stdout=subprocess.PIPE, stderr=subprocess.STDOUT)
printed = run.stdout.decode().splitlines(keepends=True)
assert printed == shown, "".join(difflib.unified_diff(shown, printed, "README.md", "printed"))
