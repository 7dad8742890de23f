#!/usr/bin/env python3
"""The example in README.md runs from start to end, and prints what README.md says that it does."""
import os
import pathlib
import re
import subprocess

tests = pathlib.Path(__file__).resolve().parent
readme = (tests.parent / "README.md").read_text()
example, printed = re.search(r"```sh\n(.*?)```.*?```text\n(.*?)```", readme, re.DOTALL).groups()

# This folder stands in for the project's, and the program has already been built.
os.symlink(tests, "test")
os.mkdir("tmp")
script = example.replace("stet build\n", "").replace("./main", '"$PROGRAM"').replace("2525", os.environ["PORT"])
ran = subprocess.run(["sh", "-ec", script], capture_output=True, text=True, timeout=120)

assert ran.returncode == 0 and ran.stderr.count(": accepted") == 2, ran.stderr
assert printed in ran.stdout, ran.stdout
