#!/usr/bin/env python3
# Runs the example in README.md. Each sh block has to print just the text block after it, if it has one.
import os
import pathlib
import re
import subprocess

readme = (pathlib.Path(__file__).resolve().parent.parent / "README.md").read_text(encoding="utf-8")
steps = re.findall(r"```sh\n(.*?)```\n(?:```text\n(.*?)```)?", readme, re.DOTALL)
assert len(steps) == 4, "expected the folders, the report, the list and the check"

os.mkdir("commands")
os.symlink(os.environ["PROGRAM"], "commands/disposal")
os.environ["PATH"] = os.path.abspath("commands") + os.pathsep + os.environ["PATH"]
os.mkdir("empty")
for commands, shown in steps:
    result = subprocess.run(["sh", "-ec", commands], cwd="empty", capture_output=True, text=True, timeout=60)
    assert (result.stdout, result.stderr) == (shown, ""), result
