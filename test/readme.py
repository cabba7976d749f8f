#!/usr/bin/env python3
# Runs the example in README.md's "Try it", and compares what it prints, apart from the times.
import os
import pathlib
import re
import shutil
import subprocess

project = pathlib.Path(__file__).resolve().parent.parent
shutil.copy(project / "example/settings.json", ".")
os.mkdir("commands")
os.symlink(os.environ["PROGRAM"], "commands/owed")
os.environ["PATH"] = os.path.abspath("commands") + os.pathsep + os.environ["PATH"]


def without_times(text):
    return re.sub(r"\d{4}-\d\d-\d\d \d\d:\d\d UTC", "TIME", text).strip()


section = (project / "README.md").read_text().split("## Try it\n")[1].split("\n## ")[0]
steps = re.findall(r"^    \$ (.*)\n((?:    (?!\$).*\n|\n)*)", section, re.M)
assert steps
for command, shown in steps:
    printed = subprocess.run(command, shell=True, check=True, stdout=subprocess.PIPE, text=True).stdout
    assert without_times(printed) == without_times(re.sub(r"(?m)^    ", "", shown)), (command, printed)
