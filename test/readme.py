#!/usr/bin/env python3
"""Runs the commands in README.md, and checks that its first example shows what really happens."""
import os
import pathlib
import shutil
import subprocess
import textwrap

TOP = pathlib.Path(__file__).resolve().parent.parent
README = (TOP / "README.md").read_text(encoding="utf-8")


def expect_shown(text):
    assert "\n\n" + textwrap.indent(text, "    ") + "\n" in README, text


shutil.copytree(TOP / "sample", "sample")
os.mkdir("out")
os.symlink(os.environ["PROGRAM"], "out/fieldnest")

for name in ["short.txt", "short.profile"]:
    expect_shown((TOP / "sample" / name).read_text(encoding="utf-8"))

lines = README.replace("\\\n", "").splitlines()
commands = [line for line in lines if line.startswith("    out/fieldnest ")]
assert any("short.txt" in command for command in commands)
for command in commands:
    ran = subprocess.run(command, shell=True, check=True, stdout=subprocess.PIPE, encoding="utf-8")
    if "short.txt" in command:
        expect_shown(ran.stdout)
