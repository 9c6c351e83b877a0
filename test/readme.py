#!/usr/bin/env python3
"""Runs README.md's examples in order, in one folder. Each has to print just what's shown."""
import os
import pathlib
import re
import subprocess

README = pathlib.Path(__file__).resolve().parent.parent / "README.md"


def examples():
    """Returns each indented command that follows a $, and the lines that are shown below it."""
    text = README.read_text(encoding="utf-8")
    found = re.findall(r"^    \$ (.*)\n((?:\n?    (?!\$ ).*\n)*)", text, re.M)
    assert found, "README.md has no examples"
    return [(command, re.sub(r"^    ", "", shown, flags=re.M)) for command, shown in found]


if __name__ == "__main__":
    os.symlink(os.environ["PROGRAM"], "unscale")
    os.environ["PATH"] = os.getcwd() + os.pathsep + os.environ["PATH"]
    for command, shown in examples():
        result = subprocess.run(
            command, shell=True, stdout=subprocess.PIPE, stderr=subprocess.STDOUT, text=True
        )
        assert result.stdout == shown, (command, result.stdout)
