"""Runs the built program on the files `samples` and `values`, and reads what it prints."""
import os
import re
import subprocess

from support.model import show


def run(named, *arguments):
    command = [os.environ["PROGRAM"], *arguments, *(f"--rounding={style}" for style in named)]
    return subprocess.run(command, capture_output=True, text=True)


def write_samples(samples, places):
    with open("samples", "w") as file:
        file.writelines(f"{raw} {show(digits, places)}\n" for raw, digits in samples)


def offers(named=()):
    result = run(named, "fit", "samples")
    assert result.returncode == 0, result.stderr
    rows = re.findall(r"^(\S+) +\(raw \* (-?\d+) ([-+]) (\d+)\) / (\d+)", result.stdout, re.M)
    return {style: (int(m), int(sign + a), int(d)) for style, m, sign, a, d in rows}


def conversions(raws, named=()):
    with open("values", "w") as file:
        file.writelines(f"{raw}\n" for raw in raws)
    result = run(named, "convert", "samples", "values")
    assert result.returncode == 0, result.stderr
    rows = [row.replace(".", "").split(",") for row in result.stdout.splitlines()[1:]]
    assert [int(row[0]) for row in rows] == list(raws)
    return [(int(reading), status, int(low), int(high)) for _, reading, status, low, high in rows]


def named_lines(named=()):
    result = run(named, "fit", "samples")
    assert result.returncode == 1, result.stderr
    return [int(line) for line in re.findall(r"^  line (\d+):", result.stderr, re.M)]
