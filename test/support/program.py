"""Runs the built program on the files `samples` and `values`, and reads what it prints."""
import collections
import math
import os
import re
import resource
import subprocess

from support.model import show


def run(named, *arguments, before_start=None):
    command = [os.environ["PROGRAM"], *arguments, *(f"--rounding={style}" for style in named)]
    return subprocess.run(command, capture_output=True, text=True, preexec_fn=before_start)


def write_samples(samples, places):
    with open("samples", "w") as file:
        file.writelines(f"{raw} {show(digits, places)}\n" for raw, digits in samples)


def offers(named=()):
    result = run(named, "fit", "samples")
    assert result.returncode == 0, result.stderr
    rows = re.findall(r"^(\S+) +\(raw \* (-?\d+) ([-+]) (\d+)\) / (\d+)", result.stdout, re.M)
    return {style: (int(m), int(sign + a), int(d)) for style, m, sign, a, d in rows}


def conversions(raws, named=()):
    with open("values", "w") as file:
        file.writelines(f"{raw}\n" for raw in raws)
    result = run(named, "convert", "samples", "values")
    assert result.returncode == 0, result.stderr
    rows = [row.replace(".", "").split(",") for row in result.stdout.splitlines()[1:]]
    assert [int(row[0]) for row in rows] == list(raws)
    return [(int(reading), status, int(low), int(high)) for _, reading, status, low, high in rows]


def named_lines(named=()):
    result = run(named, "fit", "samples")
    assert result.returncode == 1, result.stderr
    return [int(line) for line in re.findall(r"^  line (\d+):", result.stderr, re.M)]


def timed_fit(samples, places, named=(), options=(), *, limit):
    """Runs fit, which has to take less than `limit` seconds, and returns its result and its time.

    It counts the processor's time, so that a busy machine doesn't matter.
    """
    def stop_at_limit():
        resource.setrlimit(resource.RLIMIT_CPU, (math.ceil(limit), math.ceil(limit)))

    write_samples(samples, places)
    before = resource.getrusage(resource.RUSAGE_CHILDREN).ru_utime
    result = run(named, "fit", "samples", *options, before_start=stop_at_limit)
    seconds = resource.getrusage(resource.RUSAGE_CHILDREN).ru_utime - before
    assert result.returncode >= 0 and seconds < limit, (result.returncode, seconds, limit)
    return result, seconds


def seconds_for_a_million():
    """Times a million plain samples, which gives a limit that suits this machine."""
    result, seconds = timed_fit(((raw, raw) for raw in range(1_000_000)), 0, limit=600)
    assert result.returncode == 0, result.stderr
    return seconds


def outcome_of_ten_misprints(samples, named, limit):
    """Returns the last line of the conflict, or counts the samples that were set aside."""
    result, _ = timed_fit(samples, 0, named, ["--misprints=10"], limit=limit)
    if result.returncode == 1:
        return result.stderr.splitlines()[-1]
    assert result.returncode == 0, result.stderr
    listed = re.findall(r"line \d+: (\S+) (\S+)  \((\w+),", result.stderr)
    return collections.Counter((int(raw), int(digits), kind) for raw, digits, kind in listed)
