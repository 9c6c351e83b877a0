#!/usr/bin/env python3
"""convert needs two inputs. It has to refuse one that's given twice, under any two of its names."""
import contextlib
import itertools
import os
import pty
import socket
import subprocess

SAMPLES = b"0 0.0\n10 1.0\n"
VALUES = b"10\n"
CONVERTED = (0, b"raw,reading,status,lowest,highest\n10,1.0,certain,1.0,1.0\n", b"")
REFUSED = (2, b"", b"unscale: SAMPLES and VALUES can't be the same file, or both be standard input\n")
STDIN_NAMES = ["-", "/dev/stdin", "/dev/fd/0", "link"]


def write(name, data):
    with open(name, "wb") as file:
        file.write(data)


# Each of these gives a standard input that holds the data, and all the names that it can be read by.
@contextlib.contextmanager
def from_pipe(data):
    reader, writer = os.pipe()
    os.write(writer, data)
    os.close(writer)
    with open(reader, "rb") as stdin:
        yield stdin, STDIN_NAMES


@contextlib.contextmanager
def from_file(data):
    write("file", data)
    with open("file", "rb") as stdin:
        yield stdin, STDIN_NAMES + ["file", "./file"]


@contextlib.contextmanager
def from_socket(data):
    stdin, writer = socket.socketpair()
    with stdin, writer:
        writer.sendall(data)
        writer.shutdown(socket.SHUT_WR)
        yield stdin, ["-"]


@contextlib.contextmanager
def from_terminal(data):
    keyboard, terminal = pty.openpty()
    with open(keyboard, "wb", buffering=0) as keys, open(terminal, "rb") as stdin:
        keys.write(data + b"\x04" * 4)
        yield stdin, ["-"]


def check(source, data, samples, values, expected):
    with source(data) as (stdin, _):
        command = [os.environ["PROGRAM"], "convert", samples, values]
        result = subprocess.run(command, stdin=stdin, capture_output=True, timeout=60)
    actual = (result.returncode, result.stdout, result.stderr)
    assert actual == expected, (source.__name__, samples, values, actual)


if __name__ == "__main__":
    write("samples", SAMPLES)
    write("values", VALUES)
    os.symlink("/dev/stdin", "link")
    for source in [from_pipe, from_file, from_socket, from_terminal]:
        with source(b"") as (_, names):
            for first, second in itertools.permutations(names, 2):
                check(source, SAMPLES, first, second, REFUSED)
            for name in names:
                check(source, SAMPLES, name, "values", CONVERTED)
                check(source, VALUES, "samples", name, CONVERTED)
                check(source, SAMPLES, name, name, REFUSED)

    # Opening a named pipe would wait for a writer, and there's none.
    os.mkfifo("fifo")
    check(from_pipe, b"", "fifo", "./fifo", REFUSED)
