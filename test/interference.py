#!/usr/bin/env python3
"""Changes the files that $PROGRAM is using, in the middle of its run."""
import contextlib
import os
import signal
import subprocess
import time
from pathlib import Path

PROGRAM = os.environ["PROGRAM"]
HEADER = b"id,version\n"
CAP = 100


def make_export(version, numbers=range(20_000)):
    return b"".join(b"%d,%s\n" % (number, version) for number in numbers)


OLD = HEADER + make_export(b"old")
NEW = HEADER + make_export(b"new")


def wait_for(path):
    while not path.exists():
        time.sleep(0.01)


def full_pipe():
    reader, writer = os.pipe()
    os.set_blocking(writer, False)
    with contextlib.suppress(BlockingIOError):
        while True:
            os.write(writer, b"\n")
    os.set_blocking(writer, True)
    return open(reader, "rb"), open(writer, "wb")


def write_again(path):
    with path.open("r+b") as file:
        file.write(NEW)


def add_rows(path):
    with path.open("ab") as file:
        file.write(make_export(b"new", range(20_000, 21_000)))


def cut_short(path):
    os.truncate(path, 100)


def rename(path):
    path.rename(path.with_suffix(".moved"))


def rename_another_over(path):
    other = path.with_suffix(".other")
    other.write_bytes(NEW)
    other.rename(path)


def split_while_changing(change, given_as, options):
    """Makes the change while the run waits for its uploader. Returns the parts' rows too."""
    out = Path(f"{change.__name__}-{given_as}{''.join(options)}")
    export = out.with_suffix(".csv")

    # A script may have read the first line itself, as it would to drop a title.
    title = b"A title...\n" if given_as == "rest-of-stdin" else b""
    export.write_bytes(title + OLD)
    os.utime(export, (0, 0))
    command = [PROGRAM, "-f", "csv", "-l", "1MB", "--max-records", str(CAP), "-o", out, *options]
    uploader, stdout = full_pipe()
    with uploader, stdout, export.open("rb", buffering=0) as file:
        file.seek(len(title))
        stdin = subprocess.DEVNULL if given_as == "operand" else file
        if given_as == "operand":
            command.append(export)
        with subprocess.Popen(command, stdin=stdin, stdout=stdout, stderr=subprocess.PIPE) as run:
            stdout.close()
            wait_for(out / "part-000001.csv")
            change(export)
            announced = uploader.read().decode().split()
            messages = run.stderr.read().decode()

    assert announced == sorted(map(str, out.iterdir())), out
    rows = b"".join(Path(part).read_bytes().removeprefix(HEADER) for part in announced)
    return run.returncode, messages, rows


def check_input_file(given_as):
    for change in write_again, add_rows, cut_short:
        counts = []
        for options in [], ["--resume"]:
            code, messages, rows = split_while_changing(change, given_as, options)
            assert code == 3 and "changed" in messages, (change, given_as, messages)
            assert OLD.startswith(HEADER + rows) and rows.endswith(b"\n"), (change, given_as)
            counts.append(rows.count(b"\n"))

        # Only a run without --resume saves the part that was open.
        assert counts[1] == (counts[0] - 1) // CAP * CAP, counts

    for change in rename, Path.unlink, rename_another_over:
        code, messages, rows = split_while_changing(change, given_as, [])
        assert code == 0 and HEADER + rows == OLD, (change, given_as, messages)


signal.alarm(300)  # A run that never makes its first part would otherwise hang this script.
check_input_file("operand")
check_input_file("stdin")
check_input_file("rest-of-stdin")
