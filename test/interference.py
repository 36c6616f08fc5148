#!/usr/bin/env python3
"""Changes the files that $PROGRAM is using, in the middle of its run."""
import os
import shutil
import signal
import subprocess
from pathlib import Path

from helpers import PROGRAM, full_pipe, read_folder, wait_for

HEADER = b"id,version\n"
CAP = 100


def make_export(version, numbers=range(20_000)):
    return b"".join(b"%d,%s\n" % (number, version) for number in numbers)


OLD = HEADER + make_export(b"old")
NEW = HEADER + make_export(b"new")


def write_again(path):
    with path.open("r+b") as file:
        file.write(NEW)


def add_rows(path):
    with path.open("ab") as file:
        file.write(make_export(b"new", range(20_000, 21_000)))


def cut_short(path):
    os.truncate(path, 100)


def rename(path):
    path.rename(path.with_suffix(".moved"))


def rename_another_over(path):
    other = path.with_suffix(".other")
    other.write_bytes(NEW)
    other.rename(path)


def split_while_changing(change, given_as, options):
    """Makes the change while the run waits for its uploader. Returns the parts' rows too."""
    out = Path(f"{change.__name__}-{given_as}{''.join(options)}")
    export = out.with_suffix(".csv")

    # A script may have read the first line itself, as it would to drop a title.
    title = b"A title...\n" if given_as == "rest-of-stdin" else b""
    export.write_bytes(title + OLD)
    os.utime(export, (0, 0))
    command = [PROGRAM, "-f", "csv", "-l", "1MB", "--max-records", str(CAP), "-o", out, *options]
    uploader, stdout = full_pipe()
    with uploader, stdout, export.open("rb", buffering=0) as file:
        file.seek(len(title))
        stdin = subprocess.DEVNULL if given_as == "operand" else file
        if given_as == "operand":
            command.append(export)
        with subprocess.Popen(command, stdin=stdin, stdout=stdout, stderr=subprocess.PIPE) as run:
            stdout.close()
            wait_for(out / "part-000001.csv")
            change(export)
            announced = uploader.read().decode().split()
            messages = run.stderr.read().decode()

    assert announced == sorted(map(str, out.iterdir())), out
    rows = b"".join(Path(part).read_bytes().removeprefix(HEADER) for part in announced)
    return run.returncode, messages, rows


def check_input_file(given_as):
    for change in write_again, add_rows, cut_short:
        counts = []
        for options in [], ["--resume"]:
            code, messages, rows = split_while_changing(change, given_as, options)
            assert code == 3 and "changed" in messages, (change, given_as, messages)
            assert OLD.startswith(HEADER + rows) and rows.endswith(b"\n"), (change, given_as)
            counts.append(rows.count(b"\n"))

        # Only a run without --resume saves the part that was open.
        assert counts[1] == (counts[0] - 1) // CAP * CAP, counts

    for change in rename, Path.unlink, rename_another_over:
        code, messages, rows = split_while_changing(change, given_as, [])
        assert code == 0 and HEADER + rows == OLD, (change, given_as, messages)


def start_on_pipe(command, cwd=None):
    """Returns once the run has announced its first part, and holds a record for its second."""
    pipes = {"stdin": subprocess.PIPE, "stdout": subprocess.PIPE, "stderr": subprocess.PIPE}
    run = subprocess.Popen(command, bufsize=0, cwd=cwd, **pipes)
    run.stdin.write(b"a,b\n1,2\n3,4\n")
    assert run.stdout.readline().endswith(b"/part-000001.csv\n")
    return run


def check_replaced_folder(take_away, options):
    out = Path(f"{take_away.__name__}{''.join(options)}")
    command = [PROGRAM, "-f", "csv", "-l", "8", "-o", out, *options]
    with start_on_pipe(command) as first:
        take_away(out)
        subprocess.run(command, input=b"x,y\n8,9\n", capture_output=True, check=True)
        announced, messages = first.communicate(b"5,6\n")

    assert first.returncode == 4 and b"--out" in messages and not announced, messages
    assert read_folder(out) == {"part-000001.csv": b"x,y\n8,9\n"}


def check_removed_working_folder():
    out = Path("working")
    out.mkdir()
    with start_on_pipe([PROGRAM, "-f", "csv", "-l", "8", "-o", "."], cwd=out) as run:
        shutil.rmtree(out)
        announced, messages = run.communicate(b"5,6\n")

    assert run.returncode == 4 and b"incomplete" in messages and not announced, messages


def check_uploaded_parts_are_removed():
    out = Path("uploaded")
    with start_on_pipe([PROGRAM, "-f", "csv", "-l", "8", "-o", out]) as run:
        (out / "part-000001.csv").unlink()
        _, messages = run.communicate(b"5,6\n")

    assert run.returncode == 0, messages
    assert read_folder(out) == {"part-000002.csv": b"a,b\n3,4\n", "part-000003.csv": b"a,b\n5,6\n"}


signal.alarm(300)  # A run that never makes its first part would otherwise hang this script.
check_input_file("operand")
check_input_file("stdin")
check_input_file("rest-of-stdin")
for take_away in shutil.rmtree, rename:
    for options in [], ["--resume"]:
        check_replaced_folder(take_away, options)
check_removed_working_folder()
check_uploaded_parts_are_removed()
