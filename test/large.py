#!/usr/bin/env python3
"""Pipes large exports through $PROGRAM, and checks the rules with Python's own readers."""
import csv
import io
import itertools
import json
import random
import signal
import subprocess
from pathlib import Path

from helpers import PROGRAM, full_pipe, read_folder, wait_for

LIMIT = 100_000
csv.field_size_limit(1 << 30)


def make_records():
    """Returns 50 MB of records as CSV, with some groups and records over the limit."""
    rng = random.Random(1)
    records = []
    for order in range(30_000):
        for _ in range(3000 if order % 5000 == 7 else rng.randint(1, 12)):
            length = rng.randint(1, 30_000) if rng.random() < 0.001 else rng.randint(0, 12)
            note = 'é"\r\n,]}\\' * length
            records.append({"id": str(len(records) + 1), "note": note, "order": str(order)})
    return records


def write_csv(records):
    out = io.StringIO(newline="")
    writer = csv.DictWriter(out, ["id", "note", "order"])
    writer.writeheader()
    writer.writerows(records)
    return out.getvalue().encode()


def read_csv(data):
    return list(csv.DictReader(io.StringIO(data.decode(), newline=""), strict=True))


def write_json(records):
    return json.dumps(records, ensure_ascii=False, separators=(",", ":")).encode()


def check_rules(name, write, read, records, max_records=None):
    out = f"capped-{name}" if max_records else name
    command = [PROGRAM, "-f", name, "-l", str(LIMIT), "-k", "order", "-o", out]
    if max_records:
        command += ["--max-records", str(max_records)]

    def fits(some):
        return len(write(some)) <= LIMIT and (not max_records or len(some) <= max_records)

    run = subprocess.run(command, input=write(records), capture_output=True)
    assert run.returncode == 1, run.stderr
    announced = run.stdout.decode().splitlines()
    assert announced == sorted(str(path) for path in Path(out).glob("part-*"))

    kept, part_of = [], {}
    for path in announced:
        data = Path(path).read_bytes()
        part = read(data)
        assert part and data == write(part) and fits(part), path
        kept += part
        part_of.update((record["id"], path) for record in part)

    aside = {r["id"]: r for r in records if len(write([r])) > LIMIT}
    assert kept == [r for r in records if r["id"] not in aside]
    assert read_folder(Path(out, "set-aside")) == {
        f"record-{int(number):06}.{name}": write([r]) for number, r in aside.items()
    }

    divided = 0
    for _, group in itertools.groupby(kept, lambda record: record["order"]):
        group = list(group)
        if len({part_of[record["id"]] for record in group}) > 1:
            assert not fits(group), group[0]["order"]
            divided += 1
    assert divided and aside, "the export should have both hard cases"


def finished_files(name):
    """Leaves out the hidden files that a killed run leaves behind."""
    return read_folder(name, "[!.]*")


def check_resuming(name, write, records):
    """Stops some runs midway, and compares the result with the folder that check_rules made."""
    out, export = f"resumed-{name}", write(records)
    command = [PROGRAM, "-f", name, "-l", str(LIMIT), "-k", "order", "-o", out, "--resume"]
    pipes = {"stdin": subprocess.PIPE, "stdout": subprocess.DEVNULL, "stderr": subprocess.DEVNULL}
    for fifths, stop in enumerate([signal.SIGKILL, signal.SIGTERM, signal.SIGKILL], start=1):
        with subprocess.Popen(command, **pipes) as run:
            run.stdin.write(export[: len(export) * fifths // 5])
            run.stdin.flush()
            run.send_signal(stop)
            assert run.wait() == -stop

    stopped = finished_files(out)
    changed = export.replace(b"5007", b"5008")
    run = subprocess.run(command + ["--announce-from", "1"], input=changed, capture_output=True)
    assert run.returncode == 2 and not run.stdout and finished_files(out) == stopped, run.stderr

    run = subprocess.run(command + ["--announce-from", "4"], input=export, capture_output=True)
    assert run.returncode == 1 and b"resuming after" in run.stderr, run.stderr
    assert finished_files(out) == finished_files(name)
    assert run.stdout.decode().splitlines() == sorted(map(str, Path(out).glob("part-*")))[3:]


def check_open_pipe():
    command = [PROGRAM, "-f", "json", "-l", "5", "-o", "live"]
    with subprocess.Popen(command, stdin=subprocess.PIPE, stdout=subprocess.PIPE) as run:
        run.stdin.write(b"[1,2,3,4")
        run.stdin.flush()
        assert run.stdout.readline() == b"live/part-000001.json\n"
        assert Path("live/part-000001.json").read_text() == "[1,2]"
        run.send_signal(signal.SIGTERM)
        assert run.stdout.read() == b"live/part-000002.json\n"
        assert run.wait() == -signal.SIGTERM
        assert Path("live/part-000002.json").read_text() == "[3]"


def check_signal_behind_slow_uploader(out, does_uploader_die):
    """Ctrl-C ends the uploader too, but a signal for this process alone doesn't."""
    uploader, stdout = full_pipe()
    command = [PROGRAM, "-f", "json", "-l", "5", "-o", out]
    pipes = {"stdin": subprocess.PIPE, "stdout": stdout, "stderr": subprocess.PIPE}
    with uploader, stdout, subprocess.Popen(command, **pipes) as run:
        run.stdin.write(b"[1,2,3,4")
        run.stdin.flush()
        wait_for(Path(out, "part-000001.json"))
        run.send_signal(signal.SIGTERM)
        if does_uploader_die:
            uploader.close()
        messages = run.stderr.read().decode()
        assert Path(out, "part-000002.json").read_text() == "[3]"
        for number in 1, 2:
            assert f"{out}/part-{number:06}.json was saved, but not announced" in messages
        assert run.wait() == -signal.SIGTERM


signal.alarm(300)  # A part that is never announced would otherwise hang this script.
records = make_records()
check_rules("csv", write_csv, read_csv, records)
check_rules("json", write_json, json.loads, records)
check_rules("csv", write_csv, read_csv, records, max_records=500)
check_rules("json", write_json, json.loads, records, max_records=500)
check_resuming("csv", write_csv, records)
check_resuming("json", write_json, records)
check_open_pipe()
check_signal_behind_slow_uploader("dead", does_uploader_die=True)
check_signal_behind_slow_uploader("slow", does_uploader_die=False)
