"""What the scripts in this folder share."""
import contextlib
import os
import time
from pathlib import Path

PROGRAM = os.environ["PROGRAM"]


def wait_for(path):
    while not path.exists():
        time.sleep(0.01)


def full_pipe():
    """Returns a reader and a writer. A run that writes to it waits, as for a slow uploader."""
    reader, writer = os.pipe()
    os.set_blocking(writer, False)
    with contextlib.suppress(BlockingIOError):
        while True:
            os.write(writer, b"\n")
    os.set_blocking(writer, True)
    return open(reader, "rb"), open(writer, "wb")


def read_folder(folder, pattern="*"):
    """Returns all that's below the folder by its path there, with None for another folder."""
    return {
        str(path.relative_to(folder)): None if path.is_dir() else path.read_bytes()
        for path in Path(folder).rglob(pattern)
    }
