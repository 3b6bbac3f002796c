#!/usr/bin/env python3
"""Stops `note` while it waits for another command, such as a send. It runs in an empty folder."""
import fcntl
import os
import pathlib
import signal
import subprocess
import time

PROGRAM = os.environ["PROGRAM"]


def run(*arguments):
    return subprocess.run([PROGRAM, *arguments], check=True, capture_output=True, text=True).stdout


# A script that's run in the background inherits these as ignored.
def stop_ignoring_signals():
    for kind in signal.SIGHUP, signal.SIGINT:
        signal.signal(kind, signal.SIG_DFL)


def kept_notes():
    return [path.read_text() for path in pathlib.Path("data").glob("unsaved-note-*.txt")]


# Writes a note, stops the command with this signal once the editor has closed, and returns what it
# printed.
def stop_note(note, kind):
    command = subprocess.Popen(
        [PROGRAM, "note", "L1", "1"],
        env=os.environ | {"VISUAL": f"echo {note} >"}, stderr=subprocess.PIPE, text=True,
        preexec_fn=stop_ignoring_signals,
    )
    deadline = time.monotonic() + 20
    while f"{note}\n" not in kept_notes() and time.monotonic() < deadline:
        time.sleep(0.05)
    command.send_signal(kind)
    printed = command.communicate(timeout=60)[1]
    assert command.returncode == -kind, (command.returncode, printed)
    return printed


os.environ.update(CONDITION_DATA="data", TMPDIR=os.getcwd())
run("lender", "Tate", "tom@tate.example")
run("artwork", "L1", "--title", "Vase", "--lender", "Tate")
run("record", "L1", "--what", "Chip", "--where", "Rim")

lock = os.open("data", os.O_RDONLY)
fcntl.flock(lock, fcntl.LOCK_EX)
assert "Flaking" in stop_note("Flaking", signal.SIGINT), "the note wasn't printed"

# However it's stopped, even with no terminal left to print on, each note is kept in a file.
kinds = [signal.SIGHUP, signal.SIGTERM, signal.SIGKILL]
for kind in kinds:
    stop_note(kind.name, kind)
expected = sorted(["Flaking\n"] + [f"{kind.name}\n" for kind in kinds])
assert sorted(kept_notes()) == expected, kept_notes()

# A note that reaches the register leaves no file behind.
os.close(lock)
os.environ["VISUAL"] = "echo Stable >"
run("note", "L1", "1")
assert "Note:  Stable" in run("show", "L1") and sorted(kept_notes()) == expected
