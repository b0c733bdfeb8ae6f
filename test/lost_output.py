#!/usr/bin/env python3
# Delivers and retracts with nobody reading the output, as after `| head`.
import os
import pathlib
import subprocess
import sys

demo = pathlib.Path(__file__).resolve().parent.parent / "demo"
sys.path.insert(0, str(demo))
import portal

program = os.environ["PROGRAM"]


def run_unread(*arguments):
    settings = {**os.environ, "PORTAL_URL": os.environ["URL"], "PORTAL_TOKEN": "demo"}
    reader, writer = os.pipe()
    os.close(reader)
    return subprocess.run([program, *arguments], env=settings, stdout=writer).returncode


def copies():
    return sum(contents.count(b"Widgets cost") for _, contents in portal.released.values())


portal.start(int(os.environ["PORT"]))
subprocess.check_call([program, "init", "matter", "--prefix", "ACME"])
subprocess.check_call([program, "pack", "matter", demo / "batch", "--limit", "800"])

# Each command finishes its work, and then reports that its output was lost.
assert (run_unread("deliver", "matter"), copies()) == (1, 2)
assert (run_unread("retract", "matter", "PRICES-1", "--reason", "secret"), copies()) == (1, 0)
