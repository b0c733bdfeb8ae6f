#!/usr/bin/env python3
# Delivers and retracts with nobody reading the output, as after `| head`.
import os
import pathlib
import subprocess
import sys

demo = pathlib.Path(__file__).resolve().parent.parent / "demo"
sys.path.insert(0, str(demo))
import portal

program = os.environ["PROGRAM"]


def run_unread(*arguments, stderr=None):
    settings = {**os.environ, "PORTAL_URL": os.environ["URL"], "PORTAL_TOKEN": "demo"}
    reader, writer = os.pipe()
    os.close(reader)
    return subprocess.call([program, *arguments], env=settings, stdout=writer, stderr=stderr)


def copies():
    return sum(contents.count(b"Widgets cost") for _, contents in portal.released.values())


portal.start(int(os.environ["PORT"]))
subprocess.check_call([program, "init", "matter", "--prefix", "ACME"])
subprocess.check_call([program, "pack", "matter", demo / "batch", "--limit", "800"])

# Each command finishes its work, and then reports that its output was lost.
assert (run_unread("deliver", "matter"), copies()) == (1, 2)
assert (run_unread("retract", "matter", "PRICES-1", "--reason", "secret"), copies()) == (1, 0)

# A kept quotation is still named, since packing again wouldn't name it.
batch = pathlib.Path("batch")
batch.mkdir()
(batch / "mail").write_text("From: ann\n\nWe buy Falcon in May.")
(batch / "reply").write_text("Good.\n> We buy Falcon in May.")
(batch / "review.csv").write_text(
    "id,file,parent,decision,reason\nmail,mail,,withhold,x\nreply,reply,,produce,"
)
for command in ["pack matter batch --limit 1M", "retract matter mail --reason x"]:
    with open("errors", "w") as errors:
        assert run_unread(*command.split(), "--quotes", "keep", stderr=errors) == 1
    assert "Kept reply at" in pathlib.Path("errors").read_text(), command
