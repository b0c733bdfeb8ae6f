#!/usr/bin/env python3
# Hands thousands of documents to the demo portal with the built program, retracts one, redacts a
# hundred words and a number, and checks the rules against what the portal holds.
import csv
import os
import pathlib
import random
import re
import subprocess
import sys
import time

sys.path.insert(0, str(pathlib.Path(__file__).resolve().parent.parent / "demo"))
import portal

COUNT = int(os.environ.get("DOCUMENTS", 5000))
LIMIT = int(os.environ.get("LIMIT", 1_000_000))
SPELLINGS = ["5558675309", "555-867-5309", "555.8675309"]
LEGENDS = [
    ("", []),
    ("confidential", ["CONFIDENTIAL"]),
    ("attorneys-only", ["HIGHLY CONFIDENTIAL - ATTORNEYS' EYES ONLY"]),
]


def legend_of(name):
    """Returns the document's cell in review.csv, and the lines that it adds to a page."""
    return LEGENDS[int(name[1:]) % len(LEGENDS)]


def handover(*arguments):
    settings = {**os.environ, "PORTAL_URL": os.environ["URL"], "PORTAL_TOKEN": "demo"}
    started = time.monotonic()
    output = subprocess.check_output([os.environ["PROGRAM"], *arguments], env=settings)
    print(f"{arguments[0]}: {time.monotonic() - started:.1f} s")
    return output.decode("utf-8-sig").splitlines()


def write_batch():
    """Returns each document's text and parent, and the texts that are withheld."""
    rng = random.Random(1)
    words = [f"word{number}" for number in range(5000)] + ["café", "\n", "\n\n"]
    words += SPELLINGS + ["95558675309"]
    texts, parents, withheld = {}, {}, set()
    rows = ["id,file,parent,decision,reason,legend"]
    os.mkdir("batch")
    for number in range(COUNT):
        name = f"D{number}"
        if number % 50 == 49:
            texts[name] = texts[f"D{rng.randrange(number)}"]
        else:
            body = " ".join(rng.choices(words, k=rng.randrange(5, 1000)))
            texts[name] = f"From: ann\nSubject: {name}\n\n{body}"
        parents[name] = f"D{number - 1}" if number and rng.random() < 0.4 else ""
        decision = "produce,"
        if rng.random() < 0.1:
            decision = "withhold,privileged"
            withheld.add(texts[name])
        pathlib.Path("batch", name).write_text(texts[name], encoding="utf-8")
        rows.append(f"{name},{name},{parents[name]},{decision},{legend_of(name)[0]}")
    pathlib.Path("batch/review.csv").write_text("\n".join(rows))
    return texts, parents, withheld


def check_portal(texts, parents, withheld):
    """Returns each document's page numbers."""
    pages = []
    for volume, (_, contents) in portal.released.items():
        assert len(contents) <= LIMIT, volume
        for sheet in contents.decode().split("\f")[:-1]:
            _, *body, stamp = sheet.splitlines()
            pages.append((volume, body))
            assert stamp.strip() == f"ACME-{len(pages):08}", stamp

    index = {row["id"]: row for row in csv.DictReader(handover("index", "matter"))}
    assert list(index) == list(texts)
    for name, row in index.items():
        own = pages[int(row["first_page"][5:]) - 1 : int(row["last_page"][5:])]
        assert {volume for volume, _ in own} == {row["volume"]}, name
        assert row["volume"] == index[parents[name] or name]["volume"], name
        if texts[name] in withheld:
            notices = ["[This document has been withheld.]", "[This page has been retracted.]"]
            assert all(" ".join(body).strip() in notices for _, body in own), name
        else:
            foot = [""] + legend_of(name)[1]
            assert all(body[-len(foot) :] == foot for _, body in own), name
            lines = [line for _, body in own for line in body[: -len(foot)]]
            assert " ".join(lines).split() == texts[name].split(), name

    logged = [row["id"] for row in csv.DictReader(handover("log", "matter"))]
    assert logged == [name for name in texts if texts[name] in withheld]
    return {name: (row["first_page"], row["last_page"]) for name, row in index.items()}


portal.start(int(os.environ["PORT"]))
texts, parents, withheld = write_batch()
handover("init", "matter", "--prefix", "ACME")
handover("pack", "matter", "batch", "--limit", str(LIMIT))
handover("deliver", "matter")
numbers = check_portal(texts, parents, withheld)

duplicate = next(name for name in reversed(list(texts)[49::50]) if texts[name] not in withheld)
handover("retract", "matter", duplicate, "--reason", "trade secret")
assert check_portal(texts, parents, withheld | {texts[duplicate]}) == numbers

names = [f"word{number}" for number in range(99)] + ["café"]
rows = "".join(f"{text},private\n" for text in names + ["(555) 867 5309"])
pathlib.Path("names.csv").write_bytes(f"text,reason\n{rows}".encode())
pattern = re.compile(rf"\b({'|'.join(map(re.escape, names + SPELLINGS))})\b")
expected = [
    pattern.sub(lambda found: "#" * len(found[0]), contents.decode())
    for _, contents in portal.released.values()
]
handover("redact", "matter", "names.csv")
assert [contents.decode() for _, contents in portal.released.values()] == expected
