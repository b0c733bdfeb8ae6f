# Handover
A command that numbers a lawsuit's documents and delivers them to the other side's portal in
volumes. It keeps each email with its attachments, puts a placeholder sheet in place of whatever is
withheld, and can later retract a document and its duplicates without renumbering anything.

## Try it
`stet build` writes the program to tmp/main. Then, with the stand-in portal in demo/:

```sh
python3 demo/portal.py 8470 & sleep 1
export PORTAL_URL=http://127.0.0.1:8470 PORTAL_TOKEN=demo

tmp/main init tmp/acme --prefix ACME            # start a matter, in a folder of its own
tmp/main pack tmp/acme demo/batch --limit 10M   # number a batch, and pack it into volumes
tmp/main show tmp/acme ACME-VOL001              # read a volume before it goes
tmp/main deliver tmp/acme                       # upload, verify and release
tmp/main retract tmp/acme PRICES-1 --reason "trade secret"   # by id, or by any page number
tmp/main status tmp/acme
tmp/main index tmp/acme > tmp/index.csv
tmp/main log tmp/acme > tmp/withholding-log.csv
tmp/main discard tmp/acme                       # drop any volumes that are only packed
kill $!
```

A command exits with 0 when it's done, 1 if it failed, and 2 for a wrong command line. After a
failure or a crash, run it again. The matter's folder has the only record of the numbers, and a copy
of every text, even the withheld ones, so back it up and keep it private.

## A batch
A batch is a folder of UTF-8 text files, with a review.csv like [the demo's](demo/batch/review.csv).

| Column | |
|-|-|
| `id` | Your name for the document, unique in the matter |
| `file` | Its file, inside the batch's folder |
| `parent` | For an attachment, the id of its email, in the same batch |
| `decision` | `produce` or `withhold` |
| `reason` | Why it's withheld. Empty if it's produced |
| `description` | Optional words for the index and the log |

Withholding a document also withholds its duplicates. If some other document quotes all of it, or
all of a withheld email's body, `pack` and `retract` name that document and change nothing. Add
`--quotes withhold` to withhold those too, or `--quotes keep` to produce the ones that share only an
email's body. A document that has a whole withheld text can't be kept.

## The portal
A volume is one text file, with a form feed after each sheet. Every call has PORTAL_TOKEN as its
bearer token, so PORTAL_URL has to be https unless it's on the same computer.

| Call | What the portal does |
|-|-|
| `PUT /volumes/NAME/uploads/SHA256` | Stores the bytes where the other side can't see them |
| `GET /volumes/NAME/uploads/SHA256` | Returns them |
| `PUT /volumes/NAME/release` | Takes `{"revision", "sha256", "first_page", "last_page"}` and echoes it. That upload replaces any earlier revision, and the other uploads are deleted. A repeat succeeds and does nothing. Any other revision that isn't newer gets 409 |
| `GET /volumes/NAME/release` | Returns that JSON for the current release, or 404 |

## What's proved and what's tested
**Proved,** for every input:
- The ledger's page numbers run from 1 with no gap or overlap, and it accepts a volume for release
  only after it has recorded the release of the one before.
- None of the ledger's operations changes the documents or numbers of a volume that has been offered
  for release, or lifts a decision to withhold.
- Packing puts each attachment in the same volume as its email, loses or repeats none of the
  documents that it's given, and keeps each volume's measured size within the limit.
- A document gets one sheet for each of its numbers, and the body of a withheld one's is a notice.
- A release is only asked for after that volume has passed the search for quotations, and the portal
  has returned exactly its bytes.

**Checked on every run:** that a saved ledger's numbers have no gap, that a stored text matches its
hash, that a volume fits the room that was measured for it, that the portal's releases are ones that
the ledger made, and that nothing more was withheld between building a volume and releasing it.

**Only tested:** reading review.csv, finding duplicates and quotations, splitting and printing pages,
the index and the log, sending retractions to the portal, and all that concerns crashes, power cuts,
lost or late calls, and commands that run at the same time. test/thousands.py hands over 5,000
documents with the built program. With 50,000 (over 200 MB) in volumes of 5 MB, packing took 8 s,
delivering 7 s and a retraction 2 s, each in under 400 MB of memory.
