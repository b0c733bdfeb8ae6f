# Handover
A command that numbers a lawsuit's documents and delivers them to the other side's portal in
volumes. It keeps each email with its attachments, puts a placeholder sheet in place of whatever is
withheld, and can later redact passages, or retract a document and its duplicates, without
renumbering anything.

## Try it
`stet build` writes the program to tmp/main. Then, with the stand-in portal in demo/:

```sh
python3 demo/portal.py 8470 & sleep 1
export PORTAL_URL=http://127.0.0.1:8470 PORTAL_TOKEN=demo

tmp/main init tmp/acme --prefix ACME            # start a matter, in a folder of its own
tmp/main pack tmp/acme demo/batch --limit 10M   # number a batch, and pack it into volumes
tmp/main show tmp/acme ACME-VOL001              # read a volume before it goes
tmp/main deliver tmp/acme                       # upload, verify and release
tmp/main retract tmp/acme PRICES-1 --reason "trade secret"   # by id, or by any page number
tmp/main redact tmp/acme demo/passages.csv --preview         # see what would be hidden
tmp/main redact tmp/acme demo/passages.csv
tmp/main status tmp/acme
tmp/main index tmp/acme > tmp/index.csv
tmp/main log tmp/acme > tmp/withholding-log.csv
tmp/main discard tmp/acme                       # drop any volumes that are only packed
kill $!
```

A command exits with 0 when it's done, 1 if it failed, and 2 for a wrong command line. After a
failure or a crash, run it again. `retract` and `redact` save first, but only succeed once the
portal has answered, even before any delivery. The matter's folder has the only record of the
numbers, and a copy of every text, even what's withheld or redacted, so back it up and keep it
private.

## A batch
A batch is a folder of UTF-8 text files, with a review.csv like [the demo's](demo/batch/review.csv).

| Column | |
|-|-|
| `id` | Your name for the document, unique in the matter |
| `file` | Its file, inside the batch's folder |
| `parent` | For an attachment, the id of its email, in the same batch |
| `decision` | `produce` or `withhold` |
| `reason` | Why it's withheld. Empty if it's produced |
| `description` | Optional words for the index and the log |
| `legend` | Optional: `confidential` or `attorneys-only` (see Legends) |

Withholding a document also withholds its duplicates. If some other document quotes all of it, or
all of a withheld email's body, `pack` and `retract` name that document and change nothing. Add
`--quotes withhold` to withhold those too, `--quotes redact` to hide what they quote, or
`--quotes keep` to produce the ones that share only an email's body. A document that has a whole
withheld text can't be kept. Each one that's kept is named, as in
`Kept reply at P-00000004: quotes advice`, and `retract` then ends with "Only the kept quotations
remain." A quotation that's wholly hidden doesn't count, but one that's partly hidden does. Every
`retract` looks afresh for quotations of the documents that it names, and of all their duplicates.

An email's headers are the first of a text's first two paragraphs to have a From: line, indented or
not, so a banner may come above them. Its body is all that follows, and counts by itself if it has
at least four words. A blank line ends a paragraph, and lines may end in LF, CR LF or CR alone.

A text with one of this program's sheet headings, under any prefix, is also read without its
heading, legend and stamp lines. So a stamped copy quotes its original, and the other way round. A
printed legend is never searched for by itself, even if its page is all `#`, and doesn't count
toward a body's four words. It's recognized by its capital letters, whatever its punctuation.

## Legends
| `legend` | Each of the document's pages says |
|-|-|
| empty | nothing |
| `confidential` | `CONFIDENTIAL` |
| `attorneys-only` | `HIGHLY CONFIDENTIAL - ATTORNEYS' EYES ONLY` |

The legend has a line of its own, at the left margin, directly above the page's number. It isn't one
of the page's 56 lines, so it moves no text and no number, but it counts toward a volume's size.

Each document goes by its own row, so attachments and duplicates don't inherit a legend. A redacted
page keeps its legend, and a placeholder or a retracted page has none. Any other value is refused,
and so is a column headed `Legend` or with any other capitals, and then nothing changes.

**A numbered document's legend is fixed.** Packing it again with the same value or an empty cell
leaves it alone. Giving it another, or a first one, is refused. After `discard` its row counts
afresh, but a volume that has been offered for release can't be discarded, so check the legends with
`show` before you deliver.

## Redactions
To hide passages and hand over the rest, list them in the batch's redactions.csv, with the columns
`text` and `reason`. `redact MATTER FILE` takes [such a list](demo/passages.csv) later, and corrects
the volumes that may be out. A blank reason, a text with no letter or digit, or a new passage that's
in no document is refused by its row, and nothing changes. The batch's list may have any capitals in
its name, as in `Redactions.csv`, but a batch with two such files is refused.

A passage is hidden wherever it occurs in the matter, in later batches too. It's found as quotations
are, by its letters and digits, in any case:

| A text with | Is found |
|-|-|
| 16 or more letters and digits | Whatever its spacing and punctuation, even inside other words |
| Fewer, of which 7 or more are digits | As one or more whole words, however either is divided. So `123-45-6789` and `123456789` are one passage, which isn't found in `91234567890` |
| Fewer, with at most 6 digits | Only word for word, with any spacing or punctuation between the words. **List each spelling** (see Limits) |

A *sign* is a symbol that stands for letters, such as ™, ℠, №, ℃ or Ⓡ. Passages, withheld texts and
documents are all read both with their signs spelled out and without them. So `Zorvex™` hides
`Zorvex™`, `ZorvexTM` and `Zorvex`.

From its first letter or digit to its last, each character becomes `#`. Rows, pages and numbers stay
as they were.

The command prints `Redacted reply at P-00000004: personal data; privileged`. The index calls the
document `redacted`, and the log has a row for each reason, with the pages that it spans. A volume
that may be out is REDACTION NOT SENT until `deliver`, `redact` or `retract` has corrected it.

None of this can be undone, so `pack`, `retract` and `redact` take `--preview`. It refuses or
reports as the command would, changes nothing and needs no portal.

### After upgrading
Earlier versions matched numbers word for word, so released volumes may show a redacted number in
another spelling. **Run `redact MATTER FILE` with your old list, on each matter.** A batch's
redactions.csv will do as FILE. That hides what was missed of every number that the matter has
saved, and corrects the released volumes. Until then, later batches hide those numbers, but a volume
that shows one isn't sent, even for a retraction, and `status` doesn't warn of it.

They also missed a passage with a sign, such as `Zorvex™`, wherever it's written without one, and
sometimes the other way round. The matter didn't save the sign, so **run `redact` with each of your
old lists.** Until then such a passage is missed in later batches too, and nothing warns of it.

A short withheld text with a number may have been missed too, and so may a withheld text with a sign,
or the body of an email with a banner, indented headers or CR line ends. To check for it, `retract`
that document again with the reason that it has. If a batch's list had a capital in its name, pack
that batch again, and deliver.

## Corrections
To correct a reason or a description, change its row and pack the batch again. `retract --reason`
also replaces a reason, and the latest one given wins. An empty description leaves the old one. To
correct a passage's reason, give the passage again.

The command prints `Corrected advice at P-00000003`, and the index and the log show the new words,
with the same `marked_on`. No volume has to be sent again. Duplicates with no reason of their own
follow, but a document that was withheld for quoting keeps its reason until you correct that too.

## Limits
- These aren't found, and are the reviewers' job: a copy with other stamps or footers inside it, an
  excerpt other than an email's whole body, a paraphrase, a text that's split between documents, and
  a quotation of symbols or emoji alone.
- An email has no body to search for if its From: line is in the third paragraph or later, has
  anything but an indent before it, such as `>`, or is in another language, such as `Von:`. The body
  starts at the first blank line below From:. So a reply that quotes just the message is missed if
  no blank line follows the headers, or if one comes among the later headers, as it does where they
  run onto a stamped copy's second page. The whole email is still searched for.
- `discard` forgets a document that was only withheld as a duplicate. If it was the only copy with a
  blank line after its headers, that body isn't searched for until it's packed again.
- A CR alone only ends a line for finding a body. On a page it starts no new row.
- A text with fewer than 16 letters and digits, of which at most six are digits, is matched word for
  word, since hiding can't be undone. `Asa` doesn't hide "as a", and nor does `1,250.00` hide
  `125000` or `1250.00`. List each spelling that you want hidden.
- A sign is left out like any other symbol, so `№ 5` hides every `5`, as `#5` does. A raised digit,
  a fraction or a numeral such as Ⅳ isn't a sign, so `10²` doesn't hide `10`, and a text with a
  footnote mark isn't found where it's written without it.
- A very short withheld text stops every document that has it, even if it's only "OK".
- A decision to withhold or to redact can't be reversed, even before delivery or by `discard`.
- A legend can't be added, changed or removed once its document is numbered, short of `discard`.
- The legend that a volume adds isn't searched, so it shows even if its words are redacted or
  withheld.
- In a copy that has lost its blank lines or its stamps' indents, a legend that was typed as a
  page's last line looks like a printed one. The copy is read with all such lines and with none, so
  its original may be missed if it has both kinds above its stamps, as a copy of a copy may. Such
  a line doesn't count toward a body's four words either.
- A double-spaced copy may be missed. Its legends are recognized if every line break in the file was
  doubled. Otherwise one with a blank line between it and a stamp at the right margin is taken for
  the document's own text.
- A redaction shows how long its passage is. It isn't applied to ids, descriptions or reasons. One
  that has the passage isn't refused, and the index and the log print it as given, so keep the
  passage out of those.
- Searches go by the original text. So a copy that comes back with `#` in it doesn't quote its
  original, and words that only meet once a passage between them is hidden aren't a passage. Nor is
  the rest of a word, even a listed number, that's left when a long passage hides part of that word.
- A `pack` that's killed between saving and printing doesn't name the quotations that it kept, and
  nor does packing again. To see them, `retract` their source again with `--quotes keep --preview`.
- Don't use a version of this program from before redactions on a matter that has some. It would
  drop them, and show their text. One from before legends would drop those in the same way.
- An email and its attachments that are over the limit are refused, with the size that they need.
- An upload that's never released stays hidden on the portal, even after a retraction, until that
  volume is next released.
- If the portal and the ledger disagree, the only way to recover is to restore the latest of each. A
  backup that has lost a mark or a redaction isn't noticed unless the portal has had a release since
  it was made, and one that has lost only a correction isn't noticed at all.
- Released volumes aren't searched again by themselves. To check them for a withheld text, as after
  an upgrade of this program, `retract` that document again with the reason that it has.

## The portal
A volume is one text file, with a form feed after each sheet. Every call has PORTAL_TOKEN as its
bearer token, so PORTAL_URL has to be https unless it's on the same computer.

| Call | What the portal does |
|-|-|
| `PUT /volumes/NAME/uploads/SHA256` | Stores the bytes where the other side can't see them |
| `GET /volumes/NAME/uploads/SHA256` | Returns them |
| `PUT /volumes/NAME/release` | Takes `{"revision", "sha256", "first_page", "last_page"}` and echoes it. That upload replaces any earlier revision, and the other uploads are deleted. A repeat succeeds and does nothing. Any other revision that isn't newer gets 409 |
| `GET /volumes/NAME/release` | Returns that JSON for the current release, or 404 |

## What's proved and what's tested
The *ledger* is the matter's saved record, and a *mark* is a decision to withhold. A volume is
*offered* once the portal may have been asked to release it.

**Proved,** for every input:
- **Numbers.** The ledger's page numbers run from 1 with no gap or overlap. A release is only asked
  for after the ledger has recorded the release of the volume before. No command saves a ledger that
  drops a mark, or changes the documents or numbers of a volume that has been offered for release,
  apart from their descriptions.
- **Packing.** When a batch is packed, each row with a new id is numbered once, and nothing else is.
  Each row keeps its parent, and each that says `withhold` is marked. A row whose id was marked
  before is still withheld, whatever its text is now. Each new volume's measured size is within the
  limit. Reading review.csv, and reading and measuring each row's file, are only tested.
- **Families.** In every volume of the ledger, each attachment's email is in that volume too.
- **A volume's text** is one sheet for each of its numbers, in order, and nothing else. A sheet has
  a heading of page numbers, a body, any legend and its number. The body is a notice if the document
  or a duplicate is withheld, and otherwise it's that page of the document's own text, with `#` for
  just the characters that the ledger hides. Splitting a text into pages, without losing any of it,
  is only tested.
- **Legends.** A newly numbered document has its own row's legend. Packing changes no numbered
  document's legend, and doesn't succeed if a row gives another. No command changes one in a volume
  that has been offered for release. In every upload, each produced page has just its document's
  legend, directly above its number, and a notice has none. A page's body doesn't depend on its
  legend. Which value in review.csv means which legend, refusing a column headed `Legend` and
  leaving room for a legend are only tested.
- **Releasing.** Only a volume's text is uploaded, and only after the search for withheld texts and
  redacted passages has found none showing in the documents that it produces. A release names that
  upload's hash and the volume's own page range. It's only asked for after the portal has returned
  exactly those bytes, and the saved ledger has been read again and has the same marks and
  redactions. No other code uses the network. The form of the HTTP calls is only tested.
- **Retracting.** `retract` only succeeds once the saved ledger withholds each named document and
  its duplicates, and records that each offered volume was last released with only notices for
  them. Finding a document by its page number is only tested.
- **Redacting.** `redact` only succeeds once the saved ledger has each listed passage, and records
  that each offered volume was last released with `#` for all that the ledger hides. No command
  saves a ledger that drops a passage or shows what was hidden. Recording a redaction changes no
  page number, no volume's documents and nothing that's withheld. A page keeps its number of rows
  and characters, never grows as more is hidden, and doesn't show what the hidden characters were.
  Reading the list is only tested.
- **Previews.** A command with `--preview` changes no file and doesn't use the network. What this
  list says of succeeding is for the real command. That the two say the same is only tested.
- **Correcting.** Replacing a description or a withheld document's reason in the ledger changes no
  page number, no volume's text and nothing that's withheld, and makes no volume due. That the
  commands pass on the latest words, and change nothing else along with them, is only tested.
- **Success.** `deliver`, `retract` and `redact` only succeed after the portal has said that it has
  the latest revision of each offered volume, and no release of the next one. The exception is a
  volume for which another reading of the ledger shows a newer offer, as when a delivery is running.

**The search for withheld texts and redacted passages is only tested.** That covers what it looks
for, what it finds and which characters are then hidden. It's proved to run before every upload, but
not to find every occurrence, nor to leave unrelated documents and words alone.
[REVIEWS.md](REVIEWS.md) has cases of both.

The proofs are about one run at a time. They take it that the ledger's file holds what was last
saved, that locks keep other runs out, that different texts have different hashes, and that the
portal behaves as described above. They don't show that a command ever succeeds, which is tested.

**Checked on every run:** that a saved ledger has no gap in its numbers, no split family and a mark
for each placeholder, that a stored text matches its hash, that a redaction's pages in the log are
its document's, that a volume fits the room that was measured for it, that the portal's copy is
identical, that the portal's releases are ones that the ledger made, that the search finds no
redacted passage showing in a volume, and that nothing more was withheld or redacted between
building it and releasing it. The proofs show that a volume can't go out without the checks on its
texts, room, copy, marks and passages.

**Only tested,** besides the jobs named above: finding a number in its other spellings or a text
without its signs, hiding what an earlier version missed, finding a batch's list of passages,
telling which documents are duplicates, finding an email's body, reading past headings, legends and
stamps, what `--quotes` does and names, what `retract` says remains, the index and the log, noticing
an old backup or the wrong portal before a release, and all that concerns crashes, power cuts, lost
output, lost or late calls, and commands that run at the same time. Two tests draw histories of
`pack`, `retract`, `redact`, `discard` and `deliver`, with legends, and releases that are refused or
whose replies are lost, and compare each exit code, each Kept line and all that the portal shows
with a plain model, src/model.tests. Others compare drawn corrections with src/logbook.tests, and
drawn redactions and spellings of numbers with src/marker.tests.

test/thousands.py hands over 5,000 documents with the built program. With 50,000 (over 200 MB) in
volumes of 5 MB, packing took 21 s, delivering 15 s and a retraction 6 s, each in under 400 MB of
memory. Redacting 10,000 passages and sending every volume again took 42 s and 430 MB. Packing 5,000
replies with `--quotes redact` took 41 s and 700 MB. On a faster machine, redacting 10,000 numbers
that were in two spellings took 28 s and 370 MB, and a later `redact` of one phrase took 11 s, since
it looks for those numbers again.
