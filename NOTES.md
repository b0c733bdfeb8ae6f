# Notes

## Rules that must always hold
1. Released page numbers run from 1 without gaps. None is ever reused or changed, even when its
   document is retracted.
2. An email and its attachments always share a volume.
3. No volume is larger than its size limit, even after a retraction.
4. A volume is released only after the portal's copy has been read back and found identical.
5. A volume is never released while it contains the whole text of a document marked withheld, even
   between this program's headings, legends and stamps, unless all of that quotation is hidden.
6. Once `retract` succeeds, no released volume has the document or its duplicates. It never says
   that no released volume has the text while one shows a quotation of that document, or of a
   duplicate that the matter still knows.
7. Every quotation that a command keeps is named to the user, unless the command is killed first.
8. No volume is released showing a redacted passage, and once `redact` succeeds, no released volume
   shows one. A number of seven or more digits counts however it's punctuated, wherever it's whole
   words of the original text.
9. A redaction is never lifted, even by `discard`.
10. A redaction changes only the characters that it hides, and makes no volume grow. A legend changes
    none of a document's text. A correction changes neither a volume's bytes nor what is withheld.
    None of the three changes a page number.
11. Every produced page of a document with a legend carries it, each time its volume is released,
    and no other page gains one.
12. A preview changes nothing in the matter or on the portal.

## Other rules
SPEC.md and README.md don't give these.

### Batches
- Links in a batch's folder aren't followed. Other columns in review.csv are ignored, even
  `Description` with a capital.
- A legend's value has to be in lower case, and spaces around it are ignored. A withheld document's
  legend is checked and fixed like any other, though no page shows it.
- Packing a batch again adds only its new families, decisions to withhold and corrections. An id
  whose text or parent has changed is refused, and so is a new attachment for a numbered email.
- Packing an old review.csv again puts its words back, since they're then the latest given.
- If a marked document is discarded, and its text has changed when it's packed again, it can't be
  produced under that id.

### Pages and volumes
- A page has 56 lines of 80 characters. A form feed starts a new one, and blank pages are kept.
- Page numbers have eight digits. A batch that would run past them is refused.
- Families are numbered in the order of review.csv, and each batch starts a new volume.
- In a limit, K is 1,000 bytes and M is 1,000,000. A very short page counts as long as a notice.
- A document that's withheld when it's packed gets one sheet. One that's retracted keeps all of its.

### Withholding and retracting
- Withholding or retracting an email leaves its attachments alone, and the other way round.
- Duplicates differ only in spacing and line breaks. Blank documents aren't duplicates of each other.
- If duplicates have different decisions, `withhold` wins, even in a later batch. A copy that's
  already released is then retracted by the next `deliver`.
- Giving a withheld duplicate a reason of its own is a correction, even in the same words. It keeps
  its `marked_on`, and the log stops calling it a duplicate.
- `retract` refuses a name that's one document's id and another's page number. A page number can
  also be written without its zeros, as ACME-3.
- `pack` only asks again about a kept quotation if it packs a copy of the source with other spacing.

### The search
- A number's seven or more digits may be of any script, and needn't be next to each other. In a
  script with no capitals, such as Chinese or Arabic, each letter counts as a word.
- A sign inside a word is read both as a space and as nothing. A Chinese radical isn't a sign: it's
  read as its letter.
- A From: line may be in any capitals. A text with a CR that's not before an LF is read for a body
  both with that CR as a line end and without, and both bodies count.
- A row with no space is cut after 80 characters, which can make two words of one. So both texts are
  read as they're written and as their sheets show them. The headings, notices and stamps that a
  volume adds aren't searched.
- A heading or a stamp inside a text still counts if it's indented, wrapped or quoted with >. A stamp
  needs the prefix of one of that text's headings, so another party's number is part of the text.
- A legend inside a text counts in the same ways, if it's directly above such a stamp. Blank lines
  may come between them only if the stamp has left the right margin, or the whole text is
  double-spaced. The text is read both with and without its legends.

### Redactions
- A list of passages needs its header, and other columns are ignored. Its rows are numbered as in a
  spreadsheet, where the header is row 1.
- Two texts are the same passage if they have the same letters and digits, and if they're short
  and have fewer than seven digits, the same words. Giving one again keeps its date. Here a sign
  counts as its letters, so `Zorvex™` and `Zorvex` are two passages, each with its own reason.
- `redact` also looks again for every saved number, listed or not. `pack` only looks in earlier
  batches for a passage, or a spelling of one, that the matter hasn't saved.
- If an earlier version saved two spellings of a number with different reasons, the log has both
  reasons until either spelling is given again.
- A passage that's only in withheld documents is accepted, and is hidden in later batches. No
  document changes, so the command says "Nothing is new."
- A heading, legend or stamp that's in a document's own text is hidden if it's in the middle of an
  occurrence. An accent that makes one letter with the last letter is hidden too, with its own `#`.
- A quotation is wholly hidden if each of its letters and digits is, by any number of passages.
- `--quotes redact` hides a whole email where it's quoted with its headers. If withheld documents
  share a text or a body, the passage takes the first one's reason. That reason only changes when
  the passage is given again.
- A redacted document is Corrected if its rows in the log change and nothing more of it is hidden,
  as when a new passage with another reason is inside a hidden one.

### The portal
- A release that was asked for and not confirmed may have happened, or may yet. So `retract`
  finishes or corrects its volume as if it were out.
- A retraction or a redaction stands even if the portal is down, and so does a reason that it
  corrects. After such a retraction, `status` says RETRACTION NOT SENT, or that the release isn't
  confirmed, until a `deliver` gets through.
- `deliver` and `retract` need the portal even if nothing is due. They fail if its releases aren't
  the ledger's latest, or it has a volume that the ledger never offered.
- `retract` and `redact` fail if a backup without their change is put back while they run.

### Output
- The index and the log cover every packed volume, released or not, and aren't sent to the portal.
  Their dates are in UTC.
- If its output can't be written, as after `| head`, a command finishes its work and exits with 1.
  If it kept a quotation, its report goes to standard error instead.
