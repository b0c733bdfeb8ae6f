# Notes

## Open questions
- **Should a footnote mark be left out of a withheld or redacted text, as ™ is?** Then `Zorvex¹`
  would hide `Zorvex`, but `10²` would hide every `10`, for good. For now only symbols are left out,
  and a raised digit has to be there.

## Rules that must always hold
1. Released page numbers run from 1 without gaps.
2. A released page number is never reused or changed, even when its document is retracted.
3. An email and its attachments always share a volume.
4. A volume is never released while it contains the whole text of a document marked withheld, even
   between this program's headings, legends and stamps, unless all of that quotation is hidden.
5. A volume is released only after the portal's copy has been read back and found identical.
6. No volume is larger than its size limit, even after a retraction.
7. Once a retraction reports success, no released volume has the document or its duplicates.
8. Every quotation that a command keeps is named to the user, unless the command is killed first.
9. A correction never changes a page number, a volume's bytes or what is withheld.
10. No volume is released showing a redacted passage, and once `redact` succeeds, no released volume
    shows one.
11. A redaction changes only the characters that it hides. No page number changes, and no volume
    grows.
12. A redaction is never lifted, even by `discard`.
13. A preview changes nothing in the matter or on the portal.
14. Once `redact` succeeds, no released volume shows a listed number of seven or more digits as
    whole words of the original text, however it's punctuated.
15. A text that's in a document word for word is always found. A short one with fewer than seven
    digits is found in no other way.
16. Every produced page of a document with a legend carries it, each time its volume is released,
    and no other page gains one.
17. A legend changes no page number, and none of a document's text.
18. `retract` never says that no released volume has the text while one shows a quotation of that
    document or of a duplicate.

## Other rules
- A page has 56 lines of 80 characters. A form feed starts a new one, and blank pages are kept.
- Page numbers have eight digits. A batch that would run past them is refused.
- Families are numbered in the order of review.csv, and each batch starts a new volume.
- In a limit, K is 1,000 bytes and M is 1,000,000. A very short page counts as long as a notice.
  A legend counts too, so it can move a family to the next volume, or put it over the limit.
- A document that's withheld when it's packed gets one sheet. One that's retracted keeps all of its.
- Withholding or retracting an email leaves its attachments alone, and the other way round.
- Duplicates differ only in spacing and line breaks. Blank documents aren't duplicates of each other.
- If duplicates have different decisions, `withhold` wins, even in a later batch. A copy that's
  already released is then retracted by the next `deliver`.
- Quotations are matched by their letters and digits, ignoring case, spacing and punctuation. A text
  with fewer than 16 of them has to be there as whole words, and as the same words unless it has
  seven or more digits. Those may be of any script, and needn't be next to each other. In a script
  with no capitals, such as Chinese or Arabic, each letter counts as a word.
- A From: line may be in any capitals. A text with a CR that's not before an LF is read for a body
  both with that CR as a line end and without, and both bodies count.
- A quotation that was kept isn't asked about again, unless `retract` names its source or a
  duplicate of that, or a copy of its source with other spacing is packed.
- A row with no space is cut after 80 characters, which can make two words of one. So both texts are
  read as they're written and as their sheets show them. The headings, notices, legends and stamps
  that a volume adds aren't searched.
- A heading or a stamp inside a text still counts if it's indented, wrapped or quoted with >. A stamp
  needs the prefix of one of that text's headings, so another party's number is part of the text.
- A legend inside a text counts in the same ways, if it's directly above such a stamp. Blank lines
  may come between them only if the stamp has left the right margin, or the whole text is
  double-spaced. The text is read both with and without its legends.
- Packing a batch again adds only its new families, decisions to withhold and corrections. An id
  whose text or parent has changed is refused, and so is a new attachment for a numbered email.
- A legend's value has to be in lower case, and spaces around it are ignored. A withheld document's
  legend is checked and fixed like any other, though no page shows it.
- Packing an old review.csv again puts its words back, since they're then the latest given.
- Giving a withheld duplicate a reason of its own is a correction, even in the same words. It keeps
  its `marked_on`, and the log stops calling it a duplicate.
- Links in a batch's folder aren't followed. Other columns in review.csv are ignored, even
  `Description` with a capital. Only `legend` is refused in other capitals.
- A release that was asked for and not confirmed may have happened, or may yet. So its volume can't
  be discarded, and `retract` finishes or corrects it as if it were out.
- A retraction stands even if the portal is down, and so does a reason that it corrects. `status`
  says RETRACTION NOT SENT, or that the release isn't confirmed, until a `deliver` gets through.
- `deliver` and `retract` need the portal even if nothing is due. They fail if its releases aren't
  the ledger's latest, or it has a volume that the ledger never offered. `retract` also fails if a
  backup without its marks is put back while it runs.
- `retract` refuses a name that's one document's id and another's page number. A page number can
  also be written without its zeros, as ACME-3.
- `discard` frees numbers that were never offered for release, and keeps every decision to withhold.
  If a marked document's text has changed when it's packed again, it can't be produced under that id.
- The index and the log cover every packed volume, released or not, and aren't sent to the portal.
  Their dates are in UTC.
- If its output can't be written, as after `| head`, a command finishes its work and exits with 1.
  If it kept a quotation, its report goes to standard error instead.
- Two texts are the same passage if they have the same letters and digits, and if they're short
  and have fewer than seven digits, the same words. Giving one again keeps its date. Here a sign
  counts as its letters, so `Zorvex™` and `Zorvex` are two passages, each with its own reason.
- A sign inside a word is read both as a space and as nothing. A Chinese radical isn't a sign: it's
  read as its letter.
- `redact` also looks again for every saved number, listed or not. `pack` only looks in earlier
  batches for a passage, or a spelling of one, that the matter hasn't saved.
- If an earlier version saved two spellings of a number with different reasons, the log has both
  reasons until either spelling is given again.
- A list of passages needs its header, and other columns are ignored. Its rows are numbered as in a
  spreadsheet, where the header is row 1.
- A passage that's only in withheld documents is accepted, and is hidden in later batches. No
  document changes, so the command says "Nothing is new."
- A heading, legend or stamp that's in a document's own text is hidden if it's in the middle of an
  occurrence. An accent that makes one letter with the last letter is hidden too, with its own `#`.
- A quotation is wholly hidden if each of its letters and digits is, by any number of passages.
- `--quotes redact` hides a whole email where it's quoted with its headers. If withheld documents
  share a text or a body, the passage takes the first one's reason. That reason only changes when
  the passage is given again.
- A redacted document is Corrected if its rows in the log change and nothing more of it is hidden,
  as when a new passage with another reason is inside a hidden one.
- A redaction stands even if the portal is down, and `redact` fails if a backup without it is put
  back while it runs.
