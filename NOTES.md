# Notes

## Open questions
- **Which portal?** SPEC.md names no API, so this program defines a small one.
- **What counts as "the text of a document marked withheld"?** Taken to be the document, its
  duplicates, and any other document that quotes all of it.

## Rules that must always hold
1. Released page numbers run from 1 without gaps.
2. A released page number is never reused or changed, even when its document is retracted.
3. An email and its attachments always share a volume.
4. A volume is never released while it contains the text of a document marked withheld.
5. A volume is released only after the portal's copy has been read back and found identical.
6. No volume is larger than its size limit, even after a retraction.
7. Once a retraction reports success, the other side can read neither the document nor its duplicates.
