// The permanent record of a matter: which document has which page numbers, in which volume, which
// texts are withheld or redacted, and what has been released. A saved ledger is tested against its
// claims.
import json { Json }
import time
import ./packing { Bundle, Entry }
import ./redactions { Ground, Redactions }
import ./spans { Span }

// Page numbers have eight digits, so that they sort as text and every stamp is the same size.
pub type PageNumber = Int where 1 <= it <= 99_999_999

pub type Prefix = Text where is_prefix(it), "must be made of letters, digits, - and _"

fn is_prefix(text: Str) -> Bool {
  text.size > 0 and text.bytes.all(byte => byte.is_letter() or byte.is_digit() or byte is '-' | '_')
}

pub data Document { entry: Entry, first_page: PageNumber, last_page: PageNumber }

// A reviewer's decision to withhold the document with this id and text.
pub data Mark { id: Text, digest: Text, reason: Text, date: time.Date }

pub fn Mark.new(entry: Entry, reason: Str, date: time.Date) -> Mark {
  Mark { id: entry.id, digest: entry.digest, reason, date }
}

// One version of a volume that the portal has been asked to release.
pub data Revision { digest: Text, withheld_count: Size, hidden_count: Size = 0 }

// `confirmed` is the latest revision that the portal is known to have released, counting from 1.
pub type Volume {
  pub readonly documents: List<Document>,
  pub readonly revisions: List<Revision>,
  pub readonly confirmed: Size,
}
  claim @confirmed <= @revisions.size
  claim @documents.size > 0
  claim every document in @documents {
    document.last_page - document.first_page + 1 == document.entry.page_count
  }
  // Each document starts on the page after the one before it.
  claim every at in 1..@documents.size {
    @documents[at].first_page == @documents[at - 1].last_page + 1
  }
  // No attachment is ever apart from its email.
  claim has_whole_families(@documents)

// Returns whether each attachment's email is among the documents. Every load of a ledger runs this,
// so it looks first where the answer usually is: just before the attachment.
fn has_whole_families(documents: [Document]) -> Bool {
  claim result == every document in documents { has_email_among(document, documents) }

  for at, document in documents {
    parent = document.entry.parent else continue
    is_found = (at > 0 and documents[at - 1].entry.parent == parent)
      or documents[..at].find_last_where(other => other.entry.id == parent) is not none
      or documents[at..].any(other => other.entry.id == parent)
    if not is_found { return false }
  }

  true
}

pub spec fn has_email_among(document: Document, documents: [Document]) -> Bool {
  document.entry.parent is none
    or any other in documents { document.entry.parent == other.entry.id }
}

pub fn Volume.first_page(self) -> PageNumber { @documents[0].first_page }
pub fn Volume.last_page(self) -> PageNumber { @documents[@documents.size - 1].last_page }

// The most bytes that the volume can take up, whatever is retracted.
pub spec fn Volume.room(self) -> Int { @documents.sum(document => document.entry.bytes) }

pub data OutOfNumbers {}

fn number(bundle: Bundle, start: Int) -> Volume {
  claim if succeeds { result.first_page() == start and holds(result, bundle) }

  var documents = List<Document>(), next = start
  for at, entry in bundle.entries {
    invariant documents.map(document => document.entry) == bundle.entries[..at]

    first_page = PageNumber.of(next) else fail OutOfNumbers {}
    last_page = PageNumber.of(first_page + entry.page_count - 1) else fail OutOfNumbers {}
    documents.push(Document { entry, first_page, last_page })
    next = last_page + 1
  }

  prove every at in 0..documents.size { has_email_among(documents[at], documents) }

  Volume { documents, revisions: [], confirmed: 0 }
}

spec fn holds(volume: Volume, bundle: Bundle) -> Bool {
  volume.documents.map(document => document.entry) == bundle.entries
}

// `marks` goes by fingerprint, so a mark covers every duplicate, even one that's packed later.
pub type Ledger {
  pub readonly prefix: Prefix,
  pub readonly volumes: List<Volume>,
  pub readonly marks: Map<Text, List<Mark>>,
  pub readonly redactions: Redactions = Redactions(),
}
  // Page numbers start at 1, and each volume starts on the page after the one before it.
  claim @volumes.size == 0 or @volumes[0].first_page() == 1
  claim every at in 1..@volumes.size {
    @volumes[at].first_page() == @volumes[at - 1].last_page() + 1
  }
  // No volume is offered for release until the one before it is out, so released pages have no gap.
  claim every at in 1..@volumes.size {
    @volumes[at].revisions.size == 0 or @volumes[at - 1].confirmed > 0
  }
  // Whatever is withheld has a mark, which names the text that's to be searched for.
  claim every _, marks in @marks { marks.size > 0 }
  claim every volume in @volumes {
    every document in volume.documents {
      not document.entry.is_placeholder or @marks.has(document.entry.fingerprint)
    }
  }
  claim every method { @follows(old self) }

pub Ledger is Json { is_saved = true }
pub Volume is Json

pub spec fn Ledger.follows(self, was: Ledger) -> Bool {
  keeps_numbers(was, self) and keeps_marks(was, self) and @redactions.follows(was.redactions)
}

// Once a volume has been offered for release, it stays offered, with the same documents and
// numbers. Only their descriptions may be corrected.
spec fn keeps_numbers(was: Ledger, now: Ledger) -> Bool {
  now.prefix == was.prefix and every at, volume in was.volumes {
    if volume.revisions.size > 0 {
      at < now.volumes.size
        and now.volumes[at].has_documents_of(volume)
        and now.volumes[at].revisions.size >= volume.revisions.size
    }
  }
}

// The documents are the same in all but their descriptions.
pub spec fn Volume.has_documents_of(self, other: Volume) -> Bool {
  @documents.size == other.documents.size and every at, document in @documents {
    earlier = other.documents[at]
    document == Document {
      ..earlier,
      entry: Entry { ..earlier.entry, description: document.entry.description },
    }
  }
}

// No mark is dropped or moved, and only its reason may be corrected.
spec fn keeps_marks(was: Ledger, now: Ledger) -> Bool {
  every fingerprint, marks in was.marks {
    now.marks.get(fingerprint) is some(kept)
      and marks.size <= kept.size
      and every at, mark in marks { kept[at] == Mark { ..mark, reason: kept[at].reason } }
  }
}

pub fn Ledger.new(take prefix: Prefix) -> Ledger { Ledger { prefix, volumes: [], marks: Map() } }

pub fn Ledger.page_name(self, page: PageNumber) -> Text { "{@prefix}-{page.zero_pad(8)}" }
pub fn Ledger.volume_name(self, at: Size) -> Text { "{@prefix}-VOL{(at + 1).zero_pad(3)}" }

pub fn Ledger.entries(self) -> List<Entry> {
  claim result == @numbered()

  @volumes.flat_map(volume => volume.documents.map(document => document.entry))
}

// Every document that has page numbers, in their order.
pub spec fn Ledger.numbered(self) -> [Entry] {
  @volumes.flat_map(volume => volume.documents.map(document => document.entry))
}

pub spec fn Ledger.times_numbered(self, id: Str) -> Int {
  @numbered().count(entry => entry.id == id)
}

// Gives the bundle's pages the next numbers, as a new volume.
pub fn Ledger.add_volume(edit self, bundle: Bundle) {
  require bundle.entries.all(entry => not entry.is_placeholder or @is_withheld(entry))
  claim if succeeds {
    @volumes.size == old @volumes.size + 1 and holds(@volumes[@volumes.size - 1], bundle)
  }

  claim if succeeds { @numbered() == (old self).numbered() + bundle.entries }
  claim if succeeds { @volumes[@volumes.size - 1].room() == bundle.bytes }

  start = if @volumes.last() is some(previous) { previous.last_page() + 1 } else { 1 }
  @volumes.push(number(bundle, start))
}

// Drops the volumes that have never been offered for release, so that they can be packed afresh.
pub fn Ledger.discard_unoffered(edit self) {
  claim every volume in @volumes { volume.revisions.size > 0 }

  while @volumes.last() is some(volume) and volume.revisions.is_empty() { _ = @volumes.pop() }
}

pub fn Ledger.offered_count(self) -> Size {
  // The volumes that have been offered for release come before all the others.
  claim every at, volume in @volumes { (volume.revisions.size > 0) == (at < result) }

  @volumes.find_where(volume => volume.revisions.is_empty()) else @volumes.size
}

// A volume that hasn't been packed has none.
pub fn Ledger.revision_count(self, at: Size) -> Size {
  if at < @volumes.size { @volumes[at].revisions.size } else { 0 }
}

pub spec fn Ledger.withholds_all_of(self, earlier: Ledger) -> Bool {
  every fingerprint, _ in earlier.marks { @marks.has(fingerprint) }
}

pub fn Ledger.has_marks_of(self, earlier: Ledger) -> Bool {
  claim result == @withholds_all_of(earlier)

  earlier.marks.all((fingerprint, _) => @marks.has(fingerprint))
}

pub fn Ledger.all_marks(self) -> List<Mark> {
  claim every _, marks in @marks {
    every mark in marks { result.has(mark) }
  }

  @marks.values().flat_map(marks => marks)
}

pub spec fn Ledger.has_marked(self, id: Str) -> Bool {
  any _, marks in @marks {
    any mark in marks { mark.id == id }
  }
}

pub fn Ledger.is_withheld(self, entry: Entry) -> Bool { @marks.has(entry.fingerprint) }

// Withholds every document with this fingerprint. A document's second mark only changes its reason.
pub fn Ledger.withhold(edit self, fingerprint: Str, take mark: Mark) {
  claim every other: Text {
    @marks.has(other) == (other == fingerprint or (old @marks).has(other))
  }

  claim if (old @marks).has(fingerprint) { @is_rewording_of(old self) }

  // The latest reason is the one that's reported.
  claim every entry: Entry {
    if entry.id == mark.id and entry.fingerprint == fingerprint {
      @mark_of(entry) is some(own) and own.id == mark.id and own.reason == mark.reason
    }
  }

  edit marks = @marks.get_or_insert(fingerprint, [])
  match marks.find_where(earlier => earlier.id == mark.id) {
    some(at) => marks[at].reason = mark.reason
    none => marks.push(mark)
  }
}

// Replaces the description of each document whose id is a key.
pub fn Ledger.redescribe(edit self, descriptions: Map<Text, Text>) {
  claim @is_rewording_of(old self) and identical(@marks, old @marks)
  claim @numbered() == (old self).numbered().map(entry => redescribed(entry, descriptions))

  @volumes = @volumes.map(volume => volume.redescribed(descriptions))
}

fn Volume.redescribed(self, descriptions: Map<Text, Text>) -> Volume {
  claim result.has_documents_of(self)
  claim result.documents.map(document => document.entry)
    == @documents.map(document => document.entry).map(entry => redescribed(entry, descriptions))

  documents = @documents.map(document => Document {
    ..document,
    entry: redescribed(document.entry, descriptions),
  })

  Volume { ..self, documents }
}

fn redescribed(entry: Entry, descriptions: Map<Text, Text>) -> Entry {
  Entry { ..entry, description: descriptions.get(entry.id) else entry.description }
}

// The ledgers have the same numbers and releases, and withhold and hide the same.
pub spec fn Ledger.is_rewording_of(self, was: Ledger) -> Bool {
  @prefix == was.prefix
    and @withholds_all_of(was)
    and was.withholds_all_of(self)
    and @redactions.follows(was.redactions)
    and identical(@redactions.hidden, was.redactions.hidden)
    and @volumes.size == was.volumes.size
    and every at, volume in @volumes {
      volume.has_documents_of(was.volumes[at])
        and volume.revisions == was.volumes[at].revisions
        and volume.confirmed == was.volumes[at].confirmed
    }
}

// Returns why a document is withheld: its own mark, or else a duplicate's.
pub fn Ledger.mark_of(self, entry: Entry) -> Mark? {
  marks = try @marks.get(entry.fingerprint)
  marks.first_where(mark => mark.id == entry.id) else marks.first()
}

// A numbered duplicate keeps this date in the log when it's given a reason of its own.
pub fn Ledger.marked_on(self, entry: Entry) -> time.Date? { @mark_of(entry)?.date }

pub fn Ledger.withheld_count(self, volume: Volume) -> Size {
  volume.documents.count(document => @is_withheld(document.entry))
}

pub spec fn Ledger.marked_in(self, volume: Volume) -> Int {
  volume.documents.count(document => @marks.has(document.entry.fingerprint))
}

pub fn Ledger.redact(edit self, take extended: Redactions) {
  proved require extended.follows(@redactions)

  @redactions = extended
}

// A withheld document shows only notices, so it has nothing to hide.
pub fn Ledger.hidden_in(self, entry: Entry) -> [Span] {
  if @is_withheld(entry) { [] } else { @redactions.hidden_in(entry.digest) }
}

pub fn Ledger.is_redacted(self, entry: Entry) -> Bool { not @hidden_in(entry).is_empty() }

// Returns why a document is redacted.
pub fn Ledger.grounds(self, entry: Entry) -> List<Ground> {
  if @is_withheld(entry) { [] } else { @redactions.grounds(entry.digest) }
}

pub spec fn Ledger.spans_in(self, volume: Volume) -> Int {
  volume.documents.sum(document => @hidden_in(document.entry).size)
}

// Describes the volume's contents as they'd be sent now, given their digest.
pub fn Ledger.revision_of(self, volume: Volume, digest: Str) -> Revision {
  claim result.digest == digest and @is_reflected_in(result, volume)

  hidden_count = volume.documents.sum(document => @hidden_in(document.entry).size)
  Revision { digest, withheld_count: @withheld_count(volume), hidden_count }
}

// The revision withholds and hides as much of the volume as this ledger does.
pub spec fn Ledger.is_reflected_in(self, revision: Revision, volume: Volume) -> Bool {
  revision.withheld_count == @marked_in(volume) and revision.hidden_count == @spans_in(volume)
}

// The portal has confirmed the latest offer, and nothing more has been withheld or hidden since.
pub spec fn Ledger.is_up_to_date(self, volume: Volume) -> Bool {
  volume.revisions.last() is some(latest)
    and volume.confirmed == volume.revisions.size
    and @is_reflected_in(latest, volume)
}

pub table State | label: Str {
  packed        | "packed"
  unconfirmed   | "release not confirmed"
  outdated      | "RETRACTION NOT SENT"
  unredacted    | "REDACTION NOT SENT"
  released      | "released"
}

pub fn Ledger.state(self, volume: Volume) -> State {
  claim (result is :released) == @is_up_to_date(volume)
  claim (result is :packed) == (volume.revisions.size == 0)

  latest = volume.revisions.last() else return :packed

  // Marks and redactions are never lifted, so the same counts mean the same contents.
  due = @revision_of(volume, latest.digest)
  if latest.withheld_count != due.withheld_count { return :outdated }
  if latest.hidden_count != due.hidden_count { return :unredacted }
  if volume.confirmed < volume.revisions.size { :unconfirmed } else { :released }
}

// Records that the portal is about to be asked to release these contents, and returns their
// revision's number. Another try at the same contents gets the same number.
pub fn Ledger.offer(edit self, at: Size, digest: Str) -> Size {
  require at < @volumes.size, at == 0 or @volumes[at - 1].confirmed > 0

  revision = @revision_of(@volumes[at], digest)
  edit volume = @volumes[at]
  if volume.revisions.last() != revision { volume.revisions.push(revision) }
  volume.revisions.size
}

// Records that the portal has released the latest offer.
pub fn Ledger.confirm(edit self, at: Size) {
  require at < @volumes.size

  @volumes[at].confirmed = @volumes[at].revisions.size
}
