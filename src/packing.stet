// Packs families, each an email with its attachments, into volumes under a size limit.
import ./legends { Legend }

// A document that has been measured, and has no page numbers yet.
pub data Entry {
  id: Text,
  parent: Text?,         // the id of the document that it's attached to
  description: Text,     // the reviewer's words, for the index and the withholding log
  digest: Text,          // names its exact text
  fingerprint: Text,     // is the same for its duplicates
  is_placeholder: Bool,  // it was withheld from the start, so one sheet stands for all of it
  page_count: PageCount,
  bytes: Size,               // the most that it can take up in a volume, even once it's retracted
  legend: Legend = :absent,  // as its row gave it, even if it's withheld
}

pub type PageCount = Size where it >= 1

// Documents that travel together: one family, or several that share a volume.
pub type Bundle { pub readonly entries: List<Entry>, pub readonly bytes: Int }
  claim @entries.size > 0
  claim @bytes == @entries.sum(entry => entry.bytes)
  // No attachment is ever apart from its email.
  claim every entry in @entries { has_parent_among(entry, @entries) }

pub spec fn has_parent_among(entry: Entry, entries: [Entry]) -> Bool {
  entry.parent is none or any other in entries { entry.parent == other.id }
}

// Starts a family with the document that the others are attached to.
pub fn Bundle.new(take head: Entry) -> Bundle {
  require head.parent is none

  Bundle { bytes: head.bytes, entries: [head] }
}

pub fn Bundle.attach(edit self, take attachment: Entry) {
  require @entries.any(entry => attachment.parent == entry.id)

  @bytes += attachment.bytes
  @entries.push(attachment)
}

fn Bundle.merge(edit self, other: Bundle) {
  claim @entries == old @entries + other.entries and @bytes == old @bytes + other.bytes

  @bytes += other.bytes
  @entries.extend(other.entries)
}

pub data TooLarge { id: Text, bytes: Int }

// Fills each volume in turn, and starts another when the next family doesn't fit.
pub fn pack(families: [Bundle], limit: Int) -> List<Bundle> {
  claim fails == families.any(family => family.bytes > limit)
  claim if succeeds {
    every volume in result { volume.bytes <= limit }
  }

  // No document is lost, repeated or moved.
  claim if succeeds { entries_of(result) == entries_of(families) }

  var volumes = List<Bundle>()
  for at, family in families {
    invariant entries_of(volumes) == entries_of(families[..at])

    if family.bytes > limit {
      fail TooLarge { id: family.entries[0].id, bytes: family.bytes }
    }

    if volumes.size > 0 and family.bytes <= limit - volumes[volumes.size - 1].bytes {
      volumes[volumes.size - 1].merge(family)
    } else {
      volumes.push(family)
    }
  }

  volumes
}

pub spec fn entries_of(bundles: [Bundle]) -> [Entry] { bundles.flat_map(bundle => bundle.entries) }
