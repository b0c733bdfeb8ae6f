// Sends volumes to the portal: each is screened, uploaded, read back and only then released.
import error
import io
import ./ledger { Ledger, State, Volume }
import ./matter { Matter }
import ./portal { Portal, Release }
import ./reports
import ./screening { RedactedScreen, WithheldScreen }
import ./sheets
import ./withheld_texts

// Whether to send volumes for the first time, or only to put right those that may be out already.
pub type Goal = everything | corrections

// The two halves of the last check. Each is slow to make, so it's kept from one volume to the next.
data Screens { withheld: WithheldScreen, redacted: RedactedScreen }

pub fn deliver(matter: Matter) {
  claim if succeeds {
    any send_due(_, _) returned settled {
      is_done(settled, :everything) and is_whole_story(settled)
    }
  }

  check_whole_story(matter, send_due(matter, :everything))
}

// Takes all that `marked` withholds or hides out of the volumes that may have been released.
pub fn correct(matter: Matter, marked: Ledger) {
  claim if succeeds {
    any send_due(_, _) returned settled {
      settled.withholds_all_of(marked)
        and settled.redactions.follows(marked.redactions)
        and is_done(settled, :corrections)
        and is_whole_story(settled)
    }
  }

  settled = send_due(matter, :corrections)
  if not settled.has_marks_of(marked) {
    fail error.other("the ledger was replaced, so retract again")
  }

  if not settled.redactions.has_all_of(marked.redactions) {
    fail error.other("the ledger was replaced, so redact again")
  }

  check_whole_story(matter, settled)
}

// The ledger or the portal may have come from an old backup, so the ledger's word isn't enough.
fn check_whole_story(matter: Matter, settled: Ledger) {
  proved require is_done(settled, :corrections)
  claim if succeeds { is_whole_story(settled) }

  destination = portal.from_env()

  // Volumes go out in order, so one question covers all those that were never offered.
  for at in 0..=settled.offered_count() {
    name = settled.volume_name(at)
    if accounts_for(settled, at, destination.current_release(name)) { continue }

    // A delivery that's running now would have saved its offer first.
    if matter.load().revision_count(at) <= settled.revision_count(at) { fail disagreement(name) }
  }
}

// The portal has been asked about each offered volume and the one after them. It has just the
// ledger's latest revision of each, and none of that one, unless a later ledger has offered more.
pub spec fn is_whole_story(ledger: Ledger) -> Bool {
  every at in 0..=ledger.offered_count() {
    any Portal.current_release(_, name) returned current {
      name == ledger.volume_name(at)
        and (is_latest(current, ledger, at)
          or any Matter.load(_) returned later {
            later.revision_count(at) > ledger.revision_count(at)
          })
    }
  }
}

spec fn is_latest(current: Release?, ledger: Ledger, at: Size) -> Bool {
  release = current else return ledger.revision_count(at) == 0
  at < ledger.volumes.size and is_latest_offer(release, ledger, at)
}

// Every volume is up to date on the portal, or else was never offered and isn't asked for.
pub spec fn is_done(ledger: Ledger, goal: Goal) -> Bool {
  every volume in ledger.volumes {
    ledger.is_up_to_date(volume) or (goal is :corrections and volume.revisions.size == 0)
  }
}

// Sends the volumes that are due, and returns a ledger that has none left. After a failure it
// starts no new volume, but it goes on with the corrections, since each one takes confidential text
// away.
fn send_due(matter: Matter, goal: Goal) -> Ledger {
  claim if succeeds {
    is_done(result, goal) and last Matter.load(_) returned saved and identical(saved, result)
  }

  var ledger = matter.load()
  if next_due(ledger, goal, []) is none { return ledger }
  destination = portal.from_env()
  _turn = matter.lock_deliveries()
  var screens = Screens {
    withheld: WithheldScreen(matter, [], :whole_text),
    redacted: RedactedScreen([]),
  }

  var failed = List<Size>(), checked = 0
  loop {
    ledger = matter.load()
    at = next_due(ledger, if failed.is_empty() { goal } else { :corrections }, failed) else break
    withheld = withheld_texts.of(ledger)
    if screens.withheld.sought != withheld {
      screens.withheld = WithheldScreen(matter, withheld, :whole_text)
      checked = 0  // This may be a backup, from before a correction that has been sent.
    }

    if screens.redacted.passages != ledger.redactions.passages {
      screens.redacted = RedactedScreen(ledger.redactions.passages)
      checked = 0
    }

    {
      // A volume that isn't out yet depends on all those before it, whose retractions may cover its
      // documents.
      if checked_release(destination, ledger, at) is none {
        for earlier in checked..at { _ = checked_release(destination, ledger, earlier) }
        checked = at
      }

      send(matter, destination, screens, ledger, at)
    } catch e {
      Log.line("handover: {ledger.volume_name(at)}: {e}")
      failed.push(at)
    }
  }

  if not failed.is_empty() { fail error.other("the portal didn't confirm every release") }
  ledger
}

fn next_due(ledger: Ledger, goal: Goal, skipped: [Size]) -> Size? {
  claim if result is none and skipped.is_empty() { is_done(ledger, goal) }

  for at, volume in ledger.volumes {
    if is_due(ledger.state(volume), goal) and not skipped.has(at) { return at }
  }

  none
}

table is_due(state: State, goal: Goal) -> Bool {
  :released                                | _            => false
  :packed                                  | :corrections => false
  :packed                                  | :everything  => true
  :unconfirmed or :outdated or :unredacted | _            => true
}

// The ledger isn't locked during the slow steps, so a document can still be withheld then. If one
// is, this returns without a release, and the caller starts again from the new ledger.
fn send(matter: Matter, portal: Portal, screens: Screens, ledger: Ledger, at: Size) {
  proved require screens.withheld.is_for(ledger),
    screens.redacted.passages == ledger.redactions.passages

  // Nothing is uploaded or released until it has been searched for all that this ledger withholds
  // or redacts.
  claim before Portal.upload(_, _, bytes) { is_fit_to_send(bytes, screens, ledger, at) }

  // What's released has been read back, and the release has the volume's own name and numbers.
  claim before Portal.release(_, name, release) {
    name == ledger.volume_name(at)
      and release.first_page == ledger.volumes[at].first_page()
      and release.last_page == ledger.volumes[at].last_page()
      and any Portal.verify(_, verified, bytes) returned digest {
        verified == name and digest == release.sha256 and is_fit_to_send(bytes, screens, ledger, at)
      }
  }

  // The ledger isn't stale: the saved one has just been read, and has the same marks and
  // redactions.
  claim before Portal.release(_, _, _) {
    last Matter.load(_) returned now
      and now.marks == ledger.marks
      and now.redactions == ledger.redactions
      and at < now.volumes.size
      and now.volumes[at].documents == ledger.volumes[at].documents
      and (at == 0 or now.volumes[at - 1].confirmed > 0)
  }

  // The saved ledger records this very release, and how much it withholds and hides.
  claim before Portal.release(_, _, release) {
    last Matter.load(_) returned now and at < now.volumes.size and is_latest_offer(release, now, at)
  }

  name = ledger.volume_name(at)
  volume = ledger.volumes[at]
  screens.withheld.check(matter, ledger, volume)
  screens.redacted.check(matter, ledger, volume)
  contents = matter.render(ledger, volume)
  portal.upload(name, contents)
  sha256 = portal.verify(name, contents)

  // This is saved first, since a release whose reply is lost may still take effect.
  offered = matter.change((edit now) => {
    if is_current(ledger, now, at) { some(now.offer(at, sha256)) } else { none }
  })

  revision = offered else return
  release = Release {
    revision,
    sha256,
    first_page: volume.first_page(),
    last_page: volume.last_page(),
  }

  matter.change((edit now) => release_if_current(portal, ledger, edit now, at, name, release))
}

spec fn is_fit_to_send(bytes: [u8], screens: Screens, ledger: Ledger, at: Size) -> Bool {
  at < ledger.volumes.size
    and sheets.is_printout(bytes, ledger, ledger.volumes[at])
    and bytes.size <= ledger.volumes[at].room()
    and screens.withheld.passes(ledger, ledger.volumes[at])
    and screens.redacted.passes(ledger, ledger.volumes[at])
}

spec fn is_latest_offer(release: Release, ledger: Ledger, at: Size) -> Bool {
  volume = ledger.volumes[at]
  volume.revisions.size == release.revision
    and volume.revisions.last() is some(offer)
    and offer.digest == release.sha256
    and ledger.is_reflected_in(offer, volume)
}

// This runs with the ledger locked, so no mark can be made between the test and the release.
fn release_if_current(
  portal: Portal,
  screened: Ledger,
  edit now: Ledger,
  at: Size,
  name: Str,
  release: Release,
) {
  claim before Portal.release(_, _, _) {
    (old now).marks == screened.marks and (old now).redactions == screened.redactions
  }

  // The only revision that's ever confirmed is the one that the portal has just released.
  claim before Ledger.confirm(confirming, confirmed) {
    confirmed == at
      and at < confirming.volumes.size
      and is_latest_offer(release, confirming, at)
      and any Portal.release(_, _, made) returned _ { made == release }
  }

  if not is_current(screened, now, at) { return }

  // A backup that was put back just now may have lost the offer.
  volume = now.volumes[at]
  offer = now.revision_of(volume, release.sha256)
  if volume.revisions.size != release.revision or volume.revisions.last() != offer { return }

  portal.release(name, release)
  now.confirm(at)

  // The work has to go on even if nobody is reading. The command's last line reports the failure.
  io.write_stdout("{reports.volume_line(now, at)}\n") catch _ {}
}

// Returns whether a volume that was built from `screened` may still go out. Besides new marks and
// redactions, someone may have put back a backup of the ledger.
fn is_current(screened: Ledger, now: Ledger, at: Size) -> Bool {
  now.marks == screened.marks
    and now.redactions == screened.redactions
    and at < now.volumes.size
    and now.volumes[..at] == screened.volumes[..at]
    and now.volumes[at].documents == screened.volumes[at].documents
}

// Returns the portal's release of a volume, and fails unless this ledger made it. With the wrong
// portal, or an old backup, going on could leave a gap, reuse numbers or bring back retracted text.
fn checked_release(portal: Portal, ledger: Ledger, at: Size) -> Release? {
  name = ledger.volume_name(at)
  current = portal.current_release(name)
  if not accounts_for(ledger, at, current) { fail disagreement(name) }
  current
}

fn disagreement(volume: Str) -> error.Error {
  error.other(
    "the portal and the ledger disagree about {volume}: is this the right portal, and the latest ledger?"
  )
}

fn accounts_for(ledger: Ledger, at: Size, current: Release?) -> Bool {
  volume = ledger.volumes.get(at) else return current is none
  release = current else return volume.confirmed == 0
  max(volume.confirmed, 1) <= release.revision <= volume.revisions.size
    and volume.revisions[release.revision - 1].digest == release.sha256
}
