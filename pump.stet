// Supervises a pump's firmware updates, for a bootloader written in C.
//
// The library keeps nothing between calls. Each takes the journal's bytes as they are in flash, and
// returns at most one record to add. Write it and read it back before acting on the answer.
//
// In the claims, `was` is what the journal knew before the call, and `saved` is what it knows once
// the call's record is written. Their other terms are in src/rules.stet.

must not panic

part src/proofs/updates

import ./src/boot { Choice }
import ./src/download { Firmware }
import ./src/health { Health }
import ./src/journal { Journal, Write, a_cut_loses_nothing, is_all_tidy, is_under_way, is_written }
import ./src/reasons { Reason, Refusal }
import ./src/record
import ./src/restart { Cause, after_restart }
import ./src/rules {
  adds_no_starts, awaits_report, can_do_without, can_finish, changes_only_download, check_for,
  comes_first, comes_first_among_proven, crashes, ends_last_tries, entry_for, has_trial_run_out,
  holds_proven, holds_stable, holds_unstable, holds_usable, image_in, is_abandoned, is_download_of,
  is_proven, is_spare, is_truthful, is_unstable, is_usable, keeps_standings, keeps_unreported,
  may_take, preferred_slot, proves_nothing_new, remembers_failures, starts_left, tries_left,
  unreported, wastes_no_tries,
}
import ./src/slots { Checks }
import ./src/state { Entry, ImageId, Slot, State }

pub data Boot {
  write: Write?,
  // What to do once `write` is in flash, or at once if there's none.
  choice: Choice,
  // What to do instead if `write` couldn't be made.
  if_write_fails: Choice,
}

// What a report changes. It takes effect once `write` is in flash, or at once if there's none.
pub data Outcome { write: Write?, reason: Reason }

// Leave to overwrite `slot` from byte `resume_at` on. It holds from when `write` is in flash until
// the download is finished or cancelled, or the pump restarts.
pub data Offer { write: Write, slot: Slot, resume_at: u32, reason: Reason }

// The download is gone once `write` is in flash.
pub data Cancellation {
  write: Write,
  // The slot to erase in full, if any. Wait until `write` reads back, or the download could resume
  // without its first bytes.
  erase: Slot?,
  reason: Reason,
}

// Chooses the slot to start. Call it once at each boot, with why the pump restarted, and before any
// download or cancel. From then on, give the chosen slot as the running one, even before the jump.
// If the write fails, that's the slot in `if_write_fails`.
export fn choose_boot(journal_bytes: [u8], checks: Checks, cause: Cause) -> Boot fails Refusal {
  spec recorded = known(journal_bytes)

  // This has the try given back or the crash counted, as `after_restart` claims.
  spec was = after_restart(recorded, checks, cause)
  spec saved = known_after(journal_bytes, result.write)
  spec chosen = result.choice.slot
  spec fallback = result.if_write_fails.slot

  claim never allocates
  claim terminates
  claim succeeds == (journal_bytes.size > 0 and journal_bytes.size % 128 == 0)
  claim if succeeds { is_planned(journal_bytes, result.write) }

  // ---- What starts ----

  // What's started is intact. It's proven, or else the write takes away one of its tries.
  claim if succeeds and chosen is some(slot) {
    check_for(checks, slot) is :intact(image)
      and (is_proven(was, slot, image) or 0 <= tries_left(saved, image) < tries_left(was, image))
  }

  // Whichever slot an image failed in, it only starts from one where it's proven.
  claim if succeeds and chosen is some(slot) and image_in(checks, slot) is some(image) {
    is_proven(was, slot, image) or not is_abandoned(was, image)
  }

  // If the write fails, only proven firmware starts.
  claim if succeeds and fallback is some(slot) { holds_proven(was, checks, slot) }

  // A pump with proven firmware is never left idle, even if the write fails.
  claim if succeeds and any slot: Slot { holds_proven(recorded, checks, slot) } {
    chosen is not none and fallback is not none
  }

  // Nor is a pump with any usable firmware, unless its try can't be recorded.
  claim if succeeds and any slot: Slot { holds_usable(was, checks, slot) } {
    chosen is not none or is_worn_out(journal_bytes)
  }

  // ---- The order of the slots ----

  // Of two usable slots, known firmware comes before an unknown image, and unstable firmware last.
  // Of two equals, the newer starts.
  claim if succeeds and not is_worn_out(journal_bytes) and chosen is some(slot) {
    comes_first(was, checks, slot)
  }

  // If the write fails, that order holds among proven firmware.
  claim if succeeds and fallback is some(slot) { comes_first_among_proven(was, checks, slot) }

  // Stable firmware in the newer slot starts, however worn the journal is.
  claim if succeeds and holds_stable(was, checks, was.newest) {
    chosen == was.newest and fallback == was.newest
  }

  // A slot becomes the newer one when it starts an image that wasn't recorded for it.
  claim if succeeds {
    if chosen is some(slot) and entry_for(was, slot)?.image != image_in(checks, slot) {
      saved.newest == slot
    } else {
      saved.newest == was.newest
    }
  }

  // ---- Tries ----

  // Whatever the cause, a start on trial uses up one of the image's 25.
  claim if succeeds and chosen is some(slot) and image_in(checks, slot) is some(image) {
    is_proven(recorded, slot, image)
      or 0 <= starts_left(saved, image) < starts_left(recorded, image) <= 25
  }

  // No boot adds to those starts.
  claim if succeeds { adds_no_starts(recorded, saved, checks) }

  // A try is recorded for the slot that starts, so that its report will be accepted.
  claim if succeeds and chosen is some(slot) and not holds_proven(was, checks, slot) {
    image_in(checks, slot) is some(image) and awaits_report(saved, slot, image)
  }

  // The only try that a later boot can give back is the one that this boot takes.
  spec is_on_trial = chosen is some(started) and not holds_proven(was, checks, started)
  claim if succeeds and not is_unrecorded(journal_bytes, result.write) {
    saved.unreported == if is_on_trial { chosen } else { none }
  }

  // A last try that didn't report is over.
  claim if succeeds and not is_worn_out(journal_bytes) { ends_last_tries(was, saved) }

  // ---- What's written ----

  // Each image in a slot keeps its standing, and none becomes proven. Only the one that starts
  // loses a try.
  claim if succeeds and not is_unrecorded(journal_bytes, result.write) {
    keeps_standings(was, saved, checks)
      and proves_nothing_new(was, saved)
      and wastes_no_tries(was, saved, image_in(checks, chosen))
  }

  // A failed image that loses its entry is remembered.
  claim if succeeds { remembers_failures(was, saved) }

  // A download stays as it was.
  claim if succeeds { saved.download == was.download }

  // Starting proven firmware doesn't wear the flash, unless the last boot's try has to be settled,
  // stable firmware has crashed, or a trial has just run out.
  claim if succeeds and chosen is some(slot) and holds_proven(was, checks, slot) {
    result.write is none
      or recorded.unreported is not none
      or (cause is :crash(crashed) and holds_stable(recorded, checks, crashed))
      or has_trial_run_out(was)
  }

  // ---- The reason ----

  // The technician isn't misled.
  claim if succeeds {
    is_truthful(result.choice, was, checks)
      or (result.choice.reason == :journal_failed and is_worn_out(journal_bytes))
  }

  // A download that's called unfinished can still be finished once this boot is on record.
  claim if succeeds and result.choice.reason == :download_paused { can_finish(saved) }

  log = open(journal_bytes)
  before = log.state()
  var after = after_restart(before, checks, cause)
  if_write_fails = boot.choose_unsaved(after, checks)

  choice = boot.choose(edit after, checks)
  if after == before { return Boot { write: none, choice, if_write_fails } }

  write = log.append(after)
  Boot { write, choice: if write is none { if_write_fails } else { choice }, if_write_fails }
}

// Ends the trial of the image that was started from `slot`. Call it before the next `choose_boot`.
// `unhealthy` abandons the image at once, so when in doubt, restart without a report.
export fn report_health(journal_bytes: [u8], slot: Slot, image: ImageId, verdict: Health) -> Outcome
    fails Refusal {
  spec was = known(journal_bytes)
  spec saved = known_after(journal_bytes, result.write)

  claim never allocates
  claim terminates
  claim if succeeds { is_planned(journal_bytes, result.write) }

  // A report that ends a trial is accepted, even on the last try.
  claim if is_writable(journal_bytes) and awaits_report(was, slot, image) { succeeds }

  // Only an image that has been started and isn't abandoned can pass or fail.
  claim if succeeds and result.write is not none { awaits_report(was, slot, image) }

  // The image is then proven or abandoned in that slot. A healthy report clears no crashes.
  claim if succeeds {
    entry_for(saved, slot) == Entry {
      image,
      standing: if verdict == :healthy {
        :proven(crashes(was, slot, image))
      } else {
        :abandoned(:unhealthy)
      },
    }
  }

  // Once firmware has ended its trial, it's owed no try. Another image still is.
  claim if succeeds {
    unreported(saved)
      == if awaits_report(was, slot, image) and unreported(was) == image {
        none
      } else {
        unreported(was)
      }
  }

  // A report changes nothing else.
  claim if succeeds {
    every other: Slot {
      other == slot or entry_for(saved, other) == entry_for(was, other)
    }
      and saved.download == was.download
      and saved.newest == was.newest
      and saved.remembered == was.remembered
  }

  log = open(journal_bytes)
  var after = log.state()
  reason = health.report(edit after, slot, image, verdict)
  Outcome { write: write_if_changed(log, after), reason }
}

// Clears the crashes of proven firmware that has run well for a while. Firmware that reports this
// before it would have crashed is never found to be unstable, so don't call it as it starts.
export fn report_steady(journal_bytes: [u8], slot: Slot, image: ImageId) -> Outcome fails Refusal {
  spec was = known(journal_bytes)
  spec saved = known_after(journal_bytes, result.write)

  claim never allocates
  claim terminates
  claim if succeeds { is_planned(journal_bytes, result.write) }

  // It's accepted just when that image is proven in that slot.
  claim if succeeds { is_proven(was, slot, image) and result.reason == :steady }
  claim if is_writable(journal_bytes) {
    if is_proven(was, slot, image) { succeeds } else { fails Refusal.not_proven }
  }

  // It clears those crashes and changes nothing else, so it only writes if there were some.
  spec cleared = Entry { image, standing: :proven(0) }
  claim if succeeds {
    saved == if slot == :a { State { ..was, a: cleared } } else { State { ..was, b: cleared } }
  }

  claim if succeeds { (result.write is none) == (crashes(was, slot, image) == 0) }

  log = open(journal_bytes)
  var after = log.state()
  health.clear_crashes(edit after, slot, image)
  Outcome { write: write_if_changed(log, after), reason: :steady }
}

// Asks for a slot to download into. Call it again after a restart, to resume.
//
// Call it only after `choose_boot`, and give the chosen slot as `running`, even before the jump.
// Give none only if the boot named none, or the pump will restart without jumping.
export fn begin_download(
  journal_bytes: [u8],
  checks: Checks,
  running: Slot?,
  firmware: Firmware,
) -> Offer fails Refusal {
  spec was = known(journal_bytes)
  spec saved = known_after(journal_bytes, result.write)

  claim never allocates
  claim terminates
  claim if succeeds { is_planned(journal_bytes, result.write) }

  // ---- What the pump can't lose ----

  // The running slot is never offered.
  claim if succeeds { running != result.slot }

  // Losing the offered slot doesn't cost the pump its last stable, proven or usable image.
  claim if succeeds { can_do_without(was, checks, result.slot) }

  // Left to choose, a new download never takes the proven firmware that the pump would start.
  claim if succeeds
      and running is none
      and holds_proven(was, checks, result.slot)
      and comes_first(was, checks, result.slot) {
    was.download is some(earlier) and is_download_of(earlier, result.slot, firmware)
  }

  // Proven firmware can always be updated, unless it's unstable and the other slot's is stable. So
  // can a pump that has nothing left to run.
  claim if fails Refusal.only_proven or fails Refusal.only_fallback {
    not (running is some(in_use)
        and holds_proven(was, checks, in_use)
        and (holds_stable(was, checks, in_use)
          or every slot: Slot { not holds_stable(was, checks, slot) }))
      and any slot: Slot { holds_usable(was, checks, slot) }
  }

  // A pump with nothing to start can always fetch firmware that's proven on it.
  claim if is_writable(journal_bytes)
      and running is none
      and every slot: Slot { not holds_usable(was, checks, slot) }
      and any slot: Slot { is_proven(was, slot, firmware.image) } {
    succeeds
  }

  // ---- When it's accepted ----

  // It's accepted just when there's a slot that the firmware may take, and it isn't unstable.
  claim if succeeds { may_take(was, checks, running, result.slot, firmware.image) }
  claim if is_unstable(was, checks, firmware.image) { fails }
  claim if is_writable(journal_bytes)
      and not is_unstable(was, checks, firmware.image)
      and any slot: Slot { may_take(was, checks, running, slot, firmware.image) } {
    succeeds
  }

  // It's refused as already failed just when it has failed.
  claim if fails and is_writable(journal_bytes) {
    (fails Refusal.image_abandoned) == (tries_left(was, firmware.image) == 0)
  }

  // No other refusal comes before "unstable".
  claim if is_writable(journal_bytes) {
    (fails Refusal.image_unstable)
      == (is_unstable(was, checks, firmware.image) and tries_left(was, firmware.image) > 0)
  }

  // ---- What's offered ----

  // It goes to the preferred slot, if it may take that one.
  spec preferred = preferred_slot(was, checks, firmware)
  claim if succeeds and may_take(was, checks, running, preferred, firmware.image) {
    result.slot == preferred
  }

  // The same download resumes at the byte last reported, and any other starts from its beginning.
  claim if succeeds {
    if was.download is some(earlier) and is_download_of(earlier, result.slot, firmware) {
      result.resume_at == earlier.received
    } else {
      result.resume_at == 0
    }
  }

  // That download is recorded, and nothing else changes.
  claim if succeeds { changes_only_download(was, saved) }
  claim if succeeds {
    saved.download is some(begun)
      and is_download_of(begun, result.slot, firmware)
      and begun.received == result.resume_at
  }

  log = open(journal_bytes)
  var after = log.state()
  begun = download.begin(edit after, checks, running, firmware)

  // This writes even if nothing changed. The offer may rest on a record that a power cut left only
  // just readable, and the slot mustn't be erased on the strength of that.
  Offer {
    write: write_of(log, after),
    slot: begun.slot,
    resume_at: begun.received,
    reason: if begun.received == 0 { :download_started } else { :download_resumed },
  }
}

// Notes that the first `received` bytes of the image are in its slot. A download resumes from
// exactly here, so report at the edges of the slot's erase pages.
export fn report_progress(journal_bytes: [u8], image: ImageId, received: u32) -> Outcome
    fails Refusal {
  spec was = known(journal_bytes)
  spec saved = known_after(journal_bytes, result.write)

  claim never allocates
  claim terminates
  claim if succeeds { is_planned(journal_bytes, result.write) }

  // It's accepted just when it's about the download under way, and changes only how far that got.
  claim if is_writable(journal_bytes)
      and was.download is some(earlier)
      and earlier.image == image
      and received <= earlier.size {
    succeeds
  }

  claim if succeeds { changes_only_download(was, saved) }
  claim if succeeds {
    was.download is some(earlier)
      and saved.download is some(noted)
      and earlier.image == image
      and is_download_of(noted, earlier.slot, Firmware { image, size: earlier.size })
      and noted.received == received
  }

  log = open(journal_bytes)
  var after = log.state()
  download.advance(edit after, image, received)
  Outcome { write: write_if_changed(log, after), reason: :progress_noted }
}

// Ends the download of `image`, given checks that were made after its last byte was written. The
// download has worked if the reason is `download_ready` or `download_unstable`.
export fn finish_download(journal_bytes: [u8], checks: Checks, image: ImageId) -> Outcome
    fails Refusal {
  spec was = known(journal_bytes)
  spec saved = known_after(journal_bytes, result.write)

  claim never allocates
  claim terminates
  claim if succeeds { is_planned(journal_bytes, result.write) }

  // It's accepted just when it's about the download under way, and that can still be finished.
  claim if succeeds { was.download?.image == image and can_finish(was) }
  claim if is_writable(journal_bytes) and was.download?.image == image and can_finish(was) {
    succeeds
  }

  // Only an intact image with the right id is installed, and it's called ready unless it's unstable
  // in that slot.
  claim if succeeds and was.download?.slot is some(slot) {
    if check_for(checks, slot) == :intact(image) {
      result.reason
          == (if holds_unstable(was, checks, slot) { :download_unstable } else { :download_ready })
        and entry_for(saved, slot)?.image == image
        and saved.newest == slot
    } else {
      result.reason == :download_damaged and changes_only_download(was, saved)
    }
  }

  // Either way, the download is over.
  claim if succeeds { saved.download is none }

  // Each image in a slot keeps its standing. None becomes proven, and none loses a try.
  claim if succeeds {
    keeps_standings(was, saved, checks)
      and proves_nothing_new(was, saved)
      and wastes_no_tries(was, saved, none)
  }

  // A failed image that loses its entry is remembered.
  claim if succeeds { remembers_failures(was, saved) }

  // A try stays owed to the same image, for as long as its trial is on record.
  claim if succeeds { keeps_unreported(was, saved) }

  // Firmware that made the download during its own trial can still report.
  claim if succeeds {
    every slot: Slot {
      if was.download?.slot != slot
          and image_in(checks, slot) is some(running)
          and awaits_report(was, slot, running) {
        awaits_report(saved, slot, running)
      }
    }
  }

  log = open(journal_bytes)
  var after = log.state()
  reason = download.finish(edit after, checks, image)
  Outcome { write: write_of(log, after), reason }
}

// Drops the unfinished download of `image`, given fresh checks. The image hasn't failed, and can be
// downloaded again. It stays in its slot if that couldn't be spared for a download.
//
// Call it only after `choose_boot`, and give the chosen slot as `running`, even before the jump.
// Give none only if the boot named none, or the pump will restart without jumping.
export fn cancel_download(
  journal_bytes: [u8],
  checks: Checks,
  running: Slot?,
  image: ImageId,
) -> Cancellation fails Refusal {
  spec was = known(journal_bytes)
  spec saved = known_after(journal_bytes, result.write)

  claim never allocates
  claim terminates
  claim if succeeds { is_planned(journal_bytes, result.write) }

  // It's accepted just when it's about the download under way.
  claim if succeeds {
    was.download?.image == image and result.reason == :download_cancelled
  }

  claim if is_writable(journal_bytes) {
    if was.download?.image == image { succeeds } else { fails Refusal.no_such_download }
  }

  // It drops the download, and changes nothing else.
  claim if succeeds { saved == State { ..was, download: none } }

  // It names the download's slot just when that isn't running, is damaged or has the cancelled
  // image, and could be spared for a download.
  claim if succeeds and was.download?.slot is some(slot) {
    is_pulled = check_for(checks, slot) == :damaged or check_for(checks, slot) == :intact(image)
    is_erased = running != slot and is_pulled and is_spare(was, checks, slot)
    result.erase == if is_erased { some(slot) } else { none }
  }

  // The erase doesn't cost the pump its running firmware or another release.
  claim if succeeds and result.erase is some(slot) {
    running != slot and if image_in(checks, slot) is some(lost) { lost == image }
  }

  // Nor does it cost the pump its last stable, proven or usable image.
  claim if succeeds and result.erase is some(slot) { can_do_without(was, checks, slot) }

  log = open(journal_bytes)
  var after = log.state()
  erase = download.cancel(edit after, checks, running, image)
  Cancellation { write: write_of(log, after), erase, reason: :download_cancelled }
}

fn open(bytes: [u8]) -> Journal { Journal.of(bytes) else fail Refusal.bad_journal_size }

fn write_if_changed(log: Journal, after: State) -> Write? {
  if after == log.state() { none } else { write_of(log, after) }
}

fn write_of(log: Journal, after: State) -> Write {
  log.append(after) else fail Refusal.journal_worn_out
}

// What the journal says now.
spec fn known(bytes: [u8]) -> State {
  if Journal.of(bytes) is some(log) { log.state() } else { State {} }
}

// What it says once `write` is made, as `a_write_is_all_or_nothing` shows for one that's planned.
spec fn known_after(bytes: [u8], write: Write?) -> State {
  if write is some(made) and record.decode(made.bytes) is some(added) {
    added.state
  } else {
    known(bytes)
  }
}

spec fn is_planned(bytes: [u8], write: Write?) -> Bool {
  write is none
    or (Journal.of(bytes) is some(log) and log.append(known_after(bytes, write)) == write)
}

spec fn is_writable(bytes: [u8]) -> Bool {
  bytes.size > 0 and bytes.size % 128 == 0 and not is_worn_out(bytes)
}

// Whether a boot may have had something to record, and no sequence number for it.
spec fn is_unrecorded(bytes: [u8], write: Write?) -> Bool { write is none and is_worn_out(bytes) }

spec fn is_worn_out(bytes: [u8]) -> Bool { Journal.of(bytes) is some(log) and log.is_worn_out() }
