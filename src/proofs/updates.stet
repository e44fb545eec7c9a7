// What holds from one call to the next, in terms of the bytes in flash.

part of pump

// A new pump meets the assumption of the laws below, and has no proven firmware.
pub proof fn a_blank_journal_knows_nothing(bytes: [u8]) {
  require every byte in bytes { byte == 0xff }
  claim is_all_tidy(bytes)
  claim known(bytes).a is none and known(bytes).b is none and known(bytes).download is none
  claim known(bytes).remembered[0] is none and known(bytes).remembered[1] is none
  claim known(bytes).unreported is none
}

// Each call claims that its write is planned, and says what's `known_after` it. This shows that the
// next call reads just that from flash, or else what was known before, however the write was cut.
pub proof fn a_write_is_all_or_nothing(before: [u8], write: Write, after: [u8]) {
  require is_all_tidy(before), is_planned(before, write), is_under_way(write, before, after)
  claim known(after)
    == if is_written(write, after) { known_after(before, write) } else { known(before) }
  claim is_all_tidy(after)

  if Journal.of(before) is some(earlier) and Journal.of(after) is some(later) {
    a_cut_loses_nothing(earlier, known_after(before, write), write, later)
  }
}

// Whether `after` is the flash once `write` is whole, if there is one.
spec fn is_saved(before: [u8], write: Write?, after: [u8]) -> Bool {
  made = write else return after == before
  is_under_way(made, before, after) and is_written(made, after)
}

// Once a download is ready, the next boot starts it, unless that boot counts its third crash.
pub proof fn a_ready_download_starts(
  before: [u8],
  checks: Checks,
  image: ImageId,
  ready: Outcome,
  after: [u8],
  cause: Cause,
) {
  require finish_download(before, checks, image) returns outcome and outcome == ready
  require ready.reason == :download_ready
  require is_all_tidy(before), is_saved(before, ready.write, after), not is_worn_out(after)
  claim image_in(checks, choose_boot(after, checks, cause).choice.slot) == image
    or (cause == :crash(known(after).newest)
      and crashes(known(after), known(after).newest, image) == 2)

  if ready.write is some(write) { a_write_is_all_or_nothing(before, write, after) }

  // The image is usable in the newer slot, and no cause changes that.
  state = known(after)
  told = after_restart(state, checks, cause)
  prove check_for(checks, state.newest) == :intact(image)
  prove entry_for(state, state.newest)?.image == image and is_usable(state, state.newest, image)
  prove entry_for(told, told.newest)?.image == image and holds_usable(told, checks, told.newest)

  // So it comes first, unless this boot makes it unstable.
  prove crashes(state, state.newest, image) < 3
  if holds_unstable(told, checks, told.newest) {
    prove cause == :crash(state.newest) and crashes(state, state.newest, image) == 2
  } else {
    prove every slot: Slot {
      if comes_first(told, checks, slot) { slot == told.newest }
    }

    prove choose_boot(after, checks, cause).choice.slot == told.newest
  }
}

// Once a fault is on record, the next boot doesn't start that image, whatever the slots hold by
// then, unless it's from a slot where it had been proven.
pub proof fn a_faulty_image_stays_down(
  before: [u8],
  slot: Slot,
  image: ImageId,
  failed: Outcome,
  after: [u8],
  checks: Checks,
  cause: Cause,
) {
  require report_health(before, slot, image, :unhealthy) returns outcome and outcome == failed
  require is_all_tidy(before), is_saved(before, failed.write, after)
  claim if choose_boot(after, checks, cause).choice.slot is some(started)
      and image_in(checks, started) == image {
    started != slot and is_proven(known(before), started, image)
  }

  if failed.write is some(write) { a_write_is_all_or_nothing(before, write, after) }
}

// Once progress is on record, asking for the same download resumes at that byte. Boots and health
// reports in between make no difference, since each claims to leave the download alone.
pub proof fn a_download_resumes(
  before: [u8],
  firmware: Firmware,
  received: u32,
  noted: Outcome,
  after: [u8],
  checks: Checks,
  running: Slot?,
) {
  require report_progress(before, firmware.image, received) returns outcome and outcome == noted
  require is_all_tidy(before), is_saved(before, noted.write, after), not is_worn_out(after)
  claim if known(before).download is some(earlier)
      and earlier.size == firmware.size
      and running != earlier.slot
      and is_spare(known(before), checks, earlier.slot)
      and can_finish(known(before))
      and not is_unstable(known(before), checks, firmware.image) {
    begin_download(after, checks, running, firmware).slot == earlier.slot
      and begin_download(after, checks, running, firmware).resume_at == received
  }

  if noted.write is some(write) { a_write_is_all_or_nothing(before, write, after) }
}

// If a boot says that a download is unfinished, the firmware that it starts can resume it.
pub proof fn an_unfinished_download_is_not_refused(
  before: [u8],
  checks: Checks,
  cause: Cause,
  booted: Boot,
  after: [u8],
  firmware: Firmware,
) {
  require choose_boot(before, checks, cause) returns decision and decision == booted
  require booted.choice.reason == :download_paused
  require known(before).download is some(earlier)
    and is_download_of(earlier, earlier.slot, firmware)
  require is_all_tidy(before), is_saved(before, booted.write, after), not is_worn_out(after)
  claim begin_download(after, checks, booted.choice.slot, firmware) returns offer
    and offer.slot == known(before).download?.slot
    and offer.resume_at == known(before).download?.received

  if booted.write is some(write) { a_write_is_all_or_nothing(before, write, after) }

  // Stable firmware starts from the other slot, so the download's can be spared.
  state = known(after)
  told = after_restart(known(before), checks, cause)
  prove state == known_after(before, booted.write)
  prove is_writable(after) and not is_unrecorded(before, booted.write)
  prove state.download == known(before).download and can_finish(state)
  if booted.choice.slot is some(started) and state.download is some(download) {
    prove started != download.slot and holds_stable(told, checks, started)
    prove not is_unstable(told, checks, firmware.image)
    prove holds_stable(state, checks, started)
    prove not is_unstable(state, checks, firmware.image)

    // So the download may take its slot again.
    prove is_spare(state, checks, download.slot) and is_usable(state, download.slot, firmware.image)
  }
}

// However a cancel is cut, the download is gone if the record is whole, and is otherwise as it was.
// Nothing else that's known changes either way.
pub proof fn a_cut_cancel_is_all_or_nothing(
  before: [u8],
  checks: Checks,
  running: Slot?,
  image: ImageId,
  write: Write,
  after: [u8],
) {
  require cancel_download(before, checks, running, image) returns cancelled
    and cancelled.write == write
  require is_all_tidy(before), is_under_way(write, before, after)
  claim known(after)
    == if is_written(write, after) {
      State { ..known(before), download: none }
    } else {
      known(before)
    }

  a_write_is_all_or_nothing(before, write, after)
}
