// Supervises a pump's firmware updates, for a bootloader written in C.
//
// The library keeps nothing between calls. Each takes the journal's bytes as they are in flash, and
// returns at most one record to add. Write it and read it back before acting on the answer.

must not panic

import ./src/boot { Choice }
import ./src/download { Firmware }
import ./src/health { Health }
import ./src/journal { Journal, Write }
import ./src/reasons { Reason, Refusal }
import ./src/slots { Checks }
import ./src/state { ImageId, Slot, State }

pub data Boot {
  write: Write?,
  // What to do once `write` is in flash, or at once if there's none.
  choice: Choice,
  // What to do instead if `write` couldn't be made.
  if_write_fails: Choice,
}

// What a report changes. It takes effect once `write` is in flash, or at once if there's none.
pub data Outcome { write: Write?, reason: Reason }

// Leave to overwrite `slot` from byte `resume_at` on. It holds from when `write` is in flash until
// the download is finished or the pump restarts.
pub data Offer { write: Write, slot: Slot, resume_at: u32, reason: Reason }

// Chooses the slot to start. Call it once at each boot.
export fn choose_boot(journal_bytes: [u8], checks: Checks) -> Boot fails Refusal {
  log = open(journal_bytes)
  before = log.state()
  if_write_fails = boot.choose_unsaved(before, checks)

  var after = copy before
  choice = boot.choose(edit after, checks)
  if after == before { return Boot { write: none, choice, if_write_fails } }

  write = log.append(after)
  Boot { write, choice: if write is none { if_write_fails } else { choice }, if_write_fails }
}

// Ends the trial of the image that was started from `slot`. Call it before the next `choose_boot`.
// `unhealthy` abandons the image at once, so when in doubt, restart without a report.
export fn report_health(journal_bytes: [u8], slot: Slot, image: ImageId, verdict: Health) -> Outcome
    fails Refusal {
  log = open(journal_bytes)
  var after = log.state()
  reason = health.report(edit after, slot, image, verdict)
  Outcome { write: write_if_changed(log, after), reason }
}

// Asks for a slot to download into. Call it again after a restart, to resume. `running` is the slot
// whose firmware is running, or none in the bootloader.
export fn begin_download(
  journal_bytes: [u8],
  checks: Checks,
  running: Slot?,
  firmware: Firmware,
) -> Offer fails Refusal {
  log = open(journal_bytes)
  var after = log.state()
  begun = download.begin(edit after, checks, running, firmware)

  // This writes even if nothing changed. The offer may rest on a record that a power cut left only
  // just readable, and the slot mustn't be erased on the strength of that.
  Offer {
    write: write_of(log, after),
    slot: begun.slot,
    resume_at: begun.received,
    reason: if begun.received == 0 { :download_started } else { :download_resumed },
  }
}

// Notes that the first `received` bytes of the image are in its slot. A download resumes from
// exactly here, so report at the edges of the slot's erase pages.
export fn report_progress(journal_bytes: [u8], image: ImageId, received: u32) -> Outcome
    fails Refusal {
  log = open(journal_bytes)
  var after = log.state()
  download.advance(edit after, image, received)
  Outcome { write: write_if_changed(log, after), reason: :progress_noted }
}

// Ends the download of `image`, given checks that were made after its last byte was written.
export fn finish_download(journal_bytes: [u8], checks: Checks, image: ImageId) -> Outcome
    fails Refusal {
  log = open(journal_bytes)
  var after = log.state()
  reason = download.finish(edit after, checks, image)
  Outcome { write: write_of(log, after), reason }
}

fn open(bytes: [u8]) -> Journal { Journal.of(bytes) else fail Refusal.bad_journal_size }

fn write_if_changed(log: Journal, after: State) -> Write? {
  if after == log.state() { none } else { write_of(log, after) }
}

fn write_of(log: Journal, after: State) -> Write {
  log.append(after) else fail Refusal.journal_worn_out
}
