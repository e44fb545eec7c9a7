// Supervises a pump's firmware updates, for a bootloader written in C.
//
// The library keeps nothing between calls. Each takes the journal's bytes as they are in flash, and
// returns at most one record to add. Write it and read it back before acting on the answer.

must not panic

import ./src/boot { Choice }
import ./src/health { Health }
import ./src/journal { Journal, Write }
import ./src/reasons { Reason, Refusal }
import ./src/slots { Checks }
import ./src/state { ImageId, Slot, State }

pub data Boot {
  write: Write?,
  // What to do once `write` is in flash, or at once if there's none.
  choice: Choice,
  // What to do instead if `write` couldn't be made.
  if_write_fails: Choice,
}

// What a report changes. It takes effect once `write` is in flash, or at once if there's none.
pub data Outcome { write: Write?, reason: Reason }

// Chooses the slot to start. Call it once at each boot.
export fn choose_boot(journal_bytes: [u8], checks: Checks) -> Boot fails Refusal {
  log = open(journal_bytes)
  before = log.state()
  if_write_fails = boot.choose_unsaved(before, checks)

  var after = copy before
  choice = boot.choose(edit after, checks)
  if after == before { return Boot { write: none, choice, if_write_fails } }

  write = log.append(after)
  Boot { write, choice: if write is none { if_write_fails } else { choice }, if_write_fails }
}

// Ends the trial of the image that was started from `slot`. Call it before the next `choose_boot`.
// `unhealthy` abandons the image at once, so when in doubt, restart without a report.
export fn report_health(journal_bytes: [u8], slot: Slot, image: ImageId, verdict: Health) -> Outcome
    fails Refusal {
  log = open(journal_bytes)
  var after = log.state()
  reason = health.report(edit after, slot, image, verdict)
  Outcome { write: write_if_changed(log, after), reason }
}

fn open(bytes: [u8]) -> Journal { Journal.of(bytes) else fail Refusal.bad_journal_size }

fn write_if_changed(log: Journal, after: State) -> Write? {
  if after == log.state() { none } else { write_of(log, after) }
}

fn write_of(log: Journal, after: State) -> Write {
  log.append(after) else fail Refusal.journal_worn_out
}
