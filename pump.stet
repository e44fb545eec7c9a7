// Supervises a pump's firmware updates, for a bootloader written in C.
//
// The library keeps nothing between calls. Each takes the journal's bytes as they are in flash, and
// returns at most one record to add. Write it and read it back before acting on the answer.

must not panic

import ./src/boot { Choice }
import ./src/journal { Journal, Write }
import ./src/reasons { Refusal }
import ./src/slots { Checks }

pub data Boot {
  write: Write?,
  // What to do once `write` is in flash, or at once if there's none.
  choice: Choice,
  // What to do instead if `write` couldn't be made.
  if_write_fails: Choice,
}

// Chooses the slot to start. Call it once at each boot.
export fn choose_boot(journal_bytes: [u8], checks: Checks) -> Boot fails Refusal {
  log = open(journal_bytes)
  before = log.state()
  if_write_fails = boot.choose_unsaved(before, checks)

  var after = copy before
  choice = boot.choose(edit after, checks)
  if after == before { return Boot { write: none, choice, if_write_fails } }

  write = log.append(after)
  Boot { write, choice: if write is none { if_write_fails } else { choice }, if_write_fails }
}

fn open(bytes: [u8]) -> Journal { Journal.of(bytes) else fail Refusal.bad_journal_size }
