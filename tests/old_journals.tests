// Journals that earlier versions of the library wrote. Pumps in the field hold such bytes, so these
// mustn't be changed or written afresh.

import codec
import /pump { begin_download }
import /src/flash { Flash }
import /src/state { Entry, State }
import ./helpers { begin, boot, choice, damaged, fetch, refused, release, slots, tried, v1, v2, v3 }

fn from_hex(rows: [Str]) -> Flash {
  Flash { bytes: codec.from_hex(rows.join("")) else panic("not hex") }
}

// From before images were remembered. v1 was proven in A, and v2 was downloaded into B, started,
// and reported a fault.
fn after_fault_journal() -> Flash {
  from_hex([
    "0102011104000000010000000000000002000000000000000000000000000000",
    "0000000000000000000000000000000000000000000000000000f7e2d7d4223a",
    "0102010305000000010000000000000002000000000000000000000000000000",
    "0000000000000000000000000000000000000000000000000000a216dddc423b",
    "0101010002000000010000000000000000000000000000000200000000000000",
    "0004000000000000020000000000000000000000000000000000b56531b9b03b",
    "0102011003000000010000000000000002000000000000000000000000000000",
    "0000000000000000000000000000000000000000000000000000e50dacf2183b",
  ])
}

// From before boots were told a cause. v1 was proven in A, and v2 was downloaded into B and started
// three times, with no report.
fn mid_trial_journal() -> Flash {
  from_hex([
    "0102011104000000010000000000000002000000000000000000000000000000",
    "0000000000000000000000000000000000000000000000000000f7e2d7d4223a",
    "0102011205000000010000000000000002000000000000000000000000000000",
    "0000000000000000000000000000000000000000000000000000719e76b36c3b",
    "0102011306000000010000000000000002000000000000000000000000000000",
    "0000000000000000000000000000000000000000000000000000bbd79b93e23a",
    "ffffffffffffffffffffffffffffffffffffffffffffffffffffffffffffffff",
    "ffffffffffffffffffffffffffffffffffffffffffffffffffffffffffffffff",
  ])
}

// From before a download could be cancelled. v1 was proven in A, and 256 bytes of v2 had arrived in
// B.
pub fn mid_download_journal() -> Flash {
  from_hex([
    "0111110000000000010000000000000000000000000000000000000000000000",
    "0000000000000000000000000000000000000000000000000000fdaeeb5eaa3a",
    "0101010001000000010000000000000000000000000000000000000000000000",
    "00000000000000000000000000000000000000000000000000007b1cb20c683c",
    "0101010002000000010000000000000000000000000000000200000000000000",
    "e80300000000000002000000000000000000000000000000000034ab823b313b",
    "0101010003000000010000000000000000000000000000000200000000000000",
    "e8030000000100000200000000000000000000000000000000001c81fda58c3a",
  ])
}

test "a journal from the field opens, and loses nothing" {
  var flash = after_fault_journal()
  expect flash.journal().state() == State {
    a: Entry { image: v1, standing: :proven(0) },
    b: Entry { image: v2, standing: :abandoned(:unhealthy) },
    newest: :b,
  }

  expect boot(edit flash, slots(v1, v2)) == choice(:a, :newer_unhealthy)
  expect begin_download(flash.bytes, slots(v1, v2), :a, release(v2)) fails :image_abandoned
}

test "a release that failed in the field is still refused once it's overwritten" {
  var flash = after_fault_journal()
  fetch(edit flash, v3)
  expect refused(flash) == [v2]
}

test "a journal from the middle of a trial in the field opens, and loses nothing" {
  expect mid_trial_journal().journal().state() == State {
    a: Entry { image: v1, standing: :proven(0) },
    b: Entry { image: v2, standing: tried(3) },
    newest: :b,
  }
}

test "a journal from the field has no try to give back" {
  var flash = mid_trial_journal()
  expect boot(edit flash, slots(v1, v2), :power_loss) == choice(:b, :trial)
  expect boot(edit flash, slots(v1, v2), :crash(:b)) == choice(:b, :last_try)
  expect boot(edit flash, slots(v1, v2), :crash(:b)).slot == :a
}

test "a journal from the middle of a download in the field opens, and loses nothing" {
  var flash = mid_download_journal()
  expect boot(edit flash, slots(v1, damaged)) == choice(:a, :download_paused)
  expect begin(edit flash, slots(v1, damaged), :a, release(v2)) == (:b, 256)
}
