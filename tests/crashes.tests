// Proven firmware that keeps crashing, and the steady report that clears its crashes.

import /pump { Outcome, begin_download, choose_boot, report_health, report_steady }
import /src/flash { Cut, Flash }
import /src/reasons { Reason }
import /src/state { ImageId, Slot }
import ./helpers {
  begin, boot, choice, copy_failed, crash_thrice, damaged, fetch, finish, refused, release, report,
  slots, starts_of_b, stranger, v1, v2, v2_proven, v2_unstable, v3, v4, worn_out,
}

fn steady(edit flash: Flash, slot: Slot, image: ImageId) -> Reason {
  outcome = report_steady(flash.bytes, slot, image)
  flash.apply(outcome.write)
  outcome.reason
}

// ---- Counting crashes ----

test "proven firmware gives way at its third crash, though it reports healthy at every start" {
  var flash = v2_proven()
  for _ in 0..2 {
    expect boot(edit flash, slots(v1, v2), :crash(:b)) == choice(:b, :proven)
    expect report_health(flash.bytes, :b, v2, :healthy) == Outcome { write: none, reason: :proven }
  }

  unsaved = choice(:a, :journal_failed)
  expect choose_boot(flash.bytes, slots(v1, v2), :crash(:b)).if_write_fails == unsaved
  expect choose_boot(worn_out(flash).bytes, slots(v1, v2), :crash(:b)).choice == unsaved
  expect boot(edit flash, slots(v1, v2), :crash(:b)) == choice(:a, :newer_unstable)

  decision = choose_boot(flash.bytes, slots(v1, v2), :power_loss)
  expect decision.choice == choice(:a, :newer_unstable) and decision.write is none
}

test "a crash doesn't count unless the slot's firmware is intact and proven" {
  flash = v2_proven()
  checks = slots(v1, each(damaged, v1, stranger))
  expect choose_boot(flash.bytes, checks, :crash(:b)) == choose_boot(flash.bytes, checks, :other)
}

test "a cut in the write that counts a crash loses no earlier one" (cut: Cut) {
  var flash = v2_proven()
  for _ in 0..each(0, 1) { _ = begin(edit flash, slots(v1, v2), :b, release(v3)) }
  for _ in 0..2 { _ = boot(edit flash, slots(v1, v2), :crash(:b)) }
  write = choose_boot(flash.bytes, slots(v1, v2), :crash(:b)).write else panic("no write")
  flash.apply(write, cut)
  expect boot(edit flash, slots(v1, v2), :crash(:b)) == choice(:a, :newer_unstable)
}

// ---- Unstable firmware ----

test "of two unstable slots the newer starts, and a download doesn't hide the crashes" {
  var flash = v2_unstable()
  expect begin(edit flash, slots(v1, v2), :a, release(v3)) == (:b, 0)
  expect boot(edit flash, slots(v1, v2)) == choice(:a, :newer_unstable)
  expect boot(edit flash, slots(v1, damaged)) == choice(:a, :download_paused)
  expect crash_thrice(edit flash, slots(v1, v2), :a) == choice(:b, :only_unstable)
  expect choose_boot(flash.bytes, slots(v1, v2), :other).if_write_fails.slot == :b

  expect begin(edit flash, slots(v1, v2), :b, release(v3)) == (:a, 0)
  expect boot(edit flash, slots(v1, v2)) == choice(:b, :only_unstable)
}

test "unstable firmware starts when there's nothing better, and outlasts a failed update" {
  var flash = v2_proven()
  expect crash_thrice(edit flash, slots(damaged, v2), :b) == choice(:b, :only_unstable)
  fourth = choose_boot(flash.bytes, slots(damaged, v2), :crash(:b))
  expect fourth.choice == choice(:b, :only_unstable) and fourth.write is none

  expect begin(edit flash, slots(damaged, v2), each(some(Slot.b), none), release(v3)) == (:a, 0)
  expect finish(edit flash, slots(v3, v2), v3) == :download_ready
  expect boot(edit flash, slots(v3, v2)) == choice(:a, :trial)
  expect begin_download(flash.bytes, slots(v3, v2), :a, release(v4)) fails :only_proven
  expect report(edit flash, :a, v3, :unhealthy) == :failed_trial
  expect boot(edit flash, slots(v3, v2)) == choice(:b, :only_unstable)
  expect steady(edit flash, :b, v2) == :steady
  expect boot(edit flash, slots(v3, v2)) == choice(:b, :newer_unhealthy)
}

test "firmware that's downloaded into its slot again keeps its crashes" {
  var flash = v2_proven()
  crashes = each(2, 3)
  for _ in 0..crashes { _ = boot(edit flash, slots(v1, v2), :crash(:b)) }
  expect begin(edit flash, slots(v1, damaged), :a, release(v2)) == (:b, 0)
  expect finish(edit flash, slots(v1, v2), v2)
    == if crashes == 2 { :download_ready } else { :download_unstable }
  expect boot(edit flash, slots(v1, v2))
    == if crashes == 2 { choice(:b, :proven) } else { choice(:a, :newer_unstable) }
  expect boot(edit flash, slots(v1, v2), :crash(:b)) == choice(:a, :newer_unstable)
}

test "unstable firmware isn't remembered, and what replaces it has no crashes" {
  var flash = v2_unstable()
  fetch(edit flash, v3)
  expect refused(flash) == []
  _ = boot(edit flash, slots(v1, v3))
  _ = report(edit flash, :b, v3, :healthy)
  expect starts_of_b(edit flash, slots(v1, v3), :crash(:b)) == 2
}

// ---- Steady reports ----

test "a steady report clears crashes, and a power loss doesn't" {
  var flash = v2_proven()
  for _ in 0..2 {
    expect boot(edit flash, slots(v1, v2), :crash(:b)) == choice(:b, :proven)
  }

  expect steady(edit flash, :b, v2) == :steady
  for _ in 0..2 {
    expect boot(edit flash, slots(v1, v2), :crash(:b)) == choice(:b, :proven)
  }

  expect boot(edit flash, slots(v1, v2), :power_loss) == choice(:b, :proven)
  expect boot(edit flash, slots(v1, v2), :crash(:b)) == choice(:a, :newer_unstable)
}

test "a steady report is refused unless that image is proven in that slot" {
  (slot, image) = each((Slot.a, v2), (Slot.b, v1), (Slot.b, stranger))
  expect report_steady(v2_unstable().bytes, slot, image) fails :not_proven
  expect report_steady(copy_failed().bytes, :b, v1) fails :not_proven
}

test "a steady report leaves the other slot's crashes alone" {
  var flash = v2_unstable()
  _ = crash_thrice(edit flash, slots(v1, v2), :a)
  expect steady(edit flash, :a, v1) == :steady
  expect boot(edit flash, slots(v1, v2)) == choice(:a, :newer_unstable)
}
