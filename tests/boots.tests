// Which slot a boot starts, and the reason that it gives.

import /pump { choose_boot }
import /src/flash { Flash }
import /src/state { Slot, Standing }
import ./helpers {
  begin, boot, choice, crash_thrice, damaged, finish, release, report, slots, starts, stranger,
  tried, v1, v1_proven, v2, v2_proven, v2_ready, v2_unstable, v2_with, v3, v3_arriving,
}

// ---- Known firmware ----

test "proven firmware starts without wearing the flash" {
  decision = choose_boot(v2_proven().bytes, slots(v1, v2), :other)
  expect decision.choice == choice(:b, :proven)
  expect decision.write is none
}

test "a damaged or replaced image gives way to the proven one" {
  var flash = v2_with(each(Standing.proven(0), tried(0), tried(3)))
  checks = slots(v1, each(damaged, stranger))
  expect boot(edit flash, checks) == choice(:a, :newer_damaged)
}

test "damaged or abandoned firmware isn't started, even if there's nothing else" {
  var flash = v2_with(:abandoned(:unhealthy))
  expect boot(edit flash, slots(damaged, damaged)) == choice(none, :all_damaged)
  expect boot(edit flash, slots(damaged, v2)) == choice(none, :only_abandoned)
}

test "a try that can't be counted isn't made" {
  flash = v2_ready()
  expect choose_boot(flash.bytes, slots(v1, v2), :other).if_write_fails
    == choice(:a, :journal_failed)
  expect choose_boot(flash.bytes, slots(damaged, v2), :other).if_write_fails.slot is none
}

// ---- Unknown images ----

test "a new pump tries the image that it has" {
  var flash = Flash()
  checks = slots(damaged, v2)
  expect boot(edit flash, checks) == choice(:b, :unknown_image)
  expect boot(edit flash, checks) == choice(:b, :trial)
}

test "an unknown image that's started becomes the newer one" {
  var flash = v1_proven()
  expect boot(edit flash, slots(damaged, v2)) == choice(:b, :unknown_image)
  _ = report(edit flash, :b, v2, :healthy)
  expect boot(edit flash, slots(v1, v2)) == choice(:b, :proven)
  expect begin(edit flash, slots(v1, v2), none, release(v3)) == (:a, 0)
}

test "another image doesn't inherit its slot's standing" {
  var flash = v2_with(each(Standing.proven(0), :abandoned(:silent)))
  checks = slots(damaged, stranger)
  expect boot(edit flash, checks) == choice(:b, :unknown_image)
}

test "with a lost journal, each image gets its tries and no more" {
  var flash = Flash(), started = List<Slot?>()
  for _ in 0..12 { started.push(boot(edit flash, slots(v1, v2)).slot) }
  expect started == [:a, :a, :a, :a, :a, :b, :b, :b, :b, :b, none, none]
}

test "an unknown image has its trial before unstable firmware starts" {
  var flash = v2_unstable()
  checks = slots(stranger, v2)
  expect choose_boot(flash.bytes, checks, :other).if_write_fails.slot == :b
  expect starts(edit flash, checks) == [:a, :a, :a, :a, :a, :b, :b, :b, :b, :b]
}

test "an unknown image that takes over from unstable firmware says why" {
  var flash = v1_proven()
  for _ in 0..2 {
    expect boot(edit flash, slots(v1, v2), :crash(:a)) == choice(:a, :proven)
  }

  third = boot(edit flash, slots(v1, v2), :crash(:a))
  expect third.slot == :b
  expect third.reason.explain()
    == "The proven firmware keeps crashing, so an image with no history is on trial."
  expect boot(edit flash, slots(v1, v2)) == choice(:b, :trial)
}

test "unstable firmware that's damaged isn't given as the reason for an unknown image" {
  var flash = v1_proven()
  _ = crash_thrice(edit flash, slots(v1, damaged), :a)
  expect boot(edit flash, slots(damaged, v2)) == choice(:b, :unknown_image)
}

// ---- What a fallback is blamed on ----

test "an image that replaces abandoned firmware isn't blamed for its failure" {
  var flash = v2_with(each(Standing.abandoned(:silent), :abandoned(:unhealthy), tried(5)))
  checks = slots(v1, stranger)
  expect boot(edit flash, checks) == choice(:a, :newer_damaged)
}

test "a fallback to the slot of a download that erased nothing is put down to the damage" {
  var flash = v3_arriving()
  checks = slots(v1, damaged)
  expect boot(edit flash, checks) == choice(:a, :newer_damaged)
}

test "a damaged download isn't blamed for the failure of the firmware that it overwrote" {
  var flash = v2_with(each(Standing.abandoned(:silent), :abandoned(:unhealthy)))
  checks = slots(v1, damaged)
  _ = begin(edit flash, slots(v1, v2), :a, release(v3))
  expect finish(edit flash, checks, v3) == :download_damaged
  expect boot(edit flash, checks) == choice(:a, :newer_damaged)
}
