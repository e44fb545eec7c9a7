// One image in both slots. Its tries and its failure count in both, and its proof in just one.

import /pump { finish_download, report_health }
import /src/flash { Flash }
import ./helpers {
  begin, boot, choice, damaged, finish, release, report, slots, starts, starts_of_b, v1, v2,
  v2_with, v3,
}

// A new pump with v1 in both slots started it from A, and it reported a fault.
fn failed_in_a() -> Flash {
  var flash = Flash()
  _ = boot(edit flash, slots(v1, v1))
  _ = report(edit flash, :a, v1, :unhealthy)
  flash
}

// ---- Tries ----

test "an image in both slots gets five tries in all" {
  var flash = Flash()
  expect starts(edit flash, slots(v1, v1)) == [:a, :a, :a, :a, :a]
}

test "a copy carries on with the tries that a decayed image had left" {
  var flash = Flash()
  for _ in 0..3 { _ = boot(edit flash, slots(v1, v1)) }
  expect starts(edit flash, slots(damaged, v1)) == [:b, :b]
  expect starts(edit flash, slots(v1, v1)) == []
}

test "a copy that reads as damaged for a while still takes over the count" {
  var flash = Flash()
  _ = boot(edit flash, slots(v1, v1))
  for _ in 0..3 { _ = boot(edit flash, slots(damaged, v1)) }
  expect boot(edit flash, slots(damaged, v2)).slot == :b
  expect starts(edit flash, slots(v1, damaged)) == [:a]
}

test "images that swap slots keep their counts" {
  var flash = Flash()
  for _ in 0..7 { _ = boot(edit flash, slots(v1, v2)) }
  expect starts(edit flash, slots(v2, v1)) == [:a, :a, :a]
}

test "a download into the other slot gives no more tries, and isn't finished once they're gone" {
  var flash = Flash()
  for _ in 0..3 { _ = boot(edit flash, slots(v1, damaged)) }
  expect begin(edit flash, slots(v1, damaged), :a, release(v1)) == (:b, 0)
  var unfinished = copy flash
  expect finish(edit flash, slots(v1, v1), v1) == :download_ready
  expect starts(edit flash, slots(v1, v1)) == [:b, :b]

  _ = report(edit unfinished, :a, v1, :unhealthy)
  expect finish_download(unfinished.bytes, slots(v1, v1), v1) fails :image_abandoned
}

test "a copy shares the try that's owed, and the count of those given back" {
  var flash = Flash()
  for _ in 0..8 {
    expect boot(edit flash, slots(v1, damaged), :power_loss).slot == :a
  }

  _ = begin(edit flash, slots(v1, damaged), :a, release(v1))
  _ = finish(edit flash, slots(v1, v1), v1)
  var crashing = copy flash
  expect starts_of_b(edit flash, slots(v1, v1), :power_loss) == 25 - 8

  expect boot(edit crashing, slots(v1, v1), :power_loss).slot == :b
  expect starts_of_b(edit crashing, slots(v1, v1), :crash(:b)) == 4
}

test "a try goes back to its image, and not to the one that has taken its slot" {
  var flash = Flash()
  for _ in 0..2 { _ = boot(edit flash, slots(v1, v1)) }
  _ = begin(edit flash, slots(damaged, v1), none, release(v3))
  _ = finish(edit flash, slots(v3, v1), v3)
  expect boot(edit flash, slots(damaged, damaged), :power_loss).slot is none
  expect starts(edit flash, slots(v3, v1)) == [:a, :a, :a, :a, :a, :b, :b, :b, :b]
}

// ---- Failures and proofs ----

test "firmware that reported a fault isn't started from the other slot" {
  var flash = failed_in_a()
  checks = slots(each(damaged, v1), v1)
  expect boot(edit flash, checks) == choice(none, :only_abandoned)
  expect boot(edit flash, slots(v1, damaged)).reason == :only_abandoned
}

test "a copy stays abandoned when a download replaces the one that failed" {
  var flash = failed_in_a()
  checks = slots(v3, v1)
  expect begin(edit flash, slots(v1, v1), :b, release(v3)) == (:a, 0)
  expect finish(edit flash, checks, v3) == :download_ready
  expect starts(edit flash, checks) == [:a, :a, :a, :a, :a]
}

test "a copy stays abandoned when a technician replaces the one that failed" {
  var flash = failed_in_a()
  expect starts(edit flash, slots(v2, v1)) == [:a, :a, :a, :a, :a]
}

test "replacing an image that has no copy leaves the other slot's standing alone" {
  var flash = v2_with(:abandoned(:silent))
  _ = begin(edit flash, slots(v1, v2), :a, release(v3))
  _ = finish(edit flash, slots(v1, v3), v3)
  checks = slots(v1, damaged)
  expect boot(edit flash, checks) == choice(:a, :newer_damaged)
}

test "a late report from one slot doesn't bring back what failed in the other" {
  var flash = Flash()
  _ = boot(edit flash, slots(v1, v1))
  expect boot(edit flash, slots(damaged, v1)).slot == :b
  _ = report(edit flash, :b, v1, :unhealthy)
  expect report_health(flash.bytes, :a, v1, :healthy) fails :not_on_trial
}

test "a copy of proven firmware has its own trial, and the proven one outlasts its failure" {
  var flash = Flash()
  _ = boot(edit flash, slots(v1, v1))
  _ = report(edit flash, :a, v1, :healthy)
  expect begin(edit flash, slots(v1, v1), :a, release(v1)) == (:b, 0)
  expect finish(edit flash, slots(v1, v1), v1) == :download_ready
  expect starts(edit flash, slots(v1, v1)) == [:b, :b, :b, :b, :b, :a, :a, :a, :a, :a]
}
