// The tries that new firmware gets, the report that ends them, and those that a power loss gives
// back.

import /pump { Outcome, choose_boot, finish_download, report_health, report_steady }
import /src/flash { Cut, Flash }
import /src/health { Health }
import /src/restart { Cause }
import ./helpers {
  begin, boot, choice, damaged, fetch, fetch_faulty, finish, refused, release, report, slots,
  starts_of_b, tried, v1, v1_proven, v2, v2_proven, v2_ready, v2_with, v3,
}

// ---- Tries ----

test "firmware that never reports gets five tries" {
  var flash = v2_ready()
  for _ in 0..4 { expect boot(edit flash, slots(v1, v2)) == choice(:b, :trial) }
  expect boot(edit flash, slots(v1, v2)) == choice(:b, :last_try)
  for _ in 0..9 {
    expect boot(edit flash, slots(v1, v2)) == choice(:a, :newer_silent)
  }
}

test "downloading an image again gives it no more tries" {
  var flash = v2_with(tried(4))
  _ = begin(edit flash, slots(v1, v2), none, release(v2))
  var unfinished = copy flash
  expect finish(edit flash, slots(v1, v2), v2) == :download_ready
  expect boot(edit flash, slots(v1, v2)) == choice(:b, :last_try)

  _ = boot(edit unfinished, slots(v1, v2))
  expect finish_download(unfinished.bytes, slots(v1, v2), v2) fails :image_abandoned
}

// ---- Health reports ----

test "a healthy report on any try proves the firmware" {
  var flash = v2_ready()
  for _ in 0..each(1..=5) { _ = boot(edit flash, slots(v1, v2)) }
  expect report(edit flash, :b, v2, :healthy) == :passed_trial
  for _ in 0..9 {
    expect boot(edit flash, slots(v1, v2)) == choice(:b, :proven)
  }
}

test "an unhealthy report abandons the firmware at once" {
  var flash = v2_with(tried(1))
  expect report(edit flash, :b, v2, :unhealthy) == :failed_trial
  expect boot(edit flash, slots(v1, v2)) == choice(:a, :newer_unhealthy)
}

test "reports can't change proven firmware" {
  flash = v2_proven()
  expect report_health(flash.bytes, :b, v2, :healthy) == Outcome { write: none, reason: :proven }
  expect report_health(flash.bytes, :b, v2, :unhealthy) fails :not_on_trial
}

test "a report is refused unless that image was started from that slot" {
  verdict = each(Health.all)
  expect report_health(v2_ready().bytes, :b, v2, verdict) fails :not_on_trial
  expect report_health(v2_with(tried(1)).bytes, :b, v1, verdict) fails :not_on_trial
  expect report_health(v2_with(tried(1)).bytes, :a, v2, verdict) fails :not_on_trial
  expect report_health(Flash().bytes, :a, v1, verdict) fails :not_on_trial
}

test "a late report doesn't bring abandoned firmware back" {
  var flash = v2_with(tried(5))
  expect boot(edit flash, slots(v1, v2)).slot == :a
  expect report_health(flash.bytes, :b, v2, :healthy) fails :not_on_trial
}

test "with a lost journal, the first image's last try can't report once the second has started" {
  var flash = Flash()
  for _ in 0..6 { _ = boot(edit flash, slots(v1, v2)) }
  expect report_health(flash.bytes, :a, v1, :healthy) fails :not_on_trial
}

test "firmware that downloads during its trial can still report" {
  (tries, image) = each((1, v1), (1, v2), (5, v2))
  var flash = Flash()
  for _ in 0..tries { _ = boot(edit flash, slots(v1, damaged)) }
  expect begin(edit flash, slots(v1, damaged), :a, release(image)) == (:b, 0)
  expect finish(edit flash, slots(v1, image), image) == :download_ready
  expect report(edit flash, :a, v1, :healthy) == :passed_trial
}

// ---- Power losses ----

test "power losses don't use up the tries of good firmware" {
  var flash = v2_ready()
  expect boot(edit flash, slots(v1, v2)) == choice(:b, :trial)
  for _ in 0..10 {
    expect boot(edit flash, slots(v1, v2), :power_loss) == choice(:b, :trial)
  }

  expect report_steady(flash.bytes, :b, v2) fails :not_proven
  expect report(edit flash, :b, v2, :healthy) == :passed_trial
  for _ in 0..100 {
    decision = choose_boot(flash.bytes, slots(v1, v2), :power_loss)
    expect decision.choice == choice(:b, :proven) and decision.write is none
    expect report_steady(flash.bytes, :b, v2) == Outcome { write: none, reason: :steady }
  }
}

test "firmware that always loses power gets 25 starts" {
  var flash = v2_ready()
  for _ in 0..24 {
    expect boot(edit flash, slots(v1, v2), :power_loss) == choice(:b, :trial)
  }

  expect boot(edit flash, slots(v1, v2), :power_loss) == choice(:b, :last_try)
  expect boot(edit flash, slots(v1, v2), :power_loss) == choice(:a, :newer_silent)
}

test "a last try is given back, but nothing abandoned returns" {
  var flash = v2_ready()
  _ = boot(edit flash, slots(v1, v2))
  for _ in 0..3 {
    expect boot(edit flash, slots(v1, v2), :crash(:b)) == choice(:b, :trial)
  }

  expect boot(edit flash, slots(v1, v2), :crash(:b)) == choice(:b, :last_try)
  expect boot(edit flash, slots(v1, v2), :power_loss) == choice(:b, :last_try)
  expect boot(edit flash, slots(v1, v2), :crash(:b)).slot == :a
  expect boot(edit flash, slots(v1, v2), :power_loss).slot == :a
  expect refused(flash) == [v2]
}

test "only the last boot's try is given back, even if its slot is damaged" {
  (cause, left) = each((Cause.power_loss, 5), (:crash(:b), 4), (:other, 4))
  var flash = v2_ready()
  _ = boot(edit flash, slots(v1, v2))
  expect boot(edit flash, slots(v1, damaged), cause).slot == :a
  expect boot(edit flash, slots(v1, damaged), :power_loss).slot == :a
  expect choose_boot(flash.bytes, slots(v1, damaged), :power_loss).write is none
  fetch(edit flash, v2)
  expect starts_of_b(edit flash, slots(v1, v2), :crash(:b)) == left
}

test "a power loss doesn't undo an unhealthy report" {
  var flash = v1_proven()
  fetch_faulty(edit flash, v2)
  expect boot(edit flash, slots(v1, v2), :power_loss) == choice(:a, :newer_unhealthy)
}

test "a cut in the write that gives back a try doesn't give it twice" (cut: Cut) {
  var flash = v2_ready()
  tries = each(2, 3)
  for _ in 0..tries { _ = boot(edit flash, slots(v1, v2)) }
  write = choose_boot(flash.bytes, slots(v1, damaged), :power_loss).write else panic("no write")
  flash.apply(write, cut)
  for _ in 0..2 { _ = boot(edit flash, slots(v1, damaged), :power_loss) }
  expect starts_of_b(edit flash, slots(v1, v2), :other) == 5 - tries + 1
}

test "downloading an image again doesn't renew the tries that it can get back" {
  var flash = v2_ready()
  for _ in 0..12 { _ = boot(edit flash, slots(v1, v2), :power_loss) }
  (image, left) = each((v2, 13), (v3, 25))
  fetch(edit flash, image)
  expect starts_of_b(edit flash, slots(v1, image), :power_loss) == left
}
