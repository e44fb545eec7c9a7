// Cancelling a download, and which slot is then erased.

import /pump { cancel_download, choose_boot, finish_download, report_progress }
import /src/flash { Cut }
import /src/state { Slot }
import ./helpers {
  begin, boot, cancel, choice, copy_failed, crash_thrice, damaged, fetch, finish, progress, refused,
  release, report, slots, starts_of_b, stranger, v1, v2, v2_arriving, v2_asked_again, v2_proven,
  v2_ready, v3,
}
import ./old_journals { mid_download_journal }

// ---- The download ----

test "a cancelled download is gone, and can start again from its first byte" {
  var flash = each(v2_arriving(256), mid_download_journal())
  expect boot(edit flash, slots(v1, damaged)) == choice(:a, :download_paused)
  expect cancel(edit flash, slots(v1, damaged), each(some(Slot.a), none), v2) == :b

  decision = choose_boot(flash.bytes, slots(v1, damaged), :other)
  expect decision.choice == choice(:a, :proven) and decision.write is none
  expect report_progress(flash.bytes, v2, 512) fails :no_such_download
  expect finish_download(flash.bytes, slots(v1, damaged), v2) fails :no_such_download
  expect cancel_download(flash.bytes, slots(v1, damaged), :a, v2) fails :no_such_download
  expect begin(edit flash, slots(v1, damaged), :a, release(v2)) == (:b, 0)
}

test "a cancel is refused unless an unfinished download has that id" {
  var flash = v2_arriving(256)
  expect cancel_download(flash.bytes, slots(v1, damaged), :a, v3) fails :no_such_download
  expect begin(edit flash, slots(v1, damaged), :a, release(v2)) == (:b, 256)
  expect finish(edit flash, slots(v1, v2), v2) == :download_ready
  expect cancel_download(flash.bytes, slots(v1, v2), :a, v2) fails :no_such_download
  expect boot(edit flash, slots(v1, v2)) == choice(:b, :trial)
}

test "a cancel gives no tries back, and takes none" {
  var flash = v2_ready()
  for _ in 0..2 { expect boot(edit flash, slots(v1, v2)) == choice(:b, :trial) }
  expect boot(edit flash, slots(v1, damaged)).slot == :a
  expect begin(edit flash, slots(v1, damaged), :a, release(v2)) == (:b, 0)
  progress(edit flash, v2, 256)
  expect cancel(edit flash, slots(v1, damaged), :a, v2) == :b
  expect boot(edit flash, slots(v1, damaged)) == choice(:a, :newer_damaged)
  fetch(edit flash, v2)
  expect starts_of_b(edit flash, slots(v1, v2), :other) == 3
}

test "a download that can't be finished can be cancelled, and its firmware stays failed" {
  var flash = v2_asked_again()
  expect starts_of_b(edit flash, slots(v1, v2), :other) == 5
  expect cancel(edit flash, slots(v1, v2), :a, v2) == :b
  expect refused(flash) == [v2]
}

test "a download resumes where it was if its cancel is cut" (cut: Cut) {
  var flash = v2_arriving(256)

  // The cancel's record opens a sector, unless this one does.
  for _ in 0..each(0, 1) { _ = begin(edit flash, slots(v1, damaged), :a, release(v2)) }
  write = cancel_download(flash.bytes, slots(v1, damaged), :a, v2).write
  flash.apply(write, cut)

  is_whole = flash.bytes[write.offset..write.offset + 64] == write.bytes[..]
  expect boot(edit flash, slots(v1, damaged)).reason
    == if is_whole { :proven } else { :download_paused }
  expect begin(edit flash, slots(v1, damaged), :a, release(v2))
    == (:b, if is_whole { 0 } else { 256 })
}

// ---- The slot to erase ----

test "a cancelled release that had all arrived is erased, and gets no trial" {
  var flash = v2_arriving(1000)
  expect cancel(edit flash, slots(v1, v2), :a, v2) == :b
  expect crash_thrice(edit flash, slots(v1, damaged), :a) == choice(:a, :only_unstable)
}

test "a cancel leaves another image in the download's slot to fall back on" {
  var flash = v2_proven()
  expect begin(edit flash, slots(v1, v2), :b, release(v3)) == (:a, 0)
  expect cancel(edit flash, slots(v1, v2), :b, v3) is none
  expect boot(edit flash, slots(v1, v2)) == choice(:b, :proven)
  expect crash_thrice(edit flash, slots(v1, v2), :b) == choice(:a, :newer_unstable)
}

test "a cancel doesn't name the running slot, whose firmware can still report" {
  var flash = v2_arriving(1000)
  expect boot(edit flash, slots(damaged, v2)) == choice(:b, :unknown_image)
  expect cancel(edit flash, slots(damaged, each(damaged, v2)), :b, v2) is none
  expect report(edit flash, :b, v2, :healthy) == :passed_trial
}

test "a cancel only names proven firmware if the other slot has some too" {
  var flash = v2_proven()
  expect begin(edit flash, slots(v1, v2), :b, release(v1)) == (:a, 0)
  for _ in 0..each(0, 3) { _ = boot(edit flash, slots(v1, v2), :crash(:a)) }
  running = each(some(Slot.b), none)
  expect cancel_download(flash.bytes, slots(v1, v2), running, v1).erase == :a

  checks = each(slots(v1, damaged), slots(v1, v1), slots(v1, stranger))
  expect cancel(edit flash, checks, running, v1) is none
  expect report_progress(flash.bytes, v1, 256) fails :no_such_download
}

test "a cancel doesn't undo the repair of the only proven firmware" {
  var flash = copy_failed()
  expect begin(edit flash, slots(damaged, v1), none, release(v1)) == (:a, 0)
  expect cancel_download(flash.bytes, slots(damaged, v1), none, v1).erase == :a
  expect cancel(edit flash, slots(v1, v1), none, v1) is none
  expect boot(edit flash, slots(v1, v1)).slot == :a
}

test "a cancel keeps a pulled release that's all the pump could start" {
  var flash = v2_arriving(1000)
  expect cancel(edit flash, slots(damaged, v2), none, v2) is none
  expect report_progress(flash.bytes, v2, 1000) fails :no_such_download
  expect boot(edit flash, slots(damaged, v2)) == choice(:b, :unknown_image)
  expect report(edit flash, :b, v2, :healthy) == :passed_trial

  expect cancel_download(v2_arriving(256).bytes, slots(damaged, damaged), none, v2).erase == :b
}

test "a cancel keeps good firmware when the other slot's is unstable" {
  var flash = v2_proven()
  _ = begin(edit flash, slots(v1, v2), :b, release(v1))
  expect cancel_download(flash.bytes, slots(v1, v2), none, v1).erase == :a

  _ = crash_thrice(edit flash, slots(v1, v2), :b)
  expect cancel(edit flash, slots(v1, v2), none, v1) is none
  expect boot(edit flash, slots(v1, v2)) == choice(:a, :newer_unstable)
}

test "only being given as running keeps a cancel from erasing firmware on its last try" {
  var flash = v2_asked_again()
  for _ in 0..4 { expect boot(edit flash, slots(v1, v2)) == choice(:b, :trial) }
  expect boot(edit flash, slots(damaged, v2)) == choice(:b, :last_try)

  var unprotected = copy flash
  expect cancel(edit flash, slots(damaged, v2), :b, v2) is none
  expect boot(edit flash, slots(damaged, v2), :power_loss) == choice(:b, :last_try)

  expect cancel(edit unprotected, slots(damaged, v2), none, v2) == :b
  expect boot(edit unprotected, slots(damaged, damaged), :power_loss) == choice(none, :all_damaged)
}

test "a ready release still starts if the power fails between its cancel and the erase" {
  var flash = v2_asked_again()
  expect cancel(edit flash, slots(v1, v2), :a, v2) == :b
  expect boot(edit flash, slots(v1, v2), :power_loss) == choice(:b, :trial)
  expect cancel_download(flash.bytes, slots(v1, v2), :b, v2) fails :no_such_download
}
