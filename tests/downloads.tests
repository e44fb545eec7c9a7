// A download from its start to its end, and what a boot says of one that's unfinished.

import /pump { begin_download, finish_download, report_progress }
import /src/download { Firmware }
import /src/flash { Flash }
import /src/state { Slot }
import ./helpers {
  begin, boot, cancel, choice, crash_thrice, damaged, fetch, finish, progress, release, report,
  slots, stranger, v1, v1_proven, v2, v2_asked_again, v2_proven, v2_unstable, v2_with, v3,
  v3_arriving, v4,
}

// v2 is proven in B. v1 was unstable in A and was damaged, and 256 bytes of it are back.
fn unstable_v1_arriving() -> Flash {
  var flash = v1_proven()
  _ = crash_thrice(edit flash, slots(v1, damaged), :a)
  fetch(edit flash, v2)
  _ = boot(edit flash, slots(v1, v2))
  _ = report(edit flash, :b, v2, :healthy)
  expect begin(edit flash, slots(damaged, v2), :b, release(v1)) == (:a, 0)
  progress(edit flash, v1, 256)
  flash
}

// ---- Progress and resuming ----

test "a download resumes after a restart" {
  var flash = v3_arriving()
  expect boot(edit flash, slots(damaged, v2)) == choice(:b, :download_paused)
  expect begin(edit flash, slots(damaged, v2), each(some(Slot.b), none), release(v3)) == (:a, 256)
}

test "a download's reasons say whether it starts or resumes" {
  flash = v3_arriving()
  expect begin_download(v2_proven().bytes, slots(v1, v2), :b, release(v3)).reason
    == :download_started
  expect begin_download(flash.bytes, slots(damaged, v2), :b, release(v3)).reason
    == :download_resumed
  expect report_progress(flash.bytes, v3, 512).reason == :progress_noted
}

test "the largest download resumes at the byte last reported, even if that's an earlier one" {
  var flash = v1_proven()
  largest = Firmware { image: v2, size: 4_294_967_295 }
  expect begin(edit flash, slots(v1, damaged), :a, largest) == (:b, 0)
  for received in [largest.size, 256] {
    progress(edit flash, v2, received)
    expect begin(edit flash, slots(v1, damaged), :a, largest) == (:b, received)
  }

  progress(edit flash, v2, 0)
  offer = begin_download(flash.bytes, slots(v1, damaged), :a, largest)
  expect offer.resume_at == 0 and offer.reason == :download_started
}

test "other firmware, or the other slot, starts from the beginning" {
  var flash = v3_arriving()
  other = each(release(v4), Firmware { ..release(v3), size: 1001 })
  expect begin(edit flash, slots(damaged, v2), :b, other) == (:a, 0)
  expect begin(edit flash, slots(v1, damaged), :a, other) == (:b, 0)
}

test "reports have to match the download" {
  flash = v3_arriving()
  expect report_progress(flash.bytes, v3, 1000).write is not none
  expect report_progress(flash.bytes, v3, 256).write is none
  expect report_progress(flash.bytes, v3, 1001) fails :past_the_end
  expect report_progress(flash.bytes, v4, 1) fails :no_such_download
  expect finish_download(flash.bytes, slots(v3, v2), v4) fails :no_such_download
  expect finish_download(v2_proven().bytes, slots(v3, v2), v3) fails :no_such_download
}

test "a download that erased nothing leaves the slot's image as it stood" {
  var good = v3_arriving(), bad = v2_with(:abandoned(:silent))
  expect boot(edit good, slots(v1, damaged)).slot == :a
  expect begin(edit bad, slots(v1, v2), :a, release(v3)) == (:b, 0)
  expect boot(edit bad, slots(damaged, v2)).slot is none
}

// ---- Finishing ----

test "a damaged or wrong download isn't tried, and starts again" {
  var flash = v3_arriving()
  checks = slots(each(damaged, stranger), v2)
  expect finish(edit flash, checks, v3) == :download_damaged
  expect boot(edit flash, checks).slot == :b
  expect begin(edit flash, checks, :b, release(v3)) == (:a, 0)
}

test "downloading the older proven image goes back to it" {
  var flash = v2_proven()
  _ = begin(edit flash, slots(v1, v2), :b, release(v1))
  expect finish(edit flash, slots(v1, v2), v1) == :download_ready
  expect boot(edit flash, slots(v1, v2)) == choice(:a, :proven)
}

test "unstable firmware that's fetched again is called a last resort, and is one" {
  var flash = v2_unstable()
  expect begin(edit flash, slots(v1, damaged), :a, release(v2)) == (:b, 0)
  expect finish(edit flash, slots(v1, v2), v2).explain()
    == "The download is intact, but that firmware keeps crashing, so it's a last resort."
  expect boot(edit flash, slots(v1, v2)) == choice(:a, :newer_unstable)
  expect boot(edit flash, slots(damaged, v2)) == choice(:b, :only_unstable)
}

test "a download isn't called a last resort if its firmware is only unstable in the other slot" {
  var flash = v1_proven()
  expect begin(edit flash, slots(v1, damaged), :a, release(v1)) == (:b, 0)
  _ = crash_thrice(edit flash, slots(v1, damaged), :a)
  expect finish(edit flash, slots(v1, v1), v1) == :download_ready
  expect boot(edit flash, slots(v1, v1)) == choice(:b, :trial)
}

// ---- When a boot calls a download unfinished ----

test "a download that can't be finished doesn't hide that its firmware used up its tries" {
  var flash = v2_asked_again()
  for _ in 0..5 { expect boot(edit flash, slots(v1, v2)).slot == :b }
  for _ in 0..2 {
    expect boot(edit flash, slots(v1, v2)) == choice(:a, :newer_silent)
  }

  _ = begin(edit flash, slots(v1, v2), :a, release(v3))
  expect boot(edit flash, slots(v1, v2)) == choice(:a, :download_paused)
}

test "a download that can't be finished doesn't hide a fault, or damage" {
  var flash = v2_asked_again()
  _ = boot(edit flash, slots(v1, v2))
  _ = report(edit flash, :b, v2, :unhealthy)
  expect boot(edit flash, slots(v1, v2)) == choice(:a, :newer_unhealthy)
  expect boot(edit flash, slots(v1, damaged)) == choice(:a, :newer_damaged)
}

test "a download of a copy that has failed isn't called unfinished, though the image is proven" {
  var flash = v1_proven()
  fetch(edit flash, v1)
  _ = begin(edit flash, slots(v1, v1), :a, release(v1))
  for _ in 0..5 { _ = boot(edit flash, slots(v1, v1)) }
  expect boot(edit flash, slots(v1, v1)) == choice(:a, :newer_silent)
}

test "a download of a remembered release isn't called unfinished" {
  var flash = v2_asked_again()
  for _ in 0..5 { _ = boot(edit flash, slots(v1, v2)) }
  _ = boot(edit flash, slots(damaged, v3))
  _ = report(edit flash, :b, v3, :unhealthy)
  expect boot(edit flash, slots(v1, v3)) == choice(:a, :newer_unhealthy)
}

test "a download of unstable firmware is called unfinished while it can be resumed" {
  var flash = unstable_v1_arriving()
  expect boot(edit flash, slots(damaged, v2)) == choice(:b, :download_paused)
  expect begin(edit flash, slots(damaged, v2), :b, release(v1)) == (:a, 256)
}

test "a download that would be refused as unstable isn't called unfinished, but stays on record" {
  var flash = unstable_v1_arriving()
  progress(edit flash, v1, 1000)
  expect boot(edit flash, slots(v1, v2)) == choice(:b, :proven)
  expect begin_download(flash.bytes, slots(v1, v2), :b, release(v1)) fails :image_unstable
  expect boot(edit flash, slots(damaged, v2)) == choice(:b, :download_paused)
  expect cancel(edit flash, slots(v1, v2), :b, v1) == :a
}
