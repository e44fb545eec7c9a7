// Which slot a download is offered, and when it's refused one.

import /pump { begin_download }
import /src/download { Firmware }
import /src/flash { Flash }
import /src/state { ImageId, Slot, Standing }
import ./helpers {
  begin, boot, cancel, choice, copy_failed, crash_thrice, damaged, finish, progress, release,
  report, slots, stranger, tried, v1, v2, v2_asked_again, v2_proven, v2_unstable, v2_with, v3,
}

// v2 is proven in B, and its second download is still unfinished.
fn proven_while_asked_again() -> Flash {
  var flash = v2_asked_again()
  _ = boot(edit flash, slots(v1, v2))
  _ = report(edit flash, :b, v2, :healthy)
  flash
}

// ---- The slot that's preferred ----

test "a download replaces the older firmware, and then goes on trial" {
  var flash = v2_proven()
  expect begin(edit flash, slots(v1, v2), each(some(Slot.b), none), release(v3)) == (:a, 0)
  expect finish(edit flash, slots(v3, v2), v3) == :download_ready
  expect boot(edit flash, slots(v3, v2)) == choice(:a, :trial)
}

test "a pump with nothing to start can still download" {
  var flash = v2_with(:abandoned(:silent))
  expect begin(edit flash, slots(damaged, v2), none, release(v3)) == (:a, 0)
  expect finish(edit flash, slots(v3, v2), v3) == :download_ready
  expect boot(edit flash, slots(v3, v2)).slot == :a
}

test "the bootloader resumes a download in the newer slot, even once the older could be spared" {
  var flash = v2_with(tried(1))
  expect begin(edit flash, slots(v1, v2), none, release(v3)) == (:b, 0)
  progress(edit flash, v3, 256)
  expect begin(edit flash, slots(damaged, damaged), none, release(v3)) == (:b, 256)
}

test "the bootloader's download spares the newer proven firmware, despite an unfinished download" {
  var flash = proven_while_asked_again()
  expect begin(edit flash, slots(v1, v2), none, release(v3)) == (:a, 0)
  expect finish(edit flash, slots(v3, v2), v3) == :download_ready
  expect boot(edit flash, slots(v3, v2)).slot == :a
  expect report(edit flash, :a, v3, :unhealthy) == :failed_trial
  expect boot(edit flash, slots(v3, v2)) == choice(:b, :newer_unhealthy)
}

test "an unfinished download keeps the newer proven slot only for the same id and size" {
  var flash = proven_while_asked_again()
  progress(edit flash, v2, 256)
  (size, offer) = each<(u32, (Slot, u32))>((1000, (:b, 256)), (999, (:a, 0)))
  expect begin(edit flash, slots(v1, v2), none, Firmware { image: v2, size }) == offer
}

test "of two unstable slots, the bootloader's download goes over the older" {
  var flash = proven_while_asked_again()
  for slot in [Slot.b, :a] { _ = crash_thrice(edit flash, slots(v1, v2), slot) }
  expect begin(edit flash, slots(v1, v2), none, release(v3)) == (:a, 0)
}

// ---- Slots that can't be spared ----

test "the chosen slot is safe before the jump, if it's given as running" {
  var flash = v2_asked_again()
  chosen = boot(edit flash, slots(v1, v2))
  expect chosen == choice(:b, :trial)
  expect begin_download(flash.bytes, slots(v1, v2), chosen.slot, release(v3)) fails :only_proven
  expect cancel(edit flash, slots(v1, v2), chosen.slot, v2) is none
  expect report(edit flash, :b, v2, :healthy) == :passed_trial
}

test "firmware on trial can't overwrite the only proven one" {
  flash = v2_with(tried(each(1, 5)))
  expect begin_download(flash.bytes, slots(v1, v2), :b, release(v3)) fails :only_proven
  expect begin_download(flash.bytes, slots(v1, v2), none, release(v3)).slot == :b
}

test "proven firmware isn't offered if the other proven one has decayed" {
  flash = v2_proven()
  checks = slots(v1, each(damaged, stranger))
  expect begin_download(flash.bytes, checks, :b, release(v3)) fails :only_proven
  expect begin_download(flash.bytes, checks, none, release(v3)).slot == :b
}

test "with a lost journal, no intact image is offered" {
  running = each(none, some(Slot.a), some(Slot.b))
  expect begin_download(Flash().bytes, slots(v1, v2), running, release(v3)) fails :only_fallback
}

test "firmware on trial isn't offered while nothing is proven" {
  flash = v2_with(tried(1))
  checks = slots(stranger, v2)
  expect begin_download(flash.bytes, checks, :a, release(v3)) fails :only_fallback
}

test "the unstable slot is offered, and never the firmware that took over from it" {
  flash = v2_unstable()
  expect begin_download(flash.bytes, slots(v1, v2), each(some(Slot.a), none), release(v3)).slot
    == :b
  expect begin_download(flash.bytes, slots(v1, v2), :b, release(v3)) fails :only_proven
}

test "until its third crash, firmware can download over firmware that has never crashed" {
  var flash = v2_proven()
  for _ in 0..2 {
    expect boot(edit flash, slots(v1, v2), :crash(:b)).slot == :b
  }

  expect begin(edit flash, slots(v1, v2), :b, release(v3)) == (:a, 0)
  progress(edit flash, v3, 256)
  expect boot(edit flash, slots(damaged, v2), :crash(:b)) == choice(:b, :only_unstable)
  expect begin(edit flash, slots(damaged, v2), :b, release(v3)) == (:a, 256)
}

test "a download over good firmware isn't resumed once the other is unstable" {
  var flash = v2_proven()
  expect begin(edit flash, slots(v1, v2), :b, release(v3)) == (:a, 0)
  expect crash_thrice(edit flash, slots(v1, v2), :b) == choice(:a, :newer_unstable)
  expect begin(edit flash, slots(v1, v2), none, release(v3)) == (:b, 0)
}

test "unstable firmware isn't offered while it's the only proven one" {
  flash = v2_unstable()
  checks = slots(each(damaged, stranger), v2)
  expect begin_download(flash.bytes, checks, :a, release(v3)) fails :only_proven
  expect begin_download(flash.bytes, checks, none, release(v3)).slot == :a
}

test "a download that waits for the boot to count a third crash spares the good firmware" {
  var flash = v2_proven()
  chosen = crash_thrice(edit flash, slots(v1, v2), :b)
  expect begin(edit flash, slots(v1, v2), each(chosen.slot, none), release(v3)) == (:b, 0)
}

// ---- Firmware that's refused ----

test "abandoned firmware isn't downloaded again" {
  flash = v2_with(each(Standing.abandoned(:silent), :abandoned(:unhealthy), tried(5)))
  expect begin_download(flash.bytes, slots(v1, v2), :a, release(v2)) fails :image_abandoned
}

test "intact, unstable firmware isn't downloaded again, even where no slot could be spared" {
  running = each(some(Slot.a), some(Slot.b), none)
  checks = each(slots(v1, v2), slots(damaged, v2))
  expect begin_download(v2_unstable().bytes, checks, running, release(v2)) fails :image_unstable
}

test "unstable firmware whose copy has failed is refused as already failed" {
  var flash = copy_failed()
  expect crash_thrice(edit flash, slots(v1, v1), :a) == choice(:a, :only_unstable)
  running = each(some(Slot.a), some(Slot.b), none)
  expect begin_download(flash.bytes, slots(v1, v1), running, release(v1)) fails :image_abandoned
}

// ---- Repairs of proven firmware whose copy has failed ----

test "proven firmware whose copy has failed can be repaired, and keeps its proof" {
  var flash = copy_failed()
  expect boot(edit flash, slots(damaged, v1)).slot is none
  expect begin(edit flash, slots(damaged, v1), none, release(v1)) == (:a, 0)
  progress(edit flash, v1, 256)
  expect boot(edit flash, slots(damaged, v1)).slot is none
  expect begin(edit flash, slots(damaged, v1), none, release(v1)) == (:a, 256)
  expect finish(edit flash, slots(v1, v1), v1) == :download_ready
  expect boot(edit flash, slots(v1, v1)) == choice(:a, :proven)

  // The copy is still abandoned.
  expect boot(edit flash, slots(damaged, v1)) == choice(none, :only_abandoned)
}

test "a repair goes to the proven slot, even if a download into the other is unfinished" {
  var flash = copy_failed()
  expect begin(edit flash, slots(v1, v1), :a, release(v2)) == (:b, 0)
  checks = slots(damaged, each(damaged, v1))
  expect begin(edit flash, checks, none, release(v1)) == (:a, 0)
}

test "a repair that arrives damaged can be made again" {
  var flash = copy_failed()
  _ = begin(edit flash, slots(damaged, v1), none, release(v1))
  expect finish(edit flash, slots(damaged, v1), v1) == :download_damaged
  expect begin(edit flash, slots(damaged, v1), none, release(v1)) == (:a, 0)
}

test "a repair is refused as already failed if its slot is running or can't be spared" {
  (in_a, running) =
    each<(ImageId?, Slot?)>((v1, :a), (v1, :b), (v1, none), (stranger, none), (damaged, :a))

  flash = copy_failed()
  expect begin_download(flash.bytes, slots(in_a, v1), running, release(v1)) fails :image_abandoned
}
