// The words that the tests in this folder describe a pump in.

import /pump {
  begin_download, cancel_download, choose_boot, finish_download, report_health, report_progress,
}
import /src/boot { Choice }
import /src/download { Firmware }
import /src/flash { Flash }
import /src/health { Health }
import /src/reasons { Reason }
import /src/record { Record, encode }
import /src/restart { Cause }
import /src/slots { Check, Checks }
import /src/state { Entry, ImageId, Slot, Standing, State, Trial, Tries }

// ---- Images and answers ----

pub const v1: ImageId = 1
pub const v2: ImageId = 2
pub const v3: ImageId = 3
pub const v4: ImageId = 4
pub const v5: ImageId = 5

// An image that the journal has never heard of.
pub const stranger: ImageId = 999

// What a slot holds if its image fails the check, or it's empty.
pub const damaged: ImageId? = none

// The results of checking A and B, when they hold these.
pub fn slots(a: ImageId?, b: ImageId?) -> Checks { Checks { a: check(a), b: check(b) } }

fn check(held: ImageId?) -> Check {
  if held is some(image) { :intact(image) } else { :damaged }
}

pub fn release(image: ImageId) -> Firmware { Firmware { image, size: 1000 } }

pub fn tried(tries: Tries) -> Standing { :on_trial(Trial { tries }) }

pub fn choice(slot: Slot?, reason: Reason) -> Choice { Choice { slot, reason } }

// ---- Single calls, each with its write ----

pub fn boot(edit flash: Flash, checks: Checks, cause: Cause = :other) -> Choice {
  decision = choose_boot(flash.bytes, checks, cause)
  flash.apply(decision.write)
  decision.choice
}

pub fn report(edit flash: Flash, slot: Slot, image: ImageId, verdict: Health) -> Reason {
  outcome = report_health(flash.bytes, slot, image, verdict)
  flash.apply(outcome.write)
  outcome.reason
}

// Returns the slot that's offered, and where to resume.
pub fn begin(edit flash: Flash, checks: Checks, running: Slot?, firmware: Firmware) -> (Slot, u32) {
  offer = begin_download(flash.bytes, checks, running, firmware)
  flash.apply(offer.write)
  (offer.slot, offer.resume_at)
}

pub fn progress(edit flash: Flash, image: ImageId, received: u32) {
  flash.apply(report_progress(flash.bytes, image, received).write)
}

pub fn finish(edit flash: Flash, checks: Checks, image: ImageId) -> Reason {
  outcome = finish_download(flash.bytes, checks, image)
  flash.apply(outcome.write)
  outcome.reason
}

// Returns the slot that's named to be erased.
pub fn cancel(edit flash: Flash, checks: Checks, running: Slot?, image: ImageId) -> Slot? {
  cancelled = cancel_download(flash.bytes, checks, running, image)
  expect cancelled.reason == :download_cancelled
  flash.apply(cancelled.write)
  cancelled.erase
}

// ---- Runs of calls ----

// Has the firmware in A download a release into B, until it's ready.
pub fn fetch(edit flash: Flash, image: ImageId) {
  expect begin(edit flash, slots(v1, damaged), :a, release(image)) == (:b, 0)
  expect finish(edit flash, slots(v1, image), image) == :download_ready
}

// Fetches a release, which starts and reports a fault.
pub fn fetch_faulty(edit flash: Flash, image: ImageId) {
  fetch(edit flash, image)
  expect boot(edit flash, slots(v1, image)).slot == :b
  expect report(edit flash, :b, image, :unhealthy) == :failed_trial
}

// Fetches a release, and restarts with no report until A starts.
pub fn fetch_silent(edit flash: Flash, image: ImageId) {
  fetch(edit flash, image)
  for _ in 0..5 { expect boot(edit flash, slots(v1, image)).slot == :b }
  expect boot(edit flash, slots(v1, image)).slot == :a
}

// Returns what the third crash starts.
pub fn crash_thrice(edit flash: Flash, checks: Checks, slot: Slot) -> Choice {
  for _ in 0..2 { _ = boot(edit flash, checks, :crash(slot)) }
  boot(edit flash, checks, :crash(slot))
}

// Returns the slots that are started in ten boots with no report.
pub fn starts(edit flash: Flash, checks: Checks) -> List<Slot> {
  var started = List<Slot>()
  for _ in 0..10 {
    if boot(edit flash, checks).slot is some(slot) { started.push(slot) }
  }

  started
}

// Boots until B no longer starts, and returns how often it did.
pub fn starts_of_b(edit flash: Flash, checks: Checks, cause: Cause) -> Int {
  for count in 0..50 {
    if boot(edit flash, checks, cause).slot != :b { return count }
  }

  panic("B is started without end")
}

// Returns which of v2 to v9 the firmware in A is refused, as already failed.
pub fn refused(flash: Flash) -> List<ImageId> {
  var images = List<ImageId>()
  for image in v2..=9 {
    _ = begin_download(flash.bytes, slots(v1, damaged), :a, release(image)) catch refusal {
      expect refusal == :image_abandoned
      images.push(image)
      continue
    }
  }

  images
}

// ---- Journals to start from. In all of them, v1 is proven in A. ----

// B is empty.
pub fn v1_proven() -> Flash {
  var flash = Flash()
  _ = boot(edit flash, slots(v1, damaged))
  _ = report(edit flash, :a, v1, :healthy)
  flash
}

// B is newer, and v2 has this standing there.
pub fn v2_with(standing: Standing) -> Flash {
  var flash = Flash()
  flash.save(State {
    a: Entry { image: v1, standing: :proven(0) },
    b: Entry { image: v2, standing },
    newest: :b,
  })

  flash
}

// This much of v2 is on record for B.
pub fn v2_arriving(received: u32) -> Flash {
  var flash = v1_proven()
  _ = begin(edit flash, slots(v1, damaged), :a, release(v2))
  progress(edit flash, v2, received)
  flash
}

pub fn v2_ready() -> Flash {
  var flash = v1_proven()
  fetch(edit flash, v2)
  flash
}

pub fn v2_proven() -> Flash {
  var flash = v2_ready()
  _ = boot(edit flash, slots(v1, v2))
  _ = report(edit flash, :b, v2, :healthy)
  flash
}

pub fn v2_unstable() -> Flash {
  var flash = v2_proven()
  _ = crash_thrice(edit flash, slots(v1, v2), :b)
  flash
}

// v2 is ready in B, and its download has been begun again.
pub fn v2_asked_again() -> Flash {
  var flash = v2_ready()
  _ = begin(edit flash, slots(v1, v2), :a, release(v2))
  flash
}

// v2 is proven in B, and 256 bytes of v3 are on record for A.
pub fn v3_arriving() -> Flash {
  var flash = v2_proven()
  _ = begin(edit flash, slots(v1, v2), :b, release(v3))
  progress(edit flash, v3, 256)
  flash
}

// A copy of v1 has used up its tries in B.
pub fn copy_failed() -> Flash {
  var flash = v1_proven()
  fetch_silent(edit flash, v1)
  flash
}

// The same journal, but with no sequence number left.
pub fn worn_out(flash: Flash) -> Flash {
  var worn = Flash()
  last = Record { sequence: 0xffff_ffff, state: flash.journal().state() }
  worn.bytes[..64].copy_from(encode(last))
  worn
}
