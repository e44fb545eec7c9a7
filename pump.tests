import codec
import ./src/flash { Cut, Flash }
import ./src/record { Record }
import ./src/slots { Check }
import ./src/state { Entry, Standing, Tries }

const old_image: u64 = 100
const new_image: u64 = 200
const both_intact = Checks { a: :intact(old_image), b: :intact(new_image) }

fn tried(tries: Tries) -> Standing { :on_trial(Trial { tries }) }

// A journal in which A is proven, and B is newer.
fn updated(standing: Standing) -> Flash {
  var flash = Flash()
  flash.save(State {
    a: Entry { image: old_image, standing: :proven(0) },
    b: Entry { image: new_image, standing },
    newest: :b,
  })

  flash
}

fn power_on(edit flash: Flash, checks: Checks = both_intact, cause: Cause = :other) -> Choice {
  decision = choose_boot(flash.bytes, checks, cause)
  flash.apply(decision.write)
  decision.choice
}

test "a journal of the wrong size is refused" {
  bytes = List.filled(each(0, 64, 127, 192), u8(0xff))
  expect choose_boot(bytes, both_intact, :other) fails :bad_journal_size
}

// The same journal, but with no sequence number left.
fn worn_out(flash: Flash) -> Flash {
  var worn = Flash()
  last = Record { sequence: 0xffff_ffff, state: flash.journal().state() }
  worn.bytes[..64].copy_from(record.encode(last))
  worn
}

test "a journal that's out of sequence numbers still starts proven firmware" {
  var flash = worn_out(updated(tried(0)))
  expect power_on(edit flash) == Choice { slot: :a, reason: :journal_failed }
}

fn save(edit flash: Flash, outcome: Outcome) -> Reason {
  flash.apply(outcome.write)
  outcome.reason
}

fn report(edit flash: Flash, slot: Slot, image: ImageId, verdict: Health) -> Reason {
  outcome = report_health(flash.bytes, slot, image, verdict)
  save(edit flash, outcome)
}

test "a report that can't be recorded is refused" {
  flash = worn_out(updated(tried(1)))
  expect report_health(flash.bytes, :b, new_image, :healthy) fails :journal_worn_out
}

// Returns the slot that's offered, and where to resume.
fn begin(edit flash: Flash, checks: Checks, running: Slot?, firmware: Firmware) -> (Slot, u32) {
  offer = begin_download(flash.bytes, checks, running, firmware)
  flash.apply(offer.write)
  (offer.slot, offer.resume_at)
}

fn progress(edit flash: Flash, image: ImageId, received: u32) {
  outcome = report_progress(flash.bytes, image, received)
  _ = save(edit flash, outcome)
}

fn finish(edit flash: Flash, checks: Checks, image: ImageId) -> Reason {
  outcome = finish_download(flash.bytes, checks, image)
  save(edit flash, outcome)
}

fn release(version: Int) -> Firmware { Firmware { image: u64(version), size: 1000 } }

// Version 1 is in A, and this one is in B.
fn v1_and(version: Int) -> Checks { Checks { a: :intact(1), b: :intact(u64(version)) } }

const only_v1 = Checks { a: :intact(1), b: :damaged }

// Version 1 is proven in A, and B is empty.
fn v1_proven() -> Flash {
  var flash = Flash()
  _ = power_on(edit flash, only_v1)
  _ = report(edit flash, :a, 1, :healthy)
  flash
}

// Has version 1 download a release into B.
fn fetch(edit flash: Flash, version: Int) {
  expect begin(edit flash, only_v1, :a, release(version)) == (:b, 0)
  expect finish(edit flash, v1_and(version), u64(version)) == :download_ready
}

const v1_v2 = v1_and(2)

// Version 1 is proven in A, and version 2 is ready in B.
fn v2_ready() -> Flash {
  var flash = v1_proven()
  fetch(edit flash, 2)
  flash
}

fn v2_proven() -> Flash {
  var flash = v2_ready()
  _ = power_on(edit flash, v1_v2)
  _ = report(edit flash, :b, 2, :healthy)
  flash
}

// Returns what the third crash starts.
fn crash_thrice(edit flash: Flash, checks: Checks, slot: Slot) -> Choice {
  for _ in 0..2 { _ = power_on(edit flash, checks, :crash(slot)) }
  power_on(edit flash, checks, :crash(slot))
}

fn v2_unstable() -> Flash {
  var flash = v2_proven()
  _ = crash_thrice(edit flash, v1_v2, :b)
  flash
}

test "a steady report that can't be recorded is refused" {
  expect report_steady(worn_out(v2_unstable()).bytes, :b, 2) fails :journal_worn_out
}

const v2 = Firmware { image: 2, size: 1000 }

// Version 1 is proven in A, and this much of version 2 is in B.
fn v2_arriving(received: u32) -> Flash {
  var flash = v1_proven()
  _ = begin(edit flash, only_v1, :a, v2)
  progress(edit flash, 2, received)
  flash
}

test "a cancel that can't be recorded is refused" {
  expect cancel_download(worn_out(v2_arriving(256)).bytes, only_v1, :a, 2) fails :journal_worn_out
}

test "the reasons keep their numbers" {
  names = """
    proven trial last_try unknown_image newer_damaged newer_silent newer_unhealthy journal_failed
    all_damaged only_abandoned passed_trial failed_trial download_started download_resumed
    progress_noted download_ready download_damaged download_paused newer_unstable only_unstable
    steady download_cancelled proven_unstable download_unstable
    """

  expect Reason.all.map(reason => reason.name) == names.words().list()
}
