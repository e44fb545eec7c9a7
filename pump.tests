import codec
import ./src/flash { Cut, Flash }
import ./src/record { Record }
import ./src/slots { Check }
import ./src/state { Entry, Standing, Tries }

const old_image: u64 = 100
const new_image: u64 = 200
const both_intact = Checks { a: :intact(old_image), b: :intact(new_image) }

fn tried(tries: Tries) -> Standing { :on_trial(Trial { tries }) }

// A journal in which A is proven, and B is newer.
fn updated(standing: Standing) -> Flash {
  var flash = Flash()
  flash.save(State {
    a: Entry { image: old_image, standing: :proven(0) },
    b: Entry { image: new_image, standing },
    newest: :b,
  })

  flash
}

fn power_on(edit flash: Flash, checks: Checks = both_intact, cause: Cause = :other) -> Choice {
  decision = choose_boot(flash.bytes, checks, cause)
  flash.apply(decision.write)
  decision.choice
}

test "a journal of the wrong size is refused" {
  bytes = List.filled(each(0, 64, 127, 192), u8(0xff))
  expect choose_boot(bytes, both_intact, :other) fails :bad_journal_size
}

// The same journal, but with no sequence number left.
fn worn_out(flash: Flash) -> Flash {
  var worn = Flash()
  last = Record { sequence: 0xffff_ffff, state: flash.journal().state() }
  worn.bytes[..64].copy_from(record.encode(last))
  worn
}

test "a journal that's out of sequence numbers still starts proven firmware" {
  var flash = worn_out(updated(tried(0)))
  expect power_on(edit flash) == Choice { slot: :a, reason: :journal_failed }
}

fn save(edit flash: Flash, outcome: Outcome) -> Reason {
  flash.apply(outcome.write)
  outcome.reason
}

fn report(edit flash: Flash, slot: Slot, image: ImageId, verdict: Health) -> Reason {
  outcome = report_health(flash.bytes, slot, image, verdict)
  save(edit flash, outcome)
}

test "a report that can't be recorded is refused" {
  flash = worn_out(updated(tried(1)))
  expect report_health(flash.bytes, :b, new_image, :healthy) fails :journal_worn_out
}

// Returns the slot that's offered, and where to resume.
fn begin(edit flash: Flash, checks: Checks, running: Slot?, firmware: Firmware) -> (Slot, u32) {
  offer = begin_download(flash.bytes, checks, running, firmware)
  flash.apply(offer.write)
  (offer.slot, offer.resume_at)
}

fn progress(edit flash: Flash, image: ImageId, received: u32) {
  outcome = report_progress(flash.bytes, image, received)
  _ = save(edit flash, outcome)
}

fn finish(edit flash: Flash, checks: Checks, image: ImageId) -> Reason {
  outcome = finish_download(flash.bytes, checks, image)
  save(edit flash, outcome)
}

fn release(version: Int) -> Firmware { Firmware { image: u64(version), size: 1000 } }

// Version 1 is in A, and this one is in B.
fn v1_and(version: Int) -> Checks { Checks { a: :intact(1), b: :intact(u64(version)) } }

const only_v1 = Checks { a: :intact(1), b: :damaged }

// Version 1 is proven in A, and B is empty.
fn v1_proven() -> Flash {
  var flash = Flash()
  _ = power_on(edit flash, only_v1)
  _ = report(edit flash, :a, 1, :healthy)
  flash
}

// Has version 1 download a release into B.
fn fetch(edit flash: Flash, version: Int) {
  expect begin(edit flash, only_v1, :a, release(version)) == (:b, 0)
  expect finish(edit flash, v1_and(version), u64(version)) == :download_ready
}

// Fetches a release, and restarts with no report until A starts.
fn fetch_silent(edit flash: Flash, version: Int) {
  fetch(edit flash, version)
  for _ in 0..5 { expect power_on(edit flash, v1_and(version)).slot == :b }
  expect power_on(edit flash, v1_and(version)).slot == :a
}

// Returns which of the versions from 2 to 9 are refused as already failed.
fn refused(flash: Flash) -> List<Int> {
  var versions = List<Int>()
  for version in 2..=9 {
    _ = begin_download(flash.bytes, only_v1, :a, release(version)) catch refusal {
      expect refusal == :image_abandoned
      versions.push(version)
      continue
    }
  }

  versions
}

// Version 1 is proven in A, and its copy in B has used up its tries.
fn copy_failed() -> Flash {
  var flash = v1_proven()
  fetch_silent(edit flash, 1)
  flash
}

const only_the_copy = Checks { a: :damaged, b: :intact(1) }

// Version 2 is ready in B, and its download has been begun again.
fn asked_again() -> Flash {
  var flash = v1_proven()
  fetch(edit flash, 2)
  _ = begin(edit flash, v1_and(2), :a, release(2))
  flash
}

const v1_v2 = v1_and(2)
const b_on_trial = Choice { slot: :b, reason: :trial }

// Version 1 is proven in A, and version 2 is ready in B.
fn v2_ready() -> Flash {
  var flash = v1_proven()
  fetch(edit flash, 2)
  flash
}

// Boots until B no longer starts, and returns how often it did.
fn starts_of_b(edit flash: Flash, checks: Checks, cause: Cause) -> Int {
  for count in 0..50 {
    if power_on(edit flash, checks, cause).slot != :b { return count }
  }

  panic("B is started without end")
}

const b_proven = Choice { slot: :b, reason: :proven }
const back_to_a = Choice { slot: :a, reason: :newer_unstable }

fn v2_proven() -> Flash {
  var flash = v2_ready()
  _ = power_on(edit flash, v1_v2)
  _ = report(edit flash, :b, 2, :healthy)
  flash
}

// Returns what the third crash starts.
fn crash_thrice(edit flash: Flash, checks: Checks, slot: Slot) -> Choice {
  for _ in 0..2 { _ = power_on(edit flash, checks, :crash(slot)) }
  power_on(edit flash, checks, :crash(slot))
}

fn v2_unstable() -> Flash {
  var flash = v2_proven()
  _ = crash_thrice(edit flash, v1_v2, :b)
  flash
}

const v2_alone = Checks { ..v1_v2, a: :damaged }

test "a steady report that can't be recorded is refused" {
  expect report_steady(worn_out(v2_unstable()).bytes, :b, 2) fails :journal_worn_out
}

// The library wrote this before a download could be cancelled. Version 1 was proven in A, and 256
// bytes of version 2 had arrived in B.
fn mid_download_journal() -> Flash {
  hex = concat([
    "0111110000000000010000000000000000000000000000000000000000000000",
    "0000000000000000000000000000000000000000000000000000fdaeeb5eaa3a",
    "0101010001000000010000000000000000000000000000000000000000000000",
    "00000000000000000000000000000000000000000000000000007b1cb20c683c",
    "0101010002000000010000000000000000000000000000000200000000000000",
    "e80300000000000002000000000000000000000000000000000034ab823b313b",
    "0101010003000000010000000000000000000000000000000200000000000000",
    "e8030000000100000200000000000000000000000000000000001c81fda58c3a",
  ])

  Flash { bytes: codec.from_hex(hex) else panic("not hex") }
}

const v2 = Firmware { image: 2, size: 1000 }
const a_paused = Choice { slot: :a, reason: :download_paused }

// Returns the slot that's named to be erased.
fn cancel(edit flash: Flash, checks: Checks, running: Slot?, image: ImageId) -> Slot? {
  cancelled = cancel_download(flash.bytes, checks, running, image)
  expect cancelled.reason == :download_cancelled
  flash.apply(cancelled.write)
  cancelled.erase
}

// Version 1 is proven in A, and this much of version 2 is in B.
fn v2_arriving(received: u32) -> Flash {
  var flash = v1_proven()
  _ = begin(edit flash, only_v1, :a, v2)
  progress(edit flash, 2, received)
  flash
}

test "a cancelled download is gone, and can start again from its first byte" {
  var flash = each(v2_arriving(256), mid_download_journal())
  expect power_on(edit flash, only_v1) == a_paused
  expect cancel(edit flash, only_v1, each(some(Slot.a), none), 2) == :b

  decision = choose_boot(flash.bytes, only_v1, :other)
  expect decision.choice == Choice { slot: :a, reason: :proven } and decision.write is none
  expect report_progress(flash.bytes, 2, 512) fails :no_such_download
  expect finish_download(flash.bytes, only_v1, 2) fails :no_such_download
  expect cancel_download(flash.bytes, only_v1, :a, 2) fails :no_such_download
  expect begin(edit flash, only_v1, :a, v2) == (:b, 0)
}

test "a cancelled release that had all arrived is erased, and gets no trial" {
  var flash = v2_arriving(1000)
  expect cancel(edit flash, v1_v2, :a, 2) == :b
  expect crash_thrice(edit flash, only_v1, :a) == Choice { slot: :a, reason: :only_unstable }
}

test "a cancel is refused unless an unfinished download has that id" {
  var flash = v2_arriving(256)
  expect cancel_download(flash.bytes, only_v1, :a, 3) fails :no_such_download
  expect begin(edit flash, only_v1, :a, v2) == (:b, 256)
  expect finish(edit flash, v1_v2, 2) == :download_ready
  expect cancel_download(flash.bytes, v1_v2, :a, 2) fails :no_such_download
  expect power_on(edit flash, v1_v2) == b_on_trial
}

test "a cancel leaves another image in the download's slot to fall back on" {
  var flash = v2_proven()
  expect begin(edit flash, v1_v2, :b, Firmware { ..v2, image: 3 }) == (:a, 0)
  expect cancel(edit flash, v1_v2, :b, 3) is none
  expect power_on(edit flash, v1_v2) == b_proven
  expect crash_thrice(edit flash, v1_v2, :b) == back_to_a
}

test "a cancel gives no tries back, and takes none" {
  var flash = v2_ready()
  for _ in 0..2 { expect power_on(edit flash, v1_v2) == b_on_trial }
  expect power_on(edit flash, only_v1).slot == :a
  expect begin(edit flash, only_v1, :a, v2) == (:b, 0)
  progress(edit flash, 2, 256)
  expect cancel(edit flash, only_v1, :a, 2) == :b
  expect power_on(edit flash, only_v1) == Choice { slot: :a, reason: :newer_damaged }
  fetch(edit flash, 2)
  expect starts_of_b(edit flash, v1_v2, :other) == 3
}

test "a cancel doesn't name the running slot, whose firmware can still report" {
  var flash = v2_arriving(1000)
  expect power_on(edit flash, v2_alone) == Choice { slot: :b, reason: :unknown_image }
  expect cancel(edit flash, Checks { ..v2_alone, b: each(Check.intact(2), :damaged) }, :b, 2)
    is none
  expect report(edit flash, :b, 2, :healthy) == :passed_trial
}

test "a download resumes where it was if its cancel is cut" (cut: Cut) {
  var flash = v2_arriving(256)

  // The cancel's record opens a sector, unless this one does.
  for _ in 0..each(0, 1) { _ = begin(edit flash, only_v1, :a, v2) }
  write = cancel_download(flash.bytes, only_v1, :a, 2).write
  flash.apply(write, cut)

  is_whole = flash.bytes[write.offset..write.offset + 64] == write.bytes[..]
  expect power_on(edit flash, only_v1).reason == if is_whole { :proven } else { :download_paused }
  expect begin(edit flash, only_v1, :a, v2) == (:b, if is_whole { 0 } else { 256 })
}

test "a cancel only names proven firmware if the other slot has some too" {
  var flash = v2_proven()
  expect begin(edit flash, v1_v2, :b, release(1)) == (:a, 0)
  for _ in 0..each(0, 3) { _ = power_on(edit flash, v1_v2, :crash(:a)) }
  running = each(some(Slot.b), none)
  expect cancel_download(flash.bytes, v1_v2, running, 1).erase == :a

  checks = each(only_v1, v1_and(1), v1_and(9))
  expect cancel(edit flash, checks, running, 1) is none
  expect report_progress(flash.bytes, 1, 256) fails :no_such_download
}

test "a cancel doesn't undo the repair of the only proven firmware" {
  var flash = copy_failed()
  expect begin(edit flash, only_the_copy, none, release(1)) == (:a, 0)
  expect cancel_download(flash.bytes, only_the_copy, none, 1).erase == :a
  expect cancel(edit flash, v1_and(1), none, 1) is none
  expect power_on(edit flash, v1_and(1)).slot == :a
}

test "a cancel keeps a pulled release that's all the pump could start" {
  var flash = v2_arriving(1000)
  expect cancel(edit flash, v2_alone, none, 2) is none
  expect report_progress(flash.bytes, 2, 1000) fails :no_such_download
  expect power_on(edit flash, v2_alone) == Choice { slot: :b, reason: :unknown_image }
  expect report(edit flash, :b, 2, :healthy) == :passed_trial

  both_damaged = Checks { a: :damaged, b: :damaged }
  expect cancel_download(v2_arriving(256).bytes, both_damaged, none, 2).erase == :b
}

test "a cancel keeps good firmware when the other slot's is unstable" {
  var flash = v2_proven()
  _ = begin(edit flash, v1_v2, :b, release(1))
  expect cancel_download(flash.bytes, v1_v2, none, 1).erase == :a

  _ = crash_thrice(edit flash, v1_v2, :b)
  expect cancel(edit flash, v1_v2, none, 1) is none
  expect power_on(edit flash, v1_v2) == back_to_a
}

test "a download that can't be finished can be cancelled, and its firmware stays failed" {
  var flash = asked_again()
  expect starts_of_b(edit flash, v1_v2, :other) == 5
  expect cancel(edit flash, v1_v2, :a, 2) == :b
  expect refused(flash) == [2]
}

test "a cancel that can't be recorded is refused" {
  expect cancel_download(worn_out(v2_arriving(256)).bytes, only_v1, :a, 2) fails :journal_worn_out
}

test "the reasons keep their numbers" {
  names = """
    proven trial last_try unknown_image newer_damaged newer_silent newer_unhealthy journal_failed
    all_damaged only_abandoned passed_trial failed_trial download_started download_resumed
    progress_noted download_ready download_damaged download_paused newer_unstable only_unstable
    steady download_cancelled proven_unstable download_unstable
    """

  expect Reason.all.map(reason => reason.name) == names.words().list()
}
