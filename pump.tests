import ./src/flash { Flash }
import ./src/record { Record }
import ./src/slots { Check }
import ./src/state { Entry, Standing }

const old_image: u64 = 100
const new_image: u64 = 200
const both_intact = Checks { a: :intact(old_image), b: :intact(new_image) }

// A journal in which A is proven, and B is newer.
fn updated(standing: Standing) -> Flash {
  var flash = Flash()
  flash.save(State {
    a: Entry { image: old_image, standing: :proven },
    b: Entry { image: new_image, standing },
    newest: :b,
  })

  flash
}

fn power_on(edit flash: Flash, checks: Checks = both_intact) -> Choice {
  decision = choose_boot(flash.bytes, checks)
  if decision.write is some(write) { flash.apply(write) }
  decision.choice
}

test "a journal of the wrong size is refused" {
  bytes = List.filled(each(0, 64, 127, 192), u8(0xff))
  expect choose_boot(bytes, both_intact) fails :bad_journal_size
}

test "a new pump tries the image that it has" {
  var flash = Flash()
  checks = Checks { a: :damaged, b: :intact(new_image) }
  expect power_on(edit flash, checks) == Choice { slot: :b, reason: :unknown_image }
  expect power_on(edit flash, checks) == Choice { slot: :b, reason: :trial }
}

test "proven firmware starts without wearing the flash" {
  decision = choose_boot(updated(:proven).bytes, both_intact)
  expect decision.choice == Choice { slot: :b, reason: :proven }
  expect decision.write is none
}

test "firmware that never reports gets five tries" {
  var flash = updated(:on_trial(0))
  for _ in 0..4 {
    expect power_on(edit flash) == Choice { slot: :b, reason: :trial }
  }

  expect power_on(edit flash) == Choice { slot: :b, reason: :last_try }
  for _ in 0..9 {
    expect power_on(edit flash) == Choice { slot: :a, reason: :newer_silent }
  }
}

test "a damaged or replaced image gives way to the proven one" {
  var flash = updated(each(Standing.proven, :on_trial(0), :on_trial(3)))
  checks = Checks { ..both_intact, b: each(Check.damaged, :intact(999)) }
  expect power_on(edit flash, checks) == Choice { slot: :a, reason: :newer_damaged }
}

test "another image doesn't inherit its slot's standing" {
  var flash = updated(each(Standing.proven, :abandoned(:silent)))
  checks = Checks { a: :damaged, b: :intact(999) }
  expect power_on(edit flash, checks) == Choice { slot: :b, reason: :unknown_image }
}

test "with a lost journal, each image gets its tries and no more" {
  var flash = Flash(), started = List<Slot?>()
  for _ in 0..12 { started.push(power_on(edit flash).slot) }
  expect started == [:a, :a, :a, :a, :a, :b, :b, :b, :b, :b, none, none]
}

test "damaged or abandoned firmware isn't started, even if there's nothing else" {
  var flash = updated(:abandoned(:unhealthy))
  expect power_on(edit flash, Checks { a: :damaged, b: :damaged })
    == Choice { slot: none, reason: :all_damaged }
  expect power_on(edit flash, Checks { ..both_intact, a: :damaged })
    == Choice { slot: none, reason: :only_abandoned }
}

test "a try that can't be counted isn't made" {
  flash = updated(:on_trial(0))
  expect choose_boot(flash.bytes, both_intact).if_write_fails
    == Choice { slot: :a, reason: :journal_failed }
  expect choose_boot(flash.bytes, Checks { ..both_intact, a: :damaged }).if_write_fails.slot is none
}

// The same journal, but with no sequence number left.
fn worn_out(flash: Flash) -> Flash {
  var worn = Flash()
  last = Record { sequence: 0xffff_ffff, state: flash.journal().state() }
  worn.bytes[..64].copy_from(record.encode(last))
  worn
}

test "a journal that's out of sequence numbers still starts proven firmware" {
  var flash = worn_out(updated(:on_trial(0)))
  expect power_on(edit flash) == Choice { slot: :a, reason: :journal_failed }
}

fn save(edit flash: Flash, outcome: Outcome) -> Reason {
  if outcome.write is some(write) { flash.apply(write) }
  outcome.reason
}

fn report(edit flash: Flash, slot: Slot, image: ImageId, verdict: Health) -> Reason {
  outcome = report_health(flash.bytes, slot, image, verdict)
  save(edit flash, outcome)
}

test "a healthy report on any try proves the firmware" {
  var flash = updated(:on_trial(0))
  for _ in 0..each(1..=5) { _ = power_on(edit flash) }
  expect report(edit flash, :b, new_image, :healthy) == :passed_trial
  for _ in 0..9 {
    expect power_on(edit flash) == Choice { slot: :b, reason: :proven }
  }
}

test "an unhealthy report abandons the firmware at once" {
  var flash = updated(:on_trial(1))
  expect report(edit flash, :b, new_image, :unhealthy) == :failed_trial
  expect power_on(edit flash) == Choice { slot: :a, reason: :newer_unhealthy }
}

test "reports can't change proven firmware" {
  flash = updated(:proven)
  expect report_health(flash.bytes, :b, new_image, :healthy)
    == Outcome { write: none, reason: :proven }
  expect report_health(flash.bytes, :b, new_image, :unhealthy) fails :not_on_trial
}

test "a report is refused unless that image was started from that slot" {
  verdict = each(Health.all)
  expect report_health(updated(:on_trial(0)).bytes, :b, new_image, verdict) fails :not_on_trial
  expect report_health(updated(:on_trial(1)).bytes, :b, old_image, verdict) fails :not_on_trial
  expect report_health(updated(:on_trial(1)).bytes, :a, new_image, verdict) fails :not_on_trial
  expect report_health(Flash().bytes, :a, old_image, verdict) fails :not_on_trial
}

test "a late report doesn't bring abandoned firmware back" {
  var flash = updated(:on_trial(5))
  expect power_on(edit flash).slot == :a
  expect report_health(flash.bytes, :b, new_image, :healthy) fails :not_on_trial
}

test "a report that can't be recorded is refused" {
  flash = worn_out(updated(:on_trial(1)))
  expect report_health(flash.bytes, :b, new_image, :healthy) fails :journal_worn_out
}
