// Holds the library to a plain model of power losses, crashes and steady reports. The model has no
// journal, and never has one image in both slots.

import /pump { begin_download, choose_boot, finish_download, report_health, report_steady }
import ./download { Firmware }
import ./flash { Flash }
import ./health { Health }
import ./reasons { Refusal }
import ./restart { Cause }
import ./slots { Check, Checks }
import ./state { Slot }

data Image {
  id: u64,
  is_intact: Bool = true,
  is_proven: Bool = false,
  is_rejected: Bool = false,
  tries: Int = 0,
  given_back: Int = 0,
  crashes: Int = 0,
}

fn Image.has_failed(self) -> Bool { not @is_proven and (@is_rejected or @tries == 5) }
fn Image.is_usable(self) -> Bool { @is_intact and not @has_failed() }
fn Image.is_stable(self) -> Bool { @is_intact and @is_proven and @crashes < 3 }
fn Image.is_unstable(self) -> Bool { @is_intact and @crashes >= 3 }

fn Image.check(self) -> Check {
  if @is_intact { :intact(@id) } else { :damaged }
}

type Pump {
  flash: Flash = Flash(),
  images: [Image; 2] = [Image { id: 1 }, Image { id: 2, is_intact: false }],
  newest: Slot = :a,
  running: Slot? = none,
  awaits_report: Bool = false,
}

fn Pump.image(self, slot: Slot) -> Image { @images[Int(slot)] }
fn Pump.checks(self) -> Checks { Checks { a: @images[0].check(), b: @images[1].check() } }

fn Pump.note(edit self, cause: Cause) {
  if cause == :power_loss and @awaits_report and @running is some(slot) {
    edit image = @images[Int(slot)]
    if image.given_back < 20 {
      image.tries -= 1
      image.given_back += 1
    }
  }

  if cause is :crash(slot) and @image(slot).is_intact and @image(slot).is_proven {
    @images[Int(slot)].crashes += 1
  }
}

fn Pump.boot(edit self, cause: Cause) {
  decision = choose_boot(@flash.bytes, @checks(), cause)
  @flash.apply(decision.write)
  @note(cause)

  usable = [@newest, @newest.other()].filter(slot => @image(slot).is_usable())
  order = usable.sorted_by(slot => @image(slot).is_unstable())
  expect decision.choice.slot == order.first()
  expect decision.if_write_fails.slot == order.first_where(slot => @image(slot).is_proven)

  @running = decision.choice.slot
  @awaits_report = false
  started = @image(@running else return)
  reason = decision.choice.reason
  expect (reason == :last_try) == (not started.is_proven and started.tries == 4)
  expect (reason == :only_unstable) == started.is_unstable()
  expect (reason == :newer_unstable) == (started.is_stable() and @image(@newest).is_unstable())
  if not started.is_proven {
    @images[Int(order[0])].tries += 1
    @awaits_report = true
  }
}

fn Pump.report(edit self, health: Health) {
  slot = @running else return
  edit image = @images[Int(slot)]
  if not @awaits_report and not (image.is_proven and health == :healthy) {
    expect report_health(@flash.bytes, slot, image.id, health) fails :not_on_trial
    return
  }

  if health == :healthy { image.is_proven = true } else { image.is_rejected = true }
  outcome = report_health(@flash.bytes, slot, image.id, health)
  @flash.apply(outcome.write)
  @awaits_report = false
}

fn Pump.steady(edit self, slot: Slot) {
  image = @image(slot)
  if not image.is_proven {
    expect report_steady(@flash.bytes, slot, image.id) fails :not_proven
    return
  }

  outcome = report_steady(@flash.bytes, slot, image.id)
  expect (outcome.write is none) == (image.crashes == 0)
  @flash.apply(outcome.write)
  @images[Int(slot)].crashes = 0
}

fn refusal(running: Image, spare: Image, is_same: Bool) -> Refusal? {
  if is_same and spare.has_failed() { return :image_abandoned }
  if is_same and spare.is_unstable() { return :image_unstable }
  if spare.is_stable() and not running.is_stable() { return :only_proven }
  if not spare.is_usable() or (running.is_intact and running.is_proven) { return none }
  if spare.is_proven { :only_proven } else { :only_fallback }
}

// Has the running firmware fetch a new release, or the one that the other slot had.
fn Pump.download(edit self, is_same: Bool) {
  running = @running else return
  slot = running.other()
  image = if is_same { @image(slot) } else { Image { id: max(@images[0].id, @images[1].id) + 1 } }
  firmware = Firmware { image: image.id, size: 9000 }
  expected = refusal(@image(running), @image(slot), is_same)
  offer = begin_download(@flash.bytes, @checks(), running, firmware) catch given {
    expect given == expected
    return
  }

  expect expected is none
  @flash.apply(offer.write)
  @images[Int(slot)] = Image { ..image, is_intact: true }
  outcome = finish_download(@flash.bytes, @checks(), firmware.image)
  expect outcome.reason == if image.crashes >= 3 { :download_unstable } else { :download_ready }
  @flash.apply(outcome.write)
  @newest = slot
}

// Two long runs use up the tries that can be given back.
type Boots = Int where 1 <= it <= 13

type Event =
  | boots(Cause, Boots)
  | report(Health)
  | steady(Slot)
  | download(is_same: Bool)
  | good_update
  | decay(Slot)

test "each boot, report and download is answered as the model says" (events: List<Event>) {
  var pump = Pump {}
  pump.boot(:other)
  pump.report(:healthy)
  for event in events {
    match event {
      :boots(cause, count) => for _ in 0..count { pump.boot(cause) }
      :report(health) => pump.report(health)
      :steady(slot) => pump.steady(slot)
      :download(is_same) => pump.download(is_same)
      :good_update => {
        pump.download(false)
        pump.boot(:other)
        pump.report(:healthy)
      }
      :decay(slot) => pump.images[Int(slot)].is_intact = false
    }
  }
}
