// Runs a pump through generated lives, and judges it by what really happened. It never reads the
// journal, so it shares nothing with the claims.

import /pump { begin_download, cancel_download, choose_boot, finish_download, report_health }
import ./download { Firmware }
import ./flash { Flash }
import ./health { Health }
import ./restart { Cause }
import ./slots { Check, Checks }
import ./state { Slot }

// With so few images, the slots often hold the same one, and there's room to remember each failure.
type Image = Int where 0 <= it <= 2

// A run of boots is up to six, so that tries do run out.
type Boots = Int where 1 <= it <= 6

type Event = crashes(Boots) | reports(Health) | download(Image) | cable(Slot, Image) | decay(Slot)

data Past { starts: Int = 0, is_rejected: Bool = false, was_healthy: Bool = false }

fn Past.has_failed(self, max_starts: Int) -> Bool { @is_rejected or @starts >= max_starts }

type Pump {
  // How often firmware may start without reporting that it's healthy.
  max_starts: Int = 5,
  flash: Flash = Flash(),
  slots: [Int?; 2] = [0, 0],
  // Whether the image in each slot has reported from there that it's healthy.
  is_proven: [Bool; 2] = [false, false],
  pasts: [Past; 3] = [Past {}; 3],
  running: Slot? = none,
  unfinished: (Slot, Image)? = none,
}

fn check(image: Int?) -> Check {
  if image is some(id) { :intact(u64(id)) } else { :damaged }
}

fn Pump.checks(self) -> Checks { Checks { a: check(@slots[0]), b: check(@slots[1]) } }

fn Pump.put(edit self, slot: Slot, image: Image?) {
  @slots[Int(slot)] = image
  @is_proven[Int(slot)] = false

  // The journal may forget an image that has gone from both slots, unless it failed.
  for id in 0..=2 {
    if @slots[0] != id and @slots[1] != id and not @pasts[id].has_failed(@max_starts) {
      @pasts[id] = Past { was_healthy: @pasts[id].was_healthy }
    }
  }
}

fn Pump.boot(edit self, verdict: Health?, cause: Cause = :other) {
  decision = choose_boot(@flash.bytes, @checks(), cause)
  @flash.apply(decision.write)
  @running = decision.choice.slot
  expect @running is not none or not @is_proven.has(true)

  slot = @running else return
  image = @slots[Int(slot)] else panic("a damaged image was started")
  edit past = @pasts[image]
  past.starts += 1
  expect past.was_healthy or (past.starts <= @max_starts and not past.is_rejected)

  health = verdict else return
  outcome = report_health(@flash.bytes, slot, u64(image), health) catch _ {
    expect past.was_healthy and health == :unhealthy
    return
  }

  @flash.apply(outcome.write)
  if health == :healthy {
    past.was_healthy = true
    @is_proven[Int(slot)] = true
  } else {
    past.is_rejected = true
  }
}

// Returns the slot that's offered, unless the download is refused.
fn Pump.begin(edit self, image: Image) -> Slot? {
  firmware = Firmware { image: u64(image), size: 9000 }
  offer = begin_download(@flash.bytes, @checks(), @running, firmware) catch _ { return none }
  @flash.apply(offer.write)
  expect offer.slot != @running
  expect @pasts[image].was_healthy or not @pasts[image].has_failed(@max_starts)

  // An image that was put back by hand may still be proven in the journal, which is fair.
  kept = @slots[Int(offer.slot.other())]
  expect not @is_proven[Int(offer.slot)] or (kept is some(id) and @pasts[id].was_healthy)

  @unfinished = (offer.slot, image)
  offer.slot
}

fn Pump.download(edit self, image: Image) {
  slot = @begin(image) else return
  @put(slot, image)
  outcome = finish_download(@flash.bytes, @checks(), u64(image))
  @flash.apply(outcome.write)
  @unfinished = none

  next = choose_boot(@flash.bytes, @checks(), :other).choice
  is_last_resort =
    @pasts[image].was_healthy and (next.slot != slot or next.reason == :only_unstable)

  expect outcome.reason == if is_last_resort { :download_unstable } else { :download_ready }
}

fn Pump.undergo(edit self, event: Event, cause: Cause) {
  match event {
    :crashes(boots) => for _ in 0..boots { @boot(none, cause) }
    :reports(health) => @boot(health, cause)
    :download(image) => @download(image)
    :cable(slot, image) => @put(slot, image)
    :decay(slot) => @put(slot, none)
  }
}

test "failing firmware gets five starts at most, and proven firmware is kept" (
  events: List<Event>,
) {
  var pump = Pump {}
  for event in events { pump.undergo(event, :other) }
}

type Brownouts = Int where 0 <= it <= 13

test "whatever the causes, failing firmware gets 25 starts at most, and proven firmware is kept" (
  events: List<(Event, Cause, Brownouts)>,
) {
  var pump = Pump { max_starts: 25 }
  for (event, cause, brownouts) in events {
    pump.undergo(event, cause)
    for _ in 0..brownouts { pump.boot(none, :power_loss) }
  }
}

type Arrived = nothing | a_part | everything

fn Pump.leave_unfinished(edit self, image: Image, arrived: Arrived) {
  slot = @begin(image) else return
  match arrived {
    :nothing => {}
    :a_part => @put(slot, none)
    :everything => @put(slot, image)
  }
}

fn Pump.cancel(edit self, image: Image) {
  cancelled = cancel_download(@flash.bytes, @checks(), @running, u64(image)) catch refusal {
    expect refusal == :no_such_download and @unfinished?.1 != image
    return
  }

  (slot, begun) = @unfinished.take() else panic("there was no download to cancel")
  expect begun == image
  @flash.apply(cancelled.write)

  (held, kept) = (@slots[Int(slot)], @slots[Int(slot.other())])
  is_off_limits = slot == @running or (held is not none and held != image)
  if cancelled.erase is none {
    may_work = @pasts[image].was_healthy or not @pasts[image].has_failed(@max_starts)
    expect is_off_limits or (held == image and may_work and not @is_proven[Int(slot.other())])
    return
  }

  expect cancelled.erase == slot and not is_off_limits
  expect not @is_proven[Int(slot)] or (kept is some(id) and @pasts[id].was_healthy)
  could_start = @can_start()
  @put(slot, none)
  expect @can_start() == could_start
}

fn Pump.can_start(self) -> Bool {
  choose_boot(@flash.bytes, @checks(), :other).choice.slot is not none
}

// A download that's left unfinished, and is cancelled later.
data Recall {
  before: Event,
  image: Image,
  arrived: Arrived,
  meanwhile: Event?,
  is_in_bootloader: Bool,
}

test "cancels erase only what was pulled, keep proven firmware, and give no more starts" (
  recalls: List<Recall>,
) {
  var pump = Pump {}
  pump.boot(:healthy)
  pump.download(1)
  pump.boot(:healthy)
  for recall in recalls {
    pump.undergo(recall.before, :other)
    pump.leave_unfinished(recall.image, recall.arrived)
    if recall.meanwhile is some(event) { pump.undergo(event, :other) }
    if recall.is_in_bootloader { pump.running = none }
    for image in 0..=2 { pump.cancel(image) }
  }
}

// These are more than the pump can remember.
type Release = Int where 0 <= it <= 5

// Downloads a release into `slot`, and boots until its trial is over.
fn Pump.try_release(edit self, slot: Slot, firmware: Firmware, verdict: Health?) {
  @flash.apply(begin_download(@flash.bytes, @checks(), slot.other(), firmware).write)
  @slots[Int(slot)] = Int(firmware.image)
  outcome = finish_download(@flash.bytes, @checks(), firmware.image)
  @flash.apply(outcome.write)

  for _ in 0..if verdict is none { 5 } else { 1 } {
    decision = choose_boot(@flash.bytes, @checks(), :other)
    @flash.apply(decision.write)
    expect decision.choice.slot == slot
  }

  health = verdict else return
  report = report_health(@flash.bytes, slot, firmware.image, health)
  @flash.apply(report.write)
}

test "just the failed release in the spare slot and the two before it are refused" (
  offers: List<(Release, Health?)>,
) {
  var pump = Pump { slots: [0, none] }
  pump.boot(:healthy)

  var running = Slot.a, has_spare_failed = false, remembered = List<Int>()
  for (release, drawn) in offers {
    spare = running.other()
    firmware = Firmware { image: u64(release), size: 9000 }
    is_in_spare = pump.slots[Int(spare)] == release
    if remembered.has(release) or (has_spare_failed and is_in_spare) {
      expect begin_download(
        pump.flash.bytes,
        pump.checks(),
        running,
        firmware,
      ) fails :image_abandoned
      continue
    }

    if has_spare_failed
        and pump.slots[Int(spare)] is some(failed)
        and pump.slots[Int(running)] != failed {
      remembered.push(failed)
      if remembered.size > 2 { remembered.remove(0) }
    }

    // A release that's in the spare slot and hasn't failed is proven there.
    verdict: Health? = if is_in_spare { :healthy } else { drawn }
    pump.try_release(spare, firmware, verdict)
    has_spare_failed = verdict != :healthy
    if verdict == :healthy { running = spare }
  }
}
