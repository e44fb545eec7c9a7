// Runs a pump through generated lives. It never reads the journal, and judges starts, offers and
// refusals by what really happened.
//
// Two checks instead hold the library to its own next choice: whether a finished download is called
// a last resort, and whether an erase leaves something to start.

import /pump { begin_download, cancel_download, choose_boot, finish_download, report_health }
import ./boot { Choice }
import ./download { Firmware }
import ./flash { Flash }
import ./health { Health }
import ./restart { Cause }
import ./slots { Check, Checks }
import ./state { Slot }

// With so few images, the slots often hold the same one, and there's room to remember each failure.
type Image = Int where 0 <= it <= 2

// These are more than the pump can remember.
type Release = Int where 0 <= it <= 5

// A run of boots is up to six, so that tries do run out.
type Boots = Int where 1 <= it <= 6

type Event =
  // The firmware starts and makes no report, whatever cause each boot is told.
  | silent_boots(Boots)
  | reporting_boot(Health)
  | download(Image)
  | cable(Slot, Image)
  | decay(Slot)

data Past { starts: Int = 0, is_rejected: Bool = false, was_healthy: Bool = false }

fn Past.has_failed(self, max_starts: Int) -> Bool { @is_rejected or @starts >= max_starts }

type Pump {
  // How often firmware may start without reporting that it's healthy.
  max_starts: Int = 5,
  flash: Flash = Flash(),
  slots: [Release?; 2] = [0, 0],
  // Whether the image in each slot has reported from there that it's healthy.
  is_proven: [Bool; 2] = [false, false],
  pasts: [Past; 6] = [Past {}; 6],
  running: Slot? = none,
  unfinished: (Slot, Release)? = none,
}

fn check(image: Release?) -> Check {
  if image is some(id) { :intact(u64(id)) } else { :damaged }
}

fn firmware(image: Release) -> Firmware { Firmware { image: u64(image), size: 9000 } }

fn Pump.checks(self) -> Checks { Checks { a: check(@slots[0]), b: check(@slots[1]) } }

fn Pump.next_choice(self) -> Choice { choose_boot(@flash.bytes, @checks(), :other).choice }

fn Pump.put(edit self, slot: Slot, image: Release?) {
  @slots[Int(slot)] = image
  @is_proven[Int(slot)] = false

  // The journal may forget an image that has gone from both slots, unless it failed.
  for id in 0..@pasts.size {
    if @slots[0] != id and @slots[1] != id and not @pasts[id].has_failed(@max_starts) {
      @forget(id)
    }
  }
}

fn Pump.forget(edit self, image: Release) {
  @pasts[image] = Past { was_healthy: @pasts[image].was_healthy }
}

fn Pump.boot(edit self, cause: Cause = :other) {
  decision = choose_boot(@flash.bytes, @checks(), cause)
  @flash.apply(decision.write)
  @running = decision.choice.slot
  expect @running is not none or not @is_proven.has(true)

  slot = @running else return
  image = @slots[Int(slot)] else panic("a damaged image was started")
  edit past = @pasts[image]
  past.starts += 1
  expect past.was_healthy or (past.starts <= @max_starts and not past.is_rejected)
}

// Has the firmware that has just started, if any, make its report. Returns whether it's accepted.
fn Pump.report(edit self, health: Health) -> Bool {
  slot = @running else return false
  image = @slots[Int(slot)] else panic("a damaged image is running")
  edit past = @pasts[image]
  outcome = report_health(@flash.bytes, slot, u64(image), health) catch _ {
    expect past.was_healthy and health == :unhealthy
    return false
  }

  @flash.apply(outcome.write)
  if health == :healthy {
    past.was_healthy = true
    @is_proven[Int(slot)] = true
  } else {
    past.is_rejected = true
  }

  true
}

// Returns the slot that's offered, unless the download is refused.
fn Pump.begin(edit self, image: Release) -> Slot? {
  offer = begin_download(@flash.bytes, @checks(), @running, firmware(image)) catch _ { return none }
  @flash.apply(offer.write)
  expect offer.slot != @running
  expect @pasts[image].was_healthy or not @pasts[image].has_failed(@max_starts)

  // An image that was put back by hand may still be proven in the journal, which is fair.
  kept = @slots[Int(offer.slot.other())]
  expect not @is_proven[Int(offer.slot)] or (kept is some(id) and @pasts[id].was_healthy)

  @unfinished = (offer.slot, image)
  offer.slot
}

// Returns the slot that the image went into, unless it's refused.
fn Pump.download(edit self, image: Release) -> Slot? {
  slot = try @begin(image)
  @put(slot, image)
  outcome = finish_download(@flash.bytes, @checks(), u64(image))
  @flash.apply(outcome.write)
  @unfinished = none

  next = @next_choice()
  is_last_resort =
    @pasts[image].was_healthy and (next.slot != slot or next.reason == :only_unstable)

  expect outcome.reason == if is_last_resort { :download_unstable } else { :download_ready }
  slot
}

fn Pump.undergo(edit self, event: Event, cause: Cause) {
  match event {
    :silent_boots(boots) => for _ in 0..boots { @boot(cause) }
    :reporting_boot(health) => {
      @boot(cause)
      _ = @report(health)
    }
    :download(image) => _ = @download(image)
    :cable(slot, image) => @put(slot, image)
    :decay(slot) => @put(slot, none)
  }
}

test "failing firmware gets five starts at most, and proven firmware is kept" (
  events: List<Event>,
) {
  var pump = Pump {}
  for event in events { pump.undergo(event, :other) }
}

type Brownouts = Int where 0 <= it <= 13

test "whatever the causes, failing firmware gets 25 starts at most, and proven firmware is kept" (
  events: List<(Event, Cause, Brownouts)>,
) {
  var pump = Pump { max_starts: 25 }
  for (event, cause, brownouts) in events {
    pump.undergo(event, cause)
    for _ in 0..brownouts { pump.boot(:power_loss) }
  }
}

type Arrived = nothing | a_part | everything

fn Pump.leave_unfinished(edit self, image: Image, arrived: Arrived) {
  slot = @begin(image) else return
  match arrived {
    :nothing => {}
    :a_part => @put(slot, none)
    :everything => @put(slot, image)
  }
}

fn Pump.cancel(edit self, image: Image) {
  cancelled = cancel_download(@flash.bytes, @checks(), @running, u64(image)) catch refusal {
    expect refusal == :no_such_download and @unfinished?.1 != image
    return
  }

  (slot, begun) = @unfinished.take() else panic("there was no download to cancel")
  expect begun == image
  @flash.apply(cancelled.write)

  (held, kept) = (@slots[Int(slot)], @slots[Int(slot.other())])
  is_off_limits = slot == @running or (held is not none and held != image)
  if cancelled.erase is none {
    may_work = @pasts[image].was_healthy or not @pasts[image].has_failed(@max_starts)
    expect is_off_limits or (held == image and may_work and not @is_proven[Int(slot.other())])
    return
  }

  expect cancelled.erase == slot and not is_off_limits
  expect not @is_proven[Int(slot)] or (kept is some(id) and @pasts[id].was_healthy)
  could_start = @next_choice().slot is not none
  @put(slot, none)
  expect (@next_choice().slot is not none) == could_start
}

// A download that's left unfinished, and is cancelled later.
data Recall {
  before: Event,
  image: Image,
  arrived: Arrived,
  meanwhile: Event?,
  is_in_bootloader: Bool,
}

test "cancels erase only what was pulled, keep proven firmware, and give no more starts" (
  recalls: List<Recall>,
) {
  var pump = Pump {}
  for event in [Event.reporting_boot(:healthy), :download(1), :reporting_boot(:healthy)] {
    pump.undergo(event, :other)
  }

  for recall in recalls {
    pump.undergo(recall.before, :other)
    pump.leave_unfinished(recall.image, recall.arrived)
    if recall.meanwhile is some(event) { pump.undergo(event, :other) }
    if recall.is_in_bootloader { pump.running = none }
    for image in 0..=2 { pump.cancel(image) }
  }
}

// Downloads a release into `slot`, and boots until its trial is over.
fn Pump.try_release(edit self, slot: Slot, release: Release, verdict: Health?) {
  expect @download(release) == slot
  for _ in 0..if verdict is none { 5 } else { 1 } {
    @boot()
    expect @running == slot
  }

  if verdict is some(health) { expect @report(health) }
}

test "just the failed release in the spare slot and the two before it are refused" (
  offers: List<(Release, Health?)>,
) {
  var pump = Pump { slots: [0, none] }
  pump.undergo(:reporting_boot(:healthy), :other)

  var proven = Slot.a, has_spare_failed = false, remembered = List<Release>()
  for (release, drawn) in offers {
    pump.running = proven
    spare = proven.other()
    is_in_spare = pump.slots[Int(spare)] == release
    if remembered.has(release) or (has_spare_failed and is_in_spare) {
      expect begin_download(
        pump.flash.bytes,
        pump.checks(),
        proven,
        firmware(release),
      ) fails :image_abandoned
      continue
    }

    if has_spare_failed
        and pump.slots[Int(spare)] is some(failed)
        and pump.slots[Int(proven)] != failed {
      remembered.push(failed)
      if remembered.size > 2 { pump.forget(remembered.remove(0)) }
    }

    // A release that's in the spare slot and hasn't failed is proven there.
    verdict: Health? = if is_in_spare { :healthy } else { drawn }
    pump.try_release(spare, release, verdict)
    has_spare_failed = verdict != :healthy
    if verdict == :healthy { proven = spare }
  }
}
