// The terms that the library's claims are written in. They read the fields for themselves, so that
// they share no mistake with the code that they judge.

import ./boot { Choice }
import ./download { Firmware }
import ./restart { Cause }
import ./slots { Check, Checks }
import ./state { Crashes, Download, Entry, ImageId, Slot, Standing, State, Trial }

pub spec fn entry_for(state: State, slot: Slot) -> Entry? {
  match slot {
    :a => state.a
    :b => state.b
  }
}

pub spec fn check_for(checks: Checks, slot: Slot) -> Check {
  match slot {
    :a => checks.a
    :b => checks.b
  }
}

pub spec fn is_proven(state: State, slot: Slot, image: ImageId) -> Bool {
  entry_for(state, slot) is some(entry) and entry.image == image and entry.standing is :proven(_)
}

// Whether the slot holds an intact image, and that very image is proven.
pub spec fn holds_proven(state: State, checks: Checks, slot: Slot) -> Bool {
  check_for(checks, slot) is :intact(image) and is_proven(state, slot, image)
}

// An image only has crashes in a slot where it's proven.
pub spec fn crashes(state: State, slot: Slot, image: ImageId) -> Crashes {
  entry = entry_for(state, slot) else return 0
  if entry.image == image and entry.standing is :proven(count) { count } else { 0 }
}

pub spec fn holds_unstable(state: State, checks: Checks, slot: Slot) -> Bool {
  check_for(checks, slot) is :intact(image) and crashes(state, slot, image) >= 3
}

pub spec fn holds_stable(state: State, checks: Checks, slot: Slot) -> Bool {
  holds_proven(state, checks, slot) and not holds_unstable(state, checks, slot)
}

// Whether the image is intact and unstable in either slot.
pub spec fn is_unstable(state: State, checks: Checks, image: ImageId) -> Bool {
  (checks.a == :intact(image) and holds_unstable(state, checks, :a))
    or (checks.b == :intact(image) and holds_unstable(state, checks, :b))
}

// How many more times this image may be started without proving itself, from both slots together,
// if no try is given back.
pub spec fn tries_left(state: State, image: ImageId) -> Int {
  if is_remembered(state, image) { return 0 }
  5 - max(tries_used(state.a, image), tries_used(state.b, image))
}

spec fn tries_used(entry: Entry?, image: ImageId) -> Int {
  if entry?.image != image { return 0 }
  match entry?.standing {
    some(:on_trial(trial)) => trial.tries
    some(:abandoned(_)) => 5
    else => 0
  }
}

spec fn given_back(state: State, image: ImageId) -> Int {
  max(trial_in(state.a, image)?.given_back else 0, trial_in(state.b, image)?.given_back else 0)
}

spec fn trial_in(entry: Entry?, image: ImageId) -> Trial? {
  if entry?.image == image and entry?.standing is some(:on_trial(trial)) { trial } else { none }
}

spec fn has_trial(state: State, image: ImageId) -> Bool {
  trial_in(state.a, image) is not none or trial_in(state.b, image) is not none
}

// The most starts that the image could still get without proving itself, whatever their causes.
pub spec fn starts_left(state: State, image: ImageId) -> Int {
  if is_abandoned(state, image) {
    0
  } else {
    tries_left(state, image) + 20 - given_back(state, image)
  }
}

// The image that the last recorded boot started on trial, unless it has reported since.
pub spec fn unreported(state: State) -> ImageId? { entry_for(state, try state.unreported)?.image }

// Whether an image stays unreported while its trial is on record, and no other takes its place.
pub spec fn keeps_unreported(before: State, after: State) -> Bool {
  if unreported(before) is some(image) and has_trial(after, image) {
    unreported(after) == image
  } else {
    unreported(after) is none or unreported(after) == unreported(before)
  }
}

// Whether a power loss would give the image a try back.
spec fn is_owed(state: State, image: ImageId) -> Bool {
  unreported(state) == image
    and not is_abandoned(state, image)
    and tries_left(state, image) < 5
    and given_back(state, image) < 20
}

// Whether just the try that's owed is given back, and only after a power loss.
pub spec fn gives_back_what_is_owed(before: State, after: State, cause: Cause) -> Bool {
  every image: ImageId {
    back = if cause == :power_loss and is_owed(before, image) { 1 } else { 0 }
    tries_left(after, image) == tries_left(before, image) + back
      and given_back(after, image) == given_back(before, image) + back
  }
}

// Whether a crash is counted just against intact, proven firmware in the slot that it names.
pub spec fn counts_the_crash(before: State, after: State, checks: Checks, cause: Cause) -> Bool {
  every slot: Slot {
    every image: ImageId {
      counts = cause == :crash(slot)
        and check_for(checks, slot) == :intact(image)
        and is_proven(before, slot, image)
      Int(crashes(after, slot, image))
        == min(3, Int(crashes(before, slot, image)) + if counts { 1 } else { 0 })
    }
  }
}

// Whether the entries differ in nothing but their counts.
pub spec fn is_alike(before: Entry?, after: Entry?) -> Bool {
  before?.image == after?.image and match before?.standing {
    some(:on_trial(_)) => after?.standing is some(:on_trial(_))
    some(:proven(_)) => after?.standing is some(:proven(_))
    else => after == before
  }
}

spec fn is_remembered(state: State, image: ImageId) -> Bool {
  state.remembered[0]?.image == image or state.remembered[1]?.image == image
}

pub spec fn is_abandoned(state: State, image: ImageId) -> Bool {
  is_remembered(state, image)
    or (state.a?.image == image and state.a?.standing is some(:abandoned(_)))
    or (state.b?.image == image and state.b?.standing is some(:abandoned(_)))
}

// Whether the image's trial has started in the slot, and hasn't ended.
pub spec fn awaits_report(state: State, slot: Slot, image: ImageId) -> Bool {
  entry_for(state, slot) is some(entry)
    and entry.image == image
    and entry.standing is :on_trial(trial)
    and trial.tries > 0
    and not is_abandoned(state, image)
}

// Whether the image could be started, if it were intact in the slot.
pub spec fn is_usable(state: State, slot: Slot, image: ImageId) -> Bool {
  is_proven(state, slot, image) or tries_left(state, image) > 0
}

pub spec fn holds_usable(state: State, checks: Checks, slot: Slot) -> Bool {
  check_for(checks, slot) is :intact(image) and is_usable(state, slot, image)
}

pub spec fn changes_only_download(before: State, after: State) -> Bool {
  after == State { ..before, download: after.download }
}

// Whether there's a download, and its firmware could be started from its slot.
pub spec fn can_finish(state: State) -> Bool {
  state.download is some(download) and is_usable(state, download.slot, download.image)
}

// Whether the slot's image is usable, and is recorded for that slot or is on trial in either.
spec fn holds_known(state: State, checks: Checks, slot: Slot) -> Bool {
  holds_usable(state, checks, slot) and any recorded: Slot {
    entry_for(state, recorded) is some(entry)
      and check_for(checks, slot) == :intact(entry.image)
      and (recorded == slot or entry.standing is :on_trial(_))
  }
}

// Whether no other usable slot should start before this one.
pub spec fn comes_first(state: State, checks: Checks, slot: Slot) -> Bool {
  every other: Slot {
    if other != slot and holds_usable(state, checks, other) {
      if rank(state, checks, slot) == rank(state, checks, other) {
        slot == state.newest
      } else {
        rank(state, checks, slot) < rank(state, checks, other)
      }
    }
  }
}

// Whether no other slot with proven firmware should start before this one.
pub spec fn comes_first_among_proven(state: State, checks: Checks, slot: Slot) -> Bool {
  every other: Slot {
    if other != slot and holds_proven(state, checks, other) {
      if holds_stable(state, checks, slot) == holds_stable(state, checks, other) {
        slot == state.newest
      } else {
        holds_stable(state, checks, slot)
      }
    }
  }
}

spec fn rank(state: State, checks: Checks, slot: Slot) -> Int {
  if holds_unstable(state, checks, slot) {
    3
  } else if holds_known(state, checks, slot) {
    1
  } else {
    2
  }
}

// Whether the slot has nothing that could be started, or the other one has proven firmware. That
// has to be stable if this slot's is.
pub spec fn is_spare(state: State, checks: Checks, slot: Slot) -> Bool {
  if holds_stable(state, checks, slot) {
    return holds_stable(state, checks, :a) and holds_stable(state, checks, :b)
  }

  not holds_usable(state, checks, slot)
    or any other: Slot { other != slot and holds_proven(state, checks, other) }
}

// Whether the slot is spare and isn't running, and the image could be started from it.
pub spec fn may_take(
  state: State,
  checks: Checks,
  running: Slot?,
  slot: Slot,
  image: ImageId,
) -> Bool {
  running != slot and is_spare(state, checks, slot) and is_usable(state, slot, image)
}

pub spec fn is_download_of(under_way: Download, slot: Slot, firmware: Firmware) -> Bool {
  under_way.slot == slot and under_way.image == firmware.image and under_way.size == firmware.size
}

// A download prefers the slot of the unfinished one, or else the older. If both have proven
// firmware, only the same download keeps its slot.
pub spec fn preferred_slot(state: State, checks: Checks, firmware: Firmware) -> Slot {
  are_both_proven = holds_proven(state, checks, :a) and holds_proven(state, checks, :b)
  if state.download is some(earlier)
      and (is_download_of(earlier, earlier.slot, firmware) or not are_both_proven) {
    return earlier.slot
  }

  if state.newest == :a { :b } else { :a }
}

// Whether the pump can lose a slot, and still have stable, proven and usable firmware if it had
// any.
pub spec fn can_do_without(state: State, checks: Checks, lost: Slot) -> Bool {
  kept: Slot = if lost == :a { :b } else { :a }
  (holds_stable(state, checks, kept) or not holds_stable(state, checks, lost))
    and (holds_proven(state, checks, kept) or not holds_proven(state, checks, lost))
    and (holds_usable(state, checks, kept) or not holds_usable(state, checks, lost))
}

// Whether the image is intact in the slot, or was recorded there and no intact one has replaced it.
spec fn may_hold(state: State, checks: Checks, slot: Slot, image: ImageId) -> Bool {
  check_for(checks, slot) == :intact(image)
    or (check_for(checks, slot) == :damaged and entry_for(state, slot)?.image == image)
}

// Whether each image that a slot may hold keeps its proof and its crashes there, or else stays
// abandoned and gains no tries or starts. So the journal only forgets what has gone from both
// slots.
pub spec fn keeps_standings(before: State, after: State, checks: Checks) -> Bool {
  every slot: Slot {
    every image: ImageId {
      if may_hold(before, checks, slot, image) {
        if is_proven(before, slot, image) {
          entry_for(after, slot) == entry_for(before, slot)
        } else {
          tries_left(after, image) <= tries_left(before, image)
            and (is_abandoned(after, image)
              or given_back(after, image) >= given_back(before, image))
            and (is_abandoned(after, image) or not is_abandoned(before, image))
        }
      }
    }
  }
}

// Whether an image has had its last try, and isn't yet recorded as abandoned.
pub spec fn has_trial_run_out(state: State) -> Bool {
  any slot: Slot {
    entry_for(state, slot)?.standing is some(:on_trial(Trial { tries: 5, .. }))
  }
}

// Whether each unproven image that was out of tries is now abandoned.
pub spec fn ends_last_tries(before: State, after: State) -> Bool {
  every slot: Slot {
    if entry_for(after, slot) is some(entry)
        and entry.standing is not :proven(_)
        and tries_left(before, entry.image) == 0 {
      is_abandoned(after, entry.image)
    }
  }
}

// Whether no image that a slot may hold unproven has gained a start.
pub spec fn adds_no_starts(before: State, after: State, checks: Checks) -> Bool {
  every slot: Slot {
    every image: ImageId {
      if may_hold(before, checks, slot, image) and not is_proven(before, slot, image) {
        starts_left(after, image) <= starts_left(before, image)
      }
    }
  }
}

// Whether the image has failed, was proven in neither slot, and has just lost its entry.
spec fn is_dropped(before: State, after: State, image: ImageId?) -> Bool {
  image is some(failed)
    and tries_left(before, failed) == 0
    and (before.a?.image == failed or before.b?.image == failed)
    and after.a?.image != failed
    and after.b?.image != failed
    and every slot: Slot { not is_proven(before, slot, failed) }
}

// Whether just the dropped images are added to the remembered ones, and each pushes out the oldest.
pub spec fn remembers_failures(before: State, after: State) -> Bool {
  (later, earlier) = (after.remembered[0], after.remembered[1])
  every image: ImageId {
    if is_dropped(before, after, image) { is_remembered(after, image) }
  }
    and (after.remembered == before.remembered
      or (is_dropped(before, after, later?.image)
        and (earlier == before.remembered[0] or is_dropped(before, after, earlier?.image))))
}

// Whether no image has lost a try, except one for the image that's `started`. So good firmware does
// get all five, and twenty back, and an image that has lost one has been chosen.
pub spec fn wastes_no_tries(before: State, after: State, started: ImageId?) -> Bool {
  every image: ImageId {
    tries_left(after, image) >= tries_left(before, image) - if started == image { 1 } else { 0 }
      and given_back(after, image) <= given_back(before, image)
  }
}

pub spec fn image_in(checks: Checks, slot: Slot?) -> ImageId? {
  if slot is some(chosen) and check_for(checks, chosen) is :intact(image) { image } else { none }
}

pub spec fn proves_nothing_new(before: State, after: State) -> Bool {
  every slot: Slot {
    if entry_for(after, slot) is some(entry) and entry.standing is :proven(_) {
      entry_for(before, slot) == entry
    }
  }
}

// Whether what the choice's reason tells a technician is true of what's in the slots now.
pub spec fn is_truthful(choice: Choice, state: State, checks: Checks) -> Bool {
  slot = choice.slot else return match choice.reason {
    :all_damaged => checks.a == :damaged and checks.b == :damaged
    :only_abandoned => any intact: Slot { check_for(checks, intact) != :damaged }
      and every failed: Slot { not holds_usable(state, checks, failed) }
    else => false
  }

  image = image_in(checks, slot) else return false
  if not is_proven(state, slot, image) {
    return match choice.reason {
      :trial => holds_known(state, checks, slot) and tries_left(state, image) > 1
      :last_try => tries_left(state, image) == 1
      :unknown_image => every known: Slot { not holds_known(state, checks, known) }
      :proven_unstable => not holds_known(state, checks, slot)
        and any other: Slot { holds_unstable(state, checks, other) }
      else => false
    }
  }

  if holds_unstable(state, checks, slot) {
    return choice.reason == :only_unstable and every other: Slot {
      holds_unstable(state, checks, other) or not holds_usable(state, checks, other)
    }
  }

  if holds_unstable(state, checks, state.newest) { return choice.reason == :newer_unstable }

  // A download is mentioned just when it's waiting to be resumed. No other reason depends on it.
  if state.download is some(download)
      and download.slot != slot
      and can_finish(state)
      and not is_unstable(state, checks, download.image) {
    return choice.reason == :download_paused
  }

  newer = standing_in(state, checks, state.newest)
  match choice.reason {
    :proven => slot == state.newest
    :newer_damaged => newer is none
    :newer_silent =>
      newer == :abandoned(:silent) or newer is some(:on_trial(Trial { tries: 5, .. }))
    :newer_unhealthy => newer == :abandoned(:unhealthy)
    else => false
  }
}

// Returns none unless the image that was recorded for the slot is still intact in it.
spec fn standing_in(state: State, checks: Checks, slot: Slot) -> Standing? {
  entry = try entry_for(state, slot)
  if check_for(checks, slot) == :intact(entry.image) { entry.standing } else { none }
}
