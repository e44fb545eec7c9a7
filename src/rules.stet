// The terms that the library's claims are written in. They read the fields for themselves, so that
// they share no mistake with the code that they judge.

import ./boot { Choice }
import ./slots { Check, Checks }
import ./state { Crashes, Entry, ImageId, Slot, Standing, State, Trial }

pub spec fn entry_for(state: State, slot: Slot) -> Entry? {
  match slot {
    :a => state.a
    :b => state.b
  }
}

pub spec fn check_for(checks: Checks, slot: Slot) -> Check {
  match slot {
    :a => checks.a
    :b => checks.b
  }
}

pub spec fn is_proven(state: State, slot: Slot, image: ImageId) -> Bool {
  entry_for(state, slot) is some(entry) and entry.image == image and entry.standing is :proven(_)
}

// Whether the slot holds an intact image, and that very image is proven.
pub spec fn holds_proven(state: State, checks: Checks, slot: Slot) -> Bool {
  check_for(checks, slot) is :intact(image) and is_proven(state, slot, image)
}

// An image only has crashes in a slot where it's proven.
pub spec fn crashes(state: State, slot: Slot, image: ImageId) -> Crashes {
  entry = entry_for(state, slot) else return 0
  if entry.image == image and entry.standing is :proven(count) { count } else { 0 }
}

// How many more times this image may be started without proving itself, from both slots together.
pub spec fn tries_left(state: State, image: ImageId) -> Int {
  if is_remembered(state, image) { return 0 }
  5 - max(tries_used(state.a, image), tries_used(state.b, image))
}

spec fn tries_used(entry: Entry?, image: ImageId) -> Int {
  if entry?.image != image { return 0 }
  match entry?.standing {
    some(:on_trial(trial)) => trial.tries
    some(:abandoned(_)) => 5
    else => 0
  }
}

spec fn is_remembered(state: State, image: ImageId) -> Bool {
  state.remembered[0]?.image == image or state.remembered[1]?.image == image
}

pub spec fn is_abandoned(state: State, image: ImageId) -> Bool {
  is_remembered(state, image)
    or (state.a?.image == image and state.a?.standing is some(:abandoned(_)))
    or (state.b?.image == image and state.b?.standing is some(:abandoned(_)))
}

// Whether the image's trial has started in the slot, and hasn't ended.
pub spec fn awaits_report(state: State, slot: Slot, image: ImageId) -> Bool {
  entry_for(state, slot) is some(entry)
    and entry.image == image
    and entry.standing is :on_trial(trial)
    and trial.tries > 0
    and not is_abandoned(state, image)
}

// Whether the image could be started, if it were intact in the slot.
pub spec fn is_usable(state: State, slot: Slot, image: ImageId) -> Bool {
  is_proven(state, slot, image) or tries_left(state, image) > 0
}

pub spec fn holds_usable(state: State, checks: Checks, slot: Slot) -> Bool {
  check_for(checks, slot) is :intact(image) and is_usable(state, slot, image)
}

// Whether there's a download, and its firmware could be started from its slot.
pub spec fn can_finish(state: State) -> Bool {
  state.download is some(download) and is_usable(state, download.slot, download.image)
}

// Whether the slot's image is usable, and is recorded for that slot or is on trial in either.
pub spec fn holds_known(state: State, checks: Checks, slot: Slot) -> Bool {
  holds_usable(state, checks, slot) and any recorded: Slot {
    entry_for(state, recorded) is some(entry)
      and check_for(checks, slot) == :intact(entry.image)
      and (recorded == slot or entry.standing is :on_trial(_))
  }
}

// Whether the slot has nothing that could be started, or the other one has proven firmware.
pub spec fn is_spare(state: State, checks: Checks, slot: Slot) -> Bool {
  not holds_usable(state, checks, slot)
    or any other: Slot { other != slot and holds_proven(state, checks, other) }
}

// Whether the image is intact in the slot, or was recorded there and no intact one has replaced it.
spec fn may_hold(state: State, checks: Checks, slot: Slot, image: ImageId) -> Bool {
  check_for(checks, slot) == :intact(image)
    or (check_for(checks, slot) == :damaged and entry_for(state, slot)?.image == image)
}

// Whether each image that a slot may hold keeps its proof there, or else stays abandoned and gains
// no tries. So the journal only forgets what has gone from both slots.
pub spec fn keeps_standings(before: State, after: State, checks: Checks) -> Bool {
  every slot: Slot {
    every image: ImageId {
      if may_hold(before, checks, slot, image) {
        if is_proven(before, slot, image) {
          is_proven(after, slot, image)
        } else {
          tries_left(after, image) <= tries_left(before, image)
            and (is_abandoned(after, image) or not is_abandoned(before, image))
        }
      }
    }
  }
}

// Whether the image has failed, was proven in neither slot, and has just lost its entry.
spec fn is_dropped(before: State, after: State, image: ImageId?) -> Bool {
  image is some(failed)
    and tries_left(before, failed) == 0
    and (before.a?.image == failed or before.b?.image == failed)
    and after.a?.image != failed
    and after.b?.image != failed
    and every slot: Slot { not is_proven(before, slot, failed) }
}

// Whether just the dropped images are added to the remembered ones, and each pushes out the oldest.
pub spec fn remembers_failures(before: State, after: State) -> Bool {
  (later, earlier) = (after.remembered[0], after.remembered[1])
  every image: ImageId {
    if is_dropped(before, after, image) { is_remembered(after, image) }
  }
    and (after.remembered == before.remembered
      or (is_dropped(before, after, later?.image)
        and (earlier == before.remembered[0] or is_dropped(before, after, earlier?.image))))
}

// Whether no image has lost a try, except one for the image that's `started`. So good firmware does
// get all five, and an image that has lost one has been chosen.
pub spec fn wastes_no_tries(before: State, after: State, started: ImageId?) -> Bool {
  every image: ImageId {
    tries_left(after, image) >= tries_left(before, image) - if started == image { 1 } else { 0 }
  }
}

pub spec fn image_in(checks: Checks, slot: Slot?) -> ImageId? {
  if slot is some(chosen) and check_for(checks, chosen) is :intact(image) { image } else { none }
}

pub spec fn proves_nothing_new(before: State, after: State) -> Bool {
  every slot: Slot {
    if entry_for(after, slot) is some(entry) and entry.standing is :proven(_) {
      entry_for(before, slot) == entry
    }
  }
}

// Whether what the choice's reason tells a technician is true of what's in the slots now.
pub spec fn is_truthful(choice: Choice, state: State, checks: Checks) -> Bool {
  slot = choice.slot else return match choice.reason {
    :all_damaged => checks.a == :damaged and checks.b == :damaged
    :only_abandoned => any intact: Slot { check_for(checks, intact) != :damaged }
      and every failed: Slot { not holds_usable(state, checks, failed) }
    else => false
  }

  image = image_in(checks, slot) else return false
  if not is_proven(state, slot, image) {
    return match choice.reason {
      :trial => holds_known(state, checks, slot) and tries_left(state, image) > 1
      :last_try => tries_left(state, image) == 1
      :unknown_image => every known: Slot { not holds_known(state, checks, known) }
      else => false
    }
  }

  // A download is mentioned just when it's waiting to be finished. No other reason depends on it.
  if can_finish(state) and state.download?.slot != slot { return choice.reason == :download_paused }

  newer = standing_in(state, checks, state.newest)
  match choice.reason {
    :proven => slot == state.newest
    :newer_damaged => newer is none
    :newer_silent =>
      newer == :abandoned(:silent) or newer is some(:on_trial(Trial { tries: 5, .. }))
    :newer_unhealthy => newer == :abandoned(:unhealthy)
    else => false
  }
}

// Returns none unless the image that was recorded for the slot is still intact in it.
spec fn standing_in(state: State, checks: Checks, slot: Slot) -> Standing? {
  entry = try entry_for(state, slot)
  if check_for(checks, slot) == :intact(entry.image) { entry.standing } else { none }
}
