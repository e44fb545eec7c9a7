// The terms that the library's claims are written in. They read the fields for themselves, so that
// they share no mistake with the code that they judge.

import ./slots { Check, Checks }
import ./state { Entry, ImageId, Slot, State }

pub spec fn entry_for(state: State, slot: Slot) -> Entry? {
  match slot {
    :a => state.a
    :b => state.b
  }
}

pub spec fn check_for(checks: Checks, slot: Slot) -> Check {
  match slot {
    :a => checks.a
    :b => checks.b
  }
}

pub spec fn is_proven(state: State, slot: Slot, image: ImageId) -> Bool {
  entry_for(state, slot) == Entry { image, standing: :proven }
}

// Whether the slot holds an intact image, and that very image is proven.
pub spec fn holds_proven(state: State, checks: Checks, slot: Slot) -> Bool {
  check_for(checks, slot) is :intact(image) and is_proven(state, slot, image)
}

// How many more times this image may be started from this slot without proving itself.
pub spec fn tries_left(state: State, slot: Slot, image: ImageId) -> Int {
  entry = entry_for(state, slot) else return 5
  if entry.image != image { return 5 }
  if entry.standing is :on_trial(tries) { 5 - tries } else { 0 }
}

pub spec fn holds_usable(state: State, checks: Checks, slot: Slot) -> Bool {
  check_for(checks, slot) is :intact(image)
    and (is_proven(state, slot, image) or tries_left(state, slot, image) > 0)
}

// Whether no image has gained tries, or gained or lost its proof. It leaves out only an image whose
// slot now has another intact one.
pub spec fn keeps_standings(before: State, after: State, checks: Checks) -> Bool {
  every slot: Slot {
    every image: ImageId {
      if check_for(checks, slot) == :damaged or check_for(checks, slot) == :intact(image) {
        is_proven(after, slot, image) == is_proven(before, slot, image)
          and tries_left(after, slot, image) <= tries_left(before, slot, image)
      }
    }
  }
}

pub spec fn proves_nothing_new(before: State, after: State) -> Bool {
  every slot: Slot {
    if entry_for(after, slot) is some(entry) and entry.standing == :proven {
      entry_for(before, slot) == entry
    }
  }
}
