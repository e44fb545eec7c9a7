// What the two slots hold, going by the caller's checks and the journal together.

must not panic

import ./state { Entry, ImageId, Remembered, Slot, State, max_crashes }

// The result of checking the whole image in a slot. An empty slot is `damaged`.
pub type Check = damaged | intact(ImageId)

pub data Checks { a: Check, b: Check }

pub fn Checks.of(self, slot: Slot) -> Check {
  if slot == :a { @a } else { @b }
}

// An `unknown` image is intact, but has no standing in its slot. It came from the factory or a
// technician's cable, or the journal was lost. Proven firmware is `stable` until its third crash.
pub type Condition = damaged | failed | unknown | on_trial | stable | unstable

pub fn Condition.is_usable(self) -> Bool { self is not (:damaged | :failed) }
pub fn Condition.is_proven(self) -> Bool { self is :stable | :unstable }

pub fn condition(state: State, checks: Checks, slot: Slot) -> Condition {
  :intact(image) = checks.of(slot) else return :damaged
  standing = state.standing(slot, image) else return :unknown
  match standing {
    :proven(crashes) => if crashes == max_crashes { :unstable } else { :stable }
    else => if standing.has_failed() { :failed } else { :on_trial }
  }
}

// Records that `slot` has got an image, which is intact there. The other slot's image mustn't lose
// its standing by that, or it would get a fresh trial.
pub fn install(edit state: State, checks: Checks, slot: Slot, entry: Entry) {
  require not state.has_failed_for(slot, entry.image)

  unreported = state.unreported_image()
  other = slot.other()

  // If the image that's replaced has a copy in the other slot, that slot's entry takes it over.
  if state.entry(slot)?.image is some(image)
      and image != entry.image
      and (checks.of(other) == :intact(image) or state.entry(other)?.image == image)
      and state.standing(other, image) is some(standing) {
    record_held(edit state, other, Entry { image, standing })
  }

  // The same goes for a remembered image that's pushed out while the other slot holds it.
  if state.replace_entry(slot, entry) is some(Remembered { image, failure })
      and checks.of(other) == :intact(image) {
    record_held(edit state, other, Entry { image, standing: :abandoned(failure) })
  }

  state.newest = slot

  // A try is owed to the image that was started, and not to one that takes its slot.
  state.unreported = if unreported is some(image) { state.trial_slot(image) } else { none }
}

// Gives the slot beside an install an entry for the image that it holds, or updates the one it has.
//
// An entry for another image may push out a remembered one, which is safe to forget because neither
// slot holds it. This slot's image isn't remembered, as required here. Nor is the one that's being
// installed, since it hasn't failed.
fn record_held(edit state: State, slot: Slot, entry: Entry) {
  require state.remembered_failure(entry.image) is none

  _ = state.replace_entry(slot, entry)
}
