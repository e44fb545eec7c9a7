// What the two slots hold, going by the caller's checks and the journal together.

must not panic

import ./state { ImageId, Slot, State }

// The result of checking the whole image in a slot. An empty slot is `damaged`.
pub type Check = damaged | intact(ImageId)

pub data Checks { a: Check, b: Check }

pub fn Checks.of(self, slot: Slot) -> Check {
  if slot == :a { @a } else { @b }
}

// An `unknown` image is intact, but isn't the one that the journal has for its slot. It came from
// the factory or a technician's cable, or the journal was lost.
pub type Condition = damaged | spent | unknown | on_trial | proven

pub fn condition(state: State, checks: Checks, slot: Slot) -> Condition {
  :intact(image) = checks.of(slot) else return :damaged
  standing = state.standing(slot, image) else return :unknown
  if standing.is_spent() { :spent } else if standing == :proven { :proven } else { :on_trial }
}
