// Ends a trial or clears crashes, on the firmware's own report.

must not panic

import ./reasons { Reason, Refusal }
import ./state { Entry, ImageId, Slot, State }

pub type Health = healthy | unhealthy

pub fn report(edit state: State, slot: Slot, image: ImageId, health: Health) -> Reason {
  match (state.recorded(slot, image), state.standing(slot, image)) {
    // Firmware can report at every start, without knowing whether it's on trial.
    (some(:proven(_)), _) if health == :healthy => return :proven
    // It has been started, and hasn't been abandoned in the other slot since.
    (some(:on_trial(trial)), some(:on_trial(_))) if trial.tries > 0 => {}
    else => fail Refusal.not_on_trial
  }

  if state.unreported_image() == image { state.unreported = none }
  if health == :healthy {
    state.set_entry(slot, Entry { image, standing: :proven(0) })
    :passed_trial
  } else {
    state.set_entry(slot, Entry { image, standing: :abandoned(:unhealthy) })
    :failed_trial
  }
}

pub fn clear_crashes(edit state: State, slot: Slot, image: ImageId) {
  if state.recorded(slot, image) is not some(:proven(_)) { fail Refusal.not_proven }
  state.set_entry(slot, Entry { image, standing: :proven(0) })
}
