// Ends a trial, on the firmware's own report.

must not panic

import ./reasons { Reason, Refusal }
import ./state { Entry, ImageId, Slot, State }

pub type Health = healthy | unhealthy

pub fn report(edit state: State, slot: Slot, image: ImageId, health: Health) -> Reason {
  match state.standing(slot, image) {
    // Firmware can report at every start, without knowing whether it's on trial.
    some(:proven) if health == :healthy => return :proven
    some(:on_trial(tries)) if tries > 0 => {}
    else => fail Refusal.not_on_trial
  }

  if health == :healthy {
    state.set_entry(slot, Entry { image, standing: :proven })
    :passed_trial
  } else {
    state.set_entry(slot, Entry { image, standing: :abandoned(:unhealthy) })
    :failed_trial
  }
}
