// What the cause of a restart changes, before a slot is chosen.

must not panic

import ./rules { counts_the_crash, gives_back_what_is_owed, holds_stable, is_alike }
import ./slots { Checks }
import ./state { Entry, ImageId, Slot, State, Trial, max_crashes, max_given_back }

// Why the pump restarted. A crash names the slot that was running, and `other` covers restarts that
// were requested or can't be explained.
pub type Cause = other | power_loss | crash(Slot)

// Returns the state that the boot goes by. Whatever the cause, the last boot's try is settled, so
// that no later boot can give it back.
pub fn after_restart(before: State, checks: Checks, cause: Cause) -> State {
  claim gives_back_what_is_owed(before, result, cause)
  claim counts_the_crash(before, result, checks, cause)
  claim is_alike(before.a, result.a) and is_alike(before.b, result.b)
  claim result.newest == before.newest and result.download == before.download
  claim result.remembered == before.remembered and result.unreported is none
  claim if cause == :other { result.a == before.a and result.b == before.b }

  // Nothing changes unless a try has to be settled, or stable firmware has crashed.
  claim result == before
    or before.unreported is not none
    or (cause is :crash(crashed) and holds_stable(before, checks, crashed))

  var state = State { ..before, unreported: none }
  match cause {
    :other => {}
    :power_loss => if before.unreported_image() is some(image) { give_back_try(edit state, image) }
    :crash(slot) => count_crash(edit state, checks, slot)
  }

  state
}

fn give_back_try(edit state: State, image: ImageId) {
  slot = state.trial_slot(image) else return
  some(:on_trial(shared)) = state.standing(slot, image) else return
  if shared.tries == 0 or shared.given_back == max_given_back { return }

  // The higher of the slots' counts is the one that holds, and a copy may have this try in its own.
  trial = Trial { tries: shared.tries - 1, given_back: shared.given_back + 1 }
  lower_count(edit state, :a, image, trial)
  lower_count(edit state, :b, image, trial)
}

fn lower_count(edit state: State, slot: Slot, image: ImageId, trial: Trial) {
  if state.recorded(slot, image) is some(:on_trial(counted)) and counted.tries > trial.tries {
    state.set_entry(slot, Entry { image, standing: :on_trial(trial) })
  }
}

fn count_crash(edit state: State, checks: Checks, slot: Slot) {
  if checks.of(slot) is :intact(image)
      and state.recorded(slot, image) is some(:proven(crashes))
      and crashes < max_crashes {
    state.set_entry(slot, Entry { image, standing: :proven(crashes + 1) })
  }
}
