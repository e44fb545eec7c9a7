// Chooses the slot to start.

must not panic

import ./download
import ./reasons { Reason }
import ./rules {
  awaits_report, can_finish, comes_first, ends_last_tries, entry_for, has_trial_run_out,
  holds_proven, image_in, is_truthful, keeps_standings, proves_nothing_new, remembers_failures,
  tries_left, wastes_no_tries,
}
import ./slots { Checks, Condition, condition, install }
import ./state { Entry, Slot, State, Trial, max_tries }

// The slot to start, or none if nothing may be started.
pub data Choice { slot: Slot?, reason: Reason }

// Makes the choice for one boot. It only holds once the changes to `state` are saved, because a try
// has to be counted before firmware gets the chance to crash.
pub fn choose(edit state: State, checks: Checks) -> Choice {
  // `choose_boot` promises these of the journal's bytes. They're too much to prove in one search.
  claim is_truthful(result, old state, checks)
  claim if result.slot is some(slot) { comes_first(old state, checks, slot) }
  claim keeps_standings(old state, state, checks)
  claim proves_nothing_new(old state, state)
  claim wastes_no_tries(old state, state, image_in(checks, result.slot))
  claim ends_last_tries(old state, state)
  claim remembers_failures(old state, state)
  claim state.download == (old state).download
  claim if result.reason == :download_paused { can_finish(state) }

  claim if result.slot is some(slot) and not holds_proven(old state, checks, slot) {
    image_in(checks, slot) is some(image)
      and tries_left(state, image) < tries_left(old state, image)
      and awaits_report(state, slot, image)
      and state.unreported == slot
  } else {
    state.unreported == (old state).unreported
      and (state == old state or has_trial_run_out(old state))
  }

  claim if result.slot is some(slot)
      and entry_for(old state, slot)?.image != image_in(checks, slot) {
    state.newest == slot
  } else {
    state.newest == (old state).newest
  }

  abandon_if_silent(edit state, :a)
  abandon_if_silent(edit state, :b)

  slot = best_slot(state, checks, Condition.is_usable) else {
    is_all_damaged = checks.a == :damaged and checks.b == :damaged
    return Choice {
      slot: none,
      reason: if is_all_damaged { :all_damaged } else { :only_abandoned },
    }
  }

  :intact(image) = checks.of(slot) else never
  match state.standing(slot, image) {
    some(:proven(_)) => Choice { slot, reason: why_proven(state, checks, slot) }
    some(:on_trial(before)) => {
      trial = Trial { ..before, tries: before.tries + 1 }
      count_try(edit state, checks, slot, Entry { image, standing: :on_trial(trial) })
      Choice { slot, reason: if trial.tries == max_tries { :last_try } else { :trial } }
    }
    some(:abandoned(_)) => never
    none => {
      is_other_unstable = condition(state, checks, slot.other()) == :unstable
      count_try(edit state, checks, slot, Entry { image, standing: :on_trial(Trial { tries: 1 }) })
      Choice { slot, reason: if is_other_unstable { :proven_unstable } else { :unknown_image } }
    }
  }
}

// Makes the choice for a boot at which nothing can be saved. A try that isn't counted could repeat
// forever, so this only takes proven firmware.
pub fn choose_unsaved(state: State, checks: Checks) -> Choice {
  Choice { slot: best_slot(state, checks, Condition.is_proven), reason: :journal_failed }
}

// An image that wasn't downloaded is installed by its first start from the slot.
fn count_try(edit state: State, checks: Checks, slot: Slot, entry: Entry) {
  require not state.has_failed_for(slot, entry.image)

  if state.recorded(slot, entry.image) is none {
    install(edit state, checks, slot, entry)
  } else {
    state.set_entry(slot, entry)
  }

  state.unreported = slot
}

// The pump is booting again, so a last try that hasn't reported by now never will.
fn abandon_if_silent(edit state: State, slot: Slot) {
  if state.entry(slot) is some(entry)
      and entry.standing is :on_trial(trial)
      and trial.tries == max_tries {
    state.set_entry(slot, Entry { ..entry, standing: :abandoned(:silent) })
  }
}

// Of the slots that may start, returns the one that's first in the boot's order, or the newer of
// two equals.
fn best_slot(state: State, checks: Checks, may_start: fn(Condition) -> Bool) -> Slot? {
  (newer, older) = (state.newest, state.newest.other())
  (in_newer, in_older) = (condition(state, checks, newer), condition(state, checks, older))
  match (may_start(in_newer), may_start(in_older)) {
    (true, true) => if boot_order(in_older) < boot_order(in_newer) { older } else { newer }
    (true, false) => newer
    (false, true) => older
    (false, false) => none
  }
}

// Firmware that the journal knows comes before an unknown image, unless it's unstable.
table boot_order(held: Condition) -> Int {
  :stable or :on_trial => 1
  :unknown             => 2
  :unstable            => 3
  :damaged or :failed  => 4
}

fn why_proven(state: State, checks: Checks, slot: Slot) -> Reason {
  if condition(state, checks, slot) == :unstable { return :only_unstable }
  if condition(state, checks, state.newest) == :unstable { return :newer_unstable }

  // A download that can't be resumed isn't mentioned, or it would be reported for good.
  if download.can_resume(state, checks, slot) { return :download_paused }

  if slot == state.newest { return :proven }
  :intact(newer) = checks.of(state.newest) else return :newer_damaged
  match state.recorded(state.newest, newer) {
    some(:abandoned(:silent)) => :newer_silent
    some(:abandoned(:unhealthy)) => :newer_unhealthy
    else => :newer_damaged
  }
}
