// Decides where a download may go, and follows it until it's finished or cancelled.

must not panic

import ./reasons { Reason, Refusal }
import ./rules {
  check_for, entry_for, holds_unstable, keeps_standings, keeps_unreported, may_take, preferred_slot,
  proves_nothing_new, remembers_failures, wastes_no_tries,
}
import ./slots { Checks, condition, install }
import ./state { Download, Entry, ImageId, Slot, State, Trial }

// The firmware to download. Its size is in bytes.
pub data Firmware { image: ImageId, size: u32 }

// Starts the download, or takes it up where it stopped, and returns it.
pub fn begin(edit state: State, checks: Checks, running: Slot?, firmware: Firmware) -> Download {
  slot = target(state, checks, running, firmware)
  if state.download is some(earlier) and earlier.slot == slot and is_for(earlier, firmware) {
    return earlier
  }

  fresh = Download { slot, image: firmware.image, size: firmware.size, received: 0 }
  state.download = fresh
  fresh
}

// Whether there's an unfinished download that `begin` would take up, with this slot running.
pub fn can_resume(state: State, checks: Checks, running: Slot) -> Bool {
  unfinished = state.download else return false
  firmware = Firmware { image: unfinished.image, size: unfinished.size }
  slot = target(state, checks, running, firmware) catch _ { return false }
  slot == unfinished.slot
}

pub fn advance(edit state: State, image: ImageId, received: u32) {
  download = current(state, image)
  if received > download.size { fail Refusal.past_the_end }
  state.download = Download { ..download, received }
}

pub fn finish(edit state: State, checks: Checks, image: ImageId) -> Reason {
  claim keeps_standings(old state, state, checks)
  claim proves_nothing_new(old state, state)
  claim wastes_no_tries(old state, state, none)
  claim remembers_failures(old state, state)
  claim keeps_unreported(old state, state)

  // An intact image with the right id is installed.
  claim if succeeds
      and (old state).download?.slot is some(slot)
      and check_for(checks, slot) == :intact(image) {
    result
        == (if holds_unstable(old state, checks, slot) {
          :download_unstable
        } else {
          :download_ready
        })
      and entry_for(state, slot)?.image == image
      and state.newest == slot
  }

  slot = current(state, image).slot
  if state.has_failed_for(slot, image) { fail Refusal.image_abandoned }

  // There's no telling which part of a bad download is wrong, so its progress goes too.
  state.download = none
  if checks.of(slot) != :intact(image) { return :download_damaged }

  // The same image again keeps its standing, so it neither loses its proof nor gains tries.
  standing = state.standing(slot, image) else :on_trial(Trial {})
  install(edit state, checks, slot, Entry { image, standing })
  if condition(state, checks, slot) == :unstable { :download_unstable } else { :download_ready }
}

// Drops the download, and returns its slot if that's to be erased.
pub fn cancel(edit state: State, checks: Checks, running: Slot?, image: ImageId) -> Slot? {
  slot = current(state, image).slot
  state.download = none

  holds_another = checks.of(slot) is :intact(held) and held != image
  if running == slot or holds_another or not can_spare(state, checks, slot) { none } else { slot }
}

// Returns the slot that the firmware is to go into, or fails with why it's refused.
fn target(state: State, checks: Checks, running: Slot?, firmware: Firmware) -> Slot {
  // `begin_download` promises these of the journal's bytes, which is too much for one search.
  spec preferred = preferred_slot(state, checks, firmware)
  claim if succeeds { may_take(state, checks, running, result, firmware.image) }
  claim if succeeds and may_take(state, checks, running, preferred, firmware.image) {
    result == preferred
  }

  claim succeeds
    == (not rules.is_unstable(state, checks, firmware.image)
      and any slot: Slot { may_take(state, checks, running, slot, firmware.image) })

  // Failed firmware is refused unless it's a repair, or an updater could go on fetching it.
  slot = if has_failed(state, firmware.image) {
    repair_target(state, checks, running, firmware.image) else fail Refusal.image_abandoned
  } else if running is some(in_use) {
    in_use.other()
  } else {
    idle_target(state, checks, firmware)
  }

  if is_unstable(state, checks, firmware.image) { fail Refusal.image_unstable }
  if not can_spare(state, checks, slot) {
    is_proven = condition(state, checks, slot).is_proven()
    fail if is_proven { Refusal.only_proven } else { Refusal.only_fallback }
  }

  slot
}

// Until some firmware is proven, any image that could still be started may be the only good one.
// Firmware that keeps crashing is no stand-in for firmware that doesn't.
fn can_spare(state: State, checks: Checks, slot: Slot) -> Bool {
  kept = condition(state, checks, slot.other())
  match condition(state, checks, slot) {
    :damaged | :failed => true
    :unknown | :on_trial | :unstable => kept.is_proven()
    :stable => kept == :stable
  }
}

// With no firmware running, prefers the slot of an unfinished download, and then the older one.
// Where both have proven firmware, only that very download is worth losing the newer for.
fn idle_target(state: State, checks: Checks, firmware: Firmware) -> Slot {
  are_both_proven =
    condition(state, checks, :a).is_proven() and condition(state, checks, :b).is_proven()

  preferred = match state.download {
    some(earlier) if is_for(earlier, firmware) or not are_both_proven => earlier.slot
    else => state.newest.other()
  }

  if can_spare(state, checks, preferred) { preferred } else { preferred.other() }
}

fn is_for(download: Download, firmware: Firmware) -> Bool {
  download.image == firmware.image and download.size == firmware.size
}

// Firmware whose copy has failed can only go back to the slot where it's proven.
fn repair_target(state: State, checks: Checks, running: Slot?, image: ImageId) -> Slot? {
  [Slot.a, :b].first_where(slot => {
    state.recorded(slot, image) is some(:proven(_))
      and running != slot
      and can_spare(state, checks, slot)
  })
}

fn has_failed(state: State, image: ImageId) -> Bool {
  [Slot.a, :b].any(slot => state.has_failed_for(slot, image))
}

// Whether the image is intact and unstable in either slot.
fn is_unstable(state: State, checks: Checks, image: ImageId) -> Bool {
  [Slot.a, :b].any(slot => {
    checks.of(slot) == :intact(image) and condition(state, checks, slot) == :unstable
  })
}

fn current(state: State, image: ImageId) -> Download {
  if state.download is some(download) and download.image == image { return download }
  fail Refusal.no_such_download
}
