// What the supervisor remembers between boots. Each journal record holds all of it.

must not panic

// How often new firmware is started before it's abandoned. A power cut looks like a crash and uses
// up a try, so this leaves room for a few.
export const max_tries = 5

pub type Tries = Int where 0 <= it <= max_tries

// Tells one firmware image from another, such as the first 8 bytes of its hash.
pub type ImageId = u64

pub type Slot = a | b

pub fn Slot.other(self) -> Slot {
  if self == :a { :b } else { :a }
}

// Why firmware was abandoned: it used up its tries without a report, or it reported a fault.
pub type Failure = silent | unhealthy

// How far an image has got. A trial holds the number of times that it has been started.
pub type Standing = on_trial(Tries) | proven | abandoned(Failure)

// A standing belongs to an image and not to its slot, so other bytes there never inherit it.
pub data Entry { image: ImageId, standing: Standing }

// An unfinished download, of which the first `received` bytes are safely in the slot.
pub data Download { slot: Slot, image: ImageId, size: u32, received: u32 } where received <= size

// `newest` is the slot that last got an image. An entry stays while its slot is being overwritten,
// since the old image may well be whole when the power fails.
pub data State { a: Entry? = none, b: Entry? = none, newest: Slot = :a, download: Download? = none }

pub fn State.entry(self, slot: Slot) -> Entry? {
  if slot == :a { @a } else { @b }
}

pub fn State.set_entry(edit self, slot: Slot, entry: Entry) {
  if slot == :a { @a = entry } else { @b = entry }
}

// Returns none unless this is the image that was recorded for the slot.
pub fn State.recorded(self, slot: Slot, image: ImageId) -> Standing? {
  entry = try @entry(slot)
  if entry.image == image { entry.standing } else { none }
}

// Returns how the image stands if it's in `slot`. Its tries and its failure count in both slots. A
// proof only counts where it was earned, since firmware may not work at another address.
pub fn State.standing(self, slot: Slot, image: ImageId) -> Standing? {
  (here, there) = (@recorded(slot, image), @recorded(slot.other(), image))
  match (here, there) {
    (some(:proven | :abandoned(_)), _) | (_, none | some(:proven)) => here
    (some(:on_trial(tries)), some(:on_trial(others))) => :on_trial(max(tries, others))
    else => there
  }
}

// Whether the image has no future: it's abandoned, or will be unless its last try reports in.
pub fn Standing.is_spent(self) -> Bool {
  match self {
    :on_trial(tries) => tries == max_tries
    :proven => false
    :abandoned(_) => true
  }
}
