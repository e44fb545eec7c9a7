// What the supervisor remembers between boots. Each journal record holds all of it.

must not panic

// How often new firmware is started before it's abandoned, apart from tries that are given back.
export const max_tries = 5

// How many tries an image can get back after power losses. Bad firmware can drag the supply down
// itself, so there has to be an end to them.
export const max_given_back = 20

// How many crashes make proven firmware unstable. No more are counted.
export const max_crashes = 3

pub type Tries = u8 where it <= max_tries
pub type GivenBack = u8 where it <= max_given_back
pub type Crashes = u8 where it <= max_crashes

// Tells one firmware image from another, such as the first 8 bytes of its hash.
pub type ImageId = u64

pub type Slot = a | b

pub fn Slot.other(self) -> Slot {
  if self == :a { :b } else { :a }
}

// Why firmware was abandoned: it used up its tries without a report, or it reported a fault.
pub type Failure = silent | unhealthy

// Each start of an image on trial is counted in `tries`, and moves to `given_back` if it's given
// back.
pub data Trial { tries: Tries = 0, given_back: GivenBack = 0 }

// How far an image has got. A proof holds the crashes since the last steady report.
pub type Standing = on_trial(Trial) | proven(Crashes) | abandoned(Failure)

// A standing belongs to an image and not to its slot, so other bytes there never inherit it.
pub data Entry { image: ImageId, standing: Standing }

// An unfinished download, of which the first `received` bytes are safely in the slot.
pub data Download { slot: Slot, image: ImageId, size: u32, received: u32 } where received <= size

// An image that failed its trial, and that neither slot has an entry for any more.
pub data Remembered { image: ImageId, failure: Failure }

// An entry stays while its slot is being overwritten, since the old image may well be whole when
// the power fails.
pub data State {
  a: Entry? = none,
  b: Entry? = none,
  // The slot that last got an image.
  newest: Slot = :a,
  download: Download? = none,
  // The last two failed images to lose their entries, the later one first.
  remembered: [Remembered?; 2] = [none, none],
  // The slot whose entry is for the image that the last boot started on trial, until it reports.
  unreported: Slot? = none,
} where are_apart(a, b, remembered)

// Whether each remembered image is there only once, and has no entry that could say otherwise.
pub fn are_apart(a: Entry?, b: Entry?, remembered: [Remembered?; 2]) -> Bool {
  (later, earlier) = (remembered[0]?.image, remembered[1]?.image)
  (later is none or (later != a?.image and later != b?.image and later != earlier))
    and (earlier is none or (earlier != a?.image and earlier != b?.image))
}

pub fn State.entry(self, slot: Slot) -> Entry? {
  if slot == :a { @a } else { @b }
}

pub fn State.set_entry(edit self, slot: Slot, entry: Entry) {
  require @remembered_failure(entry.image) is none

  if slot == :a { @a = entry } else { @b = entry }
}

// Gives the slot an entry that may be for another image. If that leaves a failed image with no
// entry, it's remembered. Returns the image that it pushes out, if any.
pub fn State.replace_entry(edit self, slot: Slot, entry: Entry) -> Remembered? {
  require @remembered_failure(entry.image) is none

  before = @entry(slot)
  @set_entry(slot, entry)

  replaced = try before
  failure = try replaced.standing.failure()
  if @a?.image == replaced.image or @b?.image == replaced.image { return none }

  [later, earlier] = @remembered
  @remembered = [Remembered { image: replaced.image, failure }, later]
  earlier
}

// Returns none unless the image is one of the remembered ones.
pub fn State.remembered_failure(self, image: ImageId) -> Failure? {
  [later, earlier] = @remembered
  if later?.image == image { return later?.failure }
  if earlier?.image == image { earlier?.failure } else { none }
}

// Returns none unless this is the image that was recorded for the slot.
pub fn State.recorded(self, slot: Slot, image: ImageId) -> Standing? {
  entry = try @entry(slot)
  if entry.image == image { entry.standing } else { none }
}

pub fn State.unreported_image(self) -> ImageId? { @entry(try @unreported)?.image }

// Returns a slot for which the image is recorded as on trial, if there is one.
pub fn State.trial_slot(self, image: ImageId) -> Slot? {
  if @recorded(:a, image) is some(:on_trial(_)) { return :a }
  if @recorded(:b, image) is some(:on_trial(_)) { :b } else { none }
}

// Returns how the image stands if it's in `slot`. Its tries and its failure count in both slots. A
// proof only counts where it was earned, since firmware may not work at another address.
pub fn State.standing(self, slot: Slot, image: ImageId) -> Standing? {
  if @remembered_failure(image) is some(failure) { return :abandoned(failure) }

  here = @recorded(slot, image)
  if here is some(:proven(_) | :abandoned(_)) { return here }

  // It's on trial here or isn't recorded, so a copy's tries or failure can count against it.
  match @recorded(slot.other(), image) {
    none | some(:proven(_)) => here
    some(:abandoned(failure)) => :abandoned(failure)
    some(:on_trial(there)) =>
      :on_trial(if here is some(:on_trial(trial)) { shared_counts(trial, there) } else { there })
  }
}

// Each start is counted in the slot that it's from, so the higher of two copies' counts holds.
fn shared_counts(one: Trial, other: Trial) -> Trial {
  Trial { tries: max(one.tries, other.tries), given_back: max(one.given_back, other.given_back) }
}

// Whether the image couldn't be started from `slot`, because it has failed and isn't proven there.
pub fn State.has_failed_for(self, slot: Slot, image: ImageId) -> Bool {
  @standing(slot, image) is some(standing) and standing.has_failed()
}

// An image has failed if it's abandoned, or will be unless its last try reports in.
pub fn Standing.has_failed(self) -> Bool { @failure() is not none }

fn Standing.failure(self) -> Failure? {
  match self {
    :on_trial(trial) => if trial.tries == max_tries { :silent } else { none }
    :proven(_) => none
    :abandoned(failure) => failure
  }
}
