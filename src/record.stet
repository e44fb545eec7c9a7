// One record of the journal, as 64 bytes. Numbers are little-endian.
//
//   At  Size  Field
//    0     1  The format, which is 1
//    1     1  Two slot codes: the newest slot (low half), and the unreported one (high half)
//    2     1  The standing code of A's image
//    3     1  The standing code of B's image
//    4     4  The sequence number
//    8     8  A's image
//   16     8  B's image
//   24     8  The image that's being downloaded
//   32     4  The download's size
//   36     4  How many of its bytes were received
//   40     1  The download's slot code
//   41     1  Two failure codes: the later remembered image's (low half), and the earlier one's
//   42     8  The later remembered image
//   50     8  The earlier remembered image
//   58     4  The CRC-32 of the bytes before it
//   62     2  The shortfall of the bytes before it
//
// The codes are at the end of this file. A code of 0 means that there's no such entry, slot,
// download or remembered image, and the fields that go with it are then written as zeros.
//
// Pumps in the field hold these bytes, so no offset or code may change.

must not panic

part proofs/record

import ./state {
  Crashes, Download, Entry, Failure, GivenBack, Remembered, Slot, Standing, State, Trial, Tries,
  are_apart,
}

export const record_size = 64

const format = 1

const format_at = 0
const slots_at = 1
const a_standing_at = 2
const b_standing_at = 3
const sequence_at = 4
const a_image_at = 8
const b_image_at = 16
const download_image_at = 24
const download_size_at = 32
const received_at = 36
const download_slot_at = 40
const failures_at = 41
const later_image_at = 42
const earlier_image_at = 50
const crc_at = 58
const shortfall_at = 62

// Of two records, the one with the higher sequence was written later.
pub data Record { sequence: u32, state: State }

pub fn encode(record: Record) -> [u8; record_size] {
  claim decode(result) == record
  claim is_tidy(result)

  var bytes = [u8(0); record_size]
  state = record.state
  bytes[format_at] = format
  bytes[slots_at] = slots_code(state.newest, state.unreported)
  bytes.store_le32(sequence_at, record.sequence)

  if state.a is some(entry) {
    bytes[a_standing_at] = standing_code(entry.standing)
    bytes.store_le64(a_image_at, entry.image)
  }

  if state.b is some(entry) {
    bytes[b_standing_at] = standing_code(entry.standing)
    bytes.store_le64(b_image_at, entry.image)
  }

  if state.download is some(download) {
    bytes.store_le64(download_image_at, download.image)
    bytes.store_le32(download_size_at, download.size)
    bytes.store_le32(received_at, download.received)
    bytes[download_slot_at] = slot_code(download.slot)
  }

  [later, earlier] = state.remembered
  bytes[failures_at] = failures_code(later?.failure, earlier?.failure)
  bytes.store_le64(later_image_at, later?.image else 0)
  bytes.store_le64(earlier_image_at, earlier?.image else 0)

  bytes.store_le32(crc_at, crc32(bytes[..crc_at]))
  bytes.store_le16(shortfall_at, u16(shortfall(bytes)))

  // Each field reads back. Taken all together, they're too much for one search.
  prove load_remembered(bytes, later_image_at, later?.failure) == later
  prove load_remembered(bytes, earlier_image_at, earlier?.failure) == earlier
  prove bytes.load_le32(crc_at) == crc32(bytes[..crc_at])
  prove bytes.load_le16(shortfall_at) == shortfall(bytes)
  prove bytes.load_le32(sequence_at) == record.sequence
  prove if state.a is some(entry) {
    bytes.load_le64(a_image_at) == entry.image
      and bytes[a_standing_at] != absent
      and standing_of(bytes[a_standing_at]) == entry.standing
  } else {
    bytes[a_standing_at] == absent
  }

  prove if state.b is some(entry) {
    bytes.load_le64(b_image_at) == entry.image
      and bytes[b_standing_at] != absent
      and standing_of(bytes[b_standing_at]) == entry.standing
  } else {
    bytes[b_standing_at] == absent
  }

  prove if state.download is some(download) {
    bytes.load_le64(download_image_at) == download.image
      and bytes.load_le32(download_size_at) == download.size
      and bytes.load_le32(received_at) == download.received
      and slot_of(bytes[download_slot_at]) == download.slot
  } else {
    bytes[download_slot_at] == absent
  }

  bytes
}

// Returns none for anything but a whole record, such as blank flash or a write that was cut short.
pub fn decode(bytes: [u8]) -> Record? {
  claim if result is not none {
    bytes.size == record_size and shortfall_of(bytes, shortfall_at) == stored_shortfall(bytes)
  }

  if bytes.size != record_size or bytes[format_at] != format { return none }
  if bytes.load_le16(shortfall_at) != shortfall(bytes) { return none }
  if bytes.load_le32(crc_at) != crc32(bytes[..crc_at]) { return none }

  (newest, unreported) = try slots_of(bytes[slots_at])
  var state = State { newest, unreported }
  if bytes[a_standing_at] != absent {
    state.a = Entry {
      image: bytes.load_le64(a_image_at),
      standing: try standing_of(bytes[a_standing_at]),
    }
  }

  if bytes[b_standing_at] != absent {
    state.b = Entry {
      image: bytes.load_le64(b_image_at),
      standing: try standing_of(bytes[b_standing_at]),
    }
  }

  if bytes[download_slot_at] != absent {
    (size, received) = (bytes.load_le32(download_size_at), bytes.load_le32(received_at))
    if received > size { return none }
    slot = try slot_of(bytes[download_slot_at])
    state.download = Download { slot, image: bytes.load_le64(download_image_at), size, received }
  }

  (later, earlier) = try failures_of(bytes[failures_at])
  remembered = [
    load_remembered(bytes, later_image_at, later),
    load_remembered(bytes, earlier_image_at, earlier),
  ]
  if not are_apart(state.a, state.b, remembered) { return none }
  state.remembered = remembered

  Record { sequence: bytes.load_le32(sequence_at), state }
}

// Returns how far the bytes before the stored shortfall are below 0xff, in total.
//
// A write or an erase that's cut short leaves bits at 1 that the record has at 0. That can only
// lower the shortfall of the bytes, and only raise the one that's stored, so they never agree. The
// CRC catches other damage, but could pass a torn record by chance.
fn shortfall(bytes: [u8]) -> Int {
  require bytes.size == record_size
  claim result == shortfall_of(bytes, shortfall_at)

  var total = 0
  for at in 0..shortfall_at { total += 255 - bytes[at] }

  total
}

// This is the usual CRC-32. The one in std would add over 30 KB to a bootloader.
fn crc32(bytes: [u8]) -> u32 {
  var register: u32 = 0xffff_ffff
  for byte in bytes {
    register = (register >> 8) ^ crc_table[u8.wrap(register) ^ byte]
  }

  ~register
}

const crc_table = build_crc_table()

fn build_crc_table() -> [u32; 256] {
  var entries = [u32(0); 256]
  for byte in 0..256 {
    var register = u32(byte)
    for _ in 0..8 {
      register = if (register & 1) == 1 { (register >> 1) ^ 0xedb8_8320 } else { register >> 1 }
    }

    entries[byte] = register
  }

  entries
}

// The code for a slot that has no entry, for no download, and for no unreported slot.
const absent = 0

fn slot_code(slot: Slot) -> u8 {
  if slot == :a { 1 } else { 2 }
}

table slot_of(code: u8) -> Slot? {
  1    => :a
  2    => :b
  else => none
}

fn slots_code(newest: Slot, unreported: Slot?) -> u8 {
  claim slots_of(result) == (newest, unreported)

  slot_code(newest) + 16 * if unreported is some(slot) { slot_code(slot) } else { absent }
}

fn slots_of(code: u8) -> (Slot, Slot?)? {
  newest = try slot_of(code % 16)
  if code / 16 == absent { (newest, none) } else { (newest, try slot_of(code / 16)) }
}

const untried_code = 16

fn standing_code(standing: Standing) -> u8 {
  claim result != absent and standing_of(result) == standing

  match standing {
    :proven(crashes) => 1 + 4 * crashes
    :abandoned(:silent) => 2
    :abandoned(:unhealthy) => 3
    :on_trial(trial) => untried_code + trial.tries + 8 * trial.given_back
  }
}

fn standing_of(code: u8) -> Standing? {
  match code {
    1 | 5 | 9 | 13 => :proven(code / 4)
    2 => :abandoned(:silent)
    3 => :abandoned(:unhealthy)
    else => {
      counts = try code.checked_sub(untried_code)
      :on_trial(Trial { tries: try Tries.of(counts % 8), given_back: try GivenBack.of(counts / 8) })
    }
  }
}

fn load_remembered(bytes: [u8], at: Size, failure: Failure?) -> Remembered? {
  require at + 8 <= bytes.size

  Remembered { image: bytes.load_le64(at), failure: try failure }
}

fn failures_code(later: Failure?, earlier: Failure?) -> u8 {
  claim failures_of(result) == (later, earlier)

  failure_code(later) + 16 * failure_code(earlier)
}

fn failures_of(code: u8) -> (Failure?, Failure?)? {
  (try failure_codes.get(code % 16), try failure_codes.get(code / 16))
}

const failure_codes: [Failure?; 3] = [none, :silent, :unhealthy]

table failure_code(failure: Failure?) -> u8 {
  none             => 0
  some(:silent)    => 1
  some(:unhealthy) => 2
}
