// One record of the journal, as 64 bytes. Numbers are little-endian.
//
//   At  Size  Field
//    0     1  The format, which is 1
//    1     1  Two slot codes: the newest slot (low half), and the unreported one (high half)
//    2     1  The standing code of A's image
//    3     1  The standing code of B's image
//    4     4  The sequence number
//    8     8  A's image
//   16     8  B's image
//   24     8  The image that's being downloaded
//   32     4  The download's size
//   36     4  How many of its bytes were received
//   40     1  The download's slot code
//   41     1  Two failure codes: the later remembered image's (low half), and the earlier one's
//   42     8  The later remembered image
//   50     8  The earlier remembered image
//   58     4  The CRC-32 of the bytes before it
//   62     2  The shortfall of the bytes before it
//
// The codes are at the end of this file. A code of 0 means that there's no such entry, slot,
// download or remembered image, and the fields that go with it are then written as zeros.
//
// Pumps in the field hold these bytes, so no offset or code may change.

must not panic

part proofs/record

import ./state {
  Download, Entry, Failure, GivenBack, Remembered, Slot, Standing, State, Trial, Tries, are_apart,
}

export const record_size = 64

const format = 1

const format_at = 0
const slots_at = 1
const a_standing_at = 2
const b_standing_at = 3
const sequence_at = 4
const a_image_at = 8
const b_image_at = 16
const download_image_at = 24
const download_size_at = 32
const received_at = 36
const download_slot_at = 40
const failures_at = 41
const later_image_at = 42
const earlier_image_at = 50
const crc_at = 58
const shortfall_at = 62

// Of two records, the one with the higher sequence was written later.
pub data Record { sequence: u32, state: State }

pub fn encode(record: Record) -> [u8; record_size] {
  claim decode(result) == record
  claim is_tidy(result)

  State { a, b, newest, download, remembered, unreported } = record.state
  [later, earlier] = remembered

  var bytes = [u8(0); record_size]
  bytes[format_at] = format
  bytes[slots_at] = join_halves(slot_code(newest), slot_code(unreported))
  bytes[a_standing_at] = standing_code(a?.standing)
  bytes[b_standing_at] = standing_code(b?.standing)
  bytes.store_le32(sequence_at, record.sequence)
  bytes.store_le64(a_image_at, a?.image else 0)
  bytes.store_le64(b_image_at, b?.image else 0)
  bytes.store_le64(download_image_at, download?.image else 0)
  bytes.store_le32(download_size_at, download?.size else 0)
  bytes.store_le32(received_at, download?.received else 0)
  bytes[download_slot_at] = slot_code(download?.slot)
  bytes[failures_at] = join_halves(failure_code(later?.failure), failure_code(earlier?.failure))
  bytes.store_le64(later_image_at, later?.image else 0)
  bytes.store_le64(earlier_image_at, earlier?.image else 0)
  bytes.store_le32(crc_at, crc32(bytes[..crc_at]))
  bytes.store_le16(shortfall_at, u16(shortfall(bytes)))

  // Each field reads back. Taken all together, they're too much for one search.
  prove bytes.load_le32(crc_at) == crc32(bytes[..crc_at])
  prove bytes.load_le16(shortfall_at) == shortfall(bytes)
  prove bytes.load_le32(sequence_at) == record.sequence
  prove load_entry(bytes, a_image_at, a?.standing) == a
  prove load_entry(bytes, b_image_at, b?.standing) == b
  prove load_remembered(bytes, later_image_at, later?.failure) == later
  prove load_remembered(bytes, earlier_image_at, earlier?.failure) == earlier
  prove if download is some(unfinished) {
    bytes.load_le64(download_image_at) == unfinished.image
      and bytes.load_le32(download_size_at) == unfinished.size
      and bytes.load_le32(received_at) == unfinished.received
  }

  bytes
}

// Returns none for anything but a whole record, such as blank flash or a write that was cut short.
pub fn decode(bytes: [u8]) -> Record? {
  claim if result is not none {
    bytes.size == record_size and shortfall_of(bytes, shortfall_at) == stored_shortfall(bytes)
  }

  if bytes.size != record_size or bytes[format_at] != format { return none }
  if bytes.load_le16(shortfall_at) != shortfall(bytes) { return none }
  if bytes.load_le32(crc_at) != crc32(bytes[..crc_at]) { return none }

  some(some(newest)) = slot_of(low_half(bytes[slots_at])) else return none
  unreported = try slot_of(high_half(bytes[slots_at]))
  a = load_entry(bytes, a_image_at, try standing_of(bytes[a_standing_at]))
  b = load_entry(bytes, b_image_at, try standing_of(bytes[b_standing_at]))

  var download: Download? = none
  if (try slot_of(bytes[download_slot_at])) is some(slot) {
    (size, received) = (bytes.load_le32(download_size_at), bytes.load_le32(received_at))
    if received > size { return none }
    download = Download { slot, image: bytes.load_le64(download_image_at), size, received }
  }

  later = load_remembered(bytes, later_image_at, try failure_of(low_half(bytes[failures_at])))
  earlier = load_remembered(bytes, earlier_image_at, try failure_of(high_half(bytes[failures_at])))
  remembered = [later, earlier]
  if not are_apart(a, b, remembered) { return none }

  state = State { a, b, newest, download, remembered, unreported }
  Record { sequence: bytes.load_le32(sequence_at), state }
}

fn load_entry(bytes: [u8], image_at: Size, standing: Standing?) -> Entry? {
  require image_at + 8 <= bytes.size

  Entry { image: bytes.load_le64(image_at), standing: try standing }
}

fn load_remembered(bytes: [u8], image_at: Size, failure: Failure?) -> Remembered? {
  require image_at + 8 <= bytes.size

  Remembered { image: bytes.load_le64(image_at), failure: try failure }
}

// ---- Checksums ----

// Returns how far the bytes before the stored shortfall are below 0xff, in total.
//
// A write or an erase that's cut short leaves bits at 1 that the record has at 0. That can only
// lower the shortfall of the bytes, and only raise the one that's stored, so they never agree. The
// CRC catches other damage, but could pass a torn record by chance.
fn shortfall(bytes: [u8]) -> Int {
  require bytes.size == record_size
  claim result == shortfall_of(bytes, shortfall_at)

  var total = 0
  for at in 0..shortfall_at { total += 255 - bytes[at] }

  total
}

// This is the usual CRC-32. The one in std would add over 30 KB to a bootloader.
fn crc32(bytes: [u8]) -> u32 {
  var register: u32 = 0xffff_ffff
  for byte in bytes {
    register = (register >> 8) ^ crc_table[u8.wrap(register) ^ byte]
  }

  ~register
}

const crc_table = build_crc_table()

fn build_crc_table() -> [u32; 256] {
  var entries = [u32(0); 256]
  for byte in 0..256 {
    var register = u32(byte)
    for _ in 0..8 {
      register = if (register & 1) == 1 { (register >> 1) ^ 0xedb8_8320 } else { register >> 1 }
    }

    entries[byte] = register
  }

  entries
}

// ---- Codes ----
//
// Each kind of value has a pair of functions. The one that reads a code returns `some(none)` for 0,
// and none if the code has no meaning.

fn slot_code(slot: Slot?) -> Half {
  claim slot_of(result) == some(slot)

  match slot {
    none => 0
    some(:a) => 1
    some(:b) => 2
  }
}

fn slot_of(code: u8) -> Slot?? {
  match code {
    0 => some(none)
    1 => some(:a)
    2 => some(:b)
    else => none
  }
}

fn failure_code(failure: Failure?) -> Half {
  claim failure_of(result) == some(failure)

  match failure {
    none => 0
    some(:silent) => 1
    some(:unhealthy) => 2
  }
}

fn failure_of(code: u8) -> Failure?? {
  match code {
    0 => some(none)
    1 => some(:silent)
    2 => some(:unhealthy)
    else => none
  }
}

fn standing_code(standing: Standing?) -> u8 {
  claim standing_of(result) == some(standing)

  match standing {
    none => 0
    some(:proven(crashes)) => 1 + 4 * crashes
    some(:abandoned(:silent)) => 2
    some(:abandoned(:unhealthy)) => 3
    some(:on_trial(trial)) => 16 + trial.tries + 8 * trial.given_back
  }
}

fn standing_of(code: u8) -> Standing?? {
  match code {
    0 => some(none)
    1 | 5 | 9 | 13 => some(:proven(code / 4))
    2 => some(:abandoned(:silent))
    3 => some(:abandoned(:unhealthy))
    16..=255 => {
      (tries, given_back) = (try Tries.of((code - 16) % 8), try GivenBack.of((code - 16) / 8))
      some(:on_trial(Trial { tries, given_back }))
    }
    else => none
  }
}

// A code that shares its byte with another.
type Half = u8 where it < 16

fn join_halves(low: Half, high: Half) -> u8 {
  claim low_half(result) == low and high_half(result) == high

  low + 16 * high
}

fn low_half(byte: u8) -> Half { byte % 16 }
fn high_half(byte: u8) -> Half { byte / 16 }
