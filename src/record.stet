// One record of the journal, as 64 bytes. Numbers are little-endian.
//
//    0  format           1  two slots         2  standing of A     3  standing of B
//    4  sequence         8  image in A       16  image in B       24  image being downloaded
//   32  download's size 36  bytes received   40  download's slot  41  two failures
//   42  later remembered image               50  earlier remembered image
//   58  CRC-32 of bytes 0 to 57              62  shortfall of bytes 0 to 61
//
// Byte 41 says why each remembered image failed, with the later one in its low four bits. Records
// from before images were remembered have zeros from there to byte 57, which means that none is.
//
// Byte 1 has the newest slot in its low four bits, and the unreported one in the others. A trial's
// standing is 16, plus its tries, plus 8 for each that was given back. A proof's is 1, plus 4 for
// each crash. Records from before boots were told a cause read as having no unreported slot,
// nothing given back and no crashes.

must not panic

part proofs/record

import ./state {
  Crashes, Download, Entry, Failure, GivenBack, Remembered, Slot, Standing, State, Trial, Tries,
  are_apart,
}

export const record_size = 64

const format = 1
const crc_at = 58
const shortfall_at = 62

// Of two records, the one with the higher sequence was written later.
pub data Record { sequence: u32, state: State }

pub fn encode(record: Record) -> [u8; record_size] {
  claim decode(result) == record
  claim is_tidy(result)

  var bytes = [u8(0); record_size]
  state = record.state
  bytes[0] = format
  bytes[1] = slots_code(state.newest, state.unreported)
  bytes.store_le32(4, record.sequence)

  if state.a is some(entry) {
    bytes[2] = standing_code(entry.standing)
    bytes.store_le64(8, entry.image)
  }

  if state.b is some(entry) {
    bytes[3] = standing_code(entry.standing)
    bytes.store_le64(16, entry.image)
  }

  if state.download is some(download) {
    bytes.store_le64(24, download.image)
    bytes.store_le32(32, download.size)
    bytes.store_le32(36, download.received)
    bytes[40] = slot_code(download.slot)
  }

  [later, earlier] = state.remembered
  bytes[41] = failures_code(later?.failure, earlier?.failure)
  bytes.store_le64(42, later?.image else 0)
  bytes.store_le64(50, earlier?.image else 0)

  bytes.store_le32(crc_at, crc32(bytes[..crc_at]))
  bytes.store_le16(shortfall_at, u16(shortfall(bytes)))

  // Each field reads back. Taken all together, they're too much for one search.
  prove remembered_at(bytes, 42, later?.failure) == later
  prove remembered_at(bytes, 50, earlier?.failure) == earlier
  prove bytes.load_le32(crc_at) == crc32(bytes[..crc_at])
  prove bytes.load_le16(shortfall_at) == shortfall(bytes)
  prove bytes.load_le32(4) == record.sequence
  prove if state.a is some(entry) {
    bytes.load_le64(8) == entry.image
      and bytes[2] != absent
      and standing_of(bytes[2]) == entry.standing
  } else {
    bytes[2] == absent
  }

  prove if state.b is some(entry) {
    bytes.load_le64(16) == entry.image
      and bytes[3] != absent
      and standing_of(bytes[3]) == entry.standing
  } else {
    bytes[3] == absent
  }

  prove if state.download is some(download) {
    bytes.load_le64(24) == download.image
      and bytes.load_le32(32) == download.size
      and bytes.load_le32(36) == download.received
      and slot_of(bytes[40]) == download.slot
  } else {
    bytes[40] == absent
  }

  bytes
}

// Returns none for anything but a whole record, such as blank flash or a write that was cut short.
pub fn decode(bytes: [u8]) -> Record? {
  claim if result is not none {
    bytes.size == record_size and shortfall_of(bytes, shortfall_at) == stored_shortfall(bytes)
  }

  if bytes.size != record_size or bytes[0] != format { return none }
  if bytes.load_le16(shortfall_at) != shortfall(bytes) { return none }
  if bytes.load_le32(crc_at) != crc32(bytes[..crc_at]) { return none }

  (newest, unreported) = try slots_of(bytes[1])
  var state = State { newest, unreported }
  if bytes[2] != absent {
    state.a = Entry { image: bytes.load_le64(8), standing: try standing_of(bytes[2]) }
  }

  if bytes[3] != absent {
    state.b = Entry { image: bytes.load_le64(16), standing: try standing_of(bytes[3]) }
  }

  if bytes[40] != absent {
    (size, received) = (bytes.load_le32(32), bytes.load_le32(36))
    if received > size { return none }
    slot = try slot_of(bytes[40])
    state.download = Download { slot, image: bytes.load_le64(24), size, received }
  }

  (later, earlier) = try failures_of(bytes[41])
  remembered = [remembered_at(bytes, 42, later), remembered_at(bytes, 50, earlier)]
  if not are_apart(state.a, state.b, remembered) { return none }
  state.remembered = remembered

  Record { sequence: bytes.load_le32(4), state }
}

// Returns how far the bytes before the stored shortfall are below 0xff, in total.
//
// A write or an erase that's cut short leaves bits at 1 that the record has at 0. That can only
// lower the shortfall of the bytes, and only raise the one that's stored, so they never agree. The
// CRC catches other damage, but could pass a torn record by chance.
fn shortfall(bytes: [u8]) -> Int {
  require bytes.size == record_size
  claim result == shortfall_of(bytes, shortfall_at)

  var total = 0
  for at in 0..shortfall_at { total += 255 - bytes[at] }

  total
}

// This is the usual CRC-32. The one in std would add over 30 KB to a bootloader.
fn crc32(bytes: [u8]) -> u32 {
  var register: u32 = 0xffff_ffff
  for byte in bytes {
    register = (register >> 8) ^ crc_table[u8.wrap(register) ^ byte]
  }

  ~register
}

const crc_table = build_crc_table()

fn build_crc_table() -> [u32; 256] {
  var entries = [u32(0); 256]
  for byte in 0..256 {
    var register = u32(byte)
    for _ in 0..8 {
      register = if (register & 1) == 1 { (register >> 1) ^ 0xedb8_8320 } else { register >> 1 }
    }

    entries[byte] = register
  }

  entries
}

// The code for a slot that has no entry, for no download, and for no unreported slot.
const absent = 0

fn slot_code(slot: Slot) -> u8 {
  if slot == :a { 1 } else { 2 }
}

table slot_of(code: u8) -> Slot? {
  1    => :a
  2    => :b
  else => none
}

fn slots_code(newest: Slot, unreported: Slot?) -> u8 {
  claim slots_of(result) == (newest, unreported)

  slot_code(newest) + 16 * if unreported is some(slot) { slot_code(slot) } else { absent }
}

fn slots_of(code: u8) -> (Slot, Slot?)? {
  newest = try slot_of(code % 16)
  if code / 16 == absent { (newest, none) } else { (newest, try slot_of(code / 16)) }
}

const untried_code = 16

fn standing_code(standing: Standing) -> u8 {
  claim result != absent and standing_of(result) == standing

  match standing {
    :proven(crashes) => 1 + 4 * crashes
    :abandoned(:silent) => 2
    :abandoned(:unhealthy) => 3
    :on_trial(trial) => untried_code + trial.tries + 8 * trial.given_back
  }
}

fn standing_of(code: u8) -> Standing? {
  match code {
    1 | 5 | 9 | 13 => :proven(code / 4)
    2 => :abandoned(:silent)
    3 => :abandoned(:unhealthy)
    else => {
      counts = try code.checked_sub(untried_code)
      :on_trial(Trial { tries: try Tries.of(counts % 8), given_back: try GivenBack.of(counts / 8) })
    }
  }
}

fn remembered_at(bytes: [u8], at: Size, failure: Failure?) -> Remembered? {
  require at + 8 <= bytes.size

  Remembered { image: bytes.load_le64(at), failure: try failure }
}

fn failures_code(later: Failure?, earlier: Failure?) -> u8 {
  claim failures_of(result) == (later, earlier)

  failure_code(later) + 16 * failure_code(earlier)
}

fn failures_of(code: u8) -> (Failure?, Failure?)? {
  (try failure_codes.get(code % 16), try failure_codes.get(code / 16))
}

const failure_codes: [Failure?; 3] = [none, :silent, :unhealthy]

table failure_code(failure: Failure?) -> u8 {
  none             => 0
  some(:silent)    => 1
  some(:unhealthy) => 2
}
