import codec
import crc

const sample = Record {
  sequence: 0x0102_0304,
  state: State {
    a: Entry { image: 0xa1a2_a3a4_a5a6_a7a8, standing: :proven(0) },
    b: Entry { image: 0xb1b2_b3b4_b5b6_b7b8, standing: :on_trial(Trial { tries: 2 }) },
    newest: :b,
    download: Download { slot: :b, image: 0xc1c2_c3c4_c5c6_c7c8, size: 0x9000, received: 0x1000 },
  },
}

// Pumps in the field hold these bytes, so the layout mustn't change by accident.
test "a record has the documented layout" {
  bytes = encode(sample)
  expect codec.hex(bytes[..32])
    == "0102011204030201a8a7a6a5a4a3a2a1b8b7b6b5b4b3b2b1c8c7c6c5c4c3c2c1"
  expect codec.hex(bytes[32..])
    == "0090000000100000020000000000000000000000000000000000a09bb0989129"
}

const remembering = Record {
  ..sample,
  state: State {
    ..sample.state,
    remembered: [
      Remembered { image: 0xd1d2_d3d4_d5d6_d7d8, failure: :silent },
      Remembered { image: 0xe1e2_e3e4_e5e6_e7e8, failure: :unhealthy },
    ],
  },
}

test "remembered images go in the bytes that used to be zeros" {
  bytes = encode(remembering)
  expect bytes[..41] == encode(sample)[..41]
  expect codec.hex(bytes[41..crc_at]) == "21d8d7d6d5d4d3d2d1e8e7e6e5e4e3e2e1"
}

test "the unreported slot and the tries given back share bytes with older fields" {
  b = Entry {
    image: 0xb1b2_b3b4_b5b6_b7b8,
    standing: :on_trial(Trial { tries: 5, given_back: 20 }),
  }

  bytes = encode(Record { ..sample, state: State { ..sample.state, b, unreported: :b } })
  expect codec.hex(bytes[..4]) == "012201b5"
  expect bytes[4..crc_at] == encode(sample)[4..crc_at]
}

test "crashes go in the byte that says that firmware is proven" {
  (crashes, code) = each((u8(1), 5), (2, 9), (3, 13))
  state = State { a: Entry { image: 1, standing: :proven(crashes) } }
  expect encode(Record { sequence: 0, state })[2] == code
}

test "a record reads back as it was written" (record: Record) {
  expect decode(encode(record)) == record
}

test "blank, zeroed or missing bytes aren't a record" {
  expect decode([each(u8(0), 0xff); record_size]) is none
  expect decode(encode(sample)[..each(0..record_size)]) is none
}

test "a record with unwritten bits isn't read" (record: Record, unwritten: [u8; record_size]) {
  var bytes = encode(record)
  for at in 0..record_size { bytes[at] |= unwritten[at] }
  expect bytes == encode(record) or decode(bytes) is none
}

test "a record with one or two flipped bits isn't read" {
  whole = encode(sample)
  for first in 0..record_size * 8 {
    for second in first..record_size * 8 {
      var bytes = copy whole
      bytes[first / 8] ^= u8(1 << (first % 8))
      if second != first { bytes[second / 8] ^= u8(1 << (second % 8)) }
      expect decode(bytes) is none
    }
  }
}

// Returns the record with some bytes changed, and checksums to match.
fn forged(record: Record, at: Size, changed: [u8]) -> [u8; record_size] {
  var bytes = encode(record)
  bytes[at..at + changed.size].copy_from(changed)
  bytes.store_le32(crc_at, crc32(bytes[..crc_at]))
  bytes.store_le16(shortfall_at, u16(shortfall(bytes)))
  bytes
}

test "a record with good checksums and a meaningless field isn't read" {
  (at, value) =
    each((0, 2), (1, 0), (1, 3), (2, 4), (3, 15), (3, 22), (39, 1), (40, 3), (41, 0x03), (41, 0x30))

  expect decode(forged(sample, at, [u8(value)])) is none
}

test "a record with a third unreported slot, or 21 tries given back, isn't read" {
  (at, value) = each((1, 0x31), (1, 0x10), (3, 16 + 8 * 21))
  expect decode(forged(sample, at, [u8(value)])) is none
}

test "a record that remembers an image twice, or one that has an entry, isn't read" {
  (from, to) = each((8, 42), (16, 42), (8, 50), (16, 50), (42, 50))
  expect decode(forged(remembering, to, encode(remembering)[from..from + 8])) is none
}

test "the CRC is the standard one" (bytes: [u8]) { expect crc32(bytes) == crc.crc32(0, bytes) }
