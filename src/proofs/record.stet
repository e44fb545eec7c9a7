// Why a record reads back, and why a torn one never does.

part of record

// How far the first `count` bytes are below 0xff, in total.
pub spec fn shortfall_of(bytes: [u8], count: Int) -> Int {
  require 0 <= count <= bytes.size
  claim 0 <= result <= 255 * count

  if count == 0 {
    0
  } else {
    shortfall_of(bytes, count - 1) + (255 - Int(bytes[count - 1]))
  }
}

// Whether `torn` is `whole` with some more bits set, or none. It allows for even more than that,
// since setting a bit is just one way to make a byte larger.
pub spec fn is_raised(torn: [u8], whole: [u8]) -> Bool {
  torn.size == whole.size and every at in 0..whole.size { torn[at] >= whole[at] }
}

spec fn stored_shortfall(bytes: [u8]) -> Int {
  require bytes.size == record_size

  Int(bytes[shortfall_at]) + 256 * Int(bytes[shortfall_at + 1])
}

// This holds of all that writes, erases and power cuts can leave in a cell. Rubbish may break it.
pub spec fn is_tidy(cell: [u8]) -> Bool {
  cell.size == record_size and shortfall_of(cell, shortfall_at) <= stored_shortfall(cell)
}

proof fn raising_lowers_the_shortfall(torn: [u8], whole: [u8], count: Int) {
  require is_raised(torn, whole), 0 <= count <= whole.size
  claim shortfall_of(torn, count) <= shortfall_of(whole, count)
  claim if shortfall_of(torn, count) == shortfall_of(whole, count) {
    every at in 0..count { torn[at] == whole[at] }
  }

  if count > 0 { raising_lowers_the_shortfall(torn, whole, count - 1) }
}

// A cell that's torn, by a write or an erase, is either unchanged or unreadable.
pub proof fn a_torn_cell_is_never_read(torn: [u8], whole: [u8]) {
  require is_tidy(whole), is_raised(torn, whole)
  claim is_tidy(torn)
  claim torn == whole or decode(torn) is none

  raising_lowers_the_shortfall(torn, whole, shortfall_at)
}

pub proof fn a_blank_cell_is_tidy(cell: [u8]) {
  require cell.size == record_size, every byte in cell { byte == 0xff }
  claim is_tidy(cell) and decode(cell) is none
}
