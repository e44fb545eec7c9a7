// Why a power cut loses nothing.

part of journal

spec fn cell_of(bytes: [u8], cell: Int) -> [u8] {
  require 0 <= cell < bytes.size / 64

  bytes[cell * 64..cell * 64 + 64]
}

// Whether `newest` is the first of the readable records that have the highest sequence, among the
// first `count` cells.
spec fn is_newest(newest: Found?, bytes: [u8], count: Int) -> Bool {
  require 0 <= count <= bytes.size / 64

  found = newest else return every cell in 0..count { decode(cell_of(bytes, cell)) is none }
  found.cell < count
    and decode(cell_of(bytes, found.cell)) == found.record
    and every cell in 0..count {
      if decode(cell_of(bytes, cell)) is some(other) {
        other.sequence < found.record.sequence
          or (other.sequence == found.record.sequence and cell >= found.cell)
      }
    }
}

// Whether less than a sector's worth of sequence numbers is left.
pub spec fn Journal.is_worn_out(self) -> Bool {
  @newest is some(found) and found.record.sequence + @bytes.size / 128 > 0xffff_ffff
}

spec fn erases(write: Write, journal_size: Int, cell: Int) -> Bool {
  write.erase_first and write.offset <= cell * 64 < write.offset + journal_size / 2
}

// Whether flash can hold `after` at some moment of making `write` on `before`, or once it's done.
// Any of the bits that it changes may have changed so far, in any order.
pub spec fn is_under_way(write: Write, before: [u8], after: [u8]) -> Bool {
  after.size == before.size and every cell in 0..before.size / 64 {
    cell_of(after, cell) == cell_of(before, cell)
      or (erases(write, before.size, cell)
        and is_raised(cell_of(after, cell), cell_of(before, cell)))
      or (cell * 64 == write.offset and is_raised(cell_of(after, cell), write.bytes))
  }
}

pub spec fn is_written(write: Write, bytes: [u8]) -> Bool {
  write.offset % 64 == 0
    and write.offset + 64 <= bytes.size
    and cell_of(bytes, write.offset / 64) == write.bytes[..]
}

// Blank flash is tidy, and stays so unless something other than a power cut damages it.
pub spec fn is_all_tidy(bytes: [u8]) -> Bool {
  every cell in 0..bytes.size / 64 { is_tidy(cell_of(bytes, cell)) }
}

// Whether `write` adds a record with `state`, in a way that's safe on this flash.
spec fn is_safe(write: Write, bytes: [u8], newest: Found?, state: State) -> Bool {
  added = decode(write.bytes) else return false
  added.state == state
    and is_tidy(write.bytes)
    and write.offset % 64 == 0
    and write.offset + 64 <= bytes.size
    and if write.erase_first {
      write.offset == 0 or write.offset == bytes.size / 2
    } else {
      every byte in cell_of(bytes, write.offset / 64) { byte == 0xff }
    }
    and if newest is some(found) {
      added.sequence > found.record.sequence
        and write.offset != found.cell * 64
        and not erases(write, bytes.size, found.cell)
    }
}

// However a write is cut, the journal has the new state if the record is whole, and otherwise the
// old one. It's still tidy, so the same goes for the next write, and for every one after that.
pub proof fn a_cut_loses_nothing(before: Journal, state: State, write: Write, after: Journal) {
  require is_all_tidy(before.bytes), before.append(state) == write
  require is_under_way(write, before.bytes, after.bytes)
  claim after.state() == if is_written(write, after.bytes) { state } else { before.state() }
  claim is_all_tidy(after.bytes)

  // No cut makes a record that wasn't there, other than the new one.
  prove every cell in 0..before.bytes.size / 64 {
    is_tidy(cell_of(after.bytes, cell))
      and (cell_of(after.bytes, cell) == cell_of(before.bytes, cell)
        or decode(cell_of(after.bytes, cell)) is none
        or (cell * 64 == write.offset and cell_of(after.bytes, cell) == write.bytes[..]))
  } by {
    if is_raised(cell_of(after.bytes, cell), cell_of(before.bytes, cell)) {
      a_torn_cell_is_never_read(cell_of(after.bytes, cell), cell_of(before.bytes, cell))
    }

    if is_raised(cell_of(after.bytes, cell), write.bytes) {
      a_torn_cell_is_never_read(cell_of(after.bytes, cell), write.bytes)
    }
  }

  // And the newest one is out of the write's reach.
  prove if before.newest is some(found) {
    cell_of(after.bytes, found.cell) == cell_of(before.bytes, found.cell)
  }
}
