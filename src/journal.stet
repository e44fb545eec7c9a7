// The journal is two flash sectors of the same size, each a row of cells that hold one record.
//
// Only the newest record counts. Records are added to one sector until it's full, and then the
// other is erased and takes over. So no write or erase ever touches the newest record.

must not panic

part proofs/journal

import ./record {
  Record, a_torn_cell_is_never_read, decode, encode, is_raised, is_tidy, record_size,
}
import ./state { State }

pub type Journal { bytes: [u8], newest: Found? } where is_journal_size(bytes.size)
  claim is_newest(@newest, @bytes, @bytes.size / 64)

// What the caller has to do to the flash to add a record.
pub data Write {
  // Where the record goes, in bytes from the start of the journal.
  offset: Size,
  // Whether to erase the sector that starts at `offset` first.
  erase_first: Bool,
  bytes: [u8; record_size],
}

data Found { cell: Size, record: Record }

fn is_journal_size(size: Int) -> Bool { size > 0 and size % (2 * record_size) == 0 }

// Returns none if the bytes can't be two sectors of whole cells.
pub fn Journal.of(bytes: [u8]) -> Journal? {
  if is_journal_size(bytes.size) { Journal { bytes, newest: find_newest(bytes) } } else { none }
}

// Returns what's known, which is nothing if no record can be read.
pub fn Journal.state(self) -> State {
  if @newest is some(found) { found.record.state } else { State {} }
}

// Plans the write that makes `state` the journal's. Returns none if the sequence numbers have run
// out, which takes far more erases than flash survives.
pub fn Journal.append(self, state: State) -> Write? {
  claim if result is some(write) { is_safe(write, @bytes, @newest, state) }
  claim if result is none { @is_worn_out() }

  // The numbers start low, and a record uses up a sector's worth at most.
  claim if result is some(write) and decode(write.bytes) is some(added) {
    added.sequence <= (@newest?.record.sequence else 0) + @bytes.size / 128
  }

  newest = @newest else return write_at(0, true, Record { sequence: 0, state })

  cells = cell_count(@bytes)
  sector_end = if newest.cell < cells / 2 { cells / 2 } else { cells }
  cell = first_blank(@bytes, newest.cell + 1, sector_end)

  // A cell that's skipped uses up a number. It may hold a weakly written record, which mustn't tie
  // with this one if it becomes readable later.
  sequence = try u32.of(Int(newest.record.sequence) + (cell - newest.cell))

  // The other sector is erased even if it looks blank, since an erase that was cut short can too.
  write_at(if cell == cells { 0 } else { cell }, cell == sector_end, Record { sequence, state })
}

fn write_at(cell: Size, erase_first: Bool, record: Record) -> Write {
  require cell <= (1 << 56) / record_size

  Write { offset: cell * record_size, erase_first, bytes: encode(record) }
}

fn find_newest(bytes: [u8]) -> Found? {
  claim is_newest(result, bytes, bytes.size / 64)

  var newest: Found? = none
  for cell in 0..cell_count(bytes) {
    record = decode(cell_bytes(bytes, cell)) else continue
    if newest is some(found) and found.record.sequence >= record.sequence { continue }
    newest = Found { cell, record }
  }

  newest
}

// Returns `end` if no cell before it is blank.
fn first_blank(bytes: [u8], start: Size, end: Size) -> Size {
  require start <= end <= cell_count(bytes)
  claim start <= result <= end
  claim result == end or every byte in cell_of(bytes, result) { byte == 0xff }

  for cell in start..end {
    if cell_bytes(bytes, cell).all(byte => byte == 0xff) { return cell }
  }

  end
}

fn cell_bytes(bytes: [u8], cell: Size) -> [u8] {
  require cell < cell_count(bytes)
  claim result == cell_of(bytes, cell)

  bytes[cell * record_size..(cell + 1) * record_size]
}

fn cell_count(bytes: [u8]) -> Size { bytes.size / record_size }
