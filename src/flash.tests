// NOR flash for tests. An erase sets a sector's bits, and a write can only clear bits.

import ./journal { Journal, Write }
import ./record { record_size }
import ./state { State }

pub data Flash { bytes: List<u8> }

// Where the power fails. The bits in the mask hadn't changed yet, and it repeats for an erase.
pub type Cut = in_erase([u8; record_size]) | in_write([u8; record_size])

pub fn Flash.new(sector_cells: Size = 2) -> Flash {
  Flash { bytes: List.filled(2 * sector_cells * record_size, u8(0xff)) }
}

pub fn Flash.journal(self) -> Journal { Journal.of(@bytes) else panic("a bad size") }

pub fn Flash.save(edit self, state: State, cut: Cut? = none) {
  write = @journal().append(state) else panic("no sequence number is left")
  @apply(write, cut)
}

// Makes the write that a call returned, if it returned one.
pub fn Flash.apply(edit self, planned: Write?, cut: Cut? = none) {
  write = planned else return
  if write.erase_first {
    sector_size = @bytes.size / 2
    if write.offset % sector_size != 0 { panic("an erase has to start at a sector") }
    for at in 0..sector_size {
      unchanged = if cut is some(:in_erase(mask)) { mask[at % record_size] } else { 0 }
      @bytes[write.offset + at] |= ~unchanged
    }
  }

  if cut is some(:in_erase(_)) { return }
  for at, byte in write.bytes {
    if @bytes[write.offset + at] != 0xff { panic("wrote over flash that wasn't blank") }
    unchanged = if cut is some(:in_write(mask)) { mask[at] } else { 0 }
    @bytes[write.offset + at] = byte | unchanged
  }
}
