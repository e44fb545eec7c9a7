import ./flash { Cut, Flash }
import ./state { Entry }

fn numbered(n: Int) -> State { State { a: Entry { image: u64(n), standing: :proven(0) } } }

const half_done = [u8(0x0f); record_size]

test "a journal is two sectors of whole records" (size: u16) {
  bytes = List.filled(Int(size), u8(0xff))
  expect (Journal.of(bytes) is not none) == (size >= 128 and size % 128 == 0)
}

test "blank flash or rubbish knows nothing, and is erased before it's used" (rubbish: [u8; 256]) {
  var flash = Flash { bytes: each(List.filled(256, u8(0xff)), copy rubbish[..]) }
  expect flash.journal().state() == State {}
  expect flash.journal().append(numbered(1)) is some(Write { offset: 0, erase_first: true, .. })
  flash.save(numbered(1))
  expect flash.journal().state() == numbered(1)
}

test "the sectors take turns, and each is erased once a turn" {
  var flash = Flash(3)
  for n in 0..20 {
    write = flash.journal().append(numbered(n)) else panic("no write")
    expect write.offset == n % 6 * 64 and write.erase_first == (n % 3 == 0)
    flash.apply(write)
    expect flash.journal().state() == numbered(n)
  }
}

type SectorCells = Int where 1 <= it <= 4

test "a cut leaves the old state or the new one" (cells: SectorCells, steps: List<(State, Cut?)>) {
  var flash = Flash(cells), known = State {}
  for (state, cut) in steps {
    flash.save(state, cut)
    found = flash.journal().state()
    expect found == state or (cut is not none and found == known)
    known = found
  }
}

test "cuts can fill the journal many times over without losing its one record" {
  var flash = Flash(3)
  flash.save(numbered(1))
  for n in 0..40 {
    flash.save(numbered(2), if n % 4 == 3 { :in_erase(half_done) } else { :in_write(half_done) })
    expect flash.journal().state() == numbered(1)
  }

  flash.save(numbered(3))
  expect flash.journal().state() == numbered(3)
}

test "a weak record that becomes readable doesn't replace a later one" {
  var flash = Flash(3)
  for n in 0..each(1, 2, 4, 5) { flash.save(numbered(n)) }
  weak = flash.journal().append(numbered(50)) else panic("no write")
  flash.apply(weak, :in_write(half_done))
  flash.save(numbered(60))
  flash.bytes[weak.offset..weak.offset + record_size].copy_from(weak.bytes)
  expect flash.journal().state() == numbered(60)
}

test "if the newest record decays, the one before it counts" {
  var flash = Flash(2)
  for n in 1..=3 { flash.save(numbered(n)) }
  flash.bytes[2 * record_size + 9] ^= 4
  expect flash.journal().state() == numbered(2)
}

test "the sequence never wraps" {
  var flash = Flash(2)
  flash.bytes[..record_size].copy_from(encode(Record { sequence: 0xffff_fffe, state: numbered(1) }))
  flash.save(numbered(2))
  expect flash.journal().append(numbered(3)) is none
  expect flash.journal().state() == numbered(2)
}
