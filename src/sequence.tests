import ./disk { SimulatedDisk }
import ./store { sector_size }

fn store_of(sectors: Int) -> Store { Store(SimulatedDisk((1 + sectors) * sector_size)) }

fn frame_of(size: Int) -> List<u8> { List.filled_by(size, i => u8((size + i) % 251)) }

fn Sequence.bytes_of(self, edit store: Store, frame: Int) -> List<u8> {
  @read(edit store, frame, Span { start: 0, end: 1 << 20 })
}

test "a frame goes out of its slot and back as its size changes" {
  var store = store_of(20), sequence = Sequence(100)
  sequence.write(edit store, 7, frame_of(1000))
  expect sequence.totals
    == Totals { frames: 1, bytes: 1000, elsewhere: 1, slot_bytes: sector_size, chain_bytes: 1536 }
  expect sequence.bytes_of(edit store, 7) == frame_of(1000)

  sequence.write(edit store, 7, frame_of(10))
  expect sequence.totals == Totals { frames: 1, bytes: 10, elsewhere: 0, slot_bytes: sector_size }
  expect sequence.bytes_of(edit store, 7) == frame_of(10)
  expect store.free_bytes == 19 * sector_size
}

test "a removed frame gets the same slot when it's rendered again" {
  var store = store_of(20), sequence = Sequence(100)
  for frame in 1..=3 { sequence.write(edit store, frame, "take 1") }
  slot = sequence.slot(2)
  sequence.remove(edit store, 2)
  expect sequence.frames.runs == [single(1), single(3)]

  sequence.write(edit store, 2, "take 2")
  expect sequence.slot(2) == slot
}

test "a large frame that gets no slot gives back the space that it took elsewhere" {
  var store = store_of(2), sequence = Sequence(100)
  expect sequence.write(edit store, 1, frame_of(1000)) fails NoSpace {}
  expect sequence.frames.is_empty() and store.free_bytes == 2 * sector_size
}

test "releasing a sequence frees its slots and what's stored elsewhere" {
  var store = store_of(20), sequence = Sequence(100)
  for frame in [5, 1, 3] { sequence.write(edit store, frame, frame_of(200 * frame)) }
  sequence.release(edit store)
  expect store.free.runs == store_of(20).free.runs
}

test "renumbered frames stay in their slots, and only the slots without an index go" {
  var store = store_of(20), sequence = Sequence(10)
  for frame in 1..=7 { sequence.write(edit store, frame, frame_of(100 * frame)) }
  for frame in [1, 2, 4, 6, 7] { sequence.remove(edit store, frame) }
  before = (sequence.slot(3), sequence.slot(5), sequence.totals)

  (offset, empty_slots) = each((-3, 3), (-2, 4), (1, 5), (4, 3))
  sequence.reindex(edit store, Numbering {}.shift_by(offset, 10))
  expect sequence.frames.runs == [single(3 + offset), single(5 + offset)]
  expect (sequence.slot(3 + offset), sequence.slot(5 + offset), sequence.totals) == before
  for frame in [3, 5] {
    expect sequence.bytes_of(edit store, frame + offset) == frame_of(100 * frame)
  }

  expect store.spare_bytes == empty_slots * sector_size

  sequence.release(edit store)
  expect store.free.runs == store_of(20).free.runs
}
