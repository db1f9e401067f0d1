fn slot_at(sector: Int) -> Slot {
  Span { start: sector * sector_size, end: (sector + 1) * sector_size }
}

// Sectors 1 to 3 are slots.
fn store_with_slots() -> Store {
  var store = Store(SimulatedDisk(16 * sector_size))
  _ = store.take_low(3 * sector_size)
  store
}

fn put(edit store: Store, frame: Int, bytes: [u8]) -> Contents {
  contents = prepare(edit store, sector_size, bytes)
  fill(edit store.disk, slot_at(frame), frame, contents, bytes)
  contents
}

fn get(edit store: Store, sector: Int, frame: Int) -> List<u8> {
  var found = List<Span>()
  scan(edit store, slot_at(sector), frame, Span { start: 0, end: 9999 }, edit found)
  store.disk.fetch(found)
}

const room = sector_size - header_size

test "a frame that's a byte too large goes elsewhere, and its neighbors are untouched" {
  size = each(0, 1, room, room + 1, 5 * room)
  bytes = List.filled(size, u8(0xff))
  var store = store_with_slots()
  _ = put(edit store, 1, "before")
  _ = put(edit store, 3, "after")
  expect (put(edit store, 2, bytes) is :inside(_)) == (size <= room)
  expect get(edit store, 1, 1) == "before".bytes and get(edit store, 3, 3) == "after".bytes
  expect get(edit store, 2, 2) == bytes
}

test "a frame reads back from the slot that it was moved to" {
  bytes = List.filled(each(room, room + 1), u8(9))
  var store = store_with_slots()
  _ = put(edit store, 1, bytes)
  move(edit store.disk, slot_at(1), slot_at(3), 1)
  expect get(edit store, 3, 1) == bytes
  expect try_contents_of(edit store.disk, slot_at(3), 3) is none
}

test "reading short frames from neighboring slots takes one seek" {
  var store = store_with_slots()
  for frame in 1..=3 { _ = put(edit store, frame, "short") }
  store.disk.reset_activity()
  for frame in 1..=3 { _ = get(edit store, frame, frame) }
  expect store.disk.activity.seeks == 1
}

test "a frame fits the slot that's made for its size, and no smaller one" (size: u32) {
  expect fits(size, size_for(size)) and not fits(size, size_for(size) - sector_size)
}
