import ./disk { SimulatedDisk }

fn sample(size: Int) -> List<u8> { List.filled_by(size, i => u8(i % 251)) }

fn Chain.part(self, edit store: Store, start: Int, end: Int) -> List<u8> {
  @read(edit store, Span { start, end })
}

// Sectors 1, 3 and 4, 6, and 8 are free.
fn fragmented_store() -> Store {
  var store = Store(SimulatedDisk(9 * sector_size))
  for sector in [2, 5, 7] {
    _ = store.try_take(Span { start: sector * sector_size, end: (sector + 1) * sector_size })
  }

  store
}

const capacity = 5 * sector_size - 4 * link_size

type Offset = Int where 0 <= it <= capacity

test "any part of a chain reads back, and all its space returns" (
  size: Offset,
  start: Offset,
  count: Offset,
) {
  var store = fragmented_store()
  chain = write(edit store, sample(size))
  expect chain.part(edit store, 0, size) == sample(size)
  expect chain.part(edit store, start, start + count)
    == sample(size)[min(start, size)..min(start + count, size)]

  chain.release(edit store)
  expect store.free.runs == fragmented_store().free.runs and store.free_bytes == 5 * sector_size
}

test "a file can fill every gap, and one that's a byte larger takes nothing" {
  var store = fragmented_store()
  expect has_room(store, capacity) and not has_room(store, capacity + 1)
  expect write(edit store, sample(capacity + 1)) fails NoSpace {}
  expect store.free_bytes == 5 * sector_size

  chain = write(edit store, sample(capacity))
  expect store.free_bytes == 0 and chain.part(edit store, 0, capacity) == sample(capacity)
}

test "a file that fits in one gap is read with one seek" {
  var store = fragmented_store()
  chain = write(edit store, sample(1000))
  store.disk.reset_activity()
  _ = chain.part(edit store, 0, 1000)
  expect store.disk.activity.seeks == 1
}
