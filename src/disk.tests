import random

fn SimulatedDisk.bytes_at(edit self, at: Int, count: Int) -> List<u8> {
  var out = List<u8>()
  @read(at, count, edit out)
  out
}

test "only an access that starts away from the head is a seek" {
  var disk = SimulatedDisk(1000)
  disk.write(0, "abcd")
  disk.write(4, "ef")
  expect disk.activity.seeks == 0

  expect disk.bytes_at(1, 2) == "bc".bytes
  disk.pass_to(5)
  expect disk.bytes_at(5, 2) == ['f', 0]
  expect disk.activity == Activity { seeks: 1, bytes_read: 4, bytes_written: 6, bytes_passed: 2 }
}

const page_size = 16 << 10

test "a huge disk uses memory only for what it holds" {
  var disk = SimulatedDisk(1 << 50)
  disk.write(0, List.filled(3 * page_size, u8(7)))
  disk.write(disk.size - 1, "z")
  expect disk.arena.held == 3 * page_size + 1

  disk.discard(Span { start: 1, end: 3 * page_size - 1 })
  expect disk.arena.held == 3
  disk.discard(Span { start: 1, end: disk.size })
  expect disk.arena.held == 1 and disk.bytes_at(0, 2) == [7, 0]
}

// An address on a page's edge, or just beside it.
data Near { page: Int, step: Int } where 1 <= page <= 4, -1 <= step <= 1

fn Near.address(self) -> Int { @page * page_size + @step }

type Writes = List<(Near, Near, u8)> where it.size <= 6

test "a disk agrees with a list of bytes" (writes: Writes) {
  var disk = SimulatedDisk(5 * page_size), model = List.filled(5 * page_size, u8(0))
  for (a, b, seed) in writes {
    at = min(a.address(), b.address())
    bytes = List.filled_by((a.address() - b.address()).abs(), i => u8((i + seed) % 251))
    disk.write(at, bytes)
    model[at..at + bytes.size].copy_from(bytes)
    expect disk.bytes_at(at, bytes.size) == bytes
  }

  expect disk.bytes_at(0, disk.size) == model
  for (a, b, _) in writes {
    span = disk.scan(min(a.address(), b.address()), (a.address() - b.address()).abs())
    expect disk.lend([span], bytes => bytes == model[span.start..span.end])
    expect disk.lend([span, span], bytes => bytes == model[span.start..span.end].repeat(2))
  }
}

type Stretch = Int where 0 <= it <= 20

test "a move is the same as a read, a write and a discard" (
  writes: List<(Stretch, Stretch)>,
  from: Stretch,
  to: Stretch,
  count: Stretch,
) {
  var disk = SimulatedDisk(100)
  for index, (at, size) in writes { disk.write(4 * at, List.filled(size, u8(1 + index % 255))) }

  var plain = copy disk
  bytes = plain.bytes_at(from, count)
  plain.write(50 + to, bytes)
  plain.discard(Span { start: from, end: from + count })

  scanned = disk.scan(from, count)
  disk.move(scanned, 50 + to)
  expect disk.bytes_at(0, 100) == plain.bytes_at(0, 100)
  expect disk.activity == plain.activity
}

test "a patch is the same as a write" (
  writes: List<(Stretch, Stretch)>,
  at: Stretch,
  count: Stretch,
) {
  var disk = SimulatedDisk(100)
  for index, (start, size) in writes {
    disk.write(start, List.filled(2 * size, u8(1 + index % 99)))
  }

  var plain = copy disk
  bytes = List.filled_by(count, i => u8(100 + i))
  plain.write(at, bytes)
  disk.patch(at, bytes)
  expect disk.head == plain.head and disk.activity == plain.activity
  expect disk.bytes_at(0, 100) == plain.bytes_at(0, 100)
}

test "a patch leaves bytes together that were written together" {
  var disk = SimulatedDisk(100)
  disk.write_both(10, "head", "body")
  disk.patch(10, "HE")
  scanned = disk.scan(10, 8)
  expect disk.peek([scanned]) == "HEadbody".bytes
}

const slot_size = 80_000
const slot_count = 24

// Mostly reads slot after slot, and now and then jumps, reads a part, or changes a slot just ahead.
test "reading ahead gives what a plain fetch does" (seed: u32) {
  var disk = SimulatedDisk(slot_count * slot_size), rng = random.new(seed)
  pixels = rng.bytes(slot_size)
  var sizes = List.filled_by(slot_count, _ => if rng.chance(0.1) { 0 } else { rng.below(70_000) })
  for index, size in sizes {
    disk.write_both(index * slot_size, "head", pixels[index..][..size])
  }

  var index = 0
  for _ in 0..60 {
    index = if rng.chance(0.03) { rng.below(slot_count) } else { (index + 1) % slot_count }
    near = (index + rng.below(3)) % slot_count
    match rng.below(40) {
      0 => disk.write_both(near * slot_size, "head", pixels[rng.below(99)..][..sizes[near]])
      1 => disk.write(near * slot_size + rng.below(9000), "scratch")
      2 => disk.discard(Span { start: near * slot_size, end: (near + 1) * slot_size })
      3 => disk.patch(near * slot_size + rng.below(9000), "patch")
      else => {}
    }

    slot = Span { start: index * slot_size, end: (index + 1) * slot_size }
    span = disk.scan(slot.start + 4, if rng.chance(0.1) { sizes[index] / 2 } else { sizes[index] })
    plain = disk.fetch([span])
    expect disk.fetch_frame(slot, [span]) == plain
  }
}
