// Reads and writes the slot of one frame, which goes by its index here.
//
// A frame's size is kept in its slot, and not in the directory, which would otherwise grow with
// every frame. The numbers are little-endian:
//
//   8 bytes   the frame's index
//   8 bytes   its size
//   8 bytes   0 if the frame follows, or else the address of the chain that holds it
//   the rest  the frame, and then unused bytes

import ./chains { Chain, Held, part_of }
import ./disk { SimulatedDisk, are_within, bytes_in, number_at }
import ./spans { Span }
import ./store { NoSpace, Store, sector_size }

const header_size = 24

pub type Slot = Span where it.size() >= sector_size

pub type Contents = inside(Size) | elsewhere(Chain)

pub fn Contents.size(self) -> Size {
  match self {
    :inside(size) => size
    :elsewhere(chain) => chain.size
  }
}

// What a slot has in it. `bytes` is empty if the frame is stored elsewhere.
pub spec data Filling { contents: Contents, bytes: List<u8> }

pub spec fn filling_for(contents: Contents, bytes: [u8]) -> Filling {
  Filling { contents, bytes: if contents is :inside(_) { bytes } else { [] } }
}

// It's none unless the slot has a sound header for this frame.
pub spec fn filling_of(image: [u8], slot: Span, frame: Int) -> Filling? {
  opaque

  claim if result is some(filling) and filling.contents is :inside(size) {
    filling.bytes.size == size
  }

  if not slot.start + header_size <= slot.end <= image.size { return none }
  if number_at(image, slot.start) != frame { return none }
  size = number_at(image, slot.start + 8)
  start = number_at(image, slot.start + 16)
  if not 0 <= size <= Size.largest() { return none }
  if start != 0 {
    return Filling { contents: :elsewhere(Chain { start, size }), bytes: [] }
  }

  if header_size + size > slot.size() { return none }
  Filling { contents: :inside(size), bytes: image[slot.start + header_size..][..size] }
}

// The frame itself, or none if its chain isn't sound.
pub spec fn Filling.held(self, image: [u8]) -> Held? {
  match @contents {
    :inside(_) => Held { bytes: @bytes, pieces: [] }
    :elsewhere(chain) => chain.held(image)
  }
}

// Only a write to a slot can change what it has in it.
pub proof fn filling_stays(before: [u8], after: [u8], slot: Span, frame: Int) {
  claim if before.size == after.size
      and every n in slot.start..min(slot.end, before.size) { before[n] == after[n] } {
    filling_of(after, slot, frame) == filling_of(before, slot, frame)
  }
}

proof fn same_header(a: [u8], from: Int, b: [u8], to: Int) {
  require 0 <= from <= a.size - header_size, 0 <= to <= b.size - header_size
  require a[from..from + header_size] == b[to..to + header_size]
  claim number_at(a, from) == number_at(b, to)
    and number_at(a, from + 8) == number_at(b, to + 8)
    and number_at(a, from + 16) == number_at(b, to + 16)
}

// Frees whatever lies outside the slot.
pub fn Contents.release(self, edit store: Store) {
  proved require if self is :elsewhere(chain) { chain.is_in(store) }
  claim filling_for(self, []).held(old store.disk.image) is some(held)
    and (old store).adds(held.pieces, store)

  if self is :elsewhere(chain) { chain.release(edit store) }
}

pub fn fits(frame_size: Size, slot_size: Int) -> Bool { header_size + frame_size <= slot_size }

// The smallest slot that holds a frame of this size.
pub fn size_for(frame_size: Int) -> Int { (header_size + frame_size).round_up(sector_size) }

// The first half of a write, and the half that can fail. It stores the frame elsewhere if it's too
// large for a slot of this size.
pub fn prepare(edit store: Store, slot_size: Int, bytes: [u8]) -> Contents fails NoSpace {
  claim if header_size + bytes.size <= slot_size {
    succeeds and result is :inside(size) and size == bytes.size
  } else {
    fails or (result is :elsewhere(chain) and chain.size == bytes.size)
  }

  claim if succeeds {
    filling_for(result, bytes).held(store.disk.image) is some(held)
      and held.bytes == bytes
      and store.adds(held.pieces, old store)
  } else {
    store.is_like(old store)
  }

  if fits(bytes.size, slot_size) {
    :inside(bytes.size)
  } else {
    :elsewhere(chains.write(edit store, bytes))
  }
}

// The second half of a write, which takes what `prepare` returned for the same bytes.
pub fn fill(edit disk: SimulatedDisk, slot: Slot, frame: Int, contents: Contents, bytes: [u8]) {
  require contents is :elsewhere(_) or header_size + bytes.size <= slot.size()
  proved require slot.end <= disk.size and match contents {
    :inside(size) => size == bytes.size
    :elsewhere(chain) => chain.start > 0
  }

  claim filling_of(disk.image, slot, frame) == filling_for(contents, bytes)

  // Nothing spills into a neighbor.
  claim every n in 0..disk.size { slot.has(n) or disk.image[n] == (old disk.image)[n] }
  claim before SimulatedDisk.write_both(_, at, first, second) {
    slot.start <= at and at + first.size + second.size <= slot.end
  }

  var header = [u8(0); header_size]
  header.store_le64(0, u64(frame))
  header.store_le64(8, u64(contents.size()))
  if contents is :elsewhere(chain) { header.store_le64(16, u64(chain.start)) }
  disk.write_both(slot.start, header, if contents is :inside(_) { bytes } else { [] })
  proof same_header(header, 0, disk.image, slot.start)
  proof unfold filling_of(disk.image, slot, frame)
}

// Reads the header of a slot that has been filled with this frame.
pub fn contents_of(edit disk: SimulatedDisk, slot: Slot, frame: Int) -> Contents {
  try_contents_of(edit disk, slot, frame) else panic("a frame that's present has a sound header")
}

// Returns none if the header is another frame's, or is impossible.
pub fn try_contents_of(edit disk: SimulatedDisk, slot: Slot, frame: Int) -> Contents? {
  claim if slot.end <= disk.size { result == filling_of(disk.image, slot, frame)?.contents }

  proof unfold filling_of(disk.image, slot, frame)
  scanned = disk.scan(slot.start, header_size)
  proof same_header(bytes_in(disk.image, [scanned]), 0, disk.image, slot.start)
  disk.lend([scanned], header => parse_header(header, slot, frame))
}

fn parse_header(header: [u8], slot: Slot, frame: Int) -> Contents? {
  if header.le_i64(0) != frame { return none }
  size = try Size.of(try header.le_i64(8))
  start = try header.le_i64(16)
  if start != 0 { return :elsewhere(Chain { start, size }) }
  if fits(size, slot.size()) { :inside(size) } else { none }
}

// Scans the part of the frame that lies in `wanted`, and appends where it is to `found`.
pub fn scan(edit store: Store, slot: Slot, frame: Int, wanted: Span, edit found: List<Span>) {
  spec held = filling_of(old store.disk.image, slot, frame)?.held(old store.disk.image)
  proved require held is not none and found.is_empty()
  claim held is some(frame_held)
    and bytes_in(store.disk.image, found) == part_of(frame_held.bytes, wanted)
  claim are_within(found, store.disk.size)

  match contents_of(edit store.disk, slot, frame) {
    :elsewhere(chain) => chain.scan(edit store, wanted, edit found)
    :inside(size) => {
      from = min(wanted.start, size)
      to = min(wanted.end, size)
      found.push(store.disk.scan(slot.start + header_size + from, to - from))

      // This leaves the head at the next frame, so that playing needs no seek.
      if to == size { store.disk.pass_to(slot.end) }
    }
  }
}

// Moves a frame to another slot of the same size. One that's stored elsewhere stays there.
pub fn move(edit disk: SimulatedDisk, from: Slot, to: Slot, frame: Int) {
  proved require from.size() == to.size() and from.end <= disk.size and to.end <= disk.size
  claim filling_of(disk.image, to, frame) == filling_of(old disk.image, from, frame)

  // Nothing spills into a neighbor.
  claim every n in 0..disk.size {
    from.has(n) or to.has(n) or disk.image[n] == (old disk.image)[n]
  }

  claim before SimulatedDisk.move(_, moved, at) { at == to.start and moved.size() <= to.size() }

  size = if contents_of(edit disk, from, frame) is :inside(inside) { inside } else { 0 }
  if not fits(size, to.size()) { panic("a frame fits in another slot of the same size") }
  _ = disk.scan(from.start + header_size, size)
  disk.move(Span { start: from.start, end: from.start + header_size + size }, to.start)
  proof same_header(old disk.image, from.start, disk.image, to.start)
}

// Gives the frame in a slot another index.
pub fn relabel(edit disk: SimulatedDisk, slot: Slot, frame: Int) {
  claim every earlier: Int {
    if filling_of(old disk.image, slot, earlier) is some(filling) {
      filling_of(disk.image, slot, frame) == filling
    }
  }

  // Nothing spills into a neighbor.
  claim every n in 0..disk.size { slot.has(n) or disk.image[n] == (old disk.image)[n] }

  disk.patch(slot.start, u64(frame).le_bytes())
  prove number_at(disk.image, slot.start) == frame
}
