// Reads and writes the slot of one frame.
//
// A frame's size is kept in its slot, and not in the directory, which would otherwise grow with
// every frame. The numbers are little-endian:
//
//   8 bytes   the frame's number
//   8 bytes   its size
//   8 bytes   0 if the frame follows, or else the address of the chain that holds it
//   the rest  the frame, and then unused bytes

import ./chains { Chain }
import ./disk { SimulatedDisk }
import ./spans { Span }
import ./store { NoSpace, Store, sector_size }

const header_size = 24

pub type Slot = Span where it.size() >= sector_size

pub type Contents = inside(Size) | elsewhere(Chain)

pub fn Contents.size(self) -> Size {
  match self {
    :inside(size) => size
    :elsewhere(chain) => chain.size
  }
}

// Frees whatever lies outside the slot.
pub fn Contents.release(self, edit store: Store) {
  if self is :elsewhere(chain) { chain.release(edit store) }
}

// The smallest slot that holds a frame of this size.
pub fn size_for(frame_size: Int) -> Int { (header_size + frame_size).round_up(sector_size) }

// The first half of a write, and the half that can fail. It stores the frame elsewhere if it's too
// large for a slot of this size.
pub fn prepare(edit store: Store, slot_size: Int, bytes: [u8]) -> Contents fails NoSpace {
  claim if header_size + bytes.size <= slot_size {
    succeeds and result is :inside(size) and size == bytes.size
  } else {
    fails or (result is :elsewhere(chain) and chain.size == bytes.size)
  }

  if header_size + bytes.size <= slot_size {
    :inside(bytes.size)
  } else {
    :elsewhere(chains.write(edit store, bytes))
  }
}

// The second half of a write, which takes what `prepare` returned for the same bytes.
pub fn fill(edit disk: SimulatedDisk, slot: Slot, frame: Int, contents: Contents, bytes: [u8]) {
  require contents is :elsewhere(_) or header_size + bytes.size <= slot.size()

  // Nothing spills into a neighbor.
  claim before SimulatedDisk.write_both(_, at, first, second) {
    slot.start <= at and at + first.size + second.size <= slot.end
  }

  var header = [u8(0); header_size]
  header.store_le64(0, u64(frame))
  header.store_le64(8, u64(contents.size()))
  if contents is :elsewhere(chain) { header.store_le64(16, u64(chain.start)) }
  disk.write_both(slot.start, header, if contents is :inside(_) { bytes } else { [] })
}

// Reads the header of a slot that has been filled with this frame.
pub fn contents_of(edit disk: SimulatedDisk, slot: Slot, frame: Int) -> Contents {
  try_contents_of(edit disk, slot, frame) else panic("a frame that's present has a sound header")
}

// Returns none if the header is another frame's, or is impossible.
pub fn try_contents_of(edit disk: SimulatedDisk, slot: Slot, frame: Int) -> Contents? {
  scanned = disk.scan(slot.start, header_size)
  disk.lend([scanned], header => parse_header(header, slot, frame))
}

fn parse_header(header: [u8], slot: Slot, frame: Int) -> Contents? {
  if header.le_i64(0) != frame { return none }
  size = try Size.of(try header.le_i64(8))
  start = try header.le_i64(16)
  if start != 0 { return :elsewhere(Chain { start, size }) }
  if header_size + size <= slot.size() { :inside(size) } else { none }
}

// Scans the part of the frame that lies in `wanted`, and appends where it is to `found`.
pub fn scan(edit store: Store, slot: Slot, frame: Int, wanted: Span, edit found: List<Span>) {
  match contents_of(edit store.disk, slot, frame) {
    :elsewhere(chain) => chain.scan(edit store, wanted, edit found)
    :inside(size) => {
      from = min(wanted.start, size)
      to = min(wanted.end, size)
      found.push(store.disk.scan(slot.start + header_size + from, to - from))

      // This leaves the head at the next frame, so that playing needs no seek.
      if to == size { store.disk.pass_to(slot.end) }
    }
  }
}

// Moves a frame to another slot of the same size. One that's stored elsewhere stays there.
pub fn move(edit disk: SimulatedDisk, from: Slot, to: Slot, frame: Int) {
  // Nothing spills into a neighbor.
  claim before SimulatedDisk.move(_, moved, at) { at == to.start and moved.size() <= to.size() }

  size = if contents_of(edit disk, from, frame) is :inside(inside) { inside } else { 0 }
  if header_size + size > to.size() { panic("a frame fits in another slot of the same size") }
  _ = disk.scan(from.start + header_size, size)
  disk.move(Span { start: from.start, end: from.start + header_size + size }, to.start)
}
