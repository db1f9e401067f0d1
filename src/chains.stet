// Stores the contents of an ordinary file, or of a frame that's too large for its slot.
//
// They're kept in one piece if any gap is large enough, and otherwise in a chain of pieces. Each
// piece is a whole number of sectors, and its numbers are little-endian:
//
//   8 bytes   the size of this piece
//   8 bytes   the address of the next piece, or 0
//   the rest  contents

import ./spans { Span }
import ./store { NoSpace, Store, sector_size }

const link_size = 16

// `size` counts only the contents. A chain of size 0 has no pieces, and starts at 0.
pub data Chain { start: Int, size: Size }

// If it fails, it has taken no space.
pub fn write(edit store: Store, bytes: [u8]) -> Chain fails NoSpace {
  if bytes.is_empty() { return Chain { start: 0, size: 0 } }

  pieces = take_pieces(edit store, bytes.size)
  var done = 0
  for index, piece in pieces {
    var link = [u8(0); link_size]
    link.store_le64(0, u64(piece.size()))
    link.store_le64(8, u64(pieces.get(index + 1)?.start else 0))
    part = bytes[done..min(bytes.size, done + piece.size() - link_size)]
    store.disk.write_both(piece.start, link, part)
    done += part.size
  }

  Chain { start: pieces[0].start, size: bytes.size }
}

// Returns the part of the contents that lies in `wanted`.
pub fn Chain.read(self, edit store: Store, wanted: Span) -> List<u8> {
  var found = List<Span>()
  @scan(edit store, wanted, edit found)
  store.disk.fetch(found)
}

// Scans the part of the contents that lies in `wanted`, and appends where it is to `found`.
pub fn Chain.scan(self, edit store: Store, wanted: Span, edit found: List<Span>) {
  end = min(wanted.end, @size)
  var at = @start, passed = 0
  while passed < end {
    link = read_link(edit store, at)
    room = link.size - link_size
    from = max(wanted.start, passed)
    to = min(end, passed + room)
    if from < to {
      found.push(store.disk.scan(at + link_size + from - passed, to - from))
    }

    passed += room
    at = link.next
  }
}

pub fn Chain.release(self, edit store: Store) {
  var at = @start
  while at != 0 {
    link = read_link(edit store, at)
    store.release(Span { start: at, end: at + link.size })
    at = link.next
  }
}

// Takes the space of a chain that was found on a disk. Returns false if the chain is unsound, or
// any of its space is taken already, which it is if the chain loops.
pub fn Chain.adopt(self, edit store: Store) -> Bool {
  var at = @start, room = 0
  while at != 0 {
    if not store.is_whole_sectors(at, sector_size) { return false }
    link = read_link(edit store, at)
    if not store.try_adopt(at, link.size) { return false }
    room += link.size - link_size
    at = link.next
  }

  @size <= room
}

data Link { size: Int, next: Int }

fn read_link(edit store: Store, at: Int) -> Link {
  link = store.disk.scan(at, link_size)
  store.disk.lend([link], bytes => Link {
    size: Int.wrap(bytes.load_le64(0)),
    next: Int.wrap(bytes.load_le64(8)),
  })
}

fn piece_size(contents: Int) -> Int { (link_size + contents).round_up(sector_size) }

fn take_pieces(edit store: Store, size: Int) -> List<Span> fails NoSpace {
  if store.take_high(piece_size(size)) is some(piece) { return [piece] }

  // The largest gaps make the fewest pieces.
  var pieces = List<Span>(), left = size
  for gap in store.free.runs.sorted_by(gap => -gap.size()) {
    piece = Span { start: max(gap.start, gap.end - piece_size(left)), end: gap.end }
    pieces.push(piece)
    left -= piece.size() - link_size
    if left <= 0 { break }
  }

  if left > 0 { fail NoSpace {} }
  for piece in pieces {
    if not store.try_take(piece) { panic("each piece was cut from a gap of its own") }
  }

  pieces
}
