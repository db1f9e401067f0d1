// Stores the contents of an ordinary file, or of a frame that's too large for its slot.
//
// They're kept in one piece if any gap is large enough, and otherwise in a chain of pieces. Each
// piece is a whole number of sectors, and its numbers are little-endian:
//
//   8 bytes   the size of this piece
//   8 bytes   the address of the next piece, or 0
//   the rest  contents

part proofs/chains

import ./disk { are_within, bytes_in, number_at }
import ./spans { Span, are_apart, holds }
import ./store { NoSpace, Store, sector_size }

const link_size = 16

// `size` counts only the contents. A chain of size 0 has no pieces, and starts at 0.
pub data Chain { start: Int, size: Size }

// A file's contents, and the pieces of the chain that it's in, if any.
pub spec data Held { bytes: List<u8>, pieces: List<Span> }

// What the chain holds on a disk, or none if its links there aren't sound.
pub spec fn Chain.held(self, image: [u8]) -> Held? {
  opaque

  claim if result is some(held) { held.bytes.size == @size and (@size == 0 or @start > 0) }

  pieces = follow(image, @start, Int.max_value())
  contents = contents_of(image, pieces)
  if not is_linked(image, @start, pieces) or contents.size < @size { return none }
  Held { bytes: contents[..@size], pieces }
}

pub spec fn Chain.uses(self, image: [u8], n: Int) -> Bool {
  @held(image) is some(held) and holds(held.pieces, n)
}

// Its links are sound, and all of its space is taken.
pub spec fn Chain.is_in(self, store: Store) -> Bool {
  @held(store.disk.image) is some(held) and store.has_taken(held.pieces)
}

pub spec fn part_of(bytes: [u8], wanted: Span) -> [u8] {
  bytes[min(wanted.start, bytes.size)..min(wanted.end, bytes.size)]
}

// If it fails, it has taken no space.
pub fn write(edit store: Store, bytes: [u8]) -> Chain fails NoSpace {
  claim if succeeds {
    result.held(store.disk.image) is some(held)
      and held.bytes == bytes
      and store.adds(held.pieces, old store)
  } else {
    store.is_like(old store)
  }

  proof linked_is_held(Chain { start: 0, size: 0 }, store.disk.image, [])
  if bytes.is_empty() { return Chain { start: 0, size: 0 } }

  pieces = take_pieces(edit store, bytes.size)
  var done = 0
  for index, piece in pieces {
    invariant store.adds(pieces, old store)
    invariant every i in 0..index { has_link(store.disk.image, pieces, i) }
    invariant done == min(bytes.size, room_in(pieces[..index]))
    invariant bytes[..done].is_prefix_of(contents_of(store.disk.image, pieces[..index]))

    spec before = store.disk.image
    var link = [u8(0); link_size]
    link.store_le64(0, u64(piece.size()))
    link.store_le64(8, u64(pieces.get(index + 1)?.start else 0))
    part = bytes[done..min(bytes.size, done + piece.size() - link_size)]
    store.disk.write_both(piece.start, link, part)
    done += part.size
    proof contents_stay(before, store.disk.image, pieces[..index])
    prove every i in 0..index { has_link(store.disk.image, pieces, i) } by {
      link_stays(before, store.disk.image, pieces, i)
    }

    prove store.disk.image[piece.start..piece.start + 8] == link[..8]
    prove store.disk.image[piece.start + 8..piece.start + 16] == link[8..]
    prove piece.start + link_size <= piece.end
    prove number_at(store.disk.image, piece.start) == piece.size()
    prove number_at(store.disk.image, piece.start + 8) == start_of(pieces, index + 1)
  }

  proof linked_is_held(Chain { start: pieces[0].start, size: bytes.size }, store.disk.image, pieces)
  Chain { start: pieces[0].start, size: bytes.size }
}

// Returns the part of the contents that lies in `wanted`.
pub fn Chain.read(self, edit store: Store, wanted: Span) -> List<u8> {
  proved require @held(store.disk.image) is not none
  claim @held(store.disk.image) is some(held) and result == part_of(held.bytes, wanted)

  var found = List<Span>()
  @scan(edit store, wanted, edit found)
  store.disk.fetch(found)
}

// Scans the part of the contents that lies in `wanted`, and appends where it is to `found`.
pub fn Chain.scan(self, edit store: Store, wanted: Span, edit found: List<Span>) {
  proved require @held(store.disk.image) is not none and found.is_empty()
  claim @held(store.disk.image) is some(held)
    and bytes_in(store.disk.image, found) == part_of(held.bytes, wanted)
  claim are_within(found, store.disk.size)

  spec image = store.disk.image
  spec pieces = pieces_of(self, image)
  spec all = contents_of(image, pieces)
  spec var index = 0
  end = min(wanted.end, @size)
  var at = @start, passed = 0
  while passed < end {
    invariant 0 <= index <= pieces.size
      and at == start_of(pieces, index)
      and passed == room_in(pieces[..index])
    invariant bytes_in(image, found) == all[min(wanted.start, min(passed, end))..min(passed, end)]

    prove index < pieces.size
    proof piece_of_contents(image, pieces, index)
    spec index += 1
    link = read_link(edit store, at)
    room = link.size - link_size
    from = max(wanted.start, passed)
    to = min(end, passed + room)
    if from < to {
      found.push(store.disk.scan(at + link_size + from - passed, to - from))
    }

    passed += room
    at = link.next
  }
}

pub fn Chain.release(self, edit store: Store) {
  proved require @is_in(store)
  claim @held(old store.disk.image) is some(held) and (old store).adds(held.pieces, store)

  spec pieces = pieces_of(self, store.disk.image)
  spec var index = 0
  var at = @start
  while at != 0 {
    invariant 0 <= index <= pieces.size and at == start_of(pieces, index)
    invariant (old store).adds(pieces[..index], store)

    prove every n in pieces[index].start..pieces[index].end {
      holds(pieces, n) and not holds(pieces[..index], n)
    }

    proof link_stays(old store.disk.image, store.disk.image, pieces, index)
    spec index += 1
    link = read_link(edit store, at)
    store.release(Span { start: at, end: at + link.size })
    at = link.next
  }
}

// Where its pieces are.
pub fn Chain.space(self, edit store: Store) -> List<Span> {
  var pieces = List<Span>(), at = @start
  while at != 0 {
    link = read_link(edit store, at)
    pieces.push(Span { start: at, end: at + link.size })
    at = link.next
  }

  pieces
}

// Takes the space of a chain that was found on a disk. Returns false if the chain is unsound, or
// any of its space is taken already, which it is if the chain loops.
pub fn Chain.adopt(self, edit store: Store) -> Bool {
  claim if result {
    @held(store.disk.image) is some(held) and store.adds(held.pieces, old store)
  }

  spec image = store.disk.image
  spec var pieces = List<Span>()
  var at = @start, room = 0
  while at != 0 {
    invariant store.adds(pieces, old store)
      and are_apart(pieces)
      and room == room_in(pieces)
      and pieces.size <= room
    invariant every i, piece in pieces { is_piece(image, piece, pieces.get(i + 1)?.start else at) }
    invariant @start == (pieces.first()?.start else at)

    if not store.is_whole_sectors(at, sector_size) { return false }
    link = read_link(edit store, at)
    if not store.try_adopt(at, link.size) { return false }
    spec piece = Span { start: at, end: at + link.size }
    prove every other in pieces { other.end <= piece.start or piece.end <= other.start } by {
      prove not holds(pieces, max(other.start, piece.start))
        or not holds([piece], max(other.start, piece.start))
    }

    spec pieces = pieces + [piece]
    room += link.size - link_size
    at = link.next
  }

  proof if @size <= room { linked_is_held(self, image, pieces) }
  @size <= room
}

data Link { size: Int, next: Int }

fn read_link(edit store: Store, at: Int) -> Link {
  claim result.size == number_at(store.disk.image, at)
    and result.next == number_at(store.disk.image, at + 8)

  link = store.disk.scan(at, link_size)
  store.disk.lend([link], bytes => Link {
    size: Int.wrap(bytes.load_le64(0)),
    next: Int.wrap(bytes.load_le64(8)),
  })
}

fn piece_size(contents: Int) -> Int { (link_size + contents).round_up(sector_size) }

// What a chain with this much in it takes at worst, when each sector is a piece of its own.
pub fn most_space(size: Size) -> Int { size.ceil_div(sector_size - link_size) * sector_size }

// Whether a chain with this much in it would fit, with a piece in every gap if need be.
pub fn has_room(store: Store, size: Int) -> Bool {
  size <= store.free_bytes - link_size * store.free.runs.size
}

// Takes the space for a chain with this much in it, and writes nothing.
pub fn take_pieces(edit store: Store, size: Int) -> List<Span> fails NoSpace {
  proved require size > 0
  claim if succeeds {
    store.adds(result, old store)
      and are_apart(result)
      and room_in(result) >= size
      and every piece in result { 0 < piece.start < piece.end <= store.disk.size }
  } else {
    store.is_like(old store)
  }

  if size > store.free_bytes { fail NoSpace {} }
  if store.take_high(piece_size(size)) is some(piece) { return [piece] }

  // The largest gaps make the fewest pieces.
  var pieces = List<Span>(), left = size
  for (_, gap) in store.gaps.ranked.pairs() {
    invariant left == size - room_in(pieces)
      and left > 0
      and every piece in pieces { piece.start < piece.end }

    piece = Span { start: max(gap.start, gap.end - piece_size(left)), end: gap.end }
    pieces.push(piece)
    left -= piece.size() - link_size
    if left <= 0 { break }
  }

  if left > 0 { fail NoSpace {} }
  for done, piece in pieces {
    invariant store.adds(pieces[..done], old store) and are_apart(pieces[..done])
    invariant every each in pieces[..done] { 0 < each.start and each.end <= store.disk.size }

    if not store.try_take(piece) { panic("each piece was cut from a gap of its own") }
    prove every other in pieces[..done] {
      other.end <= piece.start or piece.end <= other.start
    } by {
      prove not holds(pieces[..done], max(other.start, piece.start))
        or not holds([piece], max(other.start, piece.start))
    }
  }

  pieces
}
