// What a chain's pieces are, and the lemmas about them.

part of chains

spec fn start_of(pieces: [Span], index: Int) -> Int { pieces.get(index)?.start else 0 }

spec fn is_piece(image: [u8], piece: Span, next: Int) -> Bool {
  0 < piece.start
    and piece.start + link_size <= piece.end <= image.size
    and number_at(image, piece.start) == piece.end - piece.start
    and number_at(image, piece.start + 8) == next
}

spec fn has_link(image: [u8], pieces: [Span], index: Int) -> Bool {
  0 <= index < pieces.size and is_piece(image, pieces[index], start_of(pieces, index + 1))
}

spec fn is_linked(image: [u8], start: Int, pieces: [Span]) -> Bool {
  start == start_of(pieces, 0)
    and pieces.size <= Int.max_value()
    and are_apart(pieces)
    and every index in 0..pieces.size { has_link(image, pieces, index) }
}

// Follows at most `most` links, since a damaged chain may loop.
spec fn follow(image: [u8], at: Int, most: Int) -> List<Span> {
  opaque

  decreases max(most, 0)

  end = at + number_at(image, at)
  if most <= 0 or not 0 < at <= end <= Int.max_value() { return [] }
  [Span { start: at, end }] + follow(image, number_at(image, at + 8), most - 1)
}

spec fn room_in(pieces: [Span]) -> Int { pieces.sum(piece => piece.end - piece.start - link_size) }

spec fn contents_of(image: [u8], pieces: [Span]) -> List<u8> {
  claim if every piece in pieces { piece.start + link_size <= piece.end <= image.size } {
    result.size == room_in(pieces)
  }

  last = pieces.last() else return []
  end = min(last.end, image.size)
  contents_of(image, pieces[..pieces.size - 1]) + image[min(last.start + link_size, end)..end]
}

// The pieces of a chain that's sound.
spec fn pieces_of(chain: Chain, image: [u8]) -> List<Span> {
  opaque

  claim if chain.held(image) is some(held) {
    held.pieces == result
      and is_linked(image, chain.start, result)
      and chain.size <= contents_of(image, result).size
      and held.bytes == contents_of(image, result)[..chain.size]
      and every piece in result { piece.start + link_size <= piece.end <= image.size }
  } by {
    unfold chain.held(image)
  }

  follow(image, chain.start, Int.max_value())
}

proof fn links_are_followed(image: [u8], pieces: [Span], index: Int, most: Int) {
  require 0 <= index <= pieces.size, pieces.size - index <= most
  require every i in 0..pieces.size { has_link(image, pieces, i) }
  decreases pieces.size - index
  claim follow(image, start_of(pieces, index), most) == pieces[index..]

  if index < pieces.size { links_are_followed(image, pieces, index + 1, most - 1) }
}

proof fn linked_is_held(chain: Chain, image: [u8], pieces: [Span]) {
  require is_linked(image, chain.start, pieces), chain.size <= room_in(pieces)
  claim contents_of(image, pieces).size == room_in(pieces)
  claim chain.held(image) is some(held)
    and held.pieces == pieces
    and held.bytes == contents_of(image, pieces)[..chain.size]

  links_are_followed(image, pieces, 0, Int.max_value())
}

proof fn piece_of_contents(image: [u8], pieces: [Span], index: Int) {
  require 0 <= index < pieces.size,
    every piece in pieces { piece.start + link_size <= piece.end <= image.size }
  decreases pieces.size
  claim 0 <= room_in(pieces[..index]) <= room_in(pieces[..index + 1]) <= room_in(pieces)
  claim contents_of(image, pieces)[room_in(pieces[..index])..room_in(pieces[..index + 1])]
    == image[pieces[index].start + link_size..pieces[index].end]

  if index < pieces.size - 1 { piece_of_contents(image, pieces[..pieces.size - 1], index) }
}

proof fn link_stays(before: [u8], after: [u8], pieces: [Span], index: Int) {
  require has_link(before, pieces, index), before.size == after.size
  require every n in pieces[index].start..pieces[index].end { before[n] == after[n] }
  claim has_link(after, pieces, index)
}

proof fn contents_stay(before: [u8], after: [u8], pieces: [Span]) {
  require before.size == after.size,
    every n in 0..before.size {
      if holds(pieces, n) { before[n] == after[n] }
    }

  claim contents_of(before, pieces) == contents_of(after, pieces)

  if pieces.size > 0 { contents_stay(before, after, pieces[..pieces.size - 1]) }
}

// Only a write to a chain's own pieces can change what it holds.
pub proof fn chain_stays(chain: Chain, before: Store, after: Store) {
  require before.disk.size == after.disk.size
  claim if chain.held(before.disk.image) is some(held) and every n: Int {
    if holds(held.pieces, n) { before.is_taken(n) and after.byte_at(n) == before.byte_at(n) }
  } {
    chain.held(after.disk.image) == held
  }

  if chain.held(before.disk.image) is some(held) and every n: Int {
    if holds(held.pieces, n) { before.is_taken(n) and after.byte_at(n) == before.byte_at(n) }
  } {
    pieces = pieces_of(chain, before.disk.image)
    prove every i in 0..pieces.size { has_link(after.disk.image, pieces, i) } by {
      link_stays(before.disk.image, after.disk.image, pieces, i)
    }

    contents_stay(before.disk.image, after.disk.image, pieces)
    linked_is_held(chain, after.disk.image, pieces)
  }
}
