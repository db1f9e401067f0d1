// Which addresses of a disk have been written, and where in the arena their bytes are.

import ./arena { Block, Cell }
import ./spans { Span }

// A leaf is searched and shifted on every write, so it's kept to a few lines of cache.
const leaf_capacity = 64

// How many extents ahead of a reader their bytes are asked for.
const prefetch_distance = 8

// The bytes of a disk from `start` on.
pub data Extent { start: Size, block: Block }

pub fn Extent.end(self) -> Int { @start + @block.size }

pub spec fn Extent.has(self, at: Int) -> Bool { @start <= at < @start + @block.size }

// Where the byte at one of its addresses is kept.
pub spec fn Extent.cell_at(self, at: Int) -> Cell {
  Cell { chunk: @block.chunk, offset: @block.offset + at - @start }
}

spec fn Extent.is_before(self, other: Extent) -> Bool { @start + @block.size <= other.start }

// The part between two of its addresses.
pub fn Extent.part(self, from: Int, to: Int) -> Extent {
  Extent { start: from, block: @block.part(from - @start, to - @start) }
}

// It's only good until the extents next change. The one after the last extent has no leaf.
pub data Position { leaf: Size, index: Size }

// The extents are in order of address, and never overlap. No extent and no leaf is empty.
pub type Extents {
  leaves: List<List<Extent>> = [],

  // Where each leaf's first extent starts.
  starts: List<Int> = [],
}
  claim @starts.size == @leaves.size
  claim every at, leaf in @leaves { leaf.size > 0 and @starts[at] == leaf[0].start }
  claim every leaf in @leaves { are_in_order(leaf) }
  claim every j in 0..@leaves.size {
    every i in 0..j { are_all_before(@leaves[i], @leaves[j]) }
  }

spec fn are_in_order(leaf: [Extent]) -> Bool {
  (every extent in leaf { extent.block.size > 0 }) and every j in 0..leaf.size {
    every i in 0..j { leaf[i].is_before(leaf[j]) }
  }
}

spec fn are_all_before(earlier: [Extent], later: [Extent]) -> Bool {
  every a in earlier {
    every b in later { a.is_before(b) }
  }
}

// Where the byte at an address is kept, or none if it hasn't been written.
pub spec fn Extents.cell_at(self, at: Int) -> Cell? {
  opaque

  claim every leaf in @leaves {
    every extent in leaf {
      if extent.has(at) { result == extent.cell_at(at) }
    }
  }

  claim result is none or any leaf in @leaves {
    any extent in leaf { extent.has(at) }
  }

  leaf = try @leaves.first_where(leaf => leaf.any(extent => extent.has(at)))
  (try leaf.first_where(extent => extent.has(at))).cell_at(at)
}

pub spec fn Extents.uses(self, cell: Cell) -> Bool {
  any at: Int { @cell_at(at) == cell }
}

// It's one of the extents, or a part of one.
pub spec fn Extents.lists(self, piece: Extent) -> Bool {
  every at: Int {
    if piece.has(at) { @cell_at(at) == piece.cell_at(at) }
  }
}

// A position is that of the extent that has this address, or else of the first one after it.
pub spec fn Extents.leads_to(self, position: Position, at: Int) -> Bool {
  match @get(position) {
    some(extent) => at < extent.start + extent.block.size
      and every skipped in at..extent.start { @cell_at(skipped) is none }
    none => every later: Int { later < at or @cell_at(later) is none }
  }
}

pub fn Extents.new() -> Extents {
  claim every at: Int { result.cell_at(at) is none }

  Extents {}
}

pub fn Extents.get(self, position: Position) -> Extent? {
  claim if result is some(extent) { extent.block.size > 0 and @lists(extent) }

  (try @leaves.get(position.leaf)).get(position.index)
}

pub fn Extents.after(self, position: Position) -> Position {
  claim if @get(position) is some(extent) { @leads_to(result, extent.end()) }

  if position.index + 1 < @leaves[position.leaf].size {
    Position { ..position, index: position.index + 1 }
  } else {
    Position { leaf: position.leaf + 1, index: 0 }
  }
}

// An extent a few places on, for a hint. It may be none even though there's one.
pub fn Extents.upcoming(self, position: Position) -> Extent? {
  leaf = try @leaves.get(position.leaf)
  index = position.index + prefetch_distance
  leaf.get(index) else @get(Position { leaf: position.leaf + 1, index: index - leaf.size })
}

// Starts loading the extents around an address into the cache.
pub fn Extents.prefetch(self, at: Int) {
  leaf = @leaves.get(leaf_for(@starts, at)) else return
  for index in 0..leaf.size by 2 { leaf.prefetch(index) }
}

// The position of the extent that has this address, or else of the first one after it.
pub fn Extents.find(self, at: Int) -> Position {
  claim @leads_to(result, at)

  if @leaves.is_empty() { return Position { leaf: 0, index: 0 } }
  leaf = leaf_for(@starts, at)
  index = @leaves[leaf].partition_point(extent => extent.end() <= at)
  if index < @leaves[leaf].size {
    Position { leaf, index }
  } else {
    Position { leaf: leaf + 1, index: 0 }
  }
}

// The same as `find`, but quicker if the address is in the extent at `guess` or the next one. The
// guess may be any position, even one from before a change.
pub fn Extents.find_near(self, at: Int, guess: Position) -> Position {
  claim @leads_to(result, at)

  if @get(guess) is some(extent) and extent.start <= at {
    if at < extent.end() { return guess }
    next = @after(guess)
    if @get(next) is some(neighbor) and at < neighbor.end() { return next }
  }

  // A far leaf is seldom in the cache, and the search would otherwise wait at every step.
  @prefetch(at)
  @find(at)
}

// Adds an extent that overlaps no other.
pub fn Extents.insert(edit self, extent: Extent) {
  proved require extent.block.size > 0 and every at: Int {
    if extent.has(at) { @cell_at(at) is none }
  }

  claim every at: Int {
    @cell_at(at) == if extent.has(at) { some(extent.cell_at(at)) } else { (old self).cell_at(at) }
  }

  prove every leaf in @leaves {
    every other in leaf { other.is_before(extent) or extent.is_before(other) }
  } by {
    prove not other.has(max(other.start, extent.start))
      or not extent.has(max(other.start, extent.start))
  }

  if @leaves.is_empty() {
    @leaves.push([])
    @starts.push(extent.start)
  }

  leaf = leaf_for(@starts, extent.start)
  edit items = @leaves[leaf]
  items.insert(items.partition_point(other => other.start < extent.start), extent)
  @starts[leaf] = items[0].start
  if items.size == leaf_capacity {
    upper = items.split_off(leaf_capacity / 2)
    items.shrink_to_fit()
    @starts.insert(leaf + 1, upper[0].start)
    @leaves.insert(leaf + 1, upper)
  }
}

// Removes and returns the lowest piece of an extent that lies in a span, if there's any. The rest
// of that extent stays.
pub fn Extents.take_from(edit self, span: Span) -> Extent? {
  claim if result is some(piece) {
    span.start <= piece.start < piece.end() <= span.end and every at: Int {
      if piece.has(at) {
        (old self).cell_at(at) == piece.cell_at(at) and @cell_at(at) is none
      } else {
        @cell_at(at) == (old self).cell_at(at)
      }
    }
  } else {
    identical(self, old self) and every at in span.start..span.end { @cell_at(at) is none }
  }

  position = @find(span.start)
  extent = try @get(position)
  (from, to) = (max(span.start, extent.start), min(span.end, extent.end()))
  if from >= to { return none }

  @remove(position)
  if extent.start < from { @insert(extent.part(extent.start, from)) }
  if to < extent.end() { @insert(extent.part(to, extent.end())) }
  extent.part(from, to)
}

fn Extents.remove(edit self, position: Position) {
  claim if (old self).get(position) is some(extent) {
    every at: Int {
      @cell_at(at) == if extent.has(at) { none } else { (old self).cell_at(at) }
    }
  }

  @leaves[position.leaf].remove(position.index)
  if @leaves[position.leaf].first() is some(first) {
    @starts[position.leaf] = first.start
  } else {
    @leaves.remove(position.leaf)
    @starts.remove(position.leaf)
  }
}

fn leaf_for(starts: [Int], at: Int) -> Int {
  max(0, starts.partition_point(start => start <= at) - 1)
}
