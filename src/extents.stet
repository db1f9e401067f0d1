// Which addresses of a disk have been written, and where in the arena their bytes are.

import ./arena { Block }
import ./spans { Span }

// A leaf is searched and shifted on every write, so it's kept to a few lines of cache.
const leaf_capacity = 64

// How many extents ahead of a reader their bytes are asked for.
const prefetch_distance = 8

// The bytes of a disk from `start` on.
pub data Extent { start: Int, block: Block }

pub fn Extent.end(self) -> Int { @start + @block.size }

// The part between two of its addresses.
pub fn Extent.part(self, from: Int, to: Int) -> Extent {
  Extent { start: from, block: @block.part(from - @start, to - @start) }
}

// It's only good until the extents next change. The one after the last extent has no leaf.
pub data Position { leaf: Size, index: Size }

// The extents are in order of address, and never overlap. No extent and no leaf is empty.
pub type Extents {
  leaves: List<List<Extent>> = [],

  // Where each leaf's first extent starts.
  starts: List<Int> = [],
}

pub fn Extents.new() -> Extents { Extents {} }

pub fn Extents.get(self, position: Position) -> Extent? {
  (try @leaves.get(position.leaf)).get(position.index)
}

pub fn Extents.after(self, position: Position) -> Position {
  if position.index + 1 < @leaves[position.leaf].size {
    Position { ..position, index: position.index + 1 }
  } else {
    Position { leaf: position.leaf + 1, index: 0 }
  }
}

// An extent a few places on, for a hint. It may be none even though there's one.
pub fn Extents.upcoming(self, position: Position) -> Extent? {
  leaf = try @leaves.get(position.leaf)
  index = position.index + prefetch_distance
  leaf.get(index) else @get(Position { leaf: position.leaf + 1, index: index - leaf.size })
}

// Starts loading the extents around an address into the cache.
pub fn Extents.prefetch(self, at: Int) {
  leaf = @leaves.get(@leaf_for(at)) else return
  for index in 0..leaf.size by 2 { leaf.prefetch(index) }
}

// The position of the extent that has this address, or else of the first one after it.
pub fn Extents.find(self, at: Int) -> Position {
  if @leaves.is_empty() { return Position { leaf: 0, index: 0 } }
  leaf = @leaf_for(at)
  index = @leaves[leaf].partition_point(extent => extent.end() <= at)
  if index < @leaves[leaf].size {
    Position { leaf, index }
  } else {
    Position { leaf: leaf + 1, index: 0 }
  }
}

// The same as `find`, but quicker if the address is in the extent at `guess` or the next one. The
// guess may be any position, even one from before a change.
pub fn Extents.find_near(self, at: Int, guess: Position) -> Position {
  if @get(guess) is some(extent) and extent.start <= at {
    if at < extent.end() { return guess }
    next = @after(guess)
    if @get(next) is some(neighbor) and at < neighbor.end() { return next }
  }

  // A far leaf is seldom in the cache, and the search would otherwise wait at every step.
  @prefetch(at)
  @find(at)
}

// Adds an extent that overlaps no other.
pub fn Extents.insert(edit self, extent: Extent) {
  if @leaves.is_empty() {
    @leaves.push([])
    @starts.push(extent.start)
  }

  leaf = @leaf_for(extent.start)
  edit items = @leaves[leaf]
  items.insert(items.partition_point(other => other.start < extent.start), extent)
  @starts[leaf] = items[0].start
  if items.size == leaf_capacity {
    upper = items.split_off(leaf_capacity / 2)
    items.shrink_to_fit()
    @starts.insert(leaf + 1, upper[0].start)
    @leaves.insert(leaf + 1, upper)
  }
}

// Removes and returns the lowest piece of an extent that lies in a span, if there's any. The rest
// of that extent stays.
pub fn Extents.take_from(edit self, span: Span) -> Extent? {
  position = @find(span.start)
  extent = try @get(position)
  (from, to) = (max(span.start, extent.start), min(span.end, extent.end()))
  if from >= to { return none }

  @remove(position)
  if extent.start < from { @insert(extent.part(extent.start, from)) }
  if to < extent.end() { @insert(extent.part(to, extent.end())) }
  extent.part(from, to)
}

fn Extents.remove(edit self, position: Position) {
  @leaves[position.leaf].remove(position.index)
  if @leaves[position.leaf].first() is some(first) {
    @starts[position.leaf] = first.start
  } else {
    @leaves.remove(position.leaf)
    @starts.remove(position.leaf)
  }
}

fn Extents.leaf_for(self, at: Int) -> Int {
  max(0, @starts.partition_point(start => start <= at) - 1)
}
