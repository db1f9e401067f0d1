// The memory that a disk's bytes are kept in.
//
// It's a few large lists, and not a list for each file. A large list gets huge pages, which take
// half the time to fill, and files are packed into it with nothing between them.

import sorted { SortedMap, SortedSet }

// Chunks grow with the arena, so that a small disk stays small. A block that's larger than this
// gets a chunk of its own.
const smallest_chunk = 4 << 10
const largest_chunk = 256 << 20

const small_page = 4 << 10
const huge_page = 2 << 20

// Memory is taken from the system this far ahead of its use, so that each core has pages to clear.
const mapping_step = 8 * huge_page

// How much of a large block one core copies at a time.
const copy_share = 64 << 10

// A copy goes a few lines at a time, and asks for those that are this far ahead.
const cache_line = 64
const copy_step = 4 * cache_line
const copy_lead = 2048

// Some neighboring bytes of one chunk.
pub data Block { chunk: Size, offset: Size, size: Size }

const nothing = Block { chunk: 0, offset: 0, size: 0 }

pub fn Block.part(self, from: Int, to: Int) -> Block {
  require 0 <= from <= to <= @size

  Block { chunk: @chunk, offset: @offset + from, size: to - from }
}

fn Block.is_just_before(self, other: Block) -> Bool {
  @chunk == other.chunk and @offset + @size == other.offset
}

pub type Arena {
  // A chunk that has been given back is empty, until a new one takes its number.
  chunks: List<List<u8>> = [],

  // The unused end of the newest chunk.
  fresh: Block = nothing,

  // How much of the newest chunk has been through `map_pages`. No block has been beyond that.
  mapped: Int = 0,

  // All other unused bytes. No hole touches another, or the fresh bytes.
  holes: Holes = Holes {},

  // The bytes in blocks that haven't been released.
  pub readonly held: Int = 0,
}

pub fn Arena.new() -> Arena { Arena {} }

pub fn Arena.bytes(self, block: Block) -> [u8] {
  @chunks[block.chunk][block.offset..block.offset + block.size]
}

// Starts loading a block's first bytes into the cache.
pub fn Arena.prefetch(self, block: Block) { @chunks[block.chunk].prefetch(block.offset) }

// Keeps a copy of `head` with `body` just after it.
pub fn Arena.store(edit self, head: [u8], body: [u8]) -> Block {
  require head.size + body.size > 0

  block = @allocate(head.size + body.size)
  edit room = @chunks[block.chunk][block.offset..block.offset + block.size]
  room[..head.size].copy_from(head)
  copy_on_all_cores(edit room[head.size..], body)
  block
}

// Frees a block that `store` returned, or any part of one.
pub fn Arena.release(edit self, block: Block) {
  require block.size > 0

  @held -= block.size
  hole = @holes.join_neighbors(block)
  if hole.is_just_before(@fresh) {
    @fresh = Block { ..hole, size: hole.size + @fresh.size }
  } else {
    @retire(hole)
  }

  // An empty newest chunk is kept for the next block, unless it's far more than the arena needs.
  if @fresh.offset == 0 and @fresh.size > max(@held, mapping_step) {
    @retire(replace(edit @fresh, nothing))
  }
}

fn Arena.allocate(edit self, size: Int) -> Block {
  @held += size
  if @holes.take_best_fit(size) is some(block) { return block }
  if size > @fresh.size {
    @retire(@fresh)
    @fresh = @add_chunk(max(size, (@held / 2).clamp(smallest_chunk, largest_chunk)))
    @mapped = 0
  }

  block = @fresh.part(0, size)
  @fresh = @fresh.part(size, @fresh.size)
  if @fresh.offset > @mapped {
    end = min(@fresh.offset.round_up(mapping_step), @chunks[block.chunk].size)
    map_pages(edit @chunks[block.chunk][@mapped..end])
    @mapped = end
  }

  block
}

// Makes unused bytes a hole, or gives their chunk back if they're all of it.
fn Arena.retire(edit self, unused: Block) {
  if unused.size == 0 { return }
  if unused.size < @chunks[unused.chunk].size {
    @holes.add(unused)
  } else {
    @chunks[unused.chunk] = []
  }
}

fn Arena.add_chunk(edit self, size: Int) -> Block {
  chunk = @chunks.find_where(bytes => bytes.is_empty()) else @chunks.size
  @chunks.grow_to(chunk + 1, [])
  @chunks[chunk] = List.filled(size, u8(0))
  Block { chunk, offset: 0, size }
}

// The system clears each page when it's first touched, which costs as much as filling it does. So
// this touches many on all cores at once. It overwrites some of the bytes.
fn map_pages(edit bytes: [u8]) {
  if bytes.size < mapping_step / 2 { return }
  bytes.parallel_chunks(huge_page, (_, edit part) => {
    for at in 0..part.size by small_page { part[at] = 1 }
  })
}

fn copy_on_all_cores(edit to: [u8], from: [u8]) {
  if from.size < 4 * copy_share { return copy_to_cold(edit to, from) }
  to.parallel_chunks(
    copy_share,
    (at, edit part) => copy_to_cold(edit part, from[at..][..part.size]),
  )
}

// Copies to memory that isn't in the cache, asking for each line some time before it's written.
simd fn copy_to_cold(edit to: [u8], from: [u8]) {
  require to.size == from.size

  var at = 0
  while at + copy_step <= from.size {
    for line in 0..copy_step / cache_line { to.prefetch(at + copy_lead + line * cache_line) }
    to[at..][..copy_step].copy_from(from[at..][..copy_step])
    at += copy_step
  }

  to[at..].copy_from(from[at..])
}

// Each hole is listed twice: by its chunk and offset, and by its size and then those.
type Holes {
  by_place: SortedMap<(Int, Int), Int> = SortedMap.new(),
  by_size: SortedSet<(Int, Int, Int)> = SortedSet.new(),
}

fn Holes.add(edit self, hole: Block) {
  _ = @by_place.put((hole.chunk, hole.offset), hole.size)
  _ = @by_size.add((hole.size, hole.chunk, hole.offset))
}

fn Holes.remove(edit self, hole: Block) {
  _ = @by_place.remove((hole.chunk, hole.offset))
  _ = @by_size.remove((hole.size, hole.chunk, hole.offset))
}

// Takes a block from the smallest hole that has room for it.
fn Holes.take_best_fit(edit self, size: Int) -> Block? {
  if (try @by_size.last()).0 < size { return none }
  (hole_size, chunk, offset) = try @by_size.iter().at_least((size, 0, 0)).first()
  hole = Block { chunk, offset, size: hole_size }
  @remove(hole)
  if size < hole.size { @add(hole.part(size, hole.size)) }
  hole.part(0, size)
}

// Removes the holes that touch a block, and returns the block with them joined on.
fn Holes.join_neighbors(edit self, block: Block) -> Block {
  var joined = block
  if @last_before(block) is some(before) and before.is_just_before(block) {
    @remove(before)
    joined = Block { ..before, size: before.size + block.size }
  }

  end = block.offset + block.size
  if @by_place.get((block.chunk, end)) is some(size) {
    joined.size += size
    @remove(Block { chunk: block.chunk, offset: end, size })
  }

  joined
}

fn Holes.last_before(self, block: Block) -> Block? {
  entry = try @by_place.iter().less_than((block.chunk, block.offset)).descending().first()
  Block { chunk: entry.key.0, offset: entry.key.1, size: entry.value }
}
