// The memory that a disk's bytes are kept in.
//
// It's a few large lists, and not a list for each file. A large list gets huge pages, which take
// half the time to fill, and files are packed into it with nothing between them.

import sorted { SortedMap }

// Chunks grow with the arena, so that a small disk stays small. A block that's larger than this
// gets a chunk of its own.
const smallest_chunk = 4 << 10
const largest_chunk = 256 << 20

const small_page = 4 << 10
const huge_page = 2 << 20

// Memory is taken from the system this far ahead of its use, so that each core has pages to clear.
const mapping_step = 8 * huge_page

// How much of a large block one core copies at a time.
const copy_share = 64 << 10

// A copy goes a few lines at a time, and asks for those that are this far ahead.
const cache_line = 64
const copy_step = 4 * cache_line
const copy_lead = 2048

// Some neighboring bytes of one chunk.
pub data Block { chunk: Size, offset: Size, size: Size }

// One byte of memory.
pub spec data Cell { chunk: Int, offset: Int }

pub spec fn Block.has(self, cell: Cell) -> Bool {
  cell.chunk == @chunk and @offset <= cell.offset < @offset + @size
}

const nothing = Block { chunk: 0, offset: 0, size: 0 }

pub fn Block.part(self, from: Int, to: Int) -> Block {
  require 0 <= from <= to <= @size

  Block { chunk: @chunk, offset: @offset + from, size: to - from }
}

fn Block.is_just_before(self, other: Block) -> Bool {
  @chunk == other.chunk and @offset + @size == other.offset
}

pub type Arena {
  // A chunk that has been given back is empty, until a new one takes its number.
  chunks: List<List<u8>> = [],

  // The unused end of the newest chunk.
  fresh: Block = nothing,

  // How much of the newest chunk has been through `map_pages`. No block has been beyond that.
  mapped: Int = 0,

  // All other unused bytes. Holes that touch are only joined now and then, since finding a block's
  // neighbors would cost more than the rest of a release.
  holes: Holes = Holes {},
  released_since_join: Int = 0,
  holes_after_join: Int = 0,

  // The bytes in blocks that haven't been released.
  pub readonly held: Int = 0,
}
  // No byte is listed as unused twice, so none can be handed out twice.
  claim every cell: Cell {
    @holes.count_at(cell) + count_at([@fresh], cell) <= if is_in(@chunks, cell) { 1 } else { 0 }
  }
  claim @fresh == nothing or (@fresh.offset <= @mapped and ends_its_chunk(@chunks, @fresh))

spec fn is_in(chunks: [List<u8>], cell: Cell) -> Bool {
  0 <= cell.chunk < chunks.size and 0 <= cell.offset < chunks[cell.chunk].size
}

spec fn ends_its_chunk(chunks: [List<u8>], block: Block) -> Bool {
  block.chunk < chunks.size and 0 < block.offset + block.size == chunks[block.chunk].size
}

// How many of the blocks have this cell.
spec fn count_at(blocks: [Block], cell: Cell) -> Int { blocks.count(block => block.has(cell)) }

// What a cell holds, or none if it's in no block that's in use.
pub spec fn Arena.byte_at(self, cell: Cell) -> u8? {
  if is_in(@chunks, cell) and @holes.count_at(cell) == 0 and not @fresh.has(cell) {
    @chunks[cell.chunk][cell.offset]
  } else {
    none
  }
}

pub spec fn Arena.is_using(self, block: Block) -> Bool {
  every cell: Cell {
    if block.has(cell) { @byte_at(cell) is not none }
  }
}

// The block is no longer in use, and every other cell is as it was.
pub spec fn Arena.has_lost(self, block: Block, before: Arena) -> Bool {
  every cell: Cell {
    @byte_at(cell) == if block.has(cell) { none } else { before.byte_at(cell) }
  }
}

pub fn Arena.new() -> Arena { Arena {} }

pub fn Arena.bytes(self, block: Block) -> [u8] {
  claim result.size == block.size
  claim every cell: Cell {
    if block.has(cell) and @byte_at(cell) is some(byte) {
      result[cell.offset - block.offset] == byte
    }
  }

  @chunks[block.chunk][block.offset..block.offset + block.size]
}

// Starts loading a block's first bytes into the cache.
pub fn Arena.prefetch(self, block: Block) { @chunks[block.chunk].prefetch(block.offset) }

// Keeps a copy of `head` with `body` just after it.
pub fn Arena.store(edit self, head: [u8], body: [u8]) -> Block {
  require head.size + body.size > 0

  // The block shares no memory with another, and no other byte changes.
  claim result.size == head.size + body.size
  claim every cell: Cell {
    if result.has(cell) {
      (old self).byte_at(cell) is none
        and @byte_at(cell) == (head + body)[cell.offset - result.offset]
    } else {
      @byte_at(cell) == (old self).byte_at(cell)
    }
  }

  block = @allocate(head.size + body.size)
  edit room = @chunks[block.chunk][block.offset..block.offset + block.size]
  room[..head.size].copy_from(head)
  copy_on_all_cores(edit room[head.size..], body)
  block
}

// Replaces what's in a block that `store` returned, or in any part of one.
pub fn Arena.overwrite(edit self, block: Block, bytes: [u8]) {
  proved require @is_using(block) and bytes.size == block.size
  claim every cell: Cell {
    @byte_at(cell)
      == if block.has(cell) {
        some(bytes[cell.offset - block.offset])
      } else {
        (old self).byte_at(cell)
      }
  }

  @chunks[block.chunk][block.offset..block.offset + block.size].copy_from(bytes)
}

// Frees a block that `store` returned, or any part of one.
pub fn Arena.release(edit self, block: Block) {
  require block.size > 0
  proved require @is_using(block)
  claim @has_lost(block, old self)

  @held -= block.size
  @retire(block)

  // A join sorts every hole, so it waits until enough has been released to pay for that.
  @released_since_join += block.size
  if @held == 0 or @released_since_join > max(@held / 4, cache_line * @holes_after_join) {
    @join_holes()
  }

  // An empty newest chunk is kept for the next block, unless it's far more than the arena needs.
  if @fresh.offset == 0 and @fresh.size > max(@held, mapping_step) { @retire_fresh() }
}

fn Arena.allocate(edit self, size: Int) -> Block {
  proved require size > 0
  claim result.size == size and @is_using(result) and (old self).has_lost(result, self)

  @held += size
  if @holes.take_fit(size) is some(block) { return block }
  if size > @fresh.size {
    @retire_fresh()
    @fresh = @add_chunk(max(size, (@held / 2).clamp(smallest_chunk, largest_chunk)))
    @mapped = 0
  }

  block = @fresh.part(0, size)
  @fresh = @fresh.part(size, @fresh.size)
  if @fresh.offset > @mapped {
    end = min(@fresh.offset.round_up(mapping_step), @chunks[block.chunk].size)
    map_pages(edit @chunks[block.chunk][@mapped..end])
    @mapped = end
  }

  block
}

// Makes unused bytes fresh again or a hole, or gives their chunk back if they're all of it.
fn Arena.retire(edit self, unused: Block) {
  proved require unused.size > 0 and @is_using(unused)
  claim @has_lost(unused, old self)
  claim if old @fresh == nothing { @fresh == nothing }

  if unused.is_just_before(@fresh) {
    @fresh = Block { ..unused, size: unused.size + @fresh.size }
  } else if unused.size < @chunks[unused.chunk].size {
    @holes.add(unused)
  } else {
    // Its last byte is in the chunk too, so it's all of the chunk, and no block is left there.
    prove @byte_at(Cell { chunk: unused.chunk, offset: unused.offset + unused.size - 1 })
      is not none

    @chunks[unused.chunk] = []
  }
}

fn Arena.retire_fresh(edit self) {
  claim @has_lost(nothing, old self) and @fresh == nothing

  rest = replace(edit @fresh, nothing)
  if rest.size > 0 { @retire(rest) }
}

fn Arena.join_holes(edit self) {
  claim @has_lost(nothing, old self)

  var all = @holes.take_all(), joined = List<Block>()
  all.sort_by_int(hole => hole.offset)
  all.sort_by_int(hole => hole.chunk)
  for done, hole in all {
    invariant every cell: Cell { count_at(joined, cell) == count_at(all[..done], cell) }
    invariant every each in joined { each.size > 0 }

    if edit joined.last() is some(last) and last.is_just_before(hole) {
      last.size += hole.size
    } else {
      joined.push(hole)
    }
  }

  for done, hole in joined {
    invariant every cell: Cell {
      if count_at(joined[done..], cell) > 0 {
        count_at(joined[done..], cell) == 1
          and @byte_at(cell) is not none
          and (old self).byte_at(cell) is none
      } else {
        @byte_at(cell) == (old self).byte_at(cell)
      }
    }

    @retire(hole)
  }

  @released_since_join = 0
  @holes_after_join = joined.size
}

fn Arena.add_chunk(edit self, size: Int) -> Block {
  chunk = @chunks.find_where(bytes => bytes.is_empty()) else @chunks.size
  @chunks.grow_to(chunk + 1, [])
  @chunks[chunk] = List.filled(size, u8(0))
  Block { chunk, offset: 0, size }
}

// The system clears each page when it's first touched, which costs as much as filling it does. So
// this touches many on all cores at once. It overwrites some of the bytes.
fn map_pages(edit bytes: [u8]) {
  if bytes.size < mapping_step / 2 { return }
  bytes.parallel_chunks(huge_page, (_, edit part) => {
    for at in 0..part.size by small_page { part[at] = 1 }
  })
}

fn copy_on_all_cores(edit to: [u8], from: [u8]) {
  require to.size == from.size
  claim to == from

  if from.size < 4 * copy_share { return copy_to_cold(edit to, from) }
  to.parallel_chunks(
    copy_share,
    (at, edit part) => copy_to_cold(edit part, from[at..][..part.size]),
  )
}

// Copies to memory that isn't in the cache, asking for each line some time before it's written.
simd fn copy_to_cold(edit to: [u8], from: [u8]) {
  require to.size == from.size
  claim to == from

  var at = 0
  while at + copy_step <= from.size {
    for line in 0..copy_step / cache_line { to.prefetch(at + copy_lead + line * cache_line) }
    to[at..][..copy_step].copy_from(from[at..][..copy_step])
    at += copy_step
  }

  to[at..].copy_from(from[at..])
}

// The holes, by their size class. No list is empty.
type Holes { classes: SortedMap<Int, List<Block>> = SortedMap.new() }
  claim @classes.is_valid()
  claim every class in @classes.entries() {
    every hole in class.value { hole.size > 0 }
  }

spec fn Holes.count_at(self, cell: Cell) -> Int {
  claim result >= 0

  @classes.entries().sum(class => count_at(class.value, cell))
}

// Rounds a size down to its top six bits, so that the holes of a class are within 3% of each other.
fn class_of(size: Size) -> Int {
  dropped = max(0, u64(size).bit_width() - 6)
  (size >> dropped) << dropped
}

fn Holes.add(edit self, hole: Block) {
  proved require hole.size > 0
  claim every cell: Cell {
    @count_at(cell) == (old self).count_at(cell) + count_at([hole], cell)
  }

  class = class_of(hole.size)
  edit alike = @classes.get_or_insert(class, [])
  spec before = alike
  alike.push(hole)
  prove every cell: Cell {
    count_at(alike, cell) == count_at(before, cell) + count_at([hole], cell)
  }
}

// Takes a block from one of the smallest holes that have room for it.
fn Holes.take_fit(edit self, size: Size) -> Block? {
  claim if result is some(block) {
    block.size == size and every cell: Cell {
      @count_at(cell) == (old self).count_at(cell) - count_at([block], cell)
    }
  } else {
    identical(self, old self)
  }

  // Trying its own class first lets a frame take the place of an earlier one of the same size.
  own = class_of(size)
  class = if @classes.get(own)?.last() is some(latest) and latest.size >= size {
    own
  } else {
    (try @classes.iter().greater_than(own).first()).key
  }

  edit alike = @classes.get(class) else panic("the class was just found")
  spec before = alike
  hole = alike.pop() else panic("no class is empty")
  prove every cell: Cell {
    count_at(alike, cell) == count_at(before, cell) - count_at([hole], cell)
  }

  is_last = alike.is_empty()
  prove every cell: Cell {
    @count_at(cell) == (old self).count_at(cell) - count_at([hole], cell)
  }

  if is_last { _ = @classes.remove(class) }
  prove every cell: Cell {
    @count_at(cell) == (old self).count_at(cell) - count_at([hole], cell)
  }

  if size < hole.size { @add(hole.part(size, hole.size)) }
  hole.part(0, size)
}

fn Holes.take_all(edit self) -> List<Block> {
  claim every cell: Cell {
    @count_at(cell) == 0 and count_at(result, cell) == (old self).count_at(cell)
  }

  claim every hole in result { hole.size > 0 }

  var all = List<Block>()
  for class in @classes.iter() {
    // Without this the proof is a long search, which can fail in an importer's program.
    invariant every cell: Cell {
      count_at(all, cell) + _rest.entries().sum(later => count_at(later.value, cell))
        == @count_at(cell)
    }

    all.extend(class.value)
  }

  @classes.clear()
  all
}
