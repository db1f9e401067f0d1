// A disk in memory, with one head whose movements are counted.

import ./arena { Arena, Cell }
import ./extents { Extent, Extents, Position }
import ./read_ahead { ReadAhead }
import ./spans { Span }

// What a disk has done since it was made, or since its counts were reset.
pub data Activity {
  // The reads and writes that didn't begin where the head already was.
  seeks: Int = 0,
  bytes_read: Int = 0,
  bytes_written: Int = 0,

  // Unused bytes that the head passed over in order to avoid a seek. They take as long as a read.
  bytes_passed: Int = 0,
}

// Memory is only used for the bytes that have been written, so a disk can be far larger than it.
pub type SimulatedDisk {
  pub readonly size: Size,
  pub readonly activity: Activity = Activity {},
  head: Int = 0,
  extents: Extents = Extents(),
  arena: Arena = Arena(),

  // Where the last read began. The next one is usually there or just after it.
  recent: Position = Position { leaf: 0, index: 0 },
  ahead: ReadAhead = ReadAhead(),

  // Every byte that the disk holds. Only proofs see it, so it takes no memory.
  pub readonly image: ProofOnly<List<u8>>,
}
  claim @image.size == @size and is_kept(@image, @extents, @arena)

  // What was read ahead is never stale.
  claim @ahead.is_true_to(@extents, @arena)

// Each address has its byte in a cell of its own, or else it's zero.
spec fn is_kept(image: [u8], extents: Extents, arena: Arena) -> Bool {
  share_no_cell(extents) and every at: Int {
    if extents.cell_at(at) is some(cell) {
      0 <= at < image.size and arena.byte_at(cell) == image[at]
    } else {
      not 0 <= at < image.size or image[at] == 0
    }
  }
}

spec fn share_no_cell(extents: Extents) -> Bool {
  every a: Int {
    every b: Int {
      a == b or extents.cell_at(a) is none or extents.cell_at(a) != extents.cell_at(b)
    }
  }
}

// An image with some bytes put at an address.
pub spec fn overwritten(image: [u8], at: Int, bytes: [u8]) -> List<u8> {
  opaque

  claim result.size == image.size
  claim every n in 0..image.size {
    result[n] == if at <= n < at + bytes.size { bytes[n - at] } else { image[n] }
  }

  range_list(0, image.size).map(n => bytes.get(n - at) else image[n])
}

pub spec fn erased(image: [u8], span: Span) -> List<u8> {
  overwritten(image, span.start, repeated_byte(0, span.end - span.start))
}

// What an image holds in some spans, joined together.
pub spec fn bytes_in(image: [u8], spans: [Span]) -> List<u8> {
  last = spans.last() else return []
  bytes_in(image, spans[..spans.size - 1])
    + image[min(last.start, image.size)..min(last.end, image.size)]
}

// The little-endian number in eight bytes.
pub spec fn number_at(image: [u8], at: Int) -> Int {
  if 0 <= at <= image.size - 8 { image[at..at + 8].le_i64(0) else 0 } else { 0 }
}

pub spec fn are_within(spans: [Span], size: Int) -> Bool {
  every span in spans { span.end <= size }
}

// Every byte of a new disk is zero.
pub fn SimulatedDisk.new(size: Size) -> SimulatedDisk {
  claim result.size == size and result.image == repeated_byte(0, size)

  SimulatedDisk { size, image: proof_only(repeated_byte(0, size)) }
}

pub fn SimulatedDisk.reset_activity(edit self) { @activity = Activity {} }

// Appends `count` bytes of the disk to `out`.
pub fn SimulatedDisk.read(edit self, at: Int, count: Int, edit out: List<u8>) {
  require 0 <= at <= @size, 0 <= count <= @size - at
  claim out == old out + @image[at..at + count] and @image == old @image

  out.reserve(count)
  @copy_out(@scan(at, count), edit out)
}

// The first half of a read, which moves the head and counts the bytes. The second is to give the
// span that it returns to `fetch` or `lend`, before the disk is next changed.
internal fn SimulatedDisk.scan(edit self, at: Int, count: Int) -> Span {
  require 0 <= at <= @size, 0 <= count <= @size - at
  claim result.start == at and result.end == at + count and @image == old @image

  @travel(at, count)
  @activity.bytes_read += count
  position = @extents.find_near(at, @recent)
  if position != @recent and @extents.upcoming(position) is some(extent) {
    // Frames are far apart in memory, so mounting and playing would wait for each one's header.
    @arena.prefetch(extent.block)
  }

  @recent = position
  Span { start: at, end: at + count }
}

// Returns the bytes in some spans, joined together.
internal fn SimulatedDisk.fetch(self, scanned: [Span]) -> List<u8> {
  claim if are_within(scanned, @size) { result == bytes_in(@image, scanned) }

  var out = List<u8>()
  out.reserve_exact(scanned.sum(span => span.size()))
  for span in scanned { @copy_out(span, edit out) }
  out
}

// The same as `fetch`, for the start of the frame that a slot holds or points to. It's quicker for
// a caller who reads whole frames in the order of their slots.
internal fn SimulatedDisk.fetch_frame(edit self, slot: Span, scanned: [Span]) -> List<u8> {
  claim if are_within(scanned, @size) { result == bytes_in(@image, scanned) }
  claim @image == old @image

  @ahead.enter(slot, scanned.sum(span => span.size()))
  if scanned is [span] and slot.has(span.start) {
    @ahead.fetch(@extents, @arena, @recent, slot, span) else @fetch(scanned)
  } else {
    @fetch(scanned)
  }
}

// Calls `look` with what `fetch` would return. Bytes that were written together aren't copied.
internal fn SimulatedDisk.lend<R: Owned, E>(self, scanned: [Span], look: fn([u8]) -> R fails E) -> R
    fails E {
  if @peek(scanned) is some(bytes) { look(bytes) } else { look(@fetch(scanned)) }
}

// Returns the bytes without copying them, if they're all in the extent that was last scanned.
fn SimulatedDisk.peek(self, scanned: [Span]) -> [u8]? {
  from self
  claim if result is some(bytes) { bytes == bytes_in(@image, scanned) }

  [span] = scanned else return none
  extent = try @extents.get(@recent)
  if span.start < extent.start or extent.end() < span.end { return none }
  @bytes_of(extent.part(span.start, span.end))
}

fn SimulatedDisk.bytes_of(self, piece: Extent) -> [u8] {
  proved require @extents.lists(piece)
  claim result.size == piece.block.size
  claim every at in piece.start..piece.start + result.size {
    at < @size and result[at - piece.start] == @image[at]
  }

  @arena.bytes(piece.block)
}

fn SimulatedDisk.copy_out(self, span: Span, edit out: List<u8>) {
  claim if span.end <= @size { out == old out + @image[span.start..span.end] }

  var position = @extents.find_near(span.start, @recent), reached = span.start
  while reached < span.end and @extents.get(position) is some(extent) and extent.start < span.end {
    invariant reached == span.end or @extents.leads_to(position, reached)
    invariant if span.end <= @size { out == old out + @image[span.start..reached] }

    piece = extent.part(max(reached, extent.start), min(span.end, extent.end()))
    out.grow_by(piece.start - reached, 0)
    out.extend(@bytes_of(piece))
    reached = piece.end()
    position = @extents.after(position)
  }

  out.grow_by(span.end - reached, 0)
}

pub fn SimulatedDisk.write(edit self, at: Int, bytes: [u8]) {
  require 0 <= at <= @size, bytes.size <= @size - at
  claim @image == overwritten(old @image, at, bytes)

  @write_both(at, [], bytes)
}

// Writes a header with a body just after it, and keeps the two together in memory.
internal fn SimulatedDisk.write_both(edit self, at: Int, header: [u8], body: [u8]) {
  require 0 <= at <= @size, header.size + body.size <= @size - at
  claim @image == overwritten(old @image, at, header + body)

  count = header.size + body.size
  if count == 0 { return }

  // The extents arrive in the cache while the bytes are being copied.
  @extents.prefetch(at)
  block = @arena.store(header, body)
  @begin_write(at, count)
  @extents.insert(Extent { start: at, block })
  @image = proof_only(overwritten(@image, at, header + body))
}

// The same as `write`, for a small change to bytes that were written together. They stay together
// in memory, which lending them and reading ahead depend on.
internal fn SimulatedDisk.patch(edit self, at: Int, bytes: [u8]) {
  require 0 <= at <= @size, bytes.size <= @size - at
  claim @image == overwritten(old @image, at, bytes)

  end = at + bytes.size
  if @extents.get(@extents.find(at)) is some(extent)
      and extent.start <= at
      and end <= extent.end() {
    block = extent.part(at, end).block
    prove every cell: Cell {
      if block.has(cell) { @extents.cell_at(at + cell.offset - block.offset) == cell }
    }

    @travel(at, bytes.size)
    @activity.bytes_written += bytes.size
    @ahead.forget()
    @arena.overwrite(block, bytes)
    @image = proof_only(overwritten(@image, at, bytes))
  } else {
    @write(at, bytes)
  }
}

// Writes the bytes of a span that was scanned at another address, and discards the span. It counts
// as any other write does, but nothing is copied in memory.
internal fn SimulatedDisk.move(edit self, scanned: Span, to: Int) {
  require 0 <= to <= @size, scanned.size() <= @size - to
  require scanned.end <= @size, to + scanned.size() <= scanned.start or scanned.end <= to
  spec moved = (old @image)[scanned.start..scanned.end]
  claim @image == erased(overwritten(old @image, to, moved), scanned)

  @begin_write(to, scanned.size())
  spec before = @extents
  spec shift = to - scanned.start
  while @extents.take_from(scanned) is some(piece) {
    invariant every at: Int {
      if scanned.has(at) {
        if @extents.cell_at(at) is none {
          @extents.cell_at(at + shift) == before.cell_at(at)
        } else {
          @extents.cell_at(at) == before.cell_at(at) and @extents.cell_at(at + shift) is none
        }
      } else {
        to <= at < to + scanned.size() or @extents.cell_at(at) == before.cell_at(at)
      }
    }

    prove every at in piece.start + shift..piece.end() + shift { @extents.cell_at(at) is none }

    @extents.insert(Extent { ..piece, start: to + (piece.start - scanned.start) })
  }

  prove every at: Int {
    @extents.cell_at(at)
      == if scanned.has(at) {
        none
      } else if to <= at < to + scanned.size() {
        before.cell_at(at - shift)
      } else {
        before.cell_at(at)
      }
  }

  @image = proof_only(erased(overwritten(old @image, to, moved), scanned))
}

inline fn SimulatedDisk.begin_write(edit self, at: Int, count: Int) {
  @travel(at, count)
  @activity.bytes_written += count
  @discard(Span { start: at, end: at + count })
}

// Lets the head run on to a later address without seeking.
internal fn SimulatedDisk.pass_to(edit self, at: Int) {
  require @head <= at <= @size

  @activity.bytes_passed += at - @head
  @head = at
}

// Says that these bytes are no longer needed, as TRIM does. They give their memory back, and read
// as zeros.
internal fn SimulatedDisk.discard(edit self, span: Span) {
  claim @image == erased(old @image, span) and @ahead.is_empty()
  claim every at in span.start..span.end { @extents.cell_at(at) is none }

  // A block that's about to be written is left alone.
  claim every cell: Cell {
    (old @extents).uses(cell)
      or (@arena.byte_at(cell) == (old @arena).byte_at(cell) and not @extents.uses(cell))
  }

  @ahead.forget()
  while @extents.take_from(span) is some(piece) {
    invariant every at: Int {
      @extents.cell_at(at) == (old @extents).cell_at(at)
        or (span.has(at) and @extents.cell_at(at) is none)
    }

    invariant every at: Int {
      if @extents.cell_at(at) is some(cell) { @arena.byte_at(cell) == (old @arena).byte_at(cell) }
    }

    invariant every cell: Cell {
      @arena.byte_at(cell) == (old @arena).byte_at(cell) or (old @extents).uses(cell)
    }

    prove every cell: Cell {
      if piece.block.has(cell) {
        (old @extents).cell_at(piece.start + cell.offset - piece.block.offset) == cell
      }
    }

    @arena.release(piece.block)
  }

  @image = proof_only(erased(@image, span))
}

fn SimulatedDisk.travel(edit self, at: Int, count: Int) {
  if count == 0 { return }
  if at != @head { @activity.seeks += 1 }
  @head = at + count
}
