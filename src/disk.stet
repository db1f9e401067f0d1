// A disk in memory, with one head whose movements are counted.

import ./arena { Arena }
import ./extents { Extent, Extents, Position }
import ./read_ahead { ReadAhead }
import ./spans { Span }

// What a disk has done since it was made, or since its counts were reset.
pub data Activity {
  // The reads and writes that didn't begin where the head already was.
  seeks: Int = 0,
  bytes_read: Int = 0,
  bytes_written: Int = 0,

  // Unused bytes that the head passed over in order to avoid a seek. They take as long as a read.
  bytes_passed: Int = 0,
}

// Memory is only used for the bytes that have been written, so a disk can be far larger than it.
pub type SimulatedDisk {
  pub readonly size: Size,
  pub readonly activity: Activity = Activity {},
  head: Int = 0,
  extents: Extents = Extents(),
  arena: Arena = Arena(),

  // Where the last read began. The next one is usually there or just after it.
  recent: Position = Position { leaf: 0, index: 0 },
  ahead: ReadAhead = ReadAhead(),
}

// Every byte of a new disk is zero.
pub fn SimulatedDisk.new(size: Size) -> SimulatedDisk { SimulatedDisk { size } }

pub fn SimulatedDisk.reset_activity(edit self) { @activity = Activity {} }

// Appends `count` bytes of the disk to `out`.
pub fn SimulatedDisk.read(edit self, at: Int, count: Int, edit out: List<u8>) {
  require 0 <= at <= @size, 0 <= count <= @size - at

  out.reserve(count)
  @copy_out(@scan(at, count), edit out)
}

// The first half of a read, which moves the head and counts the bytes. The second is to give the
// span that it returns to `fetch` or `lend`, before the disk is next changed.
internal fn SimulatedDisk.scan(edit self, at: Int, count: Int) -> Span {
  require 0 <= at <= @size, 0 <= count <= @size - at

  @travel(at, count)
  @activity.bytes_read += count
  position = @extents.find_near(at, @recent)
  if position != @recent and @extents.upcoming(position) is some(extent) {
    // Frames are far apart in memory, so mounting and playing would wait for each one's header.
    @arena.prefetch(extent.block)
  }

  @recent = position
  Span { start: at, end: at + count }
}

// Returns the bytes in some spans, joined together.
internal fn SimulatedDisk.fetch(self, scanned: [Span]) -> List<u8> {
  var out = List<u8>()
  out.reserve_exact(scanned.sum(span => span.size()))
  for span in scanned { @copy_out(span, edit out) }
  out
}

// The same as `fetch`, for the start of the frame that a slot holds or points to. It's quicker for
// a caller who reads whole frames in the order of their slots.
internal fn SimulatedDisk.fetch_frame(edit self, slot: Span, scanned: [Span]) -> List<u8> {
  @ahead.enter(slot, scanned.sum(span => span.size()))
  if scanned is [span] and slot.has(span.start) {
    @ahead.fetch(@extents, @arena, @recent, slot, span) else @fetch(scanned)
  } else {
    @fetch(scanned)
  }
}

// Calls `look` with what `fetch` would return. Bytes that were written together aren't copied.
internal fn SimulatedDisk.lend<R: Owned, E>(self, scanned: [Span], look: fn([u8]) -> R fails E) -> R
    fails E {
  if scanned is [span]
      and @extents.get(@recent) is some(extent)
      and extent.start <= span.start
      and span.end <= extent.end() {
    look(@arena.bytes(extent.part(span.start, span.end).block))
  } else {
    look(@fetch(scanned))
  }
}

fn SimulatedDisk.copy_out(self, span: Span, edit out: List<u8>) {
  var position = @extents.find_near(span.start, @recent), reached = span.start
  while reached < span.end and @extents.get(position) is some(extent) and extent.start < span.end {
    piece = extent.part(max(reached, extent.start), min(span.end, extent.end()))
    out.grow_by(piece.start - reached, 0)
    out.extend(@arena.bytes(piece.block))
    reached = piece.end()
    position = @extents.after(position)
  }

  out.grow_by(span.end - reached, 0)
}

pub fn SimulatedDisk.write(edit self, at: Int, bytes: [u8]) {
  require 0 <= at <= @size, bytes.size <= @size - at

  @write_both(at, [], bytes)
}

// Writes a header with a body just after it, and keeps the two together in memory.
internal fn SimulatedDisk.write_both(edit self, at: Int, header: [u8], body: [u8]) {
  require 0 <= at <= @size, header.size + body.size <= @size - at

  count = header.size + body.size
  if count == 0 { return }

  // The extents arrive in the cache while the bytes are being copied.
  @extents.prefetch(at)
  block = @arena.store(header, body)
  @begin_write(at, count)
  @extents.insert(Extent { start: at, block })
}

// Writes the bytes of a span that was scanned at another address, and discards the span. It counts
// as any other write does, but nothing is copied in memory.
internal fn SimulatedDisk.move(edit self, scanned: Span, to: Int) {
  require 0 <= to <= @size, scanned.size() <= @size - to
  require to + scanned.size() <= scanned.start or scanned.end <= to

  @begin_write(to, scanned.size())
  while @extents.take_from(scanned) is some(piece) {
    @extents.insert(Extent { ..piece, start: to + (piece.start - scanned.start) })
  }
}

fn SimulatedDisk.begin_write(edit self, at: Int, count: Int) {
  @travel(at, count)
  @activity.bytes_written += count
  @discard(Span { start: at, end: at + count })
}

// Lets the head run on to a later address without seeking.
internal fn SimulatedDisk.pass_to(edit self, at: Int) {
  require @head <= at <= @size

  @activity.bytes_passed += at - @head
  @head = at
}

// Says that these bytes are no longer needed, as TRIM does. They give their memory back, and read
// as zeros.
internal fn SimulatedDisk.discard(edit self, span: Span) {
  @ahead.forget()
  while @extents.take_from(span) is some(piece) { @arena.release(piece.block) }
}

fn SimulatedDisk.travel(edit self, at: Int, count: Int) {
  if count == 0 { return }
  if at != @head { @activity.seeks += 1 }
  @head = at + count
}
