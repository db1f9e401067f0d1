// Copies the next frames on all cores, once a caller is seen reading slot after slot.
//
// One core can only copy as fast as it can wait for memory. None of this moves the disk's head or
// is counted: a copy is only handed over for a read that has been scanned as usual.

import parallel

import ./arena { Arena }
import ./extents { Extent, Extents, Position }
import ./spans { Span }

// Below these sizes, waking the other cores costs more than it saves.
pub const smallest_frame = 4 << 10
pub const smallest_batch = 256 << 10

// A batch of small frames should stay in the cache. One of large frames needs a few for each core.
const usual_batch = 1 << 20
const large_frames_in_batch = 8

const largest_batch = 32 << 20
const most_slots = 256

data Copied { span: Span, bytes: List<u8> }

pub type ReadAhead {
  // Where the last slot that was read ends, and the bytes read in turn up to there. No more than
  // that is read ahead, so a caller who stops has wasted at most half of the copying.
  reached: Int = 0,
  streak: Int = 0,

  // The next one is last.
  ready: List<Copied> = [],
}

pub spec fn ReadAhead.is_empty(self) -> Bool { @ready.is_empty() }

// Every copy is of what the disk holds now.
pub spec fn ReadAhead.is_true_to(self, extents: Extents, arena: Arena) -> Bool {
  every copied in @ready { is_copy(copied.bytes, copied.span, extents, arena) }
}

pub spec fn is_copy(bytes: [u8], span: Span, extents: Extents, arena: Arena) -> Bool {
  bytes.size == span.end - span.start and every at in span.start..span.end {
    extents.cell_at(at) is some(cell)
      and (arena.byte_at(cell) is none or arena.byte_at(cell) == bytes[at - span.start])
  }
}

pub fn ReadAhead.new() -> ReadAhead { ReadAhead {} }

// This has to be called whenever the disk changes.
pub fn ReadAhead.forget(edit self) {
  @streak = 0
  @ready.clear()
}

// Notes that `size` bytes are being read for the frame in this slot.
pub fn ReadAhead.enter(edit self, slot: Span, size: Int) {
  claim @ready.is_prefix_of(old @ready)

  if slot.start != @reached { @forget() }
  @reached = slot.end
  @streak += size
  while @ready.last() is some(next) and next.span.start < slot.start { @ready.pop() }
}

// Returns a copy of the bytes in a span of the slot that was entered, if it has one or it's time to
// make some. `position` is that of the extent where the span starts.
pub fn ReadAhead.fetch(
  edit self,
  extents: Extents,
  arena: Arena,
  position: Position,
  slot: Span,
  span: Span,
) -> List<u8>? {
  proved require @is_true_to(extents, arena)
  claim @is_true_to(extents, arena)
  claim if result is some(bytes) { is_copy(bytes, span, extents, arena) }

  if @ready.is_empty() and @streak >= smallest_batch and span.size() >= smallest_frame {
    wanted = (large_frames_in_batch * span.size()).clamp(usual_batch, largest_batch)
    batch = next_frames(extents, position, slot, span, min(wanted, @streak))
    @ready = parallel.map(batch, frame => Copied {
      span: Span { start: frame.start, end: frame.end() },
      bytes: copy arena.bytes(frame.block),
    })

    @ready.reverse()
  }

  if (try @ready.last()).span != span { return none }
  next = try @ready.pop()
  take next.bytes
}

// The frame in a span, and those in the slots that follow it with no gap, up to `budget` bytes in
// all. It's empty if the span is only a part of a frame.
fn next_frames(
  extents: Extents,
  from: Position,
  slot: Span,
  span: Span,
  budget: Int,
) -> List<Extent> {
  claim every frame in result { extents.lists(frame) }

  if extents.get(from)?.end() != span.end { return [] }

  header_size = span.start - slot.start
  var frames = List<Extent>(), position = from, start = slot.start, size = 0
  for _ in 0..most_slots {
    extent = extents.get(position) else break
    size += extent.block.size
    if extent.start != start or size > budget { break }
    if extent.block.size > header_size {
      frames.push(extent.part(start + header_size, extent.end()))
    }

    position = extents.after(position)
    start += slot.size()
  }

  frames
}
