// A disk, and the record of which parts of it are free.

import ./disk { SimulatedDisk }
import ./spans { Span, SpanSet, holds }

// Space is handed out in whole sectors. The first sector never is, so address 0 can mean "nowhere".
pub const sector_size = 512

pub data NoSpace {}

pub type Store { pub disk: SimulatedDisk, pub readonly free: SpanSet, pub readonly free_bytes: Int }

pub fn Store.new(take disk: SimulatedDisk) -> Store {
  require disk.size >= sector_size

  usable = Span { start: sector_size, end: disk.size - disk.size % sector_size }
  var free = SpanSet()
  free.add(usable)
  Store { disk, free, free_bytes: usable.size() }
}

pub fn Store.largest_gap(self) -> Int { @free.runs.max_by(gap => gap.size())?.size() else 0 }

// Takes exactly this span. Returns false, and takes nothing, if any of it isn't free.
pub fn Store.try_take(edit self, span: Span) -> Bool {
  claim if result { is_taken_from(old @free, @free, span) } else { @free.runs == old @free.runs }

  if not @free.has_all(span) { return false }
  @free.remove(span)
  @free_bytes -= span.size()
  true
}

// Whether two numbers that were read from the disk describe one or more of its sectors.
pub fn Store.is_whole_sectors(self, start: Int, size: Int) -> Bool {
  start % sector_size == 0
    and size % sector_size == 0
    and start >= 0
    and 0 < size <= @disk.size - start
}

// Like `try_take`, for numbers that were read from the disk.
pub fn Store.try_adopt(edit self, start: Int, size: Int) -> Bool {
  @is_whole_sectors(start, size) and @try_take(Span { start, end: start + size })
}

// Takes the lowest free span of this size. Sequences fill the disk from this end.
pub fn Store.take_low(edit self, size: Int) -> Span? {
  claim if result is some(span) {
    span.size() == size and is_taken_from(old @free, @free, span)
  }

  start = (try @free.runs.first_where(run => run.size() >= size)).start
  span = Span { start, end: start + size }
  if @try_take(span) { span } else { none }
}

// Takes the highest free span of this size. All else fills the disk from this end, where it
// doesn't stand in the way of a sequence that's growing.
pub fn Store.take_high(edit self, size: Int) -> Span? {
  claim if result is some(span) {
    span.size() == size and is_taken_from(old @free, @free, span)
  }

  end = (try @free.runs.last_where(run => run.size() >= size)).end
  span = Span { start: end - size, end }
  if @try_take(span) { span } else { none }
}

pub fn Store.release(edit self, span: Span) {
  if span.is_empty() { return }
  @free.add(span)
  @free_bytes += span.size()
  @disk.discard(span)
}

// Every byte of the span was free and no longer is, and the other bytes are as they were.
spec fn is_taken_from(before: SpanSet, after: SpanSet, span: Span) -> Bool {
  every n: Int {
    if span.start <= n < span.end {
      holds(before.runs, n) and not holds(after.runs, n)
    } else {
      holds(after.runs, n) == holds(before.runs, n)
    }
  }
}
