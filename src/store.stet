// A disk, and the record of which parts of it are free.

import ./disk { SimulatedDisk }
import ./gaps { GapsBySize }
import ./spans { Span, SpanSet, holds, total_size }

// Space is handed out in whole sectors. The first sector never is, so address 0 can mean "nowhere".
pub const sector_size = 512

pub data NoSpace {}

pub type Store {
  pub disk: SimulatedDisk,
  pub readonly free: SpanSet,
  pub readonly gaps: GapsBySize,
  pub readonly free_bytes: Int,

  // What's taken for empty slots that could be given up. Each sequence keeps its own share up to
  // date, so that a refusal needn't ask them all.
  pub spare_bytes: Int = 0,

  // Where the last whole sector ends.
  end: Int,
} where end <= disk.size
  claim every n: Int {
    if holds(@free.runs, n) { sector_size <= n < @end }
  }
  claim @free_bytes == total_size(@free.runs)
  claim every gap: Span { @gaps.has(gap) == @free.runs.has(gap) }

// The byte at an address, or none if the address hasn't been handed out.
pub spec fn Store.byte_at(self, n: Int) -> u8? {
  if sector_size <= n < @end and not holds(@free.runs, n) { @disk.image[n] } else { none }
}

pub spec fn Store.is_taken(self, n: Int) -> Bool { @byte_at(n) is not none }

pub spec fn Store.has_taken(self, spans: [Span]) -> Bool {
  every n: Int {
    if holds(spans, n) { @is_taken(n) }
  }
}

// The same space is taken, and it holds the same bytes.
pub spec fn Store.is_like(self, other: Store) -> Bool {
  every n: Int { @byte_at(n) == other.byte_at(n) }
}

// It's like the other store, but has taken some spans that are free in that one.
pub spec fn Store.adds(self, spans: [Span], other: Store) -> Bool {
  every n: Int {
    if holds(spans, n) {
      @is_taken(n) and not other.is_taken(n)
    } else {
      @byte_at(n) == other.byte_at(n)
    }
  }
}

pub fn Store.new(take disk: SimulatedDisk) -> Store {
  require disk.size >= sector_size
  claim every n: Int { not result.is_taken(n) }

  usable = Span { start: sector_size, end: disk.size - disk.size % sector_size }
  var free = SpanSet(), gaps = GapsBySize()
  free.add(usable)
  gaps.add(free.runs)
  Store { disk, free, gaps, free_bytes: usable.size(), end: usable.end }
}

// A store for trying what would fit if some more spans were free. Its disk is blank.
pub fn Store.trial(self, freed: [Span]) -> Store {
  // Taken in order of address, each span only changes the end of a list.
  var free = SpanSet(), trial = Store(SimulatedDisk(@disk.size))
  for span in (@free.runs + freed).sorted_by(span => span.start) { free.add(span) }
  for span in free.gaps_in(Span { start: sector_size, end: @end }) {
    if not trial.try_take(span) { panic("a new store is all free") }
  }

  trial
}

pub fn Store.largest_gap(self) -> Int {
  claim every run in @free.runs { run.size() <= result }
  claim result == 0 or any run in @free.runs { run.size() == result }

  @gaps.largest()
}

// Takes exactly this span. Returns false, and takes nothing, if any of it isn't free.
pub fn Store.try_take(edit self, span: Span) -> Bool {
  claim result == (old @free).has_all(span)
  claim if result { @adds([span], old self) } else { identical(self, old self) }
  claim if result and not span.is_empty() { sector_size <= span.start and span.end <= @disk.size }

  if not @free.has_all(span) { return false }
  @gaps.remove(@free.runs_touching(span))
  @free.remove(span)
  @gaps.add(@free.runs_touching(span))
  @free_bytes -= span.size()
  true
}

// Whether two numbers that were read from the disk describe one or more of its sectors.
pub fn Store.is_whole_sectors(self, start: Int, size: Int) -> Bool {
  start % sector_size == 0
    and size % sector_size == 0
    and start >= 0
    and 0 < size <= @disk.size - start
}

// Like `try_take`, for numbers that were read from the disk.
pub fn Store.try_adopt(edit self, start: Int, size: Int) -> Bool {
  claim if result {
    size >= sector_size
      and start >= sector_size
      and start + size <= @disk.size
      and @adds([Span { start, end: start + size }], old self)
  } else {
    identical(self, old self)
  }

  @is_whole_sectors(start, size) and @try_take(Span { start, end: start + size })
}

// Where the lowest gap that has this many bytes starts, of those from `floor` up.
pub fn Store.lowest_gap(self, size: Int, floor: Int = 0) -> Int? {
  if size > @largest_gap() { return none }
  @free.runs.first_where(run => run.size() >= size and run.start >= floor)?.start
}

// Takes the lowest free span of this size, in the gaps from `floor` up. Sequences fill the disk
// from this end.
pub fn Store.take_low(edit self, size: Int, floor: Int = 0) -> Span? {
  claim match result {
    some(span) => span.size() == size and @adds([span], old self)
    none => identical(self, old self)
      and every run in @free.runs { run.size() < size or run.start < floor }
  }

  start = try @lowest_gap(size, floor)
  span = Span { start, end: start + size }
  if @try_take(span) { span } else { none }
}

// Takes the highest free span of this size. All else fills the disk from this end, where it
// doesn't stand in the way of a sequence that's growing.
pub fn Store.take_high(edit self, size: Int) -> Span? {
  claim match result {
    some(span) => span.size() == size and @adds([span], old self)
    none => identical(self, old self) and every run in @free.runs { run.size() < size }
  }

  if size > @largest_gap() { return none }
  end = (try @free.runs.last_where(run => run.size() >= size)).end
  span = Span { start: end - size, end }
  if @try_take(span) { span } else { none }
}

pub fn Store.release(edit self, span: Span) {
  // Only what was taken is freed, so nothing is freed twice.
  proved require @has_taken([span])
  claim (old self).adds([span], self)

  if span.is_empty() { return }
  @gaps.remove(@free.runs_touching(span))
  @free.add(span)
  @gaps.add(@free.runs_touching(span))
  @free_bytes += span.size()
  @disk.discard(span)
}
