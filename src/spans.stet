// Sets of numbers that are kept as runs: the frames of a sequence, or the free bytes of a disk.

// The numbers from `start` up to, but not including, `end`.
pub data Span { start: Int, end: Int } where 0 <= start <= end

pub fn Span.size(self) -> Int { @end - @start }

pub fn Span.has(self, n: Int) -> Bool { @start <= n < @end }

pub fn Span.is_empty(self) -> Bool { @start == @end }

pub fn Span.moved_by(self, distance: Int) -> Span {
  Span { start: @start + distance, end: @end + distance }
}

// The smallest span that holds both.
pub fn Span.hull(self, other: Span) -> Span {
  Span { start: min(@start, other.start), end: max(@end, other.end) }
}

// Returns none if the two have no number in common.
pub fn Span.overlap(self, other: Span) -> Span? {
  (start, end) = (max(@start, other.start), min(@end, other.end))
  if start < end { Span { start, end } } else { none }
}

pub const everything = Span { start: 0, end: Int.max_value() }

pub fn single(n: Int) -> Span { Span { start: n, end: n + 1 } }

pub type SpanSet { pub readonly runs: List<Span> = [] }
  claim are_fewest(@runs)

// The runs are in order, and none is empty or touches another, so no fewer could hold their
// numbers.
pub spec fn are_fewest(runs: [Span]) -> Bool {
  (every run in runs { run.start < run.end }) and every j in 0..runs.size {
    every i in 0..j { runs[i].end < runs[j].start }
  }
}

pub spec fn holds(runs: [Span], n: Int) -> Bool {
  any run in runs { run.start <= n < run.end }
}

// No two share a number.
pub spec fn are_apart(spans: [Span]) -> Bool {
  every j in 0..spans.size {
    every i in 0..j {
      spans[i].end <= spans[j].start or spans[j].end <= spans[i].start
    }
  }
}

// How many numbers there are in some runs that don't overlap.
pub spec fn total_size(runs: [Span]) -> Int { runs.sum(run => run.end - run.start) }

pub fn SpanSet.new() -> SpanSet { SpanSet {} }

pub fn SpanSet.is_empty(self) -> Bool { @runs.is_empty() }

// How many of the set's numbers aren't in a span. The runs that lie inside the span cost no time.
pub fn SpanSet.count_outside(self, span: Span) -> Int {
  below = @runs_in(Span { start: 0, end: span.start })
  above = @runs_in(Span { start: span.end, end: everything.end })
  below.sum(run => run.size()) + above.sum(run => run.size())
}

// The smallest span that holds the whole set.
pub fn SpanSet.hull(self) -> Span? {
  claim (result is none) == @runs.is_empty()
  claim if result is some(hull) {
    holds(@runs, hull.start) and holds(@runs, hull.end - 1) and every n: Int {
      if holds(@runs, n) { hull.has(n) }
    }
  }

  (try @runs.first()).hull(try @runs.last())
}

pub fn SpanSet.run_around(self, n: Int) -> Span? {
  claim (result is not none) == holds(@runs, n)
  claim if result is some(run) { run.start <= n < run.end and @runs.has(run) }

  run = try @runs.get(@runs.partition_point(run => run.end <= n))
  if run.start <= n { run } else { none }
}

// The longest span that has this number and none of the set's. It's empty if the set has the
// number.
pub fn SpanSet.gap_around(self, n: Int) -> Span {
  claim every other in result.start..result.end { not holds(@runs, other) }

  if @has(n) { return Span { start: n, end: n } }
  next = @runs.partition_point(run => run.end <= n)
  Span { start: @runs.get(next - 1)?.end else 0, end: @runs.get(next)?.start else everything.end }
}

pub fn SpanSet.has(self, n: Int) -> Bool {
  claim result == holds(@runs, n)

  @run_around(n) is not none
}

pub fn SpanSet.has_all(self, span: Span) -> Bool {
  claim result == every n in span.start..span.end { holds(@runs, n) }

  span.is_empty() or (@run_around(span.start) is some(run) and span.end <= run.end)
}

pub fn SpanSet.add(edit self, span: Span) {
  claim every n: Int {
    holds(@runs, n) == (holds(old @runs, n) or span.start <= n < span.end)
  }

  claim if every n in span.start..span.end { not holds(old @runs, n) } {
    total_size(@runs) == total_size(old @runs) + span.size()
  }

  if span.is_empty() { return }
  (from, to) = @touching(span)
  prove if every n in span.start..span.end { not holds(@runs, n) } {
    every run in @runs { run.end <= span.start or span.end <= run.start }
  } by {
    prove every run in @runs {
      holds(@runs, max(run.start, span.start)) or run.end <= span.start
    }
  }

  if from == to {
    @runs.insert(from, span)
  } else {
    @runs[from] = span.hull(@runs[from]).hull(@runs[to - 1])
    @runs.remove_range(from + 1, to)
  }
}

pub fn SpanSet.remove(edit self, span: Span) {
  claim every n: Int {
    holds(@runs, n) == (holds(old @runs, n) and not span.start <= n < span.end)
  }

  claim if (old self).has_all(span) { total_size(@runs) == total_size(old @runs) - span.size() }

  if span.is_empty() { return }
  (from, to) = @overlapping(span)
  if from == to { return }

  first = @runs[from]
  last = @runs[to - 1]
  var left_over = List<Span>()
  if first.start < span.start { left_over.push(Span { start: first.start, end: span.start }) }
  if span.end < last.end { left_over.push(Span { start: span.end, end: last.end }) }
  @runs.replace_range(from, to, left_over)
}

// The runs that overlap or touch a span, which are all that adding or removing it can change.
pub fn SpanSet.runs_touching(self, span: Span) -> [Span] {
  from self

  (first, end) = @touching(span)
  @runs[first..end]
}

// The runs of numbers in the span that the set holds.
pub fn SpanSet.runs_in(self, span: Span) -> List<Span> {
  claim are_fewest(result)
    and every run in result { span.start <= run.start and run.end <= span.end }
  claim every n: Int {
    holds(result, n) == (span.start <= n < span.end and holds(@runs, n))
  }

  if span.is_empty() { return [] }
  (from, to) = @overlapping(span)
  @runs[from..to].map(run => Span {
    start: max(run.start, span.start),
    end: min(run.end, span.end),
  })
}

// The runs of numbers in the span that the set lacks.
pub fn SpanSet.gaps_in(self, span: Span) -> List<Span> {
  claim are_fewest(result)
    and every gap in result { span.start <= gap.start and gap.end <= span.end }
  claim every n: Int {
    holds(result, n) == (span.start <= n < span.end and not holds(@runs, n))
  }

  var gaps = List<Span>(), start = span.start
  held = @runs_in(span)
  for done, run in held {
    invariant start == if done == 0 { span.start } else { held[done - 1].end }
    invariant are_fewest(gaps) and every gap in gaps { span.start <= gap.start and gap.end < start }
    invariant every n: Int {
      holds(gaps, n) == (span.start <= n < start and not holds(held, n))
    }

    if start < run.start { gaps.push(Span { start, end: run.start }) }
    start = run.end
  }

  if start < span.end { gaps.push(Span { start, end: span.end }) }
  gaps
}

// Returns the positions of the runs that a span overlaps or touches.
fn SpanSet.touching(self, span: Span) -> (Int, Int) {
  from = @runs.partition_point(run => run.end < span.start)
  to = @runs.partition_point(run => run.start <= span.end)
  (from, to)
}

// Returns the positions of the runs that share a number with a span that isn't empty.
fn SpanSet.overlapping(self, span: Span) -> (Int, Int) {
  from = @runs.partition_point(run => run.end <= span.start)
  to = @runs.partition_point(run => run.start < span.end)
  (from, to)
}
