// Turns a shot's frame numbers into the indexes under which its sequence keeps them.
//
// Frames that are on the shot's step have consecutive indexes, so a shot on twos has no gaps in its
// slots or in its record. Any other frame is kept far beyond those. With a step of 1, a frame's
// index is its number.

import ./spans { Span, SpanSet, holds, single }

// No counter reaches this.
pub const frame_bound = 1_000_000_000_000_000_000

// The index that frame 0 has if it's off the step.
const off_step = 2 * frame_bound

// `phase` is the lowest frame that's on the step.
pub data Numbering { step: Int = 1, phase: Int = 0 } where 0 <= phase < step

// It's negative for a number that no frame can have, so no two frames share an index.
pub spec fn Numbering.index_for(self, frame: Int) -> Int {
  opaque

  claim if @step == 1 { result == frame }
  claim if result >= 0 { @frame_for(result) == frame }
  claim if 0 <= frame < frame_bound {
    0 <= result < 3 * frame_bound
  } else {
    @step == 1 or result < 0
  }

  if @step == 1 { return frame }
  if not 0 <= frame < frame_bound { return -1 }
  if frame % @step == @phase { frame / @step } else { off_step + frame }
}

pub spec fn Numbering.frame_for(self, index: Int) -> Int {
  opaque

  claim if @step == 1 { result == index }

  if @step == 1 or index < off_step { index * @step + @phase } else { index - off_step }
}

pub fn Numbering.index_of(self, frame: Int) -> Int {
  require 0 <= frame < frame_bound
  claim result == @index_for(frame)

  if @step == 1 { return frame }
  if frame % @step == @phase { frame / @step } else { off_step + frame }
}

// Returns none if no frame has this index.
pub fn Numbering.frame_at(self, index: Int) -> Int? {
  claim if result is some(frame) { 0 <= frame < frame_bound and @index_for(frame) == index }

  if index < 0 { return none }
  frame = if index < off_step {
    try (try index.checked_mul(@step)).checked_add(@phase)
  } else {
    index - off_step
  }

  if frame < frame_bound and @index_of(frame) == index { frame } else { none }
}

// No frame below `frame_limit` has an index as high as this.
pub fn Numbering.index_limit(self, frame_limit: Int) -> Int {
  if @step == 1 { frame_limit } else { off_step + frame_limit }
}

// The indexes of the frames in a span that are on the step.
pub fn Numbering.indexes_in(self, frames: Span) -> Span {
  claim every frame in 0..frame_bound {
    if frames.end <= frame_bound {
      result.has(@index_for(frame)) == (frames.has(frame) and frame % @step == @phase)
    }
  }

  Span { start: @count_below(frames.start), end: @count_below(frames.end) }
}

// How many frames below this one are on the step.
fn Numbering.count_below(self, frame: Int) -> Int {
  if frame <= @phase { 0 } else { (frame - 1 - @phase) / @step + 1 }
}

// The frames that have these indexes.
pub fn Numbering.frames_at(self, indexes: SpanSet) -> SpanSet {
  claim every frame: Int {
    holds(result.runs, frame) == holds(indexes.runs, @index_for(frame))
  }

  if @step == 1 { return indexes }

  var all = List<Int>()
  for done, run in indexes.runs {
    for index in run.start..run.end {
      invariant every frame: Int {
        all.has(frame)
          == (holds(indexes.runs[..done], @index_for(frame))
            or run.start <= @index_for(frame) < index)
      }

      all.push(@frame_at(index) else panic("a sequence only has the indexes of frames"))
    }
  }

  // Taken in order, each frame only changes the end of a list.
  all.sort()
  var frames = SpanSet()
  for done, frame in all {
    invariant every n: Int { holds(frames.runs, n) == all[..done].has(n) }

    frames.add(single(frame))
  }

  frames
}

// How indexes change when an offset is added to every frame's number. The `low` ones, whose frames
// are on the step, move by `steps`, and the `high` ones by `offset`. Both spans leave out the
// frames that would have no number.
pub data Shift { low: Span, steps: Int, high: Span, offset: Int }
  where low.end < high.start
    and 0 <= low.start + steps
    and low.end + steps < high.start + offset
    and high.end + offset <= 3 * frame_bound

pub spec fn Shift.keeps(self, index: Int) -> Bool {
  opaque
  @low.start <= index < @low.end or @high.start <= index < @high.end
}

// Where an index goes.
pub spec fn Shift.target(self, index: Int) -> Int {
  opaque

  claim if @keeps(index) { 0 <= result < 3 * frame_bound and @source(result) == index }

  index + if index < @high.start { @steps } else { @offset }
}

// The index that goes to this one, or -1 if none does.
pub spec fn Shift.source(self, index: Int) -> Int {
  opaque

  if @low.start <= index - @steps < @low.end { return index - @steps }
  if @high.start <= index - @offset < @high.end { index - @offset } else { -1 }
}

pub proof fn source_goes_back(shift: Shift, index: Int) {
  about shift.source(index)
  claim shift.source(index) == -1
    or (shift.keeps(shift.source(index)) and shift.target(shift.source(index)) == index)
}

// How a shot is numbered once an offset has been added to its frames.
pub spec fn Numbering.moved_by(self, offset: Int) -> Numbering {
  opaque

  claim result.step == @step

  Numbering { ..self, phase: (@phase + offset).floor_mod(@step) }
}

// It takes each frame's index to that of its new number, if both numbers are below the limit.
pub spec fn Shift.adds(self, offset: Int, before: Numbering, frame_limit: Int) -> Bool {
  every frame in 0..frame_limit {
    if 0 <= frame + offset < frame_limit {
      @keeps(before.index_for(frame))
        and @target(before.index_for(frame)) == before.moved_by(offset).index_for(frame + offset)
    }
  }
}

pub fn Numbering.shift_by(self, offset: Int, frame_limit: Int) -> Shift {
  require offset.abs() < frame_limit <= frame_bound
  claim result.adds(offset, self, frame_limit)

  frames = Span { start: max(0, -offset), end: frame_limit - max(0, offset) }
  Shift {
    low: @indexes_in(frames),
    steps: (@phase + offset).floor_div(@step),
    high: frames.moved_by(off_step),
    offset,
  }
}

// The indexes that have somewhere to go.
pub fn Shift.kept(self) -> SpanSet {
  claim every index: Int { holds(result.runs, index) == @keeps(index) }

  var kept = SpanSet()
  kept.add(@low)
  kept.add(@high)
  kept
}

pub fn Shift.distance(self, index: Int) -> Int {
  claim index + result == @target(index)

  if index < @high.start { @steps } else { @offset }
}

// Where some neighboring indexes go, all of which are kept.
pub fn Shift.moved(self, indexes: Span) -> Span {
  proved require not indexes.is_empty()
    and every index in indexes.start..indexes.end { @keeps(index) }
  claim result.start == @target(indexes.start) and result.end == @target(indexes.end - 1) + 1
  claim result.size() == indexes.size()
  claim every index: Int {
    result.has(index) == (indexes.start <= @source(index) < indexes.end)
  }

  claim every index in result.start..result.end {
    @source(index) - indexes.start == index - result.start
  }

  prove not @keeps(@low.end) and @keeps(indexes.start) and @keeps(indexes.end - 1)
  indexes.moved_by(@distance(indexes.start))
}

pub fn Shift.all_moved(self, indexes: SpanSet) -> SpanSet {
  proved require every index: Int {
    if holds(indexes.runs, index) { @keeps(index) }
  }

  claim every index: Int {
    holds(result.runs, index) == holds(indexes.runs, @source(index))
  }

  var moved = SpanSet()
  for run in indexes.runs { moved.add(@moved(run)) }

  moved
}
