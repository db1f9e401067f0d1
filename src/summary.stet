// What a caller is told about a sequence. Making it doesn't touch the disk.

import ./declarations { Declaration }
import ./directory { Directory, Shot }
import ./names { Pattern }
import ./numbering { Numbering, frame_bound }
import ./spans { Span, are_fewest, holds }

// The frames from `first` to `last`, including both, or every second of them if `step` is 2.
pub data FrameRange { first: Int, last: Int, step: Int = 1 }

// Writes "1001-1040", "1003-1007x2", or "1001" for a single frame.
pub FrameRange is Shown {
  fn text(self) -> Text {
    if @first == @last { return "{@first}" }
    if @step == 1 { "{@first}-{@last}" } else { "{@first}-{@last}x{@step}" }
  }
}

pub spec fn covers(ranges: [FrameRange], frame: Int) -> Bool {
  any range in ranges { range.has(frame) }
}

spec fn FrameRange.has(self, frame: Int) -> Bool {
  @first <= frame <= @last and @step >= 1 and (frame - @first) % @step == 0
}

// They have this step and end on it. They're in order, and none is empty or carries on from
// another, so no fewer could cover their frames.
pub spec fn are_tidy(ranges: [FrameRange], step: Int) -> Bool {
  (every range in ranges { range.step == step and range.has(range.last) })
    and every j in 0..ranges.size {
      every i in 0..j { ranges[i].last + step < ranges[j].first }
    }
}

pub data SequenceSummary {
  pattern: Pattern,

  // Of a declared shot, these are just the declared frames.
  present: List<FrameRange>,

  // It counts the extras too.
  frame_count: Int,
  reserved: FrameRange?,

  // The largest, if its slots differ in size, and 0 if it has none.
  slot_size: Int,

  // How many frames are too large for their slots.
  frames_elsewhere: Int,

  // How many rows of equal slots it has on the disk.
  bands: Int,
  declared: FrameRange? = none,

  // The frames that are present, and aren't among those that were declared.
  extras: List<FrameRange> = [],
}

// Writes "beauty.####.exr 1001-1040,1042", or with extras "a.####.exr 1-3x2,7 +2,10-12".
pub SequenceSummary is Shown {
  fn text(self) -> Text {
    if @extras.is_empty() { return "{@pattern} {listed(@present)}" }
    gap = if @present.is_empty() { "" } else { " " }
    "{@pattern} {listed(@present)}{gap}+{listed(@extras)}"
  }
}

fn listed(ranges: [FrameRange]) -> Text { ranges.map(range => "{range}").join(",") }

fn range_of(run: Span) -> FrameRange { FrameRange { first: run.start, last: run.end - 1 } }

pub fn ranges_of(runs: [Span]) -> List<FrameRange> {
  claim every frame: Int { covers(result, frame) == holds(runs, frame) }
  claim if are_fewest(runs) { are_tidy(result, 1) }

  runs.map(range_of)
}

// The ranges of the declared frames that have these indexes.
fn stepped_ranges_of(shot: Declaration, runs: [Span]) -> List<FrameRange> {
  proved require every run in runs {
    run.end <= frame_bound and shot.numbering().phase + (run.end - 1) * shot.step < frame_bound
  }

  proved require are_fewest(runs)
  claim every frame: Int {
    covers(result, frame) == holds(runs, shot.numbering().index_for(frame))
  }

  claim are_tidy(result, shot.step)

  ranges = runs.map(run => stepped_range_of(shot.numbering(), run))

  // Without this step, the proof is a long search, which can fail in an importer's program.
  prove every at, range in ranges {
    range.has(range.last) and every frame: Int {
      range.has(frame) == runs[at].has(shot.numbering().index_for(frame))
    }
  } by {
    stepped_range_has(shot.numbering(), runs[at], range)
  }

  ranges
}

fn stepped_range_of(numbering: Numbering, run: Span) -> FrameRange {
  Numbering { step, phase } = numbering
  FrameRange { first: phase + run.start * step, last: phase + (run.end - 1) * step, step }
}

proof fn stepped_range_has(numbering: Numbering, run: Span, range: FrameRange) {
  require run.start < run.end <= frame_bound, range.step == numbering.step, range.last < frame_bound
  require range.first == numbering.phase + run.start * numbering.step
  require range.last == numbering.phase + (run.end - 1) * numbering.step
  claim range.has(range.last)
  claim every frame: Int { range.has(frame) == run.has(numbering.index_for(frame)) }
}

// The ranges have just the frames that a shot expects and misses, and are as few as can be.
pub spec fn are_missing(ranges: [FrameRange], directory: Directory, pattern: Pattern) -> Bool {
  are_tidy(ranges, directory.step_of(pattern))
    and (every frame: Int {
      if covers(ranges, frame) { directory.expects(pattern, frame) }
    })
    and every name: Text {
      if pattern.frame_of(name) is some(frame) and directory.expects(pattern, frame) {
        covers(ranges, frame) == directory.misses(pattern, frame, name)
      }
    }
}

// The same, for the frames from `first` to `last`.
pub spec fn are_missing_between(
  ranges: [FrameRange],
  directory: Directory,
  pattern: Pattern,
  first: Int,
  last: Int,
) -> Bool {
  are_tidy(ranges, directory.step_of(pattern))
    and (every frame: Int {
      if covers(ranges, frame) { first <= frame <= last }
    })
    and every name: Text {
      if pattern.frame_of(name) is some(frame) and first <= frame <= last {
        covers(ranges, frame) == directory.misses(pattern, frame, name)
      }
    }
}

// The declared frames that aren't there, or else the gaps in a sequence.
pub fn missing(directory: Directory, shot: Shot) -> List<FrameRange> {
  proved require directory.has_shot(shot.pattern)
    and identical(shot.sequence, directory.sequence_of(shot.pattern))
  claim are_missing(result, directory, shot.pattern)

  if directory.declared.shots.has(shot.pattern) {
    return missing_in(directory, shot.pattern, spans.everything)
  }

  gaps = shot.sequence.missing(directory.reservations.get(shot.pattern))
  ranges_of(directory.declared.leave_out(shot.pattern, gaps))
}

// The frames of a pattern that should be in a span, and aren't.
pub fn missing_in(directory: Directory, pattern: Pattern, wanted: Span) -> List<FrameRange> {
  proved require directory.declared.allows(pattern)
  claim are_missing_between(result, directory, pattern, wanted.start, wanted.end - 1)
  claim if directory.declared.shots.get(pattern) is some(shot) {
    every frame: Int {
      if covers(result, frame) { shot.has(frame) }
    }
  }

  present = directory.sequence_of(pattern).frames
  if directory.declared.shots.get(pattern) is some(shot) {
    stepped_ranges_of(shot, present.gaps_in(shot.indexes_in(wanted)))
  } else {
    ranges_of(directory.declared.leave_out(pattern, present.gaps_in(wanted)))
  }
}

pub fn summarize(directory: Directory, found: Shot) -> SequenceSummary {
  Shot { pattern, sequence } = found
  var summary = SequenceSummary {
    pattern,
    present: [],
    frame_count: sequence.totals.frames,
    reserved: directory.reservations.get(pattern).map(range_of),
    slot_size: sequence.slot_size(),
    frames_elsewhere: sequence.totals.elsewhere,
    bands: sequence.layout.bands.size,
  }

  if directory.declared.shots.get(pattern) is some(shot) {
    indexes = shot.indexes_in(spans.everything)
    var extras = copy sequence.frames
    extras.remove(indexes)
    summary.declared = FrameRange { first: shot.first, last: shot.last, step: shot.step }
    summary.present = stepped_ranges_of(shot, sequence.frames.runs_in(indexes))
    summary.extras = ranges_of(shot.numbering().frames_at(extras).runs)
  } else {
    summary.present = ranges_of(sequence.frames.runs)
  }

  summary
}
