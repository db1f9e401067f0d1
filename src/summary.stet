// What a caller is told about a sequence. Making it doesn't touch the disk.

import ./names { Pattern }
import ./sequence { Sequence }
import ./spans { Span, are_fewest, holds }

// The frames from `first` to `last`, including both.
pub data FrameRange { first: Int, last: Int }

// Writes "1001-1040", or "1001" for a single frame.
pub FrameRange is Shown {
  fn text(self) -> Text {
    if @first == @last { "{@first}" } else { "{@first}-{@last}" }
  }
}

pub spec fn covers(ranges: [FrameRange], frame: Int) -> Bool {
  any range in ranges { range.first <= frame <= range.last }
}

// They're in order, and none is empty or touches another, so no fewer could cover their frames.
pub spec fn are_tidy(ranges: [FrameRange]) -> Bool {
  (every range in ranges { range.first <= range.last }) and every j in 0..ranges.size {
    every i in 0..j { ranges[i].last + 1 < ranges[j].first }
  }
}

pub data SequenceSummary {
  pattern: Pattern,
  present: List<FrameRange>,
  frame_count: Int,
  reserved: FrameRange?,

  // The largest, if its slots differ in size.
  slot_size: Int,

  // How many frames are too large for their slots.
  frames_elsewhere: Int,

  // How many rows of equal slots it has on the disk.
  bands: Int,
}

// Writes "beauty.####.exr 1001-1040,1042".
pub SequenceSummary is Shown {
  fn text(self) -> Text { "{@pattern} {@present.map(range => "{range}").join(",")}" }
}

fn range_of(run: Span) -> FrameRange { FrameRange { first: run.start, last: run.end - 1 } }

pub fn ranges_of(runs: [Span]) -> List<FrameRange> {
  claim every frame: Int { covers(result, frame) == holds(runs, frame) }
  claim if are_fewest(runs) { are_tidy(result) }

  runs.map(range_of)
}

pub fn summarize(pattern: Pattern, sequence: Sequence) -> SequenceSummary {
  SequenceSummary {
    pattern,
    present: ranges_of(sequence.frames.runs),
    frame_count: sequence.totals.frames,
    reserved: sequence.layout.reserved.map(range_of),
    slot_size: sequence.layout.largest_slot(),
    frames_elsewhere: sequence.totals.elsewhere,
    bands: sequence.layout.bands.size,
  }
}
