// Divides a sequence into zones, each with the size of slot that suits its frames.
//
// One size suits most shots. But an effects pass has stretches of small frames and of large ones,
// and one size would either send the large ones elsewhere or leave the other slots nearly empty.

import ./bounds { shortest_stretch, stretch_spread }
import ./layout { SlotSize, Zone }
import ./sizing { best_slot, roomy_slot }
import ./slots
import ./spans { Span }

// This many frames of like size are taken for a stretch, or for what has arrived of one. Any fewer
// may be lone giants. README.md gives it, and the seek bound needs it to be far below a stretch.
const shortest_run = 8

// This many frames on each side of a run may still be of its stretch. No sum ties this to a bound,
// so try any change on tests/stretches.tests.
const run_fringe = 2 * shortest_run

// One of those gets room if it's at most this many quarters of the run's mean. The seek bound needs
// at least 8, since a stretch's frames may differ by that much. The passing bound needs a slot for
// it, which is rounded up to a sector, to be no looser than `sizing.loosest_slot`, so at most 9.
const fringe_quarters = 9

// Parts merge if that wastes at most one byte in this many. A run's slots can be 2.27 times its
// frames once they're rounded up, so the passing bound needs at least 6 to keep them from being
// looser than `sizing.loosest_slot`.
const bytes_per_wasted_byte = 6

// The zone over placeholders grows this many times as long at each step. README.md's bound on the
// bytes that are written over placeholders needs it, and NOTES.md gives the room that it takes.
const placeholder_growth = 4

pub data SizedFrame { index: Int, size: Size }

// Some frames that share a size of slot. `at` is their positions among those that are present.
data Part {
  at: Span,
  slot_size: SlotSize,

  // The largest frame that may belong to a stretch, and so mustn't be stored elsewhere. It's 0 if
  // the part has no run.
  largest: Size,

  // How much more its slots take than they would if nothing had been merged into it.
  waste: Int = 0,
}

pub data Choice {
  zone: Zone,
  frame_count: Int,

  // Slots of these sizes are near enough to the zone's own that they don't pay for a copy.
  tolerated: Span,
}

// Returns zones that are in order, and have all of the frames between them.
pub fn choose(frames: [SizedFrame]) -> List<Choice> {
  sizes = frames.map(frame => frame.size)
  best_parts(sizes).map(part => {
    indexes = Span { start: frames[part.at.start].index, end: frames[part.at.end - 1].index + 1 }
    Choice {
      zone: Zone { frames: indexes, slot_size: part.slot_size },
      frame_count: part.at.size(),
      tolerated: tolerated_slots(part, sizes[part.at.start..part.at.end]),
    }
  })
}

// Takes some of the empty frames at a shot's end for placeholders, whose frames will be like the
// latest that have come. Otherwise those would be copied at every review, as their zone grew.
//
// The zone grows fourfold at a time, and last when it's a quarter of its full length, so the copies
// add up to about a third of it. It doesn't grow ahead into slots that would take more than `room`.
pub fn anticipate(edit frames: List<SizedFrame>, room: Int) {
  written = 1 + (frames.find_last_where(frame => frame.size > 0) else return)
  sizes = frames[..written].map(frame => frame.size)
  latest = divide(sizes).last() else ragged_part(sizes, Span { start: 0, end: written })
  var length = frames.size - latest.at.start
  while length / placeholder_growth > latest.at.size() { length /= placeholder_growth }
  if length > room / latest.slot_size { return }
  for at in written..latest.at.start + length {
    frames[at].size = frames[at - latest.at.size()].size
  }
}

// From an eighth too small to a half too large. Those two are free to change, since the seek bound
// is kept by holding the largest frame, and the passing bound by stopping at the loosest slot.
fn tolerated_slots(part: Part, sizes: [Size]) -> Span {
  least = max((part.slot_size * 8).ceil_div(9), slots.size_for(part.largest))
  var most = part.slot_size + part.slot_size / 2
  loosest = sizing.loosest_slot(sizes)
  if part.largest > 0 and part.slot_size <= loosest { most = min(most, loosest) }
  Span { start: least, end: most + 1 }
}

// A single size is kept for as long as it serves, since it plays without a seek.
fn best_parts(sizes: [Size]) -> List<Part> {
  parts = divide(sizes)
  whole = Part {
    ..ragged_part(sizes, Span { start: 0, end: sizes.size }),
    largest: parts.map(part => part.largest).max() else 0,
  }

  is_ragged = parts.size <= 1 and sizes.any(size => size > whole.largest)
  serves = slots.fits(whole.largest, whole.slot_size)
    and (is_ragged or whole.slot_size <= sizing.loosest_slot(sizes))
  if serves { [whole] } else { parts }
}

// Makes a part of each run, and of any long row of frames between runs, and merges those that are
// alike. It returns none at all for a short shot that has no run.
fn divide(sizes: [Size]) -> List<Part> {
  var parts = List<Part>(), done = 0
  runs = long_runs(sizes) + [Span { start: sizes.size, end: sizes.size }]
  for at, run in runs {
    between = Span { start: done, end: run.start }
    if between.size() >= shortest_stretch { add(edit parts, ragged_part(sizes, between)) }
    if not run.is_empty() {
      add(edit parts, steady_part(sizes, run, Span { start: done, end: runs[at + 1].start }))
    }

    done = run.end
  }

  if edit parts.first() is some(first) { first.at.start = 0 }
  if edit parts.last() is some(last) { last.at.end = sizes.size }
  parts
}

// The rows of frames whose largest is at most twice their smallest. Each is as long as it can be,
// so there are no more runs than stretches, and every frame of a stretch is in one.
fn long_runs(sizes: [Size]) -> List<Span> {
  var runs = List<Span>(), start = 0
  while start < sizes.size {
    var run = run_from(sizes, start)

    // A run may have taken in all of a stretch but for its last few frames, and gives some back.
    if run.size() < shortest_run and edit runs.last() is some(last) and last.end == start {
      longer = run_from(sizes, start - (shortest_run - 1))
      if longer.end > start and longer.start - last.start >= shortest_run {
        last.end = longer.start
        run = longer
      }
    }

    if run.size() >= shortest_run { runs.push(run) }
    start = run.end
  }

  runs
}

fn run_from(sizes: [Size], start: Int) -> Span {
  var end = start + 1, least = sizes[start], most = sizes[start]
  while sizes.get(end) is some(size) and could_share_a_stretch(min(least, size), max(most, size)) {
    least = min(least, size)
    most = max(most, size)
    end += 1
  }

  Span { start, end }
}

fn could_share_a_stretch(smaller: Int, larger: Int) -> Bool { larger <= stretch_spread * smaller }

// `around` is the run, and the frames on each side of it that are in no other.
fn steady_part(sizes: [Size], run: Span, around: Span) -> Part {
  own = sizes[run.start..run.end]
  least = own.min() else panic("a run has frames")

  // In a take that's half done, a few frames may be cut off from their stretch by the last take's.
  from = max(around.start, run.start - run_fringe)
  near = sizes[from..min(around.end, run.end + run_fringe)]
  limit = own.sum() / own.size * fringe_quarters / 4
  largest = largest_of(near.filter(size => size <= limit))

  // There's no room to spare for a frame that couldn't be in the same stretch.
  roomy = min(roomy_slot(largest_of(own)), slots.size_for(stretch_spread * least))
  Part { at: run, slot_size: max(roomy, slots.size_for(largest)), largest }
}

fn largest_of(sizes: [Size]) -> Size { sizes.max() else panic("a run has frames") }

fn ragged_part(sizes: [Size], at: Span) -> Part {
  Part { at, slot_size: best_slot(sizes[at.start..at.end]), largest: 0 }
}

fn Part.bytes(self) -> Int { @at.size() * @slot_size }

// Adds a part, or merges it with the one before if that wastes little of their slots.
fn add(edit parts: List<Part>, take part: Part) {
  if edit parts.last() is some(last) {
    // Any frames between the two get the larger slots.
    if part.slot_size > last.slot_size {
      part.at.start = last.at.end
    } else {
      last.at.end = part.at.start
    }

    var both = Part {
      at: last.at.hull(part.at),
      slot_size: max(last.slot_size, part.slot_size),
      largest: max(last.largest, part.largest),
    }

    both.waste = last.waste + both.bytes() - last.bytes() - part.bytes()
    if both.waste <= both.bytes() / bytes_per_wasted_byte {
      last = both
      return
    }
  }

  parts.push(part)
}
