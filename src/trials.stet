// Tries zones on a trial store, to learn what would fit before any frame moves.

import ./chains
import ./layout { Layout, Zone }
import ./sequence { Sequence }
import ./sizing
import ./slots { Slot }
import ./spans { Span, SpanSet, single }
import ./store { NoSpace, Store }
import ./zones { SizedFrame }

// What a trial assumes of the volume's empty slots.
pub type SpareSlots = kept | given_up(List<Span>)

pub fn SpareSlots.freed(self) -> [Span] {
  from self

  match self {
    :kept => []
    :given_up(space) => space
  }
}

// There are two ways to cut zones that find no long gap, and they put frames in different places.
//
// This one is for a declaration, whose shot may be unfinished. It halves the zones until they fit,
// so each piece keeps the empty slots between its frames, for those that are still to come.
pub fn fit_by_halving(edit trial: Store, zoning: [Zone], frames: [SizedFrame]) -> Layout? {
  present = indexes_of(frames)
  var length = frames.size
  while length > 0 {
    pieces = zoning.flat_map(zone => pieces_of(zone, frames, length))
    length /= 2
    return Layout.for_zones(edit trial, pieces, present, none) catch _ { continue }
  }

  none
}

// This one is for a shot that's short of room or seeks too often. Unless the zones fit whole, it
// leaves no slot empty, and fills the largest gaps first, which makes the fewest bands.
pub fn fit_tightly(edit trial: Store, zoning: [Zone], present: SpanSet) -> Layout? {
  Layout.for_zones(edit trial, zoning, present, none) catch _ {
    runs =
      zoning.flat_map(zone => present.runs_in(zone.frames).map(frames => Zone { ..zone, frames }))
    var bands = Layout()
    for run in runs.sorted_by(run => (-run.slot_size, -run.frames.size())) {
      invariant bands.is_in(trial)

      var at = run.frames.start
      while at < run.frames.end {
        end = at + min(run.frames.end - at, max(1, trial.largest_gap() / run.slot_size))
        piece = Zone { ..run, frames: Span { start: at, end } }
        bands.absorb(Layout.for_zones(edit trial, [piece], present, none) catch _ { return none })
        at = end
      }
    }

    bands
  }
}

// Whether a sequence could be rebuilt in these zones. It takes just the space that `rebuild` would.
pub fn fit_copy(
  sequence: Sequence,
  edit store: Store,
  edit trial: Store,
  zoning: [Zone],
  pinned: Span?,
) -> Bool {
  {
    bands = Layout.for_zones(edit trial, zoning, sequence.frames, pinned)
    _ = take_overflow(edit trial, sequence.frame_sizes(edit store), bands)
    true
  } catch _ {
    false
  }
}

// The most that the frames which are too large for their slots can take elsewhere.
pub fn overflow(frames: [SizedFrame], bands: Layout) -> Int {
  frames.sum(frame => sizing.overflow(frame.size, slot_in(bands, frame).size()))
}

// Takes the space for the frames that are too large for their slots, and counts its pieces.
pub fn take_overflow(edit trial: Store, frames: [SizedFrame], bands: Layout) -> Int fails NoSpace {
  var count = 0
  for frame in frames {
    if not slots.fits(frame.size, slot_in(bands, frame).size()) {
      count += chains.take_pieces(edit trial, frame.size).size
    }
  }

  count
}

pub fn slot_in(bands: Layout, frame: SizedFrame) -> Slot {
  bands.slot(frame.index) else panic("each frame has been given a slot")
}

pub fn indexes_of(frames: [SizedFrame]) -> SpanSet {
  var indexes = SpanSet()
  for frame in frames { indexes.add(single(frame.index)) }
  indexes
}

pub fn frames_in(zone: Zone, frames: [SizedFrame]) -> [SizedFrame] {
  from frames

  start = frames.partition_point(frame => frame.index < zone.frames.start)
  frames[start..frames.partition_point(frame => frame.index < zone.frames.end)]
}

// Cuts a zone into pieces that have up to `length` of these frames.
fn pieces_of(zone: Zone, frames: [SizedFrame], length: Int) -> List<Zone> {
  frames_in(zone, frames).chunks(length).map(piece => Zone {
    ..zone,
    frames: Span { start: piece[0].index, end: piece[piece.size - 1].index + 1 },
  })
}
