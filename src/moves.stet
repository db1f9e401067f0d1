// Finds room for files that are to be taken out and put back, before any moves. They're those that
// a declaration or a withdrawal gives other homes, or the frames of a shot on a crowded disk.
//
// It only takes space on a trial store, so a call that's refused has changed nothing. Sequences
// that will be left empty count as free there, so a shot needn't have room for a second copy.

import ./chains
import ./declarations { Declaration }
import ./directory { Directory }
import ./layout { Layout, Zone }
import ./names { Pattern }
import ./sequence { Sequence }
import ./sizing
import ./slots { Slot }
import ./spans { Span, SpanSet, single }
import ./store { Store, sector_size }
import ./zones { SizedFrame }

// The bands that each sequence is to gain.
pub type Plan = Map<Pattern, Layout>

// Returns none if the files wouldn't fit. If it's given the volume's `spare` slots, it plans as if
// those had been given up.
pub fn plan(
  directory: Directory,
  edit store: Store,
  pattern: Pattern,
  declaration: Declaration?,
  spare: List<Span>?,
) -> Plan? {
  proved require directory.is_in(store) and directory.declared.can_have(pattern, declaration)

  displaced = directory.displaced_by(pattern, declaration)
  if displaced.is_empty() { return Plan() }

  var declared = copy directory.declared
  declared.set(pattern, declaration)
  var arriving = Map<Pattern, List<SizedFrame>>(), chained = 0
  for name in displaced {
    size = directory.size_of(edit store, directory.find_file(name) else panic("it was just listed"))
    if declared.home_of(name) is some(home) {
      arriving.get_or_insert(home.pattern, []).push(SizedFrame { index: home.index, size })
    } else {
      chained += chains.most_space(size)
    }
  }

  var planned = Plan()
  var trial = store.trial(vacated(directory, pattern, displaced) + (spare else []))
  for target, unsorted in arriving {
    frames = unsorted.sorted_by(frame => frame.index)
    var chosen = zones.choose(frames).map(choice => choice.zone)

    // A sequence of another pattern is only joined by one frame, whose slot it may still have.
    if target != pattern and directory.sequences.get(target) is some(joined) {
      is_kept = spare is none or joined.layout.reserved?.has(frames[0].index) == true
      if is_kept and joined.layout.slot(frames[0].index) is not none {
        chained += overflow(frames, joined.layout)
        continue
      }

      if joined.layout.reserved is not none { chosen[0].slot_size = joined.layout.largest_slot() }
    }

    bands = try lay_out(edit trial, frames, chosen)
    chained += overflow(frames, bands)
    planned[target] = bands
  }

  if chained <= trial.free_bytes { planned } else { none }
}

// The bands of the sequences that will lose all of their frames, and aren't reserved.
fn vacated(directory: Directory, pattern: Pattern, displaced: [Text]) -> List<Span> {
  sources = Set.of(displaced.filter_map(name => directory.declared.home_of(name)?.pattern))
  sources.keys().flat_map(source => {
    sequence = directory.sequences[source]
    is_left =
      source != pattern and (sequence.totals.frames > 1 or sequence.layout.reserved is not none)
    if is_left { [] } else { sequence.layout.space() }
  })
}

// Gives the frames slots in as few bands as will fit, halving those until they do.
fn lay_out(edit trial: Store, frames: [SizedFrame], chosen: [Zone]) -> Layout? {
  present = indexes_of(frames)
  var length = frames.size
  while length > 0 {
    pieces = chosen.flat_map(zone => pieces_of(zone, frames, length))
    length /= 2
    return Layout.plan(edit trial, pieces, present, none) catch _ { continue }
  }

  none
}

fn indexes_of(frames: [SizedFrame]) -> SpanSet {
  var indexes = SpanSet()
  for frame in frames { indexes.add(single(frame.index)) }
  indexes
}

fn frames_in(zone: Zone, frames: [SizedFrame]) -> [SizedFrame] {
  from frames

  start = frames.partition_point(frame => frame.index < zone.frames.start)
  frames[start..frames.partition_point(frame => frame.index < zone.frames.end)]
}

// Cuts a zone into pieces that have up to `length` of these frames.
fn pieces_of(zone: Zone, frames: [SizedFrame], length: Int) -> List<Zone> {
  frames_in(zone, frames).chunks(length).map(piece => Zone {
    ..zone,
    frames: Span { start: piece[0].index, end: piece[piece.size - 1].index + 1 },
  })
}

// The most that the frames which are too large for their slots can take elsewhere.
fn overflow(frames: [SizedFrame], bands: Layout) -> Int {
  frames.sum(frame => sizing.overflow(frame.size, slot_in(bands, frame).size()))
}

fn slot_in(bands: Layout, frame: SizedFrame) -> Slot {
  bands.slot(frame.index) else panic("each frame has been given a slot")
}

fn is_outside(bands: Layout, frame: SizedFrame) -> Bool {
  not slots.fits(frame.size, slot_in(bands, frame).size())
}

// New bands for a sequence, after which a frame that was refused will fit. Returns none if there
// are none, or if its layout isn't to blame.
pub fn plan_room_for(incoming: SizedFrame, sequence: Sequence, edit store: Store) -> Layout? {
  if not is_in_its_own_way(sequence, store, incoming.size) { return none }

  frames = sequence.frame_sizes(edit store)
  others = frames.filter(frame => frame.index != incoming.index)
  wanted = (others + [incoming]).sorted_by(frame => frame.index)
  freed = sequence.layout.space() + sequence.space_elsewhere(edit store)
  for zoning in zonings(wanted) {
    var trial = store.trial(freed)
    bands = fill_gaps(edit trial, zoning, indexes_of(wanted)) else continue

    // A frame that's replaced stays until the new one has been stored.
    if overflow(frames, bands) + overflow([incoming], bands) <= trial.free_bytes { return bands }
  }

  none
}

// Whether a sequence's space is mostly empty, or the disk is mostly free and lacks only a long gap.
//
// One or the other is true if it's alone on a disk of five times its bytes, and its frames have at
// least 2,000 each. The last of the `zonings` then fits, since it takes under twice their bytes.
fn is_in_its_own_way(sequence: Sequence, store: Store, frame_size: Size) -> Bool {
  totals = sequence.totals
  space = sequence.layout.bytes + totals.chain_bytes
  sequence.layout.reserved is none
    and totals.bytes + frame_size <= space + store.free_bytes
    and (sizing.is_mostly_empty(space, totals.frames, totals.bytes)
      or store.free_bytes > store.disk.size / 2)
}

// New bands in which a sequence would play with fewer seeks, for a disk that has room for a second
// copy but no long gap. Its own space counts as free, and so do any `spare` slots.
pub fn plan_fewer_seeks(sequence: Sequence, edit store: Store, spare: [Span]) -> Layout? {
  is_whole = sequence.layout.bands.size == 1 and sequence.totals.elsewhere == 0
  has_room = sequence.totals.bytes <= store.free_bytes + store.spare_bytes
  if is_whole or not has_room or sequence.layout.reserved is not none { return none }

  frames = sequence.frame_sizes(edit store)
  elsewhere = sequence.space_elsewhere(edit store)
  seeks = seeks_to_slots(frames, sequence.layout) + elsewhere.size
  freed = sequence.layout.space() + elsewhere + spare
  for zoning in zonings(frames) {
    var trial = store.trial(freed)
    bands = fill_gaps(edit trial, zoning, sequence.frames) else continue
    if overflow(frames, bands) <= trial.free_bytes
        and seeks_to_slots(frames, bands) + pieces_elsewhere(edit trial, frames, bands) < seeks {
      return bands
    }
  }

  none
}

// How often playing would seek to a frame's slot. A gap in the frames always counts as a seek.
fn seeks_to_slots(frames: [SizedFrame], bands: Layout) -> Int {
  var seeks = 0, next: (Int, Int)? = none
  for frame in frames {
    slot = slot_in(bands, frame)
    if next != (frame.index, slot.start) { seeks += 1 }
    next = if is_outside(bands, frame) { none } else { (frame.index + 1, slot.end) }
  }

  seeks
}

// Takes the space for the frames that are too large for their slots, and counts its pieces.
fn pieces_elsewhere(edit trial: Store, frames: [SizedFrame], bands: Layout) -> Int {
  var count = 0
  for frame in frames {
    if is_outside(bands, frame) {
      pieces = chains.take_pieces(edit trial, frame.size) catch _ { panic("the overflow fits") }
      count += pieces.size
    }
  }

  count
}

// Ways to give the frames slots, from the one that plays best to the one that fits in any gaps.
fn zonings(frames: [SizedFrame]) -> List<List<Zone>> {
  chosen = zones.choose(frames).map(choice => choice.zone)
  snug = chosen.map(zone => {
    sizes = frames_in(zone, frames).map(frame => frame.size)
    Zone { ..zone, slot_size: sizing.snug_slot(sizes, zone.slot_size) }
  })

  [chosen, snug, [Zone.everywhere(sector_size)]]
}

// Gives each zone one band if it can. Otherwise it leaves no slot empty, and fills the largest gaps
// first, which makes the fewest bands.
fn fill_gaps(edit trial: Store, zoning: [Zone], present: SpanSet) -> Layout? {
  Layout.plan(edit trial, zoning, present, none) catch _ {
    runs =
      zoning.flat_map(zone => present.runs_in(zone.frames).map(frames => Zone { ..zone, frames }))
    var planned = Layout()
    for run in runs.sorted_by(run => (-run.slot_size, -run.frames.size())) {
      invariant planned.is_in(trial)

      var at = run.frames.start
      while at < run.frames.end {
        end = at + min(run.frames.end - at, max(1, trial.largest_gap() / run.slot_size))
        piece = Zone { ..run, frames: Span { start: at, end } }
        planned.absorb(Layout.plan(edit trial, [piece], present, none) catch _ { return none })
        at = end
      }
    }

    planned
  }
}
