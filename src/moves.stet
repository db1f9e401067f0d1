// Finds room for the files that a declaration or a withdrawal gives other homes, before any moves.
//
// It only takes space on a trial store, so a call that's refused has changed nothing. Sequences
// that will be left empty count as free there, so a shot needn't have room for a second copy.

import ./chains
import ./declarations { Declaration }
import ./directory { Directory }
import ./layout { Layout, Zone }
import ./names { Pattern }
import ./slots
import ./spans { Span, SpanSet, single }
import ./store { Store }
import ./zones { SizedFrame }

// The bands that each sequence is to gain.
pub type Plan = Map<Pattern, Layout>

// Returns none if the files wouldn't fit. If it's given the volume's `spare` slots, it plans as if
// those had been given up.
pub fn plan(
  directory: Directory,
  edit store: Store,
  pattern: Pattern,
  declaration: Declaration?,
  spare: List<Span>?,
) -> Plan? {
  proved require directory.is_in(store) and directory.declared.can_have(pattern, declaration)

  displaced = directory.displaced_by(pattern, declaration)
  if displaced.is_empty() { return Plan() }

  var declared = copy directory.declared
  declared.set(pattern, declaration)
  var arriving = Map<Pattern, List<SizedFrame>>(), chained = 0
  for name in displaced {
    size = directory.size_of(edit store, directory.find_file(name) else panic("it was just listed"))
    if declared.home_of(name) is some(home) {
      arriving.get_or_insert(home.pattern, []).push(SizedFrame { number: home.index, size })
    } else {
      chained += chains.most_space(size)
    }
  }

  var planned = Plan()
  var trial = store.trial(vacated(directory, pattern, displaced) + (spare else []))
  for target, unsorted in arriving {
    frames = unsorted.sorted_by(frame => frame.number)
    var chosen = zones.choose(frames).map(choice => choice.zone)

    // A sequence of another pattern is only joined by one frame, whose slot it may still have.
    if target != pattern and directory.sequences.get(target) is some(joined) {
      is_kept = spare is none or joined.layout.reserved?.has(frames[0].number) == true
      if is_kept and joined.layout.slot(frames[0].number) is not none {
        chained += overflow(frames, joined.layout)
        continue
      }

      if joined.layout.reserved is not none { chosen[0].slot_size = joined.layout.largest_slot() }
    }

    bands = try lay_out(edit trial, frames, chosen)
    chained += overflow(frames, bands)
    planned[target] = bands
  }

  if chained <= trial.free_bytes { planned } else { none }
}

// The bands of the sequences that will lose all of their frames, and aren't reserved.
fn vacated(directory: Directory, pattern: Pattern, displaced: [Text]) -> List<Span> {
  sources = Set.of(displaced.filter_map(name => directory.declared.home_of(name)?.pattern))
  sources.keys().flat_map(source => {
    sequence = directory.sequences[source]
    is_left =
      source != pattern and (sequence.totals.frames > 1 or sequence.layout.reserved is not none)
    if is_left { [] } else { sequence.layout.space() }
  })
}

// Gives the frames slots in as few bands as will fit, halving those until they do.
fn lay_out(edit trial: Store, frames: [SizedFrame], chosen: [Zone]) -> Layout? {
  var present = SpanSet()
  for frame in frames { present.add(single(frame.number)) }
  var length = frames.size
  while length > 0 {
    pieces = chosen.flat_map(zone => pieces_of(zone, frames, length))
    length /= 2
    return Layout.plan(edit trial, pieces, present, none) catch _ { continue }
  }

  none
}

// Cuts a zone into pieces that have up to `length` of these frames.
fn pieces_of(zone: Zone, frames: [SizedFrame], length: Int) -> List<Zone> {
  from = frames.partition_point(frame => frame.number < zone.frames.start)
  to = frames.partition_point(frame => frame.number < zone.frames.end)
  frames[from..to].chunks(length).map(piece => Zone {
    ..zone,
    frames: Span { start: piece[0].number, end: piece[piece.size - 1].number + 1 },
  })
}

// The most that the frames which are too large for their slots can take elsewhere.
fn overflow(frames: [SizedFrame], bands: Layout) -> Int {
  frames.sum(frame => {
    slot = bands.slot(frame.number) else panic("each frame has been given a slot")
    if slots.size_for(frame.size) > slot.size() { chains.most_space(frame.size) } else { 0 }
  })
}
