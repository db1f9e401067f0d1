// Finds room for the files that a declaration or a withdrawal gives other homes, before any moves.
//
// It only takes space on a trial store, so a call that's refused has changed nothing. Sequences
// that will be left empty count as free there, so a shot needn't have room for a second copy.

import ./chains
import ./declarations { Declaration }
import ./directory { Directory, Plan }
import ./names { Pattern }
import ./spans { Span }
import ./store { Store }
import ./trials { SpareSlots, overflow }
import ./zones { SizedFrame }

// Returns none if the files wouldn't fit.
pub fn plan(
  directory: Directory,
  edit store: Store,
  pattern: Pattern,
  declaration: Declaration?,
  spare: SpareSlots,
) -> Plan? {
  proved require directory.is_in(store) and directory.declared.can_have(pattern, declaration)

  displaced = directory.displaced_by(pattern, declaration)
  if displaced.is_empty() { return Plan() }

  var declared = copy directory.declared
  declared.set(pattern, declaration)
  var arriving = Map<Pattern, List<SizedFrame>>(), chained = 0
  for name in displaced {
    size = directory.size_of(edit store, directory.find_file(name) else panic("it was just listed"))
    if declared.home_of(name) is some(home) {
      arriving.get_or_insert(home.pattern, []).push(SizedFrame { index: home.index, size })
    } else {
      chained += chains.most_space(size)
    }
  }

  var planned = Plan()
  var trial = store.trial(vacated(directory, pattern, displaced) + spare.freed())
  for target, unsorted in arriving {
    frames = unsorted.sorted_by(frame => frame.index)
    var zoning = zones.choose(frames).map(choice => choice.zone)

    // A sequence of another pattern is only joined by one frame, whose slot it may still have.
    if target != pattern and directory.sequences.get(target) is some(joined) {
      is_kept = spare is :kept or joined.layout.pinned?.has(frames[0].index) == true
      if is_kept and joined.layout.slot(frames[0].index) is not none {
        chained += overflow(frames, joined.layout)
        continue
      }

      if joined.layout.pinned is not none { zoning[0].slot_size = joined.layout.largest_slot() }
    }

    bands = try trials.fit_by_halving(edit trial, zoning, frames)
    chained += overflow(frames, bands)
    planned[target] = bands
  }

  if chained <= trial.free_bytes { planned } else { none }
}

// The bands of the sequences that will lose all of their frames, and have no pinned slots.
fn vacated(directory: Directory, pattern: Pattern, displaced: [Text]) -> List<Span> {
  sources = Set.of(displaced.filter_map(name => directory.declared.home_of(name)?.pattern))
  sources.keys().flat_map(source => {
    sequence = directory.sequences[source]
    is_left =
      source != pattern and (sequence.totals.frames > 1 or sequence.layout.pinned is not none)
    if is_left { [] } else { sequence.layout.space() }
  })
}
