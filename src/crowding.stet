// Finds new bands for one shot on a crowded disk, which has no long gap for a second copy of it.
//
// The shot's frames are held in memory while they move, so its own space counts as free.

import ./layout { Layout, Zone }
import ./sequence { Sequence }
import ./sizing
import ./slots
import ./spans { Span }
import ./store { Store, sector_size }
import ./trials { SpareSlots, frames_in, overflow, slot_in }
import ./zones { SizedFrame }

// New bands for a sequence, after which a frame that was refused will fit. Returns none if there
// are none, or if its layout isn't to blame.
pub fn bands_with_room_for(incoming: SizedFrame, sequence: Sequence, edit store: Store) -> Layout? {
  if not is_in_its_own_way(sequence, store, incoming.size) { return none }

  frames = sequence.frame_sizes(edit store)
  others = frames.filter(frame => frame.index != incoming.index)
  wanted = (others + [incoming]).sorted_by(frame => frame.index)
  freed = sequence.layout.space() + sequence.space_elsewhere(edit store)

  // A frame that's replaced stays until the new one has been stored.
  first_bands_where(store, freed, wanted, (edit trial, bands) => {
    overflow(frames, bands) + overflow([incoming], bands) <= trial.free_bytes
  })
}

// Whether a sequence's space is mostly empty, or the disk is mostly free and lacks only a long gap.
//
// One or the other is true if it's alone on a disk of five times its bytes, and its frames have at
// least 2,000 each. The last of the `zonings` then fits, since it takes under twice their bytes.
fn is_in_its_own_way(sequence: Sequence, store: Store, frame_size: Size) -> Bool {
  totals = sequence.totals
  space = sequence.layout.bytes + totals.chain_bytes
  sequence.layout.pinned is none
    and totals.bytes + frame_size <= space + store.free_bytes
    and (sizing.is_mostly_empty(space, totals.frames, totals.bytes)
      or store.free_bytes > store.disk.size / 2)
}

// New bands in which a sequence would play with fewer seeks, if the disk has room for a second
// copy.
pub fn bands_with_fewer_seeks(sequence: Sequence, edit store: Store, spare: SpareSlots) -> Layout? {
  is_whole = sequence.layout.bands.size == 1 and sequence.totals.elsewhere == 0
  has_room = sequence.totals.bytes <= store.free_bytes + store.spare_bytes
  if is_whole or not has_room or sequence.layout.pinned is not none { return none }

  frames = sequence.frame_sizes(edit store)
  elsewhere = sequence.space_elsewhere(edit store)
  seeks = seeks_to_slots(frames, sequence.layout) + elsewhere.size
  freed = sequence.layout.space() + elsewhere + spare.freed()
  first_bands_where(store, freed, frames, (edit trial, bands) => {
    if overflow(frames, bands) > trial.free_bytes { return false }
    pieces = trials.take_overflow(edit trial, frames, bands) catch _ { panic("the overflow fits") }
    seeks_to_slots(frames, bands) + pieces < seeks
  })
}

// How often playing would seek to a frame's slot. A gap in the frames always counts as a seek.
fn seeks_to_slots(frames: [SizedFrame], bands: Layout) -> Int {
  var seeks = 0, next: (Int, Int)? = none
  for frame in frames {
    slot = slot_in(bands, frame)
    if next != (frame.index, slot.start) { seeks += 1 }
    next = if slots.fits(frame.size, slot.size()) { (frame.index + 1, slot.end) } else { none }
  }

  seeks
}

// Tries each of the `zonings` as if some space were freed, until one gives bands that will do.
// `will_do` is also given the trial store, with what the bands have left of it.
fn first_bands_where(
  store: Store,
  freed: [Span],
  frames: [SizedFrame],
  will_do: fn(edit Store, Layout) -> Bool,
) -> Layout? {
  present = trials.indexes_of(frames)
  for zoning in zonings(frames) {
    var trial = store.trial(freed)
    bands = trials.fit_tightly(edit trial, zoning, present) else continue
    if will_do(edit trial, bands) { return bands }
  }

  none
}

// Ways to give the frames slots, from the one that plays best to the one that fits in any gaps.
fn zonings(frames: [SizedFrame]) -> List<List<Zone>> {
  chosen = zones.choose(frames).map(choice => choice.zone)
  snug = chosen.map(zone => {
    sizes = frames_in(zone, frames).map(frame => frame.size)
    Zone { ..zone, slot_size: sizing.snug_slot(sizes, zone.slot_size) }
  })

  [chosen, snug, [Zone.everywhere(sector_size)]]
}
