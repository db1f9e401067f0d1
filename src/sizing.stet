// Chooses the size of a sequence's slots.
//
// Slots that are too small send frames elsewhere, at two seeks each. Slots that are too large waste
// space, and the head has to pass over it. The first frame is the only guide at the start, and it
// may be a black one, so the choice is reviewed as more arrive.

import ./chains
import ./layout { SlotSize }
import ./slots { Contents, Slot }
import ./store { sector_size }

// README.md's promises are for shots that are made of stretches, which have at least this many
// frames, of at least this size.
pub const shortest_stretch = 100
const smallest_in_stretch = 2000

// Whether the two could be in one stretch.
pub fn are_alike(smaller: Int, larger: Int) -> Bool { larger <= 2 * smaller }

// What would otherwise have to be added up from the header of every slot.
pub data Totals {
  frames: Int = 0,
  bytes: Int = 0,
  elsewhere: Int = 0,
  slot_bytes: Int = 0,

  // The most that the frames which are stored elsewhere can take there.
  chain_bytes: Int = 0,
}

// `sign` is 1 for a frame that comes, and -1 for one that goes.
pub fn Totals.count(edit self, slot: Slot, contents: Contents, sign: Int) {
  @frames += sign
  @bytes += sign * contents.size()
  @slot_bytes += sign * slot.size()
  if contents is :elsewhere(chain) {
    @elsewhere += sign
    @chain_bytes += sign * chains.most_space(chain.size)
  }
}

pub fn Totals.add(edit self, other: Totals) {
  @frames += other.frames
  @bytes += other.bytes
  @elsewhere += other.elsewhere
  @slot_bytes += other.slot_bytes
  @chain_bytes += other.chain_bytes
}

// Whether some frames leave over half of their space empty, apart from a sector for each.
pub fn is_mostly_empty(space: Int, frames: Int, bytes: Int) -> Bool {
  space > 2 * bytes + frames * sector_size
}

// What a frame takes outside a slot of this size, at worst.
pub fn overflow(frame_size: Size, slot_size: Int) -> Int {
  if slots.fits(frame_size, slot_size) { 0 } else { chains.most_space(frame_size) }
}

// Compressed frames vary in size, so a slot has room for one that's a quarter larger.
pub fn roomy_slot(frame_size: Int) -> SlotSize { slots.size_for(frame_size + frame_size / 4) }

// The first frame sets the size of the slots, unless the disk has room for only a few like it. It
// may then be a lone giant such as "backup1.tar", and slots of its size would fill the disk before
// a review could shrink them. So it's stored elsewhere, as an ordinary file would be.
fn first_slot(frame_size: Int, largest_gap: Int) -> SlotSize {
  roomy = roomy_slot(frame_size)
  if roomy <= largest_gap / 8 { roomy } else { sector_size }
}

// The size of a frame's new slot, given those of the bands beside it. It's the smaller one, unless
// only the larger holds the frame.
pub fn new_slot(beside: [SlotSize], frame_size: Size, largest_gap: Int) -> SlotSize {
  beside.min_by(size => (not slots.fits(frame_size, size), size))
    else first_slot(frame_size, largest_gap)
}

// Whether it's worth reading every frame's size to look for better slots. `rows` is how many bands
// a review might join.
pub fn fits_badly(totals: Totals, rows: Int) -> Bool {
  require totals.frames > 0

  is_too_small = totals.elsewhere >= 4 and totals.elsewhere > totals.frames / 32
  is_too_large = totals.slot_bytes / totals.frames > 2 * roomy_slot(totals.bytes / totals.frames)
  seeks_often =
    totals.frames >= shortest_stretch and rows + 2 * totals.elsewhere > totals.frames / 20
  is_too_small or is_too_large or seeks_often
}

// How many writes this one counts as, in the wait for the next review. A shot may end at any frame,
// so the wait has to be too short for it to be spoiled by frames that don't suit their slots, or
// that aren't like the ones they replace.
pub fn urgency(before: Totals, after: Totals, frame_size: Size, slot_size: SlotSize) -> Int {
  if after.frames < shortest_stretch { return 1 }

  replaced_size = before.bytes + frame_size - after.bytes
  (smaller, larger) = (min(frame_size, replaced_size), max(frame_size, replaced_size))
  is_unlike = after.frames == before.frames and larger > smaller + smaller / 4
  is_misfit = is_unlike or not slots.fits(frame_size, slot_size)

  // Each byte that's read allows the slots to take three.
  waste = slot_size
    - frame_size
    + if is_unlike { 3 * max(0, replaced_size - frame_size) } else { 0 }
  max(if is_misfit { 16 } else { 1 }, waste / max(after.bytes / after.frames, smallest_in_stretch))
}

// Whether a write has put a frame in place of an empty one.
pub fn fills_placeholder(before: Totals, after: Totals, frame_size: Size) -> Bool {
  frame_size > 0 and after.frames == before.frames and after.bytes == before.bytes + frame_size
}

// A slot for the usual frames. It leaves out the largest one in 64, and any that are over four
// times the mean, so that a few giants don't swell every slot.
pub fn best_slot(take sizes: List<Size>) -> SlotSize {
  require not sizes.is_empty()

  sizes.sort_by_int(size => size)
  mean = sizes.sum() / sizes.size
  usual = min(sizes.size - sizes.size / 64, sizes.partition_point(size => size <= 4 * mean))
  roomy_slot(sizes[usual - 1])
}

// A slot of up to `most` bytes, for a disk that's short of room. It has none to spare for a larger
// frame, and leaves out as many of the large ones as it takes for the space to be half full.
pub fn snug_slot(sizes: [Size], most: Int) -> SlotSize {
  needed = sizes.map(size => slots.size_for(size))
  var limit = most
  loop {
    slot_size = needed.filter(size => size <= limit).max() else return sector_size
    space = sizes.sum(size => slot_size + overflow(size, slot_size))
    if not is_mostly_empty(space, sizes.size, sizes.sum()) { return slot_size }
    limit = slot_size / 2
  }
}

// The largest slot for these frames in which the head would pass over well under twice as many
// bytes as it reads.
pub fn loosest_slot(sizes: [Size]) -> Int {
  max(sizes.sum() / sizes.size, smallest_in_stretch) * 11 / 4
}
