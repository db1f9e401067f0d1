// Chooses the size of a sequence's slots.
//
// Slots that are too small send frames elsewhere, at two seeks each. Slots that are too large waste
// space, and the head has to pass over it. The first frame is the only guide at the start, and it
// may be a black one, so the choice is reviewed as more arrive.

import ./bounds { smallest_in_stretch }
import ./chains
import ./layout { SlotSize }
import ./slots { Contents, Slot }
import ./store { sector_size }

// A first frame sets the slot size if the largest gap has room for this many such slots. It's free
// to change, along with NOTES.md.
const fewest_first_slots = 8

// A frame is a giant if it's over this many times the mean. It's free to change, along with
// README.md.
const giant_ratio = 4

// One frame in this many may be left too large for the best slot. Each costs two seeks, so the seek
// bound needs this to be over 40.
const frames_per_outlier = 64

// The loosest slot is this many quarters of the mean frame. The passing bound needs it to be under
// 12, and what's left of that is for the frames that are written between reviews.
const loosest_quarters = 11

// What would otherwise have to be added up from the header of every slot.
pub data Totals {
  frames: Int = 0,
  bytes: Int = 0,
  elsewhere: Int = 0,
  slot_bytes: Int = 0,

  // The most that the frames which are stored elsewhere can take there.
  chain_bytes: Int = 0,
}

// `sign` is 1 for a frame that comes, and -1 for one that goes.
pub fn Totals.count(edit self, slot: Slot, contents: Contents, sign: Int) {
  @frames += sign
  @bytes += sign * contents.size()
  @slot_bytes += sign * slot.size()
  if contents is :elsewhere(chain) {
    @elsewhere += sign
    @chain_bytes += sign * chains.most_space(chain.size)
  }
}

pub fn Totals.add(edit self, other: Totals) {
  @frames += other.frames
  @bytes += other.bytes
  @elsewhere += other.elsewhere
  @slot_bytes += other.slot_bytes
  @chain_bytes += other.chain_bytes
}

// Whether some frames leave over half of their space empty, apart from a sector for each. README.md
// gives the half, and its promise of a disk of five times a shot's bytes needs it.
pub fn is_mostly_empty(space: Int, frames: Int, bytes: Int) -> Bool {
  space > 2 * bytes + frames * sector_size
}

// What a frame takes outside a slot of this size, at worst.
pub fn overflow(frame_size: Size, slot_size: Int) -> Int {
  if slots.fits(frame_size, slot_size) { 0 } else { chains.most_space(frame_size) }
}

// Compressed frames vary in size, so a slot has room for one that's a quarter larger. README.md
// gives the quarter. The passing bound needs it to be under a half, as `most_roomy_slots` in
// reviews.stet explains.
pub fn with_headroom(frame_size: Int) -> Int { frame_size + frame_size / 4 }

pub fn roomy_slot(frame_size: Int) -> SlotSize { slots.size_for(with_headroom(frame_size)) }

// The first frame sets the size of the slots, unless the disk has room for only a few like it. It
// may then be a lone giant such as "backup1.tar", and slots of its size would fill the disk before
// a review could shrink them. So it's stored elsewhere, as an ordinary file would be.
fn first_slot(frame_size: Int, largest_gap: Int) -> SlotSize {
  roomy = roomy_slot(frame_size)
  if roomy <= largest_gap / fewest_first_slots { roomy } else { sector_size }
}

// The size of a frame's new slot, given those of the bands beside it. It's the smaller one, unless
// only the larger holds the frame.
pub fn new_slot(beside: [SlotSize], frame_size: Size, largest_gap: Int) -> SlotSize {
  beside.min_by(size => (not slots.fits(frame_size, size), size))
    else first_slot(frame_size, largest_gap)
}

// A slot for the usual frames. It leaves out the outliers and the giants, so that a few of those
// don't swell every slot.
pub fn best_slot(take sizes: List<Size>) -> SlotSize {
  require not sizes.is_empty()

  sizes.sort_by_int(size => size)
  mean = sizes.sum() / sizes.size
  first_outlier = sizes.size - sizes.size / frames_per_outlier
  usual = min(first_outlier, sizes.partition_point(size => size <= giant_ratio * mean))
  roomy_slot(sizes[usual - 1])
}

// A slot of up to `most` bytes, for a disk that's short of room. It has none to spare for a larger
// frame, and leaves out as many of the large ones as it takes for the space to be half full.
pub fn snug_slot(sizes: [Size], most: Int) -> SlotSize {
  needed = sizes.map(size => slots.size_for(size))
  var limit = most
  loop {
    slot_size = needed.filter(size => size <= limit).max() else return sector_size
    space = sizes.sum(size => slot_size + overflow(size, slot_size))
    if not is_mostly_empty(space, sizes.size, sizes.sum()) { return slot_size }
    limit = slot_size / 2
  }
}

// The largest slot for these frames that keeps well within the passing bound.
pub fn loosest_slot(sizes: [Size]) -> Int {
  max(sizes.sum() / sizes.size, smallest_in_stretch) * loosest_quarters / 4
}
