// Decides when a sequence's slots are reviewed.
//
// A review reads every frame's header, so each is followed by a wait. After the wait, the first
// write that calls for a review gets one.

import ./bounds { frames_per_seek, most_slot_ratio, shortest_stretch, smallest_in_stretch }
import ./layout { Layout, SlotSize }
import ./sizing { Totals, roomy_slot, with_headroom }
import ./slots

// After a review, a shot waits for one write in this many of its frames.
const frames_per_waiting_write = 8

// A misfit counts as this many writes. So a wait has at most one misfit in 128 frames, which adds a
// seek in 64 to the one in 50 that stretches may take anyway. The seek bound needs the product of
// these two numbers to be at least 67.
const misfit_urgency = 16

// A shot with several zones is reviewed again after one quiet write in this many of its frames. No
// sum ties this to a bound, so try any change on tests/stretches.tests.
const frames_per_quiet_write = 4

// A shot that's too short for the seek bound is reviewed once this many frames are stored
// elsewhere. It's free to change.
const few_misfits = 4

// Slots call for a review if they're over this many times a roomy one for the mean frame. The
// passing bound needs that to come to less than `most_slot_ratio`, and it comes to two and a half.
const most_roomy_slots = 2

pub type ReviewTimer {
  writes_to_wait: Int = 0,

  // The writes since the wait ended, none of which called for a review.
  quiet_writes: Int = 0,
}

// The first review needn't wait.
pub fn ReviewTimer.new() -> ReviewTimer { ReviewTimer {} }

pub fn ReviewTimer.after_review(frame_count: Int) -> ReviewTimer {
  ReviewTimer { writes_to_wait: frame_count / frames_per_waiting_write }
}

pub fn ReviewTimer.is_waiting(self) -> Bool { @writes_to_wait > 0 }

pub fn ReviewTimer.shorten_wait(edit self, writes: Int) {
  @writes_to_wait = max(0, @writes_to_wait - writes)
}

pub fn ReviewTimer.count_quiet_write(edit self) { @quiet_writes += 1 }

// Whether there's a reason for a review, whatever is left of the wait.
pub fn ReviewTimer.calls_for_review(self, totals: Totals, layout: Layout) -> Bool {
  if layout.pinned is not none { return false }

  // One zone is only in several bands for its gaps or a crowded disk, and no review joins those.
  if seems_to_be_one_zone(totals, layout) { return fits_badly(totals, 1) }

  // Its zones may have been chosen from a few early frames, so they're looked at again in any case.
  fits_badly(totals, layout.bands.size) or @quiet_writes > totals.frames / frames_per_quiet_write
}

// Whether the filled slots are, on average, as large as the first band's. Nearly every write asks
// this, so it can't afford to look at every band as `Layout.is_even` does. It's fooled by sizes
// that only average out, which at worst puts a review off.
fn seems_to_be_one_zone(totals: Totals, layout: Layout) -> Bool {
  totals.slot_bytes == totals.frames * layout.bands[0].slot_size
}

// Whether it's worth reading every frame's size to look for better slots. `rows` is how many bands
// a review might join.
fn fits_badly(totals: Totals, rows: Int) -> Bool {
  require totals.frames > 0

  seeks_often = if totals.frames < shortest_stretch {
    totals.elsewhere >= few_misfits
  } else {
    rows + 2 * totals.elsewhere > totals.frames / frames_per_seek
  }

  mean_slot = totals.slot_bytes / totals.frames
  seeks_often or mean_slot > most_roomy_slots * roomy_slot(totals.bytes / totals.frames)
}

// How many writes this one counts as, in the wait for the next review. A shot may end at any frame,
// so the wait has to be too short for it to be spoiled by misfits. Those are frames that are too
// large for their slots, or that begin a take of another size.
pub fn urgency(before: Totals, after: Totals, frame_size: Size, slot_size: SlotSize) -> Int {
  if after.frames < shortest_stretch { return 1 }

  replaced_size = before.bytes + frame_size - after.bytes
  is_resized = after.frames == before.frames and differ_beyond_headroom(frame_size, replaced_size)
  is_misfit = is_resized or not slots.fits(frame_size, slot_size)

  // The bytes that a smaller take has lost no longer pay for their share of the slots.
  lost = if is_resized { max(0, replaced_size - frame_size) } else { 0 }
  waste = slot_size - frame_size + most_slot_ratio * lost
  mean = max(after.bytes / after.frames, smallest_in_stretch)
  max(if is_misfit { misfit_urgency } else { 1 }, waste / mean)
}

// It's stricter than asking whether two frames could be in one stretch. That's about neighbors, and
// this is about two takes of one frame, whose slot may have only its headroom to spare.
fn differ_beyond_headroom(a: Int, b: Int) -> Bool { max(a, b) > with_headroom(min(a, b)) }

// Whether a write has put a frame in place of an empty one.
pub fn fills_placeholder(before: Totals, after: Totals, frame_size: Size) -> Bool {
  frame_size > 0 and after.frames == before.frames and after.bytes == before.bytes + frame_size
}
