// Decides when a sequence's slots are reviewed.
//
// A review reads every frame's header, so each is followed by a wait. After the wait, the first
// write that calls for a review gets one.

import ./layout { Layout }
import ./sizing { Totals }

pub type ReviewTimer {
  writes_to_wait: Int = 0,

  // The writes since the wait ended, none of which called for a review.
  quiet_writes: Int = 0,
}

// The first review needn't wait.
pub fn ReviewTimer.new() -> ReviewTimer { ReviewTimer {} }

pub fn ReviewTimer.after_review(frame_count: Int) -> ReviewTimer {
  ReviewTimer { writes_to_wait: frame_count / 8 }
}

pub fn ReviewTimer.is_waiting(self) -> Bool { @writes_to_wait > 0 }

pub fn ReviewTimer.shorten_wait(edit self, writes: Int) {
  @writes_to_wait = max(0, @writes_to_wait - writes)
}

pub fn ReviewTimer.count_quiet_write(edit self) { @quiet_writes += 1 }

// Whether there's a reason for a review, whatever is left of the wait.
pub fn ReviewTimer.calls_for_review(self, totals: Totals, layout: Layout) -> Bool {
  if layout.pinned is not none { return false }

  // One zone is only in several bands for its gaps or a crowded disk, and no review joins those.
  if seems_to_be_one_zone(totals, layout) { return sizing.fits_badly(totals, 1) }

  // Its zones may have been chosen from a few early frames, so they're looked at again in any case.
  sizing.fits_badly(totals, layout.bands.size) or @quiet_writes > totals.frames / 4
}

// Whether the filled slots are, on average, as large as the first band's. It's asked at most
// writes, so it doesn't look at every band, as `Layout.is_even` does. Unlike that, it ignores empty
// bands, and it's fooled by sizes that only average out, which at worst puts a review off.
fn seems_to_be_one_zone(totals: Totals, layout: Layout) -> Bool {
  totals.slot_bytes == totals.frames * layout.bands[0].slot_size
}
