// Decides which of a sequence's frames move to other slots, in a review or a repack.
//
// A review comes by itself, when reviews.stet says so, and only moves what has to move. A repack is
// asked for, and moves everything if there's room.

import ./bounds { shortest_stretch }
import ./layout { SlotSize, Zone }
import ./reviews { ReviewTimer }
import ./sequence { Sequence }
import ./slots
import ./spans { Span }
import ./store { NoSpace, Store }
import ./zones { Choice, SizedFrame }

// Adds or replaces a frame, and then reviews the slots if that's due. If it fails, nothing has
// changed. It's inline since every frame comes through it.
pub inline fn write_and_review(edit sequence: Sequence, edit store: Store, frame: Int, bytes: [u8])
    fails NoSpace {
  proved require sequence.is_in(store)
  claim sequence.spares_the_rest(store, old sequence, old store)
  claim if fails { identical(sequence, old sequence) }
  claim every n: Int {
    sequence.has(n) == ((old sequence).has(n) or (succeeds and n == frame))
  }

  claim every n: Int {
    sequence.frame_bytes(store.disk.image, n)
      == if succeeds and n == frame {
        some(bytes)
      } else {
        (old sequence).frame_bytes(old store.disk.image, n)
      }
  }

  before = sequence.totals
  sequence.write(edit store, frame, bytes)
  if sequence.review_timer.is_waiting() {
    urgency = reviews.urgency(before, sequence.totals, bytes.size, sequence.slot(frame).size())
    sequence.review_timer.shorten_wait(urgency)
  } else if calls_for_review(sequence) {
    var expected = sequence.frame_sizes(edit store)
    if reviews.fills_placeholder(before, sequence.totals, bytes.size) {
      zones.anticipate(edit expected, store.largest_gap() + sequence.layout.bytes)
    }

    review(edit sequence, edit store, expected)
  } else {
    sequence.review_timer.count_quiet_write()
  }
}

// A shot whose reservation ends may be finished, and then no write would come to call for a review.
pub fn unpin_and_review(edit sequence: Sequence, edit store: Store) {
  proved require sequence.is_in(store)
  claim sequence.is_like(store, old sequence, old store) and sequence.has_frames_of(old sequence)

  if sequence.layout.pinned is none { return }
  sequence.unpin(edit store)
  if can_move_in_parts(sequence) and calls_for_review(sequence) {
    frames = sequence.frame_sizes(edit store)
    review(edit sequence, edit store, frames)
  }
}

fn calls_for_review(sequence: Sequence) -> Bool {
  sequence.review_timer.calls_for_review(sequence.totals, sequence.layout)
}

// Suits the slots to frames of these sizes, and starts the wait for the next review.
fn review(edit sequence: Sequence, edit store: Store, expected: [SizedFrame]) {
  proved require sequence.is_in(store)
  claim sequence.is_like(store, old sequence, old store) and sequence.has_frames_of(old sequence)

  move_stale(edit sequence, edit store, zones.choose(expected))
  sequence.review_timer = ReviewTimer.after_review(sequence.totals.frames)
}

// Moves the frames whose slots don't suit their zones, as far as there's room.
fn move_stale(edit sequence: Sequence, edit store: Store, choices: [Choice]) {
  proved require sequence.is_in(store)
  claim sequence.is_like(store, old sequence, old store) and sequence.has_frames_of(old sequence)

  stale = stale_among(sequence, choices)

  // If most of the frames have to move, all of them do, so that the zones lie end to end.
  is_mostly_stale = stale.sum(choice => choice.frame_count) > sequence.totals.frames / 2
  if is_mostly_stale and rebuild_if_room(edit sequence, edit store, choices) { return }

  movable = stale.filter(choice => can_move_alone(sequence, choice))
  if move_zones(edit sequence, edit store, movable) { join_if_even(edit sequence, edit store) }
}

// Zones may end up with one size of slot, and no later review would join those.
fn join_if_even(edit sequence: Sequence, edit store: Store) {
  proved require sequence.is_in(store)
  claim sequence.is_like(store, old sequence, old store) and sequence.has_frames_of(old sequence)

  if sequence.layout.is_even() and layout.could_join(sequence.layout.bands) {
    sequence.rebuild(edit store, [Zone.everywhere(sequence.layout.largest_slot())], none) catch _ {}
  }
}

// Lays the frames out afresh, in slots that suit them. If it fails, nothing has changed.
pub fn repack(edit sequence: Sequence, edit store: Store) fails NoSpace {
  proved require sequence.is_in(store)
  claim sequence.is_like(store, old sequence, old store) and sequence.has_frames_of(old sequence)

  zoning = repacked_zones(sequence, edit store)
  sequence.rebuild(edit store, zoning, sequence.layout.pinned)
}

pub fn repacked_zones(sequence: Sequence, edit store: Store) -> List<Zone> {
  if sequence.layout.pinned is not none { return [Zone.everywhere(sequence.layout.largest_slot())] }

  zones.choose(sequence.frame_sizes(edit store)).map(choice => choice.zone)
}

// Does what it can of a repack that has no room for a second copy. Returns false if that's nothing,
// and then nothing has changed.
pub fn repack_in_parts(edit sequence: Sequence, edit store: Store) -> Bool {
  proved require sequence.is_in(store)
  claim sequence.is_like(store, old sequence, old store) and sequence.has_frames_of(old sequence)

  if not can_move_in_parts(sequence) { return false }
  choices = zones.choose(sequence.frame_sizes(edit store))
  if not move_zones(edit sequence, edit store, stale_among(sequence, choices)) { return false }

  // The room that was made may lie between the pieces of another zone.
  for choice in stale_among(sequence, choices) {
    _ = move_in_steps(edit sequence, edit store, choice.zone)
  }

  _ = rebuild_if_room(edit sequence, edit store, choices)
  true
}

// A shot that has pinned slots, or is too short to have a stretch, only moves as a whole.
fn can_move_in_parts(sequence: Sequence) -> Bool {
  sequence.layout.pinned is none and sequence.totals.frames >= shortest_stretch
}

// A review may shrink even a short shot's slots, which would otherwise fill the disk and scatter
// the frames to come.
fn can_move_alone(sequence: Sequence, choice: Choice) -> Bool {
  can_move_in_parts(sequence) or is_loose(sequence, choice)
}

// The zones whose frames ought to move. A shot that's all one zone is only in pieces if its disk
// was crowded, and that's left to `repack`.
fn stale_among(sequence: Sequence, choices: [Choice]) -> List<Choice> {
  choices.filter(choice => {
    bands = sequence.layout.bands_of(choice.zone.frames)
    not choice.tolerated.has(bands[0].slot_size)
      or bands.any(band => band.slot_size != bands[0].slot_size)
      or (choices.size > 1 and layout.could_join(bands))
  })
}

// Whether some of a zone's slots are too large.
fn is_loose(sequence: Sequence, choice: Choice) -> Bool {
  sequence.layout.bands_of(choice.zone.frames).any(band => band.slot_size >= choice.tolerated.end)
}

fn rebuild_if_room(edit sequence: Sequence, edit store: Store, choices: [Choice]) -> Bool {
  proved require sequence.is_in(store)
  claim sequence.is_like(store, old sequence, old store) and sequence.has_frames_of(old sequence)

  sequence.rebuild(edit store, choices.map(choice => choice.zone), none) catch _ { return false }
  true
}

// Moves as many of these zones as there's room for, starting with those that will make room.
// Returns false if no frame has moved.
fn move_zones(edit sequence: Sequence, edit store: Store, stale: [Choice]) -> Bool {
  proved require sequence.is_in(store)
  claim sequence.is_like(store, old sequence, old store) and sequence.has_frames_of(old sequence)

  var has_moved = false
  for choice in stale.sorted_by(choice => not is_loose(sequence, choice)) {
    sequence.move_zone(edit store, choice.zone) catch _ {
      if not (is_loose(sequence, choice)
          and move_in_steps(edit sequence, edit store, choice.zone)) {
        continue
      }

      // There may be room now to join the pieces.
      sequence.move_zone(edit store, choice.zone) catch _ {}
    }

    has_moved = true
  }

  has_moved
}

// Moves a zone's frames, as many at a time as will fit. Each step frees their old slots for the
// next.
fn move_in_steps(edit sequence: Sequence, edit store: Store, zone: Zone) -> Bool {
  proved require sequence.is_in(store)
  claim sequence.is_like(store, old sequence, old store) and sequence.has_frames_of(old sequence)

  var at = zone.frames.start, longest = zone.frames.size(), has_moved = false
  while at < zone.frames.end {
    count = min(store.largest_gap() / zone.slot_size, min(longest, zone.frames.end - at))
    if not sequence.frames.has(at) {
      at = sequence.frames.gap_around(at).end
    } else if count == 0 {
      if shrink_in_place(edit sequence, edit store, at, zone.slot_size) { has_moved = true }
      at += 1
      longest = zone.frames.size()
    } else {
      step = Zone { ..zone, frames: Span { start: at, end: at + count } }
      sequence.move_zone(edit store, step) catch _ {
        // A frame that's stored elsewhere has no room for a copy, so the steps close in on it.
        longest = count / 2
        continue
      }

      has_moved = true
      at += count
    }
  }

  has_moved
}

// Gives one frame a smaller slot, on a disk that has no other room than its old one. Returns false
// unless the slot would be smaller, and would hold the frame.
fn shrink_in_place(
  edit sequence: Sequence,
  edit store: Store,
  frame: Int,
  slot_size: SlotSize,
) -> Bool {
  proved require sequence.is_in(store)
  claim sequence.is_like(store, old sequence, old store) and sequence.has_frames_of(old sequence)

  size = sequence.contents(edit store, frame).size()
  if not slots.fits(size, slot_size) or slot_size >= sequence.slot(frame).size() { return false }
  sequence.shrink_slot(edit store, frame, slot_size)
  true
}
