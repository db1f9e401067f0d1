import ./disk { SimulatedDisk }
import ./layout { Zone }
import ./spans { Span, SpanSet }
import ./store { Store }

// A finished shot with a zone of 100 frames for each size of slot. Its frames fill their slots.
fn shot_with(slot_sizes: [Int], reserved: Span? = none) -> (Totals, Layout) {
  frames = 100 * slot_sizes.size
  var store = Store(SimulatedDisk(1 << 30)), present = SpanSet()
  present.add(Span { start: 0, end: frames })
  zoning = List.filled_by(slot_sizes.size, at => Zone {
    frames: Span { start: 100 * at, end: 100 * (at + 1) },
    slot_size: slot_sizes[at],
  })

  slot_bytes = 100 * slot_sizes.sum()
  totals = Totals { frames, bytes: slot_bytes - 24 * frames, slot_bytes }
  (totals, Layout.for_zones(edit store, zoning, present, reserved))
}

test "a review is followed by a wait, which urgent writes shorten" {
  expect not ReviewTimer().is_waiting()
  var timer = ReviewTimer.after_review(800)
  timer.shorten_wait(99)
  expect timer.is_waiting()

  timer.shorten_wait(each(1, 16))
  expect timer == ReviewTimer()
}

test "only a shot with several zones is reviewed again when nothing seems wrong" {
  last_slot = each(2048, 8192)
  (totals, layout) = shot_with([2048, last_slot])
  var timer = ReviewTimer()
  for _ in 0..50 { timer.count_quiet_write() }
  expect not timer.calls_for_review(totals, layout)

  timer.count_quiet_write()
  expect timer.calls_for_review(totals, layout) == (last_slot != 2048)
}

test "frames that are stored elsewhere call for a review, unless the shot is reserved" {
  is_reserved = each(false, true)
  (totals, layout) = shot_with([2048], if is_reserved { Span { start: 0, end: 100 } } else { none })
  expect ReviewTimer().calls_for_review(Totals { ..totals, elsewhere: 3 }, layout) != is_reserved
}

// The urgency of a write to a shot of 1,000 frames of 4,000 bytes. A new frame replaces 0 bytes.
fn urgency_of(replaced_size: Int, frame_size: Size, slot_size: SlotSize) -> Int {
  before = Totals {
    frames: if replaced_size == 0 { 999 } else { 1000 },
    bytes: 4_000_000 + replaced_size,
  }

  urgency(before, Totals { frames: 1000, bytes: 4_000_000 + frame_size }, frame_size, slot_size)
}

test urgency_of {
  0, 4000, 5120       => 1
  4500, 4000, 5120    => 1
  0, 6000, 5120       => 16
  2000, 4000, 5120    => 16
  9000, 4000, 12_288  => 16
  0, 4000, 409_600    => 101
  404_000, 4000, 5120 => 299
}
