// What the scripts in this folder share. It has no `main`, so it isn't one of them.

import frameseq { Volume }

pub fn check(is_true: Bool, what: Str) {
  if not is_true { panic("expected that {what}") }
}

// Plays a shot, checks that it shows this many frames in order and that each `is_right`, and
// returns how often the head had to seek.
pub fn seeks_to_play(
  edit volume: Volume,
  path: Str,
  frame_count: Int,
  is_right: fn(Int, [u8]) -> Bool,
) -> Int {
  volume.reset_activity()
  var played = 0, previous = -1
  volume.play(path, (frame, bytes) => {
    check(frame > previous, "the frames play in order")
    check(is_right(frame, bytes), "each frame has its own bytes")
    previous = frame
    played += 1
  })

  check(played == frame_count, "every frame plays")
  volume.activity().seeks
}
