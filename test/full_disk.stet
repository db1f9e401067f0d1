// A night's work on a disk that fills up. The machines don't know of each other's refusals, so they
// go on writing until the night is over.

import random

import frameseq { Volume }

const shot_count = 20
const frame_count = 4000

// A full disk is about ten times slower than a roomy one, since its shots are in many pieces.
const worst_slowdown = 60

fn frame_size(shot: Int) -> Int { 1000 + 150 * shot }

// Returns how long the night took, and how many frames were refused.
fn render(disk_size: Int, time_limit: Duration) -> (Duration, Int) {
  var volume = Volume(disk_size), rng = random.new(1), refused = 0
  pixels = rng.bytes(frame_size(shot_count))
  var jobs = List.filled_by(shot_count * frame_count, i => (i / frame_count, i % frame_count))
  rng.shuffle(edit jobs)

  start = Clock.monotonic()
  for done, (shot, frame) in jobs {
    volume.write("sh{shot}.{frame.zero_pad(4)}.exr", pixels[..frame_size(shot)]) catch error {
      if error.reason != :no_space { panic("{error}") }
      refused += 1
    }

    if Clock.monotonic() - start > time_limit {
      panic("{jobs.size - done} frames were still to come after {time_limit}")
    }
  }

  time = Clock.monotonic() - start
  var played = 0
  for shot in 0..shot_count {
    volume.play("sh{shot}.0000.exr", (_, _) => { played += 1 })
  }

  if played + refused != jobs.size { panic("{played} frames played, and {refused} were refused") }
  (time, refused)
}

fn main() {
  (usual, _) = render(1 << 40, 1h)

  // The disk is as large as the frames, which is too small for their slots.
  disk_size = frame_count * List.filled_by(shot_count, frame_size).sum()
  (_, refused) = render(disk_size, usual * worst_slowdown)
  if refused < 10_000 { panic("only {refused} frames were refused") }
}
