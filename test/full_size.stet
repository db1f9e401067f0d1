// A night's work at its real number of frames: eight shots of 5,000, all rendering at once and out
// of order. The frames are smaller than real ones, so that it fits in any machine's memory.

import random

import frameseq { Volume }

import ./checks { check, seeks_to_play }

const shot_count = 8
const frame_count = 5000

fn path_of(shot: Int, frame: Int) -> Text { "sh{shot}/beauty.{frame.zero_pad(5)}.exr" }

// One frame in each thousand is far too large for its slot.
fn picture(pixels: [u8], shot: Int, frame: Int) -> [u8] {
  size = if frame % 1000 == 500 { 300_000 } else { 8000 + frame * 7919 % 1500 }
  pixels[shot * frame_count + frame..][..size]
}

fn main() {
  var volume = Volume(1 << 40), rng = random.new(1)
  pixels = rng.bytes(400_000)
  for shot in 0..shot_count { volume.make_directories("sh{shot}") }

  var jobs = List.filled_by(shot_count * frame_count, i => (i / frame_count, i % frame_count))
  rng.shuffle(edit jobs)
  for (shot, frame) in jobs {
    volume.write(path_of(shot, frame), picture(pixels, shot, frame))
  }

  volume = Volume.mount(volume.unmount())
  for shot in 0..shot_count {
    listed = volume.list("sh{shot}").map(name => "sh{shot}/{name}")
    check(listed == List.filled_by(frame_count, frame => path_of(shot, frame)), "all are listed")
    check(volume.missing(path_of(shot, 0)).is_empty(), "none is missing")
    check(volume.directory_size("sh{shot}") < 40, "the directory is tiny")

    seeks = seeks_to_play(edit volume, path_of(shot, 0), frame_count, (frame, bytes) => {
      frame < frame_count and bytes == picture(pixels, shot, frame)
    })

    check(seeks == 1 + 2 * 5, "only the five large frames cost a seek")
  }
}
