// Shots far longer than real ones, which have to be laid out again where they lie.

import random

import frameseq { Volume }

import ./checks { check, seeks_to_play }

const frame_count = 100_000

fn path_of(shot: Int, frame: Int) -> Text { "sh{shot}.{frame.zero_pad(5)}.exr" }

// A hundred machines take turns.
fn arrivals() -> List<Int> {
  List.filled_by(frame_count, frame => frame).sorted_by(frame => frame % (frame_count / 100))
}

// Slots for the large frames would take almost four times the shot's bytes.
fn flicker(frame: Int) -> Int {
  if frame % 4 == 0 { 20_000 } else { 2000 }
}

fn fit_a_flickering_shot(pixels: [u8]) {
  size = arrivals().sum(flicker)
  var volume = Volume(2 * size)
  for frame in arrivals() {
    volume.write(path_of(0, frame), pixels[frame..][..flicker(frame)])
  }

  check(volume.activity().bytes_written <= 8 * size, "frames are only copied a few times")
  _ = seeks_to_play(edit volume, path_of(0, 0), frame_count, (frame, bytes) => {
    bytes == pixels[frame..][..flicker(frame)]
  })
}

fn repack_a_scattered_shot(pixels: [u8]) {
  size = 600
  var volume = Volume(10 * frame_count * size)
  for frame in arrivals() {
    for shot in 0..10 {
      volume.write(path_of(shot, frame), pixels[frame..][..size]) catch _ {}
    }
  }

  for name in reverse volume.list("") {
    if not name.starts_with("sh0.") { volume.remove(name) }
  }

  for frame in 0..frame_count { volume.write(path_of(0, frame), pixels[frame..][..size]) }
  for is_repacked in [false, true] {
    if is_repacked { volume.repack(path_of(0, 0)) }
    seeks = seeks_to_play(edit volume, path_of(0, 0), frame_count, (frame, bytes) => {
      bytes == pixels[frame..][..size]
    })

    check(if is_repacked { seeks == 1 } else { seeks > 100 }, "it's scattered until it's repacked")
  }
}

fn main() {
  var rng = random.new(1)
  pixels = rng.bytes(2 * frame_count)
  fit_a_flickering_shot(pixels)
  repack_a_scattered_shot(pixels)
}
