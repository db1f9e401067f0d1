// An effects pass far longer than a real one, with 500 stretches, on a roomy disk and on one of
// five times its size.

import random

import frameseq { Volume }

import ./checks { check, seeks_to_play }

const frame_count = 100_000
const stretch_count = 500

fn path_of(frame: Int) -> Text { "fx.{frame.zero_pad(5)}.exr" }

fn picture(pixels: [u8], frame: Int) -> [u8] {
  pixels[frame..][..if frame % 400 < 100 { 12_000 + frame % 3000 } else { 2000 + frame % 500 }]
}

fn seeks_of_pass(edit volume: Volume, pixels: [u8]) -> Int {
  seeks_to_play(
    edit volume,
    path_of(0),
    frame_count,
    (frame, bytes) => bytes == picture(pixels, frame),
  )
}

fn main() {
  var rng = random.new(1)
  pixels = rng.bytes(2 * frame_count)
  forward = List.filled_by(frame_count, frame => frame)
  var shuffled = copy forward
  rng.shuffle(edit shuffled)
  size = forward.sum(frame => picture(pixels, frame).size)
  large_first = shuffled.sorted_by(frame => frame % 400 >= 100)

  for order in [forward, shuffled, large_first] {
    for is_roomy in [true, false] {
      var volume = Volume(if is_roomy { 1 << 40 } else { 5 * size })
      for frame in order { volume.write(path_of(frame), picture(pixels, frame)) }
      check(volume.activity().bytes_written <= 8 * size, "frames are only copied a few times")

      volume = Volume.mount(volume.unmount())
      check(volume.directory_size("") <= 20 * stretch_count, "the record is small")
      seeks = seeks_of_pass(edit volume, pixels)
      if not is_roomy { continue }

      check(seeks <= frame_count / 20, "it seeks rarely")
      check(volume.activity().bytes_passed <= 2 * volume.activity().bytes_read, "slots are snug")
      volume.repack(path_of(0))
      check(seeks_of_pass(edit volume, pixels) <= 2 * stretch_count, "a repack saves seeks")
    }
  }
}
