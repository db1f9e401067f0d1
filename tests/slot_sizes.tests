// How slots are sized on a roomy disk. The tests of a full one are in the full_disk_ files.

import frameseq { Volume }

import ./shots { Arrival, arrivals, render, seeks_to_play }

type Shape = black_first | giant_first | fade_in | noisy

fn size_of(shape: Shape, frame: Int) -> Int {
  match shape {
    :black_first => if frame == 1001 { 0 } else { 4000 }
    :giant_first => if frame == 1001 { 400_000 } else { 4000 }
    :fade_in => 8 * (frame - 1000)
    :noisy => 2000 + frame * 7919 % 4000
  }
}

test "slots come to suit the frames, whichever arrived first" {
  shape = each(Shape.all)
  frames = arrivals(each(Arrival.all), 1000)
  var volume = Volume(1 << 30)
  render(edit volume, "a", frames, frame => size_of(shape, frame))
  contents = frames.sum(frame => size_of(shape, frame))
  expect volume.activity().bytes_written <= 8 * contents

  shot = volume.sequence("a.0000.exr")
  expect shot.bands == 1 and shot.frames_elsewhere <= 1000 / 32
  expect shot.slot_size * 1000 <= 3 * contents
  expect seeks_to_play(edit volume, "a", frame => size_of(shape, frame))
    <= 1 + 2 * shot.frames_elsewhere
}
