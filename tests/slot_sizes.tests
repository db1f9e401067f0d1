import frameseq { Error, Volume }

import ./shots { Arrival, arrivals, picture, render, seeks_to_play }

type Shape = black_first | giant_first | fade_in | noisy

fn size_of(shape: Shape, frame: Int) -> Int {
  match shape {
    :black_first => if frame == 1001 { 0 } else { 4000 }
    :giant_first => if frame == 1001 { 400_000 } else { 4000 }
    :fade_in => 8 * (frame - 1000)
    :noisy => 2000 + frame * 7919 % 4000
  }
}

test "slots come to suit the frames, whichever arrived first" {
  shape = each(Shape.all)
  frames = arrivals(each(Arrival.all), 1000)
  var volume = Volume(1 << 30)
  render(edit volume, "a", frames, frame => size_of(shape, frame))
  contents = frames.sum(frame => size_of(shape, frame))
  expect volume.activity().bytes_written <= 8 * contents

  shot = volume.sequence("a.0000.exr")
  expect shot.bands == 1 and shot.frames_elsewhere <= 1000 / 32
  expect shot.slot_size * 1000 <= 3 * contents
  expect seeks_to_play(edit volume, "a", frame => size_of(shape, frame))
    <= 1 + 2 * shot.frames_elsewhere
}

test "with no room to enlarge the slots, frames are still stored" {
  var volume = Volume(24 * 1024)
  render(edit volume, "a", arrivals(:forward, 5), frame => size_of(:black_first, frame))
  expect volume.sequence("a.0000.exr").frames_elsewhere == 4
  expect volume.repack("a.0000.exr") fails Error { reason: :no_space, .. }
  _ = seeks_to_play(edit volume, "a", frame => size_of(:black_first, frame))
}

test "repacking brings a scattered shot together" {
  var volume = Volume(1000 * 512)
  volume.write("filler", picture(0, 690 * 512))
  render(edit volume, "a", arrivals(:shuffled, 300), _ => 100)
  expect volume.sequence("a.0000.exr").bands > 1

  volume.remove("filler")
  volume.repack("a.0000.exr")
  expect seeks_to_play(edit volume, "a", _ => 100) == 1
  expect volume.free_bytes() == 699 * 512
}

test "small files aren't refused because a giant with the same pattern came first" {
  var volume = Volume(1 << 20)
  giant = picture(0, (1 << 20) * each(5, 9, 11, 30, 60) / 100)
  volume.write("backup00.tar", giant)
  for n in 1..100 { volume.write("backup{n.zero_pad(2)}.tar", "small") }
  expect volume.read("backup00.tar") == giant
}
