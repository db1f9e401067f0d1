import frameseq { Error, FrameRange, Volume }

import ./shots { Arrival, arrivals, picture, render, seeks_to_play }

const slot = 512

fn small(_frame: Int) -> Int { 100 }

test "a reserved shot can fill the disk, and no frame is ever copied" {
  var volume = Volume(1201 * slot)
  volume.reserve("a.0000.exr", 1001, 2200, 100)
  expect volume.list("").is_empty()
  expect volume.missing("a.0000.exr") == [FrameRange { first: 1001, last: 2200 }]
  expect volume.write("intruder", "x") fails Error { reason: :no_space, .. }

  render(edit volume, "a", arrivals(each(Arrival.all), 1200), small)
  expect volume.activity().bytes_read == 0 and volume.missing("a.0000.exr").is_empty()
  expect seeks_to_play(edit volume, "a", small) == 1
}

test "reserved slots keep their size, so larger frames go elsewhere" {
  var volume = Volume(1 << 20)
  volume.reserve("a.0000.exr", 1001, 1020, 100)
  render(edit volume, "a", arrivals(:forward, 20), _ => 2000)
  volume.repack("a.0000.exr")
  shot = volume.sequence("a.0000.exr")
  expect shot.slot_size == slot and shot.frames_elsewhere == 20
  _ = seeks_to_play(edit volume, "a", _ => 2000)
}

test "a reservation takes in earlier frames, and survives a move and a full disk" {
  var volume = Volume(1000 * slot)
  render(edit volume, "a", [1005], small)
  volume.reserve("a.0000.exr", 1001, 1010, 100)
  render(edit volume, "a", [990], small)
  for n in 0..1000 {
    volume.write("filler {n}.x0x", "x") catch _ { break }
  }

  expect volume.free_bytes() == 0 and volume.spare_bytes() == 0
  expect volume.missing("a.0000.exr").map(gap => "{gap}") == ["991-1004", "1006-1010"]

  render(edit volume, "a", arrivals(:shuffled, 10), small)
  expect seeks_to_play(edit volume, "a", small) == 2
}

test "a reservation outlasts its frames, and its end frees their slots" {
  var volume = Volume(100 * slot)
  volume.make_directories("shot")
  volume.reserve("shot/a.0.exr", 1, 9, 100)
  volume.write("shot/a.1.exr", picture(1, 100))
  volume.remove("shot/a.1.exr")
  expect volume.sequence("shot/a.0.exr").reserved == FrameRange { first: 1, last: 9 }
  expect volume.remove_directory("shot") fails Error { reason: :not_empty, .. }

  volume.unreserve("shot/a.0.exr")
  expect volume.sequences("shot").is_empty() and volume.free_bytes() == 99 * slot
}

test "a reservation that doesn't fit leaves nothing behind" {
  var volume = Volume(100 * slot)
  (last, frame_size) = each((99, 1), (0, Size.largest()), (999_999_999_999_999_999, 1))
  expect volume.reserve("a.000000000000000000.exr", 0, last, frame_size) fails Error {
    reason: :no_space,
    ..,
  }

  expect volume.sequences("").is_empty() and volume.free_bytes() == 99 * slot
}

test "a reservation that runs out of room while it copies leaves the shot as it was" {
  // There's room for the new slots, but not for all the frames that would go elsewhere.
  var volume = Volume(80 * slot)
  render(edit volume, "a", arrivals(:forward, 10), _ => 2000)
  before = (volume.sequence("a.0000.exr"), volume.free_bytes())
  expect volume.free_bytes() > 20 * slot
  expect volume.reserve("a.0000.exr", 1001, 1010, 1) fails Error { reason: :no_space, .. }
  expect (volume.sequence("a.0000.exr"), volume.free_bytes()) == before
  expect seeks_to_play(edit volume, "a", _ => 2000) == 1
}

test "a shot on twos only has slots reserved for its declared frames" {
  var volume = Volume(30_000_000)
  volume.declare("beauty.####.exr", 1001, 3000, 2)
  volume.reserve("beauty.0000.exr", 1001, 3000, 20_000)
  if each(false, true) { volume = Volume.mount(volume.unmount()) }
  expect volume.sequence("beauty.0000.exr").reserved == FrameRange { first: 1001, last: 3000 }
  volume.write("filler", picture(0, volume.free_bytes() - 16))
  expect volume.free_bytes() == 0 and volume.spare_bytes() == 0

  render(
    edit volume,
    "beauty",
    arrivals(each(Arrival.all), 1000).map(n => 2 * n - 1001),
    _ => 20_000,
  )
  expect seeks_to_play(edit volume, "beauty", _ => 20_000) == 1
}

test "a reserved shot keeps its declaration, even if no declared frame is in the range" {
  ((first, last), slots) = each(((0, 9999), 5), ((4, 8), 2), ((4, 4), 0), ((10, 20), 0))
  var volume = Volume(100 * slot)
  volume.declare("a.####.exr", 1, 9, 2)
  volume.reserve("a.0000.exr", 1, 1, 100)
  volume.reserve("a.0000.exr", first, last, 100)
  volume = Volume.mount(volume.unmount())
  expect volume.free_bytes() == (99 - slots) * slot
  expect volume.missing("a.0000.exr") == [FrameRange { first: 1, last: 9, step: 2 }]
  expect volume.declare("a.####.exr", 1, 9, 2) fails Error { reason: :already_exists, .. }
  expect volume.withdraw("a.####.exr") fails Error { reason: :already_exists, .. }

  volume.unreserve("a.0000.exr")
  volume.withdraw("a.####.exr")
  expect volume.sequences("").is_empty() and volume.free_bytes() == 99 * slot
}
