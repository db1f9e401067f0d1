// When a full disk gives up the empty slots of unfinished shots, and what that costs them.

import frameseq { Error, Volume }

import ./shots { Arrival, arrivals, frame_path, picture, render, seeks_to_play }

const slot = 512

fn small(_frame: Int) -> Int { 100 }

test "empty slots make way for a file, and those at the ends go first" {
  var volume = Volume(1000 * slot)
  render(edit volume, "a", [1200, 1001], small)
  expect volume.spare_bytes() > 198 * slot

  volume.write("large", picture(0, volume.free_bytes()))
  expect volume.spare_bytes() == 198 * slot and volume.sequence("a.0000.exr").bands == 1

  volume.write("larger", picture(1, volume.free_bytes()))
  expect volume.spare_bytes() == 0
  expect seeks_to_play(edit volume, "a", small) == 2
}

test "a file that could never fit costs no shot its slots" {
  var volume = Volume(1000 * slot)
  render(edit volume, "a", [1200, 1001], small)
  spare = volume.spare_bytes()
  expect volume.write("huge", picture(0, 1000 * slot)) fails Error { reason: :no_space, .. }
  expect volume.spare_bytes() == spare
}

test "frames can fill every sector, however they arrive" {
  var volume = Volume(1201 * slot)
  render(edit volume, "a", arrivals(each(Arrival.all), 1200), small)
  expect volume.free_bytes() == 0
  expect volume.write(frame_path("a", 2201), "x") fails Error { reason: :no_space, .. }
  _ = seeks_to_play(edit volume, "a", small)
}

// Four shots of 1,500 frames fill 95% of this disk.
const crowded = 6316 * slot

test "shots on a crowded disk seek at most once in fifty frames" {
  frames = arrivals(each(Arrival.all), 1500)
  shot_names = ["a", "b", "c", "d"]
  var volume = Volume(crowded)

  // The shots take turns at rendering this many frames.
  batch = each(1, 1500)
  for turn in frames.chunks(batch) {
    for shot in shot_names { render(edit volume, shot, turn, small) }
  }

  for shot in shot_names { expect seeks_to_play(edit volume, shot, small) <= 1500 / 50 }
}

test "a repack or a reservation that's refused costs no shot its slots" {
  var volume = Volume(2501 * slot)
  render(edit volume, "done", arrivals(:forward, 1000), small)
  render(edit volume, "a", arrivals(:forward, 999).filter(frame => frame % 2 == 1), small)

  // There are enough unused slots for either, but half of them lie between the frames of a.
  expect volume.free_bytes() + volume.spare_bytes() >= 1000 * slot
  if each(false, true) {
    expect volume.repack("done.0000.exr") fails Error { reason: :no_space, .. }
  } else {
    expect volume.reserve("b.0000.exr", 1, 900, 100) fails Error { reason: :no_space, .. }
  }

  for n in 0..400 { volume.write("sh{n}_slate.1.jpg", "x") }
  render(edit volume, "a", arrivals(:forward, 999).filter(frame => frame % 2 == 0), small)
  expect seeks_to_play(edit volume, "a", small) == 1
}

test "empty slots make way for the directories at an unmount" {
  var volume = Volume(5632)
  for frame in [1, 10] {
    volume.write("a.{frame.zero_pad(2)}.exr", picture(frame, 100))
  }

  expect volume.free_bytes() == 0 and volume.spare_bytes() == 4096

  volume = Volume.mount(volume.unmount())
  for frame in [1, 10] {
    expect volume.read("a.{frame.zero_pad(2)}.exr") == picture(frame, 100)
  }

  expect volume.free_bytes() == 4096 and volume.spare_bytes() == 0
}
