// Limits that would surprise a user, which README.md lists. If one is lifted, change that list too.

import frameseq { Error, Volume }

import ./shots { arrivals, render, seeks_to_play, terabyte }

const any_frame = "fx.0000.exr"

test "renumbering takes the wrong number of some names, unless their shot is declared" {
  is_declared = each(false, true)
  var volume = Volume(terabyte)
  for frame in 1..=2 { volume.write("sh010_000{frame}_1920x1080.exr", "pixels") }
  if is_declared { volume.declare("sh010_####_1920x1080.exr", 1, 2) }
  volume.renumber("sh010_0001_1920x1080.exr", 1000)
  expect volume.list("")
    == if is_declared {
      ["sh010_1001_1920x1080.exr", "sh010_1002_1920x1080.exr"]
    } else {
      ["sh010_0001_1920x2080.exr", "sh010_0002_1920x1080.exr"]
    }
}

test "renumbering an unpadded scan only moves the frames of one width" {
  var volume = Volume(terabyte)
  for frame in 1..=24 { volume.write("scan.{frame}.dpx", "pixels") }
  volume.renumber("scan.24.dpx", 10)
  expect volume.sequences("").map(shot => "{shot}") == ["scan.#.dpx 1-9", "scan.##.dpx 20-34"]
}

test "frames that are lost where the counter gains a digit are only listed by missing_between" {
  var volume = Volume(terabyte)
  for first in [9990, 10_003] {
    for frame in first..=first + 6 { volume.write("a.{frame}.exr", "pixels") }
  }

  expect volume.missing("a.9990.exr").is_empty() and volume.missing("a.10003.exr").is_empty()
  expect "{volume.missing_between("a.9990.exr", 9990, 9999)}" == "[9997-9999]"
  expect "{volume.missing_between("a.10003.exr", 10_000, 10_009)}" == "[10000-10002]"
}

test "an empty placeholder counts as present, and a gap among subframes isn't missing" {
  var volume = Volume(terabyte)
  render(edit volume, "fx", arrivals(:forward, 100), frame => if frame <= 1040 { 2000 } else { 0 })
  for frame in [1001, 1003] { volume.write("sim.{frame}.25.bgeo", "points") }
  expect volume.missing(any_frame).is_empty() and volume.missing("sim.1001.25.bgeo").is_empty()
}

test "extras between the declared frames cost seeks, until the shot is declared by 1" {
  var volume = Volume(terabyte)
  volume.declare("fx.####.exr", 1001, 3000, 2)
  render(edit volume, "fx", arrivals(:forward, 2000), _ => 2000)
  expect volume.missing(any_frame).is_empty()
  expect seeks_to_play(edit volume, "fx", _ => 2000) == 2000

  volume.repack(any_frame)
  expect seeks_to_play(edit volume, "fx", _ => 2000) == 2000 and volume.directory_size("") == 2056

  volume.declare("fx.####.exr", 1001, 3000, 1)
  expect seeks_to_play(edit volume, "fx", _ => 2000) == 1 and volume.directory_size("") == 31
}

test "a shot that's written over placeholders with a third of the disk to spare seeks at every frame" {
  var volume = Volume(64_000_000)
  for size in [0, 20_000] {
    render(edit volume, "fx", arrivals(:forward, 2000), _ => size)
  }

  expect seeks_to_play(edit volume, "fx", _ => 20_000) == 3001
}

test "a reservation doesn't cover a frame's temporary file" {
  var volume = Volume(11 * 512)
  volume.reserve(any_frame, 1001, 1010, 100)
  expect volume.write("fx.1002.exr.tmp", "pixels") fails Error { reason: :no_space, .. }
  volume.write("fx.1002.exr", "pixels")
}

test "a reservation that's too small costs two seeks a frame, until it ends" {
  var volume = Volume(terabyte)
  volume.reserve(any_frame, 1001, 1240, 20_000)
  render(edit volume, "fx", arrivals(:forward, 240), _ => 20_500)
  expect seeks_to_play(edit volume, "fx", _ => 20_500) == 480

  volume.repack(any_frame)
  expect seeks_to_play(edit volume, "fx", _ => 20_500) == 480

  volume.unreserve(any_frame)
  expect seeks_to_play(edit volume, "fx", _ => 20_500) == 1
}

fn large_eighths(frame: Int) -> Int {
  if frame % 8 == 0 { 200_000 } else { 20_000 }
}

test "ending a reservation can add seeks" {
  var volume = Volume(terabyte)
  volume.reserve(any_frame, 1001, 1240, 200_000)
  render(edit volume, "fx", arrivals(:forward, 240), large_eighths)
  expect seeks_to_play(edit volume, "fx", large_eighths) == 1

  volume.unreserve(any_frame)
  expect seeks_to_play(edit volume, "fx", large_eighths) == 60
}

test "a damaged size in a header shortens or empties a frame unnoticed" {
  size = each(976, 0)
  var volume = Volume(terabyte)
  render(edit volume, "fx", [1], _ => 2000)
  var disk = volume.unmount()

  // The first slot is in the second sector, and has the size after the index.
  disk.write(512 + 8, u64(size).le_bytes())
  volume = Volume.mount(disk)
  expect volume.size_of("fx.0001.exr") == size
}

test "a renumbering follows another directory that's renamed from one of its paths" {
  var volume = Volume(terabyte)
  for directory in ["p", "q"] { volume.make_directories(directory) }
  volume.write("p/fx.0001.exr", "pixels")
  file = volume.create("q/fx.0001.exr")
  volume.renumber("p/fx.0001.exr", 1)
  volume.rename("p", "r")
  volume.save(file)

  volume.rename("q", "p")
  volume.rename("p", "q")
  expect volume.save(file) fails Error { reason: :renumbered, .. }
  volume.save(volume.open("q/fx.0001.exr"))
}
