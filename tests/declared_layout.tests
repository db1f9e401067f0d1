// How a declared shot lies on the disk, whether it was declared before or after it was written.

import frameseq { Error, FrameRange, Volume }

import ./shots {
  arrivals, in_each_order, picture, render, seeks_to_play, seeks_to_read, shown, terabyte,
}

const frame_size = 20_000
const any_frame = "beauty.0000.exr"

fn named(pattern: Str, frame: Int) -> Text { pattern.replace("####", "{frame}") }

fn expect_two_missing(edit volume: Volume, directory: Str, pattern: Str) {
  path = named("{directory}/{pattern}", 1001)
  expect volume.sequences(directory).map(shot => "{shot}") == ["{pattern} 1001-1249,1251-1499"]
  expect shown(volume.missing(path)) == "1250,1500" and volume.directory_size(directory) < 80
  volume.reset_activity()
  volume.play(path, (frame, bytes) => { expect bytes == picture(frame, frame_size) })
  expect volume.activity().seeks == 2
}

test "a shot whose counter the usual rule would miss is one record" {
  pattern = each("shot_####_cam2.exr", "plate.####.कैमरा2.exr", "sh010_####_1920x1080.exr")
  is_early = each(true, false)
  var volume = Volume(terabyte)
  volume.make_directories("sh010")
  if is_early { volume.declare("sh010/{pattern}", 1001, 1500, 1) }
  for frame in in_each_order(500) {
    if frame is not 1250 | 1500 {
      volume.write(named("sh010/{pattern}", frame), picture(frame, frame_size))
    }
  }

  if not is_early { volume.declare("sh010/{pattern}", 1001, 1500, 1) }
  expect_two_missing(edit volume, "sh010", pattern)
  volume = Volume.mount(volume.unmount())
  expect_two_missing(edit volume, "sh010", pattern)
  volume.rename("sh010", "sh020")
  expect_two_missing(edit volume, "sh020", pattern)
}

// Frames 1001 to 5999, declared before or after they arrive.
fn on_twos(size_of: fn(Int) -> Int) -> Volume {
  is_early = each(true, false)
  var volume = Volume(terabyte)
  if is_early { volume.declare("beauty.####.exr", 1001, 6000, 2) }
  render(edit volume, "beauty", in_each_order(2500).map(n => 2 * n - 1001), size_of)
  if not is_early { volume.declare("beauty.####.exr", 1001, 6000, 2) }
  volume
}

test "a shot on twos has no gaps" {
  var volume = on_twos(_ => frame_size)
  expect "{volume.sequence(any_frame)}" == "beauty.####.exr 1001-5999x2"
  expect volume.missing(any_frame).is_empty() and volume.directory_size("") < 80
  expect seeks_to_play(edit volume, "beauty", _ => frame_size) == 1
  expect 2 * volume.activity().bytes_passed <= volume.activity().bytes_read
  expect seeks_to_read(edit volume, "beauty", _ => frame_size) == 1
  expect 2 * volume.activity().bytes_passed <= volume.activity().bytes_read

  for frame in [1003, 1005, 1007, 2001] { volume.remove("beauty.{frame}.exr") }
  expect "{volume.sequence(any_frame)}" == "beauty.####.exr 1001,1009-1999x2,2003-5999x2"
  expect shown(volume.missing(any_frame)) == "1003-1007x2,2001"
  expect shown(volume.missing_between(any_frame, 1004, 2000)) == "1005-1007x2"
  expect volume.missing_between(any_frame, 6000, 7000).is_empty()
}

fn with_burst(frame: Int) -> Int {
  if 3001 <= frame <= 3749 { 200_000 } else { frame_size }
}

test "an uneven shot on twos seeks rarely" {
  var volume = on_twos(with_burst)
  expect seeks_to_play(edit volume, "beauty", with_burst) <= 125
  volume.repack(any_frame)
  expect seeks_to_play(edit volume, "beauty", with_burst) <= 6
}

test "a shot whose extras are gone is as if it had none, once it's repacked" {
  var volume = on_twos(_ => 100)
  volume.repack(any_frame)
  before = (volume.sequence(any_frame), volume.directory_size(""), volume.free_bytes())
  extras = arrivals(:shuffled, 3000).map(n => 2 * n - 1002) + [1, 6001, 9999]
  render(edit volume, "beauty", extras, _ => 3000)
  for frame in extras { volume.remove("beauty.{frame.zero_pad(4)}.exr") }
  volume.repack(any_frame)
  expect (volume.sequence(any_frame), volume.free_bytes()) == (before.0, before.2)

  // The band has moved, and its address may take more bytes.
  expect volume.directory_size("") <= before.1 + 2
  expect seeks_to_play(edit volume, "beauty", _ => 100) == 1
}

// An ordinary file takes the disk's one gap, with a link of 16 bytes.
fn fill_up(edit volume: Volume) {
  volume.write("filler", picture(0, volume.free_bytes() - 16))
  expect volume.free_bytes() == 0
}

test "a shot can be declared and withdrawn on a full disk, in the space that its files had" {
  var volume = Volume(8_000_000)
  pattern = "shot_####_cam2.exr"
  for frame in 1001..=1200 {
    volume.write(named(pattern, frame), picture(frame, frame_size))
  }

  fill_up(edit volume)

  volume.declare(pattern, 1001, 1200, 1)
  expect volume.sequences("").size == 1
  volume.withdraw(pattern)
  expect volume.sequences("").size == 200
  for frame in 1001..=1200 {
    expect volume.read(named(pattern, frame)) == picture(frame, frame_size)
  }

  for name in volume.list("") { volume.remove(name) }
  expect volume.free_bytes() == Volume(8_000_000).free_bytes()
}

// Two cameras' frames share their sequences, so declaring one camera frees nothing. All the room
// that's left is an empty slot in each, for the camera between them.
fn two_cameras() -> Volume {
  var volume = Volume(1 << 20)
  for frame in 1001..=1050 {
    for camera in [1, 3] {
      volume.write("shot_{frame}_cam{camera}.exr", picture(frame, 1000))
    }
  }

  fill_up(edit volume)
  volume
}

test "empty slots are given up for a declaration, and it's split among the gaps that they leave" {
  var volume = two_cameras()
  volume.declare("shot_####_cam3.exr", 1001, 1050)
  expect volume.sequence("shot_1001_cam3.exr").bands == 50
  volume.play("shot_1001_cam3.exr", (frame, bytes) => { expect bytes == picture(frame, 1000) })
}

test "a declaration that has no room changes nothing, and gives up no slot" {
  var volume = two_cameras()
  volume.write("shot_1001_cam2.exr", "takes one of the empty slots")
  before = (volume.sequences(""), volume.spare_bytes())
  expect volume.declare("shot_####_cam3.exr", 1001, 1050) fails Error { reason: :no_space, .. }
  expect (volume.sequences(""), volume.spare_bytes()) == before
}

test "a full disk accepts a declaration that moves no frame" {
  var volume = Volume(1 << 20)
  render(edit volume, "beauty", arrivals(:forward, 20), _ => 1000)
  fill_up(edit volume)
  volume.reset_activity()
  volume.declare("beauty.####.exr", 1001, 1010)
  volume.declare("beauty.####.exr", 1005, 2000)
  volume.withdraw("beauty.####.exr")
  expect volume.activity().bytes_read == 0
}
