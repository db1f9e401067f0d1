// Effects passes, which are nearly empty until their element comes on screen.

import frameseq { FrameRange, Volume }

import ./shots {
  arrivals, frame_path, in_each_order, in_turns, noisy_pass, render, seeks_to_play, seeks_to_read,
  terabyte,
}

const any_frame = "fx.0000.exr"

fn rendered(frames: [Int], size_of: fn(Int) -> Int) -> Volume {
  var volume = Volume(terabyte)
  render(edit volume, "fx", frames, size_of)
  volume
}

fn one_burst(frame: Int) -> Int {
  if 2000 <= frame <= 2399 { 100_000 } else { 2000 }
}

test "a shot with a burst of large frames seeks rarely, and is one small record" {
  var volume = rendered(in_each_order(2000), one_burst)
  expect volume.activity().bytes_written <= 8 * (400 * 100_000 + 1600 * 2000)
  for most_seeks in [100, 6] {
    expect seeks_to_play(edit volume, "fx", one_burst) <= most_seeks
    expect seeks_to_read(edit volume, "fx", one_burst) <= most_seeks
    expect volume.sequences("").map(shot => "{shot}") == ["fx.####.exr 1001-3000"]
    expect volume.directory_size("") < 200
    volume.repack(any_frame)
  }
}

fn expect_smooth_playing(size_of: fn(Int) -> Int) {
  var volume = rendered(in_each_order(2000), size_of)
  for most_seeks in [100, 6] {
    expect seeks_to_play(edit volume, "fx", size_of) <= most_seeks
    expect volume.activity().bytes_passed <= 2 * volume.activity().bytes_read
    expect volume.directory_size("") < 200
    volume.repack(any_frame)
  }
}

test "a burst whose frames vary by 30% seeks rarely" {
  expect_smooth_playing(frame => noisy_pass(frame, 2000, 2399))
}

test "a burst whose odd frames are twice as large as its even ones seeks rarely" {
  expect_smooth_playing(frame => one_burst(frame) * (1 + frame % 2))
}

test "an even shot plays with one seek in each order" {
  var volume = rendered(in_each_order(2000), _ => 20_000)
  expect seeks_to_play(edit volume, "fx", _ => 20_000) == 1
}

fn large_start(frame: Int) -> Int {
  if frame <= 1200 { 100_000 } else { 2000 }
}

test "a shot that starts large fits on a disk of five times its size" {
  var volume = Volume(120_000_000)
  render(edit volume, "fx", in_each_order(2000), large_start)
  expect volume.missing_between(any_frame, 1001, 3000).is_empty()
  _ = seeks_to_read(edit volume, "fx", large_start)

  volume.repack(any_frame)
  expect seeks_to_play(edit volume, "fx", large_start) <= 4
}

table early_burst(frame: Int) -> Int {
  1001        => 120_000
  1002..=1100 => 60_000
  else        => 4000
}

test "a shot whose first slots would fill a small disk is still one small record" {
  var volume = Volume(5 * arrivals(:forward, 400).sum(early_burst))
  render(edit volume, "fx", in_turns(each(10, 20, 30), 400), early_burst)
  expect seeks_to_play(edit volume, "fx", early_burst) <= 20 and volume.directory_size("") <= 70
}

fn long_burst(frame: Int) -> Int {
  if 3000 <= frame <= 3749 { 200_000 } else { 20_000 }
}

test "a long shot whose burst is ten times as large seeks rarely" {
  var volume = rendered(in_each_order(5000), long_burst)
  expect seeks_to_play(edit volume, "fx", long_burst) <= 250
  volume.repack(any_frame)
  expect seeks_to_play(edit volume, "fx", long_burst) <= 6
}

fn three_bursts(frame: Int) -> Int {
  if frame is 1201..=1300 | 1801..=1900 | 2601..=2700 { 100_000 } else { 2000 }
}

test "a shot with three short bursts seeks rarely, and no more once it's mounted again" {
  var volume = rendered(in_each_order(2000), three_bursts)
  for most_seeks in [100, 14] {
    seeks = seeks_to_play(edit volume, "fx", three_bursts)
    volume = Volume.mount(volume.unmount())
    expect seeks <= most_seeks and seeks_to_play(edit volume, "fx", three_bursts) == seeks
    volume.repack(any_frame)
  }
}

table second_take(frame: Int) -> Int {
  1999 => 100_000
  2000 => 10
  2399 => 5_000_000
  else => one_burst(frame)
}

test "frames at the edges of a burst can be replaced and removed, and all the space returns" {
  var volume = rendered(in_each_order(2000), one_burst)
  volume.repack(any_frame)
  render(edit volume, "fx", [1999, 2000, 2399], second_take)
  volume.remove("fx.2400.exr")
  for _ in 0..2 {
    expect volume.missing_between(any_frame, 1001, 3000) == [FrameRange { first: 2400, last: 2400 }]
    _ = seeks_to_read(edit volume, "fx", second_take)
    volume = Volume.mount(volume.unmount())
  }

  for name in volume.list("") { volume.remove(name) }
  expect volume.free_bytes() == Volume(terabyte).free_bytes()
}

fn many_bursts(frame: Int) -> Int {
  if frame % 400 < 100 { 30_000 } else { 2000 }
}

test "a new stretch doesn't have the earlier ones copied again" {
  volume = rendered(in_each_order(8800), many_bursts)
  expect volume.activity().bytes_written <= 4 * arrivals(:forward, 8800).sum(many_bursts)
}

test "an even shot whose second take is far larger or smaller still plays with one seek" {
  (frames, (first, second)) = (in_each_order(2000), each((0, 20_000), (2000, 6000), (20_000, 2000)))
  var volume = rendered(frames, _ => first)
  volume.reset_activity()
  render(edit volume, "fx", frames, _ => second)
  expect volume.activity().bytes_written <= 8 * 2000 * max(first, second)
  expect seeks_to_play(edit volume, "fx", _ => second) == 1
}

test "a repack shrinks the slots that a smaller second take may have kept" {
  var volume = rendered(arrivals(:forward, each(70, 100)), _ => 20_000)
  is_removed = each(false, true)
  for frame in in_turns(10, 100) {
    if is_removed and volume.exists(frame_path("fx", frame)) {
      volume.remove(frame_path("fx", frame))
    }

    render(edit volume, "fx", [frame], _ => 4000)
  }

  volume.repack(any_frame)
  expect seeks_to_play(edit volume, "fx", _ => 4000) == 1
  expect volume.activity().bytes_passed <= 2 * volume.activity().bytes_read
}

test "a reserved shot keeps its slots whatever its stretches, until it's unreserved" {
  var volume = Volume(terabyte)
  volume.reserve(any_frame, 1001, 3000, 2000)
  render(edit volume, "fx", in_each_order(2000), one_burst)
  volume.repack(any_frame)
  shot = volume.sequence(any_frame)
  expect shot.slot_size == 2048 and shot.frames_elsewhere == 400

  volume.unreserve(any_frame)
  expect seeks_to_play(edit volume, "fx", one_burst) <= 100
}

fn one_giant(frame: Int) -> Int {
  if frame == 2000 { 5_000_000 } else { 20_000 }
}

test "an even shot plays with one seek, and a lone giant is stored elsewhere" {
  frames = in_each_order(2000)
  var even = rendered(frames, _ => 20_000), spoiled = rendered(frames, one_giant)
  expect seeks_to_play(edit even, "fx", _ => 20_000) == 1
  expect seeks_to_play(edit spoiled, "fx", one_giant) <= 3
  expect spoiled.sequence(any_frame).frames_elsewhere == 1
}

fn flicker(frame: Int) -> Int {
  if frame % 2 == 1 { 100_000 } else { 2000 }
}

test "a shot whose large and small frames alternate keeps one size of slot" {
  var volume = rendered(in_each_order(2000), flicker)
  expect seeks_to_play(edit volume, "fx", flicker) == 1 and volume.directory_size("") < 40
}
