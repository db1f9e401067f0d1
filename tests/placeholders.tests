// Shots that a farm first writes as empty files, and then renders over those in order.

import random

import frameseq { Volume }

import ./shots { arrivals, render, seeks_to_play, terabyte }

fn with_placeholders(count: Int, disk_size: Int = terabyte) -> Volume {
  var volume = Volume(disk_size)
  render(edit volume, "fx", arrivals(:forward, count), _ => 0)
  volume
}

test "frames over placeholders write at most twice their bytes, and play with one seek" {
  (count, size) = (each(10, 20, 100, 333, 2000), each(2000, 20_000))
  var volume = with_placeholders(count, each(terabyte, 5 * count * size))
  render(edit volume, "fx", arrivals(:forward, count), _ => size)
  expect volume.activity().bytes_written <= 2 * count * size
  expect seeks_to_play(edit volume, "fx", _ => size) == 1
}

fn noisy(frame: Int) -> Int { 10_000 + frame * 7919 % 20_000 }

test "two noisy passes that take turns over placeholders write at most twice their bytes" {
  frames = arrivals(:forward, 1000)
  var volume = with_placeholders(frames.size)
  render(edit volume, "smoke", frames, _ => 0)
  for frame in frames {
    for shot in ["fx", "smoke"] { render(edit volume, shot, [frame], noisy) }
  }

  expect volume.activity().bytes_written <= 2 * 2 * frames.sum(noisy)

  // The second may start just where the first ends, and then needs no seek at all.
  for shot in ["fx", "smoke"] { expect seeks_to_play(edit volume, shot, noisy) <= 1 }
}

test "a render that stops partway over placeholders seeks rarely, in six times its bytes" {
  done = each(100, 140, 400, 600)
  var volume = with_placeholders(2000)
  free = volume.free_bytes()
  render(edit volume, "fx", arrivals(:forward, done), _ => 20_000)
  expect free - volume.free_bytes() <= 6 * done * 20_000
  expect seeks_to_play(edit volume, "fx", frame => if frame <= 1000 + done { 20_000 } else { 0 })
    <= 100
}

// The largest frames come first, so the placeholders are filled in a few scattered rounds.
test "an even shot whose zones end up with one size of slot plays with one seek" {
  var rng = random.new(53)
  sizes = List.filled_by(1000, _ => 14_000 + 140 * rng.below(10))
  var volume = with_placeholders(sizes.size)
  frames = arrivals(:forward, sizes.size).sorted_by(frame => -sizes[frame - 1001])
  render(edit volume, "fx", frames, frame => sizes[frame - 1001])
  expect seeks_to_play(edit volume, "fx", frame => sizes[frame - 1001]) == 1
}
