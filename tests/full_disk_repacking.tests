// Repacking a shot that a full disk has scattered, when what's free is in many gaps.

import random

import frameseq { Error, Volume }

import ./shots { arrivals, frame_path, in_turns, picture, render, seeks_to_play, seeks_to_replay }

const frame_size = 20_000
const passes: List<Text> = ["a", "b", "c", "d", "e", "f", "g", "h", "i", "j"]

// The frames of the first pass are just those that `seeks_to_play` expects.
fn picture_of(pass: Int, frame: Int) -> List<u8> { picture(frame + 10_000 * pass, frame_size) }

// Ten passes overfill the disk, all but the first few are removed, and the first is written again.
fn cleared_up(machines: Int, count: Int, kept: Int) -> (Volume, List<(Int, Int)>) {
  var volume = Volume(passes.size * count * frame_size), stored = List<(Int, Int)>()
  for frame in in_turns(machines, count) {
    for pass, name in passes {
      volume.write(frame_path(name, frame), picture_of(pass, frame)) catch _ { continue }
      stored.push((pass, frame))
    }
  }

  expect stored.size < passes.size * count
  for (pass, frame) in stored {
    if pass >= kept { volume.remove(frame_path(passes[pass], frame)) }
  }

  for frame in arrivals(:forward, count) {
    volume.write(frame_path("a", frame), picture_of(0, frame))
  }

  (volume, stored.filter(((pass, _)) => pass < kept))
}

test "a scattered shot that's left alone on its disk is repacked in one piece" {
  (machines, count) = each((100, 2000), (10, 240))
  var volume = cleared_up(machines, count, 1).0
  volume.repack("a.0000.exr")
  expect volume.sequence("a.0000.exr").frame_count == count
  expect seeks_to_play(edit volume, "a", _ => frame_size) == 1 and volume.directory_size("") < 40
}

test "a scattered shot is repacked in the gaps between four others" {
  (cleared, stored) = cleared_up(100, 2000, 5)
  var volume = cleared
  volume.repack("a.0000.exr")
  expect seeks_to_play(edit volume, "a", _ => frame_size) <= 220
  for (pass, frame) in stored {
    expect volume.read(frame_path(passes[pass], frame)) == picture_of(pass, frame)
  }
}

// Takes a whole number of sectors at the top of what's free, and one more below those.
fn fence_off(edit volume: Volume, name: Str, space: Int) {
  volume.write(name, picture(0, space - 16))
  volume.write("fence_{name}", "x")
}

// The fewest of these gaps that would hold a shot, given the frames that each has room for.
fn fewest_gaps(gaps: [Int], count: Int) -> Int? {
  var held = 0
  for at, gap in gaps.sorted().reversed() {
    held += gap
    if held >= count { return at + 1 }
  }

  none
}

test "a repack saves seeks if a copy in the gaps would" (seed: u32) {
  var rng = random.new(seed)
  (count, size) = (rng.between(5, 200), rng.between(100, 9000))
  slot = (24 + size).round_up(512)
  (narrow, wide) = (rng.between(1, 12), rng.between(1, 60))

  // The shot is written in the holes, and the gaps are only freed afterward.
  holes = List.filled_by(3 * count / narrow + 9, _ => rng.between(narrow, narrow + 2))
  gaps = List.filled_by(rng.between(1, 3 * count / wide + 1), _ => rng.between(1, wide))
  var plots = List.filled_by(holes.size, n => ("hole.x{n}", holes[n]))
    + List.filled_by(gaps.size, n => ("gap.x{n}", gaps[n]))
  rng.shuffle(edit plots)
  var volume = Volume(512 + plots.sum(((_, frames)) => frames * slot + 512))
  for (name, frames) in plots { fence_off(edit volume, name, frames * slot) }
  for n in 0..holes.size { volume.remove("hole.x{n}") }
  for frame in in_turns(rng.between(1, 10), count) {
    volume.write(frame_path("a", frame), picture(frame, size))
  }

  for n in 0..gaps.size { volume.remove("gap.x{n}") }
  before = seeks_to_replay(edit volume, "a.0000.exr", frame => picture(frame, size))
  if fewest_gaps(gaps, count) is some(seeks) and seeks < before {
    volume.repack("a.0000.exr")
    expect seeks_to_replay(edit volume, "a.0000.exr", frame => picture(frame, size)) < before
  }
}

test "an even shot that's alone on a disk of ten times its bytes is repacked in one piece" (
  seed: u32,
) {
  var rng = random.new(seed)
  (count, size) = (rng.between(20, 300), rng.between(500, 6000))
  var volume = Volume(10 * count * size)
  frames = in_turns(rng.between(1, 30), count)

  // Over placeholders, the frames that are stored elsewhere may be what's scattered.
  if rng.chance(0.3) { render(edit volume, "a", frames, _ => 0) }
  for frame in frames {
    for name in passes {
      volume.write(frame_path(name, frame), picture(frame, size)) catch _ {}
    }
  }

  for name in volume.list("") {
    if not name.starts_with("a.") { volume.remove(name) }
  }

  render(edit volume, "a", arrivals(:forward, count), _ => size)
  volume.repack("a.0000.exr")
  expect seeks_to_replay(edit volume, "a.0000.exr", frame => picture(frame, size)) == 1
}

test "a reserved shot isn't repacked in short gaps, however many there are" {
  var volume = Volume(133_632)
  volume.reserve("fx.0000.exr", 1, 20, 100)
  render(edit volume, "fx", List.filled_by(20, n => 1 + n), _ => 100)
  for n in 0..40 {
    volume.write("gap.x{n}", picture(n, 2544))
    volume.write("fence.x{n}", "x")
  }

  for n in 0..40 { volume.remove("gap.x{n}") }
  expect volume.free_bytes() == 102_400
  expect volume.repack("fx.0000.exr") fails Error { reason: :no_space, .. }
  expect volume.free_bytes() == 102_400 and seeks_to_play(edit volume, "fx", _ => 100) == 1
}

test "repacking brings a scattered shot together" {
  var volume = Volume(1000 * 512)
  volume.write("filler", picture(0, 690 * 512))
  render(edit volume, "a", arrivals(:shuffled, 300), _ => 100)
  expect volume.sequence("a.0000.exr").bands > 1

  volume.remove("filler")
  volume.repack("a.0000.exr")
  expect seeks_to_play(edit volume, "a", _ => 100) == 1
  expect volume.free_bytes() == 699 * 512
}
