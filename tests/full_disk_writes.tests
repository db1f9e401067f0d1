// Which frames a full disk has to accept. A shot isn't refused because its own slots have filled
// the disk with empty space.

import random

import frameseq { Error, Volume }

import ./shots {
  arrivals, draw_arrivals, draw_variation, frame_path, in_each_order, in_turns, noisy_pass, picture,
  render, seeks_to_play, seeks_to_read,
}

fn after_a_slate(frame: Int) -> Int {
  if frame == 1001 { 400_000 } else { 20_000 }
}

test "a slate gets no frame refused, and the shot seeks rarely" {
  var volume = Volume(30_000_000)
  render(edit volume, "fx", in_each_order(240), after_a_slate)
  expect seeks_to_play(edit volume, "fx", after_a_slate) <= 12
}

fn after_three_slates(frame: Int) -> Int {
  if frame <= 1003 { 400_000 } else { 2000 }
}

test "three slates get no frame refused, on a disk of just five times the shot's bytes" {
  var volume = Volume(8_370_000)
  render(edit volume, "fx", in_each_order(240), after_three_slates)
  _ = seeks_to_read(edit volume, "fx", after_three_slates)
}

test "a noisy pass that starts large fits, and all the space returns" {
  var volume = Volume(150_000_000)
  render(edit volume, "fx", in_each_order(2000), frame => noisy_pass(frame, 1001, 1200))
  for _ in 0..2 {
    _ = seeks_to_read(edit volume, "fx", frame => noisy_pass(frame, 1001, 1200))
    volume = Volume.mount(volume.unmount())
  }

  for name in volume.list("") { volume.remove(name) }
  expect volume.free_bytes() == Volume(150_000_000).free_bytes()
}

test "a noisy pass that fits on one disk fits on a larger one" {
  var volume = Volume(each(130_000_000, 240_000_000))
  render(edit volume, "fx", arrivals(:forward, 2000), frame => noisy_pass(frame, 2000, 2399))
  _ = seeks_to_read(edit volume, "fx", frame => noisy_pass(frame, 2000, 2399))
}

test "a disk that's mostly free accepts a frame, though no gap would hold one of its slots" {
  var volume = Volume(1000 * 512)
  render(edit volume, "fx", arrivals(:forward, 3), _ => 20_000)
  pairs = volume.free_bytes() / (5 * 512)
  for n in 0..pairs {
    volume.write("removed.x{n}", picture(n, 2000))
    volume.write("kept.x{n}", "x")
  }

  for n in 0..pairs { volume.remove("removed.x{n}") }
  render(edit volume, "fx", arrivals(:forward, 12)[3..], _ => 20_000)
  expect volume.sequence("fx.0000.exr").frame_count == 12
  _ = seeks_to_read(edit volume, "fx", _ => 20_000)
}

test "a reserved shot keeps its slots, however empty they are" {
  var volume = Volume(1000 * 512)
  volume.reserve("fx.0000.exr", 1001, 1009, 50_000)
  render(edit volume, "fx", arrivals(:forward, 10), _ => 2000)
  expect volume.write("fx.1011.exr", picture(1011, 2000)) fails Error { reason: :no_space, .. }
  expect volume.sequence("fx.0000.exr").slot_size == 50_176
}

// Some frames of at least 2,000 bytes, which are up to 200 times as large as each other.
fn draw_row(edit rng: random.Rng) -> List<Int> {
  count = [1, rng.between(2, 10), rng.between(10, 60), rng.between(60, 300)][rng.below(4)]
  least = [2000, rng.between(2000, 5000), rng.between(5000, 40_000)][rng.below(3)]
  most = min(400_000, least * [10, 13, 20, 50, 400, 2000][rng.below(6)] / 10)
  (texture, period) = (rng.below(6), rng.between(2, 12))
  List.filled_by(count, i => match texture {
    0 => least
    1 => if count <= 60 { most } else { least }
    2 => rng.between(least, most)
    3 => least + (most - least) * i / count
    4 => max(least, most >> rng.below(8))
    else => if i % period == 0 { most } else { least }
  })
}

// The sizes of 100 or more frames from 1001 on.
fn draw_sizes(edit rng: random.Rng) -> List<Int> {
  var sizes = draw_row(edit rng)
  while sizes.size < 100 or rng.chance(0.3) { sizes.append(draw_row(edit rng)) }
  sizes
}

// Half of the time, up to 30 machines take turns.
fn draw_turns_or_arrivals(edit rng: random.Rng, sizes: [Int]) -> List<Int> {
  if not rng.chance(0.5) { return draw_arrivals(edit rng, sizes) }
  frames = in_turns(rng.between(2, 30), sizes.size)
  draw_variation(edit rng, frames, sizes)
}

test "any shot fits on a disk of five times its bytes, however it arrives" (seed: u32) {
  var rng = random.new(seed)
  sizes = draw_sizes(edit rng)
  var volume = Volume(5 * sizes.sum())
  for batch in draw_turns_or_arrivals(edit rng, sizes).chunks(rng.between(20, 500)) {
    render(edit volume, "fx", batch, frame => sizes[frame - 1001])
    volume = Volume.mount(volume.unmount())
  }

  _ = seeks_to_read(edit volume, "fx", frame => sizes[frame - 1001])
  for name in volume.list("") { volume.remove(name) }
  expect volume.free_bytes() == Volume(5 * sizes.sum()).free_bytes()
}

test "beside a file, and in a second take, a frame is only refused once slots are half full" (
  seed: u32,
) {
  var rng = random.new(seed)
  first_take = draw_sizes(edit rng)
  second_take = draw_sizes(edit rng)
  var volume = Volume(first_take.sum() * rng.between(10, 50) / 10)
  volume.write("review.mov", picture(0, volume.free_bytes() * rng.below(60) / 100))
  room = volume.free_bytes()
  var stored = Map<Int, Int>()
  for sizes in [first_take, second_take] {
    for frame in draw_turns_or_arrivals(edit rng, sizes) {
      size = sizes[frame - 1001]
      volume.write(frame_path("fx", frame), picture(frame, size)) catch _ {
        taken = room - volume.free_bytes() - volume.spare_bytes()
        expect taken <= 2 * (stored.values().sum() + size) + 512 * stored.size
        continue
      }

      stored[frame] = size
    }
  }

  for frame, size in stored {
    expect volume.read(frame_path("fx", frame)) == picture(frame, size)
  }
}

fn black_first(frame: Int) -> Int {
  if frame == 1001 { 0 } else { 4000 }
}

test "with no room to enlarge the slots, frames are still stored" {
  var volume = Volume(24 * 1024)
  render(edit volume, "a", arrivals(:forward, 5), black_first)
  expect volume.sequence("a.0000.exr").frames_elsewhere == 4
  expect volume.repack("a.0000.exr") fails Error { reason: :no_space, .. }
  _ = seeks_to_play(edit volume, "a", black_first)
}

test "small files aren't refused because a giant with the same pattern came first" {
  var volume = Volume(1 << 20)
  giant = picture(0, (1 << 20) * each(5, 9, 11, 30, 60) / 100)
  volume.write("backup00.tar", giant)
  for n in 1..100 { volume.write("backup{n.zero_pad(2)}.tar", "small") }
  expect volume.read("backup00.tar") == giant
}
