// Draws shots that are made of stretches, and holds each to what README.md promises of those.
//
// A stretch is 100 or more consecutive frames of at least 2,000 bytes, whose largest is at most
// twice its smallest.

import random

import frameseq { Volume }

import ./shots { draw_arrivals, frame_path, picture, seeks_to_play, seeks_to_read, terabyte }

const any_frame = "fx.0000.exr"

// `sizes` are those of the frames from 1001 on.
data Shot { stretches: Int, sizes: List<Int> }

fn Shot.size_of(self, frame: Int) -> Int { @sizes[frame - 1001] }

// Its largest frame is a quarter larger than its smallest.
fn draw_calm_stretch(edit rng: random.Rng) -> List<Int> {
  count = [100, 100, rng.between(100, 200), rng.between(200, 900)][rng.below(4)]
  least = [2000, rng.between(2000, 4000), rng.between(4000, 12_000), 60_000][rng.below(4)]
  most = least + least / 4
  texture = rng.below(4)
  List.filled_by(count, i => match texture {
    0 => least
    1 => rng.between(least, most)
    2 => least + (most - least) * i / count
    else => if i < 3 or i >= count - 3 { most } else { least }
  })
}

// Sizes that double from one stretch to the next are favored, since those hide where it begins.
fn draw_stretch(edit rng: random.Rng) -> List<Int> {
  if rng.chance(0.3) { return draw_calm_stretch(edit rng) }

  count = [100, 100, rng.between(100, 200), rng.between(200, 900)][rng.below(4)]
  least = [2000, 2000 << rng.below(5), rng.between(2000, 4000), 30_000][rng.below(4)]
  most = if rng.chance(0.7) { 2 * least } else { rng.between(least, 2 * least) }
  (texture, few) = (rng.below(8), rng.between(1, 12))
  sizes = List.filled_by(count, i => match texture {
    0 => rng.between(least, most)
    1 => least + (most - least) * i / count
    2 => if i < few or i >= count - few { most } else { least }
    3 => if i < few { most } else { least }
    4 => if i < few { least } else { most }
    5 => if i % (few + 1) == 0 { most } else { least }
    6 => if i / (3 * few) % 2 == 0 { most } else { least }
    else => if rng.below(10 * few) == 0 { most } else { least }
  })

  if rng.chance(0.5) { sizes } else { sizes.reversed() }
}

fn draw_shot(edit rng: random.Rng, is_calm: Bool = false) -> Shot {
  stretches = rng.between(1, 6)
  rows = List.filled_by(stretches, _ => {
    if is_calm { draw_calm_stretch(edit rng) } else { draw_stretch(edit rng) }
  })

  Shot { stretches, sizes: rows.join([]) }
}

// Now and then the volume is mounted again, which makes it forget all that isn't on its disk.
fn render(edit volume: Volume, edit rng: random.Rng, shot: Shot) {
  for frame in draw_arrivals(edit rng, shot.sizes) {
    volume.write(frame_path("fx", frame), picture(frame, shot.size_of(frame)))
    if rng.below(500) == 0 {
      volume = Volume.mount(replace(edit volume, Volume(512)).unmount())
    }
  }
}

fn rendered(edit rng: random.Rng, shot: Shot, disk_size: Int) -> Volume {
  var volume = Volume(disk_size)
  render(edit volume, edit rng, shot)
  volume
}

fn expect_smooth_playing(edit volume: Volume, shot: Shot, most_seeks: Int) {
  expect seeks_to_play(edit volume, "fx", frame => shot.size_of(frame)) <= most_seeks
  expect volume.activity().bytes_passed <= 2 * volume.activity().bytes_read
  expect seeks_to_read(edit volume, "fx", frame => shot.size_of(frame)) <= most_seeks
  expect volume.activity().bytes_passed <= 2 * volume.activity().bytes_read
}

fn expect_one_small_record(volume: Volume, shot: Shot) {
  expect volume.sequences("").map(found => found.frame_count) == [shot.sizes.size]
  expect volume.directory_size("") <= 30 + 20 * shot.stretches
}

test "on a roomy disk a shot of stretches plays smoothly, however it arrived" (seed: u32) {
  var rng = random.new(seed)
  shot = draw_shot(edit rng)
  var volume = rendered(edit rng, shot, terabyte)
  expect_smooth_playing(edit volume, shot, shot.sizes.size / 20)
  expect_one_small_record(volume, shot)

  volume.repack(any_frame)
  expect_smooth_playing(edit volume, shot, 2 * shot.stretches)
  expect_one_small_record(volume, shot)
}

test "a shot of stretches plays smoothly if it replaces a take of other sizes" (seed: u32) {
  var rng = random.new(seed)
  (shot, other) = (draw_shot(edit rng), draw_shot(edit rng))
  first_take = Shot { ..other, sizes: other.sizes.repeat(60)[..shot.sizes.size] }
  var volume = rendered(edit rng, first_take, terabyte)
  render(edit volume, edit rng, shot)
  expect_smooth_playing(edit volume, shot, shot.sizes.size / 20)
}

test "a shot of stretches plays smoothly, and fits, if it replaces placeholders" (seed: u32) {
  var rng = random.new(seed)
  shot = draw_shot(edit rng)
  is_roomy = rng.chance(0.5)
  placeholders = Shot { ..shot, sizes: shot.sizes.map(_ => 0) }
  var volume =
    rendered(edit rng, placeholders, if is_roomy { terabyte } else { 5 * shot.sizes.sum() })
  render(edit volume, edit rng, shot)
  if is_roomy {
    expect_smooth_playing(edit volume, shot, shot.sizes.size / 20)
  }
}

fn expect_to_fit(seed: Int, is_calm: Bool = false) {
  var rng = random.new(seed)
  shot = draw_shot(edit rng, is_calm)
  var volume = rendered(edit rng, shot, 5 * shot.sizes.sum())
  _ = seeks_to_play(edit volume, "fx", frame => shot.size_of(frame))
  expect_one_small_record(volume, shot)
}

test "a shot of stretches fits on a disk of five times its size, however it arrives" (seed: u32) {
  expect_to_fit(seed)
}

test "a shot of stretches fits even if it leaves no room to copy a zone at once" {
  expect_to_fit(each(8, 500, 3997), is_calm: true)
}

// The same promises, for a shot on twos or threes that's declared before or after it's written.
fn expect_to_keep_its_promises_on_a_step(seed: Int) {
  var rng = random.new(seed), shot = draw_shot(edit rng)
  (step, is_early, is_roomy) = (rng.between(2, 3), rng.chance(0.5), rng.chance(0.5))
  while 1001 + step * shot.sizes.size > 9999 { shot = draw_shot(edit rng) }

  var volume = Volume(if is_roomy { terabyte } else { 5 * shot.sizes.sum() })
  last = 1001 + step * (shot.sizes.size - 1)
  if is_early { volume.declare("fx.####.exr", 1001, last, step) }
  for n in draw_arrivals(edit rng, shot.sizes) {
    frame = 1001 + step * (n - 1001)

    // Nothing is promised of a shot with gaps, so a small disk may need the declaration sooner.
    volume.write(frame_path("fx", frame), picture(frame, shot.size_of(n))) catch _ {
      expect not is_early and not is_roomy
      volume.declare("fx.####.exr", 1001, last, step)
      volume.write(frame_path("fx", frame), picture(frame, shot.size_of(n)))
    }
  }

  volume.declare("fx.####.exr", 1001, last, step)
  expect_one_small_record(volume, shot)
  seeks = seeks_to_play(edit volume, "fx", frame => shot.sizes[(frame - 1001) / step])
  if is_roomy {
    expect seeks <= shot.sizes.size / 20
    expect volume.activity().bytes_passed <= 2 * volume.activity().bytes_read
  }
}

test "a declared shot of stretches is as if its frames were consecutive" (seed: u32) {
  expect_to_keep_its_promises_on_a_step(seed)
}
