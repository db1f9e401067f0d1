// Helpers for the tests that render whole shots.

import random

import frameseq { FrameRange, Volume }

pub const terabyte = 1 << 40

pub fn shown(ranges: [FrameRange]) -> Text { ranges.map(range => "{range}").join(",") }

pub fn frame_path(shot: Str, frame: Int) -> Text { "{shot}.{frame.zero_pad(4)}.exr" }

// Contents that say which frame they belong to.
pub fn picture(frame: Int, size: Int) -> List<u8> {
  var bytes = List.filled(size, u8(frame % 251))
  if size >= 8 { bytes.store_le64(size - 8, u64(frame)) }
  bytes
}

pub type Arrival = forward | backward | shuffled | farm | tenths | tens_first | outward

// The frames from 1001 on, in the order that they finish.
pub fn arrivals(order: Arrival, count: Int, seed: Int = 1) -> List<Int> {
  var offsets = List.filled_by(count, i => i), rng = random.new(seed)
  match order {
    :forward => {}
    :backward => offsets.reverse()
    :shuffled => rng.shuffle(edit offsets)
    // Each of several machines renders 400 frames in a row.
    :farm => offsets.sort_by(i => i % 400)
    :tenths => return in_turns(10, count)
    :tens_first => offsets.sort_by(i => (i % 500 != 0, i % 10 != 0))
    :outward => offsets.sort_by(i => (i - count / 2).abs())
  }

  offsets.map(i => 1001 + i)
}

// The frames from 1001 on, from machines that take turns and have an equal run of them each.
pub fn in_turns(machines: Int, count: Int) -> List<Int> {
  List.filled_by(count, i => 1001 + i).sorted_by(frame => (frame - 1001) % count.ceil_div(machines))
}

// A test that calls this runs with each of five orders.
pub fn in_each_order(count: Int) -> List<Int> {
  match each(0..5) {
    0 => arrivals(:forward, count)
    1 => arrivals(:backward, count)
    2 => arrivals(:shuffled, count)
    3 => in_turns(4, count)
    else => in_turns(10, count)
  }
}

// Any of the usual orders for frames of these sizes, as `draw_variation` leaves it.
pub fn draw_arrivals(edit rng: random.Rng, sizes: [Int]) -> List<Int> {
  frames = arrivals(Arrival.all[rng.below(Arrival.all.size)], sizes.size, rng.below(999))
  draw_variation(edit rng, frames, sizes)
}

// It may reverse an order, and may put all the large or all the small frames first.
pub fn draw_variation(edit rng: random.Rng, take frames: List<Int>, sizes: [Int]) -> List<Int> {
  if rng.chance(0.5) { frames.reverse() }
  sign = [0, 0, 1, -1][rng.below(4)]
  frames.sorted_by(frame => sign * sizes[frame - 1001])
}

// An effects pass whose frames vary by 30%, and are fifty times as large from `first` to `last`.
pub fn noisy_pass(frame: Int, first: Int, last: Int) -> Int {
  (if first <= frame <= last { 100_000 } else { 2000 }) * (10 + frame % 4) / 10
}

pub fn render(edit volume: Volume, shot: Str, frames: [Int], size_of: fn(Int) -> Int) {
  for frame in frames {
    volume.write(frame_path(shot, frame), picture(frame, size_of(frame)))
  }
}

// Plays the shot at a path, checks that each frame has its `contents`, and returns how often the
// head had to seek.
pub fn seeks_to_show(edit volume: Volume, path: Str, contents: fn(Int) -> List<u8>) -> Int {
  volume.reset_activity()
  var played = List<Int>()
  volume.play(path, (frame, bytes) => {
    expect bytes == contents(frame)
    played.push(frame)
  })

  expect played.is_sorted() and played.size == volume.sequence(path).frame_count
  volume.activity().seeks
}

// It plays twice, so that the answer doesn't depend on where the head was.
pub fn seeks_to_replay(edit volume: Volume, path: Str, contents: fn(Int) -> List<u8>) -> Int {
  _ = seeks_to_show(edit volume, path, contents)
  seeks_to_show(edit volume, path, contents)
}

// Plays a shot that `render` wrote.
pub fn seeks_to_play(edit volume: Volume, shot: Str, size_of: fn(Int) -> Int) -> Int {
  seeks_to_show(edit volume, frame_path(shot, 0), frame => picture(frame, size_of(frame)))
}

// Reads a shot's files in the order of their names, checks each, and returns the head's seeks.
pub fn seeks_to_read(edit volume: Volume, shot: Str, size_of: fn(Int) -> Int) -> Int {
  volume.reset_activity()
  for range in volume.sequence(frame_path(shot, 0)).present {
    for frame in range.first..=range.last by range.step {
      expect volume.read(frame_path(shot, frame)) == picture(frame, size_of(frame))
    }
  }

  volume.activity().seeks
}
