import random

import ./disk { SimulatedDisk }

// A layout whose frames each hold their own index.
type Reel { store: Store, layout: Layout = Layout(), present: SpanSet = SpanSet() }

fn Reel.new(sectors: Int) -> Reel {
  Reel { store: Store(SimulatedDisk((1 + sectors) * sector_size)) }
}

fn Reel.add(edit self, frame: Int, slot_size: SlotSize = sector_size) {
  slot = @layout.make_slot(edit @store, frame, slot_size, @present, 100_000)
  label = "{frame}"
  slots.fill(edit @store.disk, slot, frame, :inside(label.size), label)
  @present.add(single(frame))
}

fn Reel.is_intact(edit self) -> Bool {
  for run in copy @present.runs {
    for frame in run.start..run.end {
      var found = List<Span>()
      slot = @layout.slot(frame) else return false
      slots.scan(edit @store, slot, frame, Span { start: 0, end: 9 }, edit found)
      if @store.disk.fetch(found) != "{frame}".bytes { return false }
    }
  }

  taken = @layout.bands.sum(band => band.frames.size() * band.slot_size)
  @store.free_bytes == @store.disk.size - sector_size - taken
}

test "frames end up in one band, in whatever order they arrive" (seed: u8) {
  var reel = Reel(20_000), frames = List.filled_by(1500, i => 1001 + i), rng = random.new(seed)
  rng.shuffle(edit frames)
  for frame in frames { reel.add(frame) }
  expect reel.layout.bands.size == 1 and reel.is_intact()
}

test "a band with free space after it grows without moving or wasting a slot" {
  var reel = Reel(100)
  for frame in 1001..=1100 { reel.add(frame) }
  expect reel.layout.bands == [
    Band { frames: Span { start: 1001, end: 1101 }, start: sector_size, slot_size: sector_size },
  ]
  expect reel.add(1101) fails NoSpace {}
  expect reel.is_intact()
}

test "a band that can't grow in place copies each frame only a few times" {
  var reel = Reel(20_000)
  for frame in reverse 1000..3000 { reel.add(frame) }
  bytes_per_frame = 28
  expect reel.store.disk.activity.bytes_written <= 3 * 2000 * bytes_per_frame
  expect reel.layout.bands.size == 1 and reel.is_intact()
}

test "a frame joins a band only if it's within reach" {
  gap = each(reach, reach + 1)
  var reel = Reel(2000)
  reel.add(5000)
  reel.add(each(5000 + 1 + gap, 5000 - 1 - gap))
  expect reel.layout.bands.size == if gap == reach { 1 } else { 2 }
  expect reel.is_intact()
}

test "a sequence that can't move carries on in further bands" {
  var reel = Reel(1000)
  for frame in 0..600 { reel.add(1024 + frame) }
  for frame in reverse 640..1024 { reel.add(frame) }
  expect reel.layout.bands.size == 3 and reel.is_intact()
}

test "bands whose slots differ in size grow up to each other, and never join" {
  var reel = Reel(20_000)
  for step in 0..400 {
    reel.add(1000 + step, sector_size)
    reel.add(1999 - step, 3 * sector_size)
    reel.add(2000 + step, sector_size)
  }

  expect reel.layout.bands.map(band => band.slot_size / sector_size) == [1, 3, 1]
  expect reel.is_intact()
}

test "slots that only average out to one size aren't even" {
  var reel = Reel(100)
  for frame, sectors in [2, 1, 3] {
    reel.add(frame, sectors * sector_size)
    expect reel.layout.is_even() == (frame == 0)
  }
}
