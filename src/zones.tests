// Each pair is a number of frames and their size. Their indexes start at 0.
fn frames_of(rows: [(Int, Int)]) -> List<SizedFrame> {
  sizes = rows.flat_map(((count, size)) => List.filled(count, size))
  List.filled_by(sizes.size, index => SizedFrame { index, size: sizes[index] })
}

// The first frame of each zone, and the size of its slots.
fn zones_for(rows: [(Int, Int)]) -> List<(Int, Int)> {
  choose(frames_of(rows)).map(choice => (choice.zone.frames.start, Int(choice.zone.slot_size)))
}

const small = roomy_slot(2000)
const large = roomy_slot(100_000)

test "a burst gets a zone of its own, and a few giants don't" {
  expect zones_for([(500, 2000), (8, 100_000), (500, 2000)])
    == [(0, small), (500, large), (508, small)]
  expect zones_for([(500, 2000), (7, 100_000), (500, 2000)]) == [(0, small)]
}

test "one size is kept while the head would pass over little enough" {
  expect zones_for([(100, 100_000), (100, 2000)]) == [(0, large)]
  expect zones_for([(100, 100_000), (150, 2000)]) == [(0, large), (100, small)]
}

test "a giant or a black frame doesn't divide a zone" {
  rows = [(500, 2000), (1, 900_000), (500, 2000), (50, 100_000), (1, 0), (50, 100_000)]
  expect zones_for(rows) == [(0, small), (1001, large)]
}

test "the frames of a ramp get the larger slots" {
  ramp = [(1, 10_000), (1, 30_000), (1, 60_000)]
  expect zones_for([(500, 2000)] + ramp + [(100, 100_000)] + ramp.reversed() + [(500, 2000)])
    == [(0, small), (500, slots.size_for(2 * 60_000)), (606, small)]
}

test "the end of a stretch has room, though a run leaves it out" {
  expect zones_for([(10_000, 20_000), (99, 25_000), (1, 31_250)]) == [(0, roomy_slot(31_250))]
  expect zones_for([(10_000, 20_000), (99, 40_000), (1, 80_000)])
    == [(0, slots.size_for(40_000)), (10_092, slots.size_for(80_000))]
}

test "frames that an earlier take cuts off from their stretch have room" {
  rows = [(1, 4000), (291, 8000), (5, 1000), (3, 16_000)]
  expect zones_for(rows) == [(0, slots.size_for(16_000))]
}

type Stretches = List<(u8, u8, u8)> where 1 <= it.size <= 6

test "stretches have a zone each at most, which holds their frames and isn't loose" (
  stretches: Stretches,
) {
  frames = frames_of(stretches.flat_map(((scale, ahead, behind)) => {
    least = 2037 << (scale % 6)
    [(ahead % 10, 2 * least), (100 + Int(scale), least), (behind % 10, 2 * least)].map(
      ((count, size)) => (Int(count), size)
    )
  }))

  chosen = choose(frames).map(choice => choice.zone)
  expect chosen.size <= stretches.size
  for zone in chosen {
    sizes = frames[zone.frames.start..zone.frames.end].map(frame => frame.size)
    expect sizes.all(size => slots.size_for(size) <= zone.slot_size)
    expect zone.slot_size <= sizing.loosest_slot(sizes)
  }
}

type Rows = List<(u8, u16)> where it.size <= 12

test "the zones have every frame, and room for any sixteen of one size in a row" (rows: Rows) {
  frames = frames_of([(1, 0)] + rows.map(((count, size)) => (Int(count), Int(size))))
  chosen = choose(frames).map(choice => choice.zone)
  expect [0] + chosen.map(zone => zone.frames.end)
    == chosen.map(zone => zone.frames.start) + [frames.size]
  for zone in chosen {
    for last in zone.frames.start + 15..zone.frames.end {
      size = frames[last].size
      if frames[last - 15..last].all(frame => frame.size == size) {
        expect slots.size_for(size) <= zone.slot_size
      }
    }
  }
}
