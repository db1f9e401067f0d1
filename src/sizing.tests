fn sizes(usual: Int, giants: Int) -> List<Size> {
  List.filled_by(usual + giants, i => Size(if i < giants { 100_000 } else { 4000 }))
}

test "a few giants are left out, and many are not" {
  expect best_slot(sizes(95, 5)) == roomy_slot(4000)
  expect best_slot(sizes(70, 30)) == roomy_slot(100_000)
  expect best_slot(sizes(0, 1)) == roomy_slot(100_000)
}

test "the best slot holds at least half of the frames, and at most five times the mean" (
  first: u32,
  rest: List<u32>,
) {
  all = ([first] + rest).map(size => Size(size))
  slot = best_slot(all)
  expect 2 * all.count(size => slots.size_for(size) <= slot) >= all.size
  expect slot <= slots.size_for(5 * (all.sum() / all.size))
}

test new_slot {
  [512, 4096], 100, 1 << 20  => 512
  [4096, 512], 3000, 1 << 20 => 4096
  [4096, 512], 9000, 1 << 20 => 512
  [], 3000, 1 << 20          => 4096
  [], 3000, 30_000           => 512
}

test "a snug slot has no room to spare, and leaves out giants that would keep it mostly empty" {
  expect snug_slot(sizes(100, 0), roomy_slot(4000)) == 4096
  expect snug_slot(sizes(40, 60), roomy_slot(100_000)) == 100_352
  expect snug_slot(sizes(70, 30), roomy_slot(100_000)) == 4096
  expect snug_slot(sizes(0, 5), 4096) == sector_size
}
