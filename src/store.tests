const sectors = 24

type Sector = Int where 1 <= it <= sectors

test "the gaps are in order of size, as sectors are taken and freed" (
  steps: List<(Sector, Sector)>,
) {
  var store = Store(SimulatedDisk(sectors * sector_size))
  for (a, b) in steps {
    span = Span { start: min(a, b) * sector_size, end: max(a, b) * sector_size }
    if not store.try_take(span) and store.free.runs_in(span).is_empty() { store.release(span) }

    by_size = store.free.runs.sorted_by(gap => -gap.size())
    expect store.gaps.ranked.values().map(gap => (gap.start, gap.end))
      == by_size.map(gap => (gap.start, gap.end))
    expect store.largest_gap() == (by_size.first()?.size() else 0)
  }
}
