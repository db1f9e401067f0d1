test "runs join when the gap between them fills, and part when it opens again" {
  var set = SpanSet()
  for n in [5, 3, 9] { set.add(single(n)) }
  expect set.runs.size == 3

  set.add(single(4))
  expect set.runs == [Span { start: 3, end: 6 }, single(9)]
  expect set.hull() == Span { start: 3, end: 10 }
  expect set.gap_around(7) == Span { start: 6, end: 9 } and set.gap_around(4).is_empty()

  set.remove(single(4))
  expect set.runs == [single(3), single(5), single(9)]
}

const world = 24

type Point = Int where 0 <= it <= world
type Step = add(Point, Point) | remove(Point, Point)

fn between(a: Point, b: Point) -> Span { Span { start: min(a, b), end: max(a, b) } }

// The longest runs of `wanted` among the flags in a span, found one flag at a time.
fn plain_runs(flags: [Bool], span: Span, wanted: Bool) -> List<Span> {
  var runs = List<Span>()
  for n in span.start..span.end {
    if flags[n] != wanted { continue }
    start = if runs.last() is some(last) and last.end == n { runs.pop()?.start else n } else { n }
    runs.push(Span { start, end: n + 1 })
  }

  runs
}

test "a set agrees with a list of flags" (steps: List<Step>, from: Point, to: Point) {
  var set = SpanSet(), flags = List.filled(world, false)
  window = between(from, to)
  for step in steps {
    match step {
      :add(a, b) => {
        set.add(between(a, b))
        flags[min(a, b)..max(a, b)].fill(true)
      }
      :remove(a, b) => {
        set.remove(between(a, b))
        flags[min(a, b)..max(a, b)].fill(false)
      }
    }

    expect set.runs == plain_runs(flags, between(0, world), true)
    expect set.count_outside(between(0, 0)) == flags.count(flag => flag)
    expect set.count_outside(window)
      == (flags[..window.start] + flags[window.end..]).count(flag => flag)
    expect List.filled_by(world, n => set.has(n)) == flags
    expect set.has_all(window) == flags[window.start..window.end].all(flag => flag)
    expect set.runs_in(window) == plain_runs(flags, window, true)
    expect set.gaps_in(window) == plain_runs(flags, window, false)
  }
}
