const odd = Numbering { step: 2, phase: 1 }

test "frames on twos have consecutive indexes, and the others come after them" {
  expect [1001, 1003, 1005].map(frame => odd.index_of(frame)) == [500, 501, 502]
  expect odd.index_of(0) > odd.index_of(frame_bound - 1)
  expect odd.indexes_in(Span { start: 1002, end: 1007 }) == Span { start: 501, end: 503 }
  expect odd.indexes_in(single(1002)).is_empty()
}

test "each frame has an index of its own, however large it or the step is" {
  step = each(1, 2, 7, frame_bound - 1, Int.max_value())
  numbering = Numbering { step, phase: each(0, 5, frame_bound - 1) % step }
  var frames = SpanSet(), indexes = SpanSet()
  for frame in [0, 1, 2, 5, 6, 12, frame_bound - 2, frame_bound - 1] {
    index = numbering.index_of(frame)
    expect numbering.frame_at(index) == frame and index < numbering.index_limit(frame + 1)
    expect numbering.indexes_in(single(frame)).has(index) == (frame % step == numbering.phase)
    frames.add(single(frame))
    indexes.add(single(index))
  }

  expect numbering.frames_at(indexes).runs == frames.runs
}

test "an index that no frame has is refused" {
  expect odd.frame_at(each(-1, frame_bound / 2, off_step + 1, Int.max_value())) is none
}

test "a shift takes a frame's index to that of its new number, if it has one" {
  step = each(1, 2, 3, 7, Int.max_value())
  (first, new_first) = (each(0, 4, 9), each(0..10))
  before = Numbering { step, phase: first % step }
  after = Numbering { step, phase: new_first % step }
  shift = before.shift_by(new_first - first, 10)
  for frame in 0..10 {
    (index, number) = (before.index_of(frame), frame + new_first - first)
    expect shift.kept().has(index) == (0 <= number < 10)
    if 0 <= number < 10 {
      expect shift.moved(single(index)) == single(after.index_of(number))
    }
  }
}
