import random

const world = 600

// Each address is kept at an offset that says which address it is, and which step wrote it.
fn extent_of(span: Span, step: Int) -> Extent {
  Extent { start: span.start, block: Block { chunk: step, offset: span.start, size: span.size() } }
}

test "extents agree with a list of who wrote each address" (seed: u32) {
  var extents = Extents(), rng = random.new(seed), writers = List<Int?>.filled(world, none)
  for step in 0..400 {
    start = rng.below(world)
    span = Span {
      start,
      end: min(world, start + rng.below(if step % 150 == 149 { 300 } else { 4 })),
    }

    while extents.take_from(span) is some(piece) {
      expect span.start <= piece.start < piece.end() <= span.end
      for edit writer in writers[piece.start..piece.end()] {
        expect writer.take() == piece.block.chunk
      }
    }

    expect writers[span.start..span.end].all(writer => writer is none)
    if 0 < span.size() < 4 {
      extents.insert(extent_of(span, step))
      writers[span.start..span.end].fill(step)
    }
  }

  var previous = Position { leaf: 0, index: 0 }
  for at in 0..world {
    position = extents.find(at)
    holder = extents.get(position)
    if holder is some(extent) and extent.start <= at {
      expect writers[at] == extent.block.chunk and extent.block.offset == extent.start
    } else {
      expect writers[at..holder?.start else world].all(writer => writer is none)
    }

    expect extents.find_near(at, previous) == position
    expect extents.find_near(at, Position { leaf: rng.below(9), index: rng.below(64) }) == position
    previous = position
  }
}
