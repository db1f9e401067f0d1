const slot_size = 1 << 17
const frame_size = smallest_batch / 4

// Each frame is filled with its number, and has a header of one byte.
type Reel { extents: Extents = Extents(), arena: Arena = Arena(), ahead: ReadAhead = ReadAhead() }

fn Reel.new(frames: [u8]) -> Reel {
  var reel = Reel {}
  for frame in frames {
    block = reel.arena.store("h", List.filled(frame_size, frame))
    reel.extents.insert(Extent { start: slot_size * frame, block })
  }

  reel
}

// Returns whether the frame had been read ahead.
fn Reel.read(edit self, frame: u8) -> Bool {
  slot = Span { start: slot_size * frame, end: slot_size * frame + slot_size }
  span = Span { start: slot.start + 1, end: slot.start + 1 + frame_size }
  @ahead.enter(slot, frame_size)
  bytes = @ahead.fetch(@extents, @arena, @extents.find(span.start), slot, span) else return false
  expect bytes == List.filled(frame_size, frame)
  true
}

test "frames are read ahead once enough have been read in turn, and never across a gap" {
  var reel = Reel([1, 2, 3, 4, 5, 7, 8])
  for frame in [u8(1), 2, 3] { expect not reel.read(frame) }
  expect reel.read(4) and reel.ahead.ready.size == 1
  expect reel.read(5) and not reel.read(7)
}

test "a jump or a change drops what was read ahead" {
  var reel = Reel([1, 2, 3, 4, 5, 6])
  for frame in [u8(1), 2, 3, 4] { _ = reel.read(frame) }
  if each(true, false) { reel.ahead.forget() } else { expect not reel.read(2) }
  expect not reel.read(5) and reel.ahead.ready.is_empty()
}
