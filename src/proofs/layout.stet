// The words for a layout's claims, and the lemmas about its bands.

part of layout

// Where index 0 would be, if the band reached that far. It's the same for any part of the band.
spec fn Band.origin(self) -> Int {
  opaque
  @start - @frames.start * @slot_size
}

// The frame whose slot has an address, in an endless row of slots.
spec fn frame_in_row(origin: Int, slot_size: SlotSize, n: Int) -> Int {
  opaque
  (n - origin).floor_div(slot_size)
}

spec fn slot_in_row(origin: Int, slot_size: SlotSize, frame: Int) -> Span? {
  opaque

  claim if result is some(slot) {
    slot.size() == slot_size
      and every n: Int { slot.has(n) == (frame_in_row(origin, slot_size, n) == frame) }
  }

  start = origin + frame * slot_size
  if not 0 <= start <= Int.max_value() - slot_size { return none }
  proof row_has(origin, slot_size, frame, frame + 1)
  Span { start, end: start + slot_size }
}

proof fn row_has(origin: Int, slot_size: SlotSize, first: Int, end: Int) {
  claim every n: Int {
    (origin + first * slot_size <= n < origin + end * slot_size)
      == (first <= frame_in_row(origin, slot_size, n) < end)
  }
}

spec fn Band.frame_at(self, n: Int) -> Int { frame_in_row(@origin(), @slot_size, n) }

spec fn Band.uses(self, n: Int) -> Bool { @frames.start <= @frame_at(n) < @frames.end }

spec fn Band.slot_of(self, frame: Int) -> Span? { slot_in_row(@origin(), @slot_size, frame) }

spec fn Band.filling(self, image: [u8], frame: Int) -> Filling? {
  filling_of(image, try @slot_of(frame), frame)
}

spec fn any_uses(bands: [Band], n: Int) -> Bool {
  any band in bands { band.uses(n) }
}

spec fn Band.bytes(self) -> Int { (@frames.end - @frames.start) * @slot_size }

spec fn bytes_of(bands: [Band]) -> Int { bands.sum(band => band.bytes()) }

pub spec fn are_in_order(bands: [Band]) -> Bool {
  (every band in bands { band.frames.start < band.frames.end }) and every j in 0..bands.size {
    every i in 0..j { bands[i].frames.end <= bands[j].frames.start }
  }
}

spec fn share_no_space(bands: [Band]) -> Bool {
  every j in 0..bands.size {
    every i in 0..j {
      every n: Int { not (bands[i].uses(n) and bands[j].uses(n)) }
    }
  }
}

spec fn Band.is_clear_of(self, frames: Span) -> Bool {
  @frames.end <= frames.start or frames.end <= @frames.start
}

pub spec fn Layout.uses(self, n: Int) -> Bool { any_uses(@bands, n) }

pub spec fn Layout.slot_of(self, frame: Int) -> Span? {
  opaque

  claim every band in @bands {
    if band.frames.start <= frame < band.frames.end { result == band.slot_of(frame) }
  }

  claim result is none or any band in @bands { band.frames.start <= frame < band.frames.end }

  (try @bands.first_where(band => band.frames.start <= frame < band.frames.end)).slot_of(frame)
}

pub spec fn Layout.filling(self, image: [u8], frame: Int) -> Filling? {
  filling_of(image, try @slot_of(frame), frame)
}

// What's in a frame's slot, if its header has this label for an index.
pub spec fn Layout.filling_as(self, image: [u8], frame: Int, label: Int) -> Filling? {
  opaque
  filling_of(image, try @slot_of(frame), label)
}

// All of its bands' space is taken.
pub spec fn Layout.is_in(self, store: Store) -> Bool {
  every n: Int {
    if @uses(n) { store.is_taken(n) }
  }
}

// The byte at an address that's taken by something else.
pub spec fn Layout.rest(self, store: Store, n: Int) -> u8? {
  if @uses(n) { none } else { store.byte_at(n) }
}

// Whatever its bands have gained was free, and whatever they've lost is free. No other byte has
// changed.
pub spec fn Layout.spares_the_rest(self, store: Store, before: Layout, earlier: Store) -> Bool {
  @is_in(store) and every n: Int { @rest(store, n) == before.rest(earlier, n) }
}

// One frame's header has another index, and nothing else has changed.
pub spec fn Layout.has_new_label(
  self,
  frame: Int,
  label: Int,
  store: Store,
  earlier: Store,
) -> Bool {
  filling = @filling_as(earlier.disk.image, frame, frame)
  @spares_the_rest(store, self, earlier)
    and (filling is none or @filling_as(store.disk.image, frame, label) == filling)
    and every other: Int {
      every its: Int {
        other == frame
          or @filling_as(store.disk.image, other, its)
            == @filling_as(earlier.disk.image, other, its)
      }
    }
}

pub spec fn Layout.only_has_slots_for(self, frames: SpanSet) -> Bool {
  every band in @bands {
    every frame in band.frames.start..band.frames.end { holds(frames.runs, frame) }
  }
}

// No slot has moved or gone.
spec fn Layout.keeps_slots(self, before: Layout) -> Bool {
  every frame: Int {
    before.slot_of(frame) is none or @slot_of(frame) == before.slot_of(frame)
  }
}

// Each frame that's present has a slot with the same filling, though it may have moved.
pub spec fn Layout.keeps_frames(
  self,
  image: [u8],
  before: Layout,
  earlier: [u8],
  present: SpanSet,
) -> Bool {
  every frame: Int {
    if holds(present.runs, frame) and before.filling(earlier, frame) is some(filling) {
      @filling(image, frame) == filling
    }
  }
}

// The band's space has been taken, but isn't the layout's yet.
spec fn Layout.can_have(self, band: Band, store: Store) -> Bool {
  every n: Int {
    if band.uses(n) { @rest(store, n) is not none }
  }
}

// The bands that have a slot in the span all have slots of this size.
spec fn Layout.is_even_in(self, frames: Span, slot_size: SlotSize) -> Bool {
  every band in @bands { band.is_clear_of(frames) or band.slot_size == slot_size }
}

// A band for the `covered` frames could replace the bands that have a slot in `near`.
spec fn Layout.can_gather(self, near: Span, covered: Span, present: SpanSet) -> Bool {
  every band in @bands {
    if band.is_clear_of(near) {
      band.is_clear_of(covered)
    } else {
      every frame in band.frames.start..band.frames.end {
        if holds(present.runs, frame) { covered.has(frame) }
      }
    }
  }
}

// Some frames have moved from one band to another, and nothing else has changed.
spec fn has_moved(store: Store, earlier: Store, band: Band, target: Band, moved: [Span]) -> Bool {
  (every n: Int {
    if band.uses(n) or target.uses(n) {
      store.is_taken(n)
    } else {
      store.byte_at(n) == earlier.byte_at(n)
    }
  })
    and (every frame in target.frames.start..target.frames.end {
      source = if holds(moved, frame) { band } else { target }
      target.filling(store.disk.image, frame) == source.filling(earlier.disk.image, frame)
    })
    and every frame in band.frames.start..band.frames.end {
      holds(moved, frame)
        or band.filling(store.disk.image, frame) == band.filling(earlier.disk.image, frame)
    }
}

// A slot is in the layout's space, and no other frame's slot has any of it.
pub proof fn slots_are_apart(layout: Layout, frame: Int) {
  claim if layout.slot_of(frame) is some(slot) {
    slot.size() >= sector_size and every n in slot.start..slot.end {
      layout.uses(n) and every other: Int {
        other == frame or not (layout.slot_of(other) is some(its) and its.has(n))
      }
    }
  }
}

// A slot's filling stays if its space is taken and keeps its bytes.
pub proof fn filling_is_kept(before: Store, after: Store, slot: Span, frame: Int) {
  require before.disk.size == after.disk.size
  claim if every n in slot.start..slot.end {
    before.is_taken(n) and after.byte_at(n) == before.byte_at(n)
  } {
    filling_of(after.disk.image, slot, frame) == filling_of(before.disk.image, slot, frame)
  }

  filling_stays(before.disk.image, after.disk.image, slot, frame)
}

// A write to one slot changes no other.
proof fn other_slots_stay(layout: Layout, frame: Int, before: [u8], after: [u8]) {
  require before.size == after.size
  require layout.slot_of(frame) is some(slot)
    and every n in 0..before.size { slot.start <= n < slot.end or before[n] == after[n] }
  claim every other: Int {
    every label: Int {
      other == frame
        or layout.filling_as(after, other, label) == layout.filling_as(before, other, label)
    }
  } by {
    if layout.slot_of(other) is some(its) { filling_stays(before, after, its, label) }
  }

  slots_are_apart(layout, frame)
}

proof fn same_origin(a: Band, b: Band) {
  require a.slot_size == b.slot_size
  require b.start == a.start + (b.frames.start - a.frames.start) * a.slot_size
  claim a.origin() == b.origin()
}

// A band has the same slots, whatever their indexes are.
proof fn same_slots(a: Band, b: Band) {
  require a.slot_size == b.slot_size, a.start == b.start, a.frames.size() == b.frames.size()
  claim every n: Int { a.uses(n) == b.uses(n) }
  claim every frame: Int {
    b.slot_of(frame) == a.slot_of(frame - b.frames.start + a.frames.start)
  }
}

proof fn space_has(band: Band, frames: Span) {
  spec start = band.start + (frames.start - band.frames.start) * band.slot_size
  spec end = band.start + (frames.end - band.frames.start) * band.slot_size
  claim every n: Int {
    (start <= n < end) == (frames.start <= band.frame_at(n) < frames.end)
  }

  claim if frames.size() == 1 and 0 <= start and end <= Int.max_value() {
    band.slot_of(frames.start) is some(slot) and slot.start == start and slot.end == end
  }
}
