// The words for claims about a sequence's space and contents, and the lemmas about those.

part of sequence

// What a frame holds, or none if it isn't present.
pub spec fn Sequence.held(self, image: [u8], frame: Int) -> Held? {
  if @has(frame) { (try @layout.filling(image, frame)).held(image) } else { none }
}

pub spec fn Sequence.frame_bytes(self, image: [u8], frame: Int) -> List<u8>? {
  @held(image, frame)?.bytes
}

spec fn Sequence.chain_uses(self, image: [u8], frame: Int, n: Int) -> Bool {
  @held(image, frame) is some(held) and holds(held.pieces, n)
}

// The address is in one of its bands, or in the chain of a frame that's stored elsewhere.
pub spec fn Sequence.uses(self, image: [u8], n: Int) -> Bool {
  @layout.uses(n) or any frame: Int { @chain_uses(image, frame, n) }
}

// Every frame can be read, all of its space is taken, and no chain shares any with a band or with
// another chain.
pub spec fn Sequence.is_in(self, store: Store) -> Bool {
  @layout.is_in(store) and @chains_are_apart(store.disk.image) and every frame: Int {
    if @has(frame) { @is_sound(store, frame) }
  }
}

spec fn Sequence.is_sound(self, store: Store, frame: Int) -> Bool {
  @held(store.disk.image, frame) is some(held) and every n: Int {
    if holds(held.pieces, n) { @layout.rest(store, n) is not none }
  }
}

spec fn Sequence.chains_are_apart(self, image: [u8]) -> Bool {
  every a: Int {
    every b: Int {
      every n: Int {
        a == b or not (@chain_uses(image, a, n) and @chain_uses(image, b, n))
      }
    }
  }
}

// The byte at an address that's taken by something else.
pub spec fn Sequence.rest(self, store: Store, n: Int) -> u8? {
  if @uses(store.disk.image, n) { none } else { store.byte_at(n) }
}

// Whatever space it has gained was free, and whatever it has lost is free. No other byte has
// changed.
pub spec fn Sequence.spares_the_rest(self, store: Store, before: Sequence, earlier: Store) -> Bool {
  @is_in(store) and every n: Int { @rest(store, n) == before.rest(earlier, n) }
}

// The same, and every frame holds what it did.
pub spec fn Sequence.is_like(self, store: Store, before: Sequence, earlier: Store) -> Bool {
  @spares_the_rest(store, before, earlier) and every frame: Int {
    @frame_bytes(store.disk.image, frame) == before.frame_bytes(earlier.disk.image, frame)
  }
}

// It's all that the store has gained, and no other byte has changed.
pub spec fn Sequence.is_added_to(self, store: Store, earlier: Store) -> Bool {
  @is_in(store) and every n: Int { @rest(store, n) == earlier.byte_at(n) }
}

// The frames that a loop has been through, when it comes to a frame of one run.
spec fn Sequence.frames_before(self, run: Int, frame: Int) -> List<Span> {
  require 0 <= run < @frames.runs.size and @frames.runs[run].start <= frame <= @frames.runs[run].end

  @frames.runs[..run] + [Span { start: @frames.runs[run].start, end: frame }]
}

spec fn Sequence.chains_use(self, image: [u8], frames: [Span], n: Int) -> Bool {
  any frame: Int { holds(frames, frame) and @chain_uses(image, frame, n) }
}

// The chains of some of its frames are all that the store has gained.
spec fn Sequence.has_adopted(self, frames: [Span], store: Store, earlier: Store) -> Bool {
  image = store.disk.image
  (every frame: Int {
    if holds(frames, frame) { @held(image, frame) is not none }
  })
    and (every n: Int {
      if @chains_use(image, frames, n) {
        store.is_taken(n) and not earlier.is_taken(n)
      } else {
        store.byte_at(n) == earlier.byte_at(n)
      }
    })
    and every a: Int {
      every b: Int {
        every n: Int {
          if a != b and holds(frames, a) and holds(frames, b) {
            not (@chain_uses(image, a, n) and @chain_uses(image, b, n))
          }
        }
      }
    }
}

// The chains of some of its frames are all that the store has lost.
spec fn Sequence.has_released(self, frames: [Span], store: Store, earlier: Store) -> Bool {
  every n: Int {
    store.byte_at(n)
      == if @chains_use(earlier.disk.image, frames, n) { none } else { earlier.byte_at(n) }
  }
}

// The headers of its frames below `end` have their new indexes, and nothing else has changed.
spec fn Sequence.has_relabeled(self, end: Int, shift: Shift, store: Store, earlier: Store) -> Bool {
  @layout.spares_the_rest(store, @layout, earlier) and every frame: Int {
    if @has(frame) and @layout.filling_as(earlier.disk.image, frame, frame) is some(filling) {
      label = if frame < end { shift.target(frame) } else { frame }
      @layout.filling_as(store.disk.image, frame, label) == filling
    }
  }
}

// It has just these frames, and they hold what another sequence's did.
spec fn Sequence.is_copy_of(
  self,
  source: Sequence,
  frames: [Span],
  image: [u8],
  earlier: [u8],
) -> Bool {
  every frame: Int {
    @has(frame) == holds(frames, frame)
      and (not @has(frame) or @frame_bytes(image, frame) == source.frame_bytes(earlier, frame))
  }
}

// It has all of another sequence's frames but these, and they hold what they did.
spec fn Sequence.is_left_of(
  self,
  source: Sequence,
  gone: [Span],
  image: [u8],
  earlier: [u8],
) -> Bool {
  every frame: Int {
    @has(frame) == (source.has(frame) and not holds(gone, frame))
      and (not @has(frame) or @frame_bytes(image, frame) == source.frame_bytes(earlier, frame))
  }
}

// The space of a frame that's about to go in its slot has been taken, but isn't the sequence's yet.
spec fn Sequence.can_have(self, filling: Filling, store: Store) -> Bool {
  filling.held(store.disk.image) is some(held) and every n: Int {
    if holds(held.pieces, n) { @rest(store, n) is not none }
  }
}

proof fn held_stays(filling: Filling, before: Store, after: Store) {
  require before.disk.size == after.disk.size
  claim if filling.held(before.disk.image) is some(held) and every n: Int {
    if holds(held.pieces, n) { before.is_taken(n) and after.byte_at(n) == before.byte_at(n) }
  } {
    filling.held(after.disk.image) == held
  }

  if filling.contents is :elsewhere(chain) { chain_stays(chain, before, after) }
}

// Only a write to a frame's slot or chain can change what it holds.
proof fn frame_stays(sequence: Sequence, before: Store, after: Store, frame: Int) {
  require before.disk.size == after.disk.size, sequence.is_in(before)
  require every n: Int {
    if sequence.chain_uses(before.disk.image, frame, n)
        or (sequence.has(frame) and sequence.layout.slot_of(frame) is some(slot) and slot.has(n)) {
      after.byte_at(n) == before.byte_at(n)
    }
  }

  claim sequence.held(after.disk.image, frame) == sequence.held(before.disk.image, frame)

  if sequence.has(frame) and sequence.layout.slot_of(frame) is some(slot) {
    slots_are_apart(sequence.layout, frame)
    filling_is_kept(before, after, slot, frame)
    if filling_of(before.disk.image, slot, frame) is some(filling) {
      held_stays(filling, before, after)
    }
  }
}

// Only a write to a sequence's own space can change it.
pub proof fn sequence_stays(sequence: Sequence, before: Store, after: Store) {
  require before.disk.size == after.disk.size, sequence.is_in(before)
  require every n: Int {
    if sequence.uses(before.disk.image, n) { after.byte_at(n) == before.byte_at(n) }
  }

  claim every frame: Int {
    sequence.held(after.disk.image, frame) == sequence.held(before.disk.image, frame)
  } by {
    frame_stays(sequence, before, after, frame)
  }

  claim every n: Int {
    sequence.uses(after.disk.image, n) == sequence.uses(before.disk.image, n)
  }

  claim sequence.is_in(after)
}

// A change to the layout that keeps the slots' fillings keeps the frames.
proof fn layout_changes(before: Sequence, earlier: Store, after: Sequence, store: Store) {
  require earlier.disk.size == store.disk.size, before.is_in(earlier), after.frames == before.frames
  require after.layout.spares_the_rest(store, before.layout, earlier)
  require after.layout.keeps_frames(
    store.disk.image, before.layout, earlier.disk.image, before.frames,
  )
  claim after.is_like(store, before, earlier)

  prove every frame: Int {
    after.held(store.disk.image, frame) == before.held(earlier.disk.image, frame)
  } by {
    if before.layout.filling(earlier.disk.image, frame) is some(filling) {
      held_stays(filling, earlier, store)
    }
  }
}

proof fn one_more_is_relabeled(
  sequence: Sequence,
  frame: Int,
  shift: Shift,
  first: Store,
  before: Store,
  after: Store,
) {
  require sequence.has_relabeled(frame, shift, before, first)
  require sequence.layout.has_new_label(frame, shift.target(frame), after, before)
  claim sequence.has_relabeled(frame + 1, shift, after, first)
}

// A frame holds what it did, if its slot and its header get the same new index.
proof fn indexes_change(
  shift: Shift,
  before: Sequence,
  earlier: Store,
  after: Sequence,
  store: Store,
) {
  require earlier.disk.size == store.disk.size, before.is_in(earlier)
  require before.has_relabeled(Int.max_value(), shift, store, earlier)
  require every frame: Int {
    if before.has(frame) { shift.keeps(frame) }
  }

  require every n: Int { after.layout.uses(n) == before.layout.uses(n) }
  require every frame: Int { after.has(frame) == before.has(shift.source(frame)) }
  require every frame: Int {
    after.layout.slot_of(frame) == before.layout.slot_of(shift.source(frame))
  }

  claim after.spares_the_rest(store, before, earlier)
  claim every frame: Int {
    after.held(store.disk.image, frame) == before.held(earlier.disk.image, shift.source(frame))
  }

  prove every frame: Int {
    after.held(store.disk.image, frame) == before.held(earlier.disk.image, shift.source(frame))
  } by {
    if before.layout.filling(earlier.disk.image, shift.source(frame)) is some(filling) {
      held_stays(filling, earlier, store)
    }
  }

  prove every frame: Int {
    if before.has(frame) {
      after.held(store.disk.image, shift.target(frame)) == before.held(earlier.disk.image, frame)
    }
  }

  prove every n: Int {
    after.uses(store.disk.image, n) == before.uses(earlier.disk.image, n)
  }
}
