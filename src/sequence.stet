// The frames that share a pattern: which of them are present, and where they are.
//
// Here and in its layout a frame goes by its index, which is its number unless the shot is declared
// with a step. Only `play` needs both. It can copy frames to other slots, but relayout.stet decides
// which, and when.

part proofs/sequence

import ./chains { Held, chain_stays, part_of }
import ./disk { are_within, bytes_in }
import ./layout { Layout, SlotSize, Trim, Zone, filling_is_kept, slots_are_apart }
import ./numbering { Numbering, Shift }
import ./reviews { ReviewTimer }
import ./sizing { Totals }
import ./slots { Contents, Filling, Slot, filling_for, filling_of }
import ./spans { Span, SpanSet, are_fewest, holds, single }
import ./store { NoSpace, Store }
import ./zones { SizedFrame }

pub type Sequence {
  // No frame that the pattern can spell has an index as high as this.
  index_limit: Int,
  pub readonly frames: SpanSet = SpanSet(),
  pub readonly layout: Layout = Layout(),
  pub readonly totals: Totals = Totals {},

  // The bytes that trimming all of the empty slots would free, as `count_spare` last found.
  spare_bytes: Int = 0,

  // It starts afresh whenever the sequence is rebuilt.
  pub review_timer: ReviewTimer = ReviewTimer(),
}

pub spec fn Sequence.has(self, frame: Int) -> Bool { holds(@frames.runs, frame) }

pub spec fn Sequence.has_frames_of(self, other: Sequence) -> Bool {
  every frame: Int { @has(frame) == other.has(frame) }
}

// The frame is present or reserved.
spec fn Sequence.expects(self, frame: Int, reserved: Span?) -> Bool {
  @has(frame) or (reserved is some(frames) and frames.has(frame))
}

// The frame isn't present, and it lies among those that are expected.
pub spec fn Sequence.lacks(self, frame: Int, reserved: Span?) -> Bool {
  not @has(frame)
    and (any earlier: Int { earlier <= frame and @expects(earlier, reserved) })
    and any later: Int { later >= frame and @expects(later, reserved) }
}

pub fn Sequence.new(index_limit: Int) -> Sequence { Sequence { index_limit } }

// Takes up a sequence that was found on a disk. It reads each frame's header, to check it and to
// take the space of frames that are stored elsewhere. Returns none if any is unsound.
pub fn Sequence.adopt(
  edit store: Store,
  index_limit: Int,
  take frames: SpanSet,
  take layout: Layout,
) -> Sequence? {
  proved require layout.is_in(store)
  claim if result is some(adopted) {
    adopted.frames == frames
      and adopted.is_in(store)
      and every n: Int { adopted.rest(store, n) == layout.rest(old store, n) }
  }

  var adopted = Sequence { index_limit, frames, layout }
  for done, run in adopted.frames.runs {
    invariant adopted.has_adopted(adopted.frames.runs[..done], store, old store)

    for frame in run.start..run.end {
      invariant adopted.has_adopted(adopted.frames_before(done, frame), store, old store)

      slot = try adopted.layout.slot(frame)
      proof slots_are_apart(adopted.layout, frame)
      prove store.is_taken(slot.end - 1)
        and adopted.has(frame)
        and not holds(adopted.frames_before(done, frame), frame)
      contents = try slots.try_contents_of(edit store.disk, slot, frame)
      if contents is :elsewhere(chain) and not chain.adopt(edit store) { return none }
      adopted.totals.count(slot, contents, 1)
    }
  }

  adopted.count_spare(edit store)
  adopted
}

// Adds or replaces a frame. If it fails, nothing has changed.
pub fn Sequence.write(edit self, edit store: Store, frame: Int, bytes: [u8]) fails NoSpace {
  proved require @is_in(store)
  claim @spares_the_rest(store, old self, old store)
  claim if fails { identical(self, old self) }
  claim every n: Int { @has(n) == ((old self).has(n) or (succeeds and n == frame)) }
  claim every n: Int {
    @frame_bytes(store.disk.image, n)
      == if succeeds and n == frame {
        some(bytes)
      } else {
        (old self).frame_bytes(old store.disk.image, n)
      }
  }

  @put(edit store, frame, bytes)
  @count_spare(edit store)
}

fn Sequence.put(edit self, edit store: Store, frame: Int, bytes: [u8]) fails NoSpace {
  proved require @is_in(store)
  claim @spares_the_rest(store, old self, old store)
  claim if fails { identical(self, old self) }
  claim every n: Int { @has(n) == ((old self).has(n) or (succeeds and n == frame)) }
  claim every n: Int {
    @frame_bytes(store.disk.image, n)
      == if succeeds and n == frame {
        some(bytes)
      } else {
        (old self).frame_bytes(old store.disk.image, n)
      }
  }

  slot_size = @slot_size_for(store, frame, bytes.size)
  contents = slots.prepare(edit store, slot_size, bytes) catch error {
    proof sequence_stays(self, old store, store)
    fail error
  }

  spec filling = filling_for(contents, bytes)
  spec prepared = store
  proof sequence_stays(self, old store, store)
  prove @can_have(filling, store)
  slot = @make_slot(edit store, frame, slot_size) catch error {
    spec crowded = store
    proof held_stays(filling, prepared, store)
    contents.release(edit store)
    proof sequence_stays(self, crowded, store)
    fail error
  }

  proof held_stays(filling, prepared, store)
  @fill(edit store, slot, frame, contents, bytes)
}

// The size of the slot that a frame has, or would be given.
fn Sequence.slot_size_for(self, store: Store, frame: Int, frame_size: Size) -> SlotSize
    fails NoSpace {
  if @layout.slot(frame) is some(slot) { return slot.size() }

  // A frame that can get no slot is refused before it's stored elsewhere, or any band is searched.
  slot_size = sizing.new_slot(@layout.sizes_beside(frame), frame_size, store.largest_gap())
  if store.largest_gap() < slot_size { fail NoSpace {} }
  slot_size
}

fn Sequence.make_slot(edit self, edit store: Store, frame: Int, slot_size: SlotSize) -> Slot
    fails NoSpace {
  proved require @is_in(store)
  claim @is_like(store, old self, old store)
  claim if succeeds { @layout.slot_of(frame) == result } else { identical(self, old self) }

  @layout.make_slot(edit store, frame, slot_size, @frames, @index_limit) catch error {
    proof layout_changes(old self, old store, self, store)
    fail error
  }
}

// Puts a frame that has been prepared in its slot, in place of any earlier take.
fn Sequence.fill(
  edit self,
  edit store: Store,
  slot: Slot,
  frame: Int,
  contents: Contents,
  bytes: [u8],
) {
  spec taken = filling_for(contents, bytes).held(old store.disk.image)
  proved require @is_in(store)
    and @layout.slot_of(frame) == slot
    and @can_have(filling_for(contents, bytes), store)
  proved require contents.size() == bytes.size and (contents is :inside(_) or bytes.size > 0)
  claim @is_in(store) and every n: Int {
    @rest(store, n)
      == if taken is some(held) and holds(held.pieces, n) {
        none
      } else {
        (old self).rest(old store, n)
      }
  }

  claim every n: Int {
    @has(n) == ((old self).has(n) or n == frame)
      and @held(store.disk.image, n)
        == if n == frame { taken } else { (old self).held(old store.disk.image, n) }
  }

  proof slots_are_apart(@layout, frame)
  if @frames.has(frame) { @forget_contents(edit store, frame) }
  slots.fill(edit store.disk, slot, frame, contents, bytes)
  prove every n: Int {
    if slot.has(n) {
      store.is_taken(n)
    } else {
      store.byte_at(n)
        == if (old self).chain_uses(old store.disk.image, frame, n) {
          none
        } else {
          (old store).byte_at(n)
        }
    }
  }

  proof held_stays(filling_for(contents, bytes), old store, store)
  prove every other: Int {
    other == frame
      or (old self).held(store.disk.image, other) == (old self).held(old store.disk.image, other)
  } by {
    if other != frame { frame_stays(old self, old store, store, other) }
  }

  @frames.add(single(frame))
  @totals.count(slot, contents, 1)
  prove every n: Int {
    @held(store.disk.image, n)
      == if n == frame { taken } else { (old self).held(old store.disk.image, n) }
  }
}

// Removes a frame that's present. Its slot stays, ready for the frame to be rendered again.
pub fn Sequence.remove(edit self, edit store: Store, frame: Int) {
  proved require @is_in(store)
  claim @spares_the_rest(store, old self, old store)
  claim every n: Int { @has(n) == ((old self).has(n) and n != frame) }
  claim every n: Int {
    n == frame or @held(store.disk.image, n) == (old self).held(old store.disk.image, n)
  }

  @forget_contents(edit store, frame)
  proof slots_are_apart(@layout, frame)
  prove every other: Int {
    other == frame
      or (old self).held(store.disk.image, other) == (old self).held(old store.disk.image, other)
  } by {
    if other != frame { frame_stays(old self, old store, store, other) }
  }

  @frames.remove(single(frame))
  @count_spare(edit store)
  prove every n: Int {
    @held(store.disk.image, n)
      == if n == frame { none } else { (old self).held(old store.disk.image, n) }
  }
}

// Returns a part of a frame that's present.
pub fn Sequence.read(self, edit store: Store, frame: Int, wanted: Span) -> List<u8> {
  proved require @is_in(store)
  claim @frame_bytes(store.disk.image, frame) is some(bytes) and result == part_of(bytes, wanted)

  var found = List<Span>()
  slot = @slot(frame)
  slots.scan(edit store, slot, frame, wanted, edit found)
  if wanted.start == 0 { store.disk.fetch_frame(slot, found) } else { store.disk.fetch(found) }
}

// Scans a part of a frame that's present, and appends where it is to `found`.
fn Sequence.scan(self, edit store: Store, frame: Int, wanted: Span, edit found: List<Span>) {
  proved require @is_in(store) and found.is_empty()
  claim @frame_bytes(store.disk.image, frame) is some(bytes)
    and bytes_in(store.disk.image, found) == part_of(bytes, wanted)
  claim are_within(found, store.disk.size)

  slots.scan(edit store, @slot(frame), frame, wanted, edit found)
}

// Calls `show` with each frame in turn, straight from the disk's memory.
pub fn Sequence.play<E>(self, edit store: Store, numbering: Numbering, show: fn(Int, [u8]) fails E)
    fails E {
  proved require @is_in(store)
  claim before show_frame(frame, bytes, _) {
    @frame_bytes(old store.disk.image, numbering.index_for(frame)) == bytes
      and every show_frame(earlier, _, _) returned _ { earlier < frame }
  }

  claim if succeeds {
    every frame: Int {
      if @has(numbering.index_for(frame)) { show_frame(frame) returned _ }
    }
  }

  runs = numbering.frames_at(@frames).runs
  var found = List<Span>()
  for done, run in runs {
    invariant every show_frame(shown, _, _) returned _ { done > 0 and shown < runs[done - 1].end }

    for frame in run.start..run.end {
      invariant every n: Int {
        if holds(runs[..done], n) or run.start <= n < frame { show_frame(n) returned _ }
      }

      found.clear()
      @scan(edit store, numbering.index_of(frame), spans.everything, edit found)
      store.disk.lend(found, bytes => show_frame(frame, bytes, show))
    }
  }
}

// A claim can't name the calls of a closure, so they go through this.
pub fn show_frame<E>(frame: Int, bytes: [u8], show: fn(Int, [u8]) fails E) fails E {
  show(frame, bytes)
}

pub fn Sequence.contents(self, edit store: Store, frame: Int) -> Contents {
  claim @has(frame)
    and if @layout.filling(store.disk.image, frame) is some(filling) { result == filling.contents }

  slots.contents_of(edit store.disk, @slot(frame), frame)
}

pub fn Sequence.slot(self, frame: Int) -> Slot {
  require @frames.has(frame)

  @layout.slot(frame) else panic("a frame that's present has a slot")
}

// The largest, if its slots differ in size, and 0 if it has none.
pub fn Sequence.slot_size(self) -> Int {
  if @layout.bands.is_empty() { 0 } else { @layout.largest_slot() }
}

// Whether it has no frames and awaits none, so that its record can go.
pub fn Sequence.is_unused(self) -> Bool { @frames.is_empty() and @layout.pinned is none }

// The gaps between the first frame and the last, where a reserved frame counts as either.
pub fn Sequence.missing(self, reserved: Span?) -> List<Span> {
  proved require if reserved is some(frames) { frames.start < frames.end }
  claim are_fewest(result) and every frame: Int { holds(result, frame) == @lacks(frame, reserved) }

  var extent = @frames.hull() else reserved else return []
  if reserved is some(frames) { extent = extent.hull(frames) }
  prove @expects(extent.start, reserved) and @expects(extent.end - 1, reserved)
  @frames.gaps_in(extent)
}

// This has to be called whenever the frames, the slots or the pinned indexes change.
fn Sequence.count_spare(edit self, edit store: Store) {
  needed = match @layout.pinned {
    // If any slot is pinned, they're all of one size.
    some(pinned) => (pinned.size() + @frames.count_outside(pinned)) * @layout.bands[0].slot_size
    none => @totals.slot_bytes
  }

  spare = @layout.bytes - needed
  store.spare_bytes += spare - @spare_bytes
  @spare_bytes = spare
}

pub fn Sequence.trim(edit self, edit store: Store, trim: Trim) {
  proved require @is_in(store)
  claim @is_like(store, old self, old store)

  if @spare_bytes == 0 { return }
  @layout.trim(edit store, @frames, trim)
  @count_spare(edit store)
  proof layout_changes(old self, old store, self, store)
}

// Gives every frame a new index, in the slot that it has. The empty slots that would have no index
// are given up.
pub fn Sequence.reindex(edit self, edit store: Store, shift: Shift) {
  require @layout.pinned is none
  proved require @is_in(store) and every frame: Int {
    if @has(frame) { shift.keeps(frame) }
  }

  claim @spares_the_rest(store, old self, old store)
  claim every frame: Int { @has(frame) == (old self).has(shift.source(frame)) }
  claim every frame: Int {
    @frame_bytes(store.disk.image, frame)
      == (old self).frame_bytes(old store.disk.image, shift.source(frame))
  }

  @layout.trim(edit store, shift.kept(), :everywhere)
  proof layout_changes(old self, old store, self, store)
  spec trimmed = self
  spec earlier = store
  @relabel(edit store, shift)
  @frames = shift.all_moved(@frames)
  @layout.reindex(shift)
  proof indexes_change(shift, trimmed, earlier, self, store)
  @count_spare(edit store)
}

// Writes each frame's new index in its header.
fn Sequence.relabel(self, edit store: Store, shift: Shift) {
  proved require @layout.is_in(store)
  claim @has_relabeled(Int.max_value(), shift, store, old store)

  for done, run in @frames.runs {
    invariant @has_relabeled(
      if done == 0 { 0 } else { @frames.runs[done - 1].end },
      shift,
      store,
      old store,
    )

    for frame in run.start..run.end {
      // The slots keep their old indexes until every header has its new one.
      invariant @has_relabeled(frame, shift, store, old store)

      spec before = store
      @layout.relabel(edit store, frame, frame + shift.distance(frame))
      proof one_more_is_relabeled(self, frame, shift, old store, before, store)
    }
  }
}

// Takes the very bands that were found on a trial store, for frames that have no slots yet.
pub fn Sequence.take_bands(edit self, edit store: Store, found: Layout) {
  proved require @is_in(store)
  claim @is_like(store, old self, old store) and @has_frames_of(old self)

  taken = Layout.adopt(edit store, found.bands, none, SpanSet())
    else panic("what was free on the trial store is free")
  @layout.absorb(taken)
  @count_spare(edit store)
  proof layout_changes(old self, old store, self, store)
}

pub fn Sequence.unpin(edit self, edit store: Store) {
  proved require @is_in(store)
  claim @is_like(store, old self, old store) and @has_frames_of(old self)

  @layout.unpin()
  @count_spare(edit store)
}

// Where the frames that are stored elsewhere are.
pub fn Sequence.space_elsewhere(self, edit store: Store) -> List<Span> {
  var pieces = List<Span>()
  for run in @frames.runs {
    for frame in run.start..run.end {
      if @contents(edit store, frame) is :elsewhere(chain) {
        pieces.append(chain.space(edit store))
      }
    }
  }

  pieces
}

pub fn Sequence.frame_sizes(self, edit store: Store) -> List<SizedFrame> {
  var sizes = List<SizedFrame>()
  for run in @frames.runs {
    for frame in run.start..run.end {
      sizes.push(SizedFrame { index: frame, size: @contents(edit store, frame).size() })
    }
  }

  sizes
}

// Gives one frame a slot that's smaller than its own and holds it. That needs no free space.
pub fn Sequence.shrink_slot(edit self, edit store: Store, frame: Int, slot_size: SlotSize) {
  proved require @is_in(store)
  claim @is_like(store, old self, old store) and @has_frames_of(old self)

  bytes = @read(edit store, frame, spans.everything)
  @clear(edit store, single(frame))
  {
    _ = @make_slot(edit store, frame, slot_size)
    @put(edit store, frame, bytes)
  } catch _ {
    panic("a frame's old slot has room for a smaller one")
  }

  @count_spare(edit store)
}

// Copies every frame to new slots in these zones. The old ones are only freed once that's done, so
// a failure loses nothing.
pub fn Sequence.rebuild(edit self, edit store: Store, zoning: [Zone], pinned: Span?) fails NoSpace {
  proved require @is_in(store)
  claim @is_like(store, old self, old store) and @has_frames_of(old self)

  rebuilt = @copy_of(edit store, @frames.runs, zoning, pinned) catch error {
    proof sequence_stays(self, old store, store)
    fail error
  }

  proof sequence_stays(self, old store, store)
  spec both = store
  @release(edit store)
  proof sequence_stays(rebuilt, both, store)
  self = rebuilt
  @count_spare(edit store)
}

// Like `rebuild`, for the frames of one zone. The empty slots on each side of it are given up,
// since a frame that comes there may belong with either neighbor.
pub fn Sequence.move_zone(edit self, edit store: Store, zone: Zone) fails NoSpace {
  proved require @is_in(store)
  claim @is_like(store, old self, old store) and @has_frames_of(old self)

  runs = @frames.runs_in(zone.frames)
  moved = @copy_of(edit store, runs, [zone], none) catch error {
    proof sequence_stays(self, old store, store)
    fail error
  }

  proof sequence_stays(self, old store, store)
  spec both = store
  @clear(edit store, zone.frames)
  proof sequence_stays(moved, both, store)
  @absorb(edit store, moved)
}

// Copies some of the frames to a new sequence. If it fails, it has taken no space.
fn Sequence.copy_of(
  self,
  edit store: Store,
  runs: [Span],
  zoning: [Zone],
  pinned: Span?,
) -> Sequence fails NoSpace {
  proved require @is_in(store)
  claim if succeeds {
    result.is_added_to(store, old store)
      and result.is_copy_of(self, runs, store.disk.image, old store.disk.image)
  } else {
    store.is_like(old store)
  }

  var copied = Sequence {
    index_limit: @index_limit,
    layout: Layout.for_zones(edit store, zoning, @frames, pinned),
  }

  proof sequence_stays(self, old store, store)
  @copy_to(edit store, runs, edit copied) catch error {
    copied.release(edit store)
    fail error
  }

  copied
}

fn Sequence.copy_to(self, edit store: Store, runs: [Span], edit target: Sequence) fails NoSpace {
  proved require @is_in(store) and target.is_in(store) and target.frames.is_empty()
  proved require every n: Int { not (@uses(store.disk.image, n) and target.layout.uses(n)) }
  claim target.spares_the_rest(store, old target, old store)
  claim if succeeds {
    target.is_copy_of(self, runs, store.disk.image, old store.disk.image)
  }

  var found = List<Span>()
  for done, run in runs {
    invariant target.spares_the_rest(store, old target, old store)

    for frame in run.start..run.end {
      invariant target.is_copy_of(
        self,
        runs[..done] + [Span { start: run.start, end: frame }],
        store.disk.image,
        old store.disk.image,
      )

      proof sequence_stays(self, old store, store)
      found.clear()
      @scan(edit store, frame, spans.everything, edit found)
      bytes = store.disk.fetch(found)
      target.put(edit store, frame, bytes)
    }
  }
}

// Removes the frames in a span that isn't empty, and frees all the slots of the gap that's left.
fn Sequence.clear(edit self, edit store: Store, frames: Span) {
  proved require @is_in(store)
  claim @spares_the_rest(store, old self, old store)
  claim @is_left_of(old self, [frames], store.disk.image, old store.disk.image)

  runs = @frames.runs_in(frames)
  for done, run in runs {
    invariant @spares_the_rest(store, old self, old store)

    for frame in run.start..run.end {
      invariant @is_left_of(
        old self,
        runs[..done] + [Span { start: run.start, end: frame }],
        store.disk.image,
        old store.disk.image,
      )

      @remove(edit store, frame)
    }
  }

  @give_up_slots(edit store, @frames.gap_around(frames.start))
}

fn Sequence.give_up_slots(edit self, edit store: Store, frames: Span) {
  proved require @is_in(store) and every frame in frames.start..frames.end { not @has(frame) }
  claim @is_like(store, old self, old store) and @has_frames_of(old self)

  var kept = SpanSet()
  kept.add(spans.everything)
  kept.remove(frames)
  @layout.trim(edit store, kept, :everywhere)
  proof layout_changes(old self, old store, self, store)
}

// Takes over the frames of another sequence, none of which has a slot in this one.
fn Sequence.absorb(edit self, edit store: Store, other: Sequence) {
  spec image = old store.disk.image
  proved require @is_in(store) and other.is_in(store)
  proved require every n: Int {
    not (@uses(store.disk.image, n) and other.uses(store.disk.image, n))
  }

  claim @is_in(store) and every n: Int {
    @rest(store, n) == if other.uses(image, n) { none } else { (old self).rest(old store, n) }
  }

  claim every frame: Int {
    @has(frame) == ((old self).has(frame) or other.has(frame))
      and @held(store.disk.image, frame)
        == if other.has(frame) { other.held(image, frame) } else { (old self).held(image, frame) }
  }

  @layout.absorb(other.layout)
  for done, run in other.frames.runs {
    invariant every frame: Int {
      @has(frame) == ((old self).has(frame) or holds(other.frames.runs[..done], frame))
    }

    @frames.add(run)
  }

  @totals.add(other.totals)
  @count_spare(edit store)
}

// Removes every frame, and frees all of the sequence's space.
pub fn Sequence.release(edit self, edit store: Store) {
  proved require @is_in(store)
  claim every n: Int { store.byte_at(n) == (old self).rest(old store, n) }

  for done, run in @frames.runs {
    invariant @has_released(@frames.runs[..done], store, old store)

    for frame in run.start..run.end {
      invariant @has_released(@frames_before(done, frame), store, old store)

      prove @has(frame) and not holds(@frames_before(done, frame), frame)
      proof slots_are_apart(@layout, frame)
      proof frame_stays(self, old store, store, frame)
      @contents(edit store, frame).release(edit store)
    }
  }

  @layout.release(edit store)
  @frames = SpanSet()
  @totals = Totals {}
  store.spare_bytes -= replace(edit @spare_bytes, 0)
}

fn Sequence.forget_contents(edit self, edit store: Store, frame: Int) {
  proved require @is_in(store)
  claim @has(frame) and @layout.slot_of(frame) is some(slot) and every n: Int {
    if slot.has(n) {
      store.is_taken(n)
    } else {
      store.byte_at(n)
        == if @chain_uses(old store.disk.image, frame, n) { none } else { (old store).byte_at(n) }
    }
  }

  contents = @contents(edit store, frame)
  proof slots_are_apart(@layout, frame)
  contents.release(edit store)
  slot = @slot(frame)
  store.disk.discard(slot)
  @totals.count(slot, contents, -1)
}
