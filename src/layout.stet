// Decides where on the disk each frame of a sequence has its slot.
//
// A frame goes by its index here, which numbering.stet explains. A band is a row of equal slots for
// consecutive indexes, so a slot's address follows from its frame's index. A sequence normally has
// one band, which grows as frames arrive: in place if the space beside it is free, and otherwise by
// moving. It only has several if its indexes lie far apart, if its slots differ in size, or if no
// gap on the disk is large enough.

part proofs/layout

import ./numbering { Shift }
import ./slots { Filling, Slot, filling_of, filling_stays }
import ./spans { Span, SpanSet, holds, single }
import ./store { NoSpace, Store, sector_size }

// A frame joins a band if that leaves at most this many empty slots between them. So a slate at
// frame 0 doesn't set aside a slot for each index up to a shot that starts at 86400.
pub const reach = 256

pub type SlotSize = Int where sector_size <= it

type Pinned = Span where it.start < it.end

pub data Band { frames: Span, start: Int, slot_size: SlotSize }

// Frames that are to have slots of one size.
pub data Zone { frames: Span, slot_size: SlotSize }

pub fn Zone.everywhere(slot_size: SlotSize) -> Zone { Zone { frames: spans.everything, slot_size } }

pub type Layout {
  pub readonly bands: List<Band> = [],

  // The size of all the bands. It's needed at every write, and on a crowded disk there may be a
  // band for each frame.
  pub readonly bytes: Int = 0,

  // These indexes keep their slots, whether or not their frames are present, and every slot keeps
  // its size. It's what a reservation does to a layout. The reservation itself is the directory's.
  pub readonly pinned: Pinned? = none,
}
  claim are_in_order(@bands) and share_no_space(@bands)
  claim @bytes == bytes_of(@bands)

pub fn Layout.new() -> Layout { Layout {} }

// Lays out slots for the present and pinned frames of some zones, which are in order. There's a
// band for each group of a zone's frames that's within reach. If it fails, it has taken no space.
pub fn Layout.for_zones(edit store: Store, zones: [Zone], present: SpanSet, pinned: Span?) -> Layout
    fails NoSpace {
  claim if succeeds {
    result.spares_the_rest(store, Layout(), old store)
  } else {
    store.is_like(old store)
  }

  var laid_out = Layout { pinned }
  groups = zones.flat_map(zone => laid_out.groups_in(zone, present))

  // Zones that lie end to end in one gap play without a seek between them.
  floor = if zones.size == 1 {
    0
  } else {
    store.lowest_gap(groups.sum(group => group.frames.size() * group.slot_size)) else 0
  }

  for group in groups {
    invariant laid_out.spares_the_rest(store, Layout(), old store)

    if laid_out.bands.last() is some(last) and last.frames.end > group.frames.start {
      panic("the zones are in order")
    }

    if not laid_out.add_band(edit store, group.frames, group.slot_size, floor) {
      laid_out.release(edit store)
      fail NoSpace {}
    }
  }

  laid_out
}

fn Layout.groups_in(self, zone: Zone, present: SpanSet) -> List<Zone> {
  var groups = List<Zone>()
  for run in @needed_in(zone.frames, present).runs {
    if edit groups.last() is some(group) and run.start <= group.frames.end + reach {
      group.frames = group.frames.hull(run)
    } else {
      groups.push(Zone { ..zone, frames: run })
    }
  }

  groups
}

// Takes the space of bands that were found on a disk, whose frames are in order. Returns none if
// it isn't free, or if a present or pinned frame has no slot.
pub fn Layout.adopt(
  edit store: Store,
  take bands: List<Band>,
  pinned: Span?,
  present: SpanSet,
) -> Layout? {
  proved require are_in_order(bands)
  claim if result is some(adopted) { adopted.spares_the_rest(store, Layout(), old store) }

  var covered = SpanSet()
  for done, band in bands {
    invariant share_no_space(bands[..done])
    invariant every n: Int {
      if any_uses(bands[..done], n) {
        store.is_taken(n) and not (old store).is_taken(n)
      } else {
        store.byte_at(n) == (old store).byte_at(n)
      }
    }

    proof space_has(band, band.frames)
    if not store.try_adopt(band.start, try band.frames.size().checked_mul(band.slot_size)) {
      return none
    }

    covered.add(band.frames)
  }

  adopted = Layout { bands, bytes: bands.sum(band => band.size()), pinned }
  needed = adopted.needed_in(spans.everything, present)
  if needed.runs.all(run => covered.has_all(run)) { adopted } else { none }
}

pub fn Layout.slot(self, frame: Int) -> Slot? {
  claim result == @slot_of(frame)
  claim if result is none {
    every band in @bands { not band.frames.has(frame) }
  }

  band = try @bands.get(@bands.partition_point(band => band.frames.end <= frame))
  if band.frames.has(frame) { band.space_of(single(frame)) } else { none }
}

// The sizes of the slots in the bands on each side of a frame that has no slot.
pub fn Layout.sizes_beside(self, frame: Int) -> List<SlotSize> {
  next = @position_after(frame)
  @bands[max(0, next - 1)..].first_items(if next == 0 { 1 } else { 2 }).map(band => band.slot_size)
}

// The bands that have a slot for any of these frames.
pub fn Layout.bands_of(self, frames: Span) -> [Band] {
  from self

  (first, end) = @bands_in(frames)
  @bands[first..end]
}

// Whether any of these bands, which are in order, is within reach of the next.
pub fn could_join(bands: [Band]) -> Bool {
  for next in 1..bands.size {
    if bands[next].frames.start <= bands[next - 1].frames.end + reach { return true }
  }

  false
}

pub fn Layout.largest_slot(self) -> SlotSize {
  @bands.max_by(band => band.slot_size)?.slot_size else panic("a sequence has a slot")
}

// Whether all of its slots are of one size.
pub fn Layout.is_even(self) -> Bool { @bands.all(band => band.slot_size == @bands[0].slot_size) }

fn Band.size(self) -> Int { @frames.size() * @slot_size }

// The bytes that some of a band's slots take up.
fn Band.space_of(self, frames: Span) -> Span {
  claim result.start == @start + (frames.start - @frames.start) * @slot_size
  claim result.end == @start + (frames.end - @frames.start) * @slot_size
  claim every n: Int { result.has(n) == (frames.start <= @frame_at(n) < frames.end) }

  claim if frames.size() == 1 { @slot_of(frames.start) == result }

  Span {
    start: @start + (frames.start - @frames.start) * @slot_size,
    end: @start + (frames.end - @frames.start) * @slot_size,
  }
}

// Within a band, slots are in playing order, never overlap, and leave no room between neighbors.
pub proof fn slots_are_in_playing_order(band: Band, a: Int, b: Int) {
  require band.frames.start <= a < b < band.frames.end

  // The band lies on a disk.
  require band.start >= 0, band.start + band.bytes() <= Size.largest()

  spec earlier = band.space_of(single(a))
  spec later = band.space_of(single(b))
  spec whole = band.space_of(band.frames)
  claim earlier.size() == band.slot_size and later.size() == band.slot_size
  claim whole.start <= earlier.start and earlier.end <= later.start and later.end <= whole.end
  claim (earlier.end == later.start) == (b == a + 1)
}

// Returns a frame's slot, and makes one of this size if it has none. That may move the frames that
// are `present`. No slot is made from `index_limit` up. If it fails, nothing has changed.
pub fn Layout.make_slot(
  edit self,
  edit store: Store,
  frame: Int,
  slot_size: SlotSize,
  present: SpanSet,
  index_limit: Int,
) -> Slot fails NoSpace {
  proved require @is_in(store)
  claim @spares_the_rest(store, old self, old store)
  claim @keeps_frames(store.disk.image, old self, old store.disk.image, present)
  claim if succeeds { @slot_of(frame) == result } else { identical(self, old self) }

  if @slot(frame) is some(slot) { return slot }

  (from, to) = @bands_in(@reach_of(single(frame), frame, slot_size))
  is_made = match to - from {
    0 => @add_band(edit store, single(frame), slot_size)
    1 => @stretch(edit store, from, frame)
      or @gather(edit store, frame, slot_size, present, index_limit)
      or @squeeze_in(edit store, frame, slot_size, index_limit)
    else => @gather(edit store, frame, slot_size, present, index_limit)
      or @squeeze_in(edit store, frame, slot_size, index_limit)
  }

  if not is_made { fail NoSpace {} }
  @slot(frame) else panic("the frame was just given a slot")
}

pub fn Layout.release(edit self, edit store: Store) {
  proved require @is_in(store)
  claim @bands.is_empty() and @spares_the_rest(store, old self, old store)

  for band in @bands { store.release(band.space_of(band.frames)) }
  @bands.clear()
  @bytes = 0
}

pub fn Layout.unpin(edit self) { @pinned = none }

// Gives the slots other indexes. No slot moves on the disk.
pub fn Layout.reindex(edit self, shift: Shift) {
  proved require every band in @bands {
    every frame in band.frames.start..band.frames.end { shift.keeps(frame) }
  }

  claim every n: Int { @uses(n) == (old self).uses(n) }
  claim every frame: Int { @slot_of(frame) == (old self).slot_of(shift.source(frame)) }

  @bands = @bands.map(band => Band { ..band, frames: shift.moved(band.frames) })
  prove every at, band in @bands {
    (every n: Int { band.uses(n) == (old @bands)[at].uses(n) })
      and every frame in band.frames.start..band.frames.end {
        band.slot_of(frame) == (old @bands)[at].slot_of(shift.source(frame))
      }
  } by {
    same_slots((old @bands)[at], band)
  }
}

// Writes another index in the header of a frame that's present.
pub fn Layout.relabel(self, edit store: Store, frame: Int, label: Int) {
  proved require @is_in(store)
  claim @has_new_label(frame, label, store, old store)

  slots.relabel(
    edit store.disk,
    @slot(frame) else panic("a frame that's present has a slot"),
    label,
  )
  proof slots_are_apart(self, frame)
  proof other_slots_stay(self, frame, old store.disk.image, store.disk.image)
}

pub fn Layout.space(self) -> List<Span> { @bands.map(band => band.space_of(band.frames)) }

// The space of the slots that are neither filled nor pinned.
pub fn Layout.spare_space(self, present: SpanSet) -> List<Span> {
  @bands.flat_map(band => {
    spare = @needed_in(band.frames, present).gaps_in(band.frames)
    spare.map(frames => band.space_of(frames))
  })
}

// The frames in a span whose slots mustn't be given up.
fn Layout.needed_in(self, frames: Span, present: SpanSet) -> SpanSet {
  claim every n: Int {
    holds(result.runs, n)
      == (frames.has(n) and (holds(present.runs, n) or (@pinned is some(pinned) and pinned.has(n))))
  }

  var needed = SpanSet()
  runs = present.runs_in(frames)
  for done, run in runs {
    invariant every n: Int { holds(needed.runs, n) == holds(runs[..done], n) }

    needed.add(run)
  }

  if @pinned is some(pinned) and pinned.overlap(frames) is some(part) { needed.add(part) }
  needed
}

// Which empty slots to give up. Those between frames are the likelier to be needed.
pub type Trim = ends | everywhere

// Frees empty slots. No frame moves.
pub fn Layout.trim(edit self, edit store: Store, present: SpanSet, trim: Trim) {
  proved require @is_in(store)
  claim @spares_the_rest(store, old self, old store)
  claim @keeps_frames(store.disk.image, old self, old store.disk.image, present)
  claim if trim is :everywhere and @pinned is none { @only_has_slots_for(present) }

  all = @bands.take()
  @bytes = 0
  for done, band in all {
    invariant every n: Int {
      if @uses(n) { any_uses(all[..done], n) }
    }

    invariant every n: Int {
      store.byte_at(n)
        == if any_uses(all[..done], n) and not @uses(n) { none } else { (old store).byte_at(n) }
    }

    invariant every earlier in all[..done] {
      every frame in earlier.frames.start..earlier.frames.end {
        if holds(present.runs, frame) { @slot_of(frame) == earlier.slot_of(frame) }
      }
    }

    var kept = @needed_in(band.frames, present)
    if trim is :ends and kept.hull() is some(hull) { kept.add(hull) }
    @keep_part(edit store, band, kept)
  }

  prove every frame: Int {
    if holds(present.runs, frame) and (old self).slot_of(frame) is some(slot) {
      @slot_of(frame) == slot
        and filling_of(store.disk.image, slot, frame)
          == filling_of(old store.disk.image, slot, frame)
    }
  } by {
    if (old self).slot_of(frame) is some(slot) {
      prove @slot_of(frame) == slot
      slots_are_apart(self, frame)
      filling_is_kept(old store, store, slot, frame)
    }
  }
}

// Adds the slots of some of a band's frames after the other bands, and frees the rest of it.
fn Layout.keep_part(edit self, edit store: Store, band: Band, kept: SpanSet) {
  proved require @can_have(band, store)
    and every other in @bands { other.frames.end <= band.frames.start }
  proved require every frame: Int {
    if holds(kept.runs, frame) { band.frames.has(frame) }
  }

  claim every other in @bands { other.frames.end <= band.frames.end }
  claim every other in @bands { (old @bands).has(other) or kept.runs.has(other.frames) }
  claim every n: Int {
    is_kept = band.uses(n) and holds(kept.runs, band.frame_at(n))
    @uses(n) == ((old self).uses(n) or is_kept)
      and store.byte_at(n)
        == if band.uses(n) and not is_kept { none } else { (old store).byte_at(n) }
  }

  claim every frame: Int {
    @slot_of(frame)
      == if holds(kept.runs, frame) { band.slot_of(frame) } else { (old self).slot_of(frame) }
  }

  gaps = kept.gaps_in(band.frames)
  for done, gap in gaps {
    invariant every n: Int {
      store.byte_at(n)
        == if holds(gaps[..done], band.frame_at(n)) { none } else { (old store).byte_at(n) }
    }

    store.release(band.space_of(gap))
  }

  for done, frames in kept.runs {
    invariant every other in @bands {
      other.frames.end <= if done == 0 { band.frames.start } else { kept.runs[done - 1].end }
    }

    invariant every n: Int {
      @uses(n) == ((old self).uses(n) or holds(kept.runs[..done], band.frame_at(n)))
    }

    // The frames that are kept stay at the addresses that they had in the band.
    invariant every frame: Int {
      @slot_of(frame)
        == if holds(kept.runs[..done], frame) {
          band.slot_of(frame)
        } else {
          (old self).slot_of(frame)
        }
    }

    part = Band { ..band, frames, start: band.space_of(frames).start }
    proof same_origin(band, part)
    prove holds(kept.runs, frames.start) and holds(kept.runs, frames.end - 1)
    @push_band(part)
  }
}

// Inside `keep_part`'s loop, this proof is a long search, which can fail in an importer's program.
fn Layout.push_band(edit self, band: Band) {
  proved require not band.frames.is_empty()
    and every other in @bands { other.frames.end <= band.frames.start }
  proved require every n: Int { not (@uses(n) and band.uses(n)) }
  claim @bands == old @bands + [band]
  claim every n: Int { @uses(n) == ((old self).uses(n) or band.uses(n)) }
  claim every frame: Int {
    @slot_of(frame)
      == if band.frames.has(frame) { band.slot_of(frame) } else { (old self).slot_of(frame) }
  }

  @bands.push(band)
  @bytes += band.size()
}

// Takes over the bands of another layout, whose frames have no slots in this one.
pub fn Layout.absorb(edit self, other: Layout) {
  proved require every n: Int { not (@uses(n) and other.uses(n)) }
  claim every n: Int { @uses(n) == ((old self).uses(n) or other.uses(n)) }
  claim @keeps_slots(old self) and @keeps_slots(other)
  claim every frame: Int {
    (old self).slot_of(frame) is none or other.slot_of(frame) is none
  }

  for done, band in other.bands {
    invariant every n: Int {
      @uses(n) == ((old self).uses(n) or any_uses(other.bands[..done], n))
    }

    invariant @keeps_slots(old self) and every earlier in other.bands[..done] {
      every frame in earlier.frames.start..earlier.frames.end {
        @slot_of(frame) == earlier.slot_of(frame) and (old self).slot_of(frame) is none
      }
    }

    (from, to) = @bands_in(band.frames)
    if from != to { panic("a frame has only one slot") }
    @insert_band(band)
    @join_with_next(from)
    if from > 0 { @join_with_next(from - 1) }
  }
}

fn Layout.insert_band(edit self, band: Band) {
  proved require not band.frames.is_empty()
    and every other in @bands { other.is_clear_of(band.frames) }
  proved require every n: Int { not (@uses(n) and band.uses(n)) }
  claim every other in @bands { (old @bands).has(other) or other == band }
  claim every n: Int { @uses(n) == ((old self).uses(n) or band.uses(n)) }
  claim every frame: Int {
    if band.frames.has(frame) {
      @slot_of(frame) == band.slot_of(frame) and (old self).slot_of(frame) is none
    } else {
      @slot_of(frame) == (old self).slot_of(frame)
    }
  }

  @bands.insert(@position_after(band.frames.start), band)
  @bytes += band.size()
}

// Returns the positions of the bands that have a slot for any of these frames.
fn Layout.bands_in(self, frames: Span) -> (Int, Int) {
  claim 0 <= result.0 <= result.1 <= @bands.size
  claim every at, band in @bands {
    (at < result.0) == (band.frames.end <= frames.start)
      and (at < result.1) == (band.frames.start < frames.end)
  }

  from = @bands.partition_point(band => band.frames.end <= frames.start)
  to = @bands.partition_point(band => band.frames.start < frames.end)
  (from, to)
}

// The indexes that are within reach of some frames. On each side of `frame`, which is one of those
// and has no slot, they stop short of the first band whose slots are of another size.
fn Layout.reach_of(self, frames: Span, frame: Int, slot_size: SlotSize) -> Span {
  require frames.has(frame)
  proved require every band in @bands { not band.frames.has(frame) }
  claim result.has(frame) and @is_even_in(result, slot_size)

  wide = Span { start: max(0, frames.start - reach - 1), end: frames.end + reach + 1 }
  (from, to) = @bands_in(wide)
  next = @position_after(frame)
  Span {
    start: @bands[from..next].last_where(band => band.slot_size != slot_size)?.frames.end
      else wide.start,
    end: @bands[next..to].first_where(band => band.slot_size != slot_size)?.frames.start
      else wide.end,
  }
}

// The position of the first band that's wholly after a frame.
fn Layout.position_after(self, frame: Int) -> Int {
  @bands.partition_point(band => band.frames.start <= frame)
}

fn take_band(edit store: Store, frames: Span, slot_size: SlotSize, floor: Int = 0) -> Band? {
  claim match result {
    some(band) => band.frames == frames and band.slot_size == slot_size and every n: Int {
      if band.uses(n) {
        store.is_taken(n) and not (old store).is_taken(n)
      } else {
        store.byte_at(n) == (old store).byte_at(n)
      }
    }
    none => identical(store, old store)
  }

  space = try store.take_low(try frames.size().checked_mul(slot_size), floor)
  band = Band { frames, start: space.start, slot_size }
  proof space_has(band, frames)
  band
}

// Adds a band for frames that have no slots yet.
fn Layout.add_band(
  edit self,
  edit store: Store,
  frames: Span,
  slot_size: SlotSize,
  floor: Int = 0,
) -> Bool {
  require not frames.is_empty()
  proved require @is_in(store) and every band in @bands { band.is_clear_of(frames) }
  claim @spares_the_rest(store, old self, old store) and @keeps_slots(old self)
  claim if result {
    every band in @bands { (old @bands).has(band) or band.frames == frames }
  } else {
    identical(self, old self)
  }

  band = take_band(edit store, frames, slot_size, floor) else return false
  @insert_band(band)
  true
}

// Lengthens a band in place as far as a frame, if the space is free. No band may lie between them.
fn Layout.stretch(edit self, edit store: Store, position: Int, frame: Int) -> Bool {
  proved require @is_in(store) and every at, band in @bands {
    not band.frames.has(frame)
      and (at >= position or band.frames.end <= frame)
      and (at <= position or frame < band.frames.start)
  }

  claim @spares_the_rest(store, old self, old store) and @keeps_slots(old self)
  claim result or identical(self, old self)

  band = @bands[position]
  frames = band.frames.hull(single(frame))
  added = (frames.size() - band.frames.size()).checked_mul(band.slot_size) else return false
  if added > store.free_bytes { return false }

  space = band.space_of(band.frames)
  start = if frame < band.frames.start { space.start - added } else { space.end }
  if start < 0 or not store.try_take(Span { start, end: start + added }) { return false }
  longer = Band { ..band, frames, start: min(start, band.start) }
  proof same_origin(band, longer)
  proof space_has(longer, frames)
  prove every n: Int {
    longer.uses(n) == (band.uses(n) or start <= n < start + added)
  }

  @bands[position] = longer
  @bytes += added
  @join_with_next(position)
  if position > 0 { @join_with_next(position - 1) }
  true
}

// Makes two bands one, if the second carries on just where the first ends.
fn Layout.join_with_next(edit self, position: Int) {
  claim every n: Int {
    @uses(n) == (old self).uses(n) and @slot_of(n) == (old self).slot_of(n)
  }

  band = @bands[position]
  next = @bands.get(position + 1) else return
  if band.frames.end == next.frames.start
      and band.slot_size == next.slot_size
      and band.space_of(band.frames).end == next.start {
    proof same_origin(band, next)
    proof same_origin(band, Band { ..band, frames: band.frames.hull(next.frames) })
    @bands[position].frames = band.frames.hull(next.frames)
    @bands.remove(position + 1)
  }
}

// Moves the bands near a frame into one new band that has a slot for it.
//
// The new band has spare slots in proportion to its length, mostly on the side where it's growing.
// Without them, the whole sequence could move again for every frame.
fn Layout.gather(
  edit self,
  edit store: Store,
  frame: Int,
  slot_size: SlotSize,
  present: SpanSet,
  index_limit: Int,
) -> Bool {
  proved require @is_in(store) and every band in @bands { not band.frames.has(frame) }
  claim @spares_the_rest(store, old self, old store)
  claim @keeps_frames(store.disk.image, old self, old store.disk.image, present)
  claim result or (identical(self, old self) and identical(store, old store))

  needed = @cover(single(frame), @reach_of(single(frame), frame, slot_size), present)
  if needed.size() > store.largest_gap() / slot_size { return false }
  is_rising = frame - needed.start >= needed.size() / 2
  for share in [1, 4, 16] {
    ahead = needed.size().ceil_div(share)
    behind = ahead / 4
    roomy = Span {
      start: max(0, needed.start - if is_rising { behind } else { ahead }),
      end: min(index_limit, needed.end + if is_rising { ahead } else { behind }),
    }

    near = @reach_of(roomy, frame, slot_size)
    wanted = Span { start: max(roomy.start, near.start), end: min(roomy.end, near.end) }
    band = take_band(edit store, @cover(wanted, near, present), slot_size) else continue
    @move_into(edit store, band, near, present)
    return true
  }

  false
}

// Widens a span to take in the needed frames of every band that has a slot in `near`.
fn Layout.cover(self, frames: Span, near: Span, present: SpanSet) -> Span {
  proved require near.start <= frames.start and frames.end <= near.end
  claim result.start <= frames.start
    and frames.end <= result.end
    and @can_gather(near, result, present)

  (from, to) = @bands_in(near)
  var covered = frames
  for at in from..to {
    invariant covered.start <= frames.start and frames.end <= covered.end
    invariant every band in @bands { not band.is_clear_of(near) or band.is_clear_of(covered) }

    // No frame of a band that's gathered is left without a slot.
    invariant every band in @bands[from..at] {
      every frame in band.frames.start..band.frames.end {
        if holds(present.runs, frame) { covered.has(frame) }
      }
    }

    band = @bands[at]
    if @needed_in(band.frames, present).hull() is some(needed) { covered = covered.hull(needed) }
  }

  covered
}

// Replaces the bands that have a slot in `near` with a new one, which has slots for all of their
// needed frames.
fn Layout.move_into(edit self, edit store: Store, target: Band, near: Span, present: SpanSet) {
  require not target.frames.is_empty()
  proved require @is_in(store)
    and @can_have(target, store)
    and @can_gather(near, target.frames, present)
  proved require @is_even_in(near, target.slot_size) and not target.is_clear_of(near)
  claim @is_in(store) and every n: Int {
    @rest(store, n) == if target.uses(n) { none } else { (old self).rest(old store, n) }
  }

  claim @keeps_frames(store.disk.image, old self, old store.disk.image, present)

  (from, to) = @bands_in(near)
  for at in from..to {
    invariant every n: Int {
      if target.uses(n) {
        store.is_taken(n)
      } else {
        store.byte_at(n)
          == if any_uses(@bands[from..at], n) { none } else { (old store).byte_at(n) }
      }
    }

    invariant every band in @bands[from..at] {
      every frame in band.frames.start..band.frames.end {
        if holds(present.runs, frame) {
          target.filling(store.disk.image, frame) == band.filling(old store.disk.image, frame)
        }
      }
    }

    spec before = store
    band = @bands[at]
    prove every frame in band.frames.start..band.frames.end {
      band.filling(store.disk.image, frame) == band.filling(old store.disk.image, frame)
    } by {
      if band.slot_of(frame) is some(slot) { filling_is_kept(old store, store, slot, frame) }
    }

    move_band(edit store, band, target, present)
  }

  @bytes += target.size() - @bands[from..to].sum(band => band.size())
  @bands.replace_range(from, to, [target])
  prove every band in old @bands {
    every frame in band.frames.start..band.frames.end {
      not band.is_clear_of(near)
        or band.filling(store.disk.image, frame) == band.filling(old store.disk.image, frame)
    }
  } by {
    if band.slot_of(frame) is some(slot) { filling_is_kept(old store, store, slot, frame) }
  }
}

// Moves a band's frames to their slots in another band, and frees it.
fn move_band(edit store: Store, band: Band, target: Band, present: SpanSet) {
  proved require band.slot_size == target.slot_size and every n: Int {
    not (band.uses(n) and target.uses(n))
      and (store.is_taken(n) or not (band.uses(n) or target.uses(n)))
  }

  proved require every frame in band.frames.start..band.frames.end {
    if holds(present.runs, frame) { target.frames.has(frame) }
  }

  claim every n: Int {
    if target.uses(n) {
      store.is_taken(n)
    } else {
      store.byte_at(n) == if band.uses(n) { none } else { (old store).byte_at(n) }
    }
  }

  claim every frame in target.frames.start..target.frames.end {
    source = if band.frames.has(frame) and holds(present.runs, frame) { band } else { target }
    target.filling(store.disk.image, frame) == source.filling(old store.disk.image, frame)
  }

  runs = present.runs_in(band.frames)
  for done, run in runs {
    invariant has_moved(store, old store, band, target, runs[..done])

    for frame in run.start..run.end {
      invariant has_moved(
        store,
        old store,
        band,
        target,
        runs[..done] + [Span { start: run.start, end: frame }],
      )

      spec before = store.disk.image
      source = band.space_of(single(frame))
      destination = target.space_of(single(frame))
      prove holds(runs, frame) and not holds(runs[..done], frame)
      prove store.is_taken(source.end - 1) and store.is_taken(destination.end - 1)
      slots.move(edit store.disk, source, destination, frame)
      prove every other in target.frames.start..target.frames.end {
        other == frame or target.filling(store.disk.image, other) == target.filling(before, other)
      } by {
        if target.slot_of(other) is some(slot) {
          filling_stays(before, store.disk.image, slot, other)
        }
      }

      prove every other in band.frames.start..band.frames.end {
        other == frame or band.filling(store.disk.image, other) == band.filling(before, other)
      } by {
        if band.slot_of(other) is some(slot) {
          filling_stays(before, store.disk.image, slot, other)
        }
      }
    }
  }

  spec full = store
  store.release(band.space_of(band.frames))
  prove every frame in target.frames.start..target.frames.end {
    target.filling(store.disk.image, frame) == target.filling(full.disk.image, frame)
  } by {
    if target.slot_of(frame) is some(slot) { filling_is_kept(full, store, slot, frame) }
  }
}

// Finds a slot on a disk that's too crowded to keep the sequence in one piece. Each further band
// costs a seek in playback, so it stretches a neighbor if it can, or else adds a long band.
fn Layout.squeeze_in(
  edit self,
  edit store: Store,
  frame: Int,
  slot_size: SlotSize,
  index_limit: Int,
) -> Bool {
  proved require @is_in(store) and every band in @bands { not band.frames.has(frame) }
  claim @spares_the_rest(store, old self, old store) and @keeps_slots(old self)
  claim result or identical(self, old self)

  (from, to) = @bands_in(@reach_of(single(frame), frame, slot_size))
  next = @position_after(frame)
  if from < next and @stretch(edit store, next - 1, frame) { return true }
  if next < to and @stretch(edit store, next, frame) { return true }

  low = @bands.get(next - 1)?.frames.end else 0
  high = @bands.get(next)?.frames.start else index_limit
  var count = reach
  while count > 0 {
    invariant identical(self, old self) and @spares_the_rest(store, old self, old store)

    start = frame - frame % count
    frames = Span { start: max(low, start), end: min(high, start + count) }
    if @add_band(edit store, frames, slot_size) { return true }
    count /= 2
  }

  false
}
