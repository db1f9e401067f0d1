// Decides where on the disk each frame of a sequence has its slot.
//
// A band is a row of equal slots for consecutive frame numbers, so a slot's address follows from
// its number. A sequence normally has one band, which grows as frames arrive: in place if the space
// beside it is free, and otherwise by moving. It only has several if its numbers lie far apart, or
// if no gap on the disk is large enough.

part proofs/layout

import ./slots { Filling, Slot, filling_of, filling_stays }
import ./spans { Span, SpanSet, holds, single }
import ./store { NoSpace, Store, sector_size }

// A frame joins a band if that leaves at most this many empty slots between them. So a slate at
// frame 0 doesn't set aside a slot for each number up to a shot that starts at 86400.
pub const reach = 256

pub type SlotSize = Int where sector_size <= it

type Reservation = Span where it.start < it.end

pub data Band { frames: Span, start: Int }

pub type Layout {
  pub readonly slot_size: SlotSize,
  pub readonly bands: List<Band> = [],

  // It's needed at every write, and on a crowded disk there may be a band for each frame.
  pub readonly slot_count: Int = 0,

  // These frames keep their slots, whether or not they're present.
  pub readonly reserved: Reservation? = none,
}
  claim are_in_order(@bands) and share_no_space(@bands, @slot_size)
  claim @slot_count == slots_in(@bands)

pub fn Layout.new(slot_size: SlotSize) -> Layout { Layout { slot_size } }

// Lays out slots for all the present and reserved frames at once, with a band for each group that's
// within reach. If it fails, it has taken no space.
pub fn Layout.plan(
  edit store: Store,
  slot_size: SlotSize,
  present: SpanSet,
  reserved: Span?,
) -> Layout fails NoSpace {
  claim if succeeds {
    result.spares_the_rest(store, Layout(slot_size), old store)
  } else {
    store.is_like(old store)
  }

  var planned = Layout { slot_size, reserved }, groups = List<Span>()
  needed = planned.needed_in(spans.everything, present).runs
  for done, run in needed {
    invariant spans.are_fewest(groups)
      and (groups.is_empty() or (done > 0 and groups.last()?.end == needed[done - 1].end))

    if edit groups.last() is some(group) and run.start <= group.end + reach {
      group = group.hull(run)
    } else {
      groups.push(run)
    }
  }

  for done, group in groups {
    invariant planned.spares_the_rest(store, Layout(slot_size), old store)
    invariant every band in planned.bands { done > 0 and band.frames.end <= groups[done - 1].end }

    if not planned.add_band(edit store, group) {
      planned.release(edit store)
      fail NoSpace {}
    }
  }

  planned
}

// Takes the space of bands that were found on a disk, whose frames are in order. Returns none if
// it isn't free, or if a present or reserved frame has no slot.
pub fn Layout.adopt(
  edit store: Store,
  slot_size: SlotSize,
  take bands: List<Band>,
  reserved: Span?,
  present: SpanSet,
) -> Layout? {
  proved require are_in_order(bands)
  claim if result is some(adopted) { adopted.spares_the_rest(store, Layout(slot_size), old store) }

  var covered = SpanSet()
  for done, band in bands {
    invariant share_no_space(bands[..done], slot_size)
    invariant every n: Int {
      if any_uses(bands[..done], slot_size, n) {
        store.is_taken(n) and not (old store).is_taken(n)
      } else {
        store.byte_at(n) == (old store).byte_at(n)
      }
    }

    proof space_has(band, slot_size, band.frames)
    if not store.try_adopt(band.start, try band.frames.size().checked_mul(slot_size)) {
      return none
    }

    covered.add(band.frames)
  }

  adopted = Layout { slot_size, bands, slot_count: bands.sum(band => band.frames.size()), reserved }
  needed = adopted.needed_in(spans.everything, present)
  if needed.runs.all(run => covered.has_all(run)) { adopted } else { none }
}

pub fn Layout.slot(self, frame: Int) -> Slot? {
  claim result == @slot_of(frame)
  claim if result is none {
    every band in @bands { not band.frames.has(frame) }
  }

  band = try @bands.get(@bands.partition_point(band => band.frames.end <= frame))
  if band.frames.has(frame) { band.space_of(single(frame), @slot_size) } else { none }
}

// The bytes that some of a band's slots take up.
fn Band.space_of(self, frames: Span, slot_size: SlotSize) -> Span {
  claim result.start == @start + (frames.start - @frames.start) * slot_size
  claim result.end == @start + (frames.end - @frames.start) * slot_size
  claim every n: Int {
    result.has(n) == (frames.start <= @frame_at(slot_size, n) < frames.end)
  }

  claim if frames.size() == 1 { @slot_of(slot_size, frames.start) == result }

  Span {
    start: @start + (frames.start - @frames.start) * slot_size,
    end: @start + (frames.end - @frames.start) * slot_size,
  }
}

// Within a band, slots are in playing order, never overlap, and leave no room between neighbors.
pub proof fn slots_are_in_playing_order(band: Band, slot_size: SlotSize, a: Int, b: Int) {
  require band.frames.start <= a < b < band.frames.end

  // The band lies on a disk.
  require band.start >= 0, band.start + band.frames.size() * slot_size <= Size.largest()

  spec earlier = band.space_of(single(a), slot_size)
  spec later = band.space_of(single(b), slot_size)
  spec whole = band.space_of(band.frames, slot_size)
  claim earlier.size() == slot_size and later.size() == slot_size
  claim whole.start <= earlier.start and earlier.end <= later.start and later.end <= whole.end
  claim (earlier.end == later.start) == (b == a + 1)
}

// Returns a frame's slot, and makes one if it has none. That may move the frames that are
// `present`. No slot is made for a number from `limit` up. If it fails, nothing has changed.
pub fn Layout.make_slot(
  edit self,
  edit store: Store,
  frame: Int,
  present: SpanSet,
  limit: Int,
) -> Slot fails NoSpace {
  proved require @is_in(store)
  claim @spares_the_rest(store, old self, old store)
  claim @keeps_frames(store.disk.image, old self, old store.disk.image, present)
  claim if succeeds { @slot_of(frame) == result } else { identical(self, old self) }

  if @slot(frame) is some(slot) { return slot }

  (from, to) = @bands_near(single(frame))
  is_made = match to - from {
    0 => @add_band(edit store, single(frame))
    1 => @stretch(edit store, from, frame)
      or @gather(edit store, frame, present, limit)
      or @squeeze_in(edit store, frame, limit)
    else => @gather(edit store, frame, present, limit) or @squeeze_in(edit store, frame, limit)
  }

  if not is_made { fail NoSpace {} }
  @slot(frame) else panic("the frame was just given a slot")
}

pub fn Layout.release(edit self, edit store: Store) {
  proved require @is_in(store)
  claim @bands.is_empty() and @spares_the_rest(store, old self, old store)

  for band in @bands { store.release(band.space_of(band.frames, @slot_size)) }
  @bands.clear()
  @slot_count = 0
}

pub fn Layout.unreserve(edit self) { @reserved = none }

// The space of the slots that are neither filled nor reserved.
pub fn Layout.spare_space(self, present: SpanSet) -> List<Span> {
  @bands.flat_map(band => {
    spare = @needed_in(band.frames, present).gaps_in(band.frames)
    spare.map(frames => band.space_of(frames, @slot_size))
  })
}

// The frames in a span whose slots mustn't be given up.
fn Layout.needed_in(self, frames: Span, present: SpanSet) -> SpanSet {
  claim every n: Int {
    holds(result.runs, n)
      == (frames.has(n)
        and (holds(present.runs, n) or (@reserved is some(reserved) and reserved.has(n))))
  }

  var needed = SpanSet()
  runs = present.runs_in(frames)
  for done, run in runs {
    invariant every n: Int { holds(needed.runs, n) == holds(runs[..done], n) }

    needed.add(run)
  }

  if @reserved is some(reserved) and reserved.overlap(frames) is some(part) { needed.add(part) }
  needed
}

// Which empty slots to give up. Those between frames are the likelier to be needed.
pub type Trim = ends | everywhere

// Frees empty slots. No frame moves.
pub fn Layout.trim(edit self, edit store: Store, present: SpanSet, trim: Trim) {
  proved require @is_in(store)
  claim @spares_the_rest(store, old self, old store)
  claim @keeps_frames(store.disk.image, old self, old store.disk.image, present)

  all = @bands.take()
  @slot_count = 0
  for done, band in all {
    invariant every n: Int {
      if @uses(n) { any_uses(all[..done], @slot_size, n) }
    }

    invariant every n: Int {
      store.byte_at(n)
        == if any_uses(all[..done], @slot_size, n) and not @uses(n) {
          none
        } else {
          (old store).byte_at(n)
        }
    }

    invariant every earlier in all[..done] {
      every frame in earlier.frames.start..earlier.frames.end {
        if holds(present.runs, frame) { @slot_of(frame) == earlier.slot_of(@slot_size, frame) }
      }
    }

    var kept = @needed_in(band.frames, present)
    if trim is :ends and kept.hull() is some(hull) { kept.add(hull) }
    @keep_part(edit store, band, kept)
  }

  prove every frame: Int {
    if holds(present.runs, frame) and (old self).slot_of(frame) is some(slot) {
      @slot_of(frame) == slot
        and filling_of(store.disk.image, slot, frame)
          == filling_of(old store.disk.image, slot, frame)
    }
  } by {
    if (old self).slot_of(frame) is some(slot) {
      prove @slot_of(frame) == slot
      slots_are_apart(self, frame)
      filling_is_kept(old store, store, slot, frame)
    }
  }
}

// Adds the slots of some of a band's frames after the other bands, and frees the rest of it.
fn Layout.keep_part(edit self, edit store: Store, band: Band, kept: SpanSet) {
  proved require @can_have(band, store)
    and every other in @bands { other.frames.end <= band.frames.start }
  proved require every frame: Int {
    if holds(kept.runs, frame) { band.frames.has(frame) }
  }

  claim every other in @bands { other.frames.end <= band.frames.end }
  claim every n: Int {
    is_kept = band.uses(@slot_size, n) and holds(kept.runs, band.frame_at(@slot_size, n))
    @uses(n) == ((old self).uses(n) or is_kept)
      and store.byte_at(n)
        == if band.uses(@slot_size, n) and not is_kept { none } else { (old store).byte_at(n) }
  }

  claim every frame: Int {
    @slot_of(frame)
      == if holds(kept.runs, frame) {
        band.slot_of(@slot_size, frame)
      } else {
        (old self).slot_of(frame)
      }
  }

  gaps = kept.gaps_in(band.frames)
  for done, gap in gaps {
    invariant every n: Int {
      store.byte_at(n)
        == if holds(gaps[..done], band.frame_at(@slot_size, n)) {
          none
        } else {
          (old store).byte_at(n)
        }
    }

    store.release(band.space_of(gap, @slot_size))
  }

  for done, frames in kept.runs {
    invariant every other in @bands {
      other.frames.end <= if done == 0 { band.frames.start } else { kept.runs[done - 1].end }
    }

    invariant every n: Int {
      @uses(n) == ((old self).uses(n) or holds(kept.runs[..done], band.frame_at(@slot_size, n)))
    }

    // The frames that are kept stay at the addresses that they had in the band.
    invariant every frame: Int {
      @slot_of(frame)
        == if holds(kept.runs[..done], frame) {
          band.slot_of(@slot_size, frame)
        } else {
          (old self).slot_of(frame)
        }
    }

    part = Band { frames, start: band.space_of(frames, @slot_size).start }
    proof same_origin(band, part, @slot_size)
    prove holds(kept.runs, frames.start) and holds(kept.runs, frames.end - 1)
    @push_band(part)
  }
}

// Inside `keep_part`'s loop, this proof is a long search, which can fail in an importer's program.
fn Layout.push_band(edit self, band: Band) {
  proved require not band.frames.is_empty()
    and every other in @bands { other.frames.end <= band.frames.start }
  proved require every n: Int { not (@uses(n) and band.uses(@slot_size, n)) }
  claim @bands == old @bands + [band]
  claim every n: Int { @uses(n) == ((old self).uses(n) or band.uses(@slot_size, n)) }
  claim every frame: Int {
    @slot_of(frame)
      == if band.frames.has(frame) {
        band.slot_of(@slot_size, frame)
      } else {
        (old self).slot_of(frame)
      }
  }

  @bands.push(band)
  @slot_count += band.frames.size()
}

// Returns the positions of the bands that are within reach of these frames.
fn Layout.bands_near(self, frames: Span) -> (Int, Int) {
  claim 0 <= result.0 <= result.1 <= @bands.size
  claim every at, band in @bands {
    (at < result.0) == (band.frames.end + reach < frames.start)
      and (at < result.1) == (band.frames.start <= frames.end + reach)
  }

  (low, high) = (frames.start - reach, frames.end + reach)
  from = @bands.partition_point(band => band.frames.end < low)
  to = @bands.partition_point(band => band.frames.start <= high)
  (from, to)
}

// The position of the first band that's wholly after a frame.
fn Layout.position_after(self, frame: Int) -> Int {
  @bands.partition_point(band => band.frames.start <= frame)
}

fn Layout.take_band(self, edit store: Store, frames: Span) -> Band? {
  claim match result {
    some(band) => band.frames == frames and every n: Int {
      if band.uses(@slot_size, n) {
        store.is_taken(n) and not (old store).is_taken(n)
      } else {
        store.byte_at(n) == (old store).byte_at(n)
      }
    }
    none => identical(store, old store)
  }

  space = try store.take_low(try frames.size().checked_mul(@slot_size))
  proof space_has(Band { frames, start: space.start }, @slot_size, frames)
  Band { frames, start: space.start }
}

// Adds a band for frames that have no slots yet.
fn Layout.add_band(edit self, edit store: Store, frames: Span) -> Bool {
  require not frames.is_empty()
  proved require @is_in(store) and every band in @bands { band.is_clear_of(frames) }
  claim @spares_the_rest(store, old self, old store) and @keeps_slots(old self)
  claim if result {
    every band in @bands { (old @bands).has(band) or band.frames == frames }
  } else {
    identical(self, old self)
  }

  band = @take_band(edit store, frames) else return false
  @bands.insert(@position_after(frames.start), band)
  @slot_count += frames.size()
  true
}

// Lengthens a band in place as far as a frame, if the space is free. No band may lie between them.
fn Layout.stretch(edit self, edit store: Store, index: Int, frame: Int) -> Bool {
  proved require @is_in(store) and every at, band in @bands {
    not band.frames.has(frame)
      and (at >= index or band.frames.end <= frame)
      and (at <= index or frame < band.frames.start)
  }

  claim @spares_the_rest(store, old self, old store) and @keeps_slots(old self)
  claim result or identical(self, old self)

  band = @bands[index]
  frames = band.frames.hull(single(frame))
  added = (frames.size() - band.frames.size()).checked_mul(@slot_size) else return false
  if added > store.free_bytes { return false }

  space = band.space_of(band.frames, @slot_size)
  start = if frame < band.frames.start { space.start - added } else { space.end }
  if start < 0 or not store.try_take(Span { start, end: start + added }) { return false }
  longer = Band { frames, start: min(start, band.start) }
  proof same_origin(band, longer, @slot_size)
  proof space_has(longer, @slot_size, frames)
  prove every n: Int {
    longer.uses(@slot_size, n) == (band.uses(@slot_size, n) or start <= n < start + added)
  }

  @bands[index] = longer
  @slot_count += frames.size() - band.frames.size()
  @join_with_next(index)
  if index > 0 { @join_with_next(index - 1) }
  true
}

// Makes two bands one, if the second carries on just where the first ends.
fn Layout.join_with_next(edit self, index: Int) {
  claim every n: Int {
    @uses(n) == (old self).uses(n) and @slot_of(n) == (old self).slot_of(n)
  }

  band = @bands[index]
  next = @bands.get(index + 1) else return
  if band.frames.end == next.frames.start
      and band.space_of(band.frames, @slot_size).end == next.start {
    proof same_origin(band, next, @slot_size)
    proof same_origin(band, Band { ..band, frames: band.frames.hull(next.frames) }, @slot_size)
    @bands[index].frames = band.frames.hull(next.frames)
    @bands.remove(index + 1)
  }
}

// Moves the bands near a frame into one new band that has a slot for it.
//
// The new band has spare slots in proportion to its length, mostly on the side where it's growing.
// Without them, the whole sequence could move again for every frame.
fn Layout.gather(edit self, edit store: Store, frame: Int, present: SpanSet, limit: Int) -> Bool {
  proved require @is_in(store)
  claim @spares_the_rest(store, old self, old store)
  claim @keeps_frames(store.disk.image, old self, old store.disk.image, present)
  claim result or (identical(self, old self) and identical(store, old store))

  needed = @cover(single(frame), present)
  if needed.size() > store.largest_gap() / @slot_size { return false }
  is_rising = frame - needed.start >= needed.size() / 2
  for share in [1, 4, 16] {
    ahead = needed.size().ceil_div(share)
    behind = ahead / 4
    roomy = Span {
      start: max(0, needed.start - if is_rising { behind } else { ahead }),
      end: min(limit, needed.end + if is_rising { ahead } else { behind }),
    }

    band = @take_band(edit store, @cover(roomy, present)) else continue
    @move_into(edit store, band, roomy, present)
    return true
  }

  false
}

// Widens a span to take in the needed frames of every band that's within its reach.
fn Layout.cover(self, frames: Span, present: SpanSet) -> Span {
  claim result.start <= frames.start
    and frames.end <= result.end
    and @can_gather(frames, result, present)

  (from, to) = @bands_near(frames)
  var covered = frames
  for at in from..to {
    invariant covered.start <= frames.start and frames.end <= covered.end
    invariant every band in @bands { band.is_near(frames) or band.is_clear_of(covered) }

    // No frame of a band that's gathered is left without a slot.
    invariant every band in @bands[from..at] {
      every frame in band.frames.start..band.frames.end {
        if holds(present.runs, frame) { covered.has(frame) }
      }
    }

    band = @bands[at]
    if @needed_in(band.frames, present).hull() is some(needed) { covered = covered.hull(needed) }
  }

  covered
}

// Replaces the bands near a span with a new one, which has slots for all of their needed frames.
fn Layout.move_into(edit self, edit store: Store, target: Band, near: Span, present: SpanSet) {
  require not target.frames.is_empty()
  proved require @is_in(store)
    and @can_have(target, store)
    and @can_gather(near, target.frames, present)
  proved require target.frames.start <= near.start and near.end <= target.frames.end
  claim @is_in(store) and every n: Int {
    @rest(store, n) == if target.uses(@slot_size, n) { none } else { (old self).rest(old store, n) }
  }

  claim @keeps_frames(store.disk.image, old self, old store.disk.image, present)

  (from, to) = @bands_near(near)
  for at in from..to {
    invariant every n: Int {
      if target.uses(@slot_size, n) {
        store.is_taken(n)
      } else {
        store.byte_at(n)
          == if any_uses(@bands[from..at], @slot_size, n) { none } else { (old store).byte_at(n) }
      }
    }

    invariant every band in @bands[from..at] {
      every frame in band.frames.start..band.frames.end {
        if holds(present.runs, frame) {
          target.filling(@slot_size, store.disk.image, frame)
            == band.filling(@slot_size, old store.disk.image, frame)
        }
      }
    }

    spec before = store
    band = @bands[at]
    prove every frame in band.frames.start..band.frames.end {
      band.filling(@slot_size, store.disk.image, frame)
        == band.filling(@slot_size, old store.disk.image, frame)
    } by {
      if band.slot_of(@slot_size, frame) is some(slot) {
        filling_is_kept(old store, store, slot, frame)
      }
    }

    move_band(edit store, band, target, @slot_size, present)
  }

  @slot_count += target.frames.size() - @bands[from..to].sum(band => band.frames.size())
  @bands.replace_range(from, to, [target])
  prove every band in old @bands {
    every frame in band.frames.start..band.frames.end {
      band.is_near(near)
        or band.filling(@slot_size, store.disk.image, frame)
          == band.filling(@slot_size, old store.disk.image, frame)
    }
  } by {
    if band.slot_of(@slot_size, frame) is some(slot) {
      filling_is_kept(old store, store, slot, frame)
    }
  }
}

// Moves a band's frames to their slots in another band, and frees it.
fn move_band(edit store: Store, band: Band, target: Band, slot_size: SlotSize, present: SpanSet) {
  proved require every n: Int {
    not (band.uses(slot_size, n) and target.uses(slot_size, n))
      and (store.is_taken(n) or not (band.uses(slot_size, n) or target.uses(slot_size, n)))
  }

  proved require every frame in band.frames.start..band.frames.end {
    if holds(present.runs, frame) { target.frames.has(frame) }
  }

  claim every n: Int {
    if target.uses(slot_size, n) {
      store.is_taken(n)
    } else {
      store.byte_at(n) == if band.uses(slot_size, n) { none } else { (old store).byte_at(n) }
    }
  }

  claim every frame in target.frames.start..target.frames.end {
    source = if band.frames.has(frame) and holds(present.runs, frame) { band } else { target }
    target.filling(slot_size, store.disk.image, frame)
      == source.filling(slot_size, old store.disk.image, frame)
  }

  runs = present.runs_in(band.frames)
  for done, run in runs {
    invariant has_moved(store, old store, band, target, slot_size, runs[..done])

    for frame in run.start..run.end {
      invariant has_moved(
        store,
        old store,
        band,
        target,
        slot_size,
        runs[..done] + [Span { start: run.start, end: frame }],
      )

      spec before = store.disk.image
      source = band.space_of(single(frame), slot_size)
      destination = target.space_of(single(frame), slot_size)
      prove holds(runs, frame) and not holds(runs[..done], frame)
      prove store.is_taken(source.end - 1) and store.is_taken(destination.end - 1)
      slots.move(edit store.disk, source, destination, frame)
      prove every other in target.frames.start..target.frames.end {
        other == frame
          or target.filling(slot_size, store.disk.image, other)
            == target.filling(slot_size, before, other)
      } by {
        if target.slot_of(slot_size, other) is some(slot) {
          filling_stays(before, store.disk.image, slot, other)
        }
      }

      prove every other in band.frames.start..band.frames.end {
        other == frame
          or band.filling(slot_size, store.disk.image, other)
            == band.filling(slot_size, before, other)
      } by {
        if band.slot_of(slot_size, other) is some(slot) {
          filling_stays(before, store.disk.image, slot, other)
        }
      }
    }
  }

  spec full = store
  store.release(band.space_of(band.frames, slot_size))
  prove every frame in target.frames.start..target.frames.end {
    target.filling(slot_size, store.disk.image, frame)
      == target.filling(slot_size, full.disk.image, frame)
  } by {
    if target.slot_of(slot_size, frame) is some(slot) { filling_is_kept(full, store, slot, frame) }
  }
}

// Finds a slot on a disk that's too crowded to keep the sequence in one piece. Each further band
// costs a seek in playback, so it stretches a neighbor if it can, or else adds a long band.
fn Layout.squeeze_in(edit self, edit store: Store, frame: Int, limit: Int) -> Bool {
  proved require @is_in(store) and every band in @bands { not band.frames.has(frame) }
  claim @spares_the_rest(store, old self, old store) and @keeps_slots(old self)
  claim result or identical(self, old self)

  (from, to) = @bands_near(single(frame))
  next = @position_after(frame)
  if from < next and @stretch(edit store, next - 1, frame) { return true }
  if next < to and @stretch(edit store, next, frame) { return true }

  low = @bands.get(next - 1)?.frames.end else 0
  high = @bands.get(next)?.frames.start else limit
  var count = reach
  while count > 0 {
    invariant identical(self, old self) and @spares_the_rest(store, old self, old store)

    start = frame - frame % count
    if @add_band(edit store, Span { start: max(low, start), end: min(high, start + count) }) {
      return true
    }

    count /= 2
  }

  false
}
