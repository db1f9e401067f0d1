// Decides where on the disk each frame of a sequence has its slot.
//
// A band is a row of equal slots for consecutive frame numbers, so a slot's address follows from
// its number. A sequence normally has one band, which grows as frames arrive: in place if the space
// beside it is free, and otherwise by moving. It only has several if its numbers lie far apart, or
// if no gap on the disk is large enough.

import ./slots { Slot }
import ./spans { Span, SpanSet, single }
import ./store { NoSpace, Store, sector_size }

// A frame joins a band if that leaves at most this many empty slots between them. So a slate at
// frame 0 doesn't set aside a slot for each number up to a shot that starts at 86400.
pub const reach = 256

pub type SlotSize = Int where sector_size <= it

type Reservation = Span where it.start < it.end

pub data Band { frames: Span, start: Int }

// The bands are in order of their frames, which never overlap.
pub type Layout {
  pub readonly slot_size: SlotSize,
  pub readonly bands: List<Band> = [],

  // These frames keep their slots, whether or not they're present.
  pub readonly reserved: Reservation? = none,
}

pub fn Layout.new(slot_size: SlotSize) -> Layout { Layout { slot_size } }

// Lays out slots for all the present and reserved frames at once, with a band for each group that's
// within reach. If it fails, it has taken no space.
pub fn Layout.plan(
  edit store: Store,
  slot_size: SlotSize,
  present: SpanSet,
  reserved: Span?,
) -> Layout fails NoSpace {
  var planned = Layout { slot_size, reserved }, groups = List<Span>()
  for run in planned.needed_in(spans.everything, present).runs {
    if edit groups.last() is some(group) and run.start <= group.end + reach {
      group = group.hull(run)
    } else {
      groups.push(run)
    }
  }

  for group in groups {
    if not planned.add_band(edit store, group) {
      planned.release(edit store)
      fail NoSpace {}
    }
  }

  planned
}

// Takes the space of bands that were found on a disk, whose frames are in order. Returns none if
// it isn't free, or if a present or reserved frame has no slot.
pub fn Layout.adopt(
  edit store: Store,
  slot_size: SlotSize,
  take bands: List<Band>,
  reserved: Span?,
  present: SpanSet,
) -> Layout? {
  var covered = SpanSet()
  for band in bands {
    if not store.try_adopt(band.start, try band.frames.size().checked_mul(slot_size)) {
      return none
    }

    covered.add(band.frames)
  }

  adopted = Layout { slot_size, bands, reserved }
  needed = adopted.needed_in(spans.everything, present)
  if needed.runs.all(run => covered.has_all(run)) { adopted } else { none }
}

pub fn Layout.slot(self, frame: Int) -> Slot? {
  band = try @bands.get(@bands.partition_point(band => band.frames.end <= frame))
  if band.frames.has(frame) { band.space_of(single(frame), @slot_size) } else { none }
}

// The bytes that some of a band's slots take up.
fn Band.space_of(self, frames: Span, slot_size: SlotSize) -> Span {
  Span {
    start: @start + (frames.start - @frames.start) * slot_size,
    end: @start + (frames.end - @frames.start) * slot_size,
  }
}

// Within a band, slots are in playing order, never overlap, and leave no room between neighbors.
pub proof fn slots_are_in_playing_order(band: Band, slot_size: SlotSize, a: Int, b: Int) {
  require band.frames.start <= a < b < band.frames.end

  // The band lies on a disk.
  require band.start >= 0, band.start + band.frames.size() * slot_size <= Size.largest()

  spec earlier = band.space_of(single(a), slot_size)
  spec later = band.space_of(single(b), slot_size)
  spec whole = band.space_of(band.frames, slot_size)
  claim earlier.size() == slot_size and later.size() == slot_size
  claim whole.start <= earlier.start and earlier.end <= later.start and later.end <= whole.end
  claim (earlier.end == later.start) == (b == a + 1)
}

// Returns a frame's slot, and makes one if it has none. That may move the frames that are
// `present`. No slot is made for a number from `limit` up. If it fails, nothing has changed.
pub fn Layout.make_slot(
  edit self,
  edit store: Store,
  frame: Int,
  present: SpanSet,
  limit: Int,
) -> Slot fails NoSpace {
  if @slot(frame) is some(slot) { return slot }

  (from, to) = @bands_near(single(frame))
  is_made = match to - from {
    0 => @add_band(edit store, single(frame))
    1 => @stretch(edit store, from, frame)
      or @gather(edit store, frame, present, limit)
      or @squeeze_in(edit store, frame, limit)
    else => @gather(edit store, frame, present, limit) or @squeeze_in(edit store, frame, limit)
  }

  if not is_made { fail NoSpace {} }
  @slot(frame) else panic("the frame was just given a slot")
}

pub fn Layout.release(edit self, edit store: Store) {
  for band in @bands { store.release(band.space_of(band.frames, @slot_size)) }
  @bands.clear()
}

pub fn Layout.unreserve(edit self) { @reserved = none }

// How many slots are neither filled nor reserved.
pub fn Layout.spare_slots(self, present: SpanSet) -> Int {
  @bands.sum(band => band.frames.size()) - @needed_in(spans.everything, present).count()
}

// The frames in a span whose slots mustn't be given up.
fn Layout.needed_in(self, frames: Span, present: SpanSet) -> SpanSet {
  var needed = SpanSet()
  for run in present.runs_in(frames) { needed.add(run) }
  if @reserved is some(reserved) and reserved.overlap(frames) is some(part) { needed.add(part) }
  needed
}

// Which empty slots to give up. Those between frames are the likelier to be needed.
pub type Trim = ends | everywhere

// Frees empty slots. No frame moves.
pub fn Layout.trim(edit self, edit store: Store, present: SpanSet, trim: Trim) {
  for band in @bands.take() {
    var kept = @needed_in(band.frames, present)
    if trim is :ends and kept.hull() is some(hull) { kept.add(hull) }
    for gap in kept.gaps_in(band.frames) { store.release(band.space_of(gap, @slot_size)) }
    for frames in kept.runs {
      @bands.push(Band { frames, start: band.space_of(frames, @slot_size).start })
    }
  }
}

// Returns the positions of the bands that are within reach of these frames.
fn Layout.bands_near(self, frames: Span) -> (Int, Int) {
  from = @bands.partition_point(band => band.frames.end + reach < frames.start)
  to = @bands.partition_point(band => band.frames.start <= frames.end + reach)
  (from, to)
}

// The position of the first band that's wholly after a frame.
fn Layout.position_after(self, frame: Int) -> Int {
  @bands.partition_point(band => band.frames.start <= frame)
}

fn Layout.take_band(self, edit store: Store, frames: Span) -> Band? {
  space = try store.take_low(try frames.size().checked_mul(@slot_size))
  Band { frames, start: space.start }
}

// Adds a band for frames that have no slots yet.
fn Layout.add_band(edit self, edit store: Store, frames: Span) -> Bool {
  band = @take_band(edit store, frames) else return false
  @bands.insert(@position_after(frames.start), band)
  true
}

// Lengthens a band in place as far as a frame, if the space is free. No band may lie between them.
fn Layout.stretch(edit self, edit store: Store, index: Int, frame: Int) -> Bool {
  band = @bands[index]
  frames = band.frames.hull(single(frame))
  added = (frames.size() - band.frames.size()).checked_mul(@slot_size) else return false
  if added > store.free_bytes { return false }

  space = band.space_of(band.frames, @slot_size)
  start = if frame < band.frames.start { space.start - added } else { space.end }
  if start < 0 or not store.try_take(Span { start, end: start + added }) { return false }
  @bands[index] = Band { frames, start: min(start, band.start) }
  @join_with_next(index)
  if index > 0 { @join_with_next(index - 1) }
  true
}

// Makes two bands one, if the second carries on just where the first ends.
fn Layout.join_with_next(edit self, index: Int) {
  band = @bands[index]
  next = @bands.get(index + 1) else return
  if band.frames.end == next.frames.start
      and band.space_of(band.frames, @slot_size).end == next.start {
    @bands[index].frames = band.frames.hull(next.frames)
    @bands.remove(index + 1)
  }
}

// Moves the bands near a frame into one new band that has a slot for it.
//
// The new band has spare slots in proportion to its length, mostly on the side where it's growing.
// Without them, the whole sequence could move again for every frame.
fn Layout.gather(edit self, edit store: Store, frame: Int, present: SpanSet, limit: Int) -> Bool {
  needed = @cover(single(frame), present)
  is_rising = frame - needed.start >= needed.size() / 2
  for share in [1, 4, 16] {
    ahead = needed.size().ceil_div(share)
    behind = ahead / 4
    roomy = Span {
      start: max(0, needed.start - if is_rising { behind } else { ahead }),
      end: min(limit, needed.end + if is_rising { ahead } else { behind }),
    }

    band = @take_band(edit store, @cover(roomy, present)) else continue
    @move_into(edit store, band, roomy, present)
    return true
  }

  false
}

// Widens a span to take in the needed frames of every band that's within its reach.
fn Layout.cover(self, frames: Span, present: SpanSet) -> Span {
  (from, to) = @bands_near(frames)
  var covered = frames
  for band in @bands[from..to] {
    if @needed_in(band.frames, present).hull() is some(needed) { covered = covered.hull(needed) }
  }

  covered
}

// Replaces the bands near a span with a new one, which has slots for all of their needed frames.
fn Layout.move_into(edit self, edit store: Store, target: Band, near: Span, present: SpanSet) {
  (from, to) = @bands_near(near)
  for band in @bands[from..to] {
    for run in present.runs_in(band.frames) {
      for frame in run.start..run.end {
        source = band.space_of(single(frame), @slot_size)
        destination = target.space_of(single(frame), @slot_size)
        slots.move(edit store.disk, source, destination, frame)
      }
    }

    store.release(band.space_of(band.frames, @slot_size))
  }

  @bands.replace_range(from, to, [target])
}

// Finds a slot on a disk that's too crowded to keep the sequence in one piece. Each further band
// costs a seek in playback, so it stretches a neighbor if it can, or else adds a long band.
fn Layout.squeeze_in(edit self, edit store: Store, frame: Int, limit: Int) -> Bool {
  (from, to) = @bands_near(single(frame))
  next = @position_after(frame)
  if from < next and @stretch(edit store, next - 1, frame) { return true }
  if next < to and @stretch(edit store, next, frame) { return true }

  low = @bands.get(next - 1)?.frames.end else 0
  high = @bands.get(next)?.frames.start else limit
  var count = reach
  while count > 0 {
    start = frame - frame % count
    if @add_band(edit store, Span { start: max(low, start), end: min(high, start + count) }) {
      return true
    }

    count /= 2
  }

  false
}
