// The frames that share a pattern: which of them are present, and where they are.

import ./layout { Layout, SlotSize, Trim }
import ./sizing { Totals }
import ./slots { Contents, Slot }
import ./spans { Span, SpanSet, are_fewest, holds, single }
import ./store { NoSpace, Store }

pub type Sequence {
  // Frame numbers are less than this.
  limit: Int,
  pub readonly frames: SpanSet = SpanSet(),
  pub readonly layout: Layout,
  pub readonly totals: Totals = Totals {},

  // Reviewing the slot size reads every frame's header, so reviews are spaced out.
  writes_until_review: Int = 0,
}

pub spec fn Sequence.has(self, frame: Int) -> Bool { holds(@frames.runs, frame) }

pub spec fn Sequence.has_frames_of(self, other: Sequence) -> Bool {
  every frame: Int { @has(frame) == other.has(frame) }
}

// The frame is present or reserved.
spec fn Sequence.expects(self, frame: Int) -> Bool {
  @has(frame) or (@layout.reserved is some(reserved) and reserved.has(frame))
}

// The frame isn't present, and it lies among those that are expected.
pub spec fn Sequence.lacks(self, frame: Int) -> Bool {
  not @has(frame)
    and (any earlier: Int { earlier <= frame and @expects(earlier) })
    and any later: Int { later >= frame and @expects(later) }
}

pub fn Sequence.new(limit: Int, slot_size: SlotSize) -> Sequence {
  Sequence { limit, layout: Layout(slot_size) }
}

// Takes up a sequence that was found on a disk. It reads each frame's header, to check it and to
// take the space of frames that are stored elsewhere. Returns none if any is unsound.
pub fn Sequence.adopt(
  edit store: Store,
  limit: Int,
  take frames: SpanSet,
  take layout: Layout,
) -> Sequence? {
  claim if result is some(adopted) { adopted.frames == frames }

  var totals = Totals {}
  for run in frames.runs {
    for frame in run.start..run.end {
      contents = try slots.try_contents_of(edit store.disk, try layout.slot(frame), frame)
      if contents is :elsewhere(chain) and not chain.adopt(edit store) { return none }
      totals.count(contents, 1)
    }
  }

  adopted = Sequence { limit, frames, layout, totals }
  if adopted.is_unused() { none } else { adopted }
}

// Adds or replaces a frame. If it fails, nothing has changed.
pub fn Sequence.write(edit self, edit store: Store, frame: Int, bytes: [u8]) fails NoSpace {
  claim every n: Int { @has(n) == ((old self).has(n) or (succeeds and n == frame)) }

  @put(edit store, frame, bytes)
  if @writes_until_review > 0 {
    @writes_until_review -= 1
  } else if @layout.reserved is none and sizing.fits_badly(@totals, @layout.slot_size) {
    @review_slot_size(edit store)
  }
}

fn Sequence.put(edit self, edit store: Store, frame: Int, bytes: [u8]) fails NoSpace {
  claim every n: Int { @has(n) == ((old self).has(n) or (succeeds and n == frame)) }

  contents = slots.prepare(edit store, @layout.slot_size, bytes)
  slot = @layout.make_slot(edit store, frame, @frames, @limit) catch error {
    contents.release(edit store)
    fail error
  }

  if @frames.has(frame) { @forget_contents(edit store, frame) }
  slots.fill(edit store.disk, slot, frame, contents, bytes)
  @frames.add(single(frame))
  @totals.count(contents, 1)
}

// Removes a frame that's present. Its slot stays, ready for the frame to be rendered again.
pub fn Sequence.remove(edit self, edit store: Store, frame: Int) {
  claim every n: Int { @has(n) == ((old self).has(n) and n != frame) }

  @forget_contents(edit store, frame)
  @frames.remove(single(frame))
}

// Returns a part of a frame that's present.
pub fn Sequence.read(self, edit store: Store, frame: Int, wanted: Span) -> List<u8> {
  var found = List<Span>()
  slot = @slot(frame)
  slots.scan(edit store, slot, frame, wanted, edit found)
  if wanted.start == 0 { store.disk.fetch_frame(slot, found) } else { store.disk.fetch(found) }
}

// Scans a part of a frame that's present, and appends where it is to `found`.
fn Sequence.scan(self, edit store: Store, frame: Int, wanted: Span, edit found: List<Span>) {
  slots.scan(edit store, @slot(frame), frame, wanted, edit found)
}

// Calls `show` with each frame in turn, straight from the disk's memory.
pub fn Sequence.play<E>(self, edit store: Store, show: fn(Int, [u8]) fails E) fails E {
  var found = List<Span>()
  for run in @frames.runs {
    for frame in run.start..run.end {
      found.clear()
      @scan(edit store, frame, spans.everything, edit found)
      store.disk.lend(found, bytes => show(frame, bytes))
    }
  }
}

pub fn Sequence.contents(self, edit store: Store, frame: Int) -> Contents {
  slots.contents_of(edit store.disk, @slot(frame), frame)
}

pub fn Sequence.slot(self, frame: Int) -> Slot {
  require @frames.has(frame)

  @layout.slot(frame) else panic("a frame that's present has a slot")
}

// Whether it has no frames and awaits none, so that its record can go.
pub fn Sequence.is_unused(self) -> Bool { @frames.is_empty() and @layout.reserved is none }

// The gaps between the first frame and the last, where a reserved frame counts as either.
pub fn Sequence.missing(self) -> List<Span> {
  claim are_fewest(result) and every frame: Int { holds(result, frame) == @lacks(frame) }

  var extent = @frames.hull() else @layout.reserved else return []
  if @layout.reserved is some(reserved) { extent = extent.hull(reserved) }
  prove @expects(extent.start) and @expects(extent.end - 1)
  @frames.gaps_in(extent)
}

// The bytes that trimming all of the empty slots would free.
pub fn Sequence.spare_bytes(self) -> Int { @layout.spare_slots(@frames) * @layout.slot_size }

pub fn Sequence.trim(edit self, edit store: Store, trim: Trim) {
  @layout.trim(edit store, @frames, trim)
}

// Lays the frames out afresh, in slots that suit them. If it fails, nothing has changed.
pub fn Sequence.repack(edit self, edit store: Store) fails NoSpace {
  slot_size = if @layout.reserved is none { @best_slot_size(edit store) } else { @layout.slot_size }
  @rebuild(edit store, slot_size, @layout.reserved)
}

// Lays the frames out afresh, with these slots set aside. If it fails, nothing has changed.
pub fn Sequence.reserve(edit self, edit store: Store, frames: Span, slot_size: SlotSize)
    fails NoSpace {
  @rebuild(edit store, slot_size, frames)
}

pub fn Sequence.unreserve(edit self) { @layout.unreserve() }

fn Sequence.best_slot_size(self, edit store: Store) -> SlotSize {
  var sizes = List<Size>()
  for run in @frames.runs {
    for frame in run.start..run.end { sizes.push(@contents(edit store, frame).size()) }
  }

  sizing.best_slot(sizes)
}

fn Sequence.review_slot_size(edit self, edit store: Store) {
  better = @best_slot_size(edit store)
  if sizing.is_worth_changing(@layout.slot_size, better) {
    // With no room for a second copy, the frames stay as they are until the next review.
    @rebuild(edit store, better, none) catch _ {}
  }

  @writes_until_review = @totals.frames / 8
}

// The old slots are only freed once every frame has been copied, so a failure loses nothing.
fn Sequence.rebuild(edit self, edit store: Store, slot_size: SlotSize, reserved: Span?)
    fails NoSpace {
  claim @has_frames_of(old self)

  planned = Layout.plan(edit store, slot_size, @frames, reserved)
  var rebuilt = Sequence { limit: @limit, layout: planned }, found = List<Span>()
  for done, run in @frames.runs {
    invariant every n: Int { rebuilt.has(n) == holds(@frames.runs[..done], n) }

    for frame in run.start..run.end {
      invariant every n: Int {
        rebuilt.has(n) == (holds(@frames.runs[..done], n) or run.start <= n < frame)
      }

      found.clear()
      @scan(edit store, frame, spans.everything, edit found)
      bytes = store.disk.fetch(found)
      rebuilt.put(edit store, frame, bytes) catch error {
        rebuilt.release(edit store)
        fail error
      }
    }
  }

  @release(edit store)
  self = rebuilt
}

// Removes every frame, and frees all of the sequence's space.
pub fn Sequence.release(edit self, edit store: Store) {
  for run in @frames.runs {
    for frame in run.start..run.end { @contents(edit store, frame).release(edit store) }
  }

  @layout.release(edit store)
  @frames = SpanSet()
  @totals = Totals {}
}

fn Sequence.forget_contents(edit self, edit store: Store, frame: Int) {
  contents = @contents(edit store, frame)
  contents.release(edit store)
  store.disk.discard(@slot(frame))
  @totals.count(contents, -1)
}
