// The frames that share a pattern: which of them are present, and where they are.

import ./layout { Layout, SlotSize, Trim }
import ./slots { Contents, Slot }
import ./spans { Span, SpanSet, single }
import ./store { NoSpace, Store }

pub type Sequence {
  // Frame numbers are less than this.
  limit: Int,
  pub readonly frames: SpanSet = SpanSet(),
  pub readonly layout: Layout,
  pub readonly totals: Totals = Totals {},
}

// What would otherwise have to be added up from the header of every slot.
pub data Totals { frames: Int = 0, bytes: Int = 0, elsewhere: Int = 0 }

// `sign` is 1 for a frame that comes, and -1 for one that goes.
fn Totals.count(edit self, contents: Contents, sign: Int) {
  @frames += sign
  @bytes += sign * contents.size()
  if contents is :elsewhere(_) { @elsewhere += sign }
}

pub fn Sequence.new(limit: Int, slot_size: SlotSize) -> Sequence {
  Sequence { limit, layout: Layout(slot_size) }
}

// Compressed frames vary in size, so a slot has room for one that's a quarter larger.
pub fn roomy_slot(frame_size: Int) -> SlotSize { slots.size_for(frame_size + frame_size / 4) }

// Adds or replaces a frame. If it fails, nothing has changed.
pub fn Sequence.write(edit self, edit store: Store, frame: Int, bytes: [u8]) fails NoSpace {
  contents = slots.prepare(edit store, @layout.slot_size, bytes)
  slot = @layout.make_slot(edit store, frame, @frames, @limit) catch error {
    contents.release(edit store)
    fail error
  }

  if @frames.has(frame) { @forget_contents(edit store, frame) }
  slots.fill(edit store.disk, slot, frame, contents, bytes)
  @frames.add(single(frame))
  @totals.count(contents, 1)
}

// Removes a frame that's present. Its slot stays, ready for the frame to be rendered again.
pub fn Sequence.remove(edit self, edit store: Store, frame: Int) {
  @forget_contents(edit store, frame)
  @frames.remove(single(frame))
}

// Appends a part of a frame that's present to `out`.
pub fn Sequence.read(self, edit store: Store, frame: Int, wanted: Span, edit out: List<u8>) {
  slots.read(edit store, @slot(frame), frame, wanted, edit out)
}

pub fn Sequence.contents(self, edit store: Store, frame: Int) -> Contents {
  slots.contents_of(edit store.disk, @slot(frame), frame)
}

pub fn Sequence.slot(self, frame: Int) -> Slot {
  require @frames.has(frame)

  @layout.slot(frame) else panic("a frame that's present has a slot")
}

// The gaps between the first frame and the last.
pub fn Sequence.missing(self) -> List<Span> { @frames.gaps_in(@frames.hull() else return []) }

// The bytes that trimming all of the empty slots would free.
pub fn Sequence.spare_bytes(self) -> Int {
  (@layout.slot_count() - @totals.frames) * @layout.slot_size
}

pub fn Sequence.trim(edit self, edit store: Store, trim: Trim) {
  @layout.trim(edit store, @frames, trim)
}

// Removes every frame, and frees all of the sequence's space.
pub fn Sequence.release(edit self, edit store: Store) {
  for run in @frames.runs {
    for frame in run.start..run.end { @contents(edit store, frame).release(edit store) }
  }

  @layout.release(edit store)
  @frames = SpanSet()
  @totals = Totals {}
}

fn Sequence.forget_contents(edit self, edit store: Store, frame: Int) {
  contents = @contents(edit store, frame)
  contents.release(edit store)
  @totals.count(contents, -1)
}
