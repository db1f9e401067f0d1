// A disk in memory, with one head whose movements are counted.

import ./spans { Span }

// Memory is only used for the pages that have been written, so a disk can be far larger than it.
pub const page_size = 16 << 10

// What a disk has done since it was made, or since its counts were reset.
pub data Activity {
  // The reads and writes that didn't begin where the head already was.
  seeks: Int = 0,
  bytes_read: Int = 0,
  bytes_written: Int = 0,

  // Unused bytes that the head passed over in order to avoid a seek. They take as long as a read.
  bytes_passed: Int = 0,
}

pub type SimulatedDisk {
  pub readonly size: Size,
  pub readonly activity: Activity = Activity {},
  head: Int = 0,
  pages: Map<Int, List<u8>> = Map(),
}

// Every byte of a new disk is zero.
pub fn SimulatedDisk.new(size: Size) -> SimulatedDisk { SimulatedDisk { size } }

pub fn SimulatedDisk.reset_activity(edit self) { @activity = Activity {} }

// Appends `count` bytes of the disk to `out`.
pub fn SimulatedDisk.read(edit self, at: Int, count: Int, edit out: List<u8>) {
  require 0 <= at <= @size, 0 <= count <= @size - at

  @travel(at, count)
  @activity.bytes_read += count
  out.reserve(count)
  var done = 0
  while done < count {
    offset = (at + done) % page_size
    size = min(count - done, page_size - offset)
    match @pages.get((at + done) / page_size) {
      some(page) => out.extend(page[offset..offset + size])
      none => out.grow_by(size, 0)
    }

    done += size
  }
}

pub fn SimulatedDisk.write(edit self, at: Int, bytes: [u8]) {
  require 0 <= at <= @size, bytes.size <= @size - at

  @travel(at, bytes.size)
  @activity.bytes_written += bytes.size
  var done = 0
  while done < bytes.size {
    number = (at + done) / page_size
    offset = (at + done) % page_size
    part = bytes[done..min(bytes.size, done + page_size - offset)]
    if part.size == page_size and not @pages.has(number) {
      @pages[number] = copy part
    } else {
      edit page = @pages.get_or_insert_by(number, () => List.filled(page_size, u8(0)))
      page[offset..offset + part.size].copy_from(part)
    }

    done += part.size
  }
}

// Lets the head run on to a later address without seeking.
internal fn SimulatedDisk.pass_to(edit self, at: Int) {
  require @head <= at <= @size

  @activity.bytes_passed += at - @head
  @head = at
}

// Says that these bytes are no longer needed, as TRIM does. The whole pages among them give their
// memory back, and read as zeros.
internal fn SimulatedDisk.discard(edit self, span: Span) {
  from = span.start.ceil_div(page_size)
  to = span.end / page_size
  if to - from > @pages.size {
    @pages.retain((number, _) => not from <= number < to)
  } else {
    for number in from..to { @pages.swap_remove(number) }
  }
}

fn SimulatedDisk.travel(edit self, at: Int, count: Int) {
  if count == 0 { return }
  if at != @head { @activity.seeks += 1 }
  @head = at + count
}
