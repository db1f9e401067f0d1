// The form that a directory has on the disk.
//
// Each number is a LEB128 varint. A text or a list is its length and then its items. A span of
// frames is its distance from the end of the span before it in its list, and then its size.
//
//   directory  subdirectories' names, ordinary files, sequences
//   file       name, first sector, size
//   sequence   prefix, digits, suffix, sectors in a slot, spans present, spans reserved (one at
//              most), spans of the bands, and then each band's first sector
//
// If a sequence's slots differ in size, it has 0 for the sectors in a slot, and each band has its
// own number after its first sector.
//
// Declared shots come first, even those without frames. Each has 18 added to its digits, and after
// its suffix it has its first frame, the distance to its last, and its step. Its spans are of
// indexes, apart from the one that's reserved.

import cursor { Cursor }
import leb128

import ./chains { Chain }
import ./declarations { Declaration, Declarations }
import ./directory { Directory, directory_stays, files_are_held }
import ./layout { Band, Layout, SlotSize }
import ./names { Digits, Pattern, max_digits }
import ./path_rules
import ./sequence { Sequence }
import ./spans { Span, SpanSet }
import ./store { Store, sector_size }

pub fn put_directory(edit out: List<u8>, source: Directory) {
  put_number(edit out, source.subdirectories.size)
  for name in source.subdirectories { cursor.put_length_prefixed(edit out, name) }

  put_number(edit out, source.files.size)
  for name, chain in source.files {
    cursor.put_length_prefixed(edit out, name)
    put_number(edit out, chain.start / sector_size)
    put_number(edit out, chain.size)
  }

  shots = source.shots()
  put_number(edit out, shots.size)
  for shot in shots {
    put_pattern(edit out, shot.pattern, source.declared.shots.get(shot.pattern))
    put_sequence(edit out, shot.sequence, source.reservations.get(shot.pattern))
  }
}

fn put_pattern(edit out: List<u8>, pattern: Pattern, declaration: Declaration?) {
  cursor.put_length_prefixed(edit out, pattern.prefix)
  put_number(edit out, pattern.digits + if declaration is none { 0 } else { max_digits })
  cursor.put_length_prefixed(edit out, pattern.suffix)
  if declaration is some(shot) {
    for n in [shot.first, shot.last - shot.first, shot.step] { put_number(edit out, n) }
  }
}

fn put_sequence(edit out: List<u8>, source: Sequence, reserved: Span?) {
  slot_size = source.slot_size()
  is_even = source.layout.is_even()
  put_number(edit out, if is_even { slot_size / sector_size } else { 0 })
  put_spans(edit out, source.frames.runs)
  put_spans(edit out, if reserved is some(frames) { [frames] } else { [] })
  put_spans(edit out, source.layout.bands.map(band => band.frames))
  for band in source.layout.bands {
    put_number(edit out, band.start / sector_size)
    if not is_even { put_number(edit out, band.slot_size / sector_size) }
  }
}

fn put_spans(edit out: List<u8>, list: [Span]) {
  put_number(edit out, list.size)
  var end = 0
  for span in list {
    put_number(edit out, span.start - end)
    put_number(edit out, span.size())
    end = span.end
  }
}

fn put_number(edit out: List<u8>, n: Int) { leb128.put(edit out, u64(n)) }

// Reads a directory, and takes the space that its files are in. Returns none if the record is one
// that no volume could have written, or claims space that isn't free.
pub fn get_directory(edit input: Cursor, edit store: Store) -> Directory? {
  claim if result is some(found) { found.spares_the_rest(store, Directory(), old store) }

  var subdirectories = Set<Text>()
  for _ in 0..try get_count(edit input) {
    name = try get_text(edit input)
    if not path_rules.is_valid_name(name) or subdirectories.has(name) { return none }
    subdirectories.add(name)
  }

  var found = Directory()
  for _ in 0..try get_count(edit input) {
    name = try get_text(edit input)
    if not path_rules.is_valid_name(name) or names.split(name) is not none { return none }
    start = try get_sectors(edit input, store)
    chain = Chain { start, size: try get_number(edit input, store.disk.size) }
    if not found.adopt_file(edit store, name, chain) { return none }
  }

  for _ in 0..try get_count(edit input) {
    invariant found.spares_the_rest(store, Directory(), old store)
      and found.subdirectories.is_empty()

    if not get_shot(edit input, edit store, edit found) { return none }
  }

  for name in subdirectories {
    if found.find_file(name) is not none { return none }
    found.add_subdirectory(name)
  }

  found
}

// Reads a sequence, and any declaration of it, into a directory. Returns false if it's unsound.
fn get_shot(edit input: Cursor, edit store: Store, edit found: Directory) -> Bool {
  proved require found.is_in(store) and found.subdirectories.is_empty()
  claim if result { found.spares_the_rest(store, old found, old store) }
  claim found.subdirectories.is_empty()

  (pattern, declaration) = get_pattern(edit input) else return false
  if declaration is some(shot) {
    if not found.adopt_declaration(store, pattern, shot) { return false }
  } else if found.declared.shots.has(pattern) {
    return false
  }

  spec earlier = store
  (sequence, reserved) =
    get_sequence(edit input, edit store, found.declared, pattern) else return false
  proof files_are_held(found, earlier)
  proof directory_stays(found, earlier, store)
  if reserved is some(frames) { found.adopt_reservation(store, pattern, frames) }
  if sequence.is_unused() {
    return declaration is not none and sequence.layout.bands.is_empty()
  }

  found.declared.name_all(pattern, sequence.frames)
    and found.adopt_sequence(store, pattern, sequence)
}

fn get_pattern(edit input: Cursor) -> (Pattern, Declaration?)? {
  claim if result is some((pattern, declaration)) {
    if declaration is some(shot) {
      shot.last < 10.power(pattern.digits)
    } else {
      pattern.is_proper()
    }
  }

  prefix = try get_text(edit input)
  marked = try get_number(edit input, 2 * max_digits)
  is_declared = marked > max_digits
  digits = try Digits.of(if is_declared { marked - max_digits } else { marked })
  pattern = Pattern { prefix, digits, suffix: try get_text(edit input) }

  // Otherwise the listing would have names that can't be opened.
  name = pattern.name_of(0)
  if not path_rules.is_valid_name(name) { return none }
  if not is_declared {
    return if names.split(name)?.pattern == pattern { (pattern, none) } else { none }
  }

  first = try get_number(edit input, pattern.frame_limit())
  last = first + try get_number(edit input, pattern.frame_limit())
  step = try get_number(edit input, Int.max_value())
  (pattern, some(try Declaration.of(pattern, first, last, step)))
}

// Also returns the range of frames that's reserved.
fn get_sequence(
  edit input: Cursor,
  edit store: Store,
  declared: Declarations,
  pattern: Pattern,
) -> (Sequence, Span?)? {
  claim if result is some((found, _)) { found.is_added_to(store, old store) }
  claim if result is some((found, _)) {
    every index: Int {
      if found.has(index) { index < declared.index_limit(pattern) }
    }
  }

  index_limit = declared.index_limit(pattern)
  common_size = SlotSize.of(try get_sectors(edit input, store))
  var frames = SpanSet()
  for run in try get_spans(edit input, index_limit) { frames.add(run) }
  reserved = try get_spans(edit input, pattern.frame_limit())
  pinned =
    reserved.map(span => declared.indexes_in(pattern, span)).filter(span => not span.is_empty())
  if reserved.size > 1 or (pinned.size == 1 and common_size is none) { return none }

  var bands = List<Band>()
  listed = try get_spans(edit input, index_limit)
  for done, span in listed {
    invariant bands.size == done and every at, band in bands { band.frames == listed[at] }

    start = try get_sectors(edit input, store)
    slot_size = common_size else try SlotSize.of(try get_sectors(edit input, store))
    bands.push(Band { frames: span, start, slot_size })
  }

  adopted = try Layout.adopt(edit store, bands, pinned.first(), frames)
  (try Sequence.adopt(edit store, index_limit, frames, adopted), reserved.first())
}

spec fn are_listed_in_order(list: [Span], limit: Int) -> Bool {
  (every span in list { span.start < span.end <= limit }) and every j in 0..list.size {
    every i in 0..j { list[i].end <= list[j].start }
  }
}

fn get_spans(edit input: Cursor, limit: Int) -> List<Span>? {
  claim if result is some(list) { are_listed_in_order(list, limit) }

  var list = List<Span>(), end = 0
  for _ in 0..try get_count(edit input) {
    invariant are_listed_in_order(list, limit) and every span in list { span.end <= end }

    start = end + try get_number(edit input, limit - end)
    end = start + try get_number(edit input, limit - start)
    if start == end { return none }
    list.push(Span { start, end })
  }

  list
}

fn get_text(edit input: Cursor) -> Text? {
  bytes = input.length_prefixed() catch _ { return none }
  copy try bytes.utf8()
}

// Each item takes at least a byte.
fn get_count(edit input: Cursor) -> Int? { get_number(edit input, input.remaining()) }

// Reads a number of sectors, and returns it in bytes.
fn get_sectors(edit input: Cursor, store: Store) -> Int? {
  sector_size * try get_number(edit input, store.disk.size / sector_size)
}

fn get_number(edit input: Cursor, largest: Int) -> Int? {
  n = try Int.of(input.varint() catch _ { return none })
  if n <= largest { n } else { none }
}
