import ./disk { SimulatedDisk }

fn record_of(source: Directory) -> List<u8> {
  var out = List<u8>()
  put_directory(edit out, source)
  out
}

// Reads a record as a mount would, with nothing known of the disk's space.
fn read_back(record: [u8], written: Store) -> (Directory, Store)? {
  var fresh = Store(written.disk), input = cursor.new(record)
  found = try get_directory(edit input, edit fresh)
  (found, fresh)
}

test "the record of a sequence, worked by hand" {
  var written = Store(SimulatedDisk(1 << 20)), shot = Directory()
  for name in ["a.05.x", "a.06.x", "a.09.x"] { shot.write(edit written, name, "pixels") }
  pattern: List<u8> = [2, 'a', '.', 2, 2, '.', 'x']
  expect record_of(shot) == [0, 0, 1] + pattern + [1, 2, 5, 2, 2, 1, 0, 1, 5, 5, 1]
}

fn Directory.declare(edit self, name: Str, first: Int, last: Int, step: Int) {
  pattern = names.parse_pattern(name) else panic("the test's pattern is sound")
  expect @adopt_declaration(Store(SimulatedDisk(512)), pattern, Declaration { first, last, step })
}

test "the record of a shot on twos, worked by hand" {
  var written = Store(SimulatedDisk(1 << 20)), shot = Directory()
  shot.declare("a.##.x", 5, 20, 2)
  declared: List<u8> = [0, 0, 1, 2, 'a', '.', 20, 2, '.', 'x', 5, 15, 2]
  expect record_of(shot) == declared + [0, 0, 0, 0]

  for name in ["a.05.x", "a.07.x", "a.09.x"] { shot.write(edit written, name, "pixels") }
  expect record_of(shot) == declared + [1, 1, 2, 3, 0, 1, 2, 3, 1]
}

fn sample(edit written: Store) -> Directory {
  var shot = Directory()
  shot.add_subdirectory("a.07.x")
  shot.declare("d#e2", 1, 7, 2)
  shot.declare("n.s#", 1, 2, 1)
  for name in ["a.05.x", "a.06.x", "a.09.x", "notes", "b.900", "b.100", "d3e2", "d4e2", "d3e3"] {
    shot.write(edit written, name, name)
  }

  shot.write(edit written, "a.06.x", List.filled(600, u8(1)))
  shot.reserve(edit written, Pattern { prefix: "d", digits: 1, suffix: "e2" }, spans.single(5), 512)
  shot.reserve(edit written, Pattern { prefix: "c", digits: 1, suffix: "" }, spans.single(3), 1024)
  shot
}

test "a record reads back, and accounts for the same space" {
  var written = Store(SimulatedDisk(32 * sector_size))
  shot = sample(edit written)
  (found, fresh) = read_back(record_of(shot), written) else panic("the record was refused")
  expect record_of(found) == record_of(shot) and fresh.free.runs == written.free.runs
  for pattern, each in shot.sequences { expect found.sequences[pattern].totals == each.totals }
}

// Each is a part of a record that's sound by itself, and takes no space or takes its own.
const empty_file: List<u8> = [1, 'f', 0, 0]

fn reserved_sequence(sector: u8) -> List<u8> { [1, 'a', 1, 0, 1, 0, 1, 0, 1, 1, 0, 1, sector] }

test "a record that repeats a name, or has a sequence with nothing in it, is refused" {
  blank = Store(SimulatedDisk(32 * sector_size))
  expect read_back([0, 1] + empty_file + [1] + reserved_sequence(1), blank) is not none

  expect read_back([0, 2] + empty_file + empty_file + [0], blank) is none
  expect read_back([1, 1, 'f', 1] + empty_file + [0], blank) is none
  expect read_back([0, 0, 2] + reserved_sequence(1) + reserved_sequence(2), blank) is none
  expect read_back([0, 0, 1, 1, 'a', 1, 0, 1, 0, 0, 0], blank) is none
}

fn declaration(prefix: Str, suffix: Str) -> List<u8> {
  concat([[u8(prefix.size)], prefix, [19, u8(suffix.size)], suffix, [1, 1, 1, 0, 0, 0, 0]])
}

test "a record that would give a name two homes is refused" {
  blank = Store(SimulatedDisk(32 * sector_size))
  (one, other) = (declaration("a", "_1"), declaration("a1_", ""))
  expect read_back([0, 0, 2] + one + declaration("b1_", ""), blank) is not none

  expect read_back([0, 0, 2] + one + other, blank) is none
  expect read_back([0, 0, 2] + one + one, blank) is none
  expect read_back([0, 0, 2] + declaration("a", "") + reserved_sequence(1), blank) is none
  expect read_back([0, 1, 4, 'f', '.', 'r', '1', 0, 0, 1] + declaration("f.r", ""), blank) is none
}

test "a record can give each band a size of slot, unless it's reserved" {
  var written = Store(SimulatedDisk(32 * sector_size))
  written.disk.write(sector_size, [5])
  written.disk.write(2 * sector_size, [6])
  (start, bands) = ([u8(0), 0, 1, 1, 'a', 1, 0, 0, 1, 5, 2], [u8(2), 5, 1, 0, 1, 1, 1, 2, 3])
  record = concat([start, [0], bands])
  (found, fresh) = read_back(record, written) else panic("the record was refused")
  expect record_of(found) == record and fresh.free_bytes == 27 * sector_size
  expect read_back(concat([start, [1, 5, 2], bands]), written) is none
}

test "a record with any byte changed is refused, or gives a directory that works" {
  var written = Store(SimulatedDisk(32 * sector_size))
  record = record_of(sample(edit written))
  for at in 0..record.size {
    expect read_back(record[..at], written) is none
    for byte in [0, 1, 2, 3, 7, '7', '/', 0x7f, 0xff, record[at] +% 1, record[at] -% 1] {
      var damaged = copy record
      damaged[at] = byte
      (found, fresh) = read_back(damaged, written) else continue
      expect_every_name_works(found, fresh)
    }
  }
}

fn expect_every_name_works(take found: Directory, take fresh: Store) {
  listed = found.names()
  expect Set.of(listed).size == listed.size
  for name in listed {
    if found.subdirectories.has(name) { continue }
    file = found.find_file(name) else panic("a listed name can't be found")
    out = found.read(edit fresh, file, spans.everything)
    expect found.remove_file(edit fresh, name)
  }

  for pattern in found.sequences.keys() { found.unreserve(edit fresh, pattern) }
  expect fresh.free_bytes == 31 * sector_size
}
