import ./disk { SimulatedDisk }
import ./store { sector_size }

fn directory_of(edit store: Store, file_names: [Text]) -> Directory {
  var directory = Directory()
  for name in file_names { directory.write(edit store, name, name) }
  directory
}

fn Directory.bytes_of(self, edit store: Store, name: Str) -> List<u8>? {
  @read(edit store, try @find_file(name), Span { start: 0, end: 1 << 20 })
}

test "names are folded by their padding, and listed as they were given" {
  given: List<Text> = ["a.0007.exr", "a.007.exr", "a.0999.exr", "a.1000.exr", "a.7.exr", "a.exr"]
  var store = Store(SimulatedDisk(1 << 20))
  directory = directory_of(edit store, given.reversed())
  expect directory.names() == given
  expect directory.sequences.size == 3 and directory.files.size == 1
  for name in given { expect directory.bytes_of(edit store, name) == name.bytes }
  expect directory.find_file("a.07.exr") is none and directory.find_file("a.0008.exr") is none
}

test "a sequence's record and space go with its last frame" {
  var store = Store(SimulatedDisk(1 << 20))
  all_free = store.free_bytes
  var directory = directory_of(edit store, ["a.1.exr", "a.5.exr", "notes", "notes"])
  expect not directory.remove_file(edit store, "a.3.exr")
  for name in ["a.1.exr", "a.5.exr", "notes"] { expect directory.remove_file(edit store, name) }
  expect directory.is_empty() and store.free_bytes == all_free
}

test "a numbered file can fill nearly the whole disk" {
  var store = Store(SimulatedDisk(100 * sector_size)), directory = Directory()
  bytes = List.filled(97 * sector_size, u8(1))
  directory.write(edit store, "backup1.tar", bytes)
  expect directory.bytes_of(edit store, "backup1.tar") == bytes
}

test "frames are found among few patterns and among many" {
  count = each(few_patterns, few_patterns + 1, 3 * few_patterns)
  var store = Store(SimulatedDisk(1 << 20)), directory = Directory()
  all = List.filled_by(2 * count, i => "pass{i % count}.{i / count}.exr")
  for name in all { directory.write(edit store, name, name) }
  expect directory.sequences.size == count
  for name in all {
    expect directory.bytes_of(edit store, name) == name.bytes
    expect directory.remove_file(edit store, name) and directory.find_file(name) is none
  }

  expect directory.is_empty()
}
