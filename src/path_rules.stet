// A path is names with / between them. It starts at the root, whether or not it begins with a /.

// `directory` has no / at either end, and is empty for the root.
pub data Location { directory: Str, name: Str }

pub fn is_valid_name(name: Str) -> Bool {
  not name.is_empty() and name != "." and name != ".." and not name.has('/') and not name.has(0)
}

// Returns none for the root, and for a path with an invalid name in it.
pub fn locate(path: Str) -> Location? {
  // Nothing but a leading / is dropped, so no other two paths name the same file.
  claim if result is some(at) { joined(at.directory, at.name) == path.trim_prefix("/").bytes }

  inner = path.trim_prefix("/")
  if inner.has(0) { return none }

  var start = 0
  loop {
    invariant start == 0 or (2 <= start <= inner.size and inner[start - 1] == '/')

    end = start + inner[start..].find_or_end('/')
    name = inner[start..end]
    if name.size <= 2 and not is_valid_name(name) { return none }
    if end == inner.size {
      return Location { directory: inner[..max(0, start - 1)], name }
    }

    start = end + 1
  }
}

// Returns a directory's path as a Location has it. This one may end with a /.
pub fn directory_path(path: Str) -> Str? {
  claim if result is some(key) { key == path.trim_suffix("/").trim_prefix("/") }

  if path == "" or path == "/" { return "" }
  trimmed = path.trim_suffix("/")
  if locate(trimmed) is none { none } else { trimmed.trim_prefix("/") }
}

// Whether a path is a directory's own, or is somewhere below it. The directory isn't the root.
pub fn is_within(path: Str, directory: Str) -> Bool {
  claim result == (path == directory or (directory.bytes + ['/']).is_prefix_of(path))

  path.strip_prefix(directory) is some(rest) and (rest.is_empty() or rest[0] == '/')
}

pub fn join(directory: Str, name: Str) -> Text {
  if directory.is_empty() { name } else { "{directory}/{name}" }
}

spec fn joined(directory: [u8], name: [u8]) -> [u8] {
  if directory.is_empty() { name } else { directory + ['/'] + name }
}
