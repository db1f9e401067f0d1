// A path is names with / between them. It starts at the root, whether or not it begins with a /.

// `directory` has no / at either end, and is empty for the root.
pub data Location { directory: Str, name: Str }

pub fn is_valid_name(name: Str) -> Bool {
  not name.is_empty() and name != "." and name != ".." and not name.has('/') and not name.has(0)
}

// Returns none for the root, and for a path with an invalid name in it.
pub fn locate(path: Str) -> Location? {
  inner = path.trim_prefix("/")
  if not inner.split('/').all(is_valid_name) { return none }
  match inner.cut_last('/') {
    (directory, some(name)) => Location { directory, name }
    (name, none) => Location { directory: "", name }
  }
}

// Returns a directory's path as a Location has it. This one may end with a /.
pub fn directory_path(path: Str) -> Str? {
  if path == "" or path == "/" { return "" }
  trimmed = path.trim_suffix("/")
  if locate(trimmed) is none { none } else { trimmed.trim_prefix("/") }
}

// Whether a path is a directory's own, or is somewhere below it. The directory isn't the root.
pub fn is_within(path: Str, directory: Str) -> Bool {
  path.strip_prefix(directory) is some(rest) and (rest.is_empty() or rest[0] == '/')
}

pub fn join(directory: Str, name: Str) -> Text {
  if directory.is_empty() { name } else { "{directory}/{name}" }
}
