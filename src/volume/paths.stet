// Turns what a caller gives into a place in the volume, or into the Error that refuses it.
//
// A function that locates something only needs its directory to exist. One that finds something
// needs the thing itself.

part of frameseq

// A name in a directory that exists. `directory` is a position in the volume's map, and is only
// good until a directory is removed or renamed.
data Place { directory: Int, name: Str }

fn Volume.parent(self, at: Place) -> read Directory { @directories.value_at(at.directory) }

// Returns the key of a directory that exists.
fn Volume.find_directory(self, path: Str) -> Str fails Error {
  from path

  key = path_rules.directory_path(path) else fail Error { reason: :bad_path, path }
  if not @directories.has(key) { fail Error { reason: :not_found, path } }
  key
}

fn Volume.locate(self, path: Str) -> Place fails Error {
  from path

  at = path_rules.locate(path) else fail Error { reason: :bad_path, path }
  directory = @directories.position(at.directory) else fail Error { reason: :not_found, path }
  Place { directory, name: at.name }
}

// Returns a place where there may be a file, which is one that has no subdirectory.
fn Volume.locate_file(self, path: Str) -> Place fails Error {
  from path

  at = @locate(path)
  if @parent(at).subdirectories.has(at.name) { fail Error { reason: :is_a_directory, path } }
  at
}

fn Volume.find_file(self, path: Str) -> (Place, File) fails Error {
  from path
  claim succeeds == (@contents(path) is not none)
  claim if succeeds {
    @is_place_of(result.0, path) and @parent(result.0).is_named(result.1, result.0.name)
  }

  proof if path_rules.locate(path) is some(at) { listed_files_have_contents(self, at.directory) }
  at = @locate_file(path)
  file = @parent(at).find_file(at.name) else fail Error { reason: :not_found, path }
  (at, file)
}

// Returns a place where there may be a sequence.
fn Volume.locate_sequence(self, path: Str) -> (Place, Pattern) fails Error {
  from path

  at = @locate(path)
  home = @parent(at).declared.home_of(at.name) else fail Error { reason: :not_a_frame, path }
  (at, home.pattern)
}

// Reads a path whose name has # marks in place of a counter.
fn Volume.locate_pattern(self, path: Str) -> (Place, Pattern) fails Error {
  from path

  named = path_rules.locate(path) else fail Error { reason: :bad_path, path }
  pattern = names.parse_pattern(named.name) else fail Error { reason: :bad_path, path }
  (@locate(path), pattern)
}

// Finds a sequence that has frames, or is reserved or declared.
fn Volume.shot_in(self, at: Place, path: Str) -> Shot fails Error {
  from self

  if @parent(at).find_shot(at.name) is some(shot) { return shot }
  fail Error { reason: if names.split(at.name) is none { :not_a_frame } else { :not_found }, path }
}

fn Volume.find_sequence(self, path: Str) -> (Place, Pattern) fails Error {
  from path

  at = @locate(path)
  (at, @shot_in(at, path).pattern)
}

fn frames_between(path: Str, pattern: Pattern, first: Int, last: Int) -> Span fails Error {
  if not 0 <= first <= last < pattern.frame_limit() { fail Error { reason: :bad_range, path } }
  Span { start: first, end: last + 1 }
}
