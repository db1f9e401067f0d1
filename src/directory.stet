// One directory. A file whose name has a counter is kept only as a frame of its sequence.

import ./chains { Chain }
import ./layout { SlotSize, Trim }
import ./names { FrameName, Pattern, is_ordinary }
import ./sequence { Sequence }
import ./sizing
import ./spans { Span, SpanSet, holds }
import ./store { NoSpace, Store }

pub type Directory {
  // A subdirectory is never folded into a sequence, even if its name is "sh010".
  pub readonly subdirectories: Set<Text> = Set(),
  pub readonly files: Map<Text, Chain> = Map(),
  pub readonly sequences: Map<Pattern, Sequence> = Map(),
}
  claim are_well_named(@files, @sequences)
  claim every name in @subdirectories { not is_among(@files, @sequences, name) }

// No name could be kept in two places, and every frame has a name.
pub spec fn are_well_named(files: Map<Text, Chain>, sequences: Map<Pattern, Sequence>) -> Bool {
  (every name, _ in files { is_ordinary(name) }) and every pattern, sequence in sequences {
    pattern.is_proper() and every frame: Int {
      if sequence.has(frame) { frame < 10.power(pattern.digits) }
    }
  }
}

spec fn is_among(files: Map<Text, Chain>, sequences: Map<Pattern, Sequence>, name: Str) -> Bool {
  files.has(name) or any pattern, sequence in sequences {
    pattern.frame_of(name) is some(frame) and sequence.has(frame)
  }
}

pub spec fn Directory.has_file(self, name: Str) -> Bool { is_among(@files, @sequences, name) }

pub spec fn Directory.has(self, name: Str) -> Bool { @subdirectories.has(name) or @has_file(name) }

// A frame is a file just when its sequence has it.
pub proof fn frames_are_files(directory: Directory, pattern: Pattern) {
  require pattern.is_proper()
  claim every name: Text {
    if pattern.frame_of(name) is some(frame) {
      directory.has_file(name)
        == (directory.sequences.get(pattern) is some(found) and found.has(frame))
    }
  }
}

// It has the same subdirectories, and the same files apart from this one.
pub spec fn Directory.differs_only_in(self, name: Str, before: Directory) -> Bool {
  identical(@subdirectories, before.subdirectories)
    and every other: Text { other == name or @has_file(other) == before.has_file(other) }
}

pub spec fn Directory.has_names_of(self, before: Directory) -> Bool {
  identical(@subdirectories, before.subdirectories)
    and every name: Text { @has_file(name) == before.has_file(name) }
}

pub fn Directory.new() -> Directory { Directory {} }

// Returns none if a subdirectory has the name of a file.
pub fn Directory.of(
  take subdirectories: Set<Text>,
  take files: Map<Text, Chain>,
  take sequences: Map<Pattern, Sequence>,
) -> Directory? {
  proved require are_well_named(files, sequences)

  var made = Directory { files, sequences }
  if subdirectories.any(name => made.find_file(name) is not none) { return none }
  made.subdirectories = subdirectories
  made
}

pub fn Directory.add_subdirectory(edit self, name: Str) {
  proved require not @has_file(name)

  @subdirectories.add(name)
}

pub fn Directory.remove_subdirectory(edit self, name: Str) { @subdirectories.swap_remove(name) }

// Up to this many patterns, it's quicker to try each one on a name than to split the name.
const few_patterns = 8

// `sequence` is a position in the directory's map, and is only good until a sequence is removed.
pub data FrameId { sequence: Int, frame: Int }

pub type File = ordinary(Chain) | frame(FrameId)

// Returns none unless a name belongs to a sequence that exists. The frame needn't be present.
pub fn Directory.find_frame(self, name: Str) -> FrameId? {
  claim match result {
    some(id) => 0 <= id.sequence < @sequences.size
      and @sequences.key_at(id.sequence).frame_of(name) == id.frame
    none => every pattern, _ in @sequences { pattern.frame_of(name) is none }
  }

  if @sequences.size > few_patterns {
    found = try names.split(name)
    return FrameId { sequence: try @sequences.position(found.pattern), frame: found.frame }
  }

  for sequence in 0..@sequences.size {
    if @sequences.key_at(sequence).frame_in(name) is some(frame) {
      return FrameId { sequence, frame }
    }
  }

  none
}

pub fn Directory.find_file(self, name: Str) -> File? {
  claim (result is not none) == @has_file(name)

  id = @find_frame(name) else return :ordinary(try @files.get(name))
  if @sequences.value_at(id.sequence).frames.has(id.frame) { :frame(id) } else { none }
}

pub fn Directory.is_empty(self) -> Bool {
  @subdirectories.is_empty() and @files.is_empty() and @sequences.is_empty()
}

// Every name in the directory, in the order of their bytes.
pub fn Directory.names(self) -> List<Text> {
  claim every name: Text {
    result.count_of(name) == if @has(name) { 1 } else { 0 }
  }

  claim result.is_sorted()

  var all = @subdirectories.keys() + @files.keys()
  for pattern, sequence in @sequences {
    invariant every name: Text {
      all.count_of(name)
        == if @subdirectories.has(name) or @files.has(name) or any done, each in @sequences {
          not _rest.has(done) and done.frame_of(name) is some(frame) and each.has(frame)
        } {
          1
        } else {
          0
        }
    }

    add_names(edit all, pattern, sequence.frames)
  }

  all.sort()
  all
}

fn add_names(edit all: List<Text>, pattern: Pattern, frames: SpanSet) {
  proved require every frame: Int {
    if holds(frames.runs, frame) { frame < 10.power(pattern.digits) }
  }

  claim every name: Text {
    all.count_of(name)
      == (old all).count_of(name)
        + if pattern.frame_of(name) is some(n) and holds(frames.runs, n) { 1 } else { 0 }
  }

  for done, run in frames.runs {
    invariant every name: Text {
      all.count_of(name)
        == (old all).count_of(name)
          + if pattern.frame_of(name) is some(n) and holds(frames.runs[..done], n) { 1 } else { 0 }
    }

    for frame in run.start..run.end {
      invariant every name: Text {
        all.count_of(name)
          == (old all).count_of(name)
            + if pattern.frame_of(name) is some(n)
                and (holds(frames.runs[..done], n) or run.start <= n < frame) {
                  1
                } else {
                  0
                }
      }

      prove holds(frames.runs, frame) and not holds(frames.runs[..done], frame)
      all.push(pattern.name_of(frame))
    }
  }
}

// Returns a part of a file that `find_file` found.
pub fn Directory.read(self, edit store: Store, file: File, wanted: Span) -> List<u8> {
  match file {
    :ordinary(chain) => chain.read(edit store, wanted)
    :frame(id) => @sequences.value_at(id.sequence).read(edit store, id.frame, wanted)
  }
}

pub fn Directory.size_of(self, edit store: Store, file: File) -> Size {
  match file {
    :ordinary(chain) => chain.size
    :frame(id) => @sequences.value_at(id.sequence).contents(edit store, id.frame).size()
  }
}

// Adds or replaces a file. If it fails, nothing has changed.
pub fn Directory.write(edit self, edit store: Store, name: Str, bytes: [u8]) fails NoSpace {
  proved require not @subdirectories.has(name)
  claim @differs_only_in(name, old self)
  claim @has_file(name) == (succeeds or (old self).has_file(name))

  if @find_frame(name) is some(id) {
    @sequences.value_at(id.sequence).write(edit store, id.frame, bytes)
  } else if names.split(name) is some(found) {
    @sequences[found.pattern] = start_sequence(edit store, found, bytes)
  } else {
    chain = chains.write(edit store, bytes)
    @link(edit store, name, chain)
  }
}

// Gives stored contents a name that has no counter, and frees any that had that name.
pub fn Directory.link(edit self, edit store: Store, name: Str, chain: Chain) {
  proved require is_ordinary(name) and not @subdirectories.has(name)
  claim @differs_only_in(name, old self) and @has_file(name)

  if @files.put(name, chain) is some(replaced) { replaced.release(edit store) }
}

// Forgets an ordinary file without freeing its contents.
pub fn Directory.unlink(edit self, name: Str) { @files.swap_remove(name) }

// Returns false if there's no such file.
pub fn Directory.remove_file(edit self, edit store: Store, name: Str) -> Bool {
  claim @differs_only_in(name, old self) and not @has_file(name)
  claim result == (old self).has_file(name)

  match @find_file(name) else return false {
    :ordinary(chain) => {
      chain.release(edit store)
      @unlink(name)
    }
    :frame(id) => {
      @sequences.value_at(id.sequence).remove(edit store, id.frame)
      @drop_if_unused(edit store, @sequences.key_at(id.sequence))
    }
  }

  true
}

// The sequence has to exist.
pub fn Directory.repack(edit self, edit store: Store, pattern: Pattern) fails NoSpace {
  claim @has_names_of(old self)

  @sequences[pattern].repack(edit store)
}

// Starts the sequence if it doesn't exist. If it fails, nothing has changed.
pub fn Directory.reserve(
  edit self,
  edit store: Store,
  pattern: Pattern,
  frames: Span,
  slot_size: SlotSize,
) fails NoSpace {
  proved require pattern.is_proper()
  claim @has_names_of(old self)

  edit reserving = @sequences.get_or_insert(pattern, Sequence(pattern.frame_limit(), slot_size))
  reserving.reserve(edit store, frames, slot_size) catch error {
    @drop_if_unused(edit store, pattern)
    fail error
  }
}

// The sequence has to exist.
pub fn Directory.unreserve(edit self, edit store: Store, pattern: Pattern) {
  claim @has_names_of(old self)

  @sequences[pattern].unreserve()
  @drop_if_unused(edit store, pattern)
}

fn Directory.drop_if_unused(edit self, edit store: Store, pattern: Pattern) {
  claim @has_names_of(old self)

  if @sequences[pattern].is_unused() {
    @sequences[pattern].release(edit store)
    @sequences.swap_remove(pattern)
  }
}

pub fn Directory.spare_bytes(self) -> Int {
  var total = 0
  for _, each in @sequences { total += each.spare_bytes() }
  total
}

pub fn Directory.trim(edit self, edit store: Store, trim: Trim) {
  claim @has_names_of(old self)

  for _, edit each in @sequences { each.trim(edit store, trim) }
}

fn start_sequence(edit store: Store, first: FrameName, bytes: [u8]) -> Sequence fails NoSpace {
  slot_size = sizing.first_slot(bytes.size, store.largest_gap())
  var started = Sequence(first.pattern.frame_limit(), slot_size)
  started.write(edit store, first.frame, bytes)
  started
}
