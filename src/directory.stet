// One directory. A file whose name has a counter is kept only as a frame of its sequence.

import ./chains { Chain }
import ./layout { SlotSize, Trim }
import ./names { FrameName, Pattern }
import ./sequence { Sequence }
import ./sizing
import ./spans { Span }
import ./store { NoSpace, Store }

pub type Directory {
  // A subdirectory is never folded into a sequence, even if its name is "sh010".
  pub subdirectories: Set<Text> = Set(),
  pub readonly files: Map<Text, Chain> = Map(),
  pub readonly sequences: Map<Pattern, Sequence> = Map(),
}

pub fn Directory.new() -> Directory { Directory {} }

// Returns none if a subdirectory has the name of a file.
pub fn Directory.of(
  take subdirectories: Set<Text>,
  take files: Map<Text, Chain>,
  take sequences: Map<Pattern, Sequence>,
) -> Directory? {
  made = Directory { subdirectories, files, sequences }
  if made.subdirectories.any(name => made.find_file(name) is not none) { none } else { made }
}

// Up to this many patterns, it's quicker to try each one on a name than to split the name.
const few_patterns = 8

// `sequence` is a position in the directory's map, and is only good until a sequence is removed.
pub data FrameId { sequence: Int, frame: Int }

pub type File = ordinary(Chain) | frame(FrameId)

// Returns none unless a name belongs to a sequence that exists. The frame needn't be present.
pub fn Directory.find_frame(self, name: Str) -> FrameId? {
  if @sequences.size > few_patterns {
    found = try names.split(name)
    return FrameId { sequence: try @sequences.position(found.pattern), frame: found.frame }
  }

  for sequence in 0..@sequences.size {
    if @sequences.key_at(sequence).frame_in(name) is some(frame) {
      return FrameId { sequence, frame }
    }
  }

  none
}

pub fn Directory.find_file(self, name: Str) -> File? {
  id = @find_frame(name) else return :ordinary(try @files.get(name))
  if @sequences.value_at(id.sequence).frames.has(id.frame) { :frame(id) } else { none }
}

pub fn Directory.is_empty(self) -> Bool {
  @subdirectories.is_empty() and @files.is_empty() and @sequences.is_empty()
}

// Every name in the directory, in the order of their bytes.
pub fn Directory.names(self) -> List<Text> {
  var all = @subdirectories.keys() + @files.keys()
  for pattern, sequence in @sequences {
    for run in sequence.frames.runs {
      for frame in run.start..run.end { all.push(pattern.name_of(frame)) }
    }
  }

  all.sort()
  all
}

// Returns a part of a file that `find_file` found.
pub fn Directory.read(self, edit store: Store, file: File, wanted: Span) -> List<u8> {
  match file {
    :ordinary(chain) => chain.read(edit store, wanted)
    :frame(id) => @sequences.value_at(id.sequence).read(edit store, id.frame, wanted)
  }
}

pub fn Directory.size_of(self, edit store: Store, file: File) -> Size {
  match file {
    :ordinary(chain) => chain.size
    :frame(id) => @sequences.value_at(id.sequence).contents(edit store, id.frame).size()
  }
}

// Adds or replaces a file. If it fails, nothing has changed.
pub fn Directory.write(edit self, edit store: Store, name: Str, bytes: [u8]) fails NoSpace {
  if @find_frame(name) is some(id) {
    @sequences.value_at(id.sequence).write(edit store, id.frame, bytes)
  } else if names.split(name) is some(found) {
    @sequences[found.pattern] = start_sequence(edit store, found, bytes)
  } else {
    chain = chains.write(edit store, bytes)
    @link(edit store, name, chain)
  }
}

// Gives stored contents a name that has no counter, and frees any that had that name.
pub fn Directory.link(edit self, edit store: Store, name: Str, chain: Chain) {
  if @files.put(name, chain) is some(replaced) { replaced.release(edit store) }
}

// Forgets an ordinary file without freeing its contents.
pub fn Directory.unlink(edit self, name: Str) { @files.swap_remove(name) }

// Returns false if there's no such file.
pub fn Directory.remove_file(edit self, edit store: Store, name: Str) -> Bool {
  match @find_file(name) else return false {
    :ordinary(chain) => {
      chain.release(edit store)
      @unlink(name)
    }
    :frame(id) => {
      @sequences.value_at(id.sequence).remove(edit store, id.frame)
      @drop_if_unused(edit store, @sequences.key_at(id.sequence))
    }
  }

  true
}

// The sequence has to exist.
pub fn Directory.repack(edit self, edit store: Store, pattern: Pattern) fails NoSpace {
  @sequences[pattern].repack(edit store)
}

// Starts the sequence if it doesn't exist. If it fails, nothing has changed.
pub fn Directory.reserve(
  edit self,
  edit store: Store,
  pattern: Pattern,
  frames: Span,
  slot_size: SlotSize,
) fails NoSpace {
  edit reserving = @sequences.get_or_insert(pattern, Sequence(pattern.frame_limit(), slot_size))
  reserving.reserve(edit store, frames, slot_size) catch error {
    @drop_if_unused(edit store, pattern)
    fail error
  }
}

// The sequence has to exist.
pub fn Directory.unreserve(edit self, edit store: Store, pattern: Pattern) {
  @sequences[pattern].unreserve()
  @drop_if_unused(edit store, pattern)
}

fn Directory.drop_if_unused(edit self, edit store: Store, pattern: Pattern) {
  if @sequences[pattern].is_unused() {
    @sequences[pattern].release(edit store)
    @sequences.swap_remove(pattern)
  }
}

pub fn Directory.spare_bytes(self) -> Int {
  var total = 0
  for _, each in @sequences { total += each.spare_bytes() }
  total
}

pub fn Directory.trim(edit self, edit store: Store, trim: Trim) {
  for _, edit each in @sequences { each.trim(edit store, trim) }
}

fn start_sequence(edit store: Store, first: FrameName, bytes: [u8]) -> Sequence fails NoSpace {
  slot_size = sizing.first_slot(bytes.size, store.largest_gap())
  var started = Sequence(first.pattern.frame_limit(), slot_size)
  started.write(edit store, first.frame, bytes)
  started
}
