// One directory. A file whose name has a counter, or fits a declared pattern, is kept only as a
// frame of its sequence.

part proofs/directory

import ./chains { Chain, chain_stays, part_of }
import ./declarations { Declaration, Declarations, Home }
import ./layout { Layout, SlotSize, Trim, Zone }
import ./names { Pattern }
import ./numbering { Shift }
import ./relayout
import ./sequence { Sequence, sequence_stays }
import ./spans { Span, SpanSet, holds }
import ./store { NoSpace, Store }

pub type Reservation = Span where it.start < it.end

pub type Directory {
  // A subdirectory is never folded into a sequence, even if its name is "sh010".
  pub readonly subdirectories: Set<Text> = Set(),
  pub readonly files: Map<Text, Chain> = Map(),
  pub readonly sequences: Map<Pattern, Sequence> = Map(),

  // A declared shot only has a sequence while it has frames or slots.
  pub readonly declared: Declarations = Declarations(),

  // The frame numbers that are reserved of each shot, just as they were asked for. Its sequence
  // pins the slots of those that aren't extras, if there are any.
  pub readonly reservations: Map<Pattern, Reservation> = Map(),
}
  claim are_well_named(@declared, @files, @sequences)
  claim every name in @subdirectories { not is_among(@declared, @files, @sequences, name) }

// No name could be kept in two places, and every frame has a name.
spec fn are_well_named(
  declared: Declarations,
  files: Map<Text, Chain>,
  sequences: Map<Pattern, Sequence>,
) -> Bool {
  (every name, _ in files { declared.home(name) is none })
    and every pattern, sequence in sequences { is_well_indexed(declared, pattern, sequence) }
}

spec fn is_well_indexed(declared: Declarations, pattern: Pattern, sequence: Sequence) -> Bool {
  declared.allows(pattern) and every index: Int {
    if sequence.has(index) { declared.has_name_for(pattern, index) }
  }
}

spec fn is_among(
  declared: Declarations,
  files: Map<Text, Chain>,
  sequences: Map<Pattern, Sequence>,
  name: Str,
) -> Bool {
  files.has(name)
    or (declared.home(name) is some(home)
      and sequences.get(home.pattern) is some(sequence)
      and sequence.has(home.index))
}

pub spec fn Directory.has_file(self, name: Str) -> Bool {
  is_among(@declared, @files, @sequences, name)
}

pub spec fn Directory.has(self, name: Str) -> Bool { @subdirectories.has(name) or @has_file(name) }

// It has the same subdirectories, and the same files apart from this one.
pub spec fn Directory.differs_only_in(self, name: Str, before: Directory) -> Bool {
  identical(@subdirectories, before.subdirectories)
    and every other: Text { other == name or @has_file(other) == before.has_file(other) }
}

pub spec fn Directory.has_names_of(self, before: Directory) -> Bool {
  identical(@subdirectories, before.subdirectories)
    and every name: Text { @has_file(name) == before.has_file(name) }
}

pub fn Directory.new() -> Directory {
  claim result.is_empty()

  Directory {}
}

// Takes the space of a file that was found on a disk. Returns false if it's unsound or a repeat.
pub fn Directory.adopt_file(edit self, edit store: Store, name: Str, chain: Chain) -> Bool {
  proved require @is_in(store) and @declared.home(name) is none and @subdirectories.is_empty()
  claim if result { @spares_the_rest(store, old self, old store) }

  if @files.has(name) or not chain.adopt(edit store) { return false }
  @files[name] = chain
  proof files_are_held(old self, old store)
  proof one_changes(:file(name), old self, old store, self, store)
  true
}

// Adds a declaration that was found on a disk. Returns false if no call could have made it.
pub fn Directory.adopt_declaration(
  edit self,
  store: Store,
  pattern: Pattern,
  shot: Declaration,
) -> Bool {
  proved require @is_in(store) and shot.last < 10.power(pattern.digits)
  claim @is_like(store, old self, store) and @has_names_of(old self)

  if names.parse_pattern("{pattern}") != pattern
      or @declared.shots.has(pattern)
      or @sequences.has(pattern) {
    return false
  }

  if @declared.clash_with(pattern) or not @displaced_by(pattern, shot).is_empty() { return false }
  @set_declaration(store, pattern, shot)
  true
}

// Adds a reservation that was found on a disk. Its slots come with its sequence.
pub fn Directory.adopt_reservation(
  edit self,
  _store: Store,
  pattern: Pattern,
  frames: Reservation,
) {
  proved require @is_in(_store)
  claim @is_like(_store, old self, _store) and @has_names_of(old self)

  @reservations[pattern] = frames
}

// Adds a sequence whose space has just been taken. Returns false if its pattern is a repeat.
pub fn Directory.adopt_sequence(
  edit self,
  _store: Store,
  pattern: Pattern,
  take sequence: Sequence,
) -> Bool {
  proved require @is_in(_store) and sequence.is_in(_store) and @subdirectories.is_empty()
  proved require is_well_indexed(@declared, pattern, sequence)
  proved require every n: Int {
    not (@uses(_store.disk.image, n) and sequence.uses(_store.disk.image, n))
  }

  claim if result {
    @is_in(_store) and every n: Int {
      @uses(_store.disk.image, n)
        == ((old self).uses(_store.disk.image, n) or sequence.uses(_store.disk.image, n))
    }
  }

  if @sequences.has(pattern) { return false }
  @sequences[pattern] = sequence
  proof one_changes(:sequence(pattern), old self, _store, self, _store)
  true
}

pub fn Directory.add_subdirectory(edit self, name: Str) {
  proved require not @has_file(name)

  @subdirectories.add(name)
}

pub fn Directory.remove_subdirectory(edit self, name: Str) { @subdirectories.swap_remove(name) }

// Up to this many patterns, it's quicker to try each one on a name than to split the name.
const few_patterns = 8

// `sequence` is a position in the directory's map, and is only good until a sequence is removed.
pub data FrameId { sequence: Int, index: Int }

pub type File = ordinary(Chain) | frame(FrameId)

// Returns none unless a name belongs to a sequence that exists. The frame needn't be present.
pub fn Directory.find_frame(self, name: Str) -> FrameId? {
  claim match result {
    some(id) => @is_id_of(id, name)
    none => not (@declared.home(name) is some(home) and @sequences.has(home.pattern))
  }

  if @sequences.size > few_patterns or not @declared.shots.is_empty() {
    home = try @declared.home_of(name)
    return FrameId { sequence: try @sequences.position(home.pattern), index: home.index }
  }

  for sequence in 0..@sequences.size {
    if @sequences.key_at(sequence).frame_in(name) is some(frame) {
      return FrameId { sequence, index: frame }
    }
  }

  none
}

pub fn Directory.find_file(self, name: Str) -> File? {
  claim (result is not none) == @has_file(name)
  claim if result is some(file) { @is_named(file, name) }

  id = @find_frame(name) else return :ordinary(try @files.get(name))
  if @sequences.value_at(id.sequence).frames.has(id.index) { :frame(id) } else { none }
}

pub fn Directory.is_empty(self) -> Bool {
  @subdirectories.is_empty()
    and @files.is_empty()
    and @sequences.is_empty()
    and @declared.shots.is_empty()
}

// A pattern that's declared or has a sequence. If it has none, `sequence` is an empty one.
pub data Shot { pattern: read Pattern, sequence: read Sequence }

const no_frames = Sequence(0)

pub fn Directory.sequence_of(self, pattern: Pattern) -> read Sequence {
  from self

  @sequences.get(pattern) else no_frames
}

// The shot that a name belongs to. The frame needn't be present.
pub fn Directory.find_shot(self, name: Str) -> Shot? {
  from self
  claim match result {
    some(shot) => @declared.home(name)?.pattern == shot.pattern
      and @has_shot(shot.pattern)
      and identical(shot.sequence, @sequence_of(shot.pattern))
    none => not (@declared.home(name) is some(home) and @has_shot(home.pattern))
  }

  if @find_frame(name) is some(id) {
    return Shot {
      pattern: @sequences.key_at(id.sequence),
      sequence: @sequences.value_at(id.sequence),
    }
  }

  at = try @declared.shots.position((try @declared.home_of(name)).pattern)
  Shot { pattern: @declared.shots.key_at(at), sequence: no_frames }
}

// The declared shots, and then the others.
pub fn Directory.shots(self) -> List<Shot> {
  var all = List<Shot>()
  for pattern, _ in @declared.shots { all.push(Shot { pattern, sequence: @sequence_of(pattern) }) }
  for pattern, sequence in @sequences {
    if not @declared.shots.has(pattern) { all.push(Shot { pattern, sequence }) }
  }

  all
}

// Every name in the directory, in the order of their bytes.
pub fn Directory.names(self) -> List<Text> {
  claim every name: Text {
    result.count_of(name) == if @has(name) { 1 } else { 0 }
  }

  claim result.is_sorted()

  var all = @subdirectories.keys() + @files.keys()
  for pattern, sequence in @sequences {
    invariant every name: Text {
      all.count_of(name)
        == if @subdirectories.has(name)
            or @files.has(name)
            or (@has_file(name)
              and @declared.home(name) is some(home)
              and not _rest.has(home.pattern)) {
                1
              } else {
                0
              }
    }

    add_names(edit all, pattern, @frames_of(pattern, sequence))
  }

  all.sort()
  all
}

// The numbers of the frames in one of its sequences.
fn Directory.frames_of(self, pattern: Pattern, sequence: Sequence) -> SpanSet {
  proved require identical(@sequences.get(pattern), some(sequence))
  claim every frame: Int {
    if holds(result.runs, frame) { frame < 10.power(pattern.digits) }
  }

  claim every name: Text {
    (pattern.frame_of(name) is some(frame) and holds(result.runs, frame))
      == (@has_file(name) and @declared.home(name)?.pattern == pattern)
  }

  @declared.numbering(pattern).frames_at(sequence.frames)
}

fn add_names(edit all: List<Text>, pattern: Pattern, frames: SpanSet) {
  proved require every frame: Int {
    if holds(frames.runs, frame) { frame < 10.power(pattern.digits) }
  }

  claim every name: Text {
    all.count_of(name)
      == (old all).count_of(name)
        + if pattern.frame_of(name) is some(n) and holds(frames.runs, n) { 1 } else { 0 }
  }

  for done, run in frames.runs {
    for frame in run.start..run.end {
      invariant every name: Text {
        all.count_of(name)
          == (old all).count_of(name)
            + if pattern.frame_of(name) is some(n)
                and (holds(frames.runs[..done], n) or run.start <= n < frame) {
                  1
                } else {
                  0
                }
      }

      prove holds(frames.runs, frame) and not holds(frames.runs[..done], frame)
      all.push(pattern.name_of(frame))
    }
  }
}

// Returns a part of a file that `find_file` found.
pub fn Directory.read(self, edit store: Store, file: File, wanted: Span) -> List<u8> {
  proved require @is_in(store) and any name: Text { @is_named(file, name) }
  claim every name: Text {
    if @is_named(file, name) {
      @contents(store.disk.image, name) is some(bytes) and result == part_of(bytes, wanted)
    }
  }

  proof files_are_held(self, store)
  match file {
    :ordinary(chain) => chain.read(edit store, wanted)
    :frame(id) => @sequences.value_at(id.sequence).read(edit store, id.index, wanted)
  }
}

pub fn Directory.size_of(self, edit store: Store, file: File) -> Size {
  proved require @is_in(store)
  claim every name: Text {
    if @is_named(file, name) {
      @contents(store.disk.image, name) is some(bytes) and result == bytes.size
    }
  }

  proof files_are_held(self, store)
  match file {
    :ordinary(chain) => chain.size
    :frame(id) => @sequences.value_at(id.sequence).contents(edit store, id.index).size()
  }
}

// Adds or replaces a file. If it fails, nothing has changed.
pub fn Directory.write(edit self, edit store: Store, name: Str, bytes: [u8]) fails NoSpace {
  proved require @is_in(store) and not @subdirectories.has(name)
  claim @differs_only_in(name, old self) and @spares_the_rest(store, old self, old store)
  claim @keeps_all_but(name, store, old self, old store)
  claim @contents(store.disk.image, name)
    == if succeeds { some(bytes) } else { (old self).contents(old store.disk.image, name) }

  proof files_are_held(self, store)
  if @find_frame(name) is some(id) {
    spec pattern = @sequences.key_at(id.sequence)
    edit sequence = @sequences.value_at(id.sequence)
    relayout.write_and_review(edit sequence, edit store, id.index, bytes) catch error {
      proof sequence_changes(pattern, old self, old store, self, store)
      fail error
    }

    proof sequence_changes(pattern, old self, old store, self, store)
  } else if @declared.home_of(name) is some(home) {
    index_limit = @declared.index_limit(home.pattern)
    @sequences[home.pattern] = start_sequence(
      edit store,
      index_limit,
      home.index,
      bytes,
    ) catch error {
      proof directory_stays(self, old store, store)
      fail error
    }

    proof sequence_changes(home.pattern, old self, old store, self, store)
  } else {
    chain = chains.write(edit store, bytes) catch error {
      proof directory_stays(self, old store, store)
      fail error
    }

    proof directory_stays(self, old store, store)
    @link(edit store, name, chain)
  }
}

// Gives stored contents a name that isn't a frame's, and frees any that had that name.
pub fn Directory.link(edit self, edit store: Store, name: Str, chain: Chain) {
  proved require @declared.home(name) is none and not @subdirectories.has(name)
  proved require @is_in(store) and chain.is_in(store)
  proved require every n: Int {
    not (@uses(store.disk.image, n) and chain.uses(store.disk.image, n))
  }

  claim @differs_only_in(name, old self) and @keeps_all_but(name, store, old self, old store)
  claim @contents(store.disk.image, name) == chain.held(old store.disk.image)?.bytes
  claim @is_in(store) and every n: Int {
    @rest(store, n)
      == if chain.uses(old store.disk.image, n) { none } else { (old self).rest(old store, n) }
  }

  proof files_are_held(self, store)
  prove every n: Int {
    if @gives(store.disk.image, :file(name), n) { @uses(store.disk.image, n) }
  }

  if @files.put(name, chain) is some(replaced) { replaced.release(edit store) }
  proof chain_stays(chain, old store, store)
  proof one_changes(:file(name), old self, old store, self, store)
}

// Forgets an ordinary file without freeing its contents. Only its claims read the store.
pub fn Directory.unlink(edit self, _store: Store, name: Str) {
  proved require @is_in(_store) and @files.has(name)
  claim @differs_only_in(name, old self) and not @has_file(name)
  claim @is_in(_store) and @keeps_all_but(name, _store, old self, _store)
  claim (old @files).get(name) is some(chain) and chain.is_in(_store) and every n: Int {
    if chain.uses(_store.disk.image, n) {
      (old self).uses(_store.disk.image, n) and not @uses(_store.disk.image, n)
    } else {
      @uses(_store.disk.image, n) == (old self).uses(_store.disk.image, n)
    }
  }

  @files.swap_remove(name)
  proof one_changes(:file(name), old self, _store, self, _store)
}

// Returns false if there's no such file.
pub fn Directory.remove_file(edit self, edit store: Store, name: Str) -> Bool {
  proved require @is_in(store)
  claim @differs_only_in(name, old self) and not @has_file(name)
  claim result == (old self).has_file(name)
  claim @spares_the_rest(store, old self, old store)
    and @keeps_all_but(name, store, old self, old store)

  match @find_file(name) else return false {
    :ordinary(chain) => {
      @unlink(store, name)
      chain.release(edit store)
      proof directory_stays(self, old store, store)
    }
    :frame(id) => {
      @sequences.value_at(id.sequence).remove(edit store, id.index)
      proof sequence_changes(@sequences.key_at(id.sequence), old self, old store, self, store)
      @drop_if_unused(edit store, @sequences.key_at(id.sequence))
    }
  }

  true
}

// The sequence has to exist.
pub fn Directory.repack(edit self, edit store: Store, pattern: Pattern) fails NoSpace {
  proved require @is_in(store)
  claim @is_like(store, old self, old store) and @has_names_of(old self)

  relayout.repack(edit @sequences[pattern], edit store) catch error {
    proof sequence_changes(pattern, old self, old store, self, store)
    fail error
  }

  proof sequence_changes(pattern, old self, old store, self, store)
}

// The sequence has to exist. Returns false if no frame could move.
pub fn Directory.repack_in_parts(edit self, edit store: Store, pattern: Pattern) -> Bool {
  proved require @is_in(store)
  claim @is_like(store, old self, old store) and @has_names_of(old self)

  has_moved = relayout.repack_in_parts(edit @sequences[pattern], edit store)
  proof sequence_changes(pattern, old self, old store, self, store)
  has_moved
}

// Starts the sequence if it doesn't exist. If it fails, nothing has changed.
pub fn Directory.reserve(
  edit self,
  edit store: Store,
  pattern: Pattern,
  frames: Reservation,
  slot_size: SlotSize,
) fails NoSpace {
  proved require @declared.allows(pattern)
  proved require @is_in(store)
  claim @is_like(store, old self, old store) and @has_names_of(old self)

  indexes = @declared.indexes_in(pattern, frames)
  if indexes.is_empty() {
    @unreserve(edit store, pattern)
  } else {
    @start_if_absent(store, pattern)
    @pin_slots(edit store, pattern, indexes, slot_size) catch error {
      @drop_if_unused(edit store, pattern)
      fail error
    }
  }

  @reservations[pattern] = frames
}

// The sequence has to exist.
fn Directory.pin_slots(
  edit self,
  edit store: Store,
  pattern: Pattern,
  indexes: Span,
  slot_size: SlotSize,
) fails NoSpace {
  proved require @is_in(store)
  claim @is_like(store, old self, old store) and @has_names_of(old self)

  @sequences[pattern].rebuild(edit store, [Zone.everywhere(slot_size)], indexes) catch error {
    proof sequence_changes(pattern, old self, old store, self, store)
    fail error
  }

  proof sequence_changes(pattern, old self, old store, self, store)
}

pub fn Directory.unreserve(edit self, edit store: Store, pattern: Pattern) {
  proved require @is_in(store)
  claim @is_like(store, old self, old store) and @has_names_of(old self)

  @reservations.swap_remove(pattern)
  if not @sequences.has(pattern) { return }
  relayout.unpin_and_review(edit @sequences[pattern], edit store)
  proof sequence_changes(pattern, old self, old store, self, store)
  @drop_if_unused(edit store, pattern)
}

// Whether the pattern could spell a shot's frames, and any declared first and last, with an offset.
pub fn Directory.stays_in_range(self, pattern: Pattern, offset: Int) -> Bool {
  claim result == @has_numbers_for(pattern, offset)

  var numbers = @numbers_of(pattern)
  if @declared.shots.get(pattern) is some(shot) {
    numbers.add(Span { start: shot.first, end: shot.last + 1 })
  }

  hull = numbers.hull() else return true
  -hull.start <= offset <= pattern.frame_limit() - hull.end
}

// Whether no subdirectory or other shot has a name that a shot's frames would get, with an offset
// that stays in range.
pub fn Directory.owns_new_names(self, pattern: Pattern, offset: Int) -> Bool {
  proved require @has_numbers_for(pattern, offset)
  claim result == @has_names_for(pattern, offset)

  runs = @numbers_of(pattern).runs
  for done, run in runs {
    invariant every n: Int {
      if holds(runs[..done], n) { @can_name(pattern, n + offset) }
    }

    for frame in run.start..run.end {
      invariant every n in run.start..frame { @can_name(pattern, n + offset) }

      prove holds(runs, frame)
      name = pattern.name_of(frame + offset)
      if @subdirectories.has(name) or @declared.home_of(name)?.pattern != pattern { return false }
    }
  }

  true
}

fn Directory.numbers_of(self, pattern: Pattern) -> SpanSet {
  claim every frame: Int { holds(result.runs, frame) == @has_frame(pattern, frame) }

  sequence = @sequences.get(pattern) else return SpanSet()
  @declared.numbering(pattern).frames_at(sequence.frames)
}

// Adds an offset to the frames of a shot that isn't reserved, and to any declaration of it.
pub fn Directory.renumber(edit self, edit store: Store, pattern: Pattern, offset: Int) {
  proved require @is_in(store)
    and @has_numbers_for(pattern, offset)
    and @has_names_for(pattern, offset)
  claim @spares_the_rest(store, old self, old store)
    and @declared.are_moved(pattern, offset, old @declared)
  claim every name: Text {
    @contents(store.disk.image, name)
      == (old self).renumbered(old store.disk.image, pattern, offset, name)
  }

  proof files_are_held(self, store)
  shift = @declared.numbering(pattern).shift_by(offset, pattern.frame_limit())
  proof shift_suits(self, pattern, offset, shift)
  if edit @sequences.get(pattern) is some(sequence) { sequence.reindex(edit store, shift) }
  @declared.renumber(pattern, offset)
  proof names_stay_sound(old self, pattern, offset, shift, @declared, @sequences)
  proof one_changes(:sequence(pattern), old self, old store, self, store)
  proof contents_move(
    pattern,
    offset,
    shift,
    old self,
    old store.disk.image,
    self,
    store.disk.image,
  )
}

// The bands that each sequence is to gain, when files are taken out and put back.
pub type Plan = Map<Pattern, Layout>

// Declares a shot, or withdraws it if it's given none. The files that this displaces are all taken
// out, and then written in the bands that `moves.plan` found for them.
pub fn Directory.redeclare(
  edit self,
  edit store: Store,
  pattern: Pattern,
  declaration: Declaration?,
  take planned: Plan,
) {
  proved require @is_in(store) and @declared.can_have(pattern, declaration)
  claim @is_like(store, old self, old store) and @has_names_of(old self)
  claim every other: Pattern {
    @declared.shots.get(other)
      == if other == pattern { declaration } else { (old @declared).shots.get(other) }
  }

  displaced = @displaced_by(pattern, declaration)
  contents = @take_out(edit store, displaced)
  @set_declaration(store, pattern, declaration)
  joined = planned.keys().filter(target => @sequences.has(target))
  @put_back(edit store, displaced, contents, planned)
  proof files_are_held(old self, old store)
  proof files_are_held(self, store)
  for target in joined {
    invariant @is_like(store, old self, old store) and @has_names_of(old self)

    if layout.could_join(@sequences[target].layout.bands) {
      @repack(edit store, target) catch _ {}
    }
  }
}

// Takes all of a sequence's frames out, and writes them in the bands that were found for them.
pub fn Directory.replace_bands(edit self, edit store: Store, pattern: Pattern, take bands: Layout) {
  proved require @is_in(store)
  claim @is_like(store, old self, old store) and @has_names_of(old self)

  var file_names = List<Text>()
  add_names(edit file_names, pattern, @frames_of(pattern, @sequences[pattern]))
  contents = @take_out(edit store, file_names)
  @put_back(edit store, file_names, contents, Map.of_pairs([(pattern, bands)]))
  proof files_are_held(old self, old store)
  proof files_are_held(self, store)
}

// Removes some files, and returns what they held.
fn Directory.take_out(edit self, edit store: Store, file_names: [Text]) -> Map<Text, List<u8>> {
  proved require @is_in(store)
  claim @spares_the_rest(store, old self, old store)
    and @has_lost(file_names, result, store, old self, old store)

  var contents = Map<Text, List<u8>>()

  // From the last one back, each only changes the end of its sequence's list of frames.
  for left, name in reverse file_names {
    invariant @spares_the_rest(store, old self, old store)
    invariant @has_lost(file_names[left..], contents, store, old self, old store)

    file = @find_file(name) else panic("each file is listed once")
    contents[name] = @read(edit store, file, spans.everything)
    _ = @remove_file(edit store, name)
  }

  contents
}

// Writes some files in the bands that were planned for them.
fn Directory.put_back(
  edit self,
  edit store: Store,
  file_names: [Text],
  contents: Map<Text, List<u8>>,
  take planned: Plan,
) {
  proved require @is_in(store) and every name in file_names { not @subdirectories.has(name) }
  claim @spares_the_rest(store, old self, old store)
    and identical(@subdirectories, old @subdirectories)
  claim every name: Text {
    @contents(store.disk.image, name)
      == if file_names.has(name) {
        contents.get(name)
      } else {
        (old self).contents(old store.disk.image, name)
      }
  }

  // All the bands come first, since a file that's stored elsewhere could take their space.
  for name in file_names {
    invariant @is_like(store, old self, old store) and @has_names_of(old self)

    home = @declared.home_of(name) else continue
    @take_bands(edit store, home.pattern, planned.swap_remove(home.pattern) else continue)
  }

  for done, name in file_names {
    invariant every each: Text {
      @contents(store.disk.image, each)
        == if file_names[..done].has(each) {
          contents.get(each)
        } else {
          (old self).contents(old store.disk.image, each)
        }
    }

    @write_as_planned(edit store, name, contents[name]) catch _ {
      panic("the plan has room for every file")
    }
  }
}

// Like `write`, but no review follows, since other frames are about to come to their slots.
fn Directory.write_as_planned(edit self, edit store: Store, name: Str, bytes: [u8]) fails NoSpace {
  proved require @is_in(store) and not @subdirectories.has(name)
  claim if succeeds {
    @differs_only_in(name, old self)
      and @spares_the_rest(store, old self, old store)
      and @keeps_all_but(name, store, old self, old store)
      and @contents(store.disk.image, name) == bytes
  }

  id = @find_frame(name) else return @write(edit store, name, bytes)
  proof files_are_held(self, store)
  @sequences.value_at(id.sequence).write(edit store, id.index, bytes)
  proof sequence_changes(@sequences.key_at(id.sequence), old self, old store, self, store)
}

fn Directory.set_declaration(
  edit self,
  _store: Store,
  pattern: Pattern,
  declaration: Declaration?,
) {
  proved require @is_in(_store) and @declared.can_have(pattern, declaration)
  proved require @declared.would_move_nothing(pattern, declaration)
    or every name: Text { pattern.frame_of(name) is none or not @has_file(name) }

  claim @is_like(_store, old self, _store) and @has_names_of(old self)
  claim every other: Pattern {
    @declared.shots.get(other)
      == if other == pattern { declaration } else { (old @declared).shots.get(other) }
  }

  if @sequences.has(pattern) and not @declared.would_move_nothing(pattern, declaration) {
    panic("a sequence that isn't reserved goes with its last frame")
  }

  @declared.set(pattern, declaration)

  // Without these steps, the proof is a long search, which can fail in an importer's program.
  prove every name: Text { @has_file(name) == (old self).has_file(name) }
  proof declarations_change(old self, self, _store)
}

fn Directory.take_bands(edit self, edit store: Store, pattern: Pattern, bands: Layout) {
  proved require @is_in(store) and @declared.allows(pattern)
  claim @is_like(store, old self, old store) and @has_names_of(old self)

  proof files_are_held(self, store)
  edit gaining = @sequences.get_or_insert(pattern, Sequence(@declared.index_limit(pattern)))
  gaining.take_bands(edit store, bands)
  proof sequence_changes(pattern, old self, old store, self, store)
}

// The files that another declaration of a pattern, or none, would keep in other places, in order.
pub fn Directory.displaced_by(self, pattern: Pattern, declaration: Declaration?) -> List<Text> {
  proved require @declared.can_have(pattern, declaration)
  claim @declared.would_move_nothing(pattern, declaration) or every name: Text {
    if pattern.frame_of(name) is not none and @has_file(name) { result.has(name) }
  }

  if @declared.would_move_nothing(pattern, declaration) { return [] }

  var found = List<Text>()
  for name, _ in @files {
    invariant every each, _ in @files {
      _rest.has(each) or pattern.frame_of(each) is none or found.has(each)
    }

    if pattern.frame_in(name) is not none { found.push(name) }
  }

  for other, sequence in @sequences {
    invariant every name: Text {
      if pattern.frame_of(name) is not none and @has_file(name) {
        found.has(name) or (@declared.home(name) is some(home) and _rest.has(home.pattern))
      }
    }

    if other == pattern {
      add_names(edit found, pattern, @frames_of(pattern, sequence))
    } else if other.frame_shared_with(pattern) is some(frame) and sequence.frames.has(frame) {
      found.push(other.name_of(frame))
    }
  }

  found.sort()
  found
}

pub fn Directory.is_reserved(self, pattern: Pattern) -> Bool { @reservations.has(pattern) }

fn Directory.start_if_absent(edit self, _store: Store, pattern: Pattern) {
  proved require @is_in(_store) and @declared.allows(pattern)
  claim @is_like(_store, old self, _store) and @has_names_of(old self)

  if @sequences.has(pattern) { return }
  @sequences[pattern] = Sequence(@declared.index_limit(pattern))
  proof sequence_changes(pattern, old self, _store, self, _store)
}

fn Directory.drop_if_unused(edit self, edit store: Store, pattern: Pattern) {
  proved require @is_in(store)
  claim @is_like(store, old self, old store) and @has_names_of(old self)

  if @sequences[pattern].is_unused() {
    @sequences[pattern].release(edit store)
    @sequences.swap_remove(pattern)
    proof sequence_changes(pattern, old self, old store, self, store)
  }
}

pub fn Directory.spare_space(self) -> List<Span> {
  var all = List<Span>()
  for _, each in @sequences { all.append(each.layout.spare_space(each.frames)) }
  all
}

pub fn Directory.trim(edit self, edit store: Store, trim: Trim) {
  proved require @is_in(store)
  claim @is_like(store, old self, old store) and @has_names_of(old self)

  for at in 0..@sequences.size {
    spec before = self
    spec earlier = store
    proof files_are_held(self, store)
    @sequences.value_at(at).trim(edit store, trim)
    proof sequence_changes(@sequences.key_at(at), before, earlier, self, store)
  }
}

fn start_sequence(edit store: Store, index_limit: Int, first: Int, bytes: [u8]) -> Sequence
    fails NoSpace {
  claim if succeeds {
    result.is_added_to(store, old store)
      and result.frame_bytes(store.disk.image, first) == bytes
      and every frame: Int { result.has(frame) == (frame == first) }
  } else {
    store.is_like(old store)
  }

  var started = Sequence(index_limit)
  relayout.write_and_review(edit started, edit store, first, bytes)
  started
}
