// The words for claims about a directory's space and contents, and the lemmas about those.

part of directory

// What a file holds on a disk, or none if there's no such file.
pub spec fn Directory.contents(self, image: [u8], name: Str) -> List<u8>? {
  opaque

  claim if @files.get(name) is some(chain) { result == chain.held(image)?.bytes }
  claim if @declared.home(name) is some(home) {
    result == @sequences.get(home.pattern)?.frame_bytes(image, home.index)
  }

  claim result is none or @has_file(name)

  home = @declared.home(name) else return @files.get(name)?.held(image)?.bytes
  @sequences.get(home.pattern)?.frame_bytes(image, home.index)
}

spec fn Directory.is_id_of(self, id: FrameId, name: Str) -> Bool {
  0 <= id.sequence < @sequences.size
    and @declared.home(name) is some(home)
    and home.pattern == @sequences.key_at(id.sequence)
    and home.index == id.index
}

pub spec fn Directory.is_named(self, file: File, name: Str) -> Bool {
  match file {
    :ordinary(chain) => @files.get(name) == chain
    :frame(id) => @is_id_of(id, name) and @sequences.value_at(id.sequence).has(id.index)
  }
}

pub spec fn Directory.has_shot(self, pattern: Pattern) -> Bool {
  @sequences.has(pattern) or @declared.shots.has(pattern)
}

pub spec fn Directory.step_of(self, pattern: Pattern) -> Int {
  @declared.shots.get(pattern)?.step else 1
}

// A frame's name is this pattern's, and no file has it. If the shot is declared, so is the frame.
pub spec fn Directory.misses(self, pattern: Pattern, frame: Int, name: Str) -> Bool {
  @declared.gives(pattern, name)
    and not @has_file(name)
    and if @declared.shots.get(pattern) is some(shot) { shot.has(frame) } else { true }
}

// The frame is declared, or it lies in a gap of a sequence that isn't.
pub spec fn Directory.expects(self, pattern: Pattern, frame: Int) -> Bool {
  if @declared.shots.get(pattern) is some(shot) {
    shot.has(frame)
  } else {
    @sequences.get(pattern) is some(sequence) and sequence.lacks(frame, @reservations.get(pattern))
  }
}

spec fn Directory.has_frame(self, pattern: Pattern, frame: Int) -> Bool {
  @sequences.get(pattern) is some(sequence)
    and sequence.has(@declared.numbering(pattern).index_for(frame))
}

// What a frame of a shot holds on a disk, or none if it isn't there.
pub spec fn Directory.frame_bytes(self, image: [u8], pattern: Pattern, frame: Int) -> List<u8>? {
  @sequences.get(pattern)?.frame_bytes(image, @declared.numbering(pattern).index_for(frame))
}

// With an offset, no frame of a shot is negative or has too many digits, and nor is a declared end.
pub spec fn Directory.has_numbers_for(self, pattern: Pattern, offset: Int) -> Bool {
  @declared.stay_in_range(pattern, offset) and every frame: Int {
    if @has_frame(pattern, frame) { 0 <= frame + offset < 10.power(pattern.digits) }
  }
}

// With an offset, each frame of a shot has a name that's the shot's own, and isn't a
// subdirectory's.
pub spec fn Directory.has_names_for(self, pattern: Pattern, offset: Int) -> Bool {
  every frame: Int {
    if @has_frame(pattern, frame) { @can_name(pattern, frame + offset) }
  }
}

spec fn Directory.can_name(self, pattern: Pattern, frame: Int) -> Bool {
  every name: Text {
    if pattern.frame_of(name) == frame {
      @declared.home(name)?.pattern == pattern and not @subdirectories.has(name)
    }
  }
}

// What a name should hold after a renumbering.
pub spec fn Directory.renumbered(
  self,
  image: [u8],
  pattern: Pattern,
  offset: Int,
  name: Str,
) -> List<u8>? {
  if @declared.home(name)?.pattern == pattern and pattern.frame_of(name) is some(frame) {
    @frame_bytes(image, pattern, frame - offset)
  } else {
    @contents(image, name)
  }
}

// Something that has space on the disk.
type Owner = file(Text) | sequence(Pattern)

spec fn Directory.gives(self, image: [u8], owner: Owner, n: Int) -> Bool {
  match owner {
    :file(name) => @files.get(name) is some(chain) and chain.uses(image, n)
    :sequence(pattern) => @sequences.get(pattern) is some(sequence) and sequence.uses(image, n)
  }
}

spec fn Directory.is_sound(self, store: Store, owner: Owner) -> Bool {
  match owner {
    :file(name) => if @files.get(name) is some(chain) { chain.is_in(store) } else { true }
    :sequence(pattern) => if @sequences.get(pattern) is some(sequence) {
      sequence.is_in(store)
    } else {
      true
    }
  }
}

pub spec fn Directory.uses(self, image: [u8], n: Int) -> Bool {
  any owner: Owner { @gives(image, owner, n) }
}

// Every file can be read, all of their space is taken, and no two owners share any.
pub spec fn Directory.is_in(self, store: Store) -> Bool {
  (every owner: Owner { @is_sound(store, owner) }) and every a: Owner {
    every b: Owner {
      every n: Int {
        a == b or not (@gives(store.disk.image, a, n) and @gives(store.disk.image, b, n))
      }
    }
  }
}

// The byte at an address that's taken by something else.
pub spec fn Directory.rest(self, store: Store, n: Int) -> u8? {
  if @uses(store.disk.image, n) { none } else { store.byte_at(n) }
}

// Whatever space it has gained was free, and whatever it has lost is free. No other byte has
// changed.
pub spec fn Directory.spares_the_rest(
  self,
  store: Store,
  before: Directory,
  earlier: Store,
) -> Bool {
  @is_in(store) and every n: Int { @rest(store, n) == before.rest(earlier, n) }
}

// The same, and every file holds what it did.
pub spec fn Directory.is_like(self, store: Store, before: Directory, earlier: Store) -> Bool {
  @spares_the_rest(store, before, earlier) and every name: Text {
    @contents(store.disk.image, name) == before.contents(earlier.disk.image, name)
  }
}

// Every file but one holds what it did.
pub spec fn Directory.keeps_all_but(
  self,
  name: Str,
  store: Store,
  before: Directory,
  earlier: Store,
) -> Bool {
  every other: Text {
    other == name
      or @contents(store.disk.image, other) == before.contents(earlier.disk.image, other)
  }
}

// It has lost just these files, and `held` has what was in them.
spec fn Directory.has_lost(
  self,
  gone: [Text],
  held: Map<Text, List<u8>>,
  store: Store,
  before: Directory,
  earlier: Store,
) -> Bool {
  identical(@subdirectories, before.subdirectories) and every name: Text {
    if gone.has(name) {
      before.has_file(name)
        and not @has_file(name)
        and held.get(name) == before.contents(earlier.disk.image, name)
    } else {
      @has_file(name) == before.has_file(name)
        and @contents(store.disk.image, name) == before.contents(earlier.disk.image, name)
    }
  }
}

spec fn Directory.has_others_of(self, before: Directory, owner: Owner) -> Bool {
  (every name: Text {
    owner == :file(name) or @files.get(name) == before.files.get(name)
  })
    and every pattern: Pattern {
      owner == :sequence(pattern)
        or identical(@sequences.get(pattern), before.sequences.get(pattern))
    }
}

spec fn Directory.has_in(self, owner: Owner, name: Str) -> Bool {
  match owner {
    :file(its) => its == name
    :sequence(pattern) => @declared.home(name)?.pattern == pattern
  }
}

spec fn Directory.keeps(self, owner: Owner, before: Store, after: Store) -> Bool {
  match owner {
    :file(name) =>
      @files.get(name)?.held(after.disk.image) == @files.get(name)?.held(before.disk.image)
    :sequence(pattern) => every frame: Int {
      @sequences.get(pattern)?.frame_bytes(after.disk.image, frame)
        == @sequences.get(pattern)?.frame_bytes(before.disk.image, frame)
    }
  }
}

proof fn owner_stays(directory: Directory, owner: Owner, before: Store, after: Store) {
  require before.disk.size == after.disk.size, directory.is_sound(before, owner)
  require every n: Int {
    if directory.gives(before.disk.image, owner, n) { after.byte_at(n) == before.byte_at(n) }
  }

  claim directory.is_sound(after, owner) and directory.keeps(owner, before, after)
  claim every n: Int {
    directory.gives(after.disk.image, owner, n) == directory.gives(before.disk.image, owner, n)
  }

  if owner is :file(name) and directory.files.get(name) is some(chain) {
    chain_stays(chain, before, after)
  }

  if owner is :sequence(pattern) and directory.sequences.get(pattern) is some(sequence) {
    sequence_stays(sequence, before, after)
  }
}

// All that a directory uses is taken, and each of its files has contents.
pub proof fn files_are_held(directory: Directory, store: Store) {
  require directory.is_in(store)
  claim every n: Int {
    if directory.uses(store.disk.image, n) { store.is_taken(n) }
  }

  claim every name, chain in directory.files { chain.is_in(store) } by {
    prove directory.is_sound(store, :file(name))
  }

  claim every pattern, sequence in directory.sequences { sequence.is_in(store) } by {
    prove directory.is_sound(store, :sequence(pattern))
  }

  claim every name: Text {
    directory.has_file(name) == (directory.contents(store.disk.image, name) is not none)
  }
}

// Only a write to a directory's own space can change its files.
pub proof fn directory_stays(directory: Directory, before: Store, after: Store) {
  require before.disk.size == after.disk.size, directory.is_in(before)
  require every n: Int {
    if directory.uses(before.disk.image, n) { after.byte_at(n) == before.byte_at(n) }
  }

  claim directory.is_in(after)
  claim every n: Int {
    directory.uses(after.disk.image, n) == directory.uses(before.disk.image, n)
  }

  claim every name: Text {
    directory.contents(after.disk.image, name) == directory.contents(before.disk.image, name)
  }

  prove every owner: Owner {
    directory.is_sound(after, owner) and directory.keeps(owner, before, after) and every n: Int {
      directory.gives(after.disk.image, owner, n) == directory.gives(before.disk.image, owner, n)
    }
  } by {
    owner_stays(directory, owner, before, after)
  }

  prove every name, _ in directory.files { directory.keeps(:file(name), before, after) }
  prove every pattern, _ in directory.sequences {
    directory.keeps(:sequence(pattern), before, after)
  }
}

// Subdirectories take no space, and hold no bytes.
pub proof fn subdirectories_change(before: Directory, after: Directory, store: Store) {
  require before.is_in(store),
    identical(after.declared, before.declared),
    identical(after.files, before.files),
    identical(after.sequences, before.sequences)
  claim after.is_like(store, before, store)
}

// A declaration changes no file, if it gives none another home.
proof fn declarations_change(before: Directory, after: Directory, store: Store) {
  require before.is_in(store),
    identical(after.files, before.files),
    identical(after.sequences, before.sequences)
  require every name: Text {
    after.declared.home(name) == before.declared.home(name)
      or not (before.has_file(name) or after.has_file(name))
  }

  claim after.is_like(store, before, store)
}

// A change to one owner harms no other, if it leaves their bytes alone.
proof fn one_changes(
  owner: Owner,
  before: Directory,
  earlier: Store,
  after: Directory,
  store: Store,
) {
  require earlier.disk.size == store.disk.size, before.is_in(earlier)
  require after.has_others_of(before, owner), after.is_sound(store, owner)
  require every name: Text {
    before.has_in(owner, name) or after.declared.home(name) == before.declared.home(name)
  }

  require every n: Int {
    if before.uses(earlier.disk.image, n) and not before.gives(earlier.disk.image, owner, n) {
      not after.gives(store.disk.image, owner, n) and store.byte_at(n) == earlier.byte_at(n)
    }
  }

  claim after.is_in(store)
  claim every n: Int {
    after.uses(store.disk.image, n)
      == (after.gives(store.disk.image, owner, n)
        or (before.uses(earlier.disk.image, n) and not before.gives(earlier.disk.image, owner, n)))
  }

  claim every name: Text {
    before.has_in(owner, name)
      or after.contents(store.disk.image, name) == before.contents(earlier.disk.image, name)
  }

  prove every other: Owner {
    other == owner
      or (after.is_sound(store, other) and before.keeps(other, earlier, store) and every n: Int {
        after.gives(store.disk.image, other, n) == before.gives(earlier.disk.image, other, n)
      })
  } by {
    if other != owner { owner_stays(before, other, earlier, store) }
  }

  prove every name, _ in before.files {
    owner == :file(name) or before.keeps(:file(name), earlier, store)
  }

  prove every pattern, _ in before.sequences {
    owner == :sequence(pattern) or before.keeps(:sequence(pattern), earlier, store)
  }
}

// A sequence that spares the rest of the disk spares the rest of its directory.
proof fn sequence_changes(
  pattern: Pattern,
  before: Directory,
  earlier: Store,
  after: Directory,
  store: Store,
) {
  require earlier.disk.size == store.disk.size, before.is_in(earlier)
  require identical(after.declared, before.declared)
  require after.has_others_of(before, :sequence(pattern)), after.is_sound(store, :sequence(pattern))
  require every n: Int {
    (if after.gives(store.disk.image, :sequence(pattern), n) { none } else { store.byte_at(n) })
      == if before.gives(earlier.disk.image, :sequence(pattern), n) {
        none
      } else {
        earlier.byte_at(n)
      }
  }

  claim after.spares_the_rest(store, before, earlier)
  claim every name: Text {
    if before.declared.home(name) is some(home) and home.pattern == pattern {
      after.contents(store.disk.image, name)
          == after.sequences.get(pattern)?.frame_bytes(store.disk.image, home.index)
        and before.contents(earlier.disk.image, name)
          == before.sequences.get(pattern)?.frame_bytes(earlier.disk.image, home.index)
    } else {
      after.contents(store.disk.image, name) == before.contents(earlier.disk.image, name)
    }
  }

  files_are_held(before, earlier)
  one_changes(:sequence(pattern), before, earlier, after, store)
}

// A shift keeps all of a shot's frames, and takes each to the index of its new number.
proof fn shift_suits(directory: Directory, pattern: Pattern, offset: Int, shift: Shift) {
  spec before = directory.declared.numbering(pattern)
  spec after = before.moved_by(offset)

  require directory.has_numbers_for(pattern, offset), directory.has_names_for(pattern, offset)
  require shift.adds(offset, before, 10.power(pattern.digits))

  claim if directory.sequences.get(pattern) is some(sequence) {
    every index: Int {
      if sequence.has(index) {
        frame = before.frame_for(index) + offset
        shift.keeps(index)
          and shift.target(index) == after.index_for(frame)
          and after.frame_for(shift.target(index)) == frame
          and 0 <= frame < 10.power(pattern.digits)
          and directory.can_name(pattern, frame)
      }
    }
  }
}

// After a renumbering every frame still has a name, which is no subdirectory's.
proof fn names_stay_sound(
  before: Directory,
  pattern: Pattern,
  offset: Int,
  shift: Shift,
  declared: Declarations,
  sequences: Map<Pattern, Sequence>,
) {
  require before.has_numbers_for(pattern, offset), before.has_names_for(pattern, offset)
  require shift.adds(offset, before.declared.numbering(pattern), 10.power(pattern.digits))
  require declared.are_moved(pattern, offset, before.declared)
  require declared.numbering(pattern) == before.declared.numbering(pattern).moved_by(offset)
  require declared.keep_homes(pattern, before.declared)
  require every other: Pattern {
    other == pattern or identical(sequences.get(other), before.sequences.get(other))
  }

  require if sequences.get(pattern) is some(sequence) {
    before.sequences.get(pattern) is some(was)
      and every index: Int { sequence.has(index) == was.has(shift.source(index)) }
  }

  claim are_well_named(declared, before.files, sequences)
  claim every name in before.subdirectories {
    not is_among(declared, before.files, sequences, name)
  }

  shift_suits(before, pattern, offset, shift)
  prove every other, sequence in sequences {
    other == pattern or is_well_indexed(declared, other, sequence)
  }

  prove every index: Int {
    if sequences.get(pattern) is some(sequence) and sequence.has(index) {
      before.can_name(pattern, declared.numbering(pattern).frame_for(index))
        and declared.has_name_for(pattern, index)
    }
  }
}

// A sequence and its declaration that move by one offset give each name what it should hold.
proof fn contents_move(
  pattern: Pattern,
  offset: Int,
  shift: Shift,
  before: Directory,
  earlier: [u8],
  after: Directory,
  image: [u8],
) {
  require before.has_numbers_for(pattern, offset), before.has_names_for(pattern, offset)
  require shift.adds(offset, before.declared.numbering(pattern), 10.power(pattern.digits))
  require after.declared.numbering(pattern) == before.declared.numbering(pattern).moved_by(offset)
  require after.declared.keep_homes(pattern, before.declared)
  require every index: Int {
    after.sequences.get(pattern)?.frame_bytes(image, index)
      == before.sequences.get(pattern)?.frame_bytes(earlier, shift.source(index))
  }

  claim every name: Text {
    if before.has_in(:sequence(pattern), name) {
      after.contents(image, name) == before.renumbered(earlier, pattern, offset, name)
    }
  }

  shift_suits(before, pattern, offset, shift)
  prove every frame in 0..10.power(pattern.digits) {
    after.frame_bytes(image, pattern, frame) == before.frame_bytes(earlier, pattern, frame - offset)
  } by {
    cases before.has_frame(pattern, frame - offset)
  }
}

// One of a shot's frames has the first name, and the second has its number plus an offset.
pub spec fn Directory.is_moved_to(
  self,
  pattern: Pattern,
  offset: Int,
  name: Str,
  new_name: Str,
) -> Bool {
  @declared.home(name)?.pattern == pattern
    and @has_file(name)
    and pattern.frame_of(name) is some(frame)
    and pattern.frame_of(new_name) == frame + offset
}

pub proof fn no_frame_is_lost(directory: Directory, image: [u8], pattern: Pattern, offset: Int) {
  require directory.has_names_for(pattern, offset)
  claim every name: Text {
    every new_name: Text {
      if directory.is_moved_to(pattern, offset, name, new_name) {
        directory.renumbered(image, pattern, offset, new_name) == directory.contents(image, name)
      }
    }
  }
}
