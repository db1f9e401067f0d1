// Makes room on a crowded disk, by giving up the empty slots of unfinished shots.
//
// Every call that needs space states what it wants as a Change, and `make_change` carries that out.

part of frameseq

type Change =
  | write(Place, [u8])
  | redeclare(Place, Pattern, Declaration?)
  | reserve(Place, Pattern, Span, SlotSize)
  | repack(Place, Pattern)
  | repack_in_gaps(Place, Pattern)
  // This one only sees that there's room, since a volume whose catalog is written can't be used.
  | fit_catalog

// Tries a change, and tries again after each trim of the empty slots.
//
// Every write comes through this and `try_change`, so both are inline.
inline fn Volume.make_change(edit self, change: Change) fails NoSpace {
  proved require @can_try(change)
  claim if succeeds { @has_made(change, old self) } else { @is_unchanged(old self) }

  if @try_change(change) { return }

  // A change that can't fit in any case mustn't cost the unfinished shots their slots.
  if not @would_fit_after_trims(change) { fail NoSpace {} }
  for trim in Trim.all {
    // Each try that failed has left every file and declaration as it was.
    invariant @is_unchanged(old self)

    if @spare_bytes() == 0 { break }
    @trim(trim)
    if @try_change(change) { return }
  }

  fail NoSpace {}
}

// Writes a file. If empty slots can't make room for a frame, its shot may be laid out again.
fn Volume.store_file(edit self, at: Place, bytes: [u8]) fails NoSpace {
  proved require @can_try(:write(at, bytes))
  claim if succeeds { @has_written(at, bytes, old self) } else { @is_like(old self) }

  @make_change(:write(at, bytes)) catch error {
    id = @parent(at).find_frame(at.name) else fail error
    sequence = @directories.value_at(at.directory).sequences.value_at(id.sequence)
    incoming = SizedFrame { index: id.index, size: bytes.size }
    bands = crowding.bands_with_room_for(incoming, sequence, edit @store) else fail error
    @replace_bands(at, @parent(at).sequences.key_at(id.sequence), bands)
    @make_change(:write(at, bytes))
  }
}

// Repacks a sequence in the best of three ways that there's room for.
fn Volume.repack_somehow(edit self, at: Place, pattern: Pattern) fails NoSpace {
  proved require @is_place(at)
  claim @is_like(old self)

  @make_change(:repack(at, pattern)) catch _ {
    @make_change(:repack_in_gaps(at, pattern)) catch error {
      if not @repack_in_parts(at, pattern) { fail error }
    }
  }
}

// Returns false if the change doesn't fit in the space that's free.
inline fn Volume.try_change(edit self, change: Change) -> Bool {
  proved require @can_try(change)
  claim if result { @has_made(change, old self) } else { @is_unchanged(old self) }

  match change {
    :write(at, bytes) => @try_write(at, bytes)
    :redeclare(at, pattern, shot) => @try_redeclare(at, pattern, shot)
    :reserve(at, pattern, frames, slot_size) => @try_reserve(at, pattern, frames, slot_size)
    :repack(at, pattern) => @try_repack(at, pattern)
    :repack_in_gaps(at, pattern) => @try_repack_in_gaps(at, pattern)
    :fit_catalog => chains.has_room(@store, @catalog_size())
  }
}

// A file or the catalog can be cut into pieces, so it's judged by its size. Slots need long gaps,
// and the spare ones mostly lie between other frames, so for those it takes a trial to tell.
fn Volume.would_fit_after_trims(edit self, change: Change) -> Bool {
  proved require @can_try(change)
  claim @is_unchanged(old self)

  unused = @free_bytes() + @spare_bytes()
  match change {
    :write(_, bytes) => bytes.size <= unused
    :fit_catalog => @catalog_size() <= unused
    :redeclare(at, pattern, shot) => {
      spare = @spare_slots() else return false
      moves.plan(@directories.value_at(at.directory), edit @store, pattern, shot, spare) is not none
    }
    :reserve(at, pattern, frames, slot_size) => {
      indexes = @parent(at).declared.indexes_in(pattern, frames)
      is_beyond_any_disk = indexes.size().checked_mul(slot_size) is none
      not is_beyond_any_disk and @could_rebuild(at, pattern, [Zone.everywhere(slot_size)], indexes)
    }
    :repack(at, pattern) => {
      sequence = @directories.value_at(at.directory).sequences[pattern]
      zoning = relayout.repacked_zones(sequence, edit @store)
      @could_rebuild(at, pattern, zoning, sequence.layout.pinned)
    }
    :repack_in_gaps(at, pattern) => {
      spare = @spare_slots() else return false
      sequence = @directories.value_at(at.directory).sequences[pattern]
      crowding.bands_with_fewer_seeks(sequence, edit @store, spare) is not none
    }
  }
}

// Whether a sequence could be laid out afresh, if the spare slots were given up.
fn Volume.could_rebuild(
  edit self,
  at: Place,
  pattern: Pattern,
  zoning: [Zone],
  pinned: Span?,
) -> Bool {
  claim @is_unchanged(old self)

  spare = @spare_slots() else return false
  var trial = @store.trial(spare.freed())
  sequence = @directories.value_at(at.directory).sequence_of(pattern)
  trials.fit_copy(sequence, edit @store, edit trial, zoning, pinned)
}

// The empty slots, for a trial that gives them up. It returns none at once if there are none, so
// that a full disk is quick to refuse a call.
fn Volume.spare_slots(self) -> SpareSlots? {
  if @spare_bytes() == 0 { return none }

  var space = List<Span>()
  for _, each in @directories { space.append(each.spare_space()) }
  :given_up(space)
}

fn Volume.catalog_size(self) -> Int { @directories.keys().sum(key => @record_size(key)) }

fn Volume.record_size(self, key: Str) -> Size {
  var record = List<u8>()
  records.put_directory(edit record, @directories[key])
  record.size
}

fn Volume.trim(edit self, trim: Trim) {
  claim @is_unchanged(old self)

  for at in 0..@directories.size {
    invariant @is_like(old self) and account_for(@directories, @store)
    invariant @has_declarations_of(old self)

    spec before = self
    @directories.value_at(at).trim(edit @store, trim)
    proof volume_changes(at, before, @directories, @store)
  }
}

fn Volume.try_write(edit self, at: Place, bytes: [u8]) -> Bool {
  proved require @can_try(:write(at, bytes))
  claim if result { @has_written(at, bytes, old self) } else { @is_unchanged(old self) }

  @directories.value_at(at.directory).write(edit @store, at.name, bytes) catch _ {
    proof volume_changes(at.directory, old self, @directories, @store)
    return false
  }

  proof volume_changes(at.directory, old self, @directories, @store)
  true
}

fn Volume.try_redeclare(edit self, at: Place, pattern: Pattern, shot: Declaration?) -> Bool {
  proved require @is_place(at) and @parent(at).declared.can_have(pattern, shot)
  claim @is_like(old self)
  claim if result {
    @parent(at).declared.shots.get(pattern) == shot
  } else {
    @has_declarations_of(old self)
  }

  planned = moves.plan(@directories.value_at(at.directory), edit @store, pattern, shot, :kept)
    else return false
  spec before = self
  @directories.value_at(at.directory).redeclare(edit @store, pattern, shot, planned)
  proof volume_changes(at.directory, before, @directories, @store)
  true
}

fn Volume.try_reserve(
  edit self,
  at: Place,
  pattern: Pattern,
  frames: Span,
  slot_size: SlotSize,
) -> Bool {
  proved require @is_place(at) and @parent(at).declared.allows(pattern)
  claim @is_unchanged(old self)

  @directories.value_at(at.directory).reserve(edit @store, pattern, frames, slot_size) catch _ {
    proof volume_changes(at.directory, old self, @directories, @store)
    return false
  }

  proof volume_changes(at.directory, old self, @directories, @store)
  true
}

fn Volume.try_repack(edit self, at: Place, pattern: Pattern) -> Bool {
  claim @is_unchanged(old self)

  @directories.value_at(at.directory).repack(edit @store, pattern) catch _ {
    proof volume_changes(at.directory, old self, @directories, @store)
    return false
  }

  proof volume_changes(at.directory, old self, @directories, @store)
  true
}

// It also returns false if the shot would seek no less.
fn Volume.try_repack_in_gaps(edit self, at: Place, pattern: Pattern) -> Bool {
  claim @is_unchanged(old self)

  sequence = @directories.value_at(at.directory).sequences[pattern]
  bands = crowding.bands_with_fewer_seeks(sequence, edit @store, :kept) else return false
  @replace_bands(at, pattern, bands)
  true
}

// Returns false if no frame could move.
fn Volume.repack_in_parts(edit self, at: Place, pattern: Pattern) -> Bool {
  claim @is_like(old self)

  has_moved = @directories.value_at(at.directory).repack_in_parts(edit @store, pattern)
  proof volume_changes(at.directory, old self, @directories, @store)
  has_moved
}

fn Volume.replace_bands(edit self, at: Place, pattern: Pattern, take bands: Layout) {
  claim @is_unchanged(old self)

  @directories.value_at(at.directory).replace_bands(edit @store, pattern, bands)
  proof volume_changes(at.directory, old self, @directories, @store)
}
