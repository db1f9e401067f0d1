// A file system for film frames, on a simulated disk.
//
// Files such as "beauty.1001.exr" and "beauty.1002.exr" are read and written like any others. But
// they share one directory record, and lie on the disk in playing order, however they arrive.

pub module

part src/volume/paths, src/volume/room, src/volume/tree, src/proofs/volume

import ./src/catalog {
  Directories, account_for, any_uses, contents_in, directories_stay, directory_changes, gives,
  one_directory_changes, used_space_is_taken,
}
import ./src/chains { Chain }
import ./src/crowding
import ./src/declarations { Declaration }
import ./src/directory {
  Directory, File, Shot, files_are_held, no_frame_is_lost, subdirectories_change,
}
import ./src/disk
import ./src/errors
import ./src/layout { Layout, SlotSize, Trim, Zone }
import ./src/moves
import ./src/names
import ./src/open_file
import ./src/path_rules
import ./src/records
import ./src/relayout
import ./src/renumberings { Renumberings }
import ./src/sequence { Sequence, show_frame }
import ./src/slots
import ./src/spans { Span }
import ./src/store { NoSpace, Store, sector_size }
import ./src/summary { are_missing, are_missing_between }
import ./src/trials { SpareSlots }
import ./src/zones { SizedFrame }

pub type Digits = names.Digits

pub type Activity = disk.Activity
pub type Error = errors.Error
pub type FrameRange = summary.FrameRange
pub type MountError = errors.MountError
pub type OpenFile = open_file.OpenFile
pub type Pattern = names.Pattern
pub type Reason = errors.Reason
pub type SequenceSummary = summary.SequenceSummary
pub type SimulatedDisk = disk.SimulatedDisk

// The first sector of a disk is the volume's own.
pub type DiskSize = Size where sector_size <= it

// Reading moves the disk's head, so a call that reads a file takes `edit self` too.
pub unique type Volume { store: Store, directories: Directories, renumberings: Renumberings }
  // Every byte that's taken belongs to just one band or chain, and every file can be read.
  claim account_for(@directories, @store)

  // A call that fails changes no file, and nor does one that isn't meant to.
  claim every pub method {
    if fails { @has_files_of(old self) }
  }
  claim every pub method except [write, save, remove, rename, renumber] { @has_files_of(old self) }

  // No call makes it forget that a shot was renumbered.
  claim every pub method { @renumberings.include(old @renumberings) }

// What `unmount` fails with. Remove a file from the volume to make room, and try again.
pub unique type StillMounted { pub volume: Volume }

StillMounted is Shown {
  fn text(self) -> Text { "the disk has no room for the volume's directories" }
}

// Makes an empty volume on a new disk of this many bytes. It only uses memory for what it holds.
pub fn Volume.new(disk_size: DiskSize) -> Volume {
  claim every path: Text { result.contents(path) is none }

  Volume {
    store: Store(SimulatedDisk.new(disk_size)),
    directories: Map.of_pairs([("", Directory())]),
    renumberings: Renumberings(),
  }
}

// Opens the volume on a disk that `unmount` returned. It checks that the directories are sound and
// that no two files share any space, for which it reads the header of every frame.
pub fn Volume.mount(take saved: SimulatedDisk) -> Volume fails MountError {
  (store, directories, count) = catalog.load(saved)
  Volume { store, directories, renumberings: Renumberings(count) }
}

// Writes the directories to the disk, and returns it.
pub fn Volume.unmount(take self) -> SimulatedDisk fails StillMounted {
  claim if fails StillMounted { volume } { volume.is_like(self) }

  @make_change(:fit_catalog) catch _ { fail StillMounted { volume: self } }
  spec earlier = @store
  catalog.save(edit @store, @directories, @renumberings.count) catch _ {
    proof directories_stay(@directories, earlier, @store)
    fail StillMounted { volume: self }
  }

  take @store.disk
}

// The bytes that no file or slot takes up.
pub fn Volume.free_bytes(self) -> Int { @store.free_bytes }

// The bytes in empty slots, which are given up when something else wouldn't fit.
pub fn Volume.spare_bytes(self) -> Int { @store.spare_bytes }

// The disk's seeks and transfers since `reset_activity`.
pub fn Volume.activity(self) -> Activity { @store.disk.activity }

pub fn Volume.reset_activity(edit self) { @store.disk.reset_activity() }

// Creates a file, or replaces what it holds. Its directory has to exist.
pub fn Volume.write(edit self, path: Str, bytes: [u8]) fails Error {
  claim @differs_only_at(path, old self)
  claim @contents(path) == if succeeds { some(bytes) } else { (old self).contents(path) }
  claim if (old self).can_be_file(path) {
    succeeds or fails Error { reason: :no_space, .. }
  } else {
    fails
  }

  @store_file(@locate_file(path), bytes) catch NoSpace(_) { fail Error { reason: :no_space, path } }
}

pub fn Volume.read(edit self, path: Str) -> List<u8> fails Error {
  claim if (old self).contents(path) is some(bytes) { succeeds and result == bytes } else { fails }
  claim @is_like(old self)

  @read_at(path, 0, Size.largest())
}

// Returns `count` bytes from `offset` on, or fewer if the file ends first.
pub fn Volume.read_at(edit self, path: Str, offset: Size, count: Size) -> List<u8> fails Error {
  claim if (old self).contents(path) is some(bytes) {
    succeeds and result == bytes[min(offset, bytes.size)..min(offset + count, bytes.size)]
  } else {
    fails
  }

  claim @is_like(old self)

  (at, file) = @find_file(path)
  wanted = Span { start: offset, end: offset + count }
  @directories.value_at(at.directory).read(edit @store, file, wanted)
}

pub fn Volume.size_of(edit self, path: Str) -> Size fails Error {
  claim if (old self).contents(path) is some(bytes) {
    succeeds and result == bytes.size
  } else {
    fails
  }

  claim @is_like(old self)

  (at, file) = @find_file(path)
  @directories.value_at(at.directory).size_of(edit @store, file)
}

// Opens a file that exists. Changes to it only reach the volume when it's given to `save`.
pub fn Volume.open(edit self, path: Str) -> OpenFile fails Error {
  claim if (old self).contents(path) is some(bytes) {
    succeeds and result.path == path and result.contents == bytes
  } else {
    fails
  }

  claim @is_like(old self)

  open_file.holding(path, @read(path), @renumberings.count, @store.disk.size)
}

// Opens an empty file, which only appears in its directory when it's given to `save`.
pub fn Volume.create(self, path: Str) -> OpenFile fails Error {
  _ = @locate_file(path)
  open_file.holding(path, [], @renumberings.count, @store.disk.size)
}

// Writes an open file to its path. It stays open, so a save that fails can be tried again.
//
// It's refused with `renumbered` if the path belonged to a shot that has been renumbered since the
// file was opened or created, as the name may now be another frame's.
pub fn Volume.save(edit self, file: OpenFile) fails Error {
  claim @differs_only_at(file.path, old self)
  claim @contents(file.path)
    == if succeeds { some(file.contents) } else { (old self).contents(file.path) }
  claim if (old self).is_stale(file) {
    fails Error { reason: :renumbered, .. }
  } else if (old self).can_be_file(file.path) {
    succeeds or fails Error { reason: :no_space, .. }
  } else {
    fails
  }

  if @is_stale(file) { fail Error { reason: :renumbered, path: file.path } }
  @write(file.path, file.contents)
}

fn Volume.is_stale(self, file: OpenFile) -> Bool {
  path_rules.locate(file.path) is some(at)
    and @renumberings.since(file.opened_at, at.directory, at.name)
}

// Removes a file.
pub fn Volume.remove(edit self, path: Str) fails Error {
  claim @differs_only_at(path, old self) and @contents(path) is none
  claim succeeds == ((old self).contents(path) is not none)

  at = @locate_file(path)
  proof files_are_held(@parent(at), @store)
  was_there = @directories.value_at(at.directory).remove_file(edit @store, at.name)
  proof volume_changes(at.directory, old self, @directories, @store)
  if not was_there { fail Error { reason: :not_found, path } }
}

// Gives a file or a directory a new path. A file replaces any file that's there, and a directory
// replaces nothing.
//
// A frame's place depends on its name, so a file is copied if either name is a frame's.
pub fn Volume.rename(edit self, from: Str, to: Str) fails Error {
  claim if fails { @has_files_of(old self) }
  claim if succeeds and not (old self).is_directory(from) {
    (old self).contents(from) is some(bytes) and @has_directories_of(old self) and every key: Text {
      every name: Text {
        @contents_at(key, name)
          == if is_at(to, key, name) {
            some(bytes)
          } else if is_at(from, key, name) {
            none
          } else {
            (old self).contents_at(key, name)
          }
      }
    }
  }

  claim if succeeds and (old self).is_directory(from) {
    path_rules.directory_path(from) is some(source)
      and path_rules.directory_path(to) is some(target)
      and @has_moved(source, target, old self)
  }

  if path_rules.directory_path(from) is some(key) and @directories.has(key) {
    return @rename_directory(key, to)
  }

  (source, file) = @find_file(from)
  target = @locate_file(to)
  if source == target { return }
  if file is :ordinary(chain) and @parent(target).declared.home_of(target.name) is none {
    @relink(source, target, chain)
  } else {
    @write(to, @read(from))
    @remove(from)
  }
}

// Whether there's a file or a directory at this path. It doesn't touch the disk.
pub fn Volume.exists(self, path: Str) -> Bool {
  claim result == (@is_directory(path) or @contents(path) is not none)

  proof if path_rules.locate(path) is some(at) { listed_files_have_contents(self, at.directory) }
  if path_rules.directory_path(path) is some(key) and @directories.has(key) { return true }
  at = path_rules.locate(path) else return false
  @directories.get(at.directory) is some(parent) and parent.find_file(at.name) is not none
}

// The names in a directory, just as they were created, in the order of their bytes.
pub fn Volume.list(self, path: Str) -> List<Text> fails Error {
  claim if path_rules.directory_path(path) is some(key) and @directories.has(key) {
    succeeds and result.is_sorted() and every name: Text {
      result.count_of(name) == if @has_name(key, name) { 1 } else { 0 }
    }
  } else {
    fails
  }

  @directories[@find_directory(path)].names()
}

// The bytes that a directory's record takes on the disk, without those of the directories below it.
pub fn Volume.directory_size(self, path: Str) -> Size fails Error {
  @record_size(@find_directory(path))
}

// Makes a directory, and any above it that don't exist yet. It may exist already.
pub fn Volume.make_directories(edit self, path: Str) fails Error {
  claim @has_files_of(old self)

  key = path_rules.directory_path(path) else fail Error { reason: :bad_path, path }
  if key.is_empty() { return }

  // A file can only be in the way in a directory that existed, so nothing is made before a failure.
  var parent = ""
  for name in key.split('/') {
    invariant @has_files_of(old self)

    child = path_rules.join(parent, name)
    if not @directories.has(child) {
      if @directories[parent].find_file(name) is not none {
        fail Error { reason: :already_exists, path: child }
      }

      @add_subdirectory(parent, name)
      spec before = @directories
      @directories[child] = Directory()
      proof directory_changes(child, before, @store, @directories, @store)
    }

    parent = child
  }
}

// Removes a directory that has no names, reservations or declarations, other than the root.
pub fn Volume.remove_directory(edit self, path: Str) fails Error {
  claim @has_files_of(old self)

  key = @find_directory(path)
  at = path_rules.locate(key) else fail Error { reason: :bad_path, path }
  if not @directories[key].is_empty() { fail Error { reason: :not_empty, path } }
  @directories.swap_remove(key)
  proof directory_changes(key, old @directories, @store, @directories, @store)
  @remove_subdirectory(at.directory, at.name)
}

// The sequences in a directory, in the order of their patterns. It doesn't touch the disk.
pub fn Volume.sequences(self, path: Str) -> List<SequenceSummary> fails Error {
  found = @directories[@find_directory(path)]
  var all = found.shots().map(shot => summary.summarize(found, shot))
  all.sort_by(each => (each.pattern.prefix[..], each.pattern.digits, each.pattern.suffix[..]))
  all
}

// Declares a shot by a path such as "sh010/shot_####_cam2.exr". In that directory, every file whose
// name has just that many digits in place of the # marks is then one of its frames. The declared
// frames are `first`, `first + step` and so on, up to `last`, and any others are extras.
//
// It replaces any earlier declaration of the pattern, and sets no slots aside. Files that are there
// already may have to move, and empty slots are only given up for them if they then fit.
pub fn Volume.declare(edit self, path: Str, first: Int, last: Int, step: Int = 1) fails Error {
  claim @is_like(old self)
  claim if succeeds {
    @declaration_at(path) is some(shot)
      and (shot.first, shot.last, shot.step) == (first, last, step)
  } else {
    @has_declarations_of(old self)
  }

  (at, pattern) = @locate_pattern(path)
  shot = Declaration.of(pattern, first, last, step) else fail Error { reason: :bad_range, path }
  @redeclare(path, at, pattern, shot)
}

// Ends the declaration that has this path. Its files stay, and are grouped by the usual rule again.
pub fn Volume.withdraw(edit self, path: Str) fails Error {
  claim @is_like(old self)
  claim if succeeds { @declaration_at(path) is none } else { @has_declarations_of(old self) }

  (at, pattern) = @locate_pattern(path)
  if not @parent(at).declared.shots.has(pattern) { fail Error { reason: :not_found, path } }
  @redeclare(path, at, pattern, none)
}

fn Volume.redeclare(edit self, path: Str, at: Place, pattern: Pattern, shot: Declaration?)
    fails Error {
  proved require @is_place(at) and pattern.stands_alone()
  proved require if shot is some(its) { its.last < 10.power(pattern.digits) }
  claim @is_like(old self)
  claim if succeeds {
    @parent(at).declared.shots.get(pattern) == shot
  } else {
    @has_declarations_of(old self)
  }

  if @parent(at).declared.clash_with(pattern) or @parent(at).is_reserved(pattern) {
    fail Error { reason: :already_exists, path }
  }

  @make_change(:redeclare(at, pattern, shot)) catch _ { fail Error { reason: :no_space, path } }
}

// The calls below name a sequence by the path of any one of its frames, which needn't be present.

// Describes a sequence without touching the disk.
pub fn Volume.sequence(self, path: Str) -> SequenceSummary fails Error {
  at = @locate(path)
  summary.summarize(@parent(at), @shot_in(at, path))
}

// The declared frames that aren't there. For a sequence that isn't declared, it's the gaps between
// its first and last frames, whether those are present or reserved. It doesn't touch the disk.
pub fn Volume.missing(self, path: Str) -> List<FrameRange> fails Error {
  claim if @shot_at(path) is some((parent, pattern)) and parent.has_shot(pattern) {
    succeeds and are_missing(result, parent, pattern)
  } else {
    fails
  }

  at = @locate(path)
  summary.missing(@parent(at), @shot_in(at, path))
}

// The frames from `first` to `last` that aren't there, which is all of them if none has arrived. Of
// a declared shot, it only gives declared frames. It doesn't touch the disk.
pub fn Volume.missing_between(self, path: Str, first: Int, last: Int) -> List<FrameRange>
    fails Error {
  claim if @shot_at(path) is some((parent, pattern))
      and 0 <= first <= last < 10.power(pattern.digits) {
    succeeds and are_missing_between(result, parent, pattern, first, last)
  } else {
    fails
  }

  (at, pattern) = @locate_sequence(path)
  summary.missing_in(@parent(at), pattern, frames_between(path, pattern, first, last))
}

// Calls `show` with the number and the contents of each frame that's present, in playing order.
// It stops if `show` fails.
pub fn Volume.play<E>(edit self, path: Str, show: fn(Int, [u8]) fails E) fails Error | E {
  claim @is_like(old self)
  claim before show_frame(frame, bytes, _) {
    (old self).frame_bytes(path, frame) == bytes
      and every show_frame(earlier, _, _) returned _ { earlier < frame }
  }

  claim if succeeds {
    (old self).shot_at(path) is some((parent, pattern))
      and parent.has_shot(pattern)
      and every frame: Int {
        if (old self).frame_bytes(path, frame) is not none { show_frame(frame) returned _ }
      }
  }

  (at, pattern) = @find_sequence(path)
  proof files_are_held(@parent(at), @store)
  numbering = @parent(at).declared.numbering(pattern)
  if @directories.value_at(at.directory).sequences.get(pattern) is some(sequence) {
    sequence.play(edit @store, numbering, show)
  }
}

// Adds `offset`, which may be negative, to the number of every frame at once, and to a declared
// shot's first and last. No frame is copied, so it needs no room.
//
// It's refused with `bad_range` if one of those numbers would be negative or have too many digits,
// and then with `already_exists` while the sequence is reserved, or if a frame's new name is a
// subdirectory's or fits another pattern that's declared.
pub fn Volume.renumber(edit self, path: Str, offset: Int) fails Error {
  claim if fails or offset == 0 { identical(self, old self) }
  claim if succeeds { @has_renumbered(path, offset, old self) }
  claim if succeeds { @has_every_frame_of(path, offset, old self) }
  claim if succeeds and offset != 0 { @refuses_open_files_of(path, old self) }
  claim if (old self).shot_at(path) is some((parent, pattern)) and parent.has_shot(pattern) {
    if not parent.has_numbers_for(pattern, offset) {
      fails Error { reason: :bad_range, .. }
    } else if parent.is_reserved(pattern) or not parent.has_names_for(pattern, offset) {
      fails Error { reason: :already_exists, .. }
    } else {
      succeeds
    }
  } else {
    fails
  }

  (at, pattern) = @find_sequence(path)
  if not @parent(at).stays_in_range(pattern, offset) { fail Error { reason: :bad_range, path } }
  if @parent(at).is_reserved(pattern) or not @parent(at).owns_new_names(pattern, offset) {
    fail Error { reason: :already_exists, path }
  }

  if offset == 0 { return }
  @renumberings.add(@directories.key_at(at.directory), pattern, @parent(at).declared)
  @directories.value_at(at.directory).renumber(edit @store, pattern, offset)
  proof no_frame_is_lost((old self).parent(at), old @store.disk.image, pattern, offset)
  proof volume_changes(at.directory, old self, @directories, @store)
}

// Sets aside one row of slots for the frames from `first` to `last`, each with room for
// `frame_size` bytes. They're never given up or resized, so a full disk can't refuse such a frame.
// Of a declared shot, only the declared frames get slots.
//
// It replaces any earlier reservation. If the sequence exists, it's copied into the new slots, and
// the disk needs room for both. Empty slots are only given up for it if it then fits.
pub fn Volume.reserve(edit self, path: Str, first: Int, last: Int, frame_size: Size) fails Error {
  claim @is_like(old self)

  (at, pattern) = @locate_sequence(path)
  frames = frames_between(path, pattern, first, last)
  slot_size = slots.size_for(frame_size)
  @make_change(:reserve(at, pattern, frames, slot_size)) catch _ {
    fail Error { reason: :no_space, path }
  }
}

// Ends a sequence's reservation, if it has one. Its frames stay, but may move if their slots don't
// suit them.
pub fn Volume.unreserve(edit self, path: Str) fails Error {
  claim @is_like(old self)

  (at, pattern) = @find_sequence(path)
  @directories.value_at(at.directory).unreserve(edit @store, pattern)
  proof volume_changes(at.directory, old self, @directories, @store)
}

// Lays a sequence out afresh, in slots that suit its frames and with none to spare at the ends.
// It's for a shot that was rendered on a crowded disk, and needs room for a second copy. Empty
// slots are only given up for it if it then fits.
//
// If that room is in short gaps, a shot that isn't reserved is laid out in those and in its own
// space, so long as it then seeks less. Failing that, the stretches whose slots don't suit them are
// moved one at a time, as far as they fit. It's only refused if no frame can move.
pub fn Volume.repack(edit self, path: Str) fails Error {
  claim @is_like(old self)

  (at, pattern) = @find_sequence(path)
  if not @parent(at).sequences.has(pattern) { return }
  @repack_somehow(at, pattern) catch _ { fail Error { reason: :no_space, path } }
}
