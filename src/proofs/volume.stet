// The words for a volume's claims. A directory's key is its whole path, with no / at either end.

part of frameseq

// What the file at a path holds, or none if there's no such file.
pub spec fn Volume.contents(self, path: Str) -> List<u8>? {
  at = try path_rules.locate(path)
  @contents_at(at.directory, at.name)
}

spec fn Volume.contents_at(self, key: Str, name: Str) -> List<u8>? {
  contents_in(@directories, @store.disk.image, key, name)
}

spec fn Volume.has_file(self, key: Str, name: Str) -> Bool {
  @directories.get(key) is some(found) and found.has_file(name)
}

spec fn Volume.has_name(self, key: Str, name: Str) -> Bool {
  @directories.get(key) is some(found) and found.has(name)
}

spec fn Volume.is_directory(self, path: Str) -> Bool {
  path_rules.directory_path(path) is some(key) and @directories.has(key)
}

// The path's directory exists, and has no subdirectory of that name.
spec fn Volume.can_be_file(self, path: Str) -> Bool {
  path_rules.locate(path) is some(at)
    and @directories.get(at.directory) is some(parent)
    and not parent.subdirectories.has(at.name)
}

// The directory that a path is in, and the pattern that its name belongs to there.
spec fn Volume.shot_at(self, path: Str) -> (Directory, Pattern)? {
  at = try path_rules.locate(path)
  parent = try @directories.get(at.directory)
  (parent, (try parent.declared.home(at.name)).pattern)
}

// What a frame of the shot at a path holds, or none if it isn't there.
spec fn Volume.frame_bytes(self, path: Str, frame: Int) -> List<u8>? {
  (parent, pattern) = try @shot_at(path)
  parent.frame_bytes(@store.disk.image, pattern, frame)
}

spec fn is_at(path: Str, key: Str, name: Str) -> Bool {
  path_rules.locate(path) is some(at) and at.directory == key and at.name == name
}

// It has the same directories in the same positions, with the same subdirectories.
spec fn Volume.has_directories_of(self, before: Volume) -> Bool {
  @directories.size == before.directories.size and every at in 0..@directories.size {
    @directories.key_at(at) == before.directories.key_at(at)
      and identical(
        @directories.value_at(at).subdirectories,
        before.directories.value_at(at).subdirectories,
      )
  }
}

// It has the same files, which hold the same bytes.
spec fn Volume.has_files_of(self, before: Volume) -> Bool {
  every key: Text {
    every name: Text { @contents_at(key, name) == before.contents_at(key, name) }
  }
}

// The same, apart from the file at one path.
spec fn Volume.differs_only_at(self, path: Str, before: Volume) -> Bool {
  @has_directories_of(before) and every key: Text {
    every name: Text {
      is_at(path, key, name) or @contents_at(key, name) == before.contents_at(key, name)
    }
  }
}

// Its directories, which are in the same positions, have the same declarations.
spec fn Volume.has_declarations_of(self, before: Volume) -> Bool {
  @directories.size == before.directories.size and every at in 0..@directories.size {
    identical(@directories.value_at(at).declared, before.directories.value_at(at).declared)
  }
}

// What's declared of the pattern at a path that has # marks.
spec fn Volume.declaration_at(self, path: Str) -> Declaration? {
  at = try path_rules.locate(path)
  (try @directories.get(at.directory)).declared.shots.get(try names.parse_pattern(at.name))
}

spec fn Volume.is_like(self, before: Volume) -> Bool {
  @has_directories_of(before) and @has_files_of(before)
}

// Its frames may have moved, and its empty slots may be gone.
spec fn Volume.is_unchanged(self, before: Volume) -> Bool {
  @is_like(before) and @has_declarations_of(before)
}

// Only a lack of space could stop a change.
spec fn Volume.can_try(self, change: Change) -> Bool {
  match change {
    :write(at, _) => @is_place(at) and not @parent(at).subdirectories.has(at.name)
    :redeclare(at, pattern, shot) => @is_place(at) and @parent(at).declared.can_have(pattern, shot)
    :reserve(at, pattern, _, _) => @is_place(at) and @parent(at).declared.allows(pattern)
    :repack(at, _) | :repack_in_gaps(at, _) => @is_place(at)
    :fit_catalog => true
  }
}

spec fn Volume.has_made(self, change: Change, before: Volume) -> Bool {
  match change {
    :write(at, bytes) => @has_written(at, bytes, before)
    :redeclare(at, pattern, shot) =>
      @is_like(before) and @is_place(at) and @parent(at).declared.shots.get(pattern) == shot
    :reserve(..) | :repack(..) | :repack_in_gaps(..) | :fit_catalog => @is_like(before)
  }
}

// The file at a place holds these bytes, and every other holds what it did.
spec fn Volume.has_written(self, at: Place, bytes: [u8], before: Volume) -> Bool {
  @has_directories_of(before) and @is_place(at) and every key: Text {
    every name: Text {
      @contents_at(key, name)
        == if key == @directories.key_at(at.directory) and name == at.name {
          some(bytes)
        } else {
          before.contents_at(key, name)
        }
    }
  }
}

// It has a directory with the files that another one had before.
spec fn Volume.has_directory(self, key: Str, before: Volume, old_key: Str) -> Bool {
  @directories.has(key)
    and every name: Text { @contents_at(key, name) == before.contents_at(old_key, name) }
}

spec fn moved_key(key: [u8], from: [u8], to: [u8]) -> [u8] {
  if key == from or (from + ['/']).is_prefix_of(key) { to + key[from.size..] } else { key }
}

// It has just the directories that it had, with their files, but those from one key down have
// moved to another.
spec fn Volume.has_moved(self, from: Str, to: Str, before: Volume) -> Bool {
  (every old_key, _ in before.directories {
    every key: Text {
      if key.bytes == moved_key(old_key, from, to) { @has_directory(key, before, old_key) }
    }
  })
    and every key, _ in @directories {
      any old_key, _ in before.directories { key.bytes == moved_key(old_key, from, to) }
    }
}

// The frames of the shot at a path have moved by an offset, as has any declaration of it, and every
// other file is as it was.
spec fn Volume.has_renumbered(self, path: Str, offset: Int, before: Volume) -> Bool {
  at = path_rules.locate(path) else return false
  (parent, pattern) = before.shot_at(path) else return false
  @has_directories_of(before)
    and @directories.get(at.directory) is some(found)
    and found.declared.are_moved(pattern, offset, parent.declared)
    and every key: Text {
      every name: Text {
        @contents_at(key, name)
          == if key == at.directory {
            parent.renumbered(before.store.disk.image, pattern, offset, name)
          } else {
            before.contents_at(key, name)
          }
      }
    }
}

// What each frame of the shot at a path held is in the file that has its new name.
spec fn Volume.has_every_frame_of(self, path: Str, offset: Int, before: Volume) -> Bool {
  at = path_rules.locate(path) else return false
  (parent, pattern) = before.shot_at(path) else return false
  every name: Text {
    every new_name: Text {
      if parent.is_moved_to(pattern, offset, name, new_name) {
        @contents_at(at.directory, new_name) == before.contents_at(at.directory, name)
      }
    }
  }
}

// Any file of the shot at a path is stale, if it was open before.
spec fn Volume.refuses_open_files_of(self, path: Str, before: Volume) -> Bool {
  at = path_rules.locate(path) else return false
  (parent, pattern) = before.shot_at(path) else return false
  every name: Text {
    every time: Int {
      if time <= before.renumberings.count and parent.declared.home(name)?.pattern == pattern {
        @renumberings.since(time, at.directory, name)
      }
    }
  }
}

// The files that are listed are those that have contents.
pub proof fn listed_files_have_contents(volume: Volume, key: Str) {
  claim every name: Text {
    volume.has_file(key, name) == (volume.contents_at(key, name) is not none)
  }

  if volume.directories.get(key) is some(found) { files_are_held(found, volume.store) }
}

spec fn Volume.is_place(self, at: Place) -> Bool { 0 <= at.directory < @directories.size }

spec fn Volume.is_place_of(self, at: Place, path: Str) -> Bool {
  @is_place(at) and is_at(path, @directories.key_at(at.directory), at.name)
}

// The directory at a position has changed, and has spared the rest of the disk.
proof fn volume_changes(at: Int, before: Volume, after: Directories, store: Store) {
  require before.store.disk.size == store.disk.size, 0 <= at < before.directories.size == after.size
  require every i in 0..after.size {
    after.key_at(i) == before.directories.key_at(i)
      and (i == at or identical(after.value_at(i), before.directories.value_at(i)))
  }

  require after.value_at(at).spares_the_rest(store, before.directories.value_at(at), before.store)
  claim account_for(after, store)
  claim every key: Text {
    every name: Text {
      key == after.key_at(at)
        or contents_in(after, store.disk.image, key, name) == before.contents_at(key, name)
    }
  }

  directory_changes(after.key_at(at), before.directories, before.store, after, store)
}
