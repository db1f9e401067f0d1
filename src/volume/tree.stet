// Changes a volume's tree of names, without copying any file.

part of frameseq

// Gives an ordinary file another name that isn't a frame's, without copying it.
fn Volume.relink(edit self, source: Place, target: Place, chain: Chain) {
  spec from = (old @directories).key_at(source.directory)
  spec to = (old @directories).key_at(target.directory)
  proved require @is_place(source)
    and @is_place(target)
    and @parent(source).files.get(source.name) == chain
  proved require @parent(target).declared.home(target.name) is none
    and not @parent(target).subdirectories.has(target.name)
  claim @has_directories_of(old self) and every key: Text {
    every name: Text {
      @contents_at(key, name)
        == if key == to and name == target.name {
          (old self).contents_at(from, source.name)
        } else if key == from and name == source.name {
          none
        } else {
          (old self).contents_at(key, name)
        }
    }
  }

  @directories.value_at(source.directory).unlink(@store, source.name)
  proof one_directory_changes(from, old @directories, @store, @directories, @store)
  spec unlinked = @directories
  prove every n: Int {
    any_uses(unlinked, @store.disk.image, n)
      == (@store.is_taken(n) and not chain.uses(@store.disk.image, n))
  }

  prove every n: Int {
    gives(unlinked, @store.disk.image, to, n)
      == @directories.value_at(target.directory).uses(@store.disk.image, n)
  }

  @directories.value_at(target.directory).link(edit @store, target.name, chain)
  proof one_directory_changes(to, unlinked, old @store, @directories, @store)
  proof used_space_is_taken(@directories, @store)
}

fn Volume.rename_directory(edit self, from: Str, to: Str) fails Error {
  claim if fails {
    identical(self, old self)
  } else {
    path_rules.directory_path(to) is some(key) and @has_moved(from, key, old self)
  }

  source = path_rules.locate(from) else fail Error { reason: :bad_path, path: from }
  key = path_rules.directory_path(to) else fail Error { reason: :bad_path, path: to }
  if key == from { return }
  if @exists(key) { fail Error { reason: :already_exists, path: to } }
  if path_rules.is_within(key, from) { fail Error { reason: :bad_path, path: to } }
  target = @locate_file(key)

  @remove_subdirectory(source.directory, source.name)
  @add_subdirectory(@directories.key_at(target.directory), target.name)
  @move_tree(from, key)
  @renumberings.follow(from, key)
}

// Gives new keys to a directory and those below it.
fn Volume.move_tree(edit self, from: Str, to: Str) {
  claim @has_moved(from, to, old self)

  keys = @directories.keys().filter(each => path_rules.is_within(each, from))
  prove every j in 0..keys.size {
    every i in 0..j { keys[i] != keys[j] }
  }

  for done, old_key in keys {
    invariant every key, _ in old @directories {
      keys[..done].has(key) or @has_directory(key, old self, key)
    }

    invariant every key in keys[..done] {
      every new_key: Text {
        if new_key.bytes == moved_key(key, from, to) {
          @has_directory(new_key, old self, key) and not keys[done..].has(new_key)
        }
      }
    }

    invariant every new_key, _ in @directories {
      ((old @directories).has(new_key) and not keys[..done].has(new_key))
        or any key in keys[..done] { new_key.bytes == moved_key(key, from, to) }
    }

    @move_directory(old_key, "{to}{old_key[from.size..]}")
  }
}

// Gives one directory a new key, without those below it.
fn Volume.move_directory(edit self, from: Str, to: Str) {
  claim @has_directory(to, old self, from) and (to == from or not (old @directories).has(to))
  claim every key: Text {
    key == to
      or (if key == from or not (old @directories).has(key) {
        not @directories.has(key)
      } else {
        @has_directory(key, old self, key)
      })
  }

  moved = @directories.swap_remove(from) else panic("the key was just listed")
  proof one_directory_changes(from, old @directories, @store, @directories, @store)
  spec without = @directories
  if @directories.put(to, moved) is not none { panic("nothing is below a path that doesn't exist") }
  prove every n: Int {
    gives(@directories, @store.disk.image, to, n)
      == gives(old @directories, @store.disk.image, from, n)
  }

  proof one_directory_changes(to, without, @store, @directories, @store)
}

fn Volume.add_subdirectory(edit self, key: Str, name: Str) {
  proved require not @has_file(key, name)
  claim @has_files_of(old self) and @directories.keys() == (old @directories).keys()

  @directories[key].add_subdirectory(name)
  proof subdirectories_change((old @directories)[key], @directories[key], @store)
  proof directory_changes(key, old @directories, @store, @directories, @store)
}

fn Volume.remove_subdirectory(edit self, key: Str, name: Str) {
  claim @has_files_of(old self) and @directories.keys() == (old @directories).keys()
  claim every each: Text {
    every file: Text { @has_file(each, file) == (old self).has_file(each, file) }
  }

  @directories[key].remove_subdirectory(name)
  proof subdirectories_change((old @directories)[key], @directories[key], @store)
  proof directory_changes(key, old @directories, @store, @directories, @store)
}
