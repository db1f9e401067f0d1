// The words for claims about all of a volume's directories, and the lemmas about those.

part of catalog

// What a file holds on a disk, or none if there's no such file.
pub spec fn contents_in(directories: Directories, image: [u8], key: Str, name: Str) -> List<u8>? {
  directories.get(key)?.contents(image, name)
}

pub spec fn gives(directories: Directories, image: [u8], key: Str, n: Int) -> Bool {
  directories.get(key) is some(directory) and directory.uses(image, n)
}

pub spec fn any_uses(directories: Directories, image: [u8], n: Int) -> Bool {
  any key: Text { gives(directories, image, key, n) }
}

// Every file can be read, all of their space is taken, and no two directories share any.
pub spec fn are_in(directories: Directories, store: Store) -> Bool {
  (every key: Text {
    if directories.get(key) is some(directory) { directory.is_in(store) }
  })
    and every a: Text {
      every b: Text {
        every n: Int {
          a == b
            or not (gives(directories, store.disk.image, a, n)
              and gives(directories, store.disk.image, b, n))
        }
      }
    }
}

// The same, and no other space is taken.
pub spec fn account_for(directories: Directories, store: Store) -> Bool {
  are_in(directories, store) and every n: Int {
    store.is_taken(n) == any_uses(directories, store.disk.image, n)
  }
}

// A change to one directory harms no other, if it leaves their bytes alone.
pub proof fn one_directory_changes(
  key: Str,
  before: Directories,
  earlier: Store,
  after: Directories,
  store: Store,
) {
  require earlier.disk.size == store.disk.size, are_in(before, earlier)
  require every other: Text {
    other == key or identical(after.get(other), before.get(other))
  }

  require if after.get(key) is some(directory) { directory.is_in(store) }
  require every n: Int {
    if any_uses(before, earlier.disk.image, n) and not gives(before, earlier.disk.image, key, n) {
      not gives(after, store.disk.image, key, n) and store.byte_at(n) == earlier.byte_at(n)
    }
  }

  claim are_in(after, store)
  claim every n: Int {
    any_uses(after, store.disk.image, n)
      == (gives(after, store.disk.image, key, n)
        or (any_uses(before, earlier.disk.image, n)
          and not gives(before, earlier.disk.image, key, n)))
  }

  claim every other: Text {
    every name: Text {
      other == key
        or contents_in(after, store.disk.image, other, name)
          == contents_in(before, earlier.disk.image, other, name)
    }
  }

  prove every other: Text {
    if other != key and before.get(other) is some(directory) {
      directory.is_in(store)
        and (every n: Int {
          directory.uses(store.disk.image, n) == directory.uses(earlier.disk.image, n)
        })
        and every name: Text {
          directory.contents(store.disk.image, name) == directory.contents(earlier.disk.image, name)
        }
    }
  } by {
    if other != key and before.get(other) is some(directory) {
      directory_stays(directory, earlier, store)
    }
  }
}

// Only a write to their own space can change the directories' files.
pub proof fn directories_stay(directories: Directories, before: Store, after: Store) {
  require before.disk.size == after.disk.size, are_in(directories, before)
  require every n: Int {
    if any_uses(directories, before.disk.image, n) { after.byte_at(n) == before.byte_at(n) }
  }

  claim are_in(directories, after)
  claim every n: Int {
    any_uses(directories, after.disk.image, n) == any_uses(directories, before.disk.image, n)
  }

  claim every key: Text {
    every name: Text {
      contents_in(directories, after.disk.image, key, name)
        == contents_in(directories, before.disk.image, key, name)
    }
  }

  if directories.get("") is some(root) { directory_stays(root, before, after) }

  one_directory_changes("", directories, before, directories, after)
}

pub proof fn used_space_is_taken(directories: Directories, store: Store) {
  require are_in(directories, store)
  claim every n: Int {
    if any_uses(directories, store.disk.image, n) { store.is_taken(n) }
  }

  prove every key: Text {
    every n: Int {
      if gives(directories, store.disk.image, key, n) { store.is_taken(n) }
    }
  }
}

// A directory that spares the rest of the disk spares the rest of its volume. One that isn't there
// counts as empty.
pub proof fn directory_changes(
  key: Str,
  before: Directories,
  earlier: Store,
  after: Directories,
  store: Store,
) {
  require earlier.disk.size == store.disk.size, account_for(before, earlier)
  require every other: Text {
    other == key or identical(after.get(other), before.get(other))
  }

  require if after.get(key) is some(directory) { directory.is_in(store) }
  require every n: Int {
    (if gives(after, store.disk.image, key, n) { none } else { store.byte_at(n) })
      == if gives(before, earlier.disk.image, key, n) { none } else { earlier.byte_at(n) }
  }

  claim account_for(after, store)
  claim every other: Text {
    every name: Text {
      other == key
        or contents_in(after, store.disk.image, other, name)
          == contents_in(before, earlier.disk.image, other, name)
    }
  }

  one_directory_changes(key, before, earlier, after, store)
  used_space_is_taken(after, store)
}
