// Saves a volume's directories on its disk, and finds them again.
//
// The catalog is each directory's record, breadth first from the root, stored as a chain. The free
// space isn't saved, since it's whatever nothing claims. The first sector says where the catalog
// is, in little-endian numbers:
//
//   8 bytes  "FRAMESQ1"
//   8 bytes  the address of the catalog's chain
//   8 bytes  the catalog's size
//   4 bytes  its CRC-32C
//   8 bytes  how many renumberings there have been, which is left blank until the first

part proofs/catalog

import crc
import cursor

import ./chains { Chain }
import ./directory { Directory, directory_stays, files_are_held }
import ./disk { SimulatedDisk }
import ./errors { MountError }
import ./path_rules
import ./records
import ./spans
import ./store { NoSpace, Store, sector_size }

const magic = "FRAMESQ1"

// Each directory, by its whole path. The root's is empty.
pub type Directories = Map<Text, Directory>

// If it fails, nothing has changed.
pub fn save(edit store: Store, directories: Directories, renumberings: Int) fails NoSpace {
  claim if fails { store.is_like(old store) }

  var catalog = List<u8>()
  var waiting = Deque<Text>()
  waiting.push_back("")
  while waiting.pop_front() is some(path) {
    records.put_directory(edit catalog, directories[path])
    for name in directories[path].subdirectories { waiting.push_back(path_rules.join(path, name)) }
  }

  chain = chains.write(edit store, catalog)
  var label = copy magic.bytes
  label.put_le_i64(chain.start)
  label.put_le_i64(chain.size)
  label.put_le32(crc.crc32c(0, catalog))
  if renumberings > 0 { label.put_le_i64(renumberings) }
  store.disk.write(0, label)
}

// Also returns how many renumberings there have been.
pub fn load(take saved: SimulatedDisk) -> (Store, Directories, Size) fails MountError {
  claim if succeeds { account_for(result.1, result.0) }

  if saved.size < sector_size { fail :not_a_volume }
  var label = List<u8>(), opened = Store(saved)
  opened.disk.read(0, sector_size, edit label)
  if not label.starts_with(magic) { fail :not_a_volume }
  directories = read_directories(edit opened, label) else fail :damaged
  renumberings = Size.of(Int.wrap(label.load_le64(28))) else fail :damaged
  (opened, directories, renumberings)
}

fn read_directories(edit store: Store, label: [u8]) -> Directories? {
  proved require every n: Int { not store.is_taken(n) }
  claim if result is some(found) { account_for(found, store) }

  chain = Chain { start: try label.le_i64(8), size: try Size.of(try label.le_i64(16)) }
  if not chain.adopt(edit store) { return none }
  catalog = chain.read(edit store, spans.everything)
  if label.le32(24) != crc.crc32c(0, catalog) { return none }

  var directories = Directories(), input = cursor.new(catalog)
  var waiting = Deque<Text>()
  waiting.push_back("")
  while waiting.pop_front() is some(path) {
    invariant are_in(directories, store) and every n: Int {
      if any_uses(directories, store.disk.image, n) {
        not chain.uses(store.disk.image, n)
      } else {
        store.is_taken(n) == chain.uses(store.disk.image, n)
      }
    }

    invariant chain.is_in(store)

    spec key = path
    spec before = directories
    spec earlier = store
    found = try records.get_directory(edit input, edit store)
    for name in found.subdirectories { waiting.push_back(path_rules.join(path, name)) }
    if directories.put(path, found) is not none {
      panic("no directory has two subdirectories of one name")
    }

    proof used_space_is_taken(before, earlier)
    proof one_directory_changes(key, before, earlier, directories, store)
  }

  if not input.is_at_end() { return none }

  // This comes last, so that a file that claims the catalog's space is refused.
  spec loaded = store
  chain.release(edit store)
  proof used_space_is_taken(directories, loaded)
  proof directories_stay(directories, loaded, store)
  directories
}
