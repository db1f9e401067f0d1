// Rules about several calls on a volume, made as an importer would make them.

import ./frameseq { Volume }

// Whatever its size, and whether or not it's refused, a frame never spills into another file.
pub fn a_neighbor_is_unharmed(
  edit volume: Volume,
  paths: (Str, Str),
  first: [u8],
  second: [u8],
) -> Bool {
  require paths.0.trim_prefix("/") != paths.1.trim_prefix("/")
  claim result

  volume.write(paths.0, first) catch _ { return true }
  volume.write(paths.1, second) catch _ {}
  volume.repack(paths.0) catch _ {}
  volume.remove(paths.1) catch _ {}
  (volume.read(paths.0) catch _ { return false }) == first
}

// Whatever a renumbering has brought to an open file's name is still there after a save.
pub fn a_renumbered_frame_is_unharmed(edit volume: Volume, path: Str, offset: Int) -> Bool {
  require offset != 0
  claim result

  file = volume.open(path) catch _ {
    volume.create(path) catch _ { return true }
  }

  volume.renumber(path, offset) catch _ { return true }
  moved = volume.read(path) catch _ { return true }
  volume.save(file) catch _ {}
  (volume.read(path) catch _ { return false }) == moved
}

pub data Stopped {}

// This has the claims of `play` proved for a viewer that can fail.
pub fn play_until(edit volume: Volume, path: Str, last: Int) {
  volume.play(path, (frame, _) => if frame > last { fail Stopped {} })
}
