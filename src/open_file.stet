// A file that's read and written through a position.
//
// Its contents are held in memory until it's saved. A frame's place depends on its final size, and
// a frame that's half rendered should still count as missing.

import ./errors { Error }

pub unique type OpenFile {
  pub readonly path: Text,
  pub readonly contents: List<u8>,
  pub readonly position: Size = 0,

  // How many renumberings its volume had had when it was opened.
  pub readonly opened_at: Int,

  // No file can be larger than its disk.
  disk_size: Size,
}

// It's not a method, since only a volume should open files.
pub fn holding(path: Str, take contents: List<u8>, opened_at: Int, disk_size: Size) -> OpenFile {
  OpenFile { path, contents, opened_at, disk_size }
}

// The position may be past the end. A write there fills the hole with zeros.
pub fn OpenFile.seek(edit self, position: Size) { @position = position }

// Returns the next `count` bytes, or fewer if the file ends first.
pub fn OpenFile.read(edit self, count: Size) -> List<u8> {
  if @position >= @contents.size { return [] }
  start = @position
  @position = min(start + count, @contents.size)
  copy @contents[start..@position]
}

pub fn OpenFile.write(edit self, bytes: [u8]) fails Error {
  if bytes.is_empty() { return }
  end = @position + bytes.size
  if end > @contents.size { @resize(end) }
  @contents[@position..end].copy_from(bytes)
  @position = end
}

// Cuts the file short, or lengthens it with zeros.
pub fn OpenFile.resize(edit self, size: Int) fails Error {
  require size >= 0

  if size > @disk_size { fail Error { reason: :no_space, path: @path } }
  @contents.truncate(size)
  @contents.grow_to(size, 0)
}
