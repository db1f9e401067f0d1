// Disks that earlier versions of the package saved. Each frame holds the number that it was written
// under, and then zeros.

import cursor

import frameseq { Error, FrameRange, SimulatedDisk, Volume }

import ./shots { seeks_to_show }

// The first three are from when a sequence had only one size of slot. Each has a file of notes too.

// Frames 1001 to 1500, of which 1200 to 1299 are large and stored elsewhere.
const seeking: [u8] = embed "old_seeking.sectors"

// Frames 1001 to 1956, up to 1200 large, whose large slots filled the disk.
const full: [u8] = embed "old_full.sectors"

// 1,753 shuffled frames, large from 2000 to 2399, whose large slots filled 220,000,000 bytes.
const scattered: [u8] = embed "old_scattered.sectors"

// Two shots on twos. One is uneven, has an extra and was renumbered by 1000, and one is reserved.
const declared: [u8] = embed "old_declared.sectors"

const any_frame = "fx.0000.exr"

// Each sector that isn't blank is given by its number, a count and that many of its first bytes. A
// count of 0 stands for all of them.
fn mounted(sectors: [u8], disk_size: Size = 120_000_000) -> Volume {
  var disk = SimulatedDisk.new(disk_size), input = cursor.new(sectors)
  while not input.is_at_end() {
    at = 512 * Int(input.le32())
    count = Int(input.u8())
    disk.write(at, input.bytes(if count == 0 { 512 } else { count }))
  }

  Volume.mount(disk)
}

fn numbered(frame: Int, size: Int) -> List<u8> {
  var bytes = copy "{frame}".bytes
  bytes.grow_to(size, 0)
  bytes
}

fn labeled(frame: Int, first_large: Int, last_large: Int) -> List<u8> {
  numbered(frame, if first_large <= frame <= last_large { 100_000 } else { 2000 })
}

// Checks that the disk has its notes and the frames up to `last`, and plays those.
fn seeks_up_to(edit volume: Volume, last: Int, contents: fn(Int) -> List<u8>) -> Int {
  expect "{volume.sequence(any_frame)}" == "fx.####.exr 1001-{last}"
  expect volume.read("notes") == "approved".bytes
  seeks_to_show(edit volume, any_frame, contents)
}

test "an old disk mounts, and repacking stops its shot from seeking at every large frame" {
  var volume = mounted(seeking)
  expect seeks_up_to(edit volume, 1500, frame => labeled(frame, 1200, 1299)) == 201

  volume.repack(any_frame)
  expect seeks_up_to(edit volume, 1500, frame => labeled(frame, 1200, 1299)) == 1
  expect volume.sequence(any_frame).slot_size == 125_440
}

test "a shot on an old disk can be declared" {
  var volume = mounted(seeking)
  volume.declare("fx.####.exr", 1001, 1600, 2)
  expect volume.missing(any_frame).map(gap => "{gap}") == ["1501-1599x2"]
  volume.withdraw("fx.####.exr")
  expect seeks_up_to(edit volume, 1500, frame => labeled(frame, 1200, 1299)) == 1
}

test "repacking mends a shot that filled an old disk, even with no sector free" {
  var volume = mounted(full)
  if each(false, true) {
    volume.write("filler", List.filled(volume.free_bytes() - 16, u8(1)))
    expect volume.free_bytes() == 0
  }

  volume.repack(any_frame)
  expect seeks_up_to(edit volume, 1956, frame => labeled(frame, 1001, 1200)) == 1

  for frame in 1957..=3000 { volume.write("fx.{frame}.exr", labeled(frame, 1001, 1200)) }
  volume = Volume.mount(volume.unmount())
  expect seeks_up_to(edit volume, 3000, frame => labeled(frame, 1001, 1200)) == 1
}

test "repacking brings together a burst that lies between the slots that it shrinks" {
  var volume = mounted(scattered, 220_000_000)
  volume.repack(any_frame)
  shot = volume.sequence(any_frame)
  expect shot.frame_count == 1753 and shot.bands == 3 and shot.frames_elsewhere == 0
  volume.play(any_frame, (frame, bytes) => { expect bytes == labeled(frame, 2000, 2399) })
}

test "a giant that has no room for a copy doesn't keep the other frames in large slots" {
  var volume = mounted(full)
  giant = List.filled(230_000, u8(7))
  for frame in 1954..=1956 { volume.remove("fx.{frame}.exr") }
  unused = volume.free_bytes() + volume.spare_bytes()
  volume.write("filler", List.filled(unused - giant.size - 20_000, u8(1)))

  volume.write("fx.1201.exr", giant)
  expect volume.free_bytes() > 90_000_000
  expect seeks_up_to(edit volume, 1953, frame => {
    if frame == 1201 { giant } else { labeled(frame, 1001, 1200) }
  }) == 3
}

test "an old disk keeps its declarations, its extra, its renumbering and its reservation" {
  var volume = mounted(declared, 10_000_000)
  expect volume.sequences("").map(shot => "{shot}")
    == ["bg.####.exr 3", "fx.####.exr 1001-1599x2 +1002"]
  for frame in List.filled_by(300, n => 1 + 2 * n) + [2] {
    size = if 201 <= frame <= 399 { 20_000 } else { 2000 }
    expect volume.read("fx.{frame + 1000}.exr") == numbered(frame, size)
  }

  reserved = "bg.0003.exr"
  expect volume.read(reserved) == numbered(3, 2000)
  expect volume.sequence(reserved).reserved == FrameRange { first: 2, last: 8 }
  expect volume.missing(reserved).map(gap => "{gap}") == ["1", "5-9x2"]

  volume.reset_activity()
  volume.play(any_frame, (_, _) => {})
  expect volume.activity().seeks == 4 and volume.directory_size("") == 85
  expect volume.free_bytes() == 4_694_528 and volume.spare_bytes() == 0

  expect volume.withdraw("bg.####.exr") fails Error { reason: :already_exists, .. }
  expect volume.renumber(reserved, 1) fails Error { reason: :already_exists, .. }
  volume.unreserve(reserved)
  expect volume.spare_bytes() == 4096
}
