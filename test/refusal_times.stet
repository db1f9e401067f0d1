// A full disk may be asked for room again and again. So whatever the call, and whatever has filled
// the disk, a refusal mustn't take longer because there's more on the volume.

import frameseq { Error, Volume }

// The disk is filled with a few of these, and then with many.
type Clutter = bands | free_gaps | sequences | directories | reserved_gaps

const few = 100
const many = 20_000

// Work in proportion to the clutter would take 200 times as long.
const worst_slowdown = 10

// Each one needs a slot of the shot a.####.exr, or more room than the disk has.
type Call = next_frame | far_frame | large_frame | file | rename | reserve | repack

const sector = 512
const frame_size = 3000

fn add(edit volume: Volume, clutter: Clutter, n: Int) {
  even_frame = "b.{(2 * n).zero_pad(5)}.exr"
  match clutter {
    :bands => volume.write(even_frame, "x")
    :free_gaps => for kind in ["kept", "removed"] { volume.write("{kind}.x{n}", "x") }
    :sequences => volume.write("shot_{n}_cam2.exr", "x")
    :directories => volume.make_directories("sh{n}")
    :reserved_gaps => volume.write(even_frame, "x")
  }
}

fn full_volume(clutter: Clutter, count: Int, pixels: [u8]) -> Volume {
  var volume = Volume((100 + 2 * count) * sector)
  for frame in 1..=9 { volume.write("a.000{frame}.exr", pixels[..frame_size]) }
  volume.write("partial.tmp", "x")
  if clutter is :reserved_gaps { volume.reserve("b.00000.exr", 0, 2 * count, 1) }
  for n in 0..count { add(edit volume, clutter, n) }

  // At worst, each sector is a piece of its own with a link of 16 bytes.
  for n in 0..100 {
    unused = (volume.free_bytes() + volume.spare_bytes()) / sector
    volume.write("filler.x{n}", pixels[..unused * (sector - 16)])
  }

  if clutter is :free_gaps {
    for n in 0..count { volume.remove("removed.x{n}") }
  }

  volume
}

fn make(edit volume: Volume, call: Call, pixels: [u8]) fails Error {
  match call {
    :next_frame => volume.write("a.0010.exr", "x")
    :far_frame => volume.write("a.5000.exr", "x")
    :large_frame => volume.write("a.0010.exr", pixels[..2 * frame_size])
    :file => volume.write("review.mov", pixels[..volume.free_bytes() + 1])
    :rename => volume.rename("partial.tmp", "a.0010.exr")
    :reserve => volume.reserve("c.0000.exr", 1, 2, frame_size)
    :repack => volume.repack("a.0000.exr")
  }
}

fn time_refusals(edit volume: Volume, call: Call, pixels: [u8]) -> Duration {
  start = Clock.monotonic()
  for _ in 0..10 {
    make(edit volume, call, pixels) catch error {
      if error.reason != :no_space { panic("{error}") }
      continue
    }

    panic("a full disk accepted the call {call}")
  }

  Clock.monotonic() - start
}

// The best of many tries leaves out whatever else the machine is doing.
fn best_time(edit volume: Volume, call: Call, pixels: [u8]) -> Duration {
  var best = 1h
  for _ in 0..20 { best = min(best, time_refusals(edit volume, call, pixels)) }
  best
}

fn main() -> u8 {
  pixels = List.filled((100 + 2 * many) * sector, u8(1))
  var status = u8(0)
  for clutter in Clutter.all {
    var small = full_volume(clutter, few, pixels), large = full_volume(clutter, many, pixels)
    for call in Call.all {
      (usual, time) = (best_time(edit small, call, pixels), best_time(edit large, call, pixels))
      if time > max(usual, 1us) * worst_slowdown {
        Log.line("refusing {call} took {usual} among few {clutter}, and {time} among many")
        status = 1
      }
    }

    var played = 0
    large.play("a.0000.exr", (_, _) => { played += 1 })
    if played != 9 { panic("{played} frames played after the refusals") }
  }

  status
}
