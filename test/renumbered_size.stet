// Renumbers shots far longer than real ones, with gaps and extras, on a disk with no sector free.

import random

import frameseq { Volume }

import ./checks { check, seeks_to_play }

const frame_count = 100_000
const last_frame = 2 * frame_count - 1

fn path_of(frame: Int) -> Text { "scan.{frame.zero_pad(6)}.dpx" }

// Each frame holds the path that it had before it was moved by `offset`.
fn seeks_when_moved(edit volume: Volume, offset: Int) -> Int {
  seeks_to_play(edit volume, path_of(0), frame_count, (frame, bytes) => {
    bytes == path_of(frame - offset).bytes
  })
}

// The empty slots are given up for these files, which leaves a band for each run of frames.
fn fill_up(edit volume: Volume) {
  var files = 0
  while volume.free_bytes() + volume.spare_bytes() > 0 {
    sectors = (volume.free_bytes() + volume.spare_bytes()) / 512
    volume.write("filler.r{files}", List.filled(496 * sectors, u8(1)))
    files += 1
  }
}

fn renumber_long_shot(step: Int) {
  var volume = Volume(6 * 512 * frame_count), rng = random.new(step)
  if step > 1 { volume.declare("scan.######.dpx", 0, last_frame, step) }
  for n in 0..frame_count {
    path = path_of(2 * n + rng.below(2))
    volume.write(path, path)
  }

  fill_up(edit volume)
  seeks = seeks_when_moved(edit volume, 0)
  var moved = 0
  for offset in [1, 999_998 - last_frame, -1000] {
    volume.reset_activity()
    volume.renumber(path_of(0), offset)
    moved += offset
    check(volume.activity().bytes_written == 8 * frame_count, "just the numbers are written")
    check(seeks_when_moved(edit volume, moved) == seeks, "it seeks no more than it did")
  }

  volume.remove("filler.r0")
  volume = Volume.mount(volume.unmount())
  check(seeks_when_moved(edit volume, moved) == seeks, "it's the same after a mount")
}

fn main() {
  for step in 1..=3 { renumber_long_shot(step) }
}
