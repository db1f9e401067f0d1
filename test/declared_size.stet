// Declares and withdraws shots far longer than real ones, and far more of them in one directory.

import random

import frameseq { Volume }

import ./checks { check, seeks_to_play }

const frame_count = 100_000
const shot_count = 3000

fn path_of(frame: Int) -> Text { "shot_{frame.zero_pad(6)}_cam2.exr" }

fn holds_its_path(frame: Int, bytes: [u8]) -> Bool { bytes == path_of(frame).bytes }

fn one_long_shot(disk_size: Int) {
  var volume = Volume(disk_size), rng = random.new(1)
  var frames = List.filled_by(frame_count, n => 2 * n)
  rng.shuffle(edit frames)
  for frame in frames { volume.write(path_of(frame), path_of(frame)) }
  listed = volume.list("")

  volume.declare("shot_######_cam2.exr", 0, 2 * frame_count - 1, 2)
  check(volume.directory_size("") < 80 and volume.missing(path_of(0)).is_empty(), "it's whole")
  seeks = seeks_to_play(edit volume, path_of(0), frame_count, holds_its_path)
  check(seeks == 1, "it plays with one seek")

  // Two frames in three become extras, and then half of the shot is missing.
  volume.declare("shot_######_cam2.exr", 0, 2 * frame_count - 1, 3)
  volume = Volume.mount(volume.unmount())
  check(volume.sequence(path_of(0)).extras.size == frame_count * 2 / 3, "the extras are apart")
  _ = seeks_to_play(edit volume, path_of(0), frame_count, holds_its_path)
  volume.declare("shot_######_cam2.exr", 0, 2 * frame_count - 1, 1)
  check(volume.missing(path_of(0)).size == frame_count, "the in-betweens are missing")

  volume.withdraw("shot_######_cam2.exr")
  check(volume.sequences("").size == frame_count and volume.list("") == listed, "the files stay")
}

fn many_shots() {
  var volume = Volume(1 << 40)
  for shot in 0..shot_count { volume.declare("pass{shot}_####_cam2.exr", 1, 60, 2) }
  for frame in 1..60 by 2 {
    for shot in 0..shot_count {
      volume.write("pass{shot}_{frame.zero_pad(4)}_cam2.exr", "pixels")
    }
  }

  volume = Volume.mount(volume.unmount())
  shots = volume.sequences("")
  check(shots.size == shot_count and shots.all(shot => shot.frame_count == 30), "each is whole")
}

fn main() {
  one_long_shot(1 << 40)
  one_long_shot(512 * (frame_count + frame_count / 10))
  many_shots()
}
