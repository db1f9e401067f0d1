// Repacking a shot that a full disk has scattered, when what's free is in many gaps.

import frameseq { Volume }

import ./shots { arrivals, frame_path, in_turns, picture, seeks_to_play }

const frame_size = 20_000
const passes: List<Text> = ["a", "b", "c", "d", "e", "f", "g", "h", "i", "j"]

// The frames of the first pass are just those that `seeks_to_play` expects.
fn picture_of(pass: Int, frame: Int) -> List<u8> { picture(frame + 10_000 * pass, frame_size) }

// Ten passes overfill the disk, all but the first few are removed, and the first is written again.
fn cleared_up(machines: Int, count: Int, kept: Int) -> (Volume, List<(Int, Int)>) {
  var volume = Volume(passes.size * count * frame_size), stored = List<(Int, Int)>()
  for frame in in_turns(machines, count) {
    for pass, name in passes {
      volume.write(frame_path(name, frame), picture_of(pass, frame)) catch _ { continue }
      stored.push((pass, frame))
    }
  }

  expect stored.size < passes.size * count
  for (pass, frame) in stored {
    if pass >= kept { volume.remove(frame_path(passes[pass], frame)) }
  }

  for frame in arrivals(:forward, count) {
    volume.write(frame_path("a", frame), picture_of(0, frame))
  }

  (volume, stored.filter(((pass, _)) => pass < kept))
}

test "a scattered shot that's left alone on its disk is repacked in one piece" {
  (machines, count) = each((100, 2000), (10, 240))
  var volume = cleared_up(machines, count, 1).0
  volume.repack("a.0000.exr")
  expect volume.sequence("a.0000.exr").frame_count == count
  expect seeks_to_play(edit volume, "a", _ => frame_size) == 1 and volume.directory_size("") < 40
}

test "a scattered shot is repacked in the gaps between four others" {
  (cleared, stored) = cleared_up(100, 2000, 5)
  var volume = cleared
  volume.repack("a.0000.exr")
  expect seeks_to_play(edit volume, "a", _ => frame_size) <= 220
  for (pass, frame) in stored {
    expect volume.read(frame_path(passes[pass], frame)) == picture_of(pass, frame)
  }
}
