import random

const shots = ["a", "b", "c"]

// Three unfinished shots with frames of many sizes, in two groups that are out of each other's
// reach.
fn crowded_volume(seed: Int) -> Volume {
  var rng = random.new(seed), volume = Volume((50 + rng.below(400)) * sector_size)
  for _ in 0..30 {
    frame = 500 * rng.below(2) + rng.below(30)
    bytes = List.filled(rng.below([400, 3000][rng.below(2)]), u8(1))
    volume.write("{shots[rng.below(3)]}.{frame.zero_pad(3)}.exr", bytes) catch _ {}
  }

  volume
}

// Repacks the shot, or reserves this many frames of it.
fn Volume.accepts(edit self, shot: Str, reserved: Int) -> Bool {
  path = "{shot}.000.exr"
  (if reserved == 0 { @repack(path) } else { @reserve(path, 1, reserved, 600) }) catch _ {
    return false
  }

  true
}

test "a repack or a reservation is accepted if it would fit once the spare slots were gone" (
  seed: u32,
) {
  for shot in shots[..] + ["new"] {
    for reserved in [0, 3, 12, 40] {
      var volume = crowded_volume(seed), trimmed = crowded_volume(seed)
      trimmed.trim(:everywhere)
      if trimmed.accepts(shot, reserved) { expect volume.accepts(shot, reserved) }
    }
  }
}
