// Renders a shot out of order, finds the frames that a broken machine dropped, and plays it.

import random

import frameseq { Volume }

const any_frame = "sh010/beauty.0000.exr"

fn render(edit volume: Volume, frame: Int, size: Size) {
  volume.write("sh010/beauty.{frame.zero_pad(4)}.exr", List.filled(size, u8(frame % 256)))
}

fn report(edit volume: Volume) {
  Console.print("  {volume.sequence(any_frame)}")
  Console.print("  missing: {volume.missing_between(any_frame, 1, 2000)}")
  Console.print("  directory: {volume.directory_size("sh010")} bytes")

  volume.reset_activity()
  var played = 0
  volume.play(any_frame, (_, _) => { played += 1 })
  Console.print(
    "  played {played} frames with {volume.activity().seeks.with_noun("seek", "seeks")}"
  )
}

fn main() {
  var volume = Volume(1 << 40), rng = random.new(7)
  volume.make_directories("sh010")

  var frames = List.filled_by(2000, i => i + 1)
  rng.shuffle(edit frames)
  for frame in frames {
    is_dropped = 417 <= frame <= 420 or frame == 1300
    if not is_dropped { render(edit volume, frame, 20_000 + rng.below(4000)) }
  }

  Console.print("After the farm finishes, in random order:")
  report(edit volume)

  for gap in volume.missing(any_frame) {
    for frame in gap.first..=gap.last { render(edit volume, frame, 22_000) }
  }

  Console.print("After the missing frames are rendered again:")
  report(edit volume)

  render(edit volume, 900, 500_000)
  Console.print("After frame 900 gets an explosion, and outgrows its slot:")
  report(edit volume)
}
