// Frames that are large enough to be copied and read ahead on all cores, which `stet test` never
// uses. Every byte is compared, while frames just ahead of the reader are rendered again.

import random

import frameseq { Volume }

data Shot { name: Text, frame_count: Int, usual_size: Int }

const shots: List<Shot> = [
  Shot { name: "small", frame_count: 4000, usual_size: 10_000 },
  Shot { name: "large", frame_count: 300, usual_size: 1_000_000 },
]

// `takes` says where in `pixels` each file's contents were cut from.
type Studio { pixels: List<u8>, rng: random.Rng, takes: Map<Text, (Int, Int)> = Map() }

fn Shot.path(self, frame: Int) -> Text { "{@name}.{frame.zero_pad(4)}.exr" }

fn Studio.render(edit self, edit volume: Volume, shot: Shot, frame: Int) {
  var size = shot.usual_size * @rng.between(90, 110) / 100
  if @rng.below(100) == 0 { size *= 3 }
  start = @rng.below(100_000)
  volume.write(shot.path(frame), @pixels[start..start + size])
  @takes[shot.path(frame)] = (start, start + size)
}

fn Studio.check(self, path: Str, bytes: [u8]) {
  (start, end) = @takes[path]
  if bytes != @pixels[start..end] { panic("{path} isn't its latest take") }
}

fn main() {
  var volume = Volume(4 << 40), rng = random.new(1)
  var jobs = shots.flat_map(shot => List.filled_by(shot.frame_count, frame => (copy shot, frame)))
  rng.shuffle(edit jobs)
  pixels = rng.bytes(3_400_000)
  var studio = Studio { pixels, rng }
  for (shot, frame) in jobs { studio.render(edit volume, shot, frame) }

  volume = Volume.mount(volume.unmount())
  for shot in shots {
    for frame in 0..shot.frame_count {
      studio.check(shot.path(frame), volume.read(shot.path(frame)))
      if frame % 130 == 50 { studio.render(edit volume, shot, frame + 1) }
    }

    volume.play(shot.path(0), (frame, bytes) => studio.check(shot.path(frame), bytes))
  }
}
