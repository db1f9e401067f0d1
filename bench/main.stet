// Times a shot in each order of arrival. The arguments are its frames and their mean size in bytes.

import random

import frameseq { Volume }

const any_frame = "sh010/beauty.0000000.exr"

type Arrival = forward | backward | shuffled | farm

fn arrivals(order: Arrival, count: Size, edit rng: random.Rng) -> List<Int> {
  var frames = List.filled_by(count, i => i)
  match order {
    :forward => {}
    :backward => frames.reverse()
    :shuffled => rng.shuffle(edit frames)
    // Each of ten machines renders a tenth of the shot.
    :farm => frames.sort_by(frame => frame % count.ceil_div(10))
  }

  frames
}

fn timed<E>(work: fn() fails E) -> Duration fails E {
  start = Clock.monotonic()
  work()
  Clock.monotonic() - start
}

fn measure(order: Arrival, count: Size, mean_size: Size) {
  var volume = Volume(1 << 42), rng = random.new(1), contents = 0
  volume.make_directories("sh010")
  pixels = rng.bytes(2 * mean_size)
  frames = arrivals(order, count, edit rng)
  writing = timed(() => {
    for frame in frames {
      size = mean_size * rng.between(90, 110) / 100
      volume.write("sh010/beauty.{frame.zero_pad(7)}.exr", pixels[..size])
      contents += size
    }
  })

  copies = F64(volume.activity().bytes_written) / F64(contents)
  volume.reset_activity()
  playing = timed(() => volume.play(any_frame, (_, bytes) => { contents -= bytes.size }))
  listing = timed(() => if volume.list("sh010").size != count { panic("a name was lost") })
  if contents != 0 { panic("some bytes were lost") }
  Console.print(
    "{order.name}: write {writing} ({copies.to_fixed(2)}x), play {playing}"
      + " (seeks: {volume.activity().seeks}), list {listing},"
      + " directory {volume.directory_size("sh010")} bytes"
  )
}

fn main() -> u8 {
  numbers = Env.args().map(arg => arg.to_int())
  if numbers is [some(count), some(size)] and 0 < count <= 10_000_000 and 0 < size < 1 << 32 {
    for order in Arrival.all { measure(order, count, size) }
    return 0
  }

  Log.line("usage: bench FRAMES BYTES")
  2
}
