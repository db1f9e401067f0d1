// Times a render farm's night on one 4 TB volume, with nothing reserved.
//
// 25 shots of four passes and one shot of large frames all render at once. Then some frames are
// rendered again, the volume is mounted afresh, and everything is listed, read and played.
//
// An argument divides the size of every frame, for a machine with less than 5 GB to spare. The
// answers go to standard output and the times to standard error, so two builds can be compared.

import random

import frameseq { Volume }

const shot_count = 25
const pass_names = ["beauty", "depth", "normals", "shadow"]
const first_frame = 1001
const machines = 10
const frames_per_machine = 200
const frame_count = machines * frames_per_machine

// A machine finishes a frame at most this many places early or late.
const disorder = 4

data Pass { directory: Text, stem: Text, usual_size: Int, has_giants: Bool }

fn Pass.path(self, frame: Int) -> Text { "{@stem}.{frame}.exr" }

fn all_passes() -> List<Pass> {
  var passes = List<Pass>()
  for number in 1..=shot_count + 1 {
    shot = "sh{(10 * number).zero_pad(3)}"
    is_large = number > shot_count
    for name in pass_names[..if is_large { 1 } else { pass_names.size }] {
      passes.push(Pass {
        directory: shot,
        stem: "{shot}/{shot}_{name}_v003",
        usual_size: if is_large { 1_000_000 } else { 10_000 },
        has_giants: not is_large,
      })
    }
  }

  passes
}

// The frames that one machine has yet to finish, with the next one last.
data Machine { pass: Int, frames: List<Int> }

fn all_machines(pass_count: Int, edit rng: random.Rng) -> List<Machine> {
  List.filled_by(pass_count * machines, i => {
    first = first_frame + i % machines * frames_per_machine
    var turns = List.filled_by(frames_per_machine, k => (k + rng.below(disorder + 1), first + k))
    turns.sort_by_int(((turn, _)) => -turn)
    Machine { pass: i / machines, frames: turns.map(((_, frame)) => frame) }
  })
}

type Farm { passes: List<Pass>, rng: random.Rng, pixels: List<u8>, shrink: Int }

fn Farm.render(edit self, edit volume: Volume, pass: Int, frame: Int) {
  usual = @passes[pass].usual_size
  var size = if @passes[pass].has_giants {
    @rng.between(usual * 8 / 10, usual * 12 / 10)
  } else {
    @rng.between(usual * 9 / 10, usual * 11 / 10)
  }

  if @passes[pass].has_giants and @rng.below(200) == 0 { size *= 10 }
  start = @rng.below(4096)
  volume.write(@passes[pass].path(frame), @pixels[start..start + size / @shrink])
}

// Returns how many gaps were reported along the way.
fn Farm.render_all(edit self, edit volume: Volume) -> Int {
  var busy = all_machines(@passes.size, edit @rng), writes = 0, gaps = 0
  while not busy.is_empty() {
    turn = @rng.below(busy.size)
    pass = busy[turn].pass
    frame = busy[turn].frames.pop() else panic("a busy machine has a frame")
    if busy[turn].frames.is_empty() { busy.swap_remove(turn) }
    @render(edit volume, pass, frame)
    writes += 1
    if writes % 10 == 0 { gaps += volume.missing(@passes[pass].path(frame)).size }
  }

  gaps
}

fn Farm.render_again(edit self, edit volume: Volume) {
  for pass in 0..@passes.size {
    for frame in first_frame..first_frame + frame_count {
      if @rng.below(20) == 0 { @render(edit volume, pass, frame) }
    }
  }
}

// Looks at each end of a frame, so that the time is the volume's and not a viewer's.
fn glance(bytes: [u8]) -> Int { bytes.size + (bytes.first() else 0) + (bytes.last() else 0) }

fn timed<R, E>(what: Str, work: fn() -> R fails E) -> R fails E {
  start = Clock.monotonic()
  outcome = work()
  Log.line("{what}: {(Clock.monotonic() - start).ms()} ms")
  outcome
}

fn night(shrink: Int) {
  var volume = Volume(4 << 40), rng = random.new(1)
  pixels = rng.bytes(1_200_000)
  passes = all_passes()
  var farm = Farm { passes, rng, pixels, shrink }
  for pass in passes { volume.make_directories(pass.directory) }

  gaps = timed("render", () => farm.render_all(edit volume))
  timed("render again", () => farm.render_again(edit volume))
  Console.print("{gaps} gaps, {volume.free_bytes()} bytes free, {volume.activity()}")

  start = Clock.monotonic()
  volume = Volume.mount(volume.unmount())
  Log.line("unmount and mount: {(Clock.monotonic() - start).ms()} ms")

  listings = timed("list", () => volume.list("").map(shot => (shot, volume.list(shot))))
  var read = 0, played = 0
  timed(
    "read",
    () => for (shot, names) in listings {
      for name in names { read += glance(volume.read("{shot}/{name}")) }
    },
  )

  timed(
    "play",
    () => for pass in passes {
      for _ in 0..3 {
        volume.play(pass.path(first_frame), (_, bytes) => { played += glance(bytes) })
      }
    },
  )

  if played != 3 * read { panic("playing and reading gave different frames") }
  files = listings.sum(((_, names)) => names.size)
  Console.print("{files} files, checksum {read}, {volume.activity()}")
}

fn main() -> u8 {
  match Env.args().map(arg => arg.to_int()) {
    [] => night(1)
    [some(shrink)] if shrink > 0 => night(shrink)
    else => {
      Log.line("usage: night [SHRINK]")
      return 2
    }
  }

  0
}
