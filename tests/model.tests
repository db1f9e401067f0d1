// Runs random steps on a volume and on a plain Map from names to contents, and compares the two.

import crc
import random

import frameseq { FrameRange, SequenceSummary, StillMounted, Volume }

import ./shots { seeks_to_replay }

// The model is told each name's parts, so it needs nothing of the package's to split one.
table Family | prefix: Str | digits: Int | suffix: Str {
  wide       | "a."        | 4           | ".exr"
  narrow     | "a."        | 3           | ".exr"
  versioned  | "a_"        | 4           | "_v2.jp2"
}

type Frame = Int where 0 <= it <= 999
type FileSize = Int where 0 <= it <= 6000
type Name = frame(Family, Frame) | ordinary(Bool)

fn Name.spelling(self) -> Text {
  match self {
    :frame(family, frame) =>
      "{family.prefix}{"{frame}".pad_start(family.digits, '0')}{family.suffix}"
    :ordinary(which) => if which { "notes.txt" } else { "review.mp4" }
  }
}

fn Family.path(self) -> Text { Name.frame(self, 0).spelling() }

type Step =
  | write(Name, FileSize)
  | remove(Name)
  | rename(Name, Name)
  | reserve(Family, Frame, Frame, FileSize)
  | unreserve(Family)
  | repack(Family)
  | remount

const roomy_disk = 1 << 30

type World {
  disk_size: Int,
  volume: Volume,
  files: Map<Name, List<u8>> = Map(),
  reserved: Map<Family, FrameRange> = Map(),
  writes: Int = 0,

  // A shot with stretches may have slots of several sizes, and its summary only gives the largest.
  has_stretches: Bool = false,
}

fn World.new(disk_size: Int) -> World { World { disk_size, volume: Volume(disk_size) } }

fn World.frames_of(self, family: Family) -> List<Int> {
  List.filled_by(1000, n => n).filter(n => @files.has(:frame(family, n)))
}

fn World.knows(self, family: Family) -> Bool {
  @reserved.has(family) or @files.any((name, _) => name is :frame(its, _) and its == family)
}

// The model only changes once the volume has accepted the step.
fn World.apply(edit self, step: Step) {
  match step {
    :write(name, size) => {
      @writes += 1
      bytes = List.filled_by(size, i => u8((i + 7 * @writes) % 251))
      @volume.write(name.spelling(), bytes)
      @files[name] = bytes
    }
    :remove(name) => {
      @volume.remove(name.spelling())
      expect @files.swap_remove(name) is not none
    }
    :rename(from, to) => {
      @volume.rename(from.spelling(), to.spelling())
      bytes = @files.swap_remove(from) else panic("a file that didn't exist was renamed")
      @files[to] = bytes
    }
    :reserve(family, a, b, size) => {
      @volume.reserve(family.path(), min(a, b), max(a, b), size)
      @reserved[family] = FrameRange { first: min(a, b), last: max(a, b) }
    }
    :unreserve(family) => {
      @volume.unreserve(family.path())
      @reserved.swap_remove(family)
    }
    :repack(family) => @volume.repack(family.path())
    :remount => @remount()
  }
}

fn World.remount(edit self) {
  (free, spare) = (@volume.free_bytes(), @volume.spare_bytes())
  leaving = replace(edit @volume, Volume(512))
  disk = leaving.unmount() catch StillMounted(refusal) {
    expect @disk_size != roomy_disk
    @volume = take refusal.volume
    return
  }

  @volume = Volume.mount(disk) catch error { panic("{error}") }
  expect @volume.free_bytes() + @volume.spare_bytes() == free + spare
  if @disk_size == roomy_disk { expect @volume.spare_bytes() == spare }
}

// All that a caller can learn of where the frames and the empty slots are.
fn World.layout(self) -> (List<SequenceSummary>, Int, Int, Int) {
  (@volume.sequences(""), @volume.directory_size(""), @volume.free_bytes(), @volume.spare_bytes())
}

fn World.take_step(edit self, step: Step) {
  is_absent = match step {
    :remove(name) | :rename(name, _) => not @files.has(name)
    :unreserve(family) | :repack(family) => not @knows(family)
    else => false
  }

  before = @layout()
  @apply(step) catch error {
    expect error.reason == if is_absent { :not_found } else { :no_space }
    expect is_absent or @disk_size != roomy_disk

    // Only a call that stores a file may give up empty slots and still be refused.
    if step is not :write(..) | :rename(..) { expect @layout() == before }
    return
  }

  expect not is_absent
}

fn expand(ranges: [FrameRange]) -> List<Int> {
  ranges.flat_map(range => List.filled_by(range.last - range.first + 1, i => range.first + i))
}

fn World.compare(edit self) {
  expect @volume.list("") == @files.keys().map(name => name.spelling()).sorted()
  for name, bytes in @files { expect @volume.read(name.spelling()) == bytes }
  expect @volume.sequences("").size == Family.all.count(family => @knows(family))
  for family in Family.all {
    if @knows(family) { @compare_sequence(family) }
  }

  if @disk_size == roomy_disk and not @has_stretches {
    expect @volume.spare_bytes() == @disk_size - 512 - @volume.free_bytes() - @needed_bytes()
  }
}

// The space of the slots that are filled or reserved, and of chains that are each in one piece.
fn World.needed_bytes(self) -> Int {
  var total = 0
  for family in Family.all.filter(family => @knows(family)) {
    var frames = Set.of(@frames_of(family))
    if @reserved.get(family) is some(range) { frames.extend(expand([range])) }
    total += frames.size * @volume.sequence(family.path()).slot_size
  }

  for name, bytes in @files {
    is_in_slot =
      name is :frame(family, _) and 24 + bytes.size <= @volume.sequence(family.path()).slot_size
    if not is_in_slot and not bytes.is_empty() { total += (16 + bytes.size).round_up(512) }
  }

  total
}

fn World.compare_sequence(edit self, family: Family) {
  frames = @frames_of(family)
  shot = @volume.sequence(family.path())
  expect expand(shot.present) == frames and shot.frame_count == frames.size
  expect shot.reserved == @reserved.get(family)
  too_large = frames.count(frame => 24 + @files[:frame(family, frame)].size > shot.slot_size)
  is_even = not @has_stretches or shot.reserved is not none
  expect shot.frames_elsewhere == too_large or (not is_even and shot.frames_elsewhere > too_large)

  ends = (frames + expand(if shot.reserved is some(range) { [range] } else { [] })).sorted()
  all = expand([FrameRange { first: ends[0], last: ends[ends.size - 1] }])
  expect expand(@volume.missing(family.path()))
    == all.filter(n => not @files.has(:frame(family, n)))

  // With room, only a gap, a frame that's stored elsewhere or a change of slots may cost a seek.
  @volume.reset_activity()
  var played = List<Int>()
  @volume.play(family.path(), (frame, _) => played.push(frame))
  expect played == frames
  if @disk_size == roomy_disk {
    changes = if is_even { 0 } else { shot.bands - 1 }
    expect @volume.activity().seeks <= shot.present.size + 2 * shot.frames_elsewhere + changes
  }
}

fn World.expect_all_space_returns(edit self) {
  for name in @files.keys() { @take_step(:remove(name)) }
  for family in @reserved.keys() { @take_step(:unreserve(family)) }
  expect @volume.free_bytes() == @disk_size - 512 and @volume.spare_bytes() == 0
}

type Steps = List<Step> where it.size <= 20

test "a volume agrees with a plain map" (steps: Steps, is_roomy: Bool) {
  var world = World(if is_roomy { roomy_disk } else { 40 * 512 })
  for step in steps {
    world.take_step(step)
    world.compare()
  }

  world.expect_all_space_returns()
}

// Frames cluster around a few numbers, so that bands meet, merge and fill up.
fn random_name(edit rng: random.Rng) -> Name {
  if rng.below(10) == 0 { return :ordinary(rng.chance(0.5)) }
  :frame(Family.all[rng.below(3)], [0, 280, 560, 980][rng.below(4)] + rng.below(20))
}

fn random_step(edit rng: random.Rng) -> Step {
  family = Family.all[rng.below(3)]
  size = rng.below([200, 600, 1500, 6000][rng.below(4)])
  name = random_name(edit rng)
  first = rng.below(900)
  match rng.below(100) {
    0..=64 => :write(name, size)
    65..=84 => :remove(name)
    85..=86 => :remount
    87..=94 => :rename(name, random_name(edit rng))
    95 => :reserve(family, first, first + rng.below(100), size)
    96..=98 => :unreserve(family)
    else => :repack(family)
  }
}

// Generated lists are too short to fill a disk or to resize a slot.
test "a volume agrees with a plain map over a long run" (seed: u32) {
  var rng = random.new(seed)
  var world = World([roomy_disk, 60 * 512, 400 * 512, 3000 * 512][rng.below(4)])
  for _ in 0..8 {
    for _ in 0..50 { world.take_step(random_step(edit rng)) }
    world.compare()
  }

  world.expect_all_space_returns()
}

// Writes or removes a row of frames, in any order.
fn World.work_on_stretch(edit self, edit rng: random.Rng) {
  (family, first) = (Family.all[rng.below(2)], rng.below(400))
  (size, is_removal) = ([10, 700, 6000, 6000][rng.below(4)], rng.chance(0.2))
  var frames = List.filled_by(rng.between(8, 150), i => first + i)
  if rng.chance(0.5) { rng.shuffle(edit frames) }
  for frame in frames {
    name = Name.frame(family, frame)
    @take_step(if is_removal { :remove(name) } else { :write(name, size - rng.below(size / 6)) })
  }
}

test "a volume agrees with a plain map while stretches come and go" (seed: u32) {
  var rng = random.new(seed)
  var world = World([roomy_disk, 1500 * 512, 3000 * 512, 6000 * 512][rng.below(4)])
  world.has_stretches = true
  for _ in 0..4 {
    for _ in 0..3 {
      world.work_on_stretch(edit rng)
      for _ in 0..5 { world.take_step(random_step(edit rng)) }
      if rng.chance(0.2) { world.take_step(:repack(Family.all[rng.below(2)])) }
    }

    world.compare()
    world.remount()
  }

  world.expect_all_space_returns()
}

// Often takes the shot to one end of the model's numbers, where some of its empty slots have none.
fn World.renumber(edit self, edit rng: random.Rng, family: Family) {
  @take_step(:unreserve(family))
  frames = @frames_of(family)
  if frames.is_empty() { return }
  (least, most) = (-frames[0], 999 - frames[frames.size - 1])
  offset = [least, most, rng.between(least, most)][rng.below(3)]
  seeks = seeks_to_replay(edit @volume, family.path(), frame => @files[:frame(family, frame)])
  unused = @volume.free_bytes() + @volume.spare_bytes()

  @volume.reset_activity()
  @volume.renumber(family.path(), offset)
  expect @volume.activity().bytes_written <= 512 * frames.size
  expect @volume.free_bytes() + @volume.spare_bytes() == unused

  contents = frames.filter_map(frame => @files.swap_remove(:frame(family, frame)))
  for at, frame in frames { @files[:frame(family, frame + offset)] = contents[at] }
  expect seeks_to_replay(edit @volume, family.path(), frame => @files[:frame(family, frame)])
    == seeks
}

test "a volume agrees with a plain map while its shots are renumbered" (seed: u32) {
  var rng = random.new(seed)
  var world = World([roomy_disk, 60 * 512, 400 * 512, 3000 * 512][rng.below(4)])
  world.has_stretches = rng.chance(0.3)
  for _ in 0..6 {
    if world.has_stretches { world.work_on_stretch(edit rng) }
    for _ in 0..25 { world.take_step(random_step(edit rng)) }
    for family in Family.all { world.renumber(edit rng, family) }
    world.compare()
    world.remount()
  }

  world.expect_all_space_returns()
}

// Sums up what a map can't predict: which steps fit, where frames lie, and what the head does.
fn fingerprint(sectors: Int, seed: Int) -> u32 {
  var rng = random.new(seed), world = World(sectors * 512), sum = u32(0)
  for _ in 0..600 {
    world.take_step(random_step(edit rng))
    name = random_name(edit rng).spelling()
    part = world.volume.read_at(name, rng.below(2) * rng.below(900), rng.below(3000)) catch _ { [] }
    whole = world.volume.read(name) catch _ { [] }
    world.volume.play(Family.all[rng.below(3)].path(), (_, bytes) => {
      sum = crc.crc32c(sum, bytes)
    }) catch _ {}

    shots = world.volume.sequences("").map(shot => (shot.slot_size, shot.bands, shot.frame_count))
    space = (world.volume.free_bytes(), world.volume.spare_bytes(), world.volume.directory_size(""))
    sum = crc.crc32c(sum, concat([part, whole, "{shots} {space} {world.volume.activity()}"]))
  }

  sum
}

// A change that's only meant to save time or memory should leave these as they are.
test fingerprint {
  60, 1      => 2523215715
  400, 2     => 2518981998
  3000, 3    => 2026085301
  1 << 21, 4 => 1189886985
}
