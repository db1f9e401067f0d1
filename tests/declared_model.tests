// Runs random calls on a volume and on a plain model of one directory with declarations, and
// compares every answer and every refusal. The patterns cross, so files keep changing their
// sequences.

import random

import frameseq { FrameRange, Reason, StillMounted, Volume }

// A pattern is a text with one # mark, so each has just ten frames.
const digits = List.filled_by(10, n => n)

fn spell(pattern: Str, frame: Int) -> Text { pattern.replace("#", "{frame}") }

fn names_of(pattern: Str) -> List<Text> { digits.map(frame => spell(pattern, frame)) }

// The usual rule takes the camera for the counter of "s_1_c2.x", and finds none in "n.e1".
fn usual_pattern(name: Str) -> Text? {
  if name.starts_with("s_") { "{name[..5]}#.x" } else { none }
}

const patterns: List<Text> = ["s_#_c0.x", "s_#_c1.x", "s_#_c4.x", "s_0_c#.x", "s_3_c#.x", "n.e#"]

type Call =
  | write(Text, List<u8>)
  | remove(Text)
  | rename(Text, Text)
  | declare(Text, FrameRange)
  | withdraw(Text)
  | reserve(Text, FrameRange)
  | unreserve(Text)
  | repack(Text)
  | renumber(Text, Int)

data Refused { reason: Reason }

type Folder {
  files: Map<Text, List<u8>> = Map(),
  declared: Map<Text, FrameRange> = Map(),
  reserved: Map<Text, FrameRange> = Map(),
}

fn Folder.pattern_of(self, name: Str) -> Text? {
  @declared.keys().first_where(pattern => names_of(pattern).has(name)) else usual_pattern(name)
}

fn Folder.owns(self, pattern: Str, frame: Int) -> Bool {
  @pattern_of(spell(pattern, frame)) == pattern
}

fn Folder.frames_of(self, pattern: Str) -> List<Int> {
  digits.filter(frame => @owns(pattern, frame) and @files.has(spell(pattern, frame)))
}

fn Folder.shots(self) -> Set<Text> {
  with_frames = @files.keys().filter_map(name => @pattern_of(name))
  Set.of(with_frames + @declared.keys() + @reserved.keys())
}

fn Folder.check_clashes(self, pattern: Str) {
  others = @declared.keys().filter(other => other != pattern).flat_map(other => names_of(other))
  if @reserved.has(pattern) or names_of(pattern).any(name => others.has(name)) {
    fail Refused { reason: :already_exists }
  }
}

fn Folder.renumber(edit self, name: Str, offset: Int) {
  pattern = @pattern_of(name) else fail Refused { reason: :not_a_frame }
  if not @shots().has(pattern) { fail Refused { reason: :not_found } }
  frames = @frames_of(pattern)
  numbers = frames
    + if @declared.get(pattern) is some(range) { [range.first, range.last] } else { [] }
  if numbers.any(n => not digits.has(n + offset)) { fail Refused { reason: :bad_range } }
  if @reserved.has(pattern) or frames.any(n => not @owns(pattern, n + offset)) {
    fail Refused { reason: :already_exists }
  }

  moved = frames.map(n => (spell(pattern, n + offset), copy @files[spell(pattern, n)]))
  for n in frames { @files.swap_remove(spell(pattern, n)) }
  for (new_name, bytes) in moved { @files[new_name] = bytes }
  if edit @declared.get(pattern) is some(range) {
    range.first += offset
    range.last += offset
  }
}

// Changes nothing if it fails.
fn Folder.apply(edit self, call: Call) {
  match call {
    :write(name, bytes) => @files[name] = bytes
    :remove(name) => _ = @files.swap_remove(name) else fail Refused { reason: :not_found }
    :rename(from, to) => {
      bytes = @files.swap_remove(from) else fail Refused { reason: :not_found }
      @files[to] = bytes
    }
    :declare(pattern, range) => {
      @check_clashes(pattern)
      @declared[pattern] = range
    }
    :withdraw(pattern) => {
      if not @declared.has(pattern) { fail Refused { reason: :not_found } }
      @check_clashes(pattern)
      @declared.swap_remove(pattern)
    }
    :reserve(name, range) => {
      pattern = @pattern_of(name) else fail Refused { reason: :not_a_frame }
      @reserved[pattern] = range
    }
    :renumber(name, offset) => @renumber(name, offset)
    :unreserve(name) | :repack(name) => {
      pattern = @pattern_of(name) else fail Refused { reason: :not_a_frame }
      if not @shots().has(pattern) { fail Refused { reason: :not_found } }
      if call is :unreserve(_) { @reserved.swap_remove(pattern) }
    }
  }
}

fn make_call(edit volume: Volume, call: Call) {
  match call {
    :write(name, bytes) => volume.write(name, bytes)
    :remove(name) => volume.remove(name)
    :rename(from, to) => volume.rename(from, to)
    :declare(pattern, range) => volume.declare(pattern, range.first, range.last, range.step)
    :withdraw(pattern) => volume.withdraw(pattern)
    :reserve(name, range) => volume.reserve(name, range.first, range.last, 700)
    :unreserve(name) => volume.unreserve(name)
    :repack(name) => volume.repack(name)
    :renumber(name, offset) => volume.renumber(name, offset)
  }
}

fn frames_in(range: FrameRange) -> List<Int> {
  digits.filter(n => range.first <= n <= range.last and (n - range.first) % range.step == 0)
}

// The fewest ranges of a step that hold these numbers, which are in order.
fn ranges_of(numbers: [Int], step: Int) -> List<FrameRange> {
  firsts = numbers.filter(n => not numbers.has(n - step))
  lasts = numbers.filter(n => not numbers.has(n + step))
  List.filled_by(firsts.size, i => FrameRange { first: firsts[i], last: lasts[i], step })
}

const roomy_disk = 1 << 30

type Studio { rng: random.Rng, disk_size: Int, volume: Volume, folder: Folder = Folder {} }

fn Studio.call(edit self, call: Call) {
  before = (@volume.sequences(""), @volume.free_bytes(), @volume.spare_bytes())
  refusal: Reason? = {
    make_call(edit @volume, call)
    none
  } catch error {
    error.reason
  }

  if refusal is not none and call is :declare(..) | :withdraw(_) | :renumber(..) {
    expect (@volume.sequences(""), @volume.free_bytes(), @volume.spare_bytes()) == before
  }

  if refusal == :no_space {
    var trial = copy @folder
    expect @disk_size != roomy_disk
    expect trial.apply(call) succeeds
  } else {
    expected: Reason? = {
      @folder.apply(call)
      none
    } catch refused {
      refused.reason
    }

    expect refusal == expected
  }
}

fn Studio.any_pattern(edit self) -> Text { patterns[@rng.below(patterns.size)] }

fn Studio.any_name(edit self) -> Text { spell(@any_pattern(), @rng.below(10)) }

fn Studio.any_range(edit self, step: Int) -> FrameRange {
  first = @rng.below(10)
  FrameRange { first, last: @rng.between(first, 9), step }
}

fn Studio.any_bytes(edit self) -> List<u8> {
  size = [0, 488, 496, @rng.below(1500), @rng.below(1500), @rng.below(9000)][@rng.below(6)]
  List.filled(size, u8(@rng.below(256)))
}

fn Studio.take_step(edit self) {
  match @rng.below(115) {
    0..=34 => @call(:write(@any_name(), @any_bytes()))
    35..=44 => @call(:remove(@any_name()))
    45..=49 => @call(:rename(@any_name(), @any_name()))
    50..=67 => @call(:declare(@any_pattern(), @any_range(@rng.between(1, 3))))
    68..=82 => @call(:withdraw(@any_pattern()))
    83..=85 => @call(:reserve(@any_name(), @any_range(1)))
    86..=93 => @call(:unreserve(@any_name()))
    94..=96 => @call(:repack(@any_name()))
    97..=111 => @call(:renumber(@any_name(), @rng.below(4) - @rng.below(4)))
    else => @remount()
  }
}

fn Studio.remount(edit self) {
  unused = @volume.free_bytes() + @volume.spare_bytes()
  disk = replace(edit @volume, Volume(512)).unmount() catch StillMounted(refusal) {
    @volume = take refusal.volume
    return
  }

  @volume = Volume.mount(disk) catch error { panic("{error}") }
  expect @volume.free_bytes() + @volume.spare_bytes() == unused
}

fn Studio.compare_shot(edit self, pattern: Str) {
  path =
    spell(pattern, digits.first_where(n => @folder.owns(pattern, n)) else panic("it has a name"))
  (frames, declared) = (@folder.frames_of(pattern), @folder.declared.get(pattern))
  step = declared?.step else 1
  expected = declared.map(frames_in) else digits.filter(n => @folder.owns(pattern, n))
  summary = @volume.sequence(path)
  expect "{summary.pattern}" == pattern and summary.frame_count == frames.size
  expect summary.declared == declared and summary.reserved == @folder.reserved.get(pattern)
  expect summary.present == ranges_of(frames.filter(n => expected.has(n)), step)
  expect summary.extras == ranges_of(frames.filter(n => not expected.has(n)), 1)

  absent = expected.filter(n => not frames.has(n))
  range = @any_range(1)
  expect @volume.missing_between(path, range.first, range.last)
    == ranges_of(absent.filter(n => range.first <= n <= range.last), step)
  ends = frames + (summary.reserved.map(frames_in) else [])
  inner = absent.filter(n => ends.any(end => end <= n) and ends.any(end => end >= n))
  expect @volume.missing(path) == ranges_of(if declared is none { inner } else { absent }, step)

  var played = List<Int>()
  @volume.play(path, (frame, bytes) => {
    expect bytes == @folder.files[spell(pattern, frame)]
    played.push(frame)
  })

  expect played == frames
}

fn Studio.compare_all(edit self) {
  expect @volume.list("") == @folder.files.keys().sorted()
  for name, bytes in @folder.files { expect @volume.read(name) == bytes }
  shots = @folder.shots()
  expect @volume.sequences("").size == shots.size
  for pattern in shots { @compare_shot(pattern) }
}

// Ends with a volume that's empty again.
fn work(disk_size: Int, seed: Int) {
  var studio = Studio { rng: random.new(seed), disk_size, volume: Volume(disk_size) }
  for _ in 0..10 {
    for _ in 0..20 { studio.take_step() }
    studio.compare_all()
  }

  for name in studio.folder.files.keys() { studio.call(:remove(name)) }
  for pattern in studio.folder.reserved.keys() {
    for name in names_of(pattern) { studio.call(:unreserve(name)) }
  }

  for pattern in studio.folder.declared.keys() { studio.call(:withdraw(pattern)) }
  expect studio.volume.sequences("").is_empty()
  expect studio.volume.free_bytes() == disk_size - 512 and studio.volume.spare_bytes() == 0
}

test "a volume agrees with a plain directory that has declarations" (seed: u32) {
  work([roomy_disk, 30 * 512, 80 * 512, 200 * 512][seed % 4], seed)
}
