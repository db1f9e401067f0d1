// Runs random calls on a volume and on a plain model of a whole tree, and compares every answer and
// every refusal. It has what model.tests lacks: directories that come, go and move, more patterns
// than `find_frame` tries one by one, open files, partial reads and large frames.

import random

import frameseq { Error, FrameRange, OpenFile, Reason, StillMounted, Volume }

// The model is told each name's parts, so it needs nothing of the package's to split one. Several
// of these differ only in their padding, or in where the counter is.
table Family | prefix: Str | digits: Int | suffix: Str {
  wide       | "a."        | 4           | ".exr"
  narrow     | "a."        | 3           | ".exr"
  widest     | "a."        | 18          | ".exr"
  longer     | "a.0."      | 2           | ".exr"
  camera     | "a."        | 4           | ".cam2.exr"
  jpeg       | "a."        | 4           | ".jp2"
  negative   | "a.-"       | 3           | ".exr"
  versioned  | "a_"        | 4           | "_v2.exr"
  version    | "a_v"       | 2           | ".nk"
  bare       | ""          | 2           | ""
  hindi      | "दृश्य."      | 2           | ".dpx"
  shot       | "sh"        | 2           | ""
  long_shot  | "sh"        | 3           | ""
}

const frame_count = 12

fn Family.spell(self, frame: Int) -> Text {
  "{@prefix}{"{frame}".pad_start(@digits, '0')}{@suffix}"
}

// A directory can have the name of a frame or of a file, and "sh01" begins "sh011".
const directory_names: List<Text> = ["sh01", "sh011", "plates"]
const ordinary_names: List<Text> = ["plates", "notes.txt"]

fn join(directory: Str, name: Str) -> Text {
  if directory == "" { name } else { "{directory}/{name}" }
}

// Returns a path's directory and its name.
fn parts_of(path: Str) -> (Text, Text) {
  (before, after) = path.cut_last('/')
  if after is some(name) { (before, name) } else { ("", before) }
}

fn is_below(path: Str, directory: Str) -> Bool { "{path}/".starts_with("{directory}/") }

fn moved(path: Str, from: Str, to: Str) -> Text {
  if is_below(path, from) { "{to}{path[from.size..]}" } else { path }
}

data Shot { directory: Text, family: Family }

fn Shot.path(self, frame: Int) -> Text { join(@directory, @family.spell(frame)) }

data Reservation { range: FrameRange, frame_size: Size }

type Call =
  | write(Text, List<u8>)
  | remove(Text)
  | rename(Text, Text)
  | make_directories(Text)
  | remove_directory(Text)
  | reserve(Shot, Reservation)
  | unreserve(Shot)
  | repack(Shot)
  | renumber(Shot, Int)

data Refused { reason: Reason }

type Tree {
  directories: Set<Text> = Set.of([""]),
  files: Map<Text, List<u8>> = Map(),
  reserved: Map<Shot, Reservation> = Map(),

  // Each renumbering in turn, with every place that its shot has had since.
  renumbered: List<Set<Shot>> = [],

  // How many of those came before the last mount.
  forgotten: Int = 0,
}

// Whether a file can't be saved, if it was opened after this many renumberings.
fn Tree.is_stale(self, path: Str, opened_at: Int) -> Bool {
  if opened_at < @forgotten and not ordinary_names.has(parts_of(path).1) { return true }
  @renumbered[opened_at..].any(shots => shots.any(shot => {
    List.filled_by(frame_count, n => shot.path(n)).has(path)
  }))
}

fn Tree.check_directory(self, path: Str) {
  if not @directories.has(path) { fail Refused { reason: :not_found } }
}

fn Tree.check_place(self, path: Str) {
  @check_directory(parts_of(path).0)
  if @directories.has(path) { fail Refused { reason: :is_a_directory } }
}

fn Tree.read(self, path: Str) -> List<u8> {
  @check_place(path)
  @files.get(path) else fail Refused { reason: :not_found }
}

fn Tree.list(self, directory: Str) -> List<Text> {
  all = (@directories.keys() + @files.keys()).filter(path => path != "").map(path => parts_of(path))
  all.filter(parts => parts.0 == directory).map(parts => parts.1).sorted()
}

fn Tree.frames_of(self, shot: Shot) -> List<Int> {
  List.filled_by(frame_count, n => n).filter(n => @files.has(shot.path(n)))
}

fn Tree.knows(self, shot: Shot) -> Bool { @reserved.has(shot) or not @frames_of(shot).is_empty() }

// Whether a write has to be accepted, however crowded and scattered the disk is.
fn Tree.must_fit(self, path: Str, size: Int, unused: Int) -> Bool {
  // At worst, each sector is a piece of its own with a link of 16 bytes.
  if ordinary_names.has(parts_of(path).1) { return size <= unused / 512 * 496 }
  @reserved.any((shot, reservation) => {
    size <= reservation.frame_size and List.filled_by(frame_count, n => n).any(n => {
      reservation.range.first <= n <= reservation.range.last and shot.path(n) == path
    })
  })
}

// Changes nothing if it fails.
fn Tree.apply(edit self, call: Call) {
  match call {
    :write(path, bytes) => {
      @check_place(path)
      @files[path] = bytes
    }
    :remove(path) => {
      _ = @read(path)
      @files.swap_remove(path)
    }
    :rename(from, to) if @directories.has(from) => @move_directory(from, to)
    :rename(from, to) => {
      bytes = @read(from)
      @check_place(to)
      @files.swap_remove(from)
      @files[to] = bytes
    }
    :make_directories(path) => {
      if @files.any((file, _) => is_below(path, file)) { fail Refused { reason: :already_exists } }
      var above = ""
      for name in path.split('/') {
        above = join(above, name)
        @directories.add(above)
      }
    }
    :remove_directory(path) => {
      @check_directory(path)
      if not @list(path).is_empty() or @reserved.any((shot, _) => shot.directory == path) {
        fail Refused { reason: :not_empty }
      }

      @directories.swap_remove(path)
    }
    :reserve(shot, reservation) => {
      @check_directory(shot.directory)
      @reserved[shot] = reservation
    }
    :renumber(shot, offset) => @renumber(shot, offset)
    :unreserve(shot) | :repack(shot) => {
      if not @knows(shot) { fail Refused { reason: :not_found } }
      if call is :unreserve(_) { @reserved.swap_remove(shot) }
    }
  }
}

fn Tree.renumber(edit self, shot: Shot, offset: Int) {
  if not @knows(shot) { fail Refused { reason: :not_found } }
  frames = @frames_of(shot)
  if frames.any(n => n + offset < 0) { fail Refused { reason: :bad_range } }
  if @reserved.has(shot) or frames.any(n => @directories.has(shot.path(n + offset))) {
    fail Refused { reason: :already_exists }
  }

  renamed = frames.map(n => (shot.path(n + offset), copy @files[shot.path(n)]))
  for n in frames { @files.swap_remove(shot.path(n)) }
  for (path, bytes) in renamed { @files[path] = bytes }
  if offset != 0 { @renumbered.push(Set.of([shot])) }
}

fn Tree.move_directory(edit self, from: Str, to: Str) {
  if from == to { return }
  if @directories.has(to) or @files.has(to) { fail Refused { reason: :already_exists } }
  if is_below(to, from) { fail Refused { reason: :bad_path } }
  @check_place(to)
  @directories = Set.of(@directories.map(path => moved(path, from, to)))
  @files = Map.of_pairs(@files.map((path, bytes) => (moved(path, from, to), bytes)))
  @reserved = Map.of_pairs(@reserved.map((shot, reservation) => {
    (Shot { ..shot, directory: moved(shot.directory, from, to) }, reservation)
  }))

  for edit shots in @renumbered {
    shots.extend(shots.map(shot => Shot { ..shot, directory: moved(shot.directory, from, to) }))
  }
}

fn make_call(edit volume: Volume, call: Call) {
  match call {
    :write(path, bytes) => volume.write(path, bytes)
    :remove(path) => volume.remove(path)
    :rename(from, to) => volume.rename(from, to)
    :make_directories(path) => volume.make_directories(path)
    :remove_directory(path) => volume.remove_directory(path)
    :reserve(shot, Reservation { range, frame_size }) =>
      volume.reserve(shot.path(0), range.first, range.last, frame_size)
    :unreserve(shot) => volume.unreserve(shot.path(0))
    :repack(shot) => volume.repack(shot.path(0))
    :renumber(shot, offset) => volume.renumber(shot.path(0), offset)
  }
}

// A file that's open, and what it should hold.
type Draft { file: OpenFile, path: Text, bytes: List<u8>, opened_at: Int, position: Int = 0 }

const roomy_disk = 1 << 34
const largest_file = 400_000

type Studio {
  rng: random.Rng,
  pixels: List<u8>,
  disk_size: Int,
  volume: Volume,
  tree: Tree = Tree {},
  drafts: List<Draft> = [],
}

fn Studio.new(disk_size: Int, seed: Int) -> Studio {
  var rng = random.new(seed)
  pixels = rng.bytes(5003).repeat(largest_file / 5003 + 2)
  Studio { rng, pixels, disk_size, volume: Volume(disk_size) }
}

fn Studio.unused_bytes(self) -> Int { @volume.free_bytes() + @volume.spare_bytes() }

// Makes a call on both. Only a disk that's crowded may refuse one that the model allows.
fn Studio.both(edit self, call: Call, on_volume: fn(edit Volume) fails Error) {
  (unused, spare) = (@unused_bytes(), @volume.spare_bytes())
  refusal: Reason? = {
    on_volume(edit @volume)
    none
  } catch error {
    error.reason
  }

  // Only a call that stores a file may give up empty slots and still be refused.
  if refusal is some(reason) and not (reason is :no_space and call is :write(..) | :rename(..)) {
    expect @volume.spare_bytes() == spare
  }

  if refusal == :no_space {
    expect @disk_size != roomy_disk and call is :write(..) | :rename(..) | :reserve(..) | :repack(_)
    var trial = copy @tree
    expect trial.apply(call) succeeds
    expect @unused_bytes() == unused
    if call is :write(path, bytes) { expect not @tree.must_fit(path, bytes.size, unused) }
  } else {
    expected: Reason? = {
      @tree.apply(call)
      none
    } catch refused {
      refused.reason
    }

    expect refusal == expected
  }
}

fn Studio.call(edit self, call: Call) { @both(call, (edit volume) => make_call(edit volume, call)) }

fn Studio.pick(edit self, choices: [Text]) -> Text { choices[@rng.below(choices.size)] }

// Half of the calls go to the root, so that it gets many patterns.
fn Studio.any_directory(edit self) -> Text {
  match @rng.below(20) {
    0..=9 => ""
    10..=18 => @pick(@tree.directories.keys())
    else => "nowhere"
  }
}

fn Studio.any_subdirectory(edit self) -> Text { join(@any_directory(), @pick(directory_names)) }

fn Studio.any_shot(edit self) -> Shot {
  Shot { directory: @any_directory(), family: Family.all[@rng.below(Family.all.size)] }
}

fn Studio.any_file(edit self) -> Text {
  match @rng.below(10) {
    0 => join(@any_directory(), @pick(ordinary_names))
    1..=4 if not @tree.files.is_empty() => @pick(@tree.files.keys())
    else => @any_shot().path(@rng.below(frame_count))
  }
}

// A slot's header takes 24 bytes and a chain's link 16, so sizes near a sector's end are favored.
fn Studio.any_size(edit self) -> Int {
  match @rng.below(20) {
    0 => 0
    1 => @rng.below(largest_file / 4)
    2 => @rng.between(250_000, largest_file)
    3..=7 => 512 * @rng.between(1, 3) - 8 * @rng.between(2, 3) + @rng.between(-1, 1)
    else => @rng.below(3000)
  }
}

fn Studio.any_bytes(edit self) -> List<u8> {
  (start, size) = (@rng.below(5003), @any_size())
  copy @pixels[start..start + size]
}

fn Studio.any_range(edit self) -> FrameRange {
  first = @rng.below(frame_count)
  FrameRange { first, last: @rng.between(first, frame_count - 1) }
}

fn Studio.take_step(edit self) {
  match @rng.below(110) {
    0..=32 => @call(:write(@any_file(), @any_bytes()))
    33..=42 => @call(:remove(@any_file()))
    43..=49 => @call(:rename(@any_file(), @any_file()))
    50..=55 => @call(:rename(@any_subdirectory(), @any_subdirectory()))
    56..=61 => @call(:make_directories(@any_subdirectory()))
    62..=64 => @call(:remove_directory(@any_subdirectory()))
    65..=66 =>
      @call(:reserve(@any_shot(), Reservation { range: @any_range(), frame_size: @any_size() }))
    67..=69 => @call(:unreserve(@any_shot()))
    70..=71 => @call(:repack(@any_shot()))
    72..=73 => @remount()
    74..=77 => @open(@any_file())
    78..=87 => @use_a_draft()
    88..=97 => @renumber(@any_shot())
    else => @compare_a_part(@any_file())
  }
}

// The model only looks for frames below `frame_count`, so the last one goes to one of those.
fn Studio.renumber(edit self, shot: Shot) {
  @call(:renumber(shot, @rng.below(frame_count) - (@tree.frames_of(shot).last() else 0)))
}

fn Studio.remount(edit self) {
  unused = @unused_bytes()
  disk = replace(edit @volume, Volume(512)).unmount() catch StillMounted(refusal) {
    expect @disk_size != roomy_disk
    @volume = take refusal.volume
    return
  }

  // A mount refuses files that share space, and works out the free space afresh.
  @volume = Volume.mount(disk) catch error { panic("{error}") }
  expect @unused_bytes() == unused
  @tree.forgotten = @tree.renumbered.size
}

fn Studio.open(edit self, path: Str) {
  is_new = @rng.chance(0.3)
  bytes = (if is_new {
    @tree.check_place(path)
    []
  } else {
    @tree.read(path)
  }) catch refused {
    error = Error { reason: refused.reason, path }
    if is_new {
      expect @volume.create(path) fails error
    } else {
      expect @volume.open(path) fails error
    }

    return
  }

  file = if is_new { @volume.create(path) } else { @volume.open(path) }
  if @drafts.size == 3 { _ = @drafts.remove(0) }
  @drafts.push(Draft { file, path, bytes, opened_at: @tree.renumbered.size })
}

// Its file may have been replaced, moved or removed since it was opened.
fn Studio.use_a_draft(edit self) {
  if @drafts.is_empty() { return }
  var draft = @drafts.remove(@rng.below(@drafts.size))
  size = @rng.below(2000)
  match @rng.below(6) {
    0 => {
      draft.file.seek(size)
      draft.position = size
    }
    1 => {
      part = part_of(draft.bytes, draft.position, size)
      expect draft.file.read(size) == part
      draft.position += part.size
    }
    2 => if size > 0 and draft.position + size <= @disk_size {
      draft.file.write(@pixels[size..][..size])
      draft.bytes.grow_to(draft.position + size, 0)
      draft.bytes[draft.position..][..size].copy_from(@pixels[size..][..size])
      draft.position += size
    }
    3 => {
      draft.file.resize(size)
      draft.bytes = List.filled_by(size, i => draft.bytes.get(i) else 0)
    }
    _ if @tree.is_stale(draft.path, draft.opened_at) => expect @volume.save(
      draft.file
    ) fails Error { reason: :renumbered, path: draft.path }
    else => @both(:write(draft.path, draft.bytes), (edit volume) => volume.save(draft.file))
  }

  expect draft.file.position == draft.position and draft.file.contents == draft.bytes
  @drafts.push(draft)
}

fn part_of(bytes: [u8], offset: Int, count: Int) -> List<u8> {
  copy bytes[min(offset, bytes.size)..].first_items(count)
}

fn Studio.compare_a_part(edit self, path: Str) {
  expect @volume.exists(path) == (@tree.files.has(path) or @tree.directories.has(path))
  bytes = @tree.read(path) catch refused {
    expect @volume.read_at(path, 0, 1) fails Error { reason: refused.reason, path }
    return
  }

  expect @volume.size_of(path) == bytes.size
  for offset in [0, @rng.below(bytes.size + 2), bytes.size] {
    for count in [0, @rng.below(bytes.size + 2), bytes.size - offset, Size.largest()] {
      if count >= 0 {
        expect @volume.read_at(path, offset, count) == part_of(bytes, offset, count)
      }
    }
  }
}

// The fewest ranges that hold these numbers, which are in order.
fn ranges_of(numbers: [Int]) -> List<FrameRange> {
  firsts = numbers.filter(n => not numbers.has(n - 1))
  lasts = numbers.filter(n => not numbers.has(n + 1))
  List.filled_by(firsts.size, i => FrameRange { first: firsts[i], last: lasts[i] })
}

fn lacking(frames: [Int], first: Int, last: Int) -> List<FrameRange> {
  ranges_of(List.filled_by(last + 1 - first, i => first + i).filter(n => not frames.has(n)))
}

fn Studio.compare_shot(edit self, shot: Shot) {
  frames = @tree.frames_of(shot)
  range = @any_range()
  expect @volume.missing_between(shot.path(0), range.first, range.last)
    == lacking(frames, range.first, range.last)
  if not @tree.knows(shot) {
    expect @volume.missing(shot.path(0)) fails Error { reason: :not_found, .. }
    return
  }

  summary = @volume.sequence(shot.path(0))
  expect summary.present == ranges_of(frames)
    and summary.reserved == @tree.reserved.get(shot)?.range
  ends = (frames + if summary.reserved is some(it) { [it.first, it.last] } else { [] }).sorted()
  expect @volume.missing(shot.path(0)) == lacking(frames, ends[0], ends[ends.size - 1])

  var played = List<Int>()
  @volume.play(shot.path(0), (frame, bytes) => {
    expect bytes == @tree.files[shot.path(frame)]
    played.push(frame)
  })

  expect played == frames
}

fn Studio.compare_all(edit self) {
  for path, bytes in @tree.files { expect @volume.read(path) == bytes }
  for directory in @tree.directories.keys() {
    expect @volume.list(directory) == @tree.list(directory)
    shots = Family.all.map(family => Shot { directory, family })
    expect @volume.sequences(directory).size == shots.count(shot => @tree.knows(shot))
    for shot in shots { @compare_shot(shot) }
  }
}

// Ends with a volume that's empty again.
fn Studio.work(edit self) {
  for _ in 0..4 {
    for _ in 0..75 { @take_step() }
    @compare_all()
  }

  // The patterns go one by one, so their count passes eight in both directions.
  for path in @tree.files.keys() {
    @compare_a_part(path)
    @call(:remove(path))
  }

  for shot in @tree.reserved.keys() { @call(:unreserve(shot)) }
  for path in reverse @tree.directories.keys().sorted()[1..] { @call(:remove_directory(path)) }
  expect @volume.list("").is_empty() and @volume.sequences("").is_empty()
  expect @volume.free_bytes() == @disk_size - 512 and @volume.spare_bytes() == 0
}

test "a volume agrees with a plain tree" (seed: u32) {
  var studio = Studio([roomy_disk, 80 * 512, 500 * 512, 4000 * 512][seed % 4], seed)
  studio.work()
}

test "the random calls reach many patterns, deep directories and large frames" {
  var studio = Studio(roomy_disk, 2)
  for _ in 0..300 { studio.take_step() }
  expect studio.volume.sequences("").size > 8
  expect studio.tree.files.any((path, _) => path.count("/") >= 2)
  expect studio.tree.files.any((_, bytes) => bytes.size > 256 << 10)
  studio.work()
}
