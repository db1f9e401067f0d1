// Saving a file that was open while a shot was renumbered.

import random

import frameseq { Error, OpenFile, Volume }

import ./shots { picture, render, terabyte }

fn three_frames() -> Volume {
  var volume = Volume(terabyte)
  render(edit volume, "fx", [1, 2, 3], frame => 100 * frame)
  volume
}

fn changed(edit volume: Volume, path: Str) -> OpenFile {
  var file = volume.open(path)
  file.write("changed")
  file
}

fn expect_refusal(edit volume: Volume, file: OpenFile) {
  expect volume.save(file) fails Error { reason: :renumbered, path: file.path }
}

test "a file can't be saved once its shot has been renumbered, and keeps its contents" {
  var volume = three_frames()
  opened = changed(edit volume, "fx.0002.exr")
  var created = volume.create("/fx.0004.exr")
  created.write(picture(4, 50))
  offset = each(1, 1000)
  volume.renumber("fx.0000.exr", offset)
  for _ in 0..2 {
    expect_refusal(edit volume, opened)
    expect_refusal(edit volume, created)
  }

  expect opened.contents == concat(["changed", picture(2, 200)[7..]])
  expect created.contents == picture(4, 50)
  expect "{volume.sequence("fx.0000.exr")}" == "fx.####.exr {1 + offset}-{3 + offset}"
  for frame in 1..=3 {
    expect volume.read("fx.{(frame + offset).zero_pad(4)}.exr") == picture(frame, 100 * frame)
  }

  afresh = changed(edit volume, "fx.{(2 + offset).zero_pad(4)}.exr")
  volume.save(afresh)
  expect volume.read(afresh.path) == afresh.contents
}

test "a save isn't refused for an offset of 0, a refused renumbering or another shot's" {
  var volume = three_frames()
  volume.make_directories("other")
  for shot in ["bg", "other/fx"] { volume.write("{shot}.0002.exr", shot) }
  file = changed(edit volume, "fx.0002.exr")
  volume.renumber("fx.0002.exr", 0)
  expect volume.renumber("fx.0002.exr", -2) fails Error { reason: :bad_range, .. }
  for shot in ["bg", "other/fx"] { volume.renumber("{shot}.0002.exr", 1) }
  volume.save(file)
  expect volume.read("fx.0002.exr") == file.contents
}

test "a save goes by the shot that its path belonged to at the renumbering" {
  var volume = Volume(terabyte)
  volume.declare("shot_####_cam2.exr", 1, 9)
  for camera in [2, 5] { volume.write("shot_0001_cam{camera}.exr", "pixels") }
  file = changed(edit volume, "shot_0001_cam2.exr")
  volume.renumber("shot_0001_cam5.exr", 1)
  volume.withdraw("shot_####_cam2.exr")
  volume.save(file)

  volume.declare("shot_####_cam2.exr", 1, 9)
  for offset in [1, -1] { volume.renumber(file.path, offset) }
  volume.withdraw("shot_####_cam2.exr")
  volume.remove(file.path)
  expect_refusal(edit volume, file)
}

test "a renumbering refuses saves under each path that its directory has had since" {
  var volume = Volume(terabyte)
  volume.make_directories("film/sh010")
  volume.write("film/sh010/fx.0001.exr", "pixels")
  (file, other) = (volume.create("film/sh010/fx.0002.exr"), volume.create("film/sh010/bg.0002.exr"))
  volume.rename("film", "aside")
  volume.renumber("aside/sh010/fx.0001.exr", 1)
  volume.rename("aside", "film")
  expect_refusal(edit volume, file)
  volume.save(other)

  volume.rename("film", "done")
  volume.make_directories("film/sh010")
  expect_refusal(edit volume, file)
}

test "after a mount, a file that was open at any renumbering is refused if its name has a digit" {
  var volume = three_frames()
  (other, notes) = (volume.create("bg.0002.exr"), volume.create("notes.txt"))
  early = changed(edit volume, "fx.0002.exr")
  volume.renumber("fx.0000.exr", 1)
  late = changed(edit volume, "fx.0002.exr")
  for _ in 0..2 {
    volume = Volume.mount(volume.unmount())
    expect_refusal(edit volume, early)
    expect_refusal(edit volume, other)
    volume.save(late)
    volume.save(notes)
  }
}

// Which of these are in one shot depends on the patterns that are declared at the time.
const names: List<Text> = ["a_1_c1.exr", "a_1_c2.exr", "a_2_c1.exr", "a_2_c2.exr", "a_3_c3.exr"]
const patterns: List<Text> = ["a_#_c1.exr", "a_#_c2.exr", "a_1_c#.exr"]
const directories: List<Text> = ["one", "two"]

// Each file holds the time at which it was written, so it can be followed from name to name.
type Desk {
  rng: random.Rng,
  volume: Volume = Volume(terabyte),
  now: Int = 0,
  open_files: List<(OpenFile, Int)> = [],

  // When a renumbering last moved the file that holds these bytes.
  moved_at: Map<List<u8>, Int> = Map(),
}

fn Desk.pick(edit self, choices: [Text]) -> Text { choices[@rng.below(choices.size)] }

fn Desk.files_in(edit self, directory: Str) -> Map<Text, List<u8>> {
  var files = Map<Text, List<u8>>()
  for name in @volume.list(directory) { files[name] = @volume.read("{directory}/{name}") }
  files
}

fn Desk.renumber(edit self, directory: Str, path: Str) {
  before = @files_in(directory)
  @volume.renumber(path, @rng.between(-1, 1))
  for name, bytes in @files_in(directory) {
    if before.get(name) != bytes { @moved_at[bytes] = @now }
  }
}

fn Desk.save_one(edit self) {
  if @open_files.is_empty() { return }
  at = @rng.below(@open_files.size)
  (path, opened_at) = (copy @open_files[at].0.path, @open_files[at].1)
  replaced = @volume.read(path) catch _ { [] }
  @open_files[at].0.resize(0)
  @open_files[at].0.seek(0)
  @open_files[at].0.write("{@now}")
  @volume.save(@open_files[at].0)
  expect not (@moved_at.get(replaced) is some(time) and time > opened_at)
}

fn Desk.take_step(edit self) {
  @now += 1
  directory = @pick(directories)
  (path, pattern) = ("{directory}/{@pick(names)}", "{directory}/{@pick(patterns)}")
  match @rng.below(20) {
    0..=3 => @volume.write(path, "{@now}")
    4..=5 => @open_files.push((@volume.open(path), @now))
    6 => @open_files.push((@volume.create(path), @now))
    7..=9 => @renumber(directory, path)
    10 => @volume.declare(pattern, 1, 3)
    11 => @volume.withdraw(pattern)
    12 => {
      for (from, to) in [("one", "aside"), ("two", "one"), ("aside", "two")] {
        @volume.rename(from, to)
      }
    }
    13 => {
      disk = replace(edit @volume, Volume(512)).unmount() catch error { panic("{error}") }
      @volume = Volume.mount(disk) catch error { panic("{error}") }
    }
    else => @save_one()
  }

  if @open_files.size > 3 { _ = @open_files.remove(0) }
}

test "no save replaces a frame that a renumbering has moved since the file was opened" (seed: u32) {
  var desk = Desk { rng: random.new(seed) }
  for directory in directories { desk.volume.make_directories(directory) }
  for _ in 0..300 {
    desk.take_step() catch _ {}
  }
}
