// What a volume says of a shot whose pattern, range and step were declared.

import frameseq { Activity, Error, FrameRange, Reason, Volume }

import ./shots { frame_path, render, shown, terabyte }

fn sequences_in(volume: Volume, path: Str) -> List<Text> {
  volume.sequences(path).map(shot => "{shot}")
}

fn played(edit volume: Volume, path: Str) -> List<Int> {
  var frames = List<Int>()
  volume.play(path, (frame, _) => frames.push(frame))
  frames
}

test "a declaration lasts without frames, takes no space and keeps its directory" {
  var volume = Volume(terabyte)
  volume.make_directories("sh010")
  volume.declare("sh010/shot_####_cam2.exr", 1001, 1500, 1)
  frame = "sh010/shot_1250_cam2.exr"
  for _ in 0..2 {
    volume.repack(frame)
    volume.unreserve(frame)
    expect volume.list("sh010").is_empty() and played(edit volume, frame).is_empty()
    expect volume.remove_directory("sh010") fails Error { reason: :not_empty, .. }
    expect shown(volume.missing(frame)) == "1001-1500"
    expect volume.sequences("sh010").map(shot => shot.declared)
      == [FrameRange { first: 1001, last: 1500 }]
    expect volume.free_bytes() == Volume(terabyte).free_bytes()
    volume.write(frame, "pixels")
    volume.remove(frame)
    volume = Volume.mount(volume.unmount())
  }

  volume.withdraw("sh010/shot_####_cam2.exr")
  volume.remove_directory("sh010")
}

fn with_extras() -> Volume {
  var volume = Volume(terabyte)
  volume.declare("a.####.exr", 1, 9, 2)
  render(edit volume, "a", [1, 2, 3, 7, 10, 11, 12], _ => 20_000)
  volume.write("a.005.exr", "another padding")
  volume
}

test "extras are listed, counted and played with the rest, and never missed" {
  var volume = with_extras()
  if each(false, true) { volume = Volume.mount(volume.unmount()) }
  volume.reset_activity()
  expect sequences_in(volume, "") == ["a.###.exr 5", "a.####.exr 1-3x2,7 +2,10-12"]
  expect volume.sequence("a.0000.exr").frame_count == 7
  expect shown(volume.missing("a.0000.exr")) == "5,9"
  expect shown(volume.missing_between("a.0000.exr", 6, 9999)) == "9"
  expect volume.activity() == Activity {}

  expect played(edit volume, "a.0000.exr") == [1, 2, 3, 7, 10, 11, 12]
  expect volume.list("")
    == [1, 2, 3, 7, 10, 11, 12].map(n => frame_path("a", n))[..] + ["a.005.exr"]

  for frame in [1, 3, 7] { volume.remove(frame_path("a", frame)) }
  expect "{volume.sequence("a.0000.exr")}" == "a.####.exr +2,10-12"
}

test "declaring a shot again replaces its range and its step" {
  var volume = with_extras()
  volume.declare("a.####.exr", 1, 12, 1)
  expect "{volume.sequence("a.0000.exr")}" == "a.####.exr 1-3,7,10-12"
  expect shown(volume.missing("a.0000.exr")) == "4-6,8-9"

  volume.declare("a.####.exr", 2, 11, 5)
  expect "{volume.sequence("a.0000.exr")}" == "a.####.exr 2-7x5 +1,3,10-12"
}

test "a declaration takes its frames from any sequence, and a withdrawal gives them back" {
  var volume = Volume(terabyte)
  listed: List<Text> = [
    "shot_0001_cam1.exr", "shot_0001_cam2.exr", "shot_0001_cam3.exr", "shot_0002_cam2.exr",
  ]
  for name in listed { volume.write(name, name) }

  volume.declare("shot_####_cam2.exr", 1, 2, 1)
  expect sequences_in(volume, "") == ["shot_####_cam2.exr 1-2", "shot_0001_cam#.exr 1,3"]
  for name in listed {
    expect volume.missing(name).is_empty() and volume.read(name) == name.bytes
  }

  expect volume.list("") == listed
  expect volume.declare("shot_0001_cam#.exr", 1, 3, 1) fails Error { reason: :already_exists, .. }

  volume.withdraw("shot_####_cam2.exr")
  expect sequences_in(volume, "") == ["shot_0001_cam#.exr 1-3", "shot_0002_cam#.exr 2"]
  for name in listed { expect volume.read(name) == name.bytes }
  expect volume.list("") == listed
}

test "a frame that a withdrawal gives back lies with the sequence that it joins" {
  var volume = Volume(terabyte)
  volume.declare("shot_####_cam2.exr", 1, 2, 1)
  for name in ["shot_0001_cam1.exr", "shot_0001_cam2.exr"] { volume.write(name, name) }
  volume.withdraw("shot_####_cam2.exr")
  expect volume.sequence("shot_0001_cam1.exr").bands == 1
}

test "no other sequence misses a name that fits a declared pattern" {
  var volume = Volume(terabyte)
  volume.declare("shot_####_cam2.exr", 7, 8)
  expect shown(volume.missing_between("shot_0001_cam1.exr", 0, 9)) == "0-1,3-9"
  for camera in [1, 4] { volume.write("shot_0001_cam{camera}.exr", "pixels") }
  expect shown(volume.missing("shot_0001_cam1.exr")) == "3"
}

test "a name that would be an ordinary file's can be a frame, but a subdirectory's can't" {
  var volume = Volume(terabyte)
  volume.declare("scan.r#", 1, 3)
  volume.make_directories("scan.r3")
  volume.write("notes", "pixels")
  volume.rename("notes", "scan.r2")
  expect sequences_in(volume, "") == ["scan.r# 2"] and shown(volume.missing("scan.r0")) == "1,3"
  expect volume.list("") == ["scan.r2", "scan.r3"] and volume.read("scan.r2") == "pixels".bytes

  volume.withdraw("scan.r#")
  expect volume.sequences("").is_empty() and volume.read("scan.r2") == "pixels".bytes
  volume.declare("scan.r#", 1, 3)
  expect sequences_in(volume, "") == ["scan.r# 2"] and volume.read("scan.r2") == "pixels".bytes
}

fn refusal(path: Str, first: Int, last: Int, step: Int) -> Reason? {
  var volume = Volume(terabyte)
  volume.declare("shot_####_cam2.exr", 1, 2)
  volume.declare(path, first, last, step) catch error { return error.reason }
  none
}

test refusal {
  "a.exr", 5, 4, 1                     => :bad_path
  "a.##.##.exr", 1, 4, 1               => :bad_path
  "a1###.exr", 1, 4, 1                 => :bad_path
  "a.###################.exr", 1, 4, 1 => :bad_path
  "../a.####.exr", 1, 4, 1             => :bad_path
  "nowhere/a.exr", 1, 4, 1             => :bad_path
  "nowhere/a.####.exr", 5, 4, 1        => :not_found
  "a.####.exr", 5, 4, 1                => :bad_range
  "a.####.exr", -1, 4, 1               => :bad_range
  "a.####.exr", 1, 10_000, 1           => :bad_range
  "a.####.exr", 1, 4, 0                => :bad_range
  "shot_0001_cam#.exr", 1, 10, 1       => :bad_range
  "shot_0777_cam#.exr", 1, 3, 1        => :already_exists
  "shot_###_cam2.exr", 0, 999, 1000    => none
  "/shot_####_cam2.exr", 0, 0, 1       => none
}

test "only what's declared can be withdrawn, and a reserved sequence can't be declared" {
  var volume = Volume(terabyte)
  expect volume.withdraw("a.exr") fails Error { reason: :bad_path, .. }
  volume.reserve("a.0000.exr", 1, 4, 100)
  expect volume.withdraw("a.####.exr") fails Error { reason: :not_found, .. }
  expect volume.declare("a.####.exr", 1, 4) fails Error { reason: :already_exists, .. }

  volume.unreserve("a.0000.exr")
  volume.declare("a.####.exr", 1, 4)
}
