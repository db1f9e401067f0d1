// Adding an offset to the number of every frame in a shot.

import frameseq { Activity, Error, FrameRange, Reason, Volume }

import ./shots { arrivals, frame_path, picture, render, seeks_to_play, shown, terabyte }

const frame_size = 20_000

fn summary_of(volume: Volume, path: Str) -> Text { "{volume.sequence(path)}" }

fn missing_from(volume: Volume, path: Str) -> Text { shown(volume.missing(path)) }

// Returns why a renumbering in the root was refused, and checks that it changed nothing.
fn refusal(edit volume: Volume, path: Str, offset: Int) -> Reason? {
  before = (volume.list(""), volume.sequences(""), volume.free_bytes(), volume.spare_bytes())
  volume.reset_activity()
  volume.renumber(path, offset) catch error {
    expect error.path == path and volume.activity() == Activity {}
    expect (volume.list(""), volume.sequences(""), volume.free_bytes(), volume.spare_bytes())
      == before
    return error.reason
  }

  none
}

test "a scan is renumbered to the studio's frames and back, without a copy" {
  var volume = Volume(terabyte)
  frames = arrivals(:shuffled, 2000).map(frame => frame - 1000).filter(frame => frame != 250)
  render(edit volume, "beauty", frames, _ => frame_size)
  shot = "beauty.0000.exr"
  volume.reset_activity()
  volume.renumber(shot, 1000)
  expect volume.activity().bytes_written <= 1_023_488

  if each(false, true) { volume = Volume.mount(volume.unmount()) }
  expect summary_of(volume, shot) == "beauty.####.exr 1001-1249,1251-3000"
  expect missing_from(volume, shot) == "1250"
  volume.reset_activity()
  volume.play(shot, (frame, bytes) => { expect bytes == picture(frame - 1000, frame_size) })
  expect volume.activity().seeks == 2 and not volume.exists("beauty.0001.exr")
  expect volume.read("beauty.1001.exr") == picture(1, frame_size)
  expect volume.read("beauty.2001.exr") == picture(1001, frame_size)

  volume.renumber(shot, -1000)
  expect summary_of(volume, shot) == "beauty.####.exr 1-249,251-2000"
  expect seeks_to_play(edit volume, "beauty", _ => frame_size) == 2
}

test "frames can be renumbered to either end of their digits, and no further" {
  var volume = Volume(terabyte)
  render(edit volume, "a", [998, 999, 1000], _ => frame_size)
  volume.write("b.0999.exr", picture(1, frame_size))
  volume.renumber("a.0999.exr", -998)
  expect volume.list("") == ["a.0000.exr", "a.0001.exr", "a.0002.exr", "b.0999.exr"]
  for offset in [-1, 9998, Int.max_value(), Int.min_value()] {
    expect refusal(edit volume, "a.0999.exr", offset) == :bad_range
  }

  volume.renumber("a.0999.exr", 9997)
  if each(false, true) { volume = Volume.mount(volume.unmount()) }
  expect summary_of(volume, "a.0999.exr") == "a.####.exr 9997-9999"
}

test "a renumbered shot keeps its declared step, and its extras move with the rest" {
  var volume = Volume(terabyte)
  volume.declare("a.####.exr", 1, 9, 2)
  render(edit volume, "a", [1, 2, 3, 7, 10, 11, 12], _ => frame_size)
  shot = "a.0000.exr"
  volume.renumber(shot, 101)

  if each(false, true) { volume = Volume.mount(volume.unmount()) }
  expect volume.sequence(shot).declared == FrameRange { first: 102, last: 110, step: 2 }
  expect summary_of(volume, shot) == "a.####.exr 102-104x2,108 +103,111-113"
  expect missing_from(volume, shot) == "106,110"
  var played = List<Int>()
  volume.play(shot, (frame, bytes) => {
    expect bytes == picture(frame - 101, frame_size)
    played.push(frame)
  })

  expect played == [102, 103, 104, 108, 111, 112, 113]
  render(edit volume, "a", [106], _ => frame_size)
  expect summary_of(volume, shot) == "a.####.exr 102-108x2 +103,111-113"
}

test "a declaration is renumbered even without frames, and has to stay in range" {
  var volume = Volume(terabyte)
  volume.declare("shot_####_cam2.exr", 1001, 1100, 1)
  shot = "shot_0000_cam2.exr"
  volume.renumber(shot, -1000)
  expect missing_from(volume, shot) == "1-100"

  volume.write("shot_0050_cam2.exr", picture(50, frame_size))
  expect refusal(edit volume, shot, each(-2, 9900)) == :bad_range
  volume.renumber(shot, -1)
  expect volume.list("") == ["shot_0049_cam2.exr"] and missing_from(volume, shot) == "0-48,50-99"
}

test "a shot is renumbered on a full disk, even with a frame that's stored elsewhere" {
  var volume = Volume(8_000_000)
  render(edit volume, "fx", arrivals(:forward, 200), frame => if frame == 1100 {
    300_000
  } else {
    frame_size
  })

  filler = picture(1, (volume.free_bytes() + volume.spare_bytes()) - 512)
  volume.write("filler", filler)
  expect volume.free_bytes() == 0

  volume.renumber("fx.0000.exr", 1)
  expect summary_of(volume, "fx.0000.exr") == "fx.####.exr 1002-1201"
  expect volume.read("filler") == filler
  for frame in 1002..=1201 {
    size = if frame == 1101 { 300_000 } else { frame_size }
    expect volume.read(frame_path("fx", frame)) == picture(frame - 1, size)
  }

  for name in volume.list("") { volume.remove(name) }
  expect volume.free_bytes() == Volume(8_000_000).free_bytes()
}

test "a renumbering is refused for its path first, then its range, and then a reservation" {
  var volume = Volume(terabyte)
  volume.write("notes.txt", "approved")
  render(edit volume, "a", [1], _ => frame_size)
  for offset in [0, 5, Int.min_value()] {
    expect refusal(edit volume, "notes.txt", offset) == :not_a_frame
    expect refusal(edit volume, "z.0001.exr", offset) == :not_found
    expect refusal(edit volume, "nowhere/a.0001.exr", offset) == :not_found
    expect refusal(edit volume, "../a.0001.exr", offset) == :bad_path
  }

  shot = "a.0001.exr"
  volume.reserve(shot, 1, 10, frame_size)
  for offset in [5, 0] { expect refusal(edit volume, shot, offset) == :already_exists }
  expect refusal(edit volume, shot, -2) == :bad_range

  volume.unreserve(shot)
  volume.reset_activity()
  volume.renumber(shot, 0)
  expect volume.list("") == ["a.0001.exr", "notes.txt"] and volume.activity() == Activity {}
  volume.renumber(shot, 5)
  expect volume.list("") == ["a.0006.exr", "notes.txt"]
}

test "a reserved shot can't be renumbered, even if it has no frames or slots" {
  var volume = Volume(terabyte)
  volume.reserve("a.0000.exr", 1, 10, frame_size)
  expect refusal(edit volume, "a.0000.exr", each(-2, Int.max_value(), Int.min_value()))
    == :already_exists

  volume.declare("b.####.exr", 1, 9, 2)
  volume.reserve("b.0000.exr", 2, 2, frame_size)
  expect volume.sequence("b.0000.exr").bands == 0
  expect refusal(edit volume, "b.0000.exr", 1) == :already_exists
  expect volume.withdraw("b.####.exr") fails Error { reason: :already_exists, .. }
}

test "a shot can be renumbered across all of eighteen digits, whatever its step" {
  var volume = Volume(terabyte)
  step = each(1, 2, 7, Int.max_value())
  volume.declare("#".repeat(18), 1, 8, step)
  frames = [9, 8, 4, 3, 1, 0]
  for frame in frames { volume.write(frame.zero_pad(18), picture(frame, 100)) }

  var moved = 0
  for offset in [10.pow(18) - 10, -3, 13 - 10.pow(18)] {
    volume.renumber(0.zero_pad(18), offset)
    moved += offset
    volume = Volume.mount(volume.unmount())
    expect volume.sequence(0.zero_pad(18)).declared
      == FrameRange { first: 1 + moved, last: 8 + moved, step }
    for frame in frames {
      expect volume.read((frame + moved).zero_pad(18)) == picture(frame, 100)
    }
  }
}

test "a renumbering can give a subdirectory's name to a gap, but not to a frame" {
  var volume = Volume(terabyte)
  if each(false, true) { volume.declare("sh##", 1, 3) }
  volume.make_directories("sh12")
  for name in ["sh01", "sh03"] { volume.write(name, name) }
  for offset in [9, 11] {
    expect refusal(edit volume, "sh01", offset) == :already_exists
  }

  volume.renumber("sh12", 10)
  volume = Volume.mount(volume.unmount())
  expect volume.list("") == ["sh11", "sh12", "sh13"] and volume.list("sh12").is_empty()
}

test "a renumbered frame can pass over another declared pattern's name, but can't take it" {
  var volume = Volume(terabyte)
  volume.declare("shot_####_cam2.exr", 1, 2)
  if each(false, true) { volume.write("shot_0001_cam2.exr", "another shot") }
  shot = "shot_0001_cam1.exr"
  volume.write(shot, "pixels")
  declared = volume.sequence("shot_0001_cam2.exr")
  expect refusal(edit volume, shot, 1) == :already_exists

  volume.renumber(shot, 2)
  expect volume.read("shot_0001_cam3.exr") == "pixels".bytes
  expect volume.sequence("shot_0001_cam2.exr") == declared
}
