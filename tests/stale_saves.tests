// Saving a file that was open while a shot was renumbered.

import frameseq { Error, OpenFile, Volume }

import ./shots { picture, render }

const terabyte = 1 << 40

fn three_frames() -> Volume {
  var volume = Volume(terabyte)
  render(edit volume, "fx", [1, 2, 3], frame => 100 * frame)
  volume
}

fn changed(edit volume: Volume, path: Str) -> OpenFile {
  var file = volume.open(path)
  file.write("changed")
  file
}

fn expect_refusal(edit volume: Volume, file: OpenFile) {
  expect volume.save(file) fails Error { reason: :renumbered, path: file.path }
}

test "a file can't be saved once its shot has been renumbered, and keeps its contents" {
  var volume = three_frames()
  opened = changed(edit volume, "fx.0002.exr")
  var created = volume.create("/fx.0004.exr")
  created.write(picture(4, 50))
  offset = each(1, 1000)
  volume.renumber("fx.0000.exr", offset)
  for _ in 0..2 {
    expect_refusal(edit volume, opened)
    expect_refusal(edit volume, created)
  }

  expect opened.contents == concat(["changed", picture(2, 200)[7..]])
  expect created.contents == picture(4, 50)
  expect "{volume.sequence("fx.0000.exr")}" == "fx.####.exr {1 + offset}-{3 + offset}"
  for frame in 1..=3 {
    expect volume.read("fx.{(frame + offset).zero_pad(4)}.exr") == picture(frame, 100 * frame)
  }

  afresh = changed(edit volume, "fx.{(2 + offset).zero_pad(4)}.exr")
  volume.save(afresh)
  expect volume.read(afresh.path) == afresh.contents
}

test "an offset of 0, a refused renumbering and other shots don't count" {
  var volume = three_frames()
  volume.make_directories("other")
  for shot in ["bg", "other/fx"] { volume.write("{shot}.0002.exr", shot) }
  file = changed(edit volume, "fx.0002.exr")
  volume.renumber("fx.0002.exr", 0)
  expect volume.renumber("fx.0002.exr", -2) fails Error { reason: :bad_range, .. }
  for shot in ["bg", "other/fx"] { volume.renumber("{shot}.0002.exr", 1) }
  volume.save(file)
  expect volume.read("fx.0002.exr") == file.contents
}
