import frameseq { Activity, Error, FrameRange, Volume }

import ./shots { Arrival, arrivals, frame_path, picture, render, seeks_to_play }

fn usual_size(frame: Int) -> Int { 900 + frame % 100 }

test "a shot is one record and plays with one seek, however it arrived" {
  var volume = Volume(1 << 30)
  render(edit volume, "beauty", arrivals(each(Arrival.all), 2000), usual_size)
  expect volume.sequences("").map(found => "{found}") == ["beauty.####.exr 1001-3000"]
  expect seeks_to_play(edit volume, "beauty", usual_size) == 1
}

test "shots that render at the same time each play with one seek" {
  var volume = Volume(1 << 30)
  orders = Arrival.all.map(order => arrivals(order, 900))
  for turn in 0..900 {
    for order in Arrival.all {
      render(edit volume, order.name, [orders[Int(order)][turn]], usual_size)
    }

    volume.write("render.log", picture(0, turn))
  }

  for order in Arrival.all {
    expect seeks_to_play(edit volume, order.name, usual_size) == 1
  }
}

test "reading the frames as ordinary files seeks no more than playing does" {
  var volume = Volume(1 << 30)
  render(edit volume, "beauty", arrivals(:shuffled, 300), usual_size)
  volume.reset_activity()
  for index, name in volume.list("") {
    expect volume.read(name) == picture(1001 + index, usual_size(1001 + index))
  }

  expect volume.activity().seeks == 1
}

fn size_with_explosion(frame: Int) -> Int {
  if frame == 1050 { 50_000 } else { usual_size(frame) }
}

test "a frame that's too large costs two seeks, and harms no neighbor" {
  var volume = Volume(1 << 30)
  render(edit volume, "beauty", arrivals(:forward, 100), usual_size)
  render(edit volume, "beauty", [1050], size_with_explosion)
  expect volume.sequence("beauty.1001.exr").frames_elsewhere == 1
  expect seeks_to_play(edit volume, "beauty", size_with_explosion) == 3
}

test "missing frames are listed without touching the disk" {
  var volume = Volume(1 << 30)
  expect volume.missing_between("a.0000.exr", 1, 9) == [FrameRange { first: 1, last: 9 }]
  expect volume.missing("a.0000.exr") fails Error { reason: :not_found, .. }

  render(edit volume, "a", [8, 2, 4, 3, 6], usual_size)
  volume.write("a.005.exr", "another padding")
  volume.remove("a.0006.exr")
  volume.reset_activity()
  expect volume.missing("a.0000.exr") == [FrameRange { first: 5, last: 7 }]
  expect volume.missing_between("a.0000.exr", 1, 10).map(gap => "{gap}") == ["1", "5-7", "9-10"]
  expect volume.sequences("/").map(found => "{found}") == ["a.###.exr 5", "a.####.exr 2-4,8"]
  expect volume.activity() == Activity {}
}

test "a question about frames that can't exist is refused" {
  volume = Volume(1 << 20)
  (first, last) = each((-1, 5), (5, 4), (0, 10_000), (0, Int.max_value()))
  expect volume.missing_between("a.0000.exr", first, last) fails Error { reason: :bad_range, .. }
  expect volume.missing("notes.txt") fails Error { reason: :not_a_frame, .. }
}

test "frames with numbers far apart take a slot each" {
  var volume = Volume(1 << 20)
  for name in ["a.000000000000000000.exr", "a.999999999999999999.exr"] { volume.write(name, "x") }
  expect volume.free_bytes() == (1 << 20) - 3 * 512
  expect volume.missing("a.000000000000000000.exr")
    == [FrameRange { first: 1, last: 999_999_999_999_999_998 }]
}

data Stopped { frame: Int }

test "playing stops at the viewer's first failure" {
  var volume = Volume(1 << 20)
  render(edit volume, "a", [3, 1, 2], usual_size)
  expect volume.play(frame_path("a", 1), (frame, _) => if frame > 1 {
    fail Stopped { frame }
  }) fails Stopped { frame: 2 }
}
