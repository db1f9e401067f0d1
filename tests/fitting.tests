// A shot isn't refused because its own slots have filled the disk with empty space.

import frameseq { Volume }

import ./shots { arrivals, in_each_order, noisy_pass, render, seeks_to_play, seeks_to_read }

fn after_a_slate(frame: Int) -> Int {
  if frame == 1001 { 400_000 } else { 20_000 }
}

test "a slate gets no frame refused, and the shot seeks rarely" {
  var volume = Volume(30_000_000)
  render(edit volume, "fx", in_each_order(240), after_a_slate)
  expect seeks_to_play(edit volume, "fx", after_a_slate) <= 12
}

fn after_three_slates(frame: Int) -> Int {
  if frame <= 1003 { 400_000 } else { 2000 }
}

test "nor do three slates, on a disk of just five times the shot's bytes" {
  var volume = Volume(8_370_000)
  render(edit volume, "fx", in_each_order(240), after_three_slates)
  _ = seeks_to_read(edit volume, "fx", after_three_slates)
}

test "a noisy pass that starts large fits, and all the space returns" {
  var volume = Volume(150_000_000)
  render(edit volume, "fx", in_each_order(2000), frame => noisy_pass(frame, 1001, 1200))
  for _ in 0..2 {
    _ = seeks_to_read(edit volume, "fx", frame => noisy_pass(frame, 1001, 1200))
    volume = Volume.mount(volume.unmount())
  }

  for name in volume.list("") { volume.remove(name) }
  expect volume.free_bytes() == Volume(150_000_000).free_bytes()
}

test "a noisy pass that fits on one disk fits on a larger one" {
  var volume = Volume(each(130_000_000, 240_000_000))
  render(edit volume, "fx", arrivals(:forward, 2000), frame => noisy_pass(frame, 2000, 2399))
  _ = seeks_to_read(edit volume, "fx", frame => noisy_pass(frame, 2000, 2399))
}
