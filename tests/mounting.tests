import frameseq { SimulatedDisk, StillMounted, Volume }

import ./shots { Arrival, arrivals, render, seeks_to_play }

fn varied(frame: Int) -> Int {
  if frame % 100 == 50 { 5000 } else { 300 + frame % 50 }
}

test "a volume is the same after it's mounted again" {
  var volume = Volume(1 << 30)
  for path in ["film/sh010", "film/sh020/plates", "empty"] { volume.make_directories(path) }
  volume.write("film/notes.txt", "approved")
  render(edit volume, "film/sh020/plates/a", arrivals(:shuffled, 500)[..450], varied)
  shots = volume.sequences("film/sh020/plates")
  listed = volume.list("film/sh020/plates")
  free = volume.free_bytes()

  var again = Volume.mount(volume.unmount())
  expect again.list("") == ["empty", "film"] and again.read("film/notes.txt") == "approved".bytes
  expect again.sequences("film/sh020/plates") == shots and again.list("film/sh020/plates") == listed
  expect again.free_bytes() == free
  _ = seeks_to_play(edit again, "film/sh020/plates/a", varied)
}

test "a directory with thousands of frames takes under 40 bytes, and a gap adds a few" {
  var volume = Volume(1 << 30)
  render(edit volume, "beauty", arrivals(each(Arrival.all), 3000), varied)
  whole = volume.directory_size("")
  expect whole < 40

  volume.remove("beauty.2000.exr")
  expect volume.directory_size("") == whole + 3
}

test "a disk with no room for the directories stays mounted" {
  var volume = Volume(3 * 512)
  for name in ["first", "second"] { volume.write(name, name) }
  _ = volume.unmount() catch StillMounted(refusal) {
    var kept = take refusal.volume
    kept.remove("first")
    var again = Volume.mount(kept.unmount())
    expect again.read("second") == "second".bytes
    return
  }

  panic("a full disk was unmounted")
}

test "a blank disk isn't a volume" {
  expect Volume.mount(SimulatedDisk.new(each(0, 511, 4096))) fails :not_a_volume
}

test "a damaged byte is refused, or changes no name and no other file" {
  var volume = Volume(8 * 512)
  volume.write("a.1.exr", "one")
  volume.write("a.2.exr", List.filled(600, u8(2)))
  volume.write("notes", "three")
  var disk = volume.unmount(), image = List<u8>()
  disk.read(0, disk.size, edit image)

  // Every header, link and record is in the first 64 bytes of its sector.
  for at in List.filled_by(8 * 64, i => i / 64 * 512 + i % 64) {
    for flip in [u8(0x01), 0x02, 0x80] {
      var damaged = copy disk
      damaged.write(at, [image[at] ^ flip])
      var opened = Volume.mount(damaged) catch _ { continue }
      expect opened.list("") == ["a.1.exr", "a.2.exr", "notes"]
      intact = [
        opened.read("a.1.exr") == "one".bytes,
        opened.read("a.2.exr") == List.filled(600, u8(2)),
        opened.read("notes") == "three".bytes,
      ]

      expect intact.count(is_intact => is_intact) >= 2
    }
  }
}

// It still has stale bytes in its slots and free sectors, from takes that were replaced or removed.
const untuned_image: [u8] = embed "untuned.img"

test "a disk that was written before the package was tuned still mounts" {
  var disk = SimulatedDisk.new(untuned_image.size)
  disk.write(0, untuned_image)
  var volume = Volume.mount(disk)
  expect volume.list("sh010") == ["a.1.exr", "a.2.exr", "a.3.exr"]
  volume.write("sh010/a.5.exr", "take 3")
  volume.write("sh010/a.0.exr", "slate")

  var takes = List<Text>()
  volume.play("sh010/a.0.exr", (_, bytes) => takes.push(bytes.utf8_lossy()))
  expect takes == ["slate", "the first take of 1", "take 2", "large".repeat(120), "take 3"]
  expect volume.read("notes") == "approved".bytes
}
