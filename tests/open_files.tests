import frameseq { Error, Volume }

test "a frame that's written in pieces appears when it's saved" {
  var volume = Volume(1 << 20)
  var file = volume.create("a.0001.exr")
  file.write("....")
  file.write("pixels")
  file.seek(0)
  file.write("head")
  expect not volume.exists("a.0001.exr")

  volume.save(file)
  expect volume.read("a.0001.exr") == "headpixels".bytes and volume.size_of("a.0001.exr") == 10
}

test "an open file is read, extended past its end and cut short" {
  name = each("notes.txt", "a.0001.exr")
  var volume = Volume(1 << 20)
  volume.write(name, "abcde")
  var file = volume.open(name)
  expect file.read(3) == "abc".bytes and file.read(9) == "de".bytes and file.read(1).is_empty()

  file.seek(7)
  expect file.read(1).is_empty()
  file.write("xyz")
  file.resize(9)
  expect volume.size_of(name) == 5

  volume.save(file)
  expect volume.read(name) == "abcde\0\0xy".bytes
}

test "a file can't be opened where none can be, or outgrow its disk" {
  var volume = Volume(4096)
  expect volume.open("a.1.exr") fails Error { reason: :not_found, .. }
  expect volume.create("nowhere/a.1.exr") fails Error { reason: :not_found, .. }

  var file = volume.create("a.1.exr")
  file.seek(Size.largest())
  expect file.write("x") fails Error { reason: :no_space, .. }
  expect file.contents.is_empty()
}
