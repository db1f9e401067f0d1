import frameseq { Error, Volume }

test "a frame and an ordinary file are written, read, replaced and removed alike" {
  name = each("notes.txt", "beauty.0042.exr")
  var volume = Volume(1 << 20)
  volume.write(name, "first take")
  volume.write("/{name}", "second")
  expect volume.exists(name) and volume.list("/") == [name]
  expect volume.read(name) == "second".bytes
  expect volume.read_at(name, 1, 3) == "eco".bytes
  expect volume.read_at(name, 4, 99) == "nd".bytes and volume.read_at(name, 99, 1).is_empty()

  volume.write(name, "")
  expect volume.read(name).is_empty()

  volume.remove(name)
  expect not volume.exists(name) and volume.list("").is_empty()
  expect volume.read(name) fails Error { reason: :not_found, .. }
  expect volume.remove(name) fails Error { reason: :not_found, .. }
}

test "a listing keeps leading zeros, and each padding is another file" {
  given: List<Text> = ["a.0.exr", "a.00.exr", "a.0007.exr", "a.007.exr", "a.07.exr", "a.7.exr"]
  var volume = Volume(1 << 20)
  for name in reverse given { volume.write(name, name) }
  expect volume.list("") == given
  for name in given { expect volume.read(name) == name.bytes }
}

test "directories nest, and only an empty one is removed" {
  var volume = Volume(1 << 20)
  volume.make_directories("film/sh010/")
  volume.make_directories("/film/sh020")
  volume.write("film/sh010/a.1.exr", "x")
  expect volume.list("film") == ["sh010", "sh020"] and volume.exists("film/sh020/")
  expect volume.remove_directory("film/sh010") fails Error { reason: :not_empty, .. }
  expect volume.remove_directory("/") fails Error { reason: :bad_path, .. }

  volume.remove_directory("film/sh020")
  expect volume.list("film") == ["sh010"]
  expect volume.write("film/sh020/a.1.exr", "x") fails Error { reason: :not_found, .. }
}

test "a frame and a directory never have the same name" {
  var volume = Volume(1 << 20)
  volume.write("sh010", "a file")
  volume.make_directories("sh020")
  expect volume.make_directories("sh010/plates") fails Error { reason: :already_exists, .. }
  expect volume.write("sh020", "x") fails Error { reason: :is_a_directory, .. }
  expect volume.list("") == ["sh010", "sh020"]
}

test "a path with an empty or a special name is refused" {
  path = each("", "/", "a/", "//a", "a//b", ".", "a/../b", "a\0b")
  var volume = Volume(1 << 20)
  expect volume.write(path, "x") fails Error { reason: :bad_path, .. }
}

test "a write that doesn't fit leaves the old contents" {
  name = each("notes.txt", "beauty.0042.exr")
  var volume = Volume(4096)
  volume.write(name, "kept")
  error = Error { reason: :no_space, path: name }
  expect volume.write(name, List.filled(4096, u8(0))) fails Error { reason: :no_space, .. }
  expect volume.read(name) == "kept".bytes
  expect "{error}" == "\"{name}\" doesn't fit on the disk"
}

test "a directory's path with an empty or a special name is refused" {
  path = each("//", "a//", "a/./b", "..")
  var volume = Volume(1 << 20)
  volume.make_directories("shot")
  expect volume.make_directories(path) fails Error { reason: :bad_path, .. }
  expect volume.list(path) fails Error { reason: :bad_path, .. }
  expect volume.rename("shot", path) fails Error { reason: :bad_path, .. }
  expect not volume.exists(path) and volume.list("") == ["shot"]
}
