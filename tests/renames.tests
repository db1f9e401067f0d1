import frameseq { Error, Volume }

test "a file is renamed into, out of, within and over a sequence" {
  from = each("partial.tmp", "a.0001.exr", "a.001.exr")
  to = each("final.txt", "a.0002.exr", "shot/a.0001.exr")
  var volume = Volume(1 << 20)
  volume.make_directories("shot")
  if each(false, true) { volume.write(to, "replaced") }
  volume.write(from, "pixels")
  volume.rename(from, to)
  expect not volume.exists(from) and volume.read(to) == "pixels".bytes

  volume.rename(to, "/{to}")
  volume.remove(to)
  expect volume.free_bytes() == (1 << 20) - 512
}

test "a rename that has no room for its copy leaves the file where it was" {
  var volume = Volume(2 * 512)
  volume.write("partial.tmp", "pixels")
  expect volume.rename("partial.tmp", "a.0001.exr") fails Error { reason: :no_space, .. }
  volume.rename("partial.tmp", "kept.tmp")
  expect volume.list("") == ["kept.tmp"] and volume.read("kept.tmp") == "pixels".bytes
}

test "a directory moves with all that's below it, and without one that begins like it" {
  var volume = Volume(1 << 20)
  for path in ["sh01/plates", "sh010", "done"] { volume.make_directories(path) }
  volume.write("sh01/plates/a.0001.exr", "pixels")
  volume.rename("sh01/", "done/first")
  expect volume.list("") == ["done", "sh010"] and volume.exists("sh010")
  expect not volume.exists("sh01/plates")
  expect volume.read("done/first/plates/a.0001.exr") == "pixels".bytes
}

test "a directory can't move into itself or over anything" {
  var volume = Volume(1 << 20)
  volume.make_directories("a/b")
  volume.write("take1", "x")
  expect volume.rename("a", "a/b/c") fails Error { reason: :bad_path, .. }
  expect volume.rename("/", "c") fails Error { reason: :bad_path, .. }
  expect volume.rename("a/b", each("take1", "a", "/")) fails Error { reason: :already_exists, .. }
  expect volume.rename("a", "nowhere/a") fails Error { reason: :not_found, .. }
  expect volume.rename("take1", "a") fails Error { reason: :is_a_directory, .. }
}
