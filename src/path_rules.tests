fn plain_locate(path: Str) -> Location? {
  inner = path.trim_prefix("/")
  if not inner.split('/').all(is_valid_name) { return none }
  match inner.cut_last('/') {
    (directory, some(name)) => Location { directory, name }
    (name, none) => Location { directory: "", name }
  }
}

const pieces: List<Text> = ["", "/", ".", "क", "\0"]

test "every short path is located as it is by splitting it and checking each name" {
  for number in 0..pieces.size.pow(6) {
    path = List.filled_by(6, i => pieces[number / pieces.size.pow(i) % pieces.size]).join("")
    expect locate(path) == plain_locate(path)
  }
}
