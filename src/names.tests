fn spotted(name: Str) -> Text {
  found = split(name) else return "ordinary"
  "{found.pattern} {found.frame}"
}

test spotted {
  "beauty.1001.exr"           => "beauty.####.exr 1001"
  "0007.dpx"                  => "####.dpx 7"
  "000"                       => "### 0"
  "scan.0042"                 => "scan.#### 42"
  "sh010_comp_v003.0042.exr"  => "sh010_comp_v003.####.exr 42"
  "sh010_0042_v003.exr"       => "sh010_####_v003.exr 42"
  "sh010_0042_4k.exr"         => "sh010_####_4k.exr 42"
  "sh_010_beauty0042.exr"     => "sh_010_beauty####.exr 42"
  "sh_010_uv0042.exr"         => "sh_010_uv####.exr 42"
  "plate.0042.cam2.exr"       => "plate.####.cam2.exr 42"
  "plate.0042.jp2"            => "plate.####.jp2 42"
  "smoke.0042.bgeo.sc"        => "smoke.####.bgeo.sc 42"
  "2027.01.07_0042.exr"       => "2027.01.07_####.exr 42"
  "comp_v003.nk"              => "comp_v###.nk 3"
  "preroll.-004.exr"          => "preroll.-###.exr 4"
  "दृश्य०१.0042.exr"            => "दृश्य०१.####.exr 42"
  "a.999999999999999999.exr"  => "a.##################.exr 999999999999999999"
  "a.0000000000000000001.exr" => "ordinary"
  "notes.txt"                 => "ordinary"
  "review.mp4"                => "ordinary"
  ""                          => "ordinary"
}

test "names with different padding have different patterns" {
  patterns = ["a.1.exr", "a.01.exr", "a.001.exr"].filter_map(name => split(name)?.pattern)
  expect Set.of(patterns).size == 3
}

// Generated text seldom has a counter, so names are built from these.
table Piece | spelling: Str {
  zero      | "0"
  seven     | "7"
  dot       | "."
  underline | "_"
  version   | "v"
  letter    | "x"
  hindi     | "क"
}

test "a name is rebuilt exactly, and its sibling splits in the same place" (
  pieces: List<Piece>,
  other: u32,
) {
  name = spell(pieces)
  found = split(name) else return
  pattern = found.pattern
  expect pattern.name_of(found.frame) == name

  frame = Int(other) % pattern.frame_limit()
  expect split(pattern.name_of(frame)) == FrameName { pattern, frame }
}

fn spell(pieces: [Piece]) -> Text { pieces.map(piece => piece.spelling).join("") }

test "a pattern recognizes just the names that split into it" (
  pieces: List<Piece>,
  at: u8,
  other: Piece,
) {
  pattern = split(spell(pieces))?.pattern else return

  // The same name, and the name with one piece changed, added or removed.
  var changed = copy pieces, longer = copy pieces, shorter = copy pieces
  changed[at % pieces.size] = other
  longer.insert(at % pieces.size, other)
  shorter.remove(at % pieces.size)
  for name in [spell(pieces), spell(changed), spell(longer), spell(shorter)] {
    plain = if split(name) is some(found) and found.pattern == pattern { found.frame } else { none }
    expect pattern.frame_in(name) == plain
  }
}

fn parts_of(name: Str) -> Text {
  pattern = parse_pattern(name) else return "refused"
  "{pattern.prefix}|{pattern.digits}|{pattern.suffix}"
}

test parts_of {
  "shot_####_cam2.exr"  => "shot_|4|_cam2.exr"
  "plate.#.कैमरा2.exr"   => "plate.|1|.कैमरा2.exr"
  "##################"  => "|18|"
  "###################" => "refused"
  "a.exr"               => "refused"
  "a.##.##.exr"         => "refused"
  "a1###.exr"           => "refused"
  "a###1.exr"           => "refused"
}

test "two patterns share just the name that trying all of them finds" {
  all = [
    "a#_1", "a2_#", "a#_#", "a##_1", "a#_11", "a12_#", "#a_1", "a#.1", "b2_#", "a2_1#", "#", "a_a#",
  ]
  patterns = all.filter_map(name => parse_pattern(name))
  for a in patterns {
    for b in patterns {
      if a == b { continue }
      frames = List.filled_by(a.frame_limit(), frame => frame)
      expect frames.filter(frame => b.frame_in(a.name_of(frame)) is not none)
        == if a.frame_shared_with(b) is some(frame) { [frame] } else { [] }
    }
  }
}
