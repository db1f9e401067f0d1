// Finds the prefix, counter and suffix in a file's name, and puts them together again.

// Any counter of this many digits fits in an Int. A name with a longer one is an ordinary file's.
pub const max_digits = 18

pub const digit_set = ascii_set("0123456789")

pub type Digits = Int where 1 <= it <= max_digits

// What the names of a sequence share. `digits` counts leading zeros too, so names with different
// padding have different patterns.
pub data Pattern { prefix: Text, digits: Digits, suffix: Text }

pub data FrameName { pattern: Pattern, frame: Int }

// Writes a # for each digit, as in "beauty.####.exr".
pub Pattern is Shown {
  fn text(self) -> Text { "{@prefix}{"#".repeat(@digits)}{@suffix}" }
}

pub fn Pattern.name_of(self, frame: Int) -> Text {
  claim result.bytes == spelling(self, frame)
  claim if 0 <= frame < 10.power(@digits) { @frame_of(result) == frame }

  "{@prefix}{frame.zero_pad(@digits)}{@suffix}"
}

// The first frame number that has too many digits for this pattern.
pub fn Pattern.frame_limit(self) -> Int {
  claim result == 10.power(@digits)

  10.pow(@digits)
}

// The number in a name that has this prefix, this many digits and this suffix.
pub spec fn Pattern.frame_of(self, name: [u8]) -> Int? {
  opaque

  claim if result is some(frame) {
    0 <= frame < 10.power(@digits) and spelling(self, frame) == name
  }

  start = @prefix.size
  end = start + @digits
  if name.size != end + @suffix.size { return none }
  if name[..start] != @prefix.bytes or name[end..] != @suffix.bytes { return none }
  if not every at in start..end { name[at].is_digit() } { return none }
  proof {
    digits_fit(name[start..end])
    digits_print_back(name[start..end])
  }

  value_of_digits(name[start..end], 10)
}

// Its digits are where a name's counter is taken to be. `split` makes no other kind of pattern.
pub spec fn Pattern.is_proper(self) -> Bool {
  opaque
  is_counter(
    @prefix.bytes + repeated_byte('0', @digits) + @suffix.bytes,
    @prefix.size,
    @prefix.size + @digits,
  )
}

// It can't be a frame of any sequence.
pub spec fn is_ordinary(name: [u8]) -> Bool {
  every pattern: Pattern { not pattern.is_proper() or pattern.frame_of(name) is none }
}

// The frame that a name stands for, if it's one of this pattern's. For a pattern that `split` made,
// that's what `split` would find, without the search or the copies.
pub fn Pattern.frame_in(self, name: Str) -> Int? {
  claim result == @frame_of(name)
  claim if result is some(frame) { spelling(self, frame) == name.bytes }

  start = @prefix.size
  end = start + @digits
  if name.size != end + @suffix.size { return none }
  if name.bytes[..start] != @prefix.bytes or name.bytes[end..] != @suffix.bytes { return none }
  name.bytes[start..end].parse_digits(10)
}

// No digit is beside its counter, so the counter is a whole run of digits in each of its names.
pub fn Pattern.stands_alone(self) -> Bool {
  not (@prefix.bytes.last() is some(before) and before.is_digit())
    and not (@suffix.bytes.first() is some(after) and after.is_digit())
}

// Some name fits both.
pub spec fn Pattern.meets(self, other: Pattern) -> Bool {
  any name: Text {
    @frame_of(name) is not none and other.frame_of(name) is not none
  }
}

// Whether the usual rule for the counter gives this pattern its names.
pub fn Pattern.is_usual(self) -> Bool {
  claim if result { @is_proper() }

  split(@name_of(0))?.pattern == self
}

// Reads a name such as "shot_####_cam2.exr". Returns none unless it has just one run of # marks,
// which a counter could fill.
pub fn parse_pattern(name: Str) -> Pattern? {
  claim if result is some(pattern) { pattern.stands_alone() }

  start = try name.find('#')
  end = name.bytes.skip(start, "#")
  pattern = Pattern {
    prefix: name[..start],
    digits: try Digits.of(end - start),
    suffix: name[end..],
  }

  if pattern.stands_alone() and not pattern.suffix.has('#') { pattern } else { none }
}

// The frame whose name also fits another pattern. There's one at most, since the other pattern has
// its counter elsewhere, and so spells this one's out.
pub fn Pattern.frame_shared_with(self, other: Pattern) -> Int? {
  proved require @stands_alone() and other.stands_alone() and self != other
  claim every name: Text {
    if @frame_of(name) is some(frame) { (result == frame) == (other.frame_of(name) is not none) }
  }

  claim if result is some(frame) { 0 <= frame < 10.power(@digits) and @meets(other) }

  if @name_size() != other.name_size() { return none }
  start = @prefix.size
  other_end = other.prefix.size + other.digits
  digits = if start < other_end {
    try other.prefix.bytes.slice(start, start + @digits)
  } else {
    other.suffix.bytes[start - other_end..][..@digits]
  }

  frame = try digits.parse_digits(10)
  if other.frame_in(@name_of(frame)) is none { none } else { frame }
}

fn Pattern.name_size(self) -> Int { @prefix.size + @digits + @suffix.size }

// Returns none if the name has no counter.
pub fn split(name: Str) -> FrameName? {
  // The parts spell the very same name, leading zeros and all.
  claim if result is some(found) { spelling(found.pattern, found.frame) == name.bytes }

  // The counter is just as wide as the pattern says.
  claim if result is some(found) {
    name.size == found.pattern.prefix.size + found.pattern.digits + found.pattern.suffix.size
  }

  // It finds just what trying every pattern would.
  claim match result {
    some(found) => found.pattern.is_proper() and found.pattern.frame_of(name) == found.frame
    none => is_ordinary(name)
  }

  prove every pattern: Pattern {
    if pattern.frame_of(name) is not none {
      pattern.is_proper()
        == is_counter(name, pattern.prefix.size, pattern.prefix.size + pattern.digits)
    }
  } by {
    siblings_split_alike(pattern, name)
  }

  (start, end) = try find_counter(name.bytes)
  split_at(name, start, end)
}

// Takes some digits of a name for its counter. Returns none if there are too few or too many.
pub fn split_at(name: Str, start: Size, end: Size) -> FrameName? {
  claim if result is some(found) {
    found.pattern.prefix.size == start
      and found.pattern.digits == end - start
      and found.pattern.frame_of(name) == found.frame
  }

  claim every pattern: Pattern {
    if pattern.frame_of(name) is not none
        and pattern.prefix.size == start
        and pattern.digits == end - start {
      result?.pattern == pattern
    }
  }

  digits = try Digits.of(end - start)
  frame = try name.bytes[start..end].parse_digits(10)
  FrameName { pattern: Pattern { prefix: name[..start], digits, suffix: name[end..] }, frame }
}

// Returns where the likeliest run of digits starts and ends. Among equals, the last one wins.
//
// The choice must depend only on what surrounds each run. If it looked at the digits themselves,
// two frames of one shot could be split at different places.
fn find_counter(name: [u8]) -> (Size, Size)? {
  claim if result is some((start, end)) { is_counter(name, start, end) }
  claim every start in 0..name.size {
    every end in 0..=name.size {
      if is_counter(name, start, end) {
        result is some(found) and found.0 == start and found.1 == end
      }
    }
  }

  stem = name[..stem_size(name)]
  var best: (Size, Size)? = none, best_role = Role.label
  var at: Size = 0
  while at < stem.size {
    invariant at <= stem.size
      and (at == 0 or at == stem.size or not stem[at - 1].is_digit() or not stem[at].is_digit())
    invariant match best {
      some((start, end)) =>
        is_run(stem, start, end) and end <= at and Int(best_role) == rank(stem, start, end)
      none => best_role is :label
    }

    invariant every start in 0..at {
      every end in 0..=stem.size {
        if is_run(stem, start, end) {
          best is some(found) and is_as_likely(stem, found.0, found.1, start, end)
        }
      }
    }

    end = stem.skip(at, digit_set)
    if end == at {
      at += 1
      continue
    }

    role = role_between(stem[..at], stem[end..])
    if Int(role) >= Int(best_role) {
      best = (at, end)
      best_role = role
    }

    at = end
  }

  best
}

// Leaves out an extension, since the digit in ".jp2" isn't a counter. In "scan.0001", the part
// after the dot is all digits, and so isn't an extension.
fn stem_size(name: [u8]) -> Size {
  claim result <= name.size and result == stem_of(name).size

  dot = name.find_last('.') else return name.size
  if dot == 0 or name.skip(dot + 1, digit_set) == name.size { name.size } else { dot }
}

// What a run of digits looks like, from the least likely counter to the likeliest.
type Role =
  | label     // "v003" or "4k"
  | embedded  // "frame0001" or "_0001_"
  | field     // ".0001." or "_0001."

fn role_between(before: [u8], after: [u8]) -> Role {
  if ends_with_version_mark(before) or (after.first() is some(next) and next.is_letter()) {
    :label
  } else if not ends_with_letter(before) and (after.is_empty() or after[0] == '.') {
    :field
  } else {
    :embedded
  }
}

fn ends_with_version_mark(text: [u8]) -> Bool {
  text.last() is some('v' | 'V') and not ends_with_letter(text[..text.size - 1])
}

fn ends_with_letter(text: [u8]) -> Bool { text.last() is some(last) and last.is_letter() }

// README.md's rule. The counter is the likeliest run of digits outside the extension.
spec fn is_counter(name: [u8], start: Int, end: Int) -> Bool {
  stem = stem_of(name)
  is_run(stem, start, end) and every from in 0..stem.size {
    every to in 0..=stem.size {
      if is_run(stem, from, to) { is_as_likely(stem, start, end, from, to) }
    }
  }
}

spec fn stem_of(name: [u8]) -> [u8] {
  dot = name.find_last('.') else return name
  if dot == 0 or every at in dot + 1..name.size { name[at].is_digit() } {
    name
  } else {
    name[..dot]
  }
}

spec fn is_run(stem: [u8], start: Int, end: Int) -> Bool {
  0 <= start < end <= stem.size
    and (every at in start..end { stem[at].is_digit() })
    and (start == 0 or not stem[start - 1].is_digit())
    and (end == stem.size or not stem[end].is_digit())
}

spec fn is_as_likely(stem: [u8], start: Int, end: Int, from: Int, to: Int) -> Bool {
  rank(stem, from, to) < rank(stem, start, end)
    or (rank(stem, from, to) == rank(stem, start, end) and from <= start)
}

spec fn rank(stem: [u8], start: Int, end: Int) -> Int {
  is_version = stem.get(start - 1) is some('v' | 'V') and not is_letter_at(stem, start - 2)
  if is_version or is_letter_at(stem, end) { return 0 }
  if not is_letter_at(stem, start - 1) and stem.get(end) is none | some('.') { 2 } else { 1 }
}

spec fn is_letter_at(stem: [u8], at: Int) -> Bool {
  stem.get(at) is some(byte) and byte.is_letter()
}

// They differ only in which digits they have.
spec fn are_alike(a: [u8], b: [u8]) -> Bool {
  a.size == b.size
    and every at in 0..a.size { a[at] == b[at] or (a[at].is_digit() and b[at].is_digit()) }
}

proof fn digits_choose_nothing(a: [u8], b: [u8], start: Int, end: Int) {
  require are_alike(a, b), is_counter(a, start, end)
  claim is_counter(b, start, end)
}

proof fn siblings_split_alike(pattern: Pattern, name: [u8]) {
  spec start = pattern.prefix.size
  spec end = start + pattern.digits
  claim if pattern.frame_of(name) is not none {
    pattern.is_proper() == is_counter(name, start, end)
  }

  if pattern.frame_of(name) is none { return }
  zeroth = pattern.prefix.bytes + repeated_byte('0', pattern.digits) + pattern.suffix.bytes
  if is_counter(name, start, end) { digits_choose_nothing(name, zeroth, start, end) }
}

// A name belongs to one sequence at most.
pub proof fn one_pattern_fits(a: Pattern, b: Pattern, name: [u8]) {
  require a.is_proper(), b.is_proper(), a.frame_of(name) is not none, b.frame_of(name) is not none

  about a.frame_of(name), b.frame_of(name)
  claim a == b

  siblings_split_alike(a, name)
  siblings_split_alike(b, name)
}

// The usual rule only takes a whole run of digits for a counter.
pub proof fn proper_stands_alone(pattern: Pattern) {
  require pattern.is_proper()

  about pattern.is_proper()
  claim pattern.stands_alone()
}

proof fn digits_fit(digits: [u8]) {
  claim if every c in digits { c.is_digit() } {
    value_of_digits(digits, 10) < 10.power(digits.size)
  }
}

spec fn spelling(pattern: Pattern, frame: Int) -> [u8] {
  pattern.prefix.bytes + zero_padded(frame, pattern.digits) + pattern.suffix.bytes
}

// Two files never become the same frame, and names of different widths never share a sequence.
pub proof fn names_stay_apart(a: Str, b: Str) {
  claim if split(a) is some(first)
      and split(b) is some(second)
      and first.pattern == second.pattern {
    a.size == b.size and (first.frame != second.frame or a == b)
  }
}

proof fn digits_print_back(digits: [u8]) {
  require digits.size > 0, every c in digits { digit_of(c) < 10 }
  claim zero_padded(value_of_digits(digits, 10), digits.size) == digits

  if digits.size > 1 and digits[0] == '0' {
    leading_zero_adds_nothing(digits)
    digits_print_back(digits[1..])
  }
}

proof fn leading_zero_adds_nothing(digits: [u8]) {
  require digits.size > 0, digits[0] == '0'
  claim value_of_digits(digits, 10) == value_of_digits(digits[1..], 10)

  if digits.size > 1 { leading_zero_adds_nothing(digits[..digits.size - 1]) }
}
