// Finds the prefix, counter and suffix in a file's name, and puts them together again.

// Any counter of this many digits fits in an Int. A name with a longer one is an ordinary file's.
const max_digits = 18

const digit_set = ascii_set("0123456789")

pub type Digits = Int where 1 <= it <= max_digits

// What the names of a sequence share. `digits` counts leading zeros too, so names with different
// padding have different patterns.
pub data Pattern { prefix: Text, digits: Digits, suffix: Text }

pub data FrameName { pattern: Pattern, frame: Int }

// Writes a # for each digit, as in "beauty.####.exr".
pub Pattern is Shown {
  fn text(self) -> Text { "{@prefix}{"#".repeat(@digits)}{@suffix}" }
}

pub fn Pattern.name_of(self, frame: Int) -> Text {
  claim result.bytes == spelling(self, frame)

  "{@prefix}{frame.zero_pad(@digits)}{@suffix}"
}

// The first frame number that has too many digits for this pattern.
pub fn Pattern.frame_limit(self) -> Int { 10.pow(@digits) }

// The frame that a name stands for, if it's one of this pattern's. For a pattern that `split` made,
// that's what `split` would find, without the search or the copies.
pub fn Pattern.frame_in(self, name: Str) -> Int? {
  claim if result is some(frame) { spelling(self, frame) == name.bytes }

  start = @prefix.size
  end = start + @digits
  if name.size != end + @suffix.size { return none }
  if name.bytes[..start] != @prefix.bytes or name.bytes[end..] != @suffix.bytes { return none }
  frame = try name.bytes[start..end].parse_digits(10)
  proof digits_print_back(name.bytes[start..end])
  frame
}

// Returns none if the name has no counter.
pub fn split(name: Str) -> FrameName? {
  // The parts spell the very same name, leading zeros and all.
  claim if result is some(found) { spelling(found.pattern, found.frame) == name.bytes }

  // The counter is just as wide as the pattern says.
  claim if result is some(found) {
    name.size == found.pattern.prefix.size + found.pattern.digits + found.pattern.suffix.size
  }

  (start, end) = try find_counter(name.bytes)
  digits = try Digits.of(end - start)
  frame = try name.bytes[start..end].parse_digits(10)
  proof digits_print_back(name.bytes[start..end])
  FrameName { pattern: Pattern { prefix: name[..start], digits, suffix: name[end..] }, frame }
}

// Returns where the likeliest run of digits starts and ends. Among equals, the last one wins.
//
// The choice must depend only on what surrounds each run. If it looked at the digits themselves,
// two frames of one shot could be split at different places.
fn find_counter(name: [u8]) -> (Size, Size)? {
  stem = name[..stem_size(name)]
  var best: (Size, Size)? = none, best_role = Role.label
  var at: Size = 0
  while at < stem.size {
    end = stem.skip(at, digit_set)
    if end == at {
      at += 1
      continue
    }

    role = role_between(stem[..at], stem[end..])
    if Int(role) >= Int(best_role) {
      best = (at, end)
      best_role = role
    }

    at = end
  }

  best
}

// Leaves out an extension, since the digit in ".jp2" isn't a counter. In "scan.0001", the part
// after the dot is all digits, and so isn't an extension.
fn stem_size(name: [u8]) -> Size {
  claim result <= name.size

  dot = name.find_last('.') else return name.size
  if dot == 0 or name.skip(dot + 1, digit_set) == name.size { name.size } else { dot }
}

// What a run of digits looks like, from the least likely counter to the likeliest.
type Role =
  | label     // "v003" or "4k"
  | embedded  // "frame0001" or "_0001_"
  | field     // ".0001." or "_0001."

fn role_between(before: [u8], after: [u8]) -> Role {
  if ends_with_version_mark(before) or (after.first() is some(next) and next.is_letter()) {
    :label
  } else if not ends_with_letter(before) and (after.is_empty() or after[0] == '.') {
    :field
  } else {
    :embedded
  }
}

fn ends_with_version_mark(text: [u8]) -> Bool {
  text.last() is some('v' | 'V') and not ends_with_letter(text[..text.size - 1])
}

fn ends_with_letter(text: [u8]) -> Bool { text.last() is some(last) and last.is_letter() }

spec fn spelling(pattern: Pattern, frame: Int) -> [u8] {
  pattern.prefix.bytes + zero_padded(frame, pattern.digits) + pattern.suffix.bytes
}

// Two files never become the same frame, and names of different widths never share a sequence.
pub proof fn names_stay_apart(a: Str, b: Str) {
  claim if split(a) is some(first)
      and split(b) is some(second)
      and first.pattern == second.pattern {
    a.size == b.size and (first.frame != second.frame or a == b)
  }
}

proof fn digits_print_back(digits: [u8]) {
  require digits.size > 0, every c in digits { digit_of(c) < 10 }
  claim zero_padded(value_of_digits(digits, 10), digits.size) == digits

  if digits.size > 1 and digits[0] == '0' {
    leading_zero_adds_nothing(digits)
    digits_print_back(digits[1..])
  }
}

proof fn leading_zero_adds_nothing(digits: [u8]) {
  require digits.size > 0, digits[0] == '0'
  claim value_of_digits(digits, 10) == value_of_digits(digits[1..], 10)

  if digits.size > 1 { leading_zero_adds_nothing(digits[..digits.size - 1]) }
}
