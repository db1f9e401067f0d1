// The shots that are declared in one directory, which decide the sequence that a name belongs to.

import ./names { FrameName, Pattern }
import ./numbering { Numbering, frame_bound }
import ./spans { Span, SpanSet, are_fewest, holds, single }

// The declared frames are the first, the first plus the step, and so on, up to the last.
pub data Declaration { first: Int, last: Int, step: Int }
  where 0 <= first <= last < frame_bound and step >= 1

// Returns none unless the range is one that a shot of this pattern can have.
pub fn Declaration.of(pattern: Pattern, first: Int, last: Int, step: Int) -> Declaration? {
  if 0 <= first <= last < pattern.frame_limit() and step >= 1 {
    Declaration { first, last, step }
  } else {
    none
  }
}

pub spec fn Declaration.has(self, frame: Int) -> Bool {
  @first <= frame <= @last and (frame - @first) % @step == 0
}

pub fn Declaration.numbering(self) -> Numbering { Numbering { step: @step, phase: @first % @step } }

// The indexes of the declared frames in a span.
pub fn Declaration.indexes_in(self, frames: Span) -> Span {
  wanted = frames.overlap(Span { start: @first, end: @last + 1 }) else Span { start: 0, end: 0 }
  @numbering().indexes_in(wanted)
}

// The sequence that keeps a name's file, and its index there.
pub data Home { pattern: Pattern, index: Int }

pub type Declarations { pub readonly shots: Map<Pattern, Declaration> = Map() }
  claim every pattern, shot in @shots {
    pattern.stands_alone() and shot.last < 10.power(pattern.digits)
  }
  claim every a, _ in @shots {
    every b, _ in @shots { a == b or not a.meets(b) }
  }

pub fn Declarations.new() -> Declarations { Declarations {} }

// Some declared pattern fits the name.
pub spec fn Declarations.cover(self, name: Str) -> Bool {
  any pattern, _ in @shots { pattern.frame_of(name) is not none }
}

// It's none for the name of an ordinary file.
pub spec fn Declarations.home(self, name: Str) -> Home? {
  pattern = @shots.keys().first_where(each => each.frame_of(name) is not none)
    else (try names.split(name)).pattern
  Home { pattern, index: @numbering(pattern).index_of(try pattern.frame_of(name)) }
}

// A frame's name, or none if it has too many digits or the name is another sequence's.
pub spec fn Declarations.name_for(self, pattern: Pattern, frame: Int) -> Text? {
  if not 0 <= frame < 10.power(pattern.digits) { return none }
  name = pattern.name_of(frame)
  if @home(name)?.pattern == pattern { name } else { none }
}

// A sequence may have this pattern.
pub spec fn Declarations.allows(self, pattern: Pattern) -> Bool {
  @shots.has(pattern) or pattern.is_proper()
}

pub spec fn Declarations.has_name_for(self, pattern: Pattern, index: Int) -> Bool {
  any name: Text {
    @home(name) is some(home) and home.pattern == pattern and home.index == index
  }
}

// Whether some name would fit both this pattern and another that's declared.
pub fn Declarations.clash_with(self, pattern: Pattern) -> Bool {
  proved require pattern.stands_alone()

  @shots.any((other, _) => other != pattern and pattern.frame_shared_with(other) is not none)
}

pub spec fn Declarations.can_have(self, pattern: Pattern, declaration: Declaration?) -> Bool {
  pattern.stands_alone()
    and (every other, _ in @shots { other == pattern or not pattern.meets(other) })
    and if declaration is some(shot) { shot.last < 10.power(pattern.digits) } else { true }
}

// Declares a shot, or withdraws it if it's given none.
pub fn Declarations.set(edit self, pattern: Pattern, declaration: Declaration?) {
  proved require @can_have(pattern, declaration)

  if declaration is some(shot) { @shots[pattern] = shot } else { @shots.swap_remove(pattern) }
}

pub fn Declarations.numbering(self, pattern: Pattern) -> Numbering {
  @shots.get(pattern)?.numbering() else Numbering {}
}

// The indexes of the frames in a span. Of a declared shot, it leaves out the extras.
pub fn Declarations.indexes_in(self, pattern: Pattern, frames: Span) -> Span {
  @shots.get(pattern)?.indexes_in(frames) else frames
}

// The indexes of a pattern's frames are less than this.
pub fn Declarations.index_limit(self, pattern: Pattern) -> Int {
  @numbering(pattern).index_limit(pattern.frame_limit())
}

pub fn Declarations.home_of(self, name: Str) -> Home? {
  claim result == @home(name)

  if @find(name) is some(found) {
    return Home { pattern: found.pattern, index: @numbering(found.pattern).index_of(found.frame) }
  }

  FrameName { pattern, frame } = try names.split(name)
  Home { pattern, index: frame }
}

// Finds the declared pattern that fits a name, by trying each run of digits as the counter.
fn Declarations.find(self, name: Str) -> FrameName? {
  if @shots.is_empty() { return none }

  var at: Size = 0
  while at < name.size {
    end = name.bytes.skip(at, names.digit_set)
    if names.split_at(name, at, end) is some(found) and @shots.has(found.pattern) { return found }
    at = max(end, at + 1)
  }

  none
}

// Whether each of these indexes, which are below the pattern's limit, is that of one of its names.
pub fn Declarations.name_all(self, pattern: Pattern, indexes: SpanSet) -> Bool {
  if @shots.is_empty() { return true }

  for run in indexes.runs {
    for index in run.start..run.end {
      frame = @numbering(pattern).frame_at(index) else return false
      if frame >= pattern.frame_limit() or @home_of(pattern.name_of(frame))?.pattern != pattern {
        return false
      }
    }
  }

  true
}

// Takes out of some frames of an undeclared pattern those whose names are a declared shot's.
pub fn Declarations.leave_out(self, pattern: Pattern, take runs: List<Span>) -> List<Span> {
  if @shots.is_empty() { return runs }

  var frames = SpanSet()
  for run in runs { frames.add(run) }
  for other, _ in @shots {
    if pattern.frame_shared_with(other) is some(frame) { frames.remove(single(frame)) }
  }

  frames.runs
}
