// The shots that are declared in one directory, which decide the sequence that a name belongs to.

import ./names { FrameName, Pattern }
import ./numbering { Numbering, frame_bound }
import ./spans { Span, SpanSet, are_fewest, holds, single }

// The declared frames are the first, the first plus the step, and so on, up to the last.
pub data Declaration { first: Int, last: Int, step: Int }
  where 0 <= first <= last < frame_bound and step >= 1

// Returns none unless the range is one that a shot of this pattern can have.
pub fn Declaration.of(pattern: Pattern, first: Int, last: Int, step: Int) -> Declaration? {
  if 0 <= first <= last < pattern.frame_limit() and step >= 1 {
    Declaration { first, last, step }
  } else {
    none
  }
}

pub spec fn Declaration.has(self, frame: Int) -> Bool {
  @first <= frame <= @last and (frame - @first) % @step == 0
}

pub fn Declaration.numbering(self) -> Numbering { Numbering { step: @step, phase: @first % @step } }

proof fn phase_moves(shot: Declaration, offset: Int) {
  require shot.first + offset >= 0
  claim shot.numbering().moved_by(offset).phase == (shot.first + offset) % shot.step
}

// The indexes of the declared frames in a span.
pub fn Declaration.indexes_in(self, frames: Span) -> Span {
  claim every frame: Int {
    result.has(@numbering().index_for(frame)) == (frames.has(frame) and @has(frame))
  }

  claim result.end <= frame_bound
    and every index in result.start..result.end { @numbering().phase + index * @step <= @last }

  wanted = frames.overlap(Span { start: @first, end: @last + 1 }) else Span { start: 0, end: 0 }
  @numbering().indexes_in(wanted)
}

// The sequence that keeps a name's file, and its index there.
pub data Home { pattern: Pattern, index: Int }

pub type Declarations { pub readonly shots: Map<Pattern, Declaration> = Map() }
  claim every pattern, shot in @shots {
    pattern.stands_alone() and shot.last < 10.power(pattern.digits)
  }
  claim every a, _ in @shots {
    every b, _ in @shots { a == b or not a.meets(b) }
  }

pub fn Declarations.new() -> Declarations { Declarations {} }

// Some declared pattern fits the name.
pub spec fn Declarations.cover(self, name: Str) -> Bool {
  any pattern, _ in @shots { pattern.frame_of(name) is not none }
}

// A declared pattern has every name that fits it, and a usual one has the rest of its own.
pub spec fn Declarations.gives(self, pattern: Pattern, name: Str) -> Bool {
  name.size <= Size.max_items()
    and pattern.frame_of(name) is not none
    and (@shots.has(pattern) or (pattern.is_proper() and not @cover(name)))
}

// It's none for the name of an ordinary file. So a name belongs to one sequence at most.
pub spec fn Declarations.home(self, name: Str) -> Home? {
  opaque

  claim every pattern: Pattern { (result?.pattern == pattern) == @gives(pattern, name) }
  claim if result is some(home) {
    home.pattern.frame_of(name) is some(frame)
      and home.index == @numbering(home.pattern).index_for(frame)
      and home.index >= 0
  }

  pattern = try @owner(name)
  Home { pattern, index: @numbering(pattern).index_for(try pattern.frame_of(name)) }
}

spec fn Declarations.owner(self, name: Str) -> Pattern? {
  opaque

  claim if result is some(pattern) { @gives(pattern, name) }
  claim every pattern: Pattern {
    if @gives(pattern, name) { result == pattern }
  }

  // Only a proof can have a longer name.
  if name.size > Size.max_items() { return none }
  if @shots.keys().first_where(each => each.frame_of(name) is not none) is some(found) {
    prove every other, _ in @shots { other.frame_of(name) is none or found.meets(other) }
    return found
  }

  prove not @cover(name)
  names.split(name)?.pattern
}

// A sequence may have this pattern.
pub spec fn Declarations.allows(self, pattern: Pattern) -> Bool {
  @shots.has(pattern) or pattern.is_proper()
}

// The index is that of a frame which the pattern can spell, and whose name no other pattern has.
pub spec fn Declarations.has_name_for(self, pattern: Pattern, index: Int) -> Bool {
  frame = @numbering(pattern).frame_for(index)
  0 <= frame < 10.power(pattern.digits)
    and @numbering(pattern).index_for(frame) == index
    and every name: Text {
      if pattern.frame_of(name) == frame { @home(name)?.pattern == pattern }
    }
}

// Whether some name would fit both this pattern and another that's declared.
pub fn Declarations.clash_with(self, pattern: Pattern) -> Bool {
  proved require pattern.stands_alone()
  claim result == any other, _ in @shots { other != pattern and pattern.meets(other) }

  @shots.any((other, _) => other != pattern and pattern.frame_shared_with(other) is not none)
}

// The other declared patterns that have some of this one's names.
pub fn Declarations.rivals_of(self, pattern: Pattern) -> List<Pattern> {
  proved require pattern.stands_alone()
  claim every rival in result { rival != pattern and @shots.has(rival) }

  if @shots.has(pattern) { return [] }
  @shots.keys().filter(other => pattern.frame_shared_with(other) is not none)
}

pub spec fn Declarations.can_have(self, pattern: Pattern, declaration: Declaration?) -> Bool {
  pattern.stands_alone()
    and (every other, _ in @shots { other == pattern or not pattern.meets(other) })
    and if declaration is some(shot) { shot.last < 10.power(pattern.digits) } else { true }
}

// Whether every name would keep its home, if the pattern had this declaration.
pub fn Declarations.would_move_nothing(self, pattern: Pattern, declaration: Declaration?) -> Bool {
  is_same_shot = pattern.is_usual() or (@shots.has(pattern) and declaration is not none)
  is_same_shot and @numbering(pattern) == (declaration?.numbering() else Numbering {})
}

// Declares a shot, or withdraws it if it's given none.
pub fn Declarations.set(edit self, pattern: Pattern, declaration: Declaration?) {
  proved require @can_have(pattern, declaration)
  claim every other: Pattern {
    @shots.get(other) == if other == pattern { declaration } else { (old @shots).get(other) }
  }

  claim every name: Text {
    if pattern.frame_of(name) is none or (old self).would_move_nothing(pattern, declaration) {
      @home(name) == (old self).home(name)
    }
  }

  if declaration is some(shot) { @shots[pattern] = shot } else { @shots.swap_remove(pattern) }
}

// The pattern could spell any first and last that it has, with an offset.
pub spec fn Declarations.stay_in_range(self, pattern: Pattern, offset: Int) -> Bool {
  shot = @shots.get(pattern) else return true
  0 <= shot.first + offset and shot.last + offset < 10.power(pattern.digits)
}

// They're what they were, apart from an offset to one shot's first and last.
pub spec fn Declarations.are_moved(
  self,
  pattern: Pattern,
  offset: Int,
  before: Declarations,
) -> Bool {
  every other: Pattern {
    if other == pattern and before.shots.get(other) is some(was) {
      @shots.get(other) is some(shot)
        and shot.first == was.first + offset
        and shot.last == was.last + offset
        and shot.step == was.step
    } else {
      @shots.get(other) == before.shots.get(other)
    }
  }
}

// Each name has the sequence that it had, and its index too unless it's this pattern's.
pub spec fn Declarations.keep_homes(self, pattern: Pattern, before: Declarations) -> Bool {
  every name: Text {
    if before.home(name)?.pattern == pattern {
      @home(name)?.pattern == pattern
    } else {
      @home(name) == before.home(name)
    }
  }
}

// Moves a shot's first and last, if it's declared.
pub fn Declarations.renumber(edit self, pattern: Pattern, offset: Int) {
  proved require @stay_in_range(pattern, offset)
  claim @are_moved(pattern, offset, old self)
  claim @numbering(pattern) == (old self).numbering(pattern).moved_by(offset)
  claim @keep_homes(pattern, old self)

  shot = @shots.get(pattern) else return
  proof phase_moves(shot, offset)
  @set(pattern, Declaration { ..shot, first: shot.first + offset, last: shot.last + offset })
}

pub fn Declarations.numbering(self, pattern: Pattern) -> Numbering {
  @shots.get(pattern)?.numbering() else Numbering {}
}

// The indexes of the frames in a span. Of a declared shot, it leaves out the extras.
pub fn Declarations.indexes_in(self, pattern: Pattern, frames: Span) -> Span {
  @shots.get(pattern)?.indexes_in(frames) else frames
}

// The indexes of a pattern's frames are less than this.
pub fn Declarations.index_limit(self, pattern: Pattern) -> Int {
  @numbering(pattern).index_limit(pattern.frame_limit())
}

pub fn Declarations.home_of(self, name: Str) -> Home? {
  claim result == @home(name)

  if @find(name) is some(found) {
    return Home { pattern: found.pattern, index: @numbering(found.pattern).index_of(found.frame) }
  }

  FrameName { pattern, frame } = try names.split(name)
  Home { pattern, index: frame }
}

// Finds the declared pattern that fits a name, by trying each run of digits as the counter.
fn Declarations.find(self, name: Str) -> FrameName? {
  claim match result {
    some(found) => @shots.has(found.pattern) and found.pattern.frame_of(name) == found.frame
    none => not @cover(name)
  }

  if @shots.is_empty() { return none }

  var at: Size = 0
  while at < name.size {
    invariant every pattern, _ in @shots {
      pattern.frame_of(name) is none or at <= pattern.prefix.size
    }

    end = name.bytes.skip(at, names.digit_set)
    if names.split_at(name, at, end) is some(found) and @shots.has(found.pattern) { return found }
    at = max(end, at + 1)
  }

  none
}

// Whether each of these indexes, which are below the pattern's limit, is that of one of its names.
pub fn Declarations.name_all(self, pattern: Pattern, indexes: SpanSet) -> Bool {
  proved require @allows(pattern) and every index: Int {
    if holds(indexes.runs, index) { index < @index_limit(pattern) }
  }

  claim every index: Int {
    if result and holds(indexes.runs, index) { @has_name_for(pattern, index) }
  }

  if @shots.is_empty() { return true }

  for run in indexes.runs {
    for index in run.start..run.end {
      invariant every n in run.start..index { @has_name_for(pattern, n) }

      frame = @numbering(pattern).frame_at(index) else return false
      if frame >= pattern.frame_limit() or @home_of(pattern.name_of(frame))?.pattern != pattern {
        return false
      }
    }
  }

  true
}

// Takes out of some frames of an undeclared pattern those whose names are a declared shot's.
pub fn Declarations.leave_out(self, pattern: Pattern, take runs: List<Span>) -> List<Span> {
  proved require pattern.is_proper() and not @shots.has(pattern) and are_fewest(runs)
  claim are_fewest(result) and every frame: Int {
    if holds(result, frame) { holds(runs, frame) }
  }

  claim every name: Text {
    if pattern.frame_of(name) is some(frame) {
      holds(result, frame) == (holds(runs, frame) and not @cover(name))
    }
  }

  if @shots.is_empty() { return runs }

  var frames = SpanSet()
  for done, run in runs {
    invariant every frame: Int { holds(frames.runs, frame) == holds(runs[..done], frame) }

    frames.add(run)
  }

  for other, _ in @shots {
    invariant every frame: Int {
      if holds(frames.runs, frame) { holds(runs, frame) }
    }

    invariant every name: Text {
      if pattern.frame_of(name) is some(frame) {
        holds(frames.runs, frame)
          == (holds(runs, frame)
            and every done, _ in @shots { _rest.has(done) or done.frame_of(name) is none })
      }
    }

    if pattern.frame_shared_with(other) is some(frame) { frames.remove(single(frame)) }
  }

  frames.runs
}
