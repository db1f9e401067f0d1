// Remembers which shots have been renumbered, for the sake of the files that were open meanwhile.
//
// Time is told by the count of a volume's renumberings, which an open file notes.

import ./declarations { Declarations }
import ./names { Pattern, digit_set }
import ./path_rules

// The paths that belonged to a shot when it was renumbered. Its `rivals` are the declared patterns
// that had some of its names then.
data Paths { directory: Text, pattern: Pattern, rivals: List<Pattern> }

fn Paths.has(self, directory: Str, name: Str) -> Bool {
  @directory == directory
    and @pattern.frame_in(name) is not none
    and @rivals.all(rival => rival.frame_in(name) is none)
}

pub type Renumberings {
  pub readonly count: Int,

  // A disk only keeps the count, so the shots of this many aren't known.
  forgotten: Int,

  // The count just after each shot was last renumbered.
  latest: Map<Paths, Int> = Map(),
}
  claim every _, time in @latest { time <= @count }

pub fn Renumberings.new(count: Int = 0) -> Renumberings { Renumberings { count, forgotten: count } }

// Whether a name's shot has been renumbered since the count was `time`. If that's no longer known,
// it's true of any name that could have been a frame's.
pub fn Renumberings.since(self, time: Int, directory: Str, name: Str) -> Bool {
  if time >= @count { return false }
  (time < @forgotten and name.find_in(digit_set) is not none)
    or @latest.any((paths, its_time) => its_time > time and paths.has(directory, name))
}

// It knows of every renumbering that the other does.
pub spec fn Renumberings.include(self, other: Renumberings) -> Bool {
  @count >= other.count and @forgotten == other.forgotten and every paths, time in other.latest {
    @latest.get(paths) is some(its_time) and its_time >= time
  }
}

// So a file that can't be saved stays that way.
pub proof fn nothing_is_forgotten(
  after: Renumberings,
  before: Renumberings,
  directory: Str,
  name: Str,
) {
  require after.include(before)
  claim every time: Int {
    if before.since(time, directory, name) { after.since(time, directory, name) }
  }
}

pub fn Renumberings.add(edit self, directory: Str, pattern: Pattern, declared: Declarations) {
  proved require pattern.stands_alone()
  claim @include(old self)
  claim every name: Text {
    every time: Int {
      if time <= old @count and declared.home(name)?.pattern == pattern {
        @since(time, directory, name)
      }
    }
  }

  @count += 1
  @latest[Paths { directory, pattern, rivals: declared.rivals_of(pattern) }] = @count
}

// What was renumbered in a directory that's renamed counts under both of its paths.
pub fn Renumberings.follow(edit self, from: Str, to: Str) {
  claim @include(old self)

  for paths in @latest.keys().filter(each => path_rules.is_within(each.directory, from)) {
    moved = Paths { ..paths, directory: "{to}{paths.directory[from.size..]}" }
    time = @latest[paths]
    @latest[moved] = max(time, @latest.get(moved) else time)
  }
}
