// A disk's free gaps in order of size, so that a crowded disk can say what fits without a search.

import sorted { SortedMap }

import ./spans { Span }

// The largest gap comes first, and the lowest among equals.
type Rank = (Int, Int)

fn rank_of(gap: Span) -> Rank { (gap.start - gap.end, gap.start) }

type Gap = Span where it.start < it.end

pub type GapsBySize { pub readonly ranked: SortedMap<Rank, Gap> = SortedMap.new() }
  claim @ranked.is_valid()
  claim every entry in @ranked.entries() { entry.key == rank_of(entry.value) }

pub spec fn GapsBySize.has(self, gap: Span) -> Bool {
  opaque
  @ranked.has(rank_of(gap))
}

pub fn GapsBySize.new() -> GapsBySize {
  claim every gap: Span { not result.has(gap) }

  GapsBySize {}
}

// The size of the largest gap, or 0 if there's none.
pub fn GapsBySize.largest(self) -> Int {
  claim every gap: Span {
    if @has(gap) { gap.size() <= result }
  }

  claim result == 0 or any gap: Span { @has(gap) and gap.size() == result }

  @ranked.first()?.value.size() else 0
}

pub fn GapsBySize.add(edit self, gaps: [Span]) {
  claim every gap: Span { @has(gap) == ((old self).has(gap) or gaps.has(gap)) }

  for gap in gaps { _ = @ranked.put(rank_of(gap), gap) }
}

pub fn GapsBySize.remove(edit self, gaps: [Span]) {
  claim every gap: Span { @has(gap) == ((old self).has(gap) and not gaps.has(gap)) }

  for gap in gaps { _ = @ranked.remove(rank_of(gap)) }
}
