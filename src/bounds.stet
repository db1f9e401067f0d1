// The numbers in README.md's promises for an uneven shot. To change one is to change a promise.
//
// sizing.stet, zones.stet and reviews.stet have numbers of their own, and each says which of these
// bounds needs it. One that's free to change only trades copying against space or seeks, though the
// fingerprints in tests/model.tests and some exact counts in other tests would change with it.

// A stretch has at least this many frames, of at least this size.
pub const shortest_stretch = 100
pub const smallest_in_stretch = 2000

// Its largest frame is at most this many times its smallest.
pub const stretch_spread = 2

// The seek bound: a shot of stretches seeks at most once in this many frames.
pub const frames_per_seek = 20

// The passing bound: the head passes over at most twice the bytes that it reads, so the slots take
// at most this many times their frames' bytes.
pub const most_slot_ratio = 3
