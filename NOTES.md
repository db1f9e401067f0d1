# Notes

## Open questions
None.

## Rules that must always hold
1. A listing has exactly the names that were created and not removed, with their leading zeros.
2. Names with different padding never join one sequence, and a name belongs to one sequence at most.
3. A file reads back as it was last written. A frame that's too large for its slot is stored elsewhere, and never spills into a neighbor, whatever the sizes of the slots on either side.
4. While the disk has room, the frames of a band lie in playing order, however they arrived. Bands that are far apart, or whose slots differ in size, needn't lie in playing order.
5. The missing frames are exactly those that aren't there, and listing them doesn't touch the disk. A declared shot only misses declared frames, and no other sequence reports a name that fits a declared pattern.
6. A sequence is one directory record, which grows with its gaps, bands and stretches, and not with its frames.
7. A call that fails changes no file, and no disk space is ever lost.
8. An uneven shot plays with few seeks, and no shot fills the disk with empty space or is refused because its own slots have. README.md has the bounds. A reserved shot keeps its slots all the same.
9. Declaring or withdrawing never changes a listing or a file's bytes. One that's refused changes no declaration or sequence.
10. A declared shot without extras keeps rules 4, 6 and 8 as if its declared frames were consecutive, whether it was declared before or after they arrived. One that has had extras does so once they're gone and it's repacked.
11. After a renumbering, every frame has the same bytes under its new number, and a declared first and last have moved with them. It copies no frame, writes at most 512 bytes for each, needs no free space, and adds no seek to playing. One that's refused, or is by 0, changes nothing.
12. Saving a file never replaces a frame that a renumbering has since moved to its name.

## Other rules
### Names
- A name may be any text but "", "." and "..", without a / or a NUL. Case matters, and no length is limited.
- Padding is the number of digits, so `a.0999.exr` and `a.1000.exr` are one sequence. `missing_between("a.10.exr", 1, 99)` says that 1 to 9 are missing, even if `a.1.exr` to `a.9.exr` are there.
- A minus sign is part of the prefix, so `a.-001.exr` isn't in the sequence of `a.0001.exr`.
- Only files are folded. A directory named `sh010` is never a frame, and one with a declared frame's name leaves that frame missing.

### Declaring, reserving and renumbering
- A bad name in a declaration is refused before a missing directory is, and that before a bad range.
- A declared shot's summary gives its declaration and its reservation as they were asked for, even if the last frame is off the step.
- Reserving a range with no declared frame in it is accepted and sets no slots aside. The shot counts as reserved until `unreserve`.
- A declaration or a withdrawal that has no long gap for its frames splits them into as many bands as it takes, which `repack` mends. What's stored elsewhere, or in an ordinary file, needs room for a second copy.
- A declaration can take a frame from a reserved sequence of another pattern, which keeps its reservation and that frame's slot. A frame that a withdrawal gives to another sequence may have that sequence repacked.
- A renumbering is refused for a new name that fits another declared pattern even if that shot lacks the frame, since the frame would leave its own.
- A reserved range doesn't count toward a renumbering's `bad_range`. So a sequence that's only reserved is refused with `already_exists` for any offset.

### Slots and space
- An empty slot is kept for its frame, even after a removal. One that isn't reserved is given up in these cases:
  - A write or an unmount would otherwise be refused, unless even all the empty slots would be too little. So one that's refused may have given some up. That can scatter an unfinished shot, which `repack` mends.
  - A `reserve`, `repack`, `declare` or `withdraw` fits once they're gone. One that's refused gives up none.
  - It's beside a zone that moves, or a renumbering would make its number negative or give it too many digits.
- A sequence's record goes with its last frame, unless it's reserved or declared.
- A `repack` never splits a reserved shot's row, so that needs one long gap. For an unreserved shot of 100 frames or more, one with no room for a second copy, or none that would seek less, moves the stretches whose slots don't suit them, as far as they fit. It succeeds if any frame moved.
- Slots are reviewed after a write and when a reservation ends, but not after a removal or a mount. So a shot whose large frames were removed keeps their size of slot until a `repack`, or until later writes call for a review, which they may not. The zones of an earlier take may stay in the record until then too.
- A frame of up to twice the size of its neighbors counts as part of their stretch, so a review or a `repack` may enlarge all of their slots for it.
- Placeholders get their slots ahead of the frames, for up to three times as many as have come. A render that stops early keeps those until its next writes or a `repack`. An uneven shot or a fade, or one that's written over placeholders in another order, may write more than 2 bytes for each one given.
- A gap in the frames costs two bytes of directory as well as its seek, also in a shot that's rendered on twos and isn't declared so.
- A disk of five times a shot's bytes isn't always roomy. It may leave no room to enlarge the slots or to `repack`, and the shot then seeks more.
- A frame needs a whole slot in one piece, even if it's stored elsewhere, and the unused part of a slot isn't lent to another shot or file. So where a shot's space is at least half full, and so is the disk, a frame can be refused although an ordinary file of its size would fit.
- A first frame whose slot would take over an eighth of the largest gap is stored elsewhere, and doesn't set the slot size.
- Replacing a file that isn't in a slot needs room for both versions. So does renaming to or from a frame's name.

### Open files and the disk
- An open file is a private copy, and all of it is in memory, including the zeros of a hole. The last one saved wins, and it's saved under the path that it was opened with.
- `renumbered` comes before a save's other refusals, and lasts even if the shot is renumbered back or removed.
- What a disk's unused bytes hold isn't promised. A frame or file that's removed, replaced or moved reads as zeros at its old place.
- A disk with no room for its directories can't be unmounted. The failure returns the volume, so that a file can be removed.
- A disk with a frame header that's found damaged doesn't mount.
