# Notes

## Open questions
- **What is "the same padding"?** We take it to be the number of digits. So `a.0999.exr` and `a.1000.exr` are one sequence, and `a.9.exr` and `a.10.exr` are two, though one unpadded counter may have written both. `a.1000.exr` could be padded to four digits or not at all, and any guess would sometimes join names whose padding differs. The price is one record for each length of an unpadded counter.
- **Which number is the counter, when a name has several?** It's decided from that name alone, so the order of arrival can't change it. README.md has the rule. It takes the wrong number in `shot_0001_cam2.exr`. Such files are stored and listed correctly, but aren't folded or laid out as one shot.
- **Does "playing order" reach across a large gap?** We take it to be about frames that are near each other. Frames more than 256 empty slots apart get separate bands, and each is put in the lowest free space. So if frame 9000 arrives before frame 1, it lies before it on the disk. Playing seeks once at that gap either way.

## Rules that must always hold
1. A listing has exactly the names that were created and not removed, with their leading zeros.
2. Names with different padding never join one sequence.
3. A file reads back as it was last written. A frame that's too large for its slot is stored elsewhere, and never spills into a neighbor.
4. While the disk has room, frames lie in playing order, however they arrived.
5. The missing frames are exactly those that aren't there, and listing them doesn't touch the disk.
6. A sequence is one directory record, which grows with its gaps and bands, and not with its frames.
7. A call that fails changes no file, and no disk space is ever lost.

## Other rules
- A name may be any text but "", "." and "..", without a / or a NUL. Case matters, and no length is limited.
- Only files are folded. A directory named `sh010` is never a frame.
- A minus sign is part of the prefix, so `a.-001.exr` isn't in the sequence of `a.0001.exr`.
- A frame whose size is 0 is present.
- A removed frame's slot is kept for its next render. A sequence's record goes with its last frame, unless it's reserved.
- Empty slots that aren't reserved are given up before a write is refused. That can scatter an unfinished shot, which `repack` mends.
- A frame needs a whole slot in one piece, even if it's stored elsewhere, and the unused part of a slot isn't lent out. So a frame can be refused on a disk where an ordinary file of its size would fit.
- A first frame whose slot would take over an eighth of the largest gap is stored elsewhere, and doesn't set the slot size.
- Replacing a file that isn't in a slot needs room for both versions. So does renaming to or from a name with a counter.
- What a disk's unused bytes hold isn't promised. A frame or file that's removed, replaced or moved reads as zeros at its old place.
- An open file is a private copy. The last one saved wins, and it's saved under the path that it was opened with.
- A disk with no room for its directories can't be unmounted. The failure returns the volume, so that a file can be removed.
