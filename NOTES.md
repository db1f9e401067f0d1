# Notes

## Open questions
- **What is "the same padding"?** We take it to be the number of digits. So `a.0999.exr` and `a.1000.exr` are one sequence, and `a.9.exr` and `a.10.exr` are two, though one unpadded counter may have written both. `a.1000.exr` could be padded to four digits or not at all, and any guess would sometimes join names whose padding differs. The price is one record for each length of an unpadded counter, and `missing_between("a.10.exr", 1, 99)` says that 1 to 9 are missing even if `a.1.exr` to `a.9.exr` are there.
- **Which number is the counter, when a name has several?** It's decided from that name alone, so the order of arrival can't change it. README.md has the rule. It takes the wrong number in `shot_0001_cam2.exr` and `sh010_0001_1920x1080.exr`. Such files are stored and listed correctly, but each is a sequence of its own, so `missing` finds no gaps in the shot and gives no warning.
- **Should Hindi letters count as letters in that rule?** Only A to Z do. So `plate.0042.cam2.exr` is frame 42, but `plate.0042.कैमरा2.exr` is frame 2, with the same harm as above. Counting them is a small change, but a saved disk that has such names would no longer mount, unless it's converted.
- **What should a shot with very uneven frames give up, seeks or space?** Today it can lose either. If 400 of 2,000 frames are 50 times the rest, those are stored elsewhere, and playing takes 801 seeks on an empty disk, even after `repack`. If 200 large frames that fill a fifth of the disk are followed by tiny ones, the slots stay large and fill the disk at the 798th frame. A slot size for each band would avoid both, but changes the disk's format.
- **Should a shot that's rendered on twos play without seeking?** Today each gap costs a seek and two bytes of directory, so 2,000 such frames take 2,000 seeks and 4 KB. The head could pass over short gaps instead, and a record could have a step.
- **Should a refused write leave the empty slots alone?** Today it may give them all up first, which can scatter unfinished shots for nothing. `reserve` and `repack` make a trial first, but that's too slow for a farm that's refused thousands of times.
- **Should one damaged frame stop a disk from mounting?** Today a header with the wrong frame number does, and there's no way to reach the other files. A header with a wrong size that still fits goes unnoticed.
- **Does "playing order" reach across a large gap?** We take it to be about frames that are near each other. A frame that's more than 256 slots from every band starts a new one, which is put in the lowest free space. So if frame 9000 arrives before frame 1, it lies before it on the disk. Playing seeks once at that gap either way.

## Rules that must always hold
1. A listing has exactly the names that were created and not removed, with their leading zeros.
2. Names with different padding never join one sequence.
3. A file reads back as it was last written. A frame that's too large for its slot is stored elsewhere, and never spills into a neighbor.
4. While the disk has room, frames lie in playing order, however they arrived.
5. The missing frames are exactly those that aren't there, and listing them doesn't touch the disk.
6. A sequence is one directory record, which grows with its gaps and bands, and not with its frames.
7. A call that fails changes no file, and no disk space is ever lost.

## Other rules
- A name may be any text but "", "." and "..", without a / or a NUL. Case matters, and no length is limited.
- Only files are folded. A directory named `sh010` is never a frame.
- A minus sign is part of the prefix, so `a.-001.exr` isn't in the sequence of `a.0001.exr`.
- A frame whose size is 0 is present.
- A removed frame's slot is kept for its next render. A sequence's record goes with its last frame, unless it's reserved.
- Empty slots that aren't reserved are given up before a write or an unmount is refused, unless even all of them would be too little. That can scatter an unfinished shot, which `repack` mends. A `reserve` or a `repack` that's refused gives up none.
- A frame needs a whole slot in one piece, even if it's stored elsewhere, and the unused part of a slot isn't lent out. So a frame can be refused on a disk where an ordinary file of its size would fit.
- A first frame whose slot would take over an eighth of the largest gap is stored elsewhere, and doesn't set the slot size.
- Replacing a file that isn't in a slot needs room for both versions. So does renaming to or from a name with a counter.
- What a disk's unused bytes hold isn't promised. A frame or file that's removed, replaced or moved reads as zeros at its old place.
- An open file is a private copy, and all of it is in memory, including the zeros of a hole. The last one saved wins, and it's saved under the path that it was opened with.
- A disk with no room for its directories can't be unmounted. The failure returns the volume, so that a file can be removed.
