# Notes

## Open questions
- **What is "the same padding"?** We take it to be the number of digits. So `a.0999.exr` and `a.1000.exr` are one sequence, and `a.9.exr` and `a.10.exr` are two, though one unpadded counter may have written both. `a.1000.exr` could be padded to four digits or not at all, and any guess would sometimes join names whose padding differs. The price is one record for each length of an unpadded counter.
- **Which number is the counter, when a name has several?** It's decided from that name alone, so the order of arrival can't change it. README.md has the rule. It takes the wrong number in `shot_0001_cam2.exr`. Such files are stored and listed correctly, but aren't folded or laid out as one shot.

## Rules that must always hold
1. A listing has exactly the names that were created and not removed, with their leading zeros.
2. Names with different padding never join one sequence.
3. A file reads back as it was last written. A frame that's too large for its slot is stored elsewhere, and never spills into a neighbor.
4. While the disk has room, frames lie in playing order, however they arrived.
5. The missing frames are exactly those that aren't there, and listing them doesn't touch the disk.
6. A sequence is one directory record, which grows with its gaps and not with its frames.
7. A call that fails changes no file, and no disk space is ever lost.
