# Reviews

## 2027-01-08, of 174bb56
I found four bugs, all in how frames are laid out. I saw no lost or wrong byte, wrong listing or panic, and no fault in `renumber`.

### What I tried
I read the code, and called it from built programs that aren't committed.
- 9,600 runs of 200 random calls against a plain map, on disks of 2 KB to 2^56 bytes. They wrote, removed, declared, withdrew, reserved, repacked, remounted and renumbered, with crossing patterns, 1 to 18 digits, steps up to the largest Int, and offsets at and just past each end. None failed.
- 12,000 shots made of stretches, in eleven orders: as second takes, over placeholders, declared before or after, reserved and released, and renumbered partway. All kept README.md's bounds on seeks, passed bytes and space.
- 20,000 shots of other shapes, such as fades, noisy passes and slates, on disks from 1.1 times their size up. Those led to bugs 1 to 3.
- Placeholders for 1 to 700 frames, which led to bug 4, and the gaps that are listed for the owner below.
- Declaring, renumbering and withdrawing a stereo shot of 200,000 files, and mounting 10,000 declarations. Each took under a second.

### Bugs, worst first
Frames are named `fx.####.exr`, and each disk starts empty. The shots of bugs 1 to 3 aren't made of stretches, so README.md's exact bounds don't cover them. They go against SPEC.md's "playback should seek rarely" or rule 8's "doesn't fill the disk with empty space".

**1. After one large first frame, most of a shot is refused on a disk that's 95% unused.**
- Input: `Volume(30_000_000)`, and frames 1001 to 1240. Frame 1001, a slate, has 400,000 bytes and the others 20,000, which is 5,180,000 in all. Four machines take turns with a quarter each: 1001, 1061, 1121, 1181, 1002, 1062 and so on.
- Right answer: every frame is stored, as it is when they arrive in order. README.md says that slots which are mostly empty are reviewed, and aren't enlarged for scattered frames of over four times the mean.
- What it did: 181 of the 240 are refused with `no_space`, starting with 1195, while the disk holds 1,560,000 bytes of frames. The summary's slot size is 500,224, and `repack` is refused too. A disk of 50,000,000 bytes refuses 141.

**2. An effects pass whose frames vary by 30% is refused on a disk of over five times its size.**
- Input: `Volume(150_000_000)`, and frames 1001 to 3000 in order. Frame f has `base * (10 + f % 4) / 10` bytes, where base is 100,000 up to 1200 and 2,000 after it. That's 27,140,000 in all.
- Right answer: every frame is stored, by rule 8. It's the owner's "fault 2" from the ticket on uneven shots, with sizes that vary by 30% and not by 25% at most.
- What it did: the 1,080 frames from 1921 on are refused with `no_space`, and so is `repack`. Frames of 2,000 to 2,600 bytes take slots of 162,816.
- A larger disk can also refuse what a smaller one takes. Bug 3's shot fits on 130,000,000 bytes, but on 240,000,000 the 192 frames from 2809 on are refused. Sizes drawn at random, from 70,000 to 130,000 and from 1,500 to 3,000, are refused in the same way.

**3. Such a pass seeks twice at every large frame, even on a terabyte and after `repack`.**
- Input: `Volume(1 << 40)`, and frames 1001 to 3000 in order, sized as in bug 2, but with a base of 100,000 from 2000 to 2399 and 2,000 elsewhere.
- Right answer: a few seeks, by SPEC.md and rule 8. The 400 large frames are consecutive, and not the "scattered" ones that README.md excepts. With `f % 3` in place of `f % 4`, it takes 3 seeks, and 1 after `repack`.
- What it did: 801 seeks, and still 801 after a `repack` that succeeds. That's the count of the owner's "fault 1".

**4. An even shot that's written over placeholders in order can write more than 2 bytes for each one given.** This one is slight.
- Input: `Volume(56_000_000)`. Write frames 0001 to 2000 empty, and then in order with 20,000 bytes each.
- Right answer: "at most 2", which README.md promises without conditions.
- What it did: 2.14. On a terabyte, a shot of four frames is just over too: 16,352 bytes written for 4 frames of 2,000.

### Known gaps that could hurt, for the owner to decide
Each of these follows from README.md or NOTES.md, so I don't count it as a bug.
- **Renumbering changes the wrong number of an undeclared name, and succeeds.** By 1000, `sh010_0001_1920x1080.exr` becomes `sh010_0001_1920x2080.exr`. By 1, `shot_0001_cam2.exr` becomes `shot_0001_cam3.exr`. The shot's other frames stay as they were.
- **Renumbering an unpadded scan moves only part of it.** With `scan.1.dpx` to `scan.24.dpx`, renumbering `scan.24.dpx` by 10 succeeds, and leaves 1-9 and 20-34.
- **Saving a file that was open during a renumbering destroys another frame.** Write frames 1 to 3, open frame 2, renumber by 1, and save. It replaces what was frame 1, whose bytes are gone without warning.
- **Placeholders hide a render that stopped.** A shot of 100 placeholders, of which 40 have been rendered, has nothing missing.
- **Placeholders ruin playing on a disk with a third to spare.** On 64,000,000 bytes, 2,000 frames of 20,000 bytes play with 1 seek. Written in order over placeholders they take 3,001, and `repack` is refused.
- **In-betweens that aren't declared cost a seek each, as do their neighbors.** A shot that's declared from 1001 to 3000 by 2 and gets all 2,000 frames plays with 2,000 seeks, also after `repack`, and its directory takes 2,054 bytes. Declaring it by 1 gives 1 seek.
- **A damaged size in a header cuts a frame short silently.** With one byte of an unmounted disk changed, it mounts, and a frame of 2,000 bytes reads back as 976.

## 2027-01-08, of 164e13d
A second review of the same code, where the first didn't look. I found two more bugs, both in layout. I saw no panic or lost space.

### What I tried
I read the code, and called it from built programs that aren't committed. I compared bytes only on the copied disks, since reading back is proved and the first review modeled it.
- Up to 12 passes rendered at once, on disks from 0.7 to 3 times their size, and clearing up after a disk had filled. That led to bug 1.
- 8,000 shots made of stretches that arrived by renaming a `.tmp` file, in growing parts, behind empty lock files, over stubs, between remounts, beside other shots or after unfinished takes, and 25,000 more retakes. Those led to bug 2.
- 10,000 runs that wrote, renamed and removed hundreds of frames at a time on full disks, among reservations, declarations and repacks. Each ended, once emptied, with a new volume's free bytes.
- A saved disk that was copied whole, lengthened, cut short or had a sector zeroed, and renames onto and into directories.
- Times for 100,000 frames in seven shapes and four orders, for renaming them, for 60,000 directories, and for appending to an open file. Only contrived cases were slow. The worst was 52 s to read a file that lay in 50,000 pieces 4 KB at a time, against 21 ms to read it whole.

### Bugs, worst first
**1. A shot that a full disk scattered can't be repacked, even when it's alone on a disk of ten times its size.**
- Input: `Volume(400_000_000)`, and ten passes, `a.####.exr` to `j.####.exr`, of frames 1001 to 3000 with 20,000 bytes each. A hundred machines take turns with 20 frames each: 1001, 1021 and so on to 2981, then 1002, 1022 and so on. Each frame is written for a to j in turn. The disk fills, and 4,057 writes are refused, as is to be expected. Remove every frame of b to j, write all 2,000 frames of a again in order, and `repack` it.
- Right answer: it succeeds, and the shot plays with few seeks. NOTES.md says that giving up slots "can scatter an unfinished shot, which `repack` mends". `repack` says that it's for this case and "needs room for a second copy". That's 50,176,000 bytes, and 349,823,488 are free. Merely renaming each frame to `z.####.exr` gives 36 seeks.
- What it did: `repack` is refused with `no_space`, also after mounting again. This even shot keeps 778 seeks and a directory of 3,894 bytes. Shuffled frames do the same, and so do passes of 240 frames from ten machines on 48,000,000 bytes, with 78 seeks.

**2. After a smaller second take, the head passes over four or five times the bytes that it reads.** `repack` mends the first case.
- Input: `Volume(1 << 40)`. Write `fx.1001.exr` to `fx.1240.exr` in order, with 80,000 bytes each. Ten machines then take turns with a tenth each: 1001, 1025 and so on. Each removes its frame, and at once writes it with 20,000 bytes.
- Right answer: at most twice the bytes read, which README.md promises for a finished stretch "however its frames arrived". Without the removals it passes over 1,215,360. NOTES.md lets a shot keep its slots after a removal only "until its next writes", and here a write follows each.
- What it did: playing reads 4,805,760 bytes and passes over 19,278,720. The slots are still of 100,352 bytes.
- It needs no removal if the first take stopped early. Write 1001 to 1070 in order with 20,000 bytes, and then 1001 to 1100 with 4,000 from ten machines: 1001, 1011 and so on. Playing reads 402,400 bytes and passes over 2,106,400.

### More known gaps that could hurt, for the owner to decide
- **Frames lost where the counter gains a digit aren't missing.** With `a.9990.exr` to `a.9996.exr` and `a.10003.exr` to `a.10009.exr`, neither sequence misses anything, and one declaration can't cover both.
- **Subframes hide a gap.** `sim.1001.25.bgeo` and `sim.1003.25.bgeo` are two sequences, each of frame 25, and nothing is missing.
- **A zeroed first sector empties one frame silently.** Declare `a.####.exr` from 1 to 99 by 2, write it in order, unmount, and zero bytes 512 to 1023. It mounts, frame 1 has no bytes, and nothing is missing. The same damage to frame 3 is found.
- **A reservation doesn't help a renderer that writes a temporary file first.** On a full disk, `a.1002.exr.tmp` is refused although frame 1002 is reserved.
- **A reservation that's slightly too small costs two seeks a frame.** 240 frames of 20,500 bytes, reserved at 20,000, play with 480 seeks, also after a `repack` that succeeds. `unreserve` gives 1.
- **Ending a reservation can add seeks.** 240 frames of 20,000 bytes, with 200,000 in every eighth, play with 1 seek while they're reserved at 200,000, and with 60 after `unreserve`.
