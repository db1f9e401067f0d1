# frameseq
frameseq is a file system for film frames. It's a Stet package, and it runs on a simulated disk.

A render farm writes each shot as thousands of numbered files, such as `beauty.1001.exr`, and they finish out of order. This package spots the counter in those names, and keeps the whole sequence as one directory record, usually of about 30 bytes. It gives each frame a *slot* on the disk by its number, so the shot lies in playing order however it arrived. Playing seeks rarely, missing frames are listed at once, and each frame still opens as an ordinary file.

## Storing and playing a shot
Add the package to your program with `stet add PATH_TO_THIS_FOLDER studio/frameseq`. Then make a `Volume`, write each frame under its own name, and give any frame's path to `play`. This program runs as shown.

```stet
import studio/frameseq { Volume }

fn main() {
  var volume = Volume(1 << 40)  // A terabyte, which only uses memory for what's written.
  volume.make_directories("sh010")
  for frame in ["0003", "0001", "0006", "0002"] {
    volume.write("sh010/beauty.{frame}.exr", "the pixels of {frame}")
  }

  // A sequence is named by the path of any of its frames, which needn't be present.
  shot = "sh010/beauty.0000.exr"
  Console.print("{volume.sequence(shot)}")  // beauty.####.exr 1-3,6
  Console.print("{volume.missing(shot)}")  // [4-5]
  Console.print(volume.list("sh010")[0])  // beauty.0001.exr
  Console.print(volume.read("sh010/beauty.0002.exr").utf8_lossy())  // the pixels of 0002

  volume.reset_activity()
  volume.play(shot, (frame, bytes) => Console.print("frame {frame} has {bytes.size} bytes"))
  Console.print("{volume.activity().seeks} seeks")  // 2 seeks: to the start, and over the gap

  volume.renumber(shot, 1000)
  Console.print("{volume.sequence(shot)}")  // beauty.####.exr 1001-1003,1006
}
```

A call that's refused fails with an `Error`, which has a `reason` and a `path`. For a whole shot, build the demo with `stet build demo/main.stet -o tmp/demo`, and run `tmp/demo`.

## What's proved
The proofs are about your files' bytes and names. They hold for a new volume, for any disk that mounts, and after any calls on either.

- **A file reads back.** `read`, `read_at`, `size_of` and `open` give just what `write`, `save` or `rename` last put at that path. They fail only if no file is there. Two paths are the same file only if they're the same apart from a leading /.
- **No call harms another file.** `write`, `save` and `remove` change only their own file, whatever its size. `rename` and `renumber` move just what they're asked to. Any other call changes no file, and nor does a call that fails.
- **A frame never spills** into a neighbor, whatever the sizes of their slots. The slots of one row are in playing order, with no room between them. For a shot that's declared with a step, that order is only tested.
- **A listing is exact.** It has each of its directory's files once, with its leading zeros, and no other file. It's sorted by the names' bytes.
- **A name has one sequence at most,** which follows the rules under "Names" below. Names whose counters differ in width never share one.
- **Missing frames are exact.** They're in order and in as few ranges as can be, and listing them never moves the disk's head.
- **`play` shows frames in order,** once each, with their own bytes. If it succeeds, it has shown every frame that's present.
- **Declaring or withdrawing a shot changes no listing and no file's bytes.** If it succeeds, the pattern has just the declaration that was asked for, or none. If it's refused, no declaration has changed.
- **Renumbering loses no frame.** Each frame's bytes are under its new name, and the shot has no other frames. Any declared first and last move by the offset, and the step stays. It's refused just when the table under "Renumbering a shot" says, so never for a full disk. If it's refused or the offset is 0, nothing at all has changed.
- **A save never replaces a renumbered frame.** After a renumbering, any file of that shot which was already open is refused with `renumbered`, whatever calls come between.
- **No space is shared or lost.** Each byte that's taken belongs to just one file or slot, and only what was taken is ever freed. `free_bytes` is exact, and counts an empty slot as taken.
- **The disk reads back** what was written, moved or discarded. No two blocks share memory, and what's read ahead is never stale.

## What's only tested
- Every bound on seeks, space, directory size and time is only tested. The proofs say what files hold, and not how well they're laid out.
- It's only tested that a volume has the same files and declarations after `unmount` and `mount`. Whatever mounts is only proved to be sound.
- It's only tested that a call is accepted when there's room for it, and that no call panics or loops forever.
- Which paths are valid, the subdirectories in a listing, working with an open file, and what `sequence` and `sequences` report are only tested.

"Where the proofs stop" and "How it's tested", near the end, have the details.

## Limits that may surprise you
- **Declare a shot before you renumber it, if the usual rule takes the wrong number.** Otherwise, renumbering `sh010_0001_1920x1080.exr` by 1000 gives `sh010_0001_1920x2080.exr`, and moves no other frame.
- **Renumbering an unpadded scan moves only the frames of one width.** Of `scan.1.dpx` to `scan.24.dpx`, frames 1 to 9 are one sequence and 10 to 24 are another.
- **An empty placeholder counts as present,** so a render that stopped partway over placeholders has nothing missing.
- **`missing` doesn't list frames that are lost where the counter gains a digit,** such as those between `a.9996.exr` and `a.10003.exr`. Ask `missing_between` of each width.
- **`missing` doesn't list frames that are lost among subframes.** `sim.1001.25.bgeo` and `sim.1003.25.bgeo` are two sequences, each of frame 25.
- **Extras between the declared frames cost seeks, even after `repack`.** A shot that's declared by 2 and gets every frame seeks at each one. Declaring it by 1 mends that.
- **A shot that's written over placeholders on a disk with little to spare can seek at every frame.** 2,000 frames of 20,000 bytes on a disk of 64,000,000 play with 3,001 seeks.
- **A reservation doesn't cover a temporary file.** A full disk refuses `a.1002.exr.tmp`, even if frame 1002 is reserved.
- **A reservation that's too small costs two seeks a frame,** even after `repack`, until `unreserve`.
- **Ending a reservation can add seeks,** since the slots may shrink and send the largest frames elsewhere.
- **A damaged header can shorten or empty a frame unnoticed.** Frames have no checksums, so a wrong size that still fits the slot is believed.
- **A save can be refused needlessly,** since a renumbering also follows another directory that's later renamed from one of its paths. Say that a shot is renumbered in p, and p is renamed to r. If q is then renamed to p and back, a file of the same pattern that was open in q is refused with `renumbered`. Open it afresh.

## The calls
frameseq.stet describes each of these calls on a `Volume`.

| For | Calls |
|-|-|
| Files and frames | `write`, `read`, `read_at`, `size_of`, `exists`, `rename`, `remove` |
| A file with a position | `open` or `create`, then the file's `read`, `write`, `seek` and `resize`, and then **`save`**, without which the changes are dropped |
| Directories | `make_directories`, `list`, `remove_directory`, `directory_size` |
| Sequences | `sequences`, `sequence`, `missing` and `missing_between`, none of which touches the disk, and `play` |
| Numbering | `renumber` adds an offset to the number of every frame in a shot |
| Declared shots | `declare` gives a shot's pattern, range and step, until `withdraw` |
| Layout | `reserve` sets slots aside for a shot whose length you know, until `unreserve`. `repack` lays a shot out afresh |
| The disk | `free_bytes`, `spare_bytes`, `activity`, `reset_activity`, `unmount` and `Volume.mount` |

## Names
Names are in one sequence if they have the same prefix, suffix and number of digits. A name that fits a declared pattern belongs to that shot, and no name fits two. Any other name goes by the usual rule, which looks at that name alone.

By that rule, the counter is a run of ASCII digits outside the extension, so the 2 in `.jp2` isn't one. If a name has several runs, the first of these kinds wins, and the last run among equals:
1. A run that follows no letter and ends at a dot or the name's end, as in `plate.0042.cam2.exr`.
2. Any other run but a label, as in `sh_010_beauty0042.exr` and `sh010_0042_v003.exr`.
3. A label, which is a version (`v003`) or is followed by a letter (`4k`).

Only A to Z and a to z count as letters. If the winner has more than 18 digits, the name is an ordinary file's.

The rule takes the wrong number in `shot_0001_cam2.exr`, `sh010_0001_1920x1080.exr` and `plate.0042.कैमरा2.exr`. Such files are stored and listed correctly, but until their shot is declared each is a sequence of its own, in which `missing` finds no gaps.

Of a sequence that isn't declared, `missing` gives just the gaps between its first and last frames, whether those are present or reserved. To notice a lost first or last frame, declare the shot or ask `missing_between`.

## Declaring a shot
`volume.declare("sh010/shot_####_cam2.exr", 1001, 1500, 2)` gives a shot's pattern, first frame, last frame and step. Every file in that directory with just that many digits in place of the # marks is then one of its frames. That includes files which are there already, but never a subdirectory. Other calls name the shot by any frame's path, as usual.

- The *declared frames* are the first, the first plus the step, and so on up to the last. Just those can be missing, and their ranges carry the step, as in `1003-1007x2`. No other sequence reports a name that fits the pattern.
- Any other frame is an *extra*, which is stored, listed, counted and played with the rest. A summary has `declared`, and keeps `extras` apart from `present`, as in `a.####.exr 1-3x2,7 +2,10-12`.
- A shot without extras seeks, takes space and is recorded as if its declared frames were consecutive, with about 5 more bytes of directory. One that has had extras does so again once they're gone and it's repacked.
- Declaring sets no slots aside, and `reserve` only does so for the declared frames in its range.
- A declaration lasts without frames, and keeps its directory from being removed. It's saved, and it moves with its directory.
- Declaring the pattern again replaces its range and step. After `withdraw`, with the same path, the files go by the usual rule again.

`declare` and `withdraw` are refused as follows.

| The first refusal that applies | When |
|-|-|
| `bad_path` | The name hasn't just one run of 1 to 18 # marks, with no digit beside it. The directory is checked as for any path |
| `bad_range` | The first is negative, the last is before it or has too many digits, or the step is under 1 |
| `not_found` | What's being withdrawn isn't declared |
| `already_exists` | Some name would also fit another declared pattern, or this pattern's sequence is reserved |
| `no_space` | Files have to move, and there's no room |

Files move if they change their sequence, or if the step changes or falls on other frames. They're held in memory meanwhile, so the slots of a sequence that they all leave count as room.

## Renumbering a shot
`volume.renumber("sh010/beauty.0000.exr", 1000)` adds 1000 to every frame's number at once, so `beauty.0001.exr` becomes `beauty.1001.exr`. The offset may be negative, and each name keeps its number of digits. A declared shot's first and last move too, even if it has no frames, and its extras move with the rest.

Each frame stays where it is, and just the 8 bytes of its number are written. So a full disk is no obstacle, and the shot plays with no more seeks than before.

| The first refusal that applies | When |
|-|-|
| `bad_path`, `not_found` or `not_a_frame` | `missing` refuses the path with that |
| `bad_range` | A frame's number, or the declared first or last, would be negative or have too many digits |
| `already_exists` | The sequence is reserved, or a frame's new name is a subdirectory's or fits another declared pattern |

A file that's open meanwhile can't be saved, since its name may now be another frame's. `save` is refused with `renumbered` if the file's path belonged to a shot that was renumbered after the file was opened or created. The file keeps its contents, which you can copy to one that's opened afresh. An offset of 0 or a refused renumbering doesn't count.
- If a directory is renamed, a renumbering counts under the path that it had then, and under each one that it has had since.
- An unmounted disk keeps how many renumberings there have been, but not of which shots. So after a mount, a file that was open during any earlier renumbering is refused, whatever its shot, unless its name has no digit.
- A file that's saved to another volume than the one it was opened on may be accepted or refused.

## How frames are laid out
### Slots and bands
Slots lie in rows, called *bands*, in which they're equal in size. In a declared shot the frames on the step have neighboring slots, and any others have bands of their own. A band grows in place when it can, and otherwise moves, with slots to spare. A frame that's more than 256 slots from every band starts a new one. Playing seeks once at each gap in the frames. A crowded disk may split a shot too, at one seek for each band.

The slots start a quarter larger than the first frame. A frame that's too large is stored elsewhere, and its slot points there, which costs two seeks. If that would take more than about one seek in 20 frames, or the slots are mostly empty, their size is *reviewed*. The frames are then copied into better slots, if there are any. Slots aren't enlarged for scattered frames of over four times the shot's mean size, which can be up to a quarter of them.

A reserved shot keeps its slots, and isn't copied while its frames stay in the reserved range.

### Uneven shots
An effects pass may be nearly empty until its element comes on screen. If no one size of slot would do, such a shot is divided into *zones* with a size each, and its summary's `slot_size` is the largest. Eight frames in a row, none over twice the size of another, are enough for a zone.

A *stretch* is 100 or more consecutive frames of at least 2,000 bytes, whose largest is at most twice its smallest. No bound on seeks is promised for frames that vary more. These bounds hold for a finished, unreserved shot that's made of stretches, however its frames arrived:
- On a roomy disk, playing it or reading it by name in order takes at most one seek in 20 frames. After `repack`, it takes at most two for each stretch.
- The head then passes over at most twice as many bytes as it reads, if the shot is a first take, is written straight over a finished one, or has been repacked.
- It's still one record, which grows by about 8 bytes for each zone.

A smaller second take may keep the first one's slots if that stopped early, or if its frames were removed first. The head passes over what's empty of those until `repack`. That's over five times what it reads if the frames are a fifth of the size.

### A crowded disk
An otherwise empty disk of five times a shot's bytes accepts every frame, in any order. That's for 100 or more consecutive frames of at least 2,000 bytes, however their sizes vary.

Before a frame is refused, its shot is laid out again, if it isn't reserved and either its space is over half empty or most of the disk is free. Its frames are held in memory meanwhile, so its own slots count as room. It gets the usual slots if those fit, and otherwise smaller ones, with more frames stored elsewhere.

`repack` needs room for a second copy, but not one long gap. Without such a gap, a shot that isn't reserved is held in memory, and laid out in its own space and the longest gaps, so long as it then seeks less. So an even shot that's alone on a disk of ten times its bytes plays with 1 seek after `repack`.

### Placeholders
Placeholders are empty frames at a shot's end that are being written over. They're given slots like those of the latest frames ahead of time. So an even shot that's written over them in order writes about 1.4 bytes to the disk for each one given.

It writes at most 2 if it has 10 or more frames of at least 2,000 bytes, on an otherwise empty disk of at least five times their bytes. A shorter shot can be just over 2, and one on a disk with little to spare can be over 3.

## The disk
The disk counts a seek whenever an access doesn't begin at the head. Reading a frame carries the head over the rest of its slot, which is counted as `bytes_passed`. Directories are in memory until `unmount` writes them, and no crash is simulated.

A disk that an earlier version saved mounts as it is, and `repack` mends its uneven shots, even if they have filled it. A version from before zones and declarations can't mount a disk that has those.

The disk only uses memory for the bytes that were written. It counts every byte that a real one would carry, but `play` lends its frames without copying them, and a band that moves isn't copied in memory. Large frames are copied on all cores, and so are the next few frames when a caller reads a shot in order. `STET_CORES` limits that. A removed file's memory is used again, and goes back to the system once a whole block of up to 256 MB is empty.

## Speed
`stet build bench/night.stet -o tmp/night` builds a render farm's night. In it, 202,000 frames of 101 passes, 4.1 GB in all, arrive at once and out of order. It takes 1.2 s and 4.2 GB of memory on four cores, and 1.9 s on one.

| Rendering | Second takes | Remounting | Listing | Reading by name | Playing three times |
|-|-|-|-|-|-|
| 780 ms | 30 ms | 15 ms | 15 ms | 290 ms | 60 ms |

`stet build bench/main.stet -o tmp/bench` builds a single shot. `tmp/bench 5000 1000000` gave these times on four cores, for 5,000 frames of about 1 MB, in 5 GB of memory. Neither benchmark's viewer looks at a whole frame, so a real one adds its own time to playing.

| Order of arrival | Writing | Bytes written for each one given | Playing | Seeks | Directory |
|-|-|-|-|-|-|
| Forward | 0.5 s | 1.00 | 1 ms | 1 | 29 bytes |
| Backward | 0.5 s | 2.46 | 1 ms | 1 | 32 bytes |
| Shuffled | 0.5 s | 1.02 | 1 ms | 1 | 32 bytes |
| Ten machines, a tenth each | 0.5 s | 2.39 | 1 ms | 1 | 32 bytes |

- Adding a frame takes time in proportion to the sequence's gaps. That only shows far beyond a real shot: 100,000 tiny shuffled frames take 0.3 s, and a million take 30 s.
- Placing a band or a file takes time in proportion to the disk's free gaps, about 50 µs for 100,000 of them.
- Declaring or withdrawing takes about a quarter of a second for 100,000 small frames that are already there. For 5,000 frames of 1 MB it takes 4 s, and twice their memory. It also looks once at every other sequence, declaration and ordinary file in the directory.
- Renumbering takes 2 ms for 5,000 frames of 1 MB, 20 ms for 100,000 small ones and 0.9 s for five million. The shot is read and played as quickly afterward.
- Writing 100,000 small frames in 500 stretches takes under half a second. A second take whose frames are many times as large as the first's is an uneven shot until it's half done, and so is copied about five times.
- On a disk that's a fifth too small for 200,000 shuffled frames, writing or refusing them all takes 3 s. A `reserve` or a `repack` that doesn't fit looks at every spare slot first, which takes 30 ms halfway through such a night.
- Laying out 100,000 frames again on a crowded disk takes about a second, if they come to a gigabyte.

## Where the proofs stop
The claims are at the top of each call in frameseq.stet, and the words that they use are in src/proofs/. They're about calls that return. They take Stet's own libraries as correct, including that work on several cores has a plain loop's result.

- A `write` to a valid place is proved to fail only for lack of space, but not that space really was short. The same goes for a `save` that isn't refused with `renumbered`. Nor is it proved that `rename`, `reserve`, `repack`, `declare`, `withdraw`, `play`, `unmount` or `mount` accept what they should.
- A call that "changes no file" may still move frames or give up empty slots. It's only tested that a shot's slots are freed once its frames are all removed.
- The rules for missing frames, names and renumbering go by the declarations and reservations that the volume has at the time. It's only tested that a reservation is the one that was asked for, that its slots are kept, and that it or a declaration lasts through calls such as `write`, `remove` and `rename`.
- For `declare` and `withdraw`, two things are only tested: reading the pattern from its # marks, and that a refusal leaves every slot as it was.
- For `renumber`, three things are only tested: how much it writes, the seeks afterward, and which reason it gives for a path that `missing` refuses.
- It's only tested that no other file's `save` is refused with `renumbered`, and how far that refusal reaches across a renamed directory or a mount.
- `play` is proved for the viewers in this package. An importer's `stet prove` may prove the claims again for its own, which takes about half a minute the first time.

The proofs also rely on these rules, which are checked on every call, and would panic:
- A frame fits the slot that it's put in, and an access lies on the disk.
- The space that's found for a file outside the slots is free.
- Zones are in order and give no frame a second slot, and a renumbering keeps the slots in order.
- A frame that gives up its slot for a smaller one gets it.
- A shot that's laid out again gets the room that was found for it. So do the files that a declaration moves, and they leave no sequence behind.
- A directory that's renamed or mounted lands on no other.

## How it's tested
Three plain models are compared with a volume over random calls, on roomy and full disks. The first is a map of a few long sequences, whose bands meet, merge and fill the disk. The second is a whole tree, with open files, partial reads and files of up to 400 KB. The third is one directory in which crossing patterns are declared, withdrawn, renumbered and reserved. The last two predict the reason for every refusal but a full disk. The models also check these rules:
- Only a frame that's too large for its slot is stored elsewhere, and `spare_bytes` is right, where a shot has one size of slot.
- A mount finds the same `spare_bytes`, and a refused `reserve` or `repack` gives up no slot.
- A renumbering writes at most 512 bytes for each frame, adds no seek, and lasts through a mount.
- A roomy disk refuses nothing for space. Even a full one accepts a reserved frame that fits its slot, or an ordinary file that fits in the unused sectors.

A whole shot is tested to play with one seek in each of seven orders of arrival, and with at most one in fifty frames on a disk that's 95% full. The bounds for an uneven shot are tested on drawn shots of up to six stretches, and on one of 500. Drawn shots of any sizes are written on disks of five times their bytes, and on smaller ones, and `repack` is tried on drawn disks whose gaps are known.

Other tests cover stale saves, the size of directories, how long a full disk takes to refuse a call, the disk's memory and counts, damaged disks, disks that earlier versions saved, and each of the limits that may surprise you.

## Working on the package
| To change | Look in |
|-|-|
| A call and its claims | frameseq.stet |
| Paths, moving directories, or making room on a full disk | src/volume/ |
| Which sequence a name belongs to, and its index there | src/names.stet, src/declarations.stet and src/numbering.stet |
| How frames are stored | src/directory.stet, src/sequence.stet, src/layout.stet and src/slots.stet |
| The size of slots | src/bounds.stet, src/sizing.stet and src/zones.stet |
| When and how frames move | src/reviews.stet and src/relayout.stet |
| What would fit, before anything moves | src/trials.stet, src/moves.stet and src/crowding.stet |
| What a saved disk holds | src/catalog.stet and src/records.stet |

NOTES.md has the rules that must always hold. Run `stet prove --thorough` and `stet test --thorough --scripts` after a change. One of the scripts builds and runs the example above in a new program.

After a change to a proof or to the example, also run slow/readme_example.sh, which proves the example there in a minute or two. It fails if a proof starts to need a long search, since the next small edit could break it.
