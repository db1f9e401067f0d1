# frameseq
A file system for film frames, on a simulated disk, as a Stet package. It spots the counter in names such as `beauty.1001.exr`, keeps the whole sequence as one directory record, usually of about 30 bytes, and lays the frames out in playing order however they arrive. Each frame still opens as an ordinary file.

Add it to a program with `stet add PATH_TO_THIS_FOLDER studio/frameseq`.

```stet
import studio/frameseq { Volume }

fn main() {
  var volume = Volume(1 << 40)  // A terabyte, which only uses memory for what's written.
  volume.make_directories("sh010")
  for frame in ["0003", "0001", "0006", "0002"] {
    volume.write("sh010/beauty.{frame}.exr", "the pixels of {frame}")
  }

  // A sequence is named by the path of any of its frames, which needn't be present.
  shot = "sh010/beauty.0000.exr"
  Console.print("{volume.sequence(shot)}")  // beauty.####.exr 1-3,6
  Console.print("{volume.missing(shot)}")  // [4-5]
  Console.print(volume.list("sh010")[0])  // beauty.0001.exr
  Console.print(volume.read("sh010/beauty.0002.exr").utf8_lossy())  // the pixels of 0002

  volume.reset_activity()
  volume.play(shot, (frame, bytes) => Console.print("frame {frame} has {bytes.size} bytes"))
  Console.print("{volume.activity().seeks} seeks")  // 2 seeks: to the start, and over the gap

  volume.renumber(shot, 1000)
  Console.print("{volume.sequence(shot)}")  // beauty.####.exr 1001-1003,1006
}
```

demo/main.stet renders a whole shot. Build it with `stet build demo/main.stet -o tmp/demo`, and run `tmp/demo`.

## Calls on a Volume
| For | Calls |
|-|-|
| Files and frames | `write`, `read`, `read_at`, `size_of`, `exists`, `rename`, `remove` |
| A file with a position | `open` or `create`, then the file's `read`, `write`, `seek` and `resize`, and then **`save`**, without which the changes are dropped |
| Directories | `make_directories`, `list`, `remove_directory`, `directory_size` |
| Sequences | `sequences`, `sequence`, `missing` and `missing_between`, none of which touches the disk, and `play` |
| Numbering | `renumber` adds an offset to the number of every frame in a shot |
| Declared shots | `declare` gives a shot's pattern, range and step, until `withdraw` |
| Layout | `reserve` sets slots aside for a shot whose length you know, until `unreserve`. `repack` lays a shot out afresh |
| The disk | `free_bytes`, `spare_bytes`, `activity`, `reset_activity`, `unmount` and `Volume.mount` |

frameseq.stet describes each one. A call that's refused fails with an `Error`, which has a `reason` and a `path`.

## Declaring a shot
`volume.declare("sh010/shot_####_cam2.exr", 1001, 1500, 2)` says that every file in that directory with just that many digits in place of the # marks is a frame of one shot, whatever the usual rule for the counter says. That includes files which are there already, but never a subdirectory. Other calls name the shot by any frame's path, as usual.

- The *declared frames* are the first, the first plus the step, and so on up to the last. Just those can be missing, and their ranges carry the step, as in `1003-1007x2`. No other sequence reports a name that fits the pattern.
- Any other frame is an *extra*, which is stored, listed, counted and played with the rest. A summary has `declared`, and `extras` apart from `present`: `a.####.exr 1-3x2,7 +2,10-12`.
- A shot without extras seeks, takes space and is recorded as if its declared frames were consecutive, with about 5 more bytes of directory. One that has had extras does so again once they're gone and it's repacked.
- Declaring sets no slots aside, and `reserve` only does so for the declared frames in its range.
- A declaration lasts without frames, keeps its directory from being removed, is saved, and moves with its directory. Declaring the pattern again replaces its range and step. After `withdraw`, with the same path, the files are grouped by the usual rule again.

| The first refusal that applies | When |
|-|-|
| `bad_path` | The name hasn't just one run of 1 to 18 # marks, with no digit beside it. The directory is checked as for any path |
| `bad_range` | The first is negative, the last is before it or has too many digits, or the step is under 1 |
| `not_found` | What's being withdrawn isn't declared |
| `already_exists` | Some name would also fit another declared pattern, or this pattern's sequence is reserved |
| `no_space` | Files have to move, and there's no room |

Files move if they change their sequence, or if the step changes or falls on other frames. They're held in memory meanwhile, so the slots of a sequence that they all leave count as room.

## Renumbering a shot
`volume.renumber("sh010/beauty.0000.exr", 1000)` adds 1000 to every frame's number at once, so `beauty.0001.exr` becomes `beauty.1001.exr`. The offset may be negative, and each name keeps its number of digits. An offset of 0 changes nothing.

- A declared shot's first and last move too, even if it has no frames. Its step stays, and its extras move with the rest.
- Each frame stays where it is, and just the 8 bytes of its number are written. So a full disk is no obstacle, and the shot plays with no more seeks than before.

| The first refusal that applies | When |
|-|-|
| `bad_path`, `not_found` or `not_a_frame` | `missing` refuses the path with that |
| `bad_range` | A frame's number, or the declared first or last, would be negative or have too many digits |
| `already_exists` | The sequence is reserved, or a frame's new name is a subdirectory's or fits another declared pattern |

**A file that's open meanwhile can't be saved,** since its name may now be another frame's. `save` is refused with `renumbered` if the file's path belonged to a shot that was renumbered after the file was opened or created. The file stays open with its contents, which can be copied to one that's opened afresh. An offset of 0 or a refused renumbering doesn't count.
- *Across a renamed directory,* a renumbering counts under the path that its directory had then, and under each one that it has had since.
- *Across an unmount,* the disk keeps how many renumberings there have been, but not of which shots. So a file that was open during any renumbering before the unmount is refused, whatever its shot, unless its name has no digit. Other files are saved as usual.
- It doesn't reach a file that's saved to another volume than the one it was opened on. That save may be accepted or refused.

## How it works
**The counter** is a run of ASCII digits outside the extension, so the 2 in `.jp2` isn't one. If a name has several, the likeliest wins, and the last among equals:
1. one that follows no letter and ends at a dot or the name's end, as in `plate.0042.cam2.exr`
2. any other but a label, as in `sh_010_beauty0042.exr` and `sh010_0042_v003.exr`
3. a label, which is a version (`v003`) or is followed by a letter (`4k`)

Only A to Z and a to z count as letters. If the winner has more than 18 digits, the name is an ordinary file's. Names are in one sequence if they have the same prefix, suffix and number of digits.

**Slots** lie in rows, called bands, in which they're equal in size, so a frame's address follows from its number. In a declared shot the frames on the step have neighboring slots, and any others have bands of their own. A band grows in place when it can, and otherwise moves, with slots to spare. A frame that's more than 256 slots from every band starts a new one. Playing seeks once at each gap in the frames. On a crowded disk a shot may be split too, at one seek for each band.

**The slot size** starts a quarter larger than the first frame. A frame that's too large is stored elsewhere, and its slot points there, which costs two seeks. If that would take more than about one seek in 20 frames, or the slots are mostly empty, the size is reviewed, and the frames are copied into better slots if there are any. Slots aren't enlarged for scattered frames of over four times the shot's mean size, which can be up to a quarter of them. A reserved shot keeps its slots, and isn't copied while its frames stay in the reserved range.

**An uneven shot,** such as an effects pass that's nearly empty until its element comes on screen, is divided into zones with a slot size each, if no one size would do. Eight frames in a row, none over twice the size of another, are enough for a zone. Its summary's `slot_size` is the largest. A *stretch* is 100 or more consecutive frames of at least 2,000 bytes, whose largest is at most twice its smallest. That is the limit: no bound on seeks is promised for frames that vary more. For a finished, unreserved shot that's made of stretches, however its frames arrived:
- On a roomy disk, playing it or reading it by name in order takes at most one seek in 20 frames, and after `repack` at most two for each stretch.
- The head then passes over at most twice as many bytes as it reads, if the shot is a first take, is written straight over a finished one, or has been repacked. A smaller second take may keep the first one's slots if that stopped early, or if its frames were removed first. The head passes over what's empty of those until `repack`, which is over five times what it reads if the frames are a fifth of the size.
- It's still one record, which grows by about 8 bytes for each zone.

**A shot that's short of room** is laid out again before one of its frames is refused, if it isn't reserved and either its space is over half empty or most of the disk is free. Its frames are held in memory meanwhile, so its own slots count as room. It gets the usual slots if those fit, and otherwise smaller ones, with more frames stored elsewhere. So an otherwise empty disk of five times its bytes accepts every frame, in any order. That's for 100 or more consecutive frames of at least 2,000 bytes, however their sizes vary.

**Repacking** needs room for a second copy, but not one long gap. Without such a gap, a shot that isn't reserved is held in memory, and laid out in its own space and the longest gaps that there are, so long as it then seeks less. So an even shot that's alone on a disk of ten times its bytes plays with 1 seek after `repack`.

**Placeholders** are empty frames at a shot's end that are being written over. They're given slots like those of the latest frames ahead of time, so an even shot that's written over them in order writes about 1.4 bytes to the disk for each one given. It's at most 2 for 10 or more frames of at least 2,000 bytes, on an otherwise empty disk of at least five times their bytes. A shorter shot can be just over 2, and one on a disk with little to spare can be over 3.

A disk that an earlier version saved mounts as it is, and `repack` mends its uneven shots, even if they have filled it. An earlier version can't mount a disk on which a shot has several sizes of slot, or is declared.

**The disk** counts a seek whenever an access doesn't begin at the head. Reading a frame carries the head over the rest of its slot, which is counted as `bytes_passed`. Directories are in memory until `unmount` writes them, and no crash is simulated. Frames have no checksums.

**Its memory** is a few large lists, packed with just the bytes that were written, and an index from addresses to those. The disk counts every byte that a real one would carry, but `play` lends its frames without copying them, and a band that moves only changes the index. Large frames are copied on all cores, and so are the next few frames when a caller reads a shot in order. `STET_CORES` limits that. A removed file's memory is used again, and goes back to the system once a whole list, of up to 256 MB, is empty.

## Speed
`stet build bench/night.stet -o tmp/night` builds a render farm's night: 202,000 frames of 101 passes, 4.1 GB in all, arrive at once and out of order, and are then remounted, listed, read and played. On four cores it takes 1.2 s and 4.2 GB of memory, and on one core 1.9 s.

| Rendering | Second takes | Remounting | Listing | Reading by name | Playing three times |
|-|-|-|-|-|-|
| 780 ms | 30 ms | 15 ms | 15 ms | 290 ms | 60 ms |

`stet build bench/main.stet -o tmp/bench` builds a single shot, and `tmp/bench 5000 1000000` gave these times on four cores, for 5,000 frames of about 1 MB. It needs 5 GB of memory. Neither benchmark's viewer looks at a whole frame, so a real one adds its own time to playing.

| Order of arrival | Writing | Bytes written for each one given | Playing | Seeks | Directory |
|-|-|-|-|-|-|
| Forward | 0.5 s | 1.00 | 1 ms | 1 | 29 bytes |
| Backward | 0.5 s | 2.46 | 1 ms | 1 | 32 bytes |
| Shuffled | 0.5 s | 1.02 | 1 ms | 1 | 32 bytes |
| Ten machines, a tenth each | 0.5 s | 2.39 | 1 ms | 1 | 32 bytes |

Adding a frame also takes time in proportion to the sequence's gaps. That only shows far beyond a real shot: 100,000 tiny shuffled frames take 0.3 s, and a million take 30 s. Placing a band or a file takes time in proportion to the disk's free gaps, about 50 µs for 100,000 of them.

Declaring or withdrawing a shot of 100,000 small frames that are already there takes about a quarter of a second. One of 5,000 frames of 1 MB takes 4 s, and twice its memory. Each declaration also looks once at every other sequence, declaration and ordinary file in its directory.

Renumbering takes 2 ms for 5,000 frames of 1 MB, 20 ms for 100,000 small ones and 0.9 s for five million. The shot is read and played as quickly afterward.

A shot of 100,000 small frames in 500 stretches takes under half a second to write. A second take whose frames are many times as large as the first's is an uneven shot until it's half done, and so is copied about five times.

On a disk that's a fifth too small for 200,000 shuffled frames, writing or refusing them all takes 3 s. A `reserve` or a `repack` that doesn't fit looks at every spare slot first, which takes 30 ms halfway through such a night. Laying out 100,000 frames again, for a write or a `repack` on a crowded disk, takes about a second if they come to a gigabyte.

## What's proved
These hold for a new volume, for any disk that mounts, and after any calls on either. The claims are at the top of each call in frameseq.stet, and the words that they use are in src/proofs/.

- **A file reads back.** `read`, `read_at`, `size_of` and `open` give just what `write`, `save` or `rename` last put at that path, and fail only if no file is there. Two paths are the same file only if they're the same apart from a leading /.
- **No call harms another file.** `write`, `save` and `remove` change only their own file, whatever its size, `rename` moves just the file or the directories that it's asked to, and `renumber` just its shot's frames. A call that fails changes no file, and nor does any other call, even when it moves a band or a zone, resizes slots or gives them up.
- **A listing** has each of its directory's files exactly once, with its leading zeros, and no other file. It's sorted by the names' bytes. That it has the right subdirectories is only tested.
- **Declaring or withdrawing** changes no listing and no file's bytes, and loses no space. If it succeeds, the pattern has just the declaration that was asked for, or none. If it's refused, no declaration has changed.
- **Renumbering** leaves every frame's bytes under its new name, leaves the shot no other frames, moves any declared first and last by the offset, keeps the step, and loses no space. It's refused for a path that `missing` refuses, and otherwise just when the table above says, with that reason. So a full disk never refuses it. If it's refused or the offset is 0, nothing at all has changed.
- **A save never replaces a renumbered frame.** After a renumbering, any file of that shot which was already open is refused with `renumbered`, whatever calls come between. That other files aren't refused so, and how far it reaches across a renamed directory or a mount, are only tested.
- **Missing frames** are exact, in order and in as few ranges as can be, and listing them never moves the disk's head. A declared shot misses just its declared frames that aren't there, and no other sequence misses a name that fits its pattern. For any other sequence, `missing` gives just the gaps from its first to its last frame, present or reserved. So to notice a lost first or last frame, declare the shot or ask `missing_between`.
- **`play`** shows frames in order, once each, with their own bytes. If it succeeds, it has shown every frame that's present, extras too.
- **No space is shared or lost.** Each byte that's taken belongs to just one file or slot, and only what was taken is ever freed. `free_bytes` is exact. An empty slot counts as taken, and it's only tested that a shot's slots are freed once its frames are all removed.
- **A frame never spills** into a neighbor, whatever the sizes of their slots, since filling a slot changes nothing outside it. The slots of one band are in playing order, with no room between neighbors. For a shot that's declared with a step, that order is only tested.
- **Names.** A name that fits a declared pattern belongs to that shot, and no name fits two. Any other name's counter is the one that the rule above picks. So a name has one sequence at most, and names whose counters differ in width never share one.
- **The disk** reads back what was written, moved or discarded. No two blocks share memory, and what's read ahead is never stale.

### Where the proofs stop
- They're about calls that return. That no call panics or loops forever is only tested.
- A `write` to a valid place is proved to fail only for lack of space, but not that space really was short. The same goes for a `save` that isn't refused with `renumbered`. So it's only tested that a shot fits on a disk of five times its bytes. Nor is it proved that `rename`, `reserve`, `repack`, `declare`, `withdraw`, `play`, `unmount` or `mount` accept what they should.
- The rules for missing frames, names and renumbering go by the declarations and reservations that the volume has at the time. It's only tested that a reservation is the one that was asked for, and that either lasts through calls such as `write`, `remove` and `rename`.
- For `declare` and `withdraw`, two things are only tested: reading the pattern from its # marks, and that a refusal leaves every slot as it was.
- For `renumber`, three are: how much it writes, the seeks afterward, and which reason it gives for a path that `missing` refuses.
- The proofs are about what files hold, and not how well they're laid out, so the bounds for an uneven shot, a declared one and placeholders are only tested. A call that "changes no file" may still move frames or give up empty slots.
- They don't reach across `unmount` and `mount`. Whatever mounts is proved to be sound, but not to have the files or the declarations that were saved.
- `play` is proved for the viewers in this package. An importer's `stet prove` may prove the claims again for its own, which takes about half a minute the first time.
- They take Stet's own libraries as correct, including that work on several cores has a plain loop's result.

### Checked on every call
The proofs rely on a few checks that would panic: that a frame fits the slot it's put in, that an access lies on the disk, that the space found for a file outside the slots is free, that zones are in order and give no frame a second slot, that a frame which gives up its slot for a smaller one gets it, that the files which a declaration moves get the room that was found for them and leave no sequence behind, that a shot which is laid out again gets the room that was found for it, that a renumbering keeps the slots in order, and that a directory which is renamed or mounted lands on no other.

## What's only tested
Two plain models are compared with a volume over random calls, on roomy and full disks. One is a map of a few long sequences, whose bands meet, merge and fill the disk, and whose stretches come and go. The other is a whole tree, with thirteen patterns, open files, partial reads and files of up to 400 KB, which also predicts the reason for every refusal but a full disk. Between them they cover:
- that a volume is the same after it's mounted again
- making, removing and listing subdirectories, and which paths are valid
- reading and writing an open file, what `sequence` and `sequences` report, and that a reservation is the one that was asked for
- that only a frame that's too large for its slot is stored elsewhere, and that `spare_bytes` is right, where a shot has one size of slot
- that a mount finds the same `spare_bytes`, and that a refused `reserve` or `repack` gives up no slot
- that a renumbering writes at most 512 bytes for each frame, adds no seek, and lasts through a mount
- that a roomy disk refuses nothing for space, and that even a full one accepts a reserved frame that fits its slot, or an ordinary file that fits in the unused sectors

A third model is one directory in which crossing patterns are declared, withdrawn, renumbered and reserved, on roomy and full disks. It predicts each summary, and the reason for every refusal but a full disk.

Other tests cover the size of directories, how long a full disk takes to refuse a call, mounting a damaged disk, that the disk's memory is used again, its activity counts, and seeks: one for a whole shot in each of seven orders of arrival, and at most one in fifty frames on a disk that's 95% full. So it's only tested that a shot ends up in one band.

The bounds for an uneven shot are tested on drawn shots of up to six stretches, in many orders, as second takes, over placeholders and declared on twos and threes, and on one of 500 stretches. Three disks that an earlier version saved are mounted and repacked.

Drawn shots of any sizes are written on disks of five times their bytes, and on smaller ones, where a frame may only be refused if its shot's space is about half full. `repack` is tried on drawn disks whose gaps are known. A drawn test follows each file's bytes through saves, renumberings, declarations, renamed directories and mounts.

test/readme_example.sh builds and runs the example above in a new program that imports the package. slow/readme_example.sh proves it there. That takes about a minute, so `stet test --scripts` doesn't run it. Run it by hand after a change to a proof or to the example. It also fails if a proof there starts to need a long search, since the next small edit could break it.
