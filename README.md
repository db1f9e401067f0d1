# frameseq
A file system for film frames, on a simulated disk, as a Stet package. It spots the counter in names such as `beauty.1001.exr`, keeps the whole sequence as one directory record of about 30 bytes, and lays the frames out in playing order however they arrive. Each frame still opens as an ordinary file.

Add it to a program with `stet add PATH_TO_THIS_FOLDER studio/frameseq`.

```stet
import studio/frameseq { Volume }

fn main() {
  var volume = Volume(1 << 40)  // A terabyte, which only uses memory for what's written.
  volume.make_directories("sh010")
  for frame in ["0003", "0001", "0006", "0002"] {
    volume.write("sh010/beauty.{frame}.exr", "the pixels of {frame}")
  }

  // A sequence is named by the path of any of its frames, which needn't be present.
  shot = "sh010/beauty.0000.exr"
  Console.print("{volume.sequence(shot)}")  // beauty.####.exr 1-3,6
  Console.print("{volume.missing(shot)}")  // [4-5]
  Console.print(volume.list("sh010")[0])  // beauty.0001.exr
  Console.print(volume.read("sh010/beauty.0002.exr").utf8_lossy())  // the pixels of 0002

  volume.reset_activity()
  volume.play(shot, (frame, bytes) => Console.print("frame {frame} has {bytes.size} bytes"))
  Console.print("{volume.activity().seeks} seeks")  // 2 seeks: to the start, and over the gap
}
```

demo/main.stet renders a whole shot. Build it with `stet build demo/main.stet -o tmp/demo`, and run `tmp/demo`.

## Calls on a Volume
| For | Calls |
|-|-|
| Files and frames | `write`, `read`, `read_at`, `size_of`, `exists`, `rename`, `remove` |
| A file with a position | `open` or `create`, then the file's `read`, `write`, `seek` and `resize`, and then **`save`**, without which the changes are dropped |
| Directories | `make_directories`, `list`, `remove_directory`, `directory_size` |
| Sequences | `sequences`, `sequence`, `missing` and `missing_between`, none of which touches the disk, and `play` |
| Layout | `reserve` sets slots aside for a shot whose length you know, until `unreserve`. `repack` lays a shot out afresh |
| The disk | `free_bytes`, `spare_bytes`, `activity`, `reset_activity`, `unmount` and `Volume.mount` |

frameseq.stet describes each one. A call that's refused fails with an `Error`, which has a `reason` and a `path`.

## How it works
**The counter** is a run of up to 18 ASCII digits outside the extension, so the 2 in `.jp2` isn't one. If a name has several, the likeliest wins, and the last among equals:
1. one that follows no letter and ends at a dot or the name's end, as in `plate.0042.cam2.exr`
2. any other but a label, as in `sh_010_beauty0042.exr` and `sh010_0042_v003.exr`
3. a label, which is a version (`v003`) or is followed by a letter (`4k`)

Names are in one sequence if they have the same prefix, suffix and number of digits.

**Slots** are equal in size and lie in a row, called a band, so a frame's address follows from its number. A band grows in place when it can, and otherwise moves, with slots to spare. Frames more than 256 empty slots apart get separate bands. On a crowded disk a shot may be split too, at one seek for each band.

**The slot size** starts a quarter larger than the first frame. A frame that's too large is stored elsewhere, and its slot points there, which costs two seeks. If more than about one frame in 32 is too large, or the slots are mostly empty, the size is reviewed, and the shot is copied into better slots if there are any. A reserved shot isn't copied while its frames stay in the reserved range.

**The disk** counts a seek whenever an access doesn't begin at the head. Reading a frame carries the head over the rest of its slot, which is counted as `bytes_passed`. Directories are in memory until `unmount` writes them, and no crash is simulated. Frames have no checksums.

**Its memory** is a few large lists, packed with just the bytes that were written, and an index from addresses to those. The disk counts every byte that a real one would carry, but `play` lends its frames without copying them, and a band that moves only changes the index. Large frames are copied on all cores, and so are the next few frames when a caller reads a shot in order. `STET_CORES` limits that. A removed file's memory is used again, and goes back to the system once a whole list, of up to 256 MB, is empty.

## Speed
`stet build bench/night.stet -o tmp/night` builds a render farm's night: 202,000 frames of 101 passes, 4.1 GB in all, arrive at once and out of order, and are then remounted, listed, read and played. On four cores it takes 1.2 s and 4.2 GB of memory, and on one core 1.9 s.

| Rendering | Second takes | Remounting | Listing | Reading by name | Playing three times |
|-|-|-|-|-|-|
| 780 ms | 30 ms | 15 ms | 15 ms | 290 ms | 60 ms |

`stet build bench/main.stet -o tmp/bench` builds a single shot, and `tmp/bench 5000 1000000` gave these times on four cores, for 5,000 frames of about 1 MB. It needs 5 GB of memory. Neither benchmark's viewer looks at a whole frame, so a real one adds its own time to playing.

| Order of arrival | Writing | Bytes written for each one given | Playing | Seeks | Directory |
|-|-|-|-|-|-|
| Forward | 0.5 s | 1.00 | 1 ms | 1 | 29 bytes |
| Backward | 0.5 s | 2.46 | 1 ms | 1 | 32 bytes |
| Shuffled | 0.5 s | 1.02 | 1 ms | 1 | 32 bytes |
| Ten machines, a tenth each | 0.5 s | 2.39 | 1 ms | 1 | 32 bytes |

Adding a frame also takes time in proportion to the sequence's gaps. That only shows far beyond a real shot: 100,000 tiny shuffled frames take 0.3 s, and a million take 30 s.

## What's proved
These hold for every call that returns.
- When a name is split, its prefix, counter and suffix spell that same name again, with its leading zeros. So do a sequence's pattern and the frame that it recognizes in a name. Two different names never become the same frame, and names whose counters differ in width never have the same pattern.
- The ranges that record a sequence's frames gain or lose exactly the frame that's added or removed, and are as few as they can be. The gaps that are worked out from them are exactly the numbers that they lack.
- A frame is sent elsewhere exactly when it doesn't fit in its slot, and filling a slot, or moving a frame into one, asks the disk to write nothing outside it. That the frame fits is checked again on every call.
- The slots of one band are in playing order, with no overlap and no room between neighbors.
- The allocator only hands out bytes that it has recorded as free, and then records them as taken.

## What's only tested
How those parts are put together is tested, by comparing a volume with a plain map over random writes, renames, removals, reservations and remounts, on roomy and full disks. That covers whole listings and lists of missing frames, that files read back, that only unused space is freed and all of it returns, and that a failed call changes no file.

The disk itself is only tested: its memory, its index, moving and reading ahead are each compared with a plain version. So is the quick way of finding a name's sequence, which has to agree with splitting the name.

Other tests cover which number is taken as the counter, the size of directories, mounting a damaged disk, and seeks: one for a whole shot in each of six orders of arrival, and at most one in fifty frames on a disk that's 95% full.
