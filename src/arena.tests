import random

fn Arena.capacity(self) -> Int { @chunks.sum(chunk => chunk.size) }

fn Arena.unused(self) -> Int {
  @fresh.size + @holes.classes.values().flatten().sum(hole => hole.size)
}

test "a block takes the smallest hole that fits, and neighboring holes are joined" {
  var arena = Arena()
  blocks = [300, 10, 100, 10, 60, 60, 10].map(size => arena.store("", List.filled(size, u8(1))))
  for index in [0, 2, 4, 5] { arena.release(blocks[index]) }
  arena.join_holes()
  expect arena.store("", List.filled(110, u8(2))).offset == blocks[4].offset
  expect arena.store("", List.filled(100, u8(3))) == blocks[2]
}

test "a block that's far larger than the rest has its own chunk, which goes back with it" {
  var arena = Arena()
  small = arena.store("a", "b")
  large = arena.store("head", List.filled(mapping_step, u8(7)))
  expect arena.bytes(large).starts_with("head") and arena.bytes(large).last() == 7
  arena.release(large)
  expect arena.capacity() == smallest_chunk and arena.bytes(small) == "ab".bytes
  expect arena.store("c", "") == Block { ..small, offset: 2, size: 1 }
}

test "blocks keep their bytes while others come and go, and no memory is lost" (seed: u32) {
  var arena = Arena(), rng = random.new(seed), kept = List<(Block, List<u8>)>()
  for _ in 0..200 {
    if kept.is_empty() or rng.chance(0.55) {
      (head, body) = (rng.bytes(rng.below(3)), rng.bytes(1 + rng.below(1 << rng.below(14))))
      kept.push((arena.store(head, body), head + body))
    } else {
      // It's released up to some point, which is often its end.
      (block, bytes) = kept.swap_remove(rng.below(kept.size))
      cut = min(block.size, 1 + rng.below(2 * block.size))
      arena.release(block.part(0, cut))
      if cut < block.size { kept.push((block.part(cut, block.size), bytes[cut..])) }
    }

    expect arena.held == kept.sum(((block, _)) => block.size)
    expect arena.held + arena.unused() == arena.capacity()
  }

  for (block, bytes) in kept {
    expect arena.bytes(block) == bytes
    arena.release(block)
  }

  expect arena.held == 0 and arena.capacity() == arena.fresh.size
}

test "a block that several cores copy keeps every byte" {
  var arena = Arena(), rng = random.new(1)
  body = rng.bytes(4 * copy_share + each(-1, 0, 1, copy_share - 1))
  block = arena.store("head", body)
  expect arena.bytes(block) == concat(["head", body])
}

test "mapping pages ahead harms no block, even after the newest was released" {
  var arena = Arena(), kept = List<Block>()
  bodies = List.filled_by(3, i => List.filled(5_000_000 + i, u8(2 + i)))
  for index in 0..24 {
    arena.release(arena.store("", bodies[0]))
    kept.push(arena.store("", bodies[index % 3]))
  }

  expect arena.chunks.any(chunk => chunk.size > mapping_step)
  for index, block in kept { expect arena.bytes(block) == bodies[index % 3] }
}

type Rewrite = same_size | varied | growing

test "rewriting blocks again and again takes little more memory than they hold" {
  way = each(Rewrite.all)
  var arena = Arena(), rng = random.new(1)
  pixels = rng.bytes(4000)
  var kept = List.filled_by(500, _ => arena.store("", pixels[..1001]))
  for round in 0..20 {
    for edit block in kept {
      arena.release(block)
      size = match way {
        :same_size => 1001
        :varied => rng.between(800, 1200)
        :growing => 1001 + 100 * round
      }

      block = arena.store("", pixels[..size])
    }

    expect arena.capacity() - arena.fresh.size <= arena.held * 3 / 2
  }
}
