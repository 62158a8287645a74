// Why the row flood's queue loses no row, and why it empties.

part of row_flood

spec fn are_empty(rows: [u64]) -> Bool {
  every row in rows { row == 0 }
}

spec fn queued(queue: [u16], place: Int) -> Int {
  opaque

  claim result >= 0

  if queue.size > 0 and place >= 0 { queue[place % queue.size] } else { 0 }
}

// The places from head to tail have each row that has seeds, once.
spec fn is_queue(seeds: [u64], queue: [u16], head: Int, tail: Int) -> Bool {
  opaque

  head >= 0
    and queue.size == seeds.size
    and tail - head == seeds.count(row => row != 0)
    and (every place in head..tail {
      queued(queue, place) < seeds.size and seeds[queued(queue, place)] != 0
    })
    and (every place in head..tail {
      every other in head..place { queued(queue, place) != queued(queue, other) }
    })
}

proof fn queue_starts_empty(seeds: [u64], queue: [u16]) {
  require are_empty(seeds), queue.size == seeds.size, seeds.size > 0
  claim is_queue(seeds, queue, 0, 0) and seeds.has(0)
}

proof fn queue_ends_empty(seeds: [u64], queue: [u16], head: Int) {
  require is_queue(seeds, queue, head, head)
  claim are_empty(seeds)
}

proof fn queue_pops(before: [u64], seeds: [u64], queue: [u16], head: Int, tail: Int) {
  require is_queue(before, queue, head, tail), head < tail, queued(queue, head) < before.size
  require seeds == before.with_item_at(queued(queue, head), 0)
  claim is_queue(seeds, queue, head + 1, tail)
}

proof fn queue_pushes(
  old_seeds: [u64],
  old_queue: [u16],
  head: Int,
  old_tail: Int,
  row: Int,
  seeds: [u64],
  queue: [u16],
  tail: Int,
) {
  require is_queue(old_seeds, old_queue, head, old_tail),
    old_seeds.has(0),
    0 <= row < min(old_seeds.size, 0x10000)
  require old_queue.size == old_seeds.size, old_tail >= 0
  require queue == old_queue.with_item_at(old_tail % old_queue.size, u16(row))
  require seeds.size == old_seeds.size, seeds == old_seeds.with_item_at(row, seeds[row])
  require old_seeds[row] == 0 or seeds[row] != 0
  require tail == old_tail + Int(old_seeds[row] == 0 and seeds[row] != 0)
  claim is_queue(seeds, queue, head, tail)

  prove head >= 0 and head <= old_tail < head + queue.size
}

spec fn cell_count(row: u64) -> Int {
  opaque

  claim 0 <= result <= 64

  range_list(0, 64).count(x => has_bit(row, x))
}

// This falls whenever a row is queued.
spec fn dry_count(dry: [u64]) -> Int {
  opaque

  claim 0 <= result <= 64 * dry.size

  dry.sum(row => cell_count(row))
}

proof fn drying_counts(dry: [u64], row: Int, cells: u64) {
  require 0 <= row < dry.size
  claim dry_count(dry.with_item_at(row, dry[row] & ~cells)) + Int((dry[row] & cells) != 0)
    <= dry_count(dry)

  fewer_cells(dry[row], cells)
}

proof fn fewer_cells(row: u64, cells: u64) {
  claim cell_count(row & ~cells) + Int((row & cells) != 0) <= cell_count(row)

  if (row & cells) != 0 {
    first = (row & cells).trailing_zeros()
    prove range_list(0, 64)[first] == first
  }
}
