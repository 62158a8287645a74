// Operations on a row of bits. The claim of each spread gives a bit in terms of the one before it,
// which leaves just one possible answer.

internal inline fn is_set(word: u64, at: Int) -> Bool {
  require 0 <= at < 64
  claim result == has_bit(word, at)

  ((word >> at) & 1) == 1
}

internal inline fn with_bit(word: u64, at: Int, value: Bool) -> u64 {
  require 0 <= at < 64
  claim every k in 0..64 {
    has_bit(result, k) == if k == at { value } else { has_bit(word, k) }
  }

  (word & ~(u64(1) << at)) | (u64(Int(value)) << at)
}

// Spreads the seeds toward the high end, for as far as each next bit is open.
internal inline fn spread_up(seeds: u64, open: u64) -> u64 {
  claim result == seeds | (open & (result <<% 1))

  // In this sum a seed starts a carry, and an open bit passes one on.
  either = seeds | open
  carries = (either +% seeds) ^ either ^ seeds
  seeds | (open & carries)
}

// Spreads the seeds toward the low end, for as far as each next bit is open. A narrower row takes
// fewer rounds.
internal inline fn spread_down(seeds: u64, open: u64, width: Int = 64) -> u64 {
  claim if width >= 64 or (width >= 0 and (seeds >> width) == 0) {
    result == seeds | (open & (result >> 1))
  }

  // Each round doubles the distance that the bits have spread. Bit k of open_4 says that the four
  // bits from k up are all open, and so on.
  open_2 = open & (open >> 1)
  open_4 = open_2 & (open_2 >> 2)
  open_8 = open_4 & (open_4 >> 4)
  open_16 = open_8 & (open_8 >> 8)
  open_32 = open_16 & (open_16 >> 16)

  var reached = seeds
  reached |= open & (reached >> 1)
  reached |= open_2 & (reached >> 2)
  reached |= open_4 & (reached >> 4)
  reached |= open_8 & (reached >> 8)
  if width > 16 { reached |= open_16 & (reached >> 16) }
  if width > 32 { reached |= open_32 & (reached >> 32) }
  reached
}

// The bits from one up, which may be past either end of the word.
internal inline fn lanes_from(first: Int) -> u64 {
  claim every k in 0..64 { has_bit(result, k) == (k >= first) }

  if first >= 64 { 0 } else { u64.max_value() <<% (max(first, 0) & 63) }
}
