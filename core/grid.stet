// The links of every chunk in an unbounded world, laid out so that a walk can read those of 64
// chunks at once.

import ./bits { is_set, with_bit }
import ./links { Face, Links, pair_count, pair_of }
import ./space { Chunk }

// A strip is 64 chunks along x, and a panel is 16 strips side by side along z.
const strip_length_bits = 6
const panel_width_bits = 4
internal const strip_length = 1 << strip_length_bits
internal const panel_width = 1 << panel_width_bits

// Has a word for each pair of faces, and in it a bit for each chunk, so a chunk takes fifteen bits.
// A bit is set if the pair is *not* connected. That makes zero mean open, like a missing panel.
internal data Strip { blocked: [u64; pair_count] }

internal data Panel { strips: [Strip; panel_width] }

// A panel's position, counted in panels.
internal data PanelKey { x: i32, y: i32, z: i32 }

const open_strip = Strip { blocked: [0; pair_count] }

internal const open_panel = Panel { strips: [open_strip; panel_width] }

// Only a panel that blocks something is kept, so memory follows the chunks that are loaded.
pub type Grid { panels: Map<PanelKey, Box<Panel>> }

// In a new grid, every chunk is open.
pub fn Grid.new() -> Grid {
  claim every chunk: Chunk { result.get(chunk) == Links.open() }

  Grid { panels: Map() }
}

pub fn Grid.get(self, chunk: Chunk) -> Links {
  @panel_at(chunk).strips[place_in_panel(chunk.z)].get(place_in_strip(chunk.x))
}

// The panel that a chunk is in.
fn Grid.panel_at(self, chunk: Chunk) -> read Panel {
  if @panels.get(panel_of(chunk)) is some(panel) { panel } else { open_panel }
}

// The same, unless all of its chunks are open.
internal fn Grid.find_panel(self, chunk: Chunk) -> read Panel? {
  claim every other: Chunk {
    if is_in_same_panel(other, chunk) {
      if result is some(panel) {
        panel.has(other, @get(other))
      } else {
        @get(other) == Links.open()
      }
    }
  }

  panel = try @panels.get(panel_of(chunk))
  panel
}

internal spec fn is_in_same_panel(a: Chunk, b: Chunk) -> Bool {
  Int(a.x).floor_div(strip_length) == Int(b.x).floor_div(strip_length)
    and a.y == b.y
    and Int(a.z).floor_div(panel_width) == Int(b.z).floor_div(panel_width)
}

internal spec fn Panel.has(self, chunk: Chunk, links: Links) -> Bool {
  strip = @strips[place_in_panel(chunk.z)]
  every a: Face {
    every b: Face {
      a == b or links.connects(a, b) == strip.connects(place_in_strip(chunk.x), a, b)
    }
  }
}

pub fn Grid.set(edit self, chunk: Chunk, links: Links) {
  claim @get(chunk) == links
  claim every other: Chunk { other == chunk or @get(other) == (old self).get(other) }

  key = panel_of(chunk)
  if links == Links.open() and not @panels.has(key) { return }

  edit panel = @panels.get_or_insert_by(key, () => Box.of(open_panel))
  panel.strips[place_in_panel(chunk.z)].set(place_in_strip(chunk.x), links)
  if links == Links.open() and panel.strips == open_panel.strips { @panels.swap_remove(key) }
}

internal fn panel_of(chunk: Chunk) -> PanelKey {
  PanelKey { x: chunk.x >> strip_length_bits, y: chunk.y, z: chunk.z >> panel_width_bits }
}

internal type Lane = Int where 0 <= it < strip_length

internal fn place_in_strip(x: Int) -> Lane { x.floor_mod(strip_length) }
internal fn place_in_panel(z: Int) -> Int { z.floor_mod(panel_width) }

// The lanes in which two faces connect.
internal inline fn Strip.joining(self, a: Face, b: Face) -> u64 {
  require a != b
  claim every lane in 0..strip_length { has_bit(result, lane) == @connects(lane, a, b) }

  ~@blocked[pair_of(a, b)]
}

internal spec fn Strip.connects(self, lane: Int, a: Face, b: Face) -> Bool {
  a != b and not has_bit(@blocked[pair_of(a, b)], lane)
}

fn Strip.get(self, lane: Lane) -> Links {
  claim every pair in 0..pair_count { has_bit(result.bits, pair) != has_bit(@blocked[pair], lane) }

  var bits: u64 = 0
  for pair in 0..pair_count {
    bits = with_bit(bits, pair, not is_set(@blocked[pair], lane))
  }

  Links { bits: u16(bits) }
}

fn Strip.set(edit self, lane: Lane, links: Links) {
  claim @get(lane) == links
  claim every other: Lane { other == lane or @get(other) == (old self).get(other) }

  for pair in 0..pair_count {
    invariant every each in 0..pair_count {
      every other: Lane {
        other == lane or has_bit(@blocked[each], other) == has_bit(old @blocked[each], other)
      }
    }

    @blocked[pair] = with_bit(@blocked[pair], lane, not is_set(links.bits, pair))
  }
}

internal proof fn open_panel_is_open() {
  claim every chunk: Chunk { open_panel.has(chunk, Links.open()) }
}
