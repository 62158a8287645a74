// The links of every chunk in an unbounded world, laid out so that a walk can read those of 64
// chunks at once.

import ./links { Links, pair_count }
import ./space { Chunk }

// A strip is 64 chunks along x, and a panel is 16 strips side by side along z.
internal const strip_length = 64
internal const panel_width = 16

// Has a word for each pair of faces, and in it a bit for each chunk, so a chunk takes fifteen bits.
// A bit is set if the pair is *not* connected. That makes zero mean open, like a missing panel.
internal data Strip { blocked: [u64; pair_count] }

internal data Panel { strips: [Strip; panel_width] }

// A panel's position, counted in panels.
data PanelKey { x: i32, y: i32, z: i32 }

const open_strip = Strip { blocked: [0; pair_count] }

const open_panel = Panel { strips: [open_strip; panel_width] }

// Only a panel that blocks something is kept, so memory follows the chunks that are loaded.
pub type Grid { panels: Map<PanelKey, Box<Panel>> }

// In a new grid, every chunk is open.
pub fn Grid.new() -> Grid { Grid { panels: Map() } }

pub fn Grid.get(self, chunk: Chunk) -> Links {
  @panel_at(chunk).strips[place_in_panel(chunk.z)].get(place_in_strip(chunk.x))
}

// The panel that a chunk is in.
internal fn Grid.panel_at(self, chunk: Chunk) -> read Panel {
  if @panels.get(panel_of(chunk)) is some(panel) { panel } else { open_panel }
}

pub fn Grid.set(edit self, chunk: Chunk, links: Links) {
  key = panel_of(chunk)
  if links == Links.open() and not @panels.has(key) { return }

  edit panel = @panels.get_or_insert_by(key, () => Box.of(open_panel))
  panel.strips[place_in_panel(chunk.z)].set(place_in_strip(chunk.x), links)
  if links == Links.open() and panel.strips == open_panel.strips { @panels.swap_remove(key) }
}

fn panel_of(chunk: Chunk) -> PanelKey { PanelKey { x: chunk.x >> 6, y: chunk.y, z: chunk.z >> 4 } }

internal type Lane = Int where 0 <= it < strip_length

internal fn place_in_strip(x: Int) -> Lane { x.floor_mod(strip_length) }
internal fn place_in_panel(z: Int) -> Int { z.floor_mod(panel_width) }

fn Strip.get(self, lane: Lane) -> Links {
  var bits: u16 = 0
  for pair in 0..pair_count { bits |= u16((~@blocked[pair] >> lane) & 1) << pair }
  Links { bits }
}

fn Strip.set(edit self, lane: Lane, links: Links) {
  for pair in 0..pair_count {
    is_blocked = u64((~links.bits >> pair) & 1)
    @blocked[pair] = (@blocked[pair] & ~(u64(1) << lane)) | (is_blocked << lane)
  }
}
