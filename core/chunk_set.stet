// A set of chunks, as a bit for each chunk of the panels that have any. Chunks that are near each
// other share an entry, so it stays in the cache where a `Set<Chunk>` wouldn't.

import ./bits { is_set, with_bit }
import ./grid { PanelKey, panel_of, panel_width, place_in_panel, place_in_strip }
import ./space { Chunk }

const no_chunks = [u64(0); panel_width]

pub type ChunkSet { panels: Map<PanelKey, [u64; panel_width]> }

pub fn ChunkSet.new() -> ChunkSet {
  claim every chunk: Chunk { not result.has(chunk) }

  ChunkSet { panels: Map() }
}

pub fn ChunkSet.has(self, chunk: Chunk) -> Bool {
  strips = @panels.get(panel_of(chunk)) else return false
  is_set(strips[place_in_panel(chunk.z)], place_in_strip(chunk.x))
}

pub fn ChunkSet.add(edit self, chunk: Chunk) {
  claim every each: Chunk { @has(each) == (each == chunk or (old self).has(each)) }

  edit strip = @panels.get_or_insert(panel_of(chunk), no_chunks)[place_in_panel(chunk.z)]
  strip = with_bit(strip, place_in_strip(chunk.x), true)
}

pub fn ChunkSet.remove(edit self, chunk: Chunk) {
  claim every each: Chunk { @has(each) == (each != chunk and (old self).has(each)) }

  (key, place, lane) = (panel_of(chunk), place_in_panel(chunk.z), place_in_strip(chunk.x))
  edit strips = @panels.get(key) else return
  if not is_set(strips[place], lane) { return }
  strips[place] = with_bit(strips[place], lane, false)
  if strips == no_chunks { @panels.swap_remove(key) }
}
