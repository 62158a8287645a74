// Tells a block game which chunks can't be seen through solid ground.

pub module

import ./core/cells
import ./core/links
import ./core/space

pub type Cells<n> = cells.Cells<n>
pub type Chunk = space.Chunk
pub type Face = links.Face
pub type Links = links.Links
pub type Region = space.Region
