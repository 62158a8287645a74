// Tells a block game which chunks can't be seen through solid ground.

pub module

import ./core/cells
import ./core/links

pub type Cells<n> = cells.Cells<n>
pub type Face = links.Face
pub type Links = links.Links
