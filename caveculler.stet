// Tells a block game which chunks can't be seen through solid ground.

pub module

import ./core/links

pub type Face = links.Face
pub type Links = links.Links
