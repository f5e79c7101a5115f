// The item that's to be sent.

import ./content { Content }
import ./limits { Loss }

// An optional part may be dropped, at the given loss.
pub type Need = required | optional(Loss)

pub data Part { name: Text, content: Content, need: Need = :required }

// `container` is the name of the one that the item is in now, which the recipient needn't support.
pub data Item { container: Text, parts: List<Part> }

pub fn Item.contents(self) -> List<Content> { @parts.map(part => part.content) }
