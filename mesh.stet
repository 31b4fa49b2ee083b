// The words for a mesh's parts, which all of the mesher's modules share.
//
// A *site* is a distinct position that's being meshed. Tiles and the shared rounds each number
// their sites in an order of their own. A site's *source* is its index in the list that it was
// taken from.

// A sounding's place in a list of them. In a finished mesh, that's the caller's list.
pub type Index = u32

pub type Triangle = [Index; 3]  // Its corners run counterclockwise.

// The sounding at `index` has the same position as the one at `first`, which is the earliest there.
pub data Duplicate { index: Index, first: Index }

pub type Slot = u32  // A triangle's place in a list of them.

// Four times a triangle's slot, plus a side. Side k runs from corner k to the next corner.
pub type Edge = u32

pub fn slot_of(edge: Edge) -> Slot { edge >> 2 }
pub fn side_of(edge: Edge) -> Int { Int(edge & 3) }
pub fn edge_at(slot: Slot, side: u32) -> Edge { 4 * slot + side }
