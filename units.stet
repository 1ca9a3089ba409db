// Lengths are whole numbers of a unit that the caller chooses, such as a pixel, a 64th of a pixel
// or a terminal's cell.

// No real page comes near this. It's low enough that sums of a few lengths can't overflow, and
// still convert to a float exactly.
pub const max_length = 1_000_000_000_000_000

// A width, a height or a thickness.
pub type Length = Int where 0 <= it <= max_length

// A margin or a position, which may be negative.
pub type Offset = Int where -max_length <= it <= max_length

// A position with a gap or a size added to it.
pub type Reach = Int where -2 * max_length <= it <= 2 * max_length

// A block's position in the document, counting from 0 for the root, with each block before its
// children.
pub type BlockId = Size

// A length or a position came to more than max_length.
pub data TooLarge {}

pub fn to_length(size: Int) -> Length { Length.of(size) else fail TooLarge {} }
pub fn to_offset(position: Int) -> Offset { Offset.of(position) else fail TooLarge {} }
