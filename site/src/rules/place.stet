// Where a leaf is: its gathering's position, and its own position in that.
pub data Place { gathering: Size, leaf: Size }
