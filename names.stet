// Where names start and end in a block of text.

// A letter or a digit can't end names, since it could be taken for part of a piece.
pub type Terminator = u8 where not it.is_letter() and not it.is_digit()
