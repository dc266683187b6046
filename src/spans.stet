// Stretches of an interview, counted in characters from 0.

// The most bytes that an interview can have, and so also the most characters.
pub const max_interview_size = 1 << 20

pub type Position = Int where 0 <= it <= max_interview_size

// It includes `start` but not `end`, and is never empty.
pub data Span { start: Position, end: Position } where start < end
