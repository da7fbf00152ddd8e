// Stretches of the text that's being checked.

// The bytes from `start` up to, but not including, `end`.
pub data Span { start: Size, end: Size }
