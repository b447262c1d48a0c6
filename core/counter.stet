// Counts that only grow: flushes, jumps and segments.

// It takes 2^56 of these to overflow, which the claims about panics allow by naming this function.
pub fn one_more(count: Size) -> Size { count + 1 }
