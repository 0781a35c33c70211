// How many coincidences chance alone can explain.

// A count of rare, unrelated events varies by about the square root of what's expected, and is
// seldom more than three times that above it. Where few are expected this leaves almost no room, so
// a caller that mustn't be swayed by a stray one adds an allowance of its own.
pub fn ceiling(expected: F64) -> F64 { expected + 3.0 * expected.sqrt() }
