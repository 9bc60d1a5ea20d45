// When a request gives up waiting.

// Microseconds on Linux's monotonic clock. Every process reads the same one until the next boot, so
// a keeper and any later broker agree on when a deadline has passed.
pub type Instant = Int where 0 <= it <= 1 << 54

pub fn now() -> Instant { Clock.monotonic_micros() }
