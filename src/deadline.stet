// When a request gives up waiting.

// Microseconds on Linux's monotonic clock. Every process reads the same one until the next boot, so
// a keeper and any later broker agree on when a deadline has passed.
pub type Instant = Int where 0 <= it <= 1 << 54

pub fn now() -> Instant { Clock.monotonic_micros() }

pub type Seconds = Int where 1 <= it <= 86_400

pub fn after(wait: Seconds) -> Instant { now() + (1s * wait).micros() }

// Returns 0s once the deadline has passed.
pub fn time_until(deadline: Instant?) -> Duration {
  time = deadline else return forever
  1us * max(time - now(), 0)
}
