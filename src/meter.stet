// Tells whether a parent that wakes now and then uses so little processor time that it can lend.
import ./ledger { Id }

// It can if it used at most a fifth of a processor in this long.
const period = 200ms

// The ticks that a branch's own processes have used so far, and its children whose keepers are
// alive.
pub data Reading { living: Int, finished: Int, children: Set<Id> }

pub type Meter {
  pub readonly is_frugal: Bool = false,
  began_at: MonotonicTime,
  first: Reading,
  children_seen: Set<Id>,  // in this period
  was_busy: Bool = false,  // for certain, in the last one
}

pub fn Meter.new(reading: Reading, now: MonotonicTime) -> Meter {
  Meter { began_at: now, first: reading, children_seen: reading.children }
}

pub fn Meter.update(edit self, reading: Reading, now: MonotonicTime) {
  @children_seen.add_all(reading.children)
  if now - @began_at < period { return }

  allowed = (now - @began_at) / 5
  living = 10ms * (reading.living - @first.living)
  is_busy = living + 10ms * (reading.finished - @first.finished) > allowed

  // When a child branch ends, all its time passes to the parent, and can't be told from that of the
  // parent's own finished processes. So those are then judged by the period before.
  is_certain = reading.children.has_all(@children_seen)
  is_frugal = not is_busy or (not is_certain and living <= allowed and not @was_busy)
  self = Meter { ..Meter.new(reading, now), is_frugal, was_busy: is_busy and is_certain }
}
