// Names one process for as long as the machine stays up, even after its pid has been reused.

// Linux's own limit on a pid.
pub type Pid = Int where 1 <= it <= 1 << 22

// Hundredths of a second since the machine's boot. Processor time has the same unit, but can be
// more.
pub type Ticks = Int where 0 <= it < 1 << 37

pub data Identity { pid: Pid, started: Ticks }

// Sorting by this puts the oldest first, and so a parent before its children.
pub fn Identity.birth(self) -> (Int, Int) { (@started, @pid) }

// A keeper stamps its command with a *mark*, which is its own identity as one number. Every
// descendant inherits the mark, so an orphan still shows whose it is once its ancestry is gone.
//
// The mark is carried twice. A variable is lost to `env -i`, so it's also the soft limit on file
// size, where at over two exabytes it restricts nothing.
pub const mark_variable = "SLOTS_BRANCH"
pub const lowest_mark = 1 << 61
const pid_range = 1 << 23

pub fn Identity.mark(self) -> Int {
  claim Identity.from_mark(result) == self

  lowest_mark + @started * pid_range + @pid
}

pub fn Identity.from_mark(mark: Int) -> Identity? {
  if mark < lowest_mark { return none }
  packed = mark - lowest_mark
  Identity { pid: try Pid.of(packed % pid_range), started: try Ticks.of(packed / pid_range) }
}
