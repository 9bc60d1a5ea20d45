// Names one process for as long as the machine stays up, even after its pid has been reused.

// Linux's own limit on a pid.
pub type Pid = Int where 1 <= it <= 1 << 22

// Hundredths of a second, which is the unit of the times in /proc.
pub type Ticks = Int where 0 <= it < 1 << 37

// `started` counts from the machine's boot.
pub data Identity { pid: Pid, started: Ticks }
