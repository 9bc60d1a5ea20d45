// What stops and pauses have in common, in signaling processes.
import unix
import ./identity { Identity }

pub type Signal = (Identity, unix.SignalKind)

// How soon the broker looks again while processes are about to act on their signals.
pub const quick_look = 10ms

// Parents go first, so that a script doesn't run on to its next line when its child stops or dies.
pub fn send(kind: unix.SignalKind, processes: [Identity]) -> List<Signal> {
  claim every (process, sent) in result { processes.has(process) and sent == kind }

  processes.sorted_by(each => each.birth()).map(each => (each, kind))
}
