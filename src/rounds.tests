// Runs a broker's rounds, for the tests that check just which signals it sends.
import tasks
import unix
import ./broker { Broker, Call }
import ./signaling { Signal }

pub type Sent = List<(Int, unix.SignalKind)>

pub fn by_pid(signals: [Signal]) -> Sent {
  signals.map(((process, signal)) => (Int(process.pid), signal))
}

// Waits, and then runs a round in which the keepers in `answers` say that they've started anchors.
pub fn signals_after(edit broker: Broker, time: Duration, answers: [Int] = []) -> Sent {
  _ = tasks.sleep(time)
  by_pid(broker.run_round(answers.map(caller => Call { caller, message: :anchored })).signals)
}
