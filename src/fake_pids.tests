// The pids and identities of made-up processes.
//
// The keeper of branch 1 is process 101, and so on. Where a command is started for each branch,
// that of branch 1 is 501, and a test's other processes are numbered from 1000.
import ./identity { Identity, Pid }
import ./ledger { Id }

pub fn keeper_pid(id: Id) -> Int { 100 + id }
pub fn command_pid(id: Id) -> Int { 500 + id }

// A process with a higher pid started later.
pub fn identity_of(pid: Int) -> Identity { Identity { pid: Pid(pid), started: pid + 900 } }

pub fn keeper_of(id: Id) -> Identity { identity_of(keeper_pid(id)) }
