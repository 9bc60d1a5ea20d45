// Tells which branches are *delicate*, in that a pause would do more to them than delay them.
import ./branches { Tree }
import ./census { Census }
import ./identity { Identity }
import ./ledger { Id }
import ./procfs { Belongings, ProcessStat }

// Those of `ids` that aren't delicate, and have nothing below them that is.
pub fn sturdy_among(tree: Tree, census: Census, ids: [Id]) -> List<Id> {
  claim if succeeds {
    every id in result { ids.has(id) }
  }

  wanted = Set.of(ids)
  var unfit = Set<Id>()
  for id, branch in tree.branches {
    tops = branch.path().filter(top => wanted.has(top))
    if not tops.is_empty() and census.processes_of(id).any(would_notice) { unfit.extend(tops) }
  }

  ids.filter(id => not unfit.has(id))
}

// The processes within `tops` that even SIGCONT would harm.
pub fn debugged_within(tree: Tree, census: Census, tops: [Id]) -> Set<Identity> {
  ids = tree.branches.keys().filter(id => tops.any(top => tree.branches[id].is_within(top)))
  Set.of(ids.flat_map(id => census.processes_of(id)).filter(is_debugged).map(each => each.identity))
}

fn would_notice(process: ProcessStat) -> Bool {
  is_debugged(process) or is_like_script(procfs.belongings(process.identity.pid))
}

// Once it's continued, `script` reads that its child was stopped, and stops itself to match.
// Continuing it again wouldn't do, since that old news can hide the news of its child's exit.
fn is_like_script(open: Belongings) -> Bool { open.has_terminal and open.reads_sigchld }

// A tracer hears of every signal, and `gdb -batch` ends the run at the first. strace passes them
// on.
fn is_debugged(process: ProcessStat) -> Bool {
  tracer = procfs.tracer_of(process.identity.pid) else return false
  procfs.stat(tracer)?.name != "strace"
}
