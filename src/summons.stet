// Leaving a shell would hang up what a stop has suspended. So the job's client is first *summoned*
// to start an anchor.
import ./anchor
import ./branches { Tree }
import ./census { Census }
import ./identity { Identity }
import ./ledger { Id }
import ./procfs
import ./signaling { Signal, send }

// A client from an earlier release never answers.
const time_to_anchor = 5s

pub type Summons =
  | unsent
  | awaited(keepers: List<Identity>, sent_at: MonotonicTime)
  | over  // Each keeper has answered or died, or the time is up.

fn awaiting(take keepers: List<Identity>, sent_at: MonotonicTime) -> Summons {
  if keepers.is_empty() { :over } else { :awaited(keepers, sent_at) }
}

// Summons the keepers that have to anchor `groups` for a victim. One that's suspended couldn't
// answer.
pub fn Summons.issue(
  edit self,
  tree: Tree,
  census: Census,
  victim: Id,
  groups: Set<Int>,
  now: MonotonicTime,
) -> List<Signal> {
  claim if succeeds {
    self is not :unsent and every (process, signal) in result {
      signal == anchor.summons and is_keeper(tree, process)
    }
  }

  var owners = List<Identity>()
  for id, branch in tree.branches {
    if not branch.is_within(victim) and not tree.branches[victim].is_within(id) { continue }
    keeper = census.keepers.get(id) else continue
    if groups.has(keeper.group) and not keeper.is_suspended() and anchor.is_owner(keeper) {
      owners.push(branch.request.keeper)
    }
  }

  self = awaiting(owners, now)
  send(anchor.summons, owners)
}

pub spec fn is_keeper(tree: Tree, process: Identity) -> Bool {
  any _, branch in tree.branches { branch.request.keeper == process }
}

// `anchored` has the pids of the keepers that have just answered.
pub fn Summons.note_answers(edit self, anchored: [Int], now: MonotonicTime) {
  :awaited(keepers, sent_at) = self else return
  has_time = now - sent_at < time_to_anchor
  left = keepers.filter(each => has_time and not anchored.has(each.pid) and procfs.is_present(each))
  self = awaiting(left, sent_at)
}
