// The broker's state, and one round of its work. Every decision starts from a fresh look at /proc,
// so nothing depends on what a client says about itself, or on a message that might not come.
import ./activity { Activity, Observer }
import ./branches { Request, Tree }
import ./census { Census }
import ./fairness { Turns }
import ./ledger { Id }
import ./procfs { Snapshot }
import ./protocol { Message, Reply }

// `caller` is a pid that came from the kernel.
pub data Call { caller: Int, message: Message }

// What a caller is waiting to hear.
pub type Ticket = ready(Reply) | grant_of(Id)

pub type Broker {
  pub readonly tree: Tree,
  turns: Turns = Turns.new(),
  observer: Observer = Observer.new(),
  activities: Map<Id, Activity> = Map(),
}

pub fn Broker.new(take tree: Tree) -> Broker { Broker { tree } }

// Takes in `calls`, recovers slots and grants what's due. Returns a ticket for each call.
pub fn Broker.run_round(edit self, calls: [Call]) -> List<Ticket> {
  snapshot = census.survey(@tree)
  before = Census.of(@tree, snapshot)
  if before.is_complete { @recover(before, calls) }

  var tickets = List<Ticket>()
  for call in calls { tickets.push(@receive(call, snapshot, before)) }

  // This finds the new keepers. One that has just finished is now an ordinary process of its parent
  // branch, which therefore isn't taken for blocked in the moment before it wakes.
  traced = Census.of(@tree, snapshot)
  @activities = @observer.observe(@tree, traced)
  idle = @idle()
  @tree.settle_loans(idle)
  _ = @turns.grant_due(edit @tree, idle)
  tickets
}

// A keeper that says it has finished counts as gone. Its slots still wait for its processes.
fn Broker.recover(edit self, traced: Census, calls: [Call]) {
  var presence = traced.presence()
  for call in calls {
    if call.message is :finish and traced.branch_kept_by(call.caller) is some(id) {
      _ = presence.with_keeper.swap_remove(id)
    }
  }

  @tree.recover(presence)
}

fn Broker.idle(self) -> Set<Id> {
  Set.of(@activities.keys().filter(id => @activities[id] is not :working))
}

fn Broker.receive(edit self, call: Call, snapshot: Snapshot, traced: Census) -> Ticket {
  caller = snapshot.processes.get(call.caller) else return refusal("your process can't be seen")
  match call.message {
    :start(request) | :run(request) => {
      // This catches a pid that was reused after the call, and a client in another namespace.
      if request.keeper != caller.identity { return refusal("you aren't the process that you say") }
      if @tree.by_keeper.get(caller.identity) is some(id) { return :grant_of(id) }

      parent = traced.branch_of(call.caller)
      if parent is none and call.message is :run(_) {
        return refusal("this process isn't part of a job. Begin one with `slots start`")
      }

      @admit(parent, request)
    }
    :finish => :ready(:finished)
  }
}

fn Broker.admit(edit self, parent: Id?, request: Request) -> Ticket {
  capacity = @tree.ledger.capacity
  if request.size > capacity {
    return refusal("{request.size} slots were asked for, of {capacity}")
  }

  :grant_of(@tree.admit(parent, request))
}

fn refusal(reason: Str) -> Ticket { :ready(:refused(reason)) }

// Returns none while the caller has to go on waiting.
pub fn Broker.reply_to(self, ticket: Ticket) -> Reply? {
  match ticket {
    :ready(reply) => reply
    :grant_of(id) => match @tree.branches.get(id)?.phase else :ended {
      :waiting => none
      :running => :granted
      :ended => :refused("this request has ended")
    }
  }
}
