// Jobs that go on asking for slots, played against the real scheduler for hundreds of rounds.
// There's no /proc here, so each job tells the scheduler what the kernel would have shown.
import ./activity { Effort }
import ./branches { Presence, Tree }
import ./fairness { Turns }
import ./helpers { ask, held_by, parents_in }
import ./ledger { Count, Id }

// What a branch's command does once it's granted.
pub type Script =
  | solve(Work)           // works, and then ends, along with any requests that it has made
  | launch(Orders)        // makes its requests at once, and ends when they all have
  | stream(Size, Orders)  // makes its requests over and over, and keeps this many waiting
  | series(Orders)        // makes its requests over and over, each when the last has ended
  | stay(Effort)          // never ends, and leaves its requests to the test

pub data Work { rounds: Int, is_quiet: Bool = false, extras: Orders = [] }
pub data Order { size: Count, script: Script }
pub type Orders = List<Order>

pub fn solver(size: Count, rounds: Int) -> Order { Order { size, script: :solve(Work { rounds }) } }

// Puts an order below some parents that hold one slot each, and only wait.
pub fn wrapped(order: Order, levels: Int) -> Order {
  if levels == 0 { return order }
  Order { size: 1, script: :launch([wrapped(order, levels - 1)]) }
}

data Command { script: Script, age: Int = 0, asked: Int = 0 }

pub type World {
  pub readonly tree: Tree,
  turns: Turns = Turns.new(),
  commands: Map<Id, Command> = Map(),
}

pub fn World.new(capacity: Count) -> World { World { tree: Tree.new(capacity) } }

pub fn World.ask(edit self, parent: Id?, order: Order) -> Id {
  id = ask(edit @tree, parent, order.size)
  @commands[id] = Command { script: order.script }
  id
}

// Has a running command go on to something else.
pub fn World.switch(edit self, id: Id, script: Script) { @commands[id].script = script }

// Has each command take a step, and then runs the broker's round. Returns what was granted.
pub fn World.run_round(edit self) -> List<Id> {
  var ended = List<Id>()
  for id in @tree.ledger.accounts.keys() {
    if @step(id) { ended.push(id) }
  }

  if not ended.is_empty() { @end(ended) }

  parents = parents_in(@tree)
  efforts = Map.of(parents.keys(), id => (id, @effort(id)))
  idle = parents.filter(id => efforts[id] is not :computing)
  @tree.settle_loans(idle)
  @turns.grant_due(edit @tree, idle, efforts)
}

// Runs rounds until a request is granted, and returns whether that took at most `limit`.
pub fn World.is_granted_within(edit self, request: Id, limit: Int) -> Bool {
  for _ in 0..limit {
    if @run_round().has(request) { return true }
  }

  false
}

// Returns whether the command has ended.
fn World.step(edit self, id: Id) -> Bool {
  Command { script, age, asked } = copy @commands[id]
  @commands[id].age += 1
  match script {
    :solve(work) => {
      if age == 0 { @ask_all(id, work.extras) }
      age >= work.rounds
    }
    :launch(orders) => {
      if age == 0 { @ask_all(id, orders) }
      not @tree.branches.any((_, branch) => branch.parent() == id)
    }
    :stream(queue, orders) => {
      waiting = @tree.branches.count((_, branch) => branch.parent() == id and branch.wants_slots())
      for turn in 0..queue - waiting { _ = @ask(id, orders[(asked + turn) % orders.size]) }
      @commands[id].asked += queue - waiting
      false
    }
    :series(orders) => {
      if @tree.branches.any((_, branch) => branch.parent() == id) { return false }
      _ = @ask(id, orders[asked % orders.size])
      @commands[id].asked += 1
      false
    }
    :stay(_) => false
  }
}

fn World.ask_all(edit self, parent: Id, orders: Orders) {
  for order in orders { _ = @ask(parent, order) }
}

// Ends some branches, and all that's below them.
pub fn World.end(edit self, ids: [Id]) {
  var presence = Presence { with_keeper: Set(), with_processes: Set() }
  for id, branch in @tree.branches {
    if ids.any(gone => branch.is_within(gone)) { continue }
    presence.with_keeper.add(id)
    if branch.phase is :running { presence.with_processes.add(id) }
  }

  @tree.recover(presence)
  @commands.retain((id, _) => @tree.branches.has(id))
}

// It takes two looks to see that a parent isn't computing.
fn World.effort(self, id: Id) -> Effort {
  command = @commands[id]
  if command.age < 2 { return :computing }
  match command.script {
    :solve(work) => if work.is_quiet { :quiet } else { :computing }
    :stay(effort) => effort
    :launch(_) | :stream(_, _) | :series(_) => :waiting
  }
}

pub fn World.held_by(self, job: Id) -> Int { held_by(@tree, job) }

pub fn World.is_asking(self, job: Id) -> Bool {
  @tree.branches.any((_, each) => each.job() == job and each.wants_slots())
}
