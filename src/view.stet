// Draws the tree: who holds what, and why the others wait.
import unicode
import ./activity { Activity }
import ./branches { Branch, Tree }
import ./census { Census }
import ./deadline { Instant }
import ./fairness { Verdict }
import ./ledger { Id }
import ./pipelines { Peers }
import ./wording { numbers, seconds, slots }

pub data Scene {
  tree: read Tree,
  census: read Census,
  activities: read Map<Id, Activity>,
  peers: read Peers,
  verdicts: Map<Id, Verdict>,
  now: Instant,
}

pub fn Scene.text(self) -> Text {
  ledger = @tree.ledger
  requests = @tree.branches.count((_, branch) => is_request(branch))
  paused = @tree.paused().count(id => @tree.branches[id].stopped_with is none)
  var text = "{slots(ledger.capacity)}: {ledger.held()} held, {ledger.free} free. "
    + "{requests.with_noun("request", "requests")} waiting."
  if paused > 0 {
    text.add(" {paused.with_noun("branch", "branches")} paused.")
  }

  text.add("\n")
  if not @tree.branches.is_empty() { text.add("\n{unicode.format_table(@rows(), [])}") }
  if not @tree.stops.is_empty() { text.add("\nThe latest in stops.log:\n") }
  for stop in @tree.stops { text.add("{stop.report.cut('\n').0}\n") }
  text
}

fn is_request(branch: Branch) -> Bool {
  branch.phase is :waiting and branch.stopped_with is none and not branch.has_given_up
}

// The whole seconds until a request gives up, rounded up.
fn Scene.seconds_left(self, branch: Branch) -> Int? {
  if not is_request(branch) { return none }
  ((try branch.deadline()) - @now).ceil_div(1s.micros())
}

// A branch, and how many of its siblings wait in just the same way.
data Line { id: Id, repeats: Size = 0 }

type Likeness = (Id?, Int, Verdict?, Int?)

fn Scene.lines(self) -> List<Line> {
  var lines = List<Line>(), first_alike = Map<Likeness, Size>()
  for id in @tree.branches.keys().sorted_by(id => @tree.branches[id].path()) {
    branch = @tree.branches[id]
    if is_request(branch) {
      likeness: Likeness =
        (branch.parent(), branch.request.size, @verdicts.get(id), @seconds_left(branch))
      at = first_alike.get_or_insert(likeness, lines.size)
      if at < lines.size {
        lines[at].repeats += 1
        continue
      }
    }

    lines.push(Line { id })
  }

  lines
}

fn Scene.rows(self) -> List<List<Text>> {
  lines = @lines()
  last_child = Map.of(lines, line => (@tree.branches[line.id].parent(), line.id))
  work = @census.work(@tree)
  var shares = Map<Id, Int>()
  for id, branch in @tree.branches {
    shares.get_or_insert(branch.job(), 0) += @tree.ledger.kept(id)
  }

  var rows: List<List<Text>> = [["BRANCH", "JOB", "HOLDS", "LENT", "WORK", "STATE"]]
  for line in lines {
    branch = @tree.branches[line.id]
    account = @tree.ledger.accounts.get(line.id)
    nothing = if branch.phase is :paused { "0" } else { "" }
    repeats = if line.repeats > 0 { " and {line.repeats} more" } else { "" }
    time_left = @seconds_left(branch).map(left => "; gives up in {left} s") else ""
    rows.push([
      @twigs(branch, last_child) + wording.title(branch) + repeats,
      shares.get(line.id).map(count => "{count}") else "",
      account.map(held => "{held.kept}") else nothing,
      account.map(held => "{held.lent()}") else nothing,
      if branch.phase is :waiting { "" } else { seconds(work[line.id]) },
      @state(branch) + time_left,
    ])
  }

  rows
}

fn Scene.twigs(self, branch: Branch, last_child: Map<Id?, Id>) -> Text {
  var twigs = ""
  for id in branch.path()[1..] {
    is_last = last_child[@tree.branches[id].parent()] == id
    twigs.add(twig(id == branch.id, is_last))
  }

  twigs
}

table twig(is_own: Bool, is_last: Bool) -> Str {
  true  | true  => "└ "
  true  | false => "├ "
  false | true  => "  "
  false | false => "│ "
}

fn Scene.state(self, branch: Branch) -> Text {
  if branch.stopped_with is some(victim) { return "stopping, as #{victim} was deadlocked" }
  if branch.has_given_up { return "gave up waiting" }
  if @state_in_pause(branch) is some(state) { return state }
  if @verdicts.get(branch.id) is some(verdict) { return @reason_to_wait(branch, verdict) }
  if branch.phase is :ended { return "ended" }

  shortage = @tree.shortage(branch.id)
  doing = match @activities.get(branch.id) {
    none => "running"
    some(:working) if shortage > 0 => "running, and short of {slots(shortage)}"
    some(:working) => "running, so not lending"
    some(:resting) => "idle, but may wake by itself"
    some(:blocked) => @reason_for_block(branch)
  }

  if @census.keepers.has(branch.id) { return doing }
  orphans = @census.members_of(branch.id).map(process => process.identity.pid).sorted()
  if orphans.is_empty() {
    return "its client died, and the machine is too busy to rule out orphans"
  }

  "{doing}; its client died and left pid {orphans.map(pid => "{pid}").join(", ")}"
}

fn Scene.state_in_pause(self, branch: Branch) -> Text? {
  if branch.pausing.own is some(pause) {
    if branch.is_suspending() { return "being paused for #{pause.request}" }
    return "paused for #{pause.request}; {@reason_in_pause(branch)}"
  }

  if not branch.pausing.is_dormant { return none }
  match branch.phase {
    :waiting => @reason_in_pause(branch)
    :running => "being paused"
    :paused => "paused"
    :ended => none
  }
}

fn Scene.reason_in_pause(self, branch: Branch) -> Text {
  if @verdicts.get(branch.id) is some(verdict) { return @reason_to_wait(branch, verdict) }
  above = branch.ancestors.filter(id => @tree.branches[id].pausing.own is not none)
  "wants {branch.size()}, once {numbers(above)} can go on"
}

fn Scene.reason_for_block(self, branch: Branch) -> Text {
  peers = @peers.get(branch.id) else []
  if peers.all(peer => @tree.branches[peer].is_within(branch.id)) {
    return "blocked on its children"
  }

  "blocked on a pipe, waiting for {numbers(peers)}"
}

fn Scene.reason_to_wait(self, branch: Branch, verdict: Verdict) -> Text {
  wants = "wants {branch.size()}"
  match verdict {
    :go => wants
    :behind(owner) => "{wants}, but #{owner} is first in line"
    :too_few(available) =>
      "{wants}, can get {available}; held by {numbers(@holders_against(branch))}"
  }
}

// The branches that have slots which `wait` can't borrow.
fn Scene.holders_against(self, wait: Branch) -> List<Id> {
  lenders = wait.lenders(activity.idle(@activities))
  @tree.ledger.accounts.keys()
    .filter(id => @tree.ledger.kept(id) > 0 and not lenders.has(id))
    .sorted()
}
