// A machine on which strangers' processes come and go faster than /proc can be read.
import io
import system { FakeDisk }
import tasks
import ./branches { Tree }
import ./broker { Broker, Call }
import ./fake_pids { keeper_pid }
import ./fake_proc { Fake, spawn }
import ./helpers { ask, hold }

with Fs, Disk, FileInfo, FileControl = FakeDisk.new()

// Each listing of /proc has a new process in it, which is gone by the time that it's read.
type Churn { last_pid: Int = 1000 }

Churn is Fs {
  fn list(edit self, at: system.At) -> Fs.list {
    listing = Fs.list(at)
    if at is :path(path) and "{path.display()}" == "/proc" and listing is :ok(names) {
      @last_pid += 1
      return :ok(names + ["{@last_pid}"])
    }

    listing
  }

  forward begin, read, write, list_with_stat, stat_path, prefetch
  forward mkdir, mkdir_above, rename, remove
}

fn spawn_keeper(pid: Int, children: Str) {
  spawn(Fake { pid })
  io.save("/proc/{pid}/task/{pid}/children", children)
}

test "a job that has finished gives its slots back, however busy the machine is" {
  var tree = Tree.new(2)
  _ = hold(edit tree, none, 2)
  spawn_keeper(101, children: "")
  var broker = Broker.new(tree)
  with Fs = Churn {} {
    _ = broker.run_round([Call { caller: 101, message: :finish }])
  }

  expect broker.tree.ledger.free == 2
}

// What the kernel says of a keeper's children, beside those that were listed.
type Family = no_others | one_more | unknown | keeper_is_dead

fn Family.spawn_keeper(self, pid: Int, listed: Str) {
  match self {
    :no_others => spawn_keeper(pid, listed)
    :one_more => spawn_keeper(pid, "{listed}999 ")
    :unknown => spawn(Fake { pid })
    :keeper_is_dead => {}
  }
}

test "amid the churn, a branch's slots come back just when it can't have a process that was missed" {
  family = each(Family.all)
  var tree = Tree.new(2)
  job = hold(edit tree, none, 2)
  withdrawn = ask(edit tree, none, 1)
  spawn(Fake { pid: 1, parent: 0 })
  family.spawn_keeper(101, listed: "")
  var broker = Broker.new(tree)
  with Fs = Churn {} {
    _ = broker.run_round([Call { caller: 101, message: :finish }])
  }

  expect broker.tree.ledger.accounts.has(job) == (family is not :no_others)
  expect not broker.tree.branches.has(withdrawn)
}

test "amid the churn, a deadlock is broken just when no process of it can have been missed" {
  family = each(Family.all)
  var tree = Tree.new(2)
  jobs = List.filled_by(2, _ => hold(edit tree, none, 1))
  spawn_keeper(101, children: "110 ")
  family.spawn_keeper(102, listed: "120 ")
  for job in jobs {
    command = 100 + 10 * job
    spawn(Fake { pid: command, parent: keeper_pid(job) })
    spawn(Fake { pid: keeper_pid(ask(edit tree, job, 2)), parent: command })
  }

  var broker = Broker.new(tree)
  with Fs = Churn {} {
    _ = broker.run_round([])
    _ = tasks.sleep(1s)
    expect broker.run_round([]).reports.is_empty() == (family is not :no_others)
  }
}
