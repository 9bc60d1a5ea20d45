// A machine on which strangers' processes come and go faster than /proc can be read.
import io
import system { FakeDisk }
import tasks
import ./branches { Tree }
import ./broker { Broker, Call }
import ./fake_proc { Fake, spawn }
import ./helpers { ask, hold }

with Fs, Disk, FileInfo, FileControl = FakeDisk.new()

// Each listing of /proc has a new process in it, which is gone by the time that it's read.
type Churn { last_pid: Int = 1000 }

Churn is Fs {
  fn list(edit self, at: system.At) -> Fs.list {
    listing = Fs.list(at)
    if at is :path(path) and "{path.display()}" == "/proc" and listing is :ok(names) {
      @last_pid += 1
      return :ok(names + ["{@last_pid}"])
    }

    listing
  }

  forward begin, read, write, list_with_stat, stat_path, prefetch
  forward mkdir, mkdir_above, rename, remove
}

fn spawn_keeper(pid: Int, children: Str) {
  spawn(Fake { pid })
  io.save("/proc/{pid}/task/{pid}/children", children)
}

test "a job that has finished gives its slots back, however busy the machine is" {
  var tree = Tree.new(2)
  _ = hold(edit tree, none, 2)
  spawn_keeper(101, children: "")
  var broker = Broker.new(tree)
  with Fs = Churn {} {
    _ = broker.run_round([Call { caller: 101, message: :finish }])
  }

  expect broker.tree.ledger.free == 2
}
