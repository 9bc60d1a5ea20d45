// Keeps the granted slots in a file, so that the next broker starts from them.
import error
import io
import json
import ./branches { Saved, Tree, has_same_grants }
import ./census { Census }
import ./ledger { Count }

pub type Records { file: Path, written: Text = "" }

// No job outlives a boot. So each boot has its own file, which needn't survive a power cut.
pub fn Records.open(folder: Path) -> Records {
  boot = io.read_text("/proc/sys/kernel/random/boot_id").trim()
  current = "state-{boot}.json"
  for name in io.list_names(folder) {
    if name.starts_with("state-") and name.ends_with(".json") and name != current {
      io.remove("{folder}/{name}")
    }
  }

  Records { file: "{folder}/{current}" }
}

// Returns the branches that are still alive. Fails rather than guess at what they hold.
pub fn Records.load(self, capacity: Count) -> Tree {
  contents = io.read(@file) catch io.Error { reason: :missing, .. } { return Tree.new(capacity) }
  var tree = restore(contents)
    else fail error.other("{@file.display()} is damaged. Remove it once every job has ended")

  traced = Census.of(tree, census.survey(tree))
  if traced.is_complete { tree.recover(traced.presence()) }
  if not tree.resize(capacity) {
    fail error.other("running jobs hold {tree.ledger.held()} slots, so there can't be {capacity}")
  }

  tree
}

fn restore(contents: [u8]) -> Tree? {
  Tree.restore(try json.try_decode<Saved>(try contents.utf8()))
}

// What a broker saves is never refused, and gives the next one every grant, loan and stop.
pub proof fn restart_keeps_grants(tree: Tree) {
  claim restore(json.encode(tree.saved())) is some(restored) and has_same_grants(restored, tree)
}

pub fn Records.save(edit self, tree: Tree) {
  // It only skips the write if the last one that succeeded was the same.
  claim if succeeds { @written == json.encode(tree.saved()) }
  claim @written == old @written
    or any io.save(file, contents, _) returned _ { file == @file and contents == @written }

  contents = json.encode(tree.saved())
  if contents == @written { return }
  io.save(@file, contents, durable: false)
  @written = contents
}
