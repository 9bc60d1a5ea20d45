// Keeps the granted slots in a file, and their processes in another, for the next broker. It also
// keeps the log of stops. The folder may have the user's files too, under any names.
import error
import file_details
import io
import json { Json }
import time
import uuid
import ./branches { Saved, Tree, has_same_grants }
import ./census { Census, Traces }
import ./identity { Identity }
import ./ledger { Count }

pub type Records {
  file: Path,
  written: Text = "",
  traces_file: Path,
  pub readonly traces: Traces,  // what's in that file, which may include processes that have ended
  stop_log: Path,
}

data Trace { process: Identity, keeper: Identity }
data SavedTraces { traces: List<Trace> }

SavedTraces is Json { is_saved = true }

// A record's file is named for its kind and its boot. Its `opening` saves reading all of a huge
// file that's something else.
table Kind | opening: Str {
  state    | `{"capacity":`
  traces   | `{"traces":[{"process":`
}

fn Kind.file(self, folder: Path, boot: Str) -> Path { "{folder}/{@name}-{boot}.json" }

// No job outlives a boot. So each boot has its own files, which needn't survive a power cut.
pub fn Records.open(folder: Path) -> Records {
  boot = boot_id()
  for name in io.list_names(folder) {
    (prefix, some(rest)) = name.cut('-') else continue
    kind = Kind.from_name(prefix) else continue
    its_boot = rest.strip_suffix(".json") else continue
    file: Path = "{folder}/{name}"
    if its_boot == boot or uuid.parse(its_boot) is none { continue }

    // One that can't be read isn't known to be the broker's.
    if (is_record(file, kind) catch _ { false }) { io.remove(file) }
  }

  traces_file = Kind.traces.file(folder, boot)
  Records {
    file: Kind.state.file(folder, boot),
    traces_file,
    traces: read_traces(traces_file),
    stop_log: "{folder}/stops.log",
  }
}

// Whether a file has just what a broker saves.
fn is_record(file: Path, kind: Kind) -> Bool {
  first_bytes(file).starts_with(kind.opening) and match kind {
    :state => has_json<Saved>(file)
    :traces => has_json<SavedTraces>(file)
  }
}

fn has_json<T: Json + Owned>(file: Path) -> Bool {
  contents = io.read(file)
  _ = json.decode_strict<T>(contents) catch _ { return false }
  true
}

// A broker only writes plain files, so this has nothing for a link, a folder or a pipe.
fn first_bytes(file: Path) -> List<u8> {
  details = file_details.metadata(file, false) else return []
  if details.kind is not :file { return [] }
  io.open(file).read_exact(0, min(details.size, 64)) else []
}

fn boot_id() -> Text { io.read_text("/proc/sys/kernel/random/boot_id").trim() }

// The tree as a broker last saved it, for a client that can't reach one.
pub fn last_saved(folder: Path) -> Tree? { restore(io.read(Kind.state.file(folder, boot_id()))) }

fn read_traces(file: Path) -> Traces {
  contents = read_record(file, :traces) else return Map()
  saved = json.decode<SavedTraces>(contents) catch _ { fail damaged(file) }
  Map.of(saved.traces, each => (each.process, each.keeper))
}

// Returns none if the file is missing. It fails if it's something else, which a save would replace.
fn read_record(file: Path, kind: Kind) -> List<u8>? {
  if not io.exists(file) { return none }
  if not is_record(file, kind) { fail damaged(file) }
  io.read(file)
}

fn damaged(file: Path) -> error.Error {
  error.other(
    "{file.display()} is damaged, or isn't the broker's. Remove it once every job has ended"
  )
}

// Returns the branches that are still alive. Fails rather than guess at what they hold.
pub fn Records.load(self, capacity: Count) -> Tree {
  contents = read_record(@file, :state) else return Tree.new(capacity)
  var tree = restore(contents) else fail damaged(@file)
  if not tree.has_sound_pauses() { fail damaged(@file) }

  presence = Census.of(tree, census.survey(tree, @traces)).presence()
  tree.recover(presence)
  tree.recover_paused(presence)
  if tree.ledger.held() > capacity {
    fail error.other("running jobs hold {tree.ledger.held()} slots, so there can't be {capacity}")
  }

  if not tree.resize(capacity) {
    fail error.other("paused work needs more than {capacity} slots")
  }

  tree
}

fn restore(contents: [u8]) -> Tree? {
  Tree.restore(try json.try_decode<Saved>(try contents.utf8()))
}

// What a broker saves is never refused, and gives the next one every grant, loan, pause and stop.
pub proof fn restart_keeps_grants(tree: Tree) {
  claim restore(json.encode(tree.saved())) is some(restored) and has_same_grants(restored, tree)
}

pub fn Records.save(edit self, tree: Tree) {
  // It only skips the write if the last one that succeeded was the same.
  claim if succeeds { @written == json.encode(tree.saved()) }
  claim @written == old @written
    or any io.save(file, contents, _) returned _ { file == @file and contents == @written }

  contents = json.encode(tree.saved())
  if contents == @written { return }
  io.save(@file, contents, durable: false)
  @written = contents
}

pub fn Records.save_traces(edit self, traces: Traces) {
  if traces.all((process, keeper) => @traces.get(process) == keeper) { return }
  saved = SavedTraces { traces: traces.map((process, keeper) => Trace { process, keeper }) }
  io.save(@traces_file, json.encode(saved), durable: false)
  @traces = traces
}

// Fails rather than add to a file that's the user's.
pub fn Records.log_stop(self, report: Str) {
  if io.exists(@stop_log) and not begins_with_stop(@stop_log) and not is_empty_file(@stop_log) {
    fail error.other("{@stop_log.display()} isn't the broker's")
  }

  io.append_lines(@stop_log, "{report}\n")
}

fn begins_with_stop(file: Path) -> Bool {
  (stamp, rest) = first_bytes(file).cut_bytes(": stopped #")
  rest is not none and time.parse(stamp) is not none
}

fn is_empty_file(file: Path) -> Bool {
  file_details.metadata(file, false) is some(details)
    and details.kind is :file
    and details.size == 0
}
