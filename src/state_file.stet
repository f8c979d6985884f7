// The file that `--state` names.
import cli
import file_changes
import file_details
import io
import ./state { State }
import ./state_error { Problem }

// No other run can open the same file until this is dropped, or its process ends. `previous` is
// what was there when the lock was taken, which stays readable after it's replaced.
pub type StateFile { path: Path, lock: io.Lock, previous: io.File? }

// The lock is on a file beside the state, since the state may be missing, and a save replaces it.
pub fn StateFile.open(name: cli.File, inputs: [cli.FileOrDash]) -> StateFile {
  // A run that names it by a link has to take the same lock.
  path = file_details.resolve_link(name.path()) catch e { fail Problem.inaccessible(e) }

  // This comes first so that no lock file is left beside something that isn't a state.
  _ = open_if_there(path)

  // Taking the lock would create the file that such a link names, wherever that is.
  lock_path: Path = "{path}.lock"
  if is_broken_link(lock_path) { fail Problem.lock_leads_nowhere }
  lock = io.lock(lock_path, wait: 0s) catch e {
    fail if e.reason is :busy { Problem.in_use } else { Problem.inaccessible(e) }
  }

  if inputs.any(input => is_same_file(path, input)) { fail Problem.is_an_input }
  StateFile { path, lock, previous: open_if_there(path) }
}

fn is_broken_link(path: Path) -> Bool {
  (io.exists(path) and io.stat(path) is none) catch e { fail Problem.inaccessible(e) }
}

fn is_same_file(path: Path, input: cli.FileOrDash) -> Bool {
  // An input that can't be looked at can't be opened either, which fails the run in its turn.
  io.is_same_file(path, input.path() else "/dev/stdin") catch _ { false }
}

// Returns none if the state is missing.
pub fn StateFile.load(self) -> State? {
  claim if succeeds {
    if @previous is none {
      result is none
    } else {
      last state.decode(_) returned some(saved) and result == saved
    }
  }

  file = try @previous
  contents = file.read_all() catch e { fail Problem.inaccessible(e) }
  state.decode(contents) else fail Problem.damaged
}

// Looks only at the file's start, since a file of headers that's given by mistake may be huge.
fn open_if_there(path: Path) -> io.File? {
  {
    file = file_details.open_regular_file(path)
    if file.read_exact(0, state.signature.size) != state.signature.bytes {
      fail Problem.not_a_state
    }

    file
  } catch io.Error(e) {
    if e.reason is :missing { none } else { fail Problem.inaccessible(e) }
  }
}

// Writes the new state beside the old one, calls `last_step`, and then puts the new one in its
// place. If it fails, the old one is there.
pub fn StateFile.save<E>(self, kept: State, last_step: fn() fails E) {
  claim never uses files except [files.read, replace_file, io.remove, io.sync_parent, last_step]
  claim before replace_file(path, _, _) { path.bytes == @path.bytes }
  claim before io.remove(path, _) { path.bytes == @path.bytes }
  claim if succeeds {
    any replace_file(_, contents, _) returned _ { contents == kept.encode() }
  }

  replace_file(@path, kept.encode(), last_step) catch io.Error(e) { fail Problem.not_saved(e) }
  io.sync_parent(@path) catch e {
    // A job repeats a run that fails, so this may fail only once the old state is back.
    @put_back() catch _ {
      io.print_error("flowmeter: the state is saved, but a power cut could undo that: {e}")
      return
    }

    fail Problem.not_saved(e)
  }
}

fn StateFile.put_back(self) {
  if @previous is some(file) {
    replace_file(@path, file.read_all(), () => {})
  } else {
    io.remove(@path, durable: false)
  }
}

// This leaves it to the caller to sync the folder, so it never fails after it has replaced the
// file.
fn replace_file<E>(path: Path, contents: [u8], last_step: fn() fails E) {
  file_changes.save_by_writer(path, durable: false, (edit out) => {
    out.add(contents)
    out.sync()
    last_step()
  })
}
