// flowmeter [--state STATE] FILE...
//
// Reads packet headers, writes flow records to standard output and the totals to standard error.
part main_terms

import cli
import file_changes
import file_details
import io
import ./meter { Meter }
import ./metering { meter_files }
import ./options { Options, is_asked_for }
import ./outcome { Outcome }
import ./output { TotalsLost, print_totals }
import ./state_error { Problem, StateError }
import ./state_file { StateFile }
import ./state_run { run_with_state }

const exit_rejected_headers: u8 = 1
const exit_failed: u8 = 2
const exit_stopped: u8 = 3

fn main() -> u8 {
  // Only a run that has metered all its files prints totals.
  claim before Outcome.summary(shown) {
    last meter_files returned outcome and identical(shown, outcome)
  }

  // Once they're written and any state is saved, its exit code says whether any file was stopped,
  // or else whether any header was rejected.
  claim every meter_files returned outcome {
    if print_totals returned _ and StateFile.save never failed {
      if outcome.files.any(file => file.stopped_at is not none) {
        result == 3
      } else {
        result == if outcome.files.any(file => file.rejected_headers > 0) { 1 } else { 0 }
      }
    } else {
      result == 2
    }
  }

  claim if run failed _ { result == 2 }

  // A run that has a state exits with 2 if it hasn't saved it, and only then.
  claim every cli.read<Options>(_, _, _, _, _) returned options {
    if options.state is none {
      StateFile.save never called
    } else {
      (result == 2) == StateFile.save never returned _
    }
  }

  options = cli.read<Options>("flowmeter") catch e { return cli.report(e) }
  outcome = run(options) catch e {
    match e {
      io.Error(failure) => return io.report(exit_failed, "flowmeter: {failure}")
      StateError(failure) => io.print_error("flowmeter: {failure.message()}")
      TotalsLost(_) => {}
    }

    return exit_failed
  }

  if outcome.files.any(file => file.stopped_at is not none) { return exit_stopped }
  if outcome.files.any(file => file.rejected_headers > 0) { exit_rejected_headers } else { 0 }
}

fn run(options: Options) -> Outcome {
  if options.state is some(name) {
    return run_with_state(options, name) catch Problem(problem) {
      fail StateError { name: name.text(), problem }
    }
  }

  outcome = meter_files(options, Meter.new(options.settings(remembered: none)))
  print_totals(outcome.summary())
  outcome
}

// ## What holds of the whole program

// Nothing is ever written but the state that the command line names, and its lock file. Only these
// functions of std may change a file, and a Writer comes only from `save_by_writer`.
claim never uses files except [
  files.read,
  io.lock,
  file_changes.save_by_writer,
  file_changes.Writer.add,
  file_changes.Writer.sync,
  io.remove,
  io.sync_parent,
]

claim before file_changes.save_by_writer(path, _, _) { is_state(path) }
claim before io.remove(path, _) { is_state(path) }
claim before io.sync_parent(path) { is_state(path) }

claim before io.lock(path, _, _) {
  last file_details.resolve_link(_) returned resolved
    and is_state(resolved)
    and path.bytes == lock_beside(resolved).bytes
}

// They're called only to take the lock and to save.
claim never uses files except [files.read, io.lock, StateFile.save]
claim never uses io.lock except [StateFile.open]

// Apart from help with the command line, all the output comes from one call of `meter_files`.
claim never uses Stdout except [cli.read, cli.report, meter_files]
claim before meter_files(_, _) { meter_files never called }

// Every packet goes to a meter that has the table size and the timeouts that the user asked for.
claim before Meter.count(counting, _) {
  last cli.read<Options>(_, _, _, _, _) returned options
    and is_asked_for(counting.settings, options)
}

// Only the command line can choose the files, turn off the stop or change a value.
claim before meter_files(used, flow_meter) {
  last cli.read<Options>(_, _, _, _, _) returned options
    and identical(used, options)
    and is_asked_for(flow_meter.settings, options)
}
