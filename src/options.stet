// The command line.
part options_terms

import cli
import ./flow_table { Capacity, Timeout }
import ./settings { Settings, Timeouts }

// The help in Options gives these too.
const defaults = Settings { table_size: 65_536, timeouts: Timeouts { idle: 15s, active: 30m } }

// Builds flow records from files of packet headers, or from standard input if FILE is -.
pub data Options {
  files: List<cli.FileOrDash>,
  table_size: Capacity?,  // hold at most N flows at once (65536 by default)
  idle_timeout: Timeout?,  // end a flow that has no packets for longer than this (15s by default)
  active_timeout: Timeout?,  // let no record span longer than this (1800s by default)
  keep_going: Bool,  // don't stop at two rejected headers in a row
  state: cli.File?,  // start with the flows kept in this file, and keep the open ones
  finish: Bool,  // write the open flows, and keep none in STATE
  retune: Bool,  // go on with STATE's table size and timeouts, except for those that are given
}
  where finish or retune or not files.is_empty(), "a FILE is needed",
    files.size <= 1 or files.all(file => file.file() is not none),
    "- can't be one of several FILEs",
    state is not none or not finish, "--finish needs --state",
    state is not none or not retune, "--retune needs --state"

pub Options is cli.Cli { files as "FILE", state as "--state STATE" }

// The values that were given. One that's left out is the default, unless the run retunes a state
// that has `remembered` another.
pub fn Options.settings(self, remembered: Settings?) -> Settings {
  fallback = if @retune { remembered else defaults } else { defaults }
  Settings {
    table_size: @table_size else fallback.table_size,
    timeouts: Timeouts {
      idle: @idle_timeout else fallback.timeouts.idle,
      active: @active_timeout else fallback.timeouts.active,
    },
  }
}
