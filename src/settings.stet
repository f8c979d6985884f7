// The table size and the timeouts, which together decide when a flow ends.
import ./flow_table { Capacity, Timeout }

pub data Settings { table_size: Capacity, timeouts: Timeouts }

pub data Timeouts { idle: Timeout, active: Timeout }

// The options that would turn `other` into these settings, as they're written on a command line.
pub fn Settings.options_unlike(self, other: Settings) -> Text {
  var options = List<Text>()
  if @table_size != other.table_size { options.push("--table-size {@table_size}") }
  if @timeouts.idle != other.timeouts.idle { options.push("--idle-timeout {@timeouts.idle}") }
  if @timeouts.active != other.timeouts.active {
    options.push("--active-timeout {@timeouts.active}")
  }

  options.join(" ")
}
