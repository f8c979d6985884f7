// The terms that the claims of `meter_files` and `meter_input` are stated in.
part of metering

import ./flow_table { Capacity }
import ./meter { Record }

// True if these are the outcomes of the first few files of the command line.
spec fn has_metered(files: [FileOutcome], options: Options) -> Bool {
  files.size <= options.files.size and every at in 0..files.size {
    (if options.files[at].path() is some(path) { files[at].name == path.display() })
      and is_right_for_file(files[at], options)
  }
}

spec fn has_just_stopped() -> Bool {
  last meter_input returned metered and metered.stopped_at is not none
}

spec fn has_fit_in(table_size: Capacity) -> Bool {
  every Meter.count(counted, _) returned _ { counted.flows.flows().size <= table_size }
}

spec fn has_no_end(records: [Record]) -> Bool {
  every record in records { record.reason != :end }
}

spec fn has_never_failed() -> Bool { io.Reader.fill never failed and flush_output never failed }

// True if the output so far is what the CSV of `now` has beyond that of `before`.
spec fn has_printed(before: [Record], now: [Record]) -> Bool {
  io.printed() is some(lines) and csv.output_of(now) == csv.output_of(before) + lines
}

// True if the table's order was right after each packet so far. `Meter.count` says more about what
// follows from that for late packets.
spec fn has_ended_the_right_flows() -> Bool {
  every Meter.count(counted, packet) returned records {
    counted.flows.has_oldest_first()
      and counted.evicted_least_recent(records)
      and counted.holds_no_idle_flow(packet)
  }
}
